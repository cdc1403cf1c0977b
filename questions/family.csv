subject,difficulty,question,answer
Animals,1,Which animal says moo?,cow|cows
Animals,1,How many legs does a dog have?,4
Animals,1,Which bird says quack?,duck|ducks
Animals,2,What is a baby cat called?,kitten
Animals,2,Which animal has a trunk?,elephant|elephants
Animals,2,What sweet food do bees make?,honey
Animals,3,How many legs does a spider have?,8
Animals,3,What does a tadpole grow into?,frog|toad
Animals,3,What is the tallest animal?,giraffe
Animals,4,What is the fastest animal on land?,cheetah
Animals,4,What plant do giant pandas mostly eat?,bamboo
Animals,5,What is a group of lions called?,pride
Animals,5,What is a baby kangaroo called?,joey
Animals,6,How many hearts does an octopus have?,3
Animals,6,What is a female fox called?,vixen
Animals,7,What is a group of crows called?,murder
Animals,7,On which island do wild lemurs live?,Madagascar
Animals,8,What is a baby hare called?,leveret
Animals,8,What is a squirrel's nest called?,drey|dray
Animals,9,What is the giraffe's closest living relative?,okapi
Animals,9,Which parrot of New Zealand can't fly?,kakapo
Animals,10,What is an otter's den called?,holt|couch
Animals,10,What is the lower half of a turtle's shell called?,plastron
Science,1,What color is grass?,green
Science,1,Is ice hot or cold?,cold
Science,1,What shines in the sky in the daytime?,sun
Science,2,What does ice turn into when it melts?,water
Science,2,Which planet do we live on?,Earth
Science,2,What color do blue and yellow paint make?,green
Science,3,Which organ pumps your blood?,heart
Science,3,Which planet is called the red planet?,Mars
Science,3,Which force makes things fall?,gravity
Science,4,What is the largest planet in the solar system?,Jupiter
Science,4,At how many degrees Celsius does water boil?,100
Science,5,Which planet is closest to the Sun?,Mercury
Science,5,What is the hardest natural mineral?,diamond
Science,6,Which gas makes up most of the air?,nitrogen
Science,6,Which metal has the symbol Fe?,iron
Science,7,How many bones does an adult usually have?,206
Science,7,What is the unit of electrical resistance?,ohm|ohms
Science,8,What is Saturn's largest moon?,Titan
Science,8,Which element has the symbol W?,tungsten|wolfram
Science,9,What is the SI unit of inductance?,henry
Science,9,Who discovered the neutron?,Chadwick|James Chadwick
Science,10,Which element has the atomic number 43?,technetium
Science,10,What is the largest moon of Uranus?,Titania
Places,1,Where do fish live: in water or in trees?,water|in water
Places,1,Is a desert wet or dry?,dry
Places,1,What color is snow?,white
Places,2,Which way is the opposite of north?,south
Places,2,What do we call land with water all around it?,island
Places,2,What kind of mountain spits out lava?,volcano
Places,3,What is the capital of France?,Paris
Places,3,In which country are the pyramids of Giza?,Egypt
Places,3,Which country do kangaroos come from?,Australia
Places,4,What is the largest ocean?,Pacific|Pacific Ocean
Places,4,Which country is shaped like a boot?,Italy
Places,5,What is the capital of Japan?,Tokyo
Places,5,Which river flows through Cairo?,Nile|River Nile|Nile River
Places,6,What is the capital of Canada?,Ottawa
Places,6,In which country is Machu Picchu?,Peru
Places,7,Which river flows through Budapest?,Danube|River Danube|Danube River
Places,7,What is the capital of Morocco?,Rabat
Places,8,What is the deepest lake in the world?,Baikal|Lake Baikal
Places,8,What is the largest country in Africa by area?,Algeria
Places,9,What is the capital of Burkina Faso?,Ouagadougou
Places,9,What is the highest mountain in South America?,Aconcagua
Places,10,What is the capital of Suriname?,Paramaribo
Places,10,Which strait lies between Java and Sumatra?,Sunda|Sunda Strait
Stories,1,How many little pigs did the wolf visit?,3
Stories,1,What color is Little Red Riding Hood's hood?,red
Stories,1,"Twinkle, twinkle, little what?",star
Stories,2,Who sat on a wall and had a great fall?,Humpty Dumpty|Humpty
Stories,2,How many dwarfs did Snow White live with?,7
Stories,2,Who climbed the beanstalk?,Jack
Stories,3,Who lost a glass slipper?,Cinderella
Stories,3,Whose nose grew when he told a lie?,Pinocchio
Stories,3,Which boy from Neverland never grew up?,Peter Pan|Peter
Stories,4,Which school does Harry Potter go to?,Hogwarts
Stories,4,Who wrote Matilda?,Roald Dahl|Dahl
Stories,5,What is the name of the lion in Narnia?,Aslan
Stories,5,In which forest did Robin Hood live?,Sherwood|Sherwood Forest
Stories,6,Who wrote Pride and Prejudice?,Jane Austen|Austen
Stories,6,Of which country is Hamlet the prince?,Denmark
Stories,7,Who wrote Frankenstein?,Mary Shelley|Shelley
Stories,7,What is the name of Captain Nemo's submarine?,Nautilus
Stories,8,What is the name of Captain Ahab's ship?,Pequod
Stories,8,Who wrote Madame Bovary?,Gustave Flaubert|Flaubert
Stories,9,What is the name of Don Quixote's horse?,Rocinante|Rosinante
Stories,9,In which town is One Hundred Years of Solitude set?,Macondo
Stories,10,What is the name of Odysseus's dog?,Argos|Argus
Stories,10,What is the name of King Hrothgar's hall in Beowulf?,Heorot
History,1,Does a king wear a crown or a saucepan?,crown
History,1,Which came first: dinosaurs or cars?,dinosaurs|dinosaur
History,1,Did knights ride horses or bikes?,horses|horse
History,2,What did pirates sail in?,ship|ships|boat|boats|pirate ship
History,2,What metal clothes did knights wear?,armor|armour|chain mail
History,2,What do we call an Egyptian body that's wrapped in bandages?,mummy
History,3,Which great ship hit an iceberg in 1912?,Titanic
History,3,Which raiders from the north sailed in longships?,Vikings|Viking|Norse
History,3,How many years are in a century?,100
History,4,Who first walked on the Moon?,Neil Armstrong|Armstrong
History,4,What were the kings of ancient Egypt called?,pharaohs|pharaoh
History,5,In which year did the Second World War end?,1945
History,5,How many wives did Henry VIII have?,6
History,6,In which year did the Berlin Wall fall?,1989
History,6,Which volcano buried Pompeii?,Vesuvius|Mount Vesuvius
History,7,Who was the first Roman emperor?,Augustus|Octavian
History,7,In which year was Magna Carta first sealed?,1215
History,8,In which year did Constantinople fall to the Ottomans?,1453
History,8,On which island did Napoleon die?,Saint Helena|St Helena
History,9,Who founded the Mughal Empire?,Babur|Babar
History,9,Which peace ended the Thirty Years' War?,Westphalia|Peace of Westphalia|Treaty of Westphalia
History,10,Which treaty of 1494 divided the New World between Spain and Portugal?,Tordesillas|Treaty of Tordesillas
History,10,At which battle of 1071 did the Seljuks capture the Byzantine emperor?,Manzikert|Battle of Manzikert
