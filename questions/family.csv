subject,difficulty,question,answer,wrong
Animals,1,Which animal says moo?,cow|cows,pig|duck|sheep
Animals,1,How many legs does a dog have?,4,2|6|3
Animals,1,Which bird says quack?,duck|ducks,owl|hen|crow
Animals,2,What is a baby cat called?,kitten,puppy|lamb|chick
Animals,2,Which animal has a trunk?,elephant|elephants,lion|zebra|hippo
Animals,2,What sweet food do bees make?,honey,jam|chocolate|sugar
Animals,3,How many legs does a spider have?,8,6|10|4
Animals,3,What does a tadpole grow into?,frog|toad,fish|turtle|lizard
Animals,3,What is the tallest animal?,giraffe,elephant|camel|ostrich
Animals,4,What is the fastest animal on land?,cheetah,lion|horse|gazelle
Animals,4,What plant do giant pandas mostly eat?,bamboo,eucalyptus|sugar cane|seaweed
Animals,5,What is a group of lions called?,pride,pack|herd|troop
Animals,5,What is a baby kangaroo called?,joey,cub|kit|calf
Animals,6,How many hearts does an octopus have?,3,1|2|8
Animals,6,What is a female fox called?,vixen,doe|sow|jenny
Animals,7,What is a group of crows called?,murder,parliament|gaggle|charm
Animals,7,On which island do wild lemurs live?,Madagascar,Borneo|Sri Lanka|Tasmania
Animals,8,What is a baby hare called?,leveret,elver|cygnet|squab
Animals,8,What is a squirrel's nest called?,drey|dray,sett|lodge|form
Animals,9,What is the giraffe's closest living relative?,okapi,camel|zebra|llama
Animals,9,Which parrot of New Zealand can't fly?,kakapo,kea|kaka|kakariki
Animals,10,What is an otter's den called?,holt|couch,sett|warren|earth
Animals,10,What is the lower half of a turtle's shell called?,plastron,carapace|mantle|operculum
Science,1,What color is grass?,green,blue|red|purple
Science,1,Is ice hot or cold?,cold,hot
Science,1,What shines in the sky in the daytime?,sun,comet|North Star|fireworks
Science,2,What does ice turn into when it melts?,water,milk|sand|snow
Science,2,Which planet do we live on?,Earth,Mars|Venus|Jupiter
Science,2,What color do blue and yellow paint make?,green,purple|orange|pink
Science,3,Which organ pumps your blood?,heart,lungs|brain|stomach
Science,3,Which planet is called the red planet?,Mars,Venus|Jupiter|Saturn
Science,3,Which force makes things fall?,gravity,magnetism|friction|electricity
Science,4,What is the largest planet in the solar system?,Jupiter,Saturn|Neptune|Earth
Science,4,At how many degrees Celsius does water boil?,100,90|120|212
Science,5,Which planet is closest to the Sun?,Mercury,Venus|Mars|Earth
Science,5,What is the hardest natural mineral?,diamond,quartz|topaz|ruby
Science,6,Which gas makes up most of the air?,nitrogen,oxygen|carbon dioxide|hydrogen
Science,6,Which metal has the symbol Fe?,iron,lead|tin|copper
Science,7,How many bones does an adult usually have?,206,186|196|226
Science,7,What is the unit of electrical resistance?,ohm|ohms,volt|watt|ampere
Science,8,What is Saturn's largest moon?,Titan,Enceladus|Rhea|Ganymede
Science,8,Which element has the symbol W?,tungsten|wolfram,tin|vanadium|antimony
Science,9,What is the SI unit of inductance?,henry,farad|tesla|weber
Science,9,Who discovered the neutron?,Chadwick|James Chadwick,Rutherford|Thomson|Bohr
Science,10,Which element has the atomic number 43?,technetium,promethium|ruthenium|molybdenum
Science,10,What is the largest moon of Uranus?,Titania,Oberon|Ariel|Miranda
Places,1,Where do fish live: in water or in trees?,water|in water,trees
Places,1,Is a desert wet or dry?,dry,wet
Places,1,What color is snow?,white,green|blue|pink
Places,2,Which way is the opposite of north?,south,east|west|left
Places,2,What do we call land with water all around it?,island,desert|valley|forest
Places,2,What kind of mountain spits out lava?,volcano,glacier|iceberg|canyon
Places,3,What is the capital of France?,Paris,Rome|Lyon|Madrid
Places,3,In which country are the pyramids of Giza?,Egypt,Mexico|Greece|India
Places,3,Which country do kangaroos come from?,Australia,Brazil|India|Kenya
Places,4,What is the largest ocean?,Pacific|Pacific Ocean,Atlantic|Indian|Arctic
Places,4,Which country is shaped like a boot?,Italy,Spain|Greece|Portugal
Places,5,What is the capital of Japan?,Tokyo,Kyoto|Osaka|Seoul
Places,5,Which river flows through Cairo?,Nile|River Nile|Nile River,Amazon|Congo|Tigris
Places,6,What is the capital of Canada?,Ottawa,Toronto|Vancouver|Montreal
Places,6,In which country is Machu Picchu?,Peru,Chile|Bolivia|Mexico
Places,7,Which river flows through Budapest?,Danube|River Danube|Danube River,Rhine|Elbe|Volga
Places,7,What is the capital of Morocco?,Rabat,Casablanca|Marrakesh|Fez
Places,8,What is the deepest lake in the world?,Baikal|Lake Baikal,Superior|Victoria|Titicaca
Places,8,What is the largest country in Africa by area?,Algeria,Sudan|Libya|Nigeria
Places,9,What is the capital of Burkina Faso?,Ouagadougou,Bamako|Niamey|Yamoussoukro
Places,9,What is the highest mountain in South America?,Aconcagua,Chimborazo|Huascarán|Cotopaxi
Places,10,What is the capital of Suriname?,Paramaribo,Georgetown|Cayenne|Belmopan
Places,10,Which strait lies between Java and Sumatra?,Sunda|Sunda Strait,Malacca|Lombok|Makassar
Stories,1,How many little pigs did the wolf visit?,3,4|5|6
Stories,1,What color is Little Red Riding Hood's hood?,red,blue|green|yellow
Stories,1,"Twinkle, twinkle, little what?",star,moon|sun|cloud
Stories,2,Who sat on a wall and had a great fall?,Humpty Dumpty|Humpty,Little Bo Peep|Jack Horner|Old King Cole
Stories,2,How many dwarfs did Snow White live with?,7,5|6|9
Stories,2,Who climbed the beanstalk?,Jack,Tom|Hansel|Peter
Stories,3,Who lost a glass slipper?,Cinderella,Snow White|Rapunzel|Goldilocks
Stories,3,Whose nose grew when he told a lie?,Pinocchio,Aladdin|Dumbo|Rumpelstiltskin
Stories,3,Which boy from Neverland never grew up?,Peter Pan|Peter,Oliver Twist|Tom Sawyer|Christopher Robin
Stories,4,Which school does Harry Potter go to?,Hogwarts,Durmstrang|Beauxbatons|Malory Towers
Stories,4,Who wrote Matilda?,Roald Dahl|Dahl,Enid Blyton|Dr. Seuss|Beatrix Potter
Stories,5,What is the name of the lion in Narnia?,Aslan,Simba|Mufasa|Caspian
Stories,5,In which forest did Robin Hood live?,Sherwood|Sherwood Forest,Epping|Ashdown|Arden
Stories,6,Who wrote Pride and Prejudice?,Jane Austen|Austen,Charlotte Brontë|George Eliot|Elizabeth Gaskell
Stories,6,Of which country is Hamlet the prince?,Denmark,Norway|Sweden|Scotland
Stories,7,Who wrote Frankenstein?,Mary Shelley|Shelley,Bram Stoker|Emily Brontë|Edgar Allan Poe
Stories,7,What is the name of Captain Nemo's submarine?,Nautilus,Argonaut|Neptune|Albatross
Stories,8,What is the name of Captain Ahab's ship?,Pequod,Hispaniola|Rachel|Demeter
Stories,8,Who wrote Madame Bovary?,Gustave Flaubert|Flaubert,Émile Zola|Victor Hugo|Honoré de Balzac
Stories,9,What is the name of Don Quixote's horse?,Rocinante|Rosinante,Babieca|Bucephalus|Dulcinea
Stories,9,In which town is One Hundred Years of Solitude set?,Macondo,Comala|Aracataca|Santa María
Stories,10,What is the name of Odysseus's dog?,Argos|Argus,Cerberus|Laelaps|Orthrus
Stories,10,What is the name of King Hrothgar's hall in Beowulf?,Heorot,Valhalla|Hrunting|Meduseld
History,1,Does a king wear a crown or a saucepan?,crown,saucepan
History,1,Which came first: dinosaurs or cars?,dinosaurs|dinosaur,cars
History,1,Did knights ride horses or bikes?,horses|horse,bikes
History,2,What did pirates sail in?,ship|ships|boat|boats|pirate ship,wagon|balloon|submarine
History,2,What metal clothes did knights wear?,armor|armour|chain mail,toga|kilt|tunic
History,2,What do we call an Egyptian body that's wrapped in bandages?,mummy,pyramid|sphinx|scarab
History,3,Which great ship hit an iceberg in 1912?,Titanic,Lusitania|Mayflower|Queen Mary
History,3,Which raiders from the north sailed in longships?,Vikings|Viking|Norse,Romans|Mongols|Huns
History,3,How many years are in a century?,100,10|50|1000
History,4,Who first walked on the Moon?,Neil Armstrong|Armstrong,Buzz Aldrin|Yuri Gagarin|Michael Collins
History,4,What were the kings of ancient Egypt called?,pharaohs|pharaoh,sultans|caliphs|tsars
History,5,In which year did the Second World War end?,1945,1939|1943|1944
History,5,How many wives did Henry VIII have?,6,4|7|8
History,6,In which year did the Berlin Wall fall?,1989,1987|1990|1991
History,6,Which volcano buried Pompeii?,Vesuvius|Mount Vesuvius,Etna|Stromboli|Krakatoa
History,7,Who was the first Roman emperor?,Augustus|Octavian,Caligula|Nero|Tiberius
History,7,In which year was Magna Carta first sealed?,1215,1265|1314|1381
History,8,In which year did Constantinople fall to the Ottomans?,1453,1204|1389|1492
History,8,On which island did Napoleon die?,Saint Helena|St Helena,Elba|Corsica|Saint Lucia
History,9,Who founded the Mughal Empire?,Babur|Babar,Akbar|Humayun|Aurangzeb
History,9,Which peace ended the Thirty Years' War?,Westphalia|Peace of Westphalia|Treaty of Westphalia,Utrecht|Augsburg|Nijmegen
History,10,Which treaty of 1494 divided the New World between Spain and Portugal?,Tordesillas|Treaty of Tordesillas,Zaragoza|Alcáçovas|Badajoz
History,10,At which battle of 1071 did the Seljuks capture the Byzantine emperor?,Manzikert|Battle of Manzikert,Myriokephalon|Dorylaeum|Yarmouk
