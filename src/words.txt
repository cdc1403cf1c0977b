animal: bat cat cow dog fox hen pig rat bear deer frog goat lion mole seal toad wolf camel horse hyena koala llama moose mouse otter panda sheep sloth snake tiger whale zebra badger beaver donkey ferret jaguar lizard monkey rabbit turtle walrus weasel buffalo cheetah dolphin giraffe gorilla hamster leopard octopus panther raccoon anteater antelope elephant hedgehog kangaroo mongoose platypus reindeer squirrel tortoise alligator armadillo chameleon crocodile orangutan porcupine wolverine chimpanzee chinchilla rhinoceros salamander wildebeest rattlesnake hippopotamus
bird: owl crow dove duck gull hawk swan wren eagle finch goose heron raven robin stork canary falcon magpie parrot pigeon puffin toucan turkey chicken ostrich peacock pelican penguin sparrow swallow vulture flamingo pheasant starling albatross cormorant partridge kingfisher kookaburra woodpecker hummingbird nightingale
food: bun egg ham jam nut pie bean cake corn pear plum rice soup apple bacon bread grape honey lemon mango melon onion pasta peach pizza salad toast banana butter carrot cheese cherry garlic orange potato tomato apricot avocado biscuit cabbage coconut lettuce pancake pumpkin sausage spinach broccoli cucumber dumpling meringue mushroom porridge sandwich artichoke asparagus blueberry chocolate croissant marmalade pineapple pistachio raspberry spaghetti grapefruit mayonnaise mozzarella strawberry watermelon cauliflower gingerbread pomegranate
part of the body: arm ear eye hip leg lip toe back chin foot hair hand head knee neck nose ankle brain cheek chest elbow heart mouth thumb tooth wrist finger kidney muscle throat tongue eyebrow eyelash knuckle nostril stomach appendix forehead pancreas shoulder skeleton diaphragm intestine collarbone fingernail
thing at home: bed box cup key mug pan rug bath book bowl door fork lamp oven sink sofa broom chair clock knife plate shelf spoon table towel basket bucket candle carpet fridge kettle mirror pillow window blanket curtain cushion freezer toaster armchair bookcase cupboard doorbell mattress radiator saucepan scissors wardrobe corkscrew fireplace microwave staircase telephone chandelier dishwasher television toothbrush mantelpiece thermometer
thing to wear: cap hat tie belt boot coat shoe sock vest apron dress glove jeans scarf shirt skirt blouse helmet jacket mitten sandal slipper sweater uniform bracelet cardigan necklace raincoat swimsuit trousers balaclava dungarees tracksuit waistcoat sunglasses sweatshirt
way to travel: bus car jet van bike boat ship taxi tram canoe ferry kayak plane train truck yacht glider rocket sleigh airship balloon bicycle gondola scooter tractor rickshaw tricycle unicycle ambulance catamaran limousine submarine helicopter hovercraft motorcycle skateboard locomotive
country: Cuba Peru Chile China Egypt India Italy Japan Kenya Spain Brazil Canada France Greece Mexico Norway Poland Sweden Belgium Denmark Finland Germany Ireland Jamaica Morocco Nigeria Vietnam Bulgaria Colombia Ethiopia Mongolia Pakistan Portugal Tanzania Thailand Argentina Australia Guatemala Indonesia Lithuania Nicaragua Singapore Venezuela Azerbaijan Bangladesh Kazakhstan Luxembourg Madagascar Mozambique Afghanistan Philippines Switzerland
musical instrument: drum harp oboe tuba banjo cello flute organ piano guitar violin bassoon piccolo trumpet ukulele bagpipes clarinet mandolin recorder triangle trombone accordion harmonica saxophone xylophone concertina didgeridoo tambourine harpsichord glockenspiel
job: vet chef actor baker judge nurse pilot artist dancer doctor farmer lawyer sailor singer tailor waiter builder butcher dentist florist plumber soldier surgeon teacher engineer gardener mechanic musician sculptor architect astronaut carpenter detective librarian scientist accountant blacksmith journalist pharmacist translator electrician firefighter hairdresser photographer
