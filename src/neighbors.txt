actor:
ankle: angle
apple: ample apply
apron:
arm: aim arc are ark art
back: balk bank bark bask beck buck
bacon: baron baton
baker: baked bakes baler barer baser biker
banjo:
bat: baa bad bag bah bam ban bap bar bay bet bit bot but
bath: bash bate bats both
bean: bead beak beam bear beat beau been bran
bear: bead beak beam bean beat beau beer boar
bed: bad bee beg bet bid bod bud
belt: beat beet bell bent best bolt
bike: bake bide bile bite
boat: beat boar boas bolt boot bout brat
book: bonk boob boom boon boor boos boot
boot: blot boat bolt boob book boom boon boor boos bout
bowl: bawl boil bows
box: boa bob bod bog boo bop bot bow boy
brain: braid brawn bruin
bread: break bream breed broad
broom: bloom brood brook
bun: ban bin bub bud bug bum bur bus but buy
bus: bis bub bud bug bum bun bur but buy
cake: cafe cage came cane cape care case cave coke
camel: cameo
canoe: canon
cap: cab cad cam can car cat caw cay cop cup
car: cab cad cam can cap cat caw cay cur
cat: cab cad cam can cap car caw cay cot cut
cello: cells
chair: chain choir
cheek: check cheep cheer creek
chef: chew clef
chest: cheat chess crest
chile: chide child chili chill chime chive
chin: chia chic chip chit coin
china: chink chino chins
clock: chock clack click cloak clonk cluck crock
coat: chat coal coax colt coot cost
corn: coin cord core cork corm
cow: caw cob cod cog col con coo cop cos cot cox coy coz
crow: chow craw crew croc crop
cuba: cube cubs
cup: cap cop cub cud cue cum cur cut
deer: dear deed deem deep doer dyer
dog: dig dob doc doe doh don dos dot dug
door: doer doom dour
dove: dive doge dole dome done dope dose dote doze
dress: dregs dross
drum: dram drub drug
duck: deck dick dock duct dunk dusk
eagle:
ear: eat err
egg: ego erg
egypt:
elbow:
eye: eke ere eve ewe
ferry: ferny furry
finch: filch
flute: fluke flume
foot: font food fool fort
fork: folk ford fore form fort
fox: fax fix fob foe fog fop for
frog: flog frag frig from
glove: globe grove
goat: gnat goad goal gout
goose: gorse
grape: grace grade graph grate grave graze gripe grope
gull: gall gill gulf gulp
hair: hail heir
ham: had hag hah hap has hat haw hay hem him hmm hum
hand: hang hank hard hind
harp: hard hare hark harm hart hasp
hat: had hag hah ham hap has haw hay hit hot hut
hawk: hack hank hark haws
head: heal heap hear heat heed held herd
heart: heard hears
hen: hem hep her hes hew hex hey hon hun
heron: heros
hip: hap hep hic hid hie him his hit hop
honey: hokey holey homey honed hones hooey
horse: horde horsy house
hyena:
india: indie
italy:
jam: jab jag jar jaw jay
japan:
jeans:
jet: jew jot jut
judge:
kayak:
kenya:
key: keg ken
knee: knew
knife:
koala:
lamp: lama lamb lame limp lump
leg: lag lea led lee lei let lex log lug
lemon:
lion: lien loon
lip: lap lib lid lie lit lop
llama:
mango: manga mange mangy
melon: meson
mole: male mile mode mold moll molt mope more mote move mule
moose: moosh morse mouse
mouse: moose morse mousy
mouth: month
mug: mag meg mud mum
neck: nick
nose: node none nope nosh nosy note
nurse:
nut: net nit not nub nun
oboe:
onion:
organ:
otter: other outer
oven: omen open over oxen
owl: oil owe own
pan: pad pal pap par pas pat paw pax pay pen pin pun
panda:
pasta: pasha paste pasts pasty
peach: peace perch poach
pear: peak peal peas peat peer
peru: perk perm pert perv
piano:
pie: pee pic pig pin pip pit pix
pig: peg pic pie pin pip pit pix pug
pilot: pivot
pizza:
plane: place plank plans plant plate
plate: place plane plats prate
plum: plug plus
rat: rad rag rah raj ram ran rap raw ray rot rut
raven: raved ravel raver raves riven
rice: race rich rick ride rife rile rime ripe rise rite rive
robin: rosin
rug: rag rig rub rue rum run rut
salad:
scarf: scare scarp scars scary
seal: seam sear seas seat sell
sheep: sheen sheer sheet sleep steep sweep
shelf: shell
ship: shim shin shit shiv shop skip slip snip
shirt: shift shire shirk short skirt
shoe: shod shoo shop shot show sloe
sink: sank sick silk sine sing sins sunk
skirt: shirt skint skirl
sloth: slosh slots sooth
snake: shake slake snaky snare spake stake
sock: sack sick soak souk suck
sofa: soda soft
soup: soap souk soul sour
spain: slain spawn stain swain
spoon: spoof spook spool spoor swoon
stork: spork stark stock store storm story
swan: scan span swab swag swam swap swat sway
table:
taxi:
thumb: thump
tie: tee the tic tin tip tit toe
tiger: tiler timer titer
toad: toed told trad
toast:
toe: tee the tie tog tom ton too top tor tot tow toy
tooth: toots troth
towel: towed tower
train: trail trait twain
tram: team trad trap tray trim
truck: track trick truce trunk
tuba: tube tubs tuna
van: vac vat
vest: vast vent
vet: vat veg vex
whale: while whole
wolf: wold woof
wren: when
wrist: waist whist wrest
yacht:
zebra:
