back badge badger bag ballet band bandit bangle bank banker barber bard barge bark barley barn
barrel barrow basket bass basset bat bath batter bay beach beak beam bean bear beard beast beat
beech beef beet bell belly belt berry bib bike bin birch bird blade blimp blood bloom blouse boar
boat bog bolt bomber bone bonnet boot booth boss bottle bow bowl box boy brain bran branch bread
bream breast breeze brick bride bridge brooch brook broom broth brow brunch brush buck bucket buckle
bud buddy bug buggy bulb bull bullet bun bunker bunny burger bus bush butler butter button cab caddy
cage cake calf camper can candy cane cannon cap cape car carp carrot cart carton case cask casket
castle cat cattle cave cell cellar chant chap chard cheek cheese chef chest chick child chime chimp
chin chip chive chop chord chow chub church clam clamp claw clef clerk cliff cloak clog cloud clove
clown club coach coast coat cob cockle cod coffee coffer coffin collar colt comb cone conger conker
cook coop coot cop corn cornet cove cow cowl crab crag crane crank crate cream creek crepe cress
crisp crock crook crop crow crown crumb crust cub cuff cup cur curd curry cutter dace dad daddy
dagger dale dame dandy dart date dawn dean deer dell dew dhow dibble digger dill dimple dinner dip
dipper dirk dish ditty dock dog doggy dome donkey door dorm dove drake dray dress drill drone drum
duck dude duke dumper dune dusk duster face falcon fang farmer father fawn feast feet fell fellow
fen fennel fern ferret ferry fiddle field fife fig file fillet filly filter fin finch finger fir
fish fist flail flan flank flask flax float floor flour flute foal fodder fog folder folk food foot
ford fork fort fowl fox frock frog frond frost fudge funk funnel fur gale gammon gander gannet garb
garden garret garter gate geese gibbon gill ginger girder girl glade gland glass glen glove gnat
goat goblet gong goose gorge gorse gourd gown grain grape grass groom grouse grove grub gulf gull
gullet gully gum gun gunner guppy gust gut gutter guy hail hair hake hall ham hammer hamper hand
hare harp harrow hart hash hat hatter hawk hay haze head hearse heart heath hedge heel helm helmet
hemp hen herb hill hind hip hod hog hollow holly home hood hoof hook hop hopper horn hornet horse
hose host hostel hound house hunter husk hut jack jackal jacket jail jam jar jaw jay jeep jelly
jester jet jig jingle jockey jogger jowl judge jug jumper jungle jute kale keep keg kelp kennel
kettle kid kidney kilt king kipper kite kitten kitty knave knife knoll lad ladder lake lamb lance
land lap larch lard larder lark lash lass leaf leech leek leg lentil lice limb lime limpet linden
ling linnet lip loach loaf lobby loch locker locket lodge lodger loft log logger lolly loom loon
lord lorry louse lox lunch lung lute mace maggot magnet maid maize mall mallet mallow malt mammal
man mane mantle mare marrow marsh marten mash mask master mate meal meat member men mice midge milk
mill miller millet mince mink minnow mint mist mister mite mitten moat moggy mole mom mommy monk
monkey moon moor moose mop moss moth mother mound mount mouse mouth muff muffin mug mule mullet mum
mummy musket mussel mutt mutton muzzle nail nanny nape nappy nave neck nerve net nettle newt nose
nosh note nugget nun nurse nut pack packet paddle page pail pal palm pan pane parcel parrot parson
pasty patty paw peach peak pear pebble peg pencil pepper perch person pestle pet pick pickle pig
piggy pike pillar pin pine pip pipe pippin pistol plain plane plant plate plow plum pocket pod pole
pollen pond pooch pool pop pope poppy porch pork porter pot potter pouch pram prawn prince prong
prune pub puddle puffer puffin pug pullet pump punch punk punnet punt pup puppy purse quail queen
rabbit raft rain rake ram ranger rap rapper rasher rasp rat rattle ray reed reef reel rib ribbon
rice ridge rill ring ripple roach roast robber robe rock rocket rod roll romper roof rook room root
rope rose rudder ruff rump runner rush rusk sack sage saint salt sand sandal sander sash saw sax
scale scalp scarf school scone scoop scout scow screw scribe seal sedge seed seer seller serf setter
shack shad shark shawl shed sheep shin ship shirt shoot shop shore shrew shrimp shrine shrub sickle
sill singer sink sinner sister skate skiff skin skirt skull skunk slaw sled sledge sleet sleeve
sling slip sloop slope sloth slug smith smock smog snack snail snake snipe snout snow sock sole son
song sorbet sorrel soul soup sow soy spade spam spear spice spine spire spleen sponge spoon sprat
sprig spring sprout spruce spud squall squash squid stag stair stalk stall star steak steed steer
stem stew stoat stole stone store stork storm straw stream stump sub sultan summit sun supper surf
swamp swan swede sweet swift swine swing sword tabby tack taffy tail tank tanker tarn tart teak teal
teen teeth teller temple tench tendon tern thorn throat thrush thumb tick tide tile tin tinker toad
toast toffee tomb tone tong tool tooth tor torch tote train tram trap tray treat trike trill tripe
trout truck trug trunk tub tube tug tummy tune turbot turkey turnip turret turtle tusk tux twig twin
vale valley van vandal vase vat veal vessel vest vetch vice vine vise vole waffle wain waist wall
wallet walnut walrus warden wasp watch wave wedge weed welder welly whale wheat whelk whelp whey
whip whisk wife wig willow wimple winch wind window wing winkle winner witch wok wold wolf womb wood
worker worm wrap wreck wren wrench wrist yak yam yarrow yeast yew yolk yurt
