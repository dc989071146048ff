edible: barley bass batter bean beef beet berry bran bread bream broth brunch bun burger butter cake
edible: candy carp carrot chard cheese chip chive chop chow clam clove cockle cod coffee corn crab
edible: cream crepe cress crisp crumb crust curd curry dace date dill dinner dip duck feast fennel
edible: fig fillet fish flan flour fodder food fowl fudge gammon ginger goose grain grape grouse
edible: grub gum hake ham hash herb jam jelly kale kelp kipper lamb lard leek lentil lime loaf lolly
edible: lox lunch mace maize malt marrow mash meal meat milk millet mince mint muffin mullet mussel
edible: mutton nosh nugget nut pasty patty peach pear pepper perch pickle pike plum pork prawn prune
edible: quail rasher rice roast roll rusk sage salt scone seed shrimp skate slaw snack sole sorbet
edible: sorrel soup soy spam spice sprat sprout spud squash squid steak stew supper swede sweet
edible: taffy tart toast toffee treat tripe trout turkey turnip veal waffle walnut wheat whelk whey
edible: winkle wrap yam yeast yolk

animal: badger bass basset bat bear beast bird boar bream buck bug bull bunny calf carp cat cattle
animal: chick chimp chub clam cob cockle cod colt conger coot cow crab crane crow cub cur dace
animal: deer dipper dog doggy donkey dove drake duck falcon fawn ferret filly finch fish foal fowl
animal: fox frog gander gannet geese gibbon gnat goat goose grouse grub gull guppy hake hare hart
animal: hawk hen hind hog hornet horse hound jackal jay kid kipper kite kitten kitty lamb lark leech
animal: lice limpet ling linnet loach loon louse maggot mammal mare marten mice midge mink minnow
animal: mite moggy mole monkey moose moth mouse mule mullet mussel mutt newt parrot perch pet pig
animal: piggy pike pooch prawn puffer puffin pug pullet pup puppy quail rabbit ram rat ray roach
animal: rook seal setter shad shark sheep shrew shrimp skate skunk sloth slug snail snake snipe sole
animal: sow sprat squid stag steed steer stoat stork swan swift swine tabby teal tench tern thrush
animal: tick toad trout turbot turkey turtle vole walrus wasp whale whelk whelp winkle wolf worm
animal: wren yak

plant: bark barley bean beech beet berry birch bloom branch broom bud bulb bush cane carrot chard
plant: chive clove cone conker corn cress crop dill dock fennel fern fig fir flax frond ginger gorse
plant: gourd grain grape grass hay hedge hemp herb holly hop husk jute kale larch leaf leek lentil
plant: lime linden log maize mallow marrow millet mint moss nettle nut palm peach pear pepper pine
plant: pip pippin plant plum pod pollen poppy reed rice root rose rush sage sedge seed shoot shrub
plant: sorrel sprig sprout spruce spud squash stalk stem straw stump swede teak thorn trunk turnip
plant: twig vetch vine walnut weed wheat willow yam yarrow yew

flier: bat bird blimp bomber bullet coot crane crow dart dipper dove drake drone duck falcon finch
flier: gander gannet geese gnat goose grouse gull hawk hornet jay jet kite lark linnet loon midge
flier: moth parrot plane puffin quail rocket rook snipe stork swan swift teal tern thrush wasp wren

water: barge bass boat bream carp chub clam cockle cod conger coot crab dace dhow drake duck ferry
water: fish float frog gannet geese goose gull guppy hake kelp leech limpet ling loach loon minnow
water: mullet mussel newt paddle perch pike prawn puffer puffin punt raft ray reed reef ripple
water: rudder scow seal shad shark ship shrimp skate skiff sloop sole sponge sprat squid sub surf
water: swan tanker teal tench tide trout tug turbot turtle vessel walrus wave whale whelk winkle
water: wreck

worn: badge bangle belt bib blouse bonnet boot brooch buckle button cap cape cloak clog coat collar
worn: cowl crown cuff dress frock garb garter glove gown hat helm helmet hood hose jacket jumper
worn: kilt locket mantle mask mitten muff nappy ribbon ring robe romper ruff sandal sash scarf shawl
worn: shirt skate skirt sleeve slip smock sock stole tux vest watch welly wig wimple

tool: bat blade bolt bow broom brush cannon clamp club comb crank cutter dagger dart dibble dirk drill
tool: duster file filter flail fork funnel gun hammer harrow hod hook hose jack knife ladder lance
tool: loom mace magnet mallet mop musket nail net paddle peg pencil pestle pick pike pin pistol
tool: plane plow pole prong pump punch rake rasp rod rope sander saw scoop screw sickle sling spade
tool: spear spoon sword tack tong tool torch trap vice vise wedge whip whisk winch wrench

container: bag barrel basket bath bin bottle bowl box bucket caddy cage can carton case cask casket
container: chest coffer coffin crate crock cup dish flask folder glass goblet hamper hopper jar jug
container: keg kettle locker mug pack packet pail pan parcel plate pocket pot pouch punnet purse
container: sack sink tank tin tote tray trug trunk tub tube vase vat vessel wallet wok

music: ballet band bass beat bell chant chime chord clef cornet ditty drum fiddle fife flute folk
music: funk gong harp horn jig jingle lute note pipe pop punk rap rapper rattle reel rock sax scale
music: singer song soul swing tone trill tune

vehicle: barge barrow bike blimp boat bomber buggy bus cab camper car cart coach dhow digger dray
vehicle: dumper ferry hearse jeep jet lorry plane pram punt raft rocket scow ship skiff sled sledge
vehicle: sloop sub tank tanker train tram trike truck tug van vessel wain

building: bank barn beam booth brick bridge bunker castle cell cellar church coop dome door dorm
building: floor fort garret gate girder gutter hall home hostel house hut jail keep kennel larder
building: lobby lodge loft mall mill nave pane pillar porch pub roof room school shack shed shop
building: shrine sill spire stair stall store temple tile tomb turret wall window yurt

land: bank bay beach bog brook cape cave cliff coast cove crag creek dale dell dune fell fen field
land: ford garden glade glen gorge grove gulf gully heath hill hollow jungle knoll lake land loch
land: marsh moat moor mound mount peak pebble plain pond pool puddle reef ridge rill rock sand shore
land: slope spring stone stream summit swamp tarn tor vale valley wold wood

body: back beak beard belly blood bone brain breast brow calf cheek chest chin claw dimple face fang
body: feet fin finger fist flank foot fur gill gland gullet gum gut hair hand head heart heel hip
body: hoof horn jaw jowl kidney lap lash leg limb lip lung mane marrow mouth muzzle nail nape neck
body: nerve nose palm paw rib rump scalp shin skin skull snout sole spine spleen tail teeth temple
body: tendon throat thumb tooth tummy tusk waist wing womb wrist

sky: breeze cloud dawn dew dusk fog frost gale gust hail haze mist moon rain sleet smog snow squall
sky: star storm sun wind

person: bandit banker barber bard batter boss boy bride buddy butler chap chef child clerk clown
person: coach cook cop crook dad daddy dame dandy dean dude duke farmer father fellow girl groom
person: gunner guy hatter host hunter jester jockey jogger judge kid king knave lad lass lodger
person: logger lord maid man master mate member men miller mister mom mommy monk mother mum mummy
person: nanny nun nurse page pal parson person pope porter potter prince queen ranger rapper robber
person: runner saint scout scribe seer seller serf singer sinner sister smith son sultan teen teller
person: tinker twin vandal warden welder wife winner witch worker
