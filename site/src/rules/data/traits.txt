edible: bake banger barley bass batter bean beef beer beet berry booze bran bread bream brew broth
edible: brunch bun burger butter butty cake candy carp carrot chard cheese chip chive chop chow chub
edible: clam clove cob cockle cod coffee coke cone conger corn crab cream crepe cress crisp crumb
edible: crust curd curry cutlet dace date dill dinner dip dish dram drink duck fare fat feast feed
edible: fennel fig fillet fish flan flour fodder food fowl frank fudge game gammon garlic geese gin
edible: ginger goose gourd grain grape grog grouse grub gum hake ham hash hen herb jam jelly jerky
edible: kale kelp kidney kipper lamb lard leek lentil lime limpet ling loaf lolly lox lunch mace
edible: maize mallow malt marrow mash mead meal meat milk millet mince mint muffin mullet mush
edible: mussel mutton nibble nosh nugget nut pasty pate patty peach pear peel pepper perch pickle
edible: pike pippin plonk plum pod pop pork port prawn prune pullet pulp pulse punch quail rabbit
edible: rasher rib rice rind roast roll rum rump rusk russet sage salt scone scotch seed shad shake
edible: shank shrimp skate slaw smelt snack sole sorbet sorrel soup soy spam spice sponge sprat
edible: spread sprout spud squash squid starch steak stew stock stout sub supper swede sweet taffy
edible: tart tiffin tipple toast toddy toffee treat tripe trout tuck turbot turkey turnip veal veg
edible: waffle walnut wheat whelk whey wine winkle wrap yam yeast yolk

animal: badger bass basset bat bear beast billy bird boar bream brute buck bug bull bunny calf carp
animal: cat cattle chick chimp chow chub clam cob cockle cod colt conch condor conger coot cow crab
animal: crane crow cub cur curlew cuttle dace deer dipper dobbin dog doggy donkey dove drake drone
animal: duck falcon fawn ferret filly finch fish fluke foal fowl fox frog game gander gannet geese
animal: gibbon gnat goat goose grouse grub gull guppy hake hare hart hawk hen hind hog hopper hornet
animal: horse hound husky jackal jay jenny kid kipper kit kite kitten kitty lab lamb lark leech lice
animal: limpet ling linnet loach loon louse maggot mammal mare marlin marten merlin mice midge mink
animal: minnow mite moggy mole monkey moose moth mouse mule mullet mussel mutt nag nanny newt nit
animal: parrot perch pest pet pig piggy pike pooch porker prawn prey puffer puffin pug pullet pup
animal: puppy puss quail rabbit ram rat ray roach roan rook runt seal setter shad shark sheep shrew
animal: shrimp sire skate skunk sloth slug smelt snail snake snipe sole sow sponge sprat squid stag
animal: steed steer stoat stork stud swan swift swine tabby tarpon teal tench tern thrush tick toad
animal: tom trout turbot turkey turtle vole walrus wasp whale whelk whelp winkle wolf worm wren yak

plant: balm bark barley bay bean beech beet berry birch bloom boll bran branch broom bud bulb bur
plant: bush cane carrot chaff chard chive clove cob coffee cone conker cork corn cotton cress crop
plant: date dill dock fennel fern fig fir flax frond garlic ginger gorse gourd grain grape grass gum
plant: hay heath hedge hemp herb holly hop hull husk jute kale larch lawn leaf leek lentil limb lime
plant: linden log maize mallow marrow millet mint moss nettle nut palm peach pear peel pepper pine
plant: pip pippin pit pith plant plum pod pollen poppy pulp pulse reed rice rind root rose rush
plant: russet sage sap scrub sedge seed sheaf shoot shrub shuck sod sorrel soy spore sprig sprout
plant: spruce spud squash stalk stem stick straw stump sucker sward swede teak thorn timber trunk
plant: turf turnip twig veg vetch vine walnut wattle weed wheat wicker willow woad wood yam yarrow
plant: yew

flier: bat bird blimp bomber bug bullet condor coot crane crow curlew dart dipper dove drake drone
flier: duck falcon finch fowl gander gannet geese gnat goose grouse gull hawk hornet jay jet kite
flier: lark linnet loon merlin midge moth parrot plane puffin quail rocket rook snipe stork swan
flier: swift teal tern thrush wasp wren

water: barge bass bather boat bream brine bubble carp chub clam cockle cod conch conger coot crab
water: craft crane curlew cutter cuttle dace deck dhow dipper dock drake duck ferry fin fish fleet
water: float fluke foam frog froth gander gannet geese gill goose gull guppy hake helm hulk hull
water: jetty junk keel kelp kipper leech limpet ling loach loon marlin mast minnow mullet mussel
water: newt paddle pearl perch pike prawn prow puffer puffin punt raft ray reed reef ripple roach
water: rudder rush sail scow scum seal sedge shad shark shell ship shoal shrimp silt skate skiff
water: sloop smack smelt snipe sole spawn splash sponge sprat spume squid stern stork sub surf surge
water: swan swell tanker tarpon teal tench tern tide tiller toad trout tug turbot turtle vessel wake
water: walrus wave whale wharf whelk winkle wreck

worn: badge band bangle bead belt bib blouse bonnet boot bow brace brooch buckle bustle button cap
worn: cape chain cloak clog coat collar cowl crown cuff dress fleece fob frill frock fur garb garter
worn: gear girdle glove goggle gown hat helm helmet hood hose jacket jean jumper kilt kit lace
worn: locket mac mail mantle mask mink mitt mitten muff nappy pad pant patch pearl pin plume pump
worn: ribbon ring robe romper ruff sandal sash scarf scent shawl shift shirt shroud silk skate skirt
worn: sleeve sling slip smock sock spur stole strap stud tam tassel tippet tog toggle top topper
worn: truss tux tweed vest watch welly wig wimple wool wrap zip zipper

tool: bar barb bat bit blade bolt bomb bow brace brad broom brush bullet cane cannon chain chuck
tool: clamp clip club comb cosh crane crank crook cutter dagger dart dibber dibble dirk drill duster
tool: file filter flail fork funnel gaff gouge gun hammer harrow hod hook hose jack key knife ladder
tool: lance lash loom mace magnet mallet mangle mine mop mortar musket nail net nuke paddle peg pen
tool: pencil pestle pick pike pin pincer pistol piston plane plow plumb pole press probe prod prong
tool: pump punch rake ram rasp reel rig rocket rod roller rope rule sander saw scale scoop scope
tool: screw shank shear shell sickle sledge sling snare spade spear spike spit spoon staff stake
tool: stamp stave stick swab sword tack tackle tape tiller tong tool torch trap vice vise wand wedge
tool: whip whisk winch wrench zapper

container: bag barrel barrow basket bath billy bin binder bottle bowl box bucket bunker caddy cage
container: can cart carton case cask casket chest churn clutch coffer coffin cot crate creel crib
container: crock cup dish drum file flask folder font fridge glass goblet grail hamper hod hold
container: holder hopper hutch jar jug keg kettle larder locker manger mold mortar mould mug nest
container: pack packet pail pallet pan parcel plate pocket pod poke pot potty pouch punnet purse
container: rack sac sack safe salver scoop sheath shelf shell sink skip sleeve socket tank tanker
container: till tin tote tray trug trunk tub tube tun vase vat vessel wallet wok

music: ballad ballet band bar bard bass beat bell bop bow chant chime chord clef cornet croon dance
music: dirge ditty drone drum dub fiddle fife flat flute folk fret funk gig gong groove grunge harp
music: hit horn hum jig jingle jive key knell lilt lute march note peal pipe pitch pop psalm punk
music: rap rapper rattle reed reel riff rock rocker sax scale score sharp singer snare song soul
music: sound staff stave string strum swing thrum tone toot track trance trill tune twang verse

vehicle: banger barge barrow bike blimp boat bomber buggy bus cab camper car cart coach craft cutter
vehicle: dhow digger dray dumper ferry float hearse hulk jeep jet junk lander lorry plane pram punt
vehicle: raft ride rig rocket roller scow ship skiff sled sledge sloop smack sub tank tanker tipper
vehicle: train tram trap trike truck tug van vessel wain

building: bank bar barn base beam block booth brick bridge bunker castle cell cellar church club
building: coop court croft deck den dock dome door dorm drain farm flat floor forge fort frame
building: garret gate girder grange gutter hall hatch home hostel house hut hutch jail jamb keep
building: kennel kiln lab larder lath ledge lift lobby lodge loft lounge mall mantel market mart
building: mill mortar nave pane pen pillar plant porch portal post pub ramp ranch rink roof room
building: school shack shaft shed shop shrine sill slate slum spire stage stair stall step stoop
building: store strut temple tent thatch tile tomb truss turret vent wall ward window wing yurt

land: bank bay beach beck berm bluff bog brook burrow cape cave cay cleft cliff coast cove crag
land: creek crest dale dam dell dike dingle ditch dune farm fell fen field ford furrow garden glade
land: glen gorge green ground grove gulf gully heath hedge hill hole hollow jungle knoll lake land
land: lane lawn ledge loch marsh mead mere mire moat moor mound mount mud park pass path peak pebble
land: pit plain plot pond pool puddle range reef ridge rift rill rise road rock sand scrub shoal
land: shore slope spit spring spur stone strait strand stream summit swamp sward tarn tor track
land: trail trench turf vale valley verge wold wood

body: back beak beard belly bile bill blood bod bone bottom brain breast brow bum bust calf cell
body: cheek chest chin claw craw crest crotch dimple duct face fang fat feet fin finger fist flab
body: flank fleece flesh foot fringe fur gene gill gland gob gullet gum gut hair hand head heart
body: heel hide hip hock hoof horn hump jaw jowl kidney lap lash leg lid limb lip lobe lug lung mane
body: marrow maw mitt mouth muzzle nail nape neck nerve nipple noggin nose palm pate paw pelt pinky
body: plume pore rear rib rump sac scalp scruff shank shell shin side skin skull snout socket sole
body: spine spleen sting tail teat teeth temple tendon throat thumb tooth tress trunk tum tummy tush
body: tusk waist wart wattle wing womb wrist

sky: bolt breeze chill cloud cold dawn dew draft drift dusk flake flash flood fog foggy freeze front
sky: frost gale gloom gust gusty hail haze heat hoar mist misty moon muggy murk rain ray rime shine
sky: sleet slush smog snow space squall star storm sun sunny thaw wind windy

person: babe backer baller bandit banker barber bard barker bather batter bidder bloke blond bobby
person: boffin bomber boor bore boss boy brat bride brute buddy buff bully bum buster butler cabby
person: cad caddy cadger caller camper carter carver champ chap cheat chef child chum chump churl
person: clerk clod clown coach cook cop copper count cox crank creep crone crook dad daddy dame
person: dancer dandy dean dear digger docker dodger dolt don dope dork drudge drunk dude duffer duke
person: dummy dunce fan farmer father fellow fencer finder fink fisher fitter flirt folk fool fop
person: forger frump gaffer gal geek gent girl goon goth gran groom grouch grump gunner guy hack
person: hacker hag harper hatter helper herder hick hippy hitter holder host hunk hunter jerk jester
person: jock jockey jogger judge kicker kid kidder kiddy killer kin king kisser knave lad lass
person: lender lodger logger lord lout lubber lurker maid male man mapper master mate member men
person: mender miller mime minder miss mister mocker mod moll mom mommy monk moppet mortal mother
person: mucker mugger mum mummy nag nagger nan nanny nerd ninny nipper nun nurse nutter packer page
person: pal parson passer pastor peer person pest picker picket pleb pop pope poppet porter potter
person: prat prig prince prude pundit punk punter pusher queen ranger ranter rapper ref renter rep
person: ringer robber rocker rotter runner sage saint sapper scab scamp scold scout scribe seer
person: seller sender serf server shrink sib singer sinner sir sire sister sitter slave slob smith
person: sneak snitch snob snoop son sonny sorter sot soul spiv spook star sucker sultan swot tagger
person: talker tanner taster teen teller temp tester thug tinker toff tot tout tramp turner twin
person: twit vamp vandal vendor vet waif walker wally ward warden warder waster welder wench wife
person: wimp winner wit witch wonk worker wretch yob youth
