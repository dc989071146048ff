babble babe back backer bad bade badge badger baffle bag baggy bail bait baize bake bald bale balk
ball ballad baller ballet ballot balm ban band bandit bandy bane bang banger bangle bank banker
banner banter bar barb barber bard bare barge bark barker barley barmy barn barrel barren barrow
barter base bash bask basket bass basset baste bat batch bate bath bather batten batter battle batty
bawl bay beach bead beak beam bean bear beard beast beat beck beckon bed beech beef been beep beer
beet beg bell bellow belly belt belter bench bend bender bendy bent berm berry berth best bet better
bey bib bicker bid bidden bidder bide biff big bigger bike bile bilk bill billet billow billy bin
bind binder binge birch bird birth bit bite bitten bitter bitty blab black blade blame blanch bland
blank blare blast blaze bleach bleak bleat bled bleed bleep blend bless blew blimp blind bling blink
blip bliss bloat blob block blog bloke blond blood bloom blot blotch blouse blow blown bluff blunt
blur blurb blurt blush boar board boast boat bob bobber bobbin bobble bobby bod bode boffin bog
boggle boggy bold bolder bole boll bolt bomb bomber bond bone bonk bonnet bonny booed book boom boon
boor boost boot booth booze bop border bore born borrow boss bossy bot botch both bother bottle
bottom bounce bound bout bow bowl box boy brace brad brag braid brain brake bran branch brand brash
brass brat brave brawl brawn bray breach bread break bream breast breath bred breech breed breeze
brew bribe brick bride bridge brig brim brine bring brink brisk broach broad broke brooch brood
brook broom broth brow brown brunch brunt brush brute bubble buck bucket buckle bud buddy budge buff
buffer buffet bug buggy bulb bulk bulky bull bullet bully bum bumble bummer bump bumper bumpy bun
bunch bundle bung bungle bunk bunker bunny bunt bur burble burden burger burgle burly burn burner
burp burrow bus bush busk bust buster bustle but butch butler butter button butty buy buzzer cab
cabby cackle cad caddy cadge cadger cage cake calf call caller callow calm cam camber came camp
camper can cancer candle candor candy cane canker canner cannon cannot canny cant canter canton cap
cape car carb carbon card care carp carpal carpet carrot carry cart cartel carter carton carve
carver case cash cask casket cast caste caster castle castor cat catch cattle catty cave caw cay
cease cede cell cellar cent center chad chafe chaff chain chair chalk champ chance change chant chap
char chard charge charm chart chase chat cheap cheat check cheek cheep cheer cheese chef chess chest
chew chick chide child chill chime chimp chin chip chirp chit chive chock choke chomp choose chop
chord chore chose chow chrome chub chuck chuff chug chum chump chunk church churl churn chute cinch
cinder cite clack clad claim clam clamp clan clang clank clap clash clasp class claw clay clean
clear cleat cleave clef cleft clench clerk clew click cliff climb clime clinch cling clink clip
cloak clock clod clog clomp clone clop close clot cloth cloud clout clove clown cloy club cluck
clump clung clunk clutch coach coal coarse coast coat coax cob cobble cockle cocky cod coddle code
coffee coffer coffin cog coke col cold colder collar colt comb come commit common con conch condor
cone conger conk conker cooed cook cool coop coot cop cope copper cord cordon core cork corker corn
corner cornet corny corpse cosh cosset cost cot cote cotter cotton couch could count coup course
court cove cow cowl cox coy crab crack craft crag crake cram cramp crane crank crape crash crass
crate crave craw crawl craze creak cream crease cred creed creek creel creep crepe cress crest crew
crib crick crime crimp cringe crisp crit croak crock croft crone crook croon crop cross crotch
crouch croup crow crown crud crude crumb crunch crush crust crutch crux cub cube cud cuddle cuff
cull cult cup cur curb curd curdle cure curl curler curlew curly curry curse curt curve cusp cuss
custom cut cute cutlet cutter cuttle dab dabber dabble dace dad daddy daffy daft dagger dale dally
dam dame damp damper dance dancer dander dandle dandy danger dangle dank dapper dapple dare dark
darker darn dart darter dash dasher date dawn day daze dazzle dead deaf deal dealt dean dear death
deck deed deem deep deer deft dell den dense denser dent desk dew dhow dibber dibble dice did diddle
differ dig digger dike dill dim dime dimmer dimple din dine ding dinger dingle dingy dinky dinner
dint dip dipper dippy dire dirge dirk dirt dirty dish disk ditch dither ditty dive dizzy dobbin dock
docker docket dodder doddle dodge dodger doff dog doggy dole doll dollar dollop dolly dolt dome don
done dong dongle donkey doom door dope dork dorm dose dosh doss dot dote doth dotty dour douse dove
down doze drab draft drag drain drake dram drank drape drat draw drawl drawn dray dread dream drear
dredge dreg drench dress drew drift drill drink drip drive droll drone drool droop drop dross drove
drown drub drudge drug drum drunk dub duck duct dud dude duff duffer duffle dug duke dull duller
dumb dummy dump dumper dumpy dun dunce dune dung dunk dunker dupe dusk dusky dust duster dusty dwarf
dwell dwelt fab face fact fad fade fail fain faint fair faith fake falcon fall fallen fallow false
falter fame fan fang far farce fare farm farmer farrow fast fasten faster fat fate father fatten
fatter fatty fave fawn fax faze fear feast feat fed feed feel feet fell fellow felt fen fence fencer
fend fender fennel fern ferny ferret ferry fess fest fester fetch fete fetter fettle few fey fib
fickle fiddle field fife fig file fill filler fillet filly film filter fin finch find finder fine
finger fink fir fire firm firmer fish fisher fist fit fitter five fix fizzle fizzy flab flack flag
flail flair flak flake flame flan flank flap flare flash flask flat flaw flax flay fleck fled fleece
fleet flesh flew flex flick flinch fling flint flip flirt flit float flock flog flood floor flop
floppy floss flounce flour flout flow flown flub fluff fluke flume flung flunk flush flute flux foal
foam fob fodder fog foggy fold folder folk follow folly fond fonder fondle font food fool foot fop
for force ford fore forge forger forget fork form former fort forth forty fossil foster foul found
fount four fowl fox frag frail frame frank fray freak freed freeze fresh fret fridge frill fringe
frisk frock frog from frond front frost froth frown froze frump fuddle fudge fug full fuller fully
fumble fume fun fund funk funky funnel funny fur furl furrow furry fuse fuss fussy fuzzy gab gabble
gad gaff gaffer gag gaggle gain gait gal gale gall galley gallon gallop gambit gamble game gammon
gander gang gannet gap gape gar garb garble garden gargle garlic garner garnet garret garter gas
gash gasket gasp gassy gate gather gave gawk gawp gay gaze gear geek geese gel geld gem gender gene
gent gentle germ get ghost ghoul gibber gibbet gibbon giddy gift gig giggle gild gilder gill gilt
gin ginger gird girder girdle girl girth gist give glad glade glam glance gland glare glass glaze
gleam glean glen glib glide glint glitch gloat glob globe gloom glop gloss glove glow glug glum glut
gnarl gnash gnat gnaw gnome goad goal goat gob gobble goblet goblin god goggle gold golf gone gong
good goof goon goop goose gore gorge gorse gosh gospel gossip got goth gotten gouge gourd gout gown
grab grace grad grade graft grail grain gram gran grand grange grant grape grasp grass grate grave
gray graze grease great greed green greet grew grey grid grill grim grime grin grind grip gripe
grist grit groan grog grok groom groove grope gross grouch ground group grouse grout grove grow
growl grown grub grudge gruff grump grunge grunt guff gulf gull gullet gully gulp gulper gum gummy
gun gunk gunner gunny guppy gurgle gush gusher gusset gust gusty gut gutter guy guzzle hack hacker
hackle had haft hag haggle hail hair hake hale half hall hallow halt halter ham hammer hammy hamper
hand handle handy hang hanger hank hanker hanky hap happen happy hard harden harder hardy hare hark
harm harp harper harrow harry harsh hart has hash hasp hassle haste hasten hasty hat hatch hate hath
hatter have haw hawk hay haze head heal heap hear heard hearse heart heat heath heave heck heckle
hedge heed heel heft held hell helm helmet help helper hem hemp hen hence her herb herd herder here
hew hex hey hick hid hidden hide hike hill hilly hilt him hind hinder hinge hint hip hippy hire his
hiss hit hitch hither hitter hive hoar hoard hoarse hoax hob hobbit hobble hobby hock hockey hod hog
hold holder hole holler hollow holly holm holt home hone honk hood hoof hook hoop hoot hop hope
hopper horn hornet horror horse hose host hostel hot hotter hound hour house hove how howl hub hubby
huddle huff huffy hug huge hulk hull hum humble hummer hump hunch hung hunger hunk hunker hunky hunt
hunter hurdle hurl hurler hurry hurt hurtle hush husk husky hustle hut hutch jab jabber jack jackal
jacket jade jag jail jam jamb jammer jammy jangle jape jar jaw jay jazzy jean jeep jeer jelly jenny
jerk jerky jest jester jet jetty jib jibe jiffy jig jigger jiggle jilt jingle jink jitter jive job
jock jockey jog jogger joggle joke jolly jolt josh jostle jot jotter joust jowl joy judder judge jug
juggle jumble jump jumper jumpy jungle junk junky just jut jute kale keel keen keep keg kelp ken
kennel kerb kerf kettle key kick kicker kid kidder kiddy kidney kill killer kiln kilt kilter kin
kind kinder kindle king kink kinky kip kipper kiss kisser kit kite kith kitten kitty knack knave
knead kneel knell knelt knew knife knit knob knock knoll knot know known lab lace lack lad ladder
lade lag laid lain lair lake lam lamb lame lamp lance lancer land lander lane lank lanky lap lapse
larch lard larder large larger lark lash lass last latch late lath lather latter law lawn lax lay
laze leach lead leaf leak lean leant leap learn lease leash least leave led ledge ledger leech leek
leer left leg leggy lend lender length lent lentil less lessen lesser lesson lest let letter lewd
lib lice lick lid lied life lift like lilt limb limber lime limp limper limpet linden line ling
linger link linker linnet lint lip lisp list listen lister lit lite litter little live loach load
loaf loam loan loath lob lobber lobby lobe loch lock locker locket lode lodge lodger loft log logger
loll lolly lone long longer look loom loon loop loose loot lop lope lord lore lorry lose loss lost
lot loud lounge louse lout love low lox lubber lube luck lucky luff lug luge lugger lull lumber lump
lumpy lunch lung lunge lurch lure lurk lurker lush lust luster lusty lute mac mace mad madden madder
made mag maggot magnet maid mail maim main maize make male mall mallet mallow malt mammal man mane
mange manger mangle mangy manky manner mantel mantle map mapper mar marble march mare mark marker
market marl marlin marrow marry marsh mart marten marvel mash masher mask mass mast master mat match
mate math matter maw max may maze mead meal mean meant meat med meddle meek meet meld mellow melt
member meme men mend mender mere merge merger merlin merry mesh mess messy met mete mettle mew mice
mid midden middle middy midge miff mike mild milder mile milk milker milky mill miller millet milt
mime mince mincer mind minder mine mingle mink minnow mint minter minty mire mirror mirth miss mist
mister misty mite mitt mitten mix moan moat mob mock mocker mod mode moggy mold mole moll molt mom
mommy monger monk monkey month mooch mood mooed moon moor moose moot mop mope mopper moppet more
morn morrow morsel mortal mortar mosh moss mossy most mote moth mother mottle mould moult mound
mount mourn mouse mouth move mow mown much muck mucker mucky mud muddle muddy muff muffin muffle mug
mugger muggy mule mull mullet mum mumble mummer mummy munch murder murk murky muse mush musk musket
musky muss mussel must muster musty mute mutt mutter mutton muzzle nab nag nagger nail name nan
nanny nap nape napper nappy nark narrow nasty natter natty nave nay neap near neat neck need nerd
nerdy nerve nest nester nestle net nether nettle new newt nib nibble nice nick nickel niggle nil
nimble nine ninny nip nipper nipple nippy nit nix nobble nod node noggin non nonce none nook noon
noose nope nor norm north nose nosh not notch note noun now nozzle nub nude nudge nugget nuke null
numb number nun nurse nut nutter nutty nuzzle pace pack packer packet pact pad paddle paddy page
paid pail pain paint pair pal pale pall pallet pallor palm pamper pan pander pane pang pant pap par
parcel parch pardon pare park parker parley parrot parry parse parser parson part party pass passer
past paste pastel pastor pasty pat patch pate path patter patty pave paw pawl pawn pay peace peach
peak peal pear pearl peat pebble peck peddle peek peel peen peep peer peeve peg pelf pellet pelmet
pelt pen pence pencil penny pent pep pepper peppy per perch perk perky perm perry person pert pesky
pest pester pestle pet petty pew phase phone pick picker picket pickle picky piddle piffle pig piggy
pike pile pill pillar pillow pimple pin pincer pinch pine ping pink pinker pinky pint pip pipe
pippin pistol piston pit pitch pith place plaid plain plait plan plane plank plant plash plate play
plead please pleat pleb pledge plod plonk plop plot plow ploy pluck plug plum plumb plume plump
plunge plunk plus plush poach pock pocket pod poke pole poll pollen pommel pomp pond ponder pong
pooch pool poop poor pop pope popper poppet poppy porch pore pork porker porky port portal porter
pose posh post poster pot potter potty pouch pounce pound pour pout pow pox praise pram prance prank
prat prawn pray preach preen prep press prey price prick pride prig prim prime primp prince print
prise prize probe prod prom prone prong proof prop prose proud prove prow prowl prude prune psalm
pub puce puck pucker puddle pudge puff puffer puffin puffy pug puke pull puller pullet pulley pulp
pulse pummel pump pun punch pundit punk punnet punt punter pup puppet puppy pure purge purl purple
purse pus push pusher puss put putter putty puzzle quack quail quaint quake queen quick rabbit
rabble race rack racket rad raffle raft rag rage raid rail rain raise rake rally ram ramble ramp ran
ranch rand rang range ranger rank ranker rankle rant ranter rap rapper rare rash rasher rasp rat
rate rather rattle ratty rave raw ray raze reach read real realm ream reap rear reckon red redden
redder reed reef reek reel reeve ref rend render rennet rent renter rep rest retch rev rib ribbon
rice rich rick rid ridden riddle ride ridge rife riff riffle rift rig rigger rile rill rim rime rind
ring ringer rink rinse rip ripe ripper ripple rise risk risky rite rive roach road roam roan roar
roast rob robber robe rock rocker rocket rocky rod rode roil role roll roller romp romper rood roof
rook room roost root rope rose roster rot rote rotten rotter rouge round rouse roust rout route rove
row rub rubber rubble ruck rudder ruddy rude ruff ruffle rug rule rum rumble rump rumple run rune
rung runnel runner runny runt ruse rush rusk russet rust rustle rusty rut sac sack sad sadden sadder
saddle safe sag sage saggy said sail saint sake sale sallow sally salt salter salty salver same
sample sand sandal sander sandy sane sang sank sap sapper sappy sash sass sassy sat sate save saw
sawn sax say scab scad scald scale scalp scam scamp scan scant scar scare scarf scat scene scent
school scoff scold sconce scone scoop scoot scope scorch score scorn scotch scour scout scow scowl
scram scrap scrape scratch scrawl scream screech screen screw scribe scroll scrub scruff scrum scud
scuff scull scum seal seam sear search seat sec sect sedge seed seek seem seen seep seer self sell
seller send sender sense sent sere serf serge serve server set sett setter settle sew shack shad
shade shaft shake shale shall sham shame shank shape shard share shark sharp shave shawl sheaf shear
sheath shed sheen sheep sheer sheet shelf shell shift shim shin shine ship shire shirk shirt shoal
shock shod shone shook shoot shop shore shorn short shot should shout shove show shown shrank shred
shrew shrill shrimp shrine shrink shroud shrub shrug shrunk shuck shun shunt shush shut sib sick
sicken sicker sickle side sift silk silky sill silly silt silver sim simmer simper simple sin since
sine sing singe singer single sink sinker sinner sip sir sire sister sit site sitter six size sizzle
skate skeet sketch skew skid skiff skill skim skimp skin skip skirt skit skulk skull skunk slab
slack slain slake slam slang slant slap slash slat slate slave slaw slay sled sledge sleek sleep
sleet sleeve slew slice slick slid slide slim slime sling slink slip slit slob slog sloop slop slope
slosh slot sloth slouch slow sludge slug slum slump slung slunk slur slurp slush smack small smart
smash smear smell smelt smile smirk smite smith smock smog smoke smooth smote smudge smug smut snack
snag snail snake snap snare snarl snatch sneak sneer sneeze snide sniff snip snipe snitch snob snoop
snoot snooze snore snort snot snout snow snub snuck snuff snug soak soap soar sob sock socket sod
sodden soft soggy sold solder sole somber some son song sonnet sonny soon soot sooth sop soppy
sorbet sore sorrel sorrow sorry sort sorter sot soul sound soup sour souse south sow sown soy space
spade spake spam span spank spar spare spark sparse spat spate spawn spay speak spear speck sped
speech speed spell spelt spend spent spew sphere spice spike spill spilt spin spine spire spit spite
spiv splash splat spleen splice splint split spoke sponge spoof spook spool spoon spoor spore sport
spot spouse spout sprain sprang sprat sprawl spray spread sprig spring sprint sprite sprout spruce
sprung spud spume spun spur spurn spurt squall square squash squeak squeal squeeze squid stab stack
staff stag stage staid stain stair stake stale stalk stall stamp stance stanch stand stank star
starch stare stark start starve stash stat state stave stay stead steak steal steam steed steel
steep steer stem stench step stern stet stew stick stiff stile still stilt sting stink stint stir
stitch stoat stock stodge stoke stole stomp stone stood stool stoop stop store stork storm stout
stove stow strain strait strand strange strap straw stray streak stream street stress stretch strew
stride strife strike string strip stripe strive strode stroke stroll strong strop strove struck
strum strung strut stub stuck stud stuff stump stun stung stunk stunt sub such suck sucker suckle
sucky sudden suffer sulk sulky sullen sully sultan sum summer summit summon sump sun sunder sung
sunk sunny sup supper supple sure surf surge surly suss swab swag swain swale swam swamp swan swank
swap sward swarm swash swat swath sway swear sweat swede sweep sweet swell swerve swift swig swill
swim swine swing swipe swirl swish switch swoon swoop swoosh swop sword swore sworn swot swum swung
tab tabby tablet tack tacker tackle tacky tact tad taffy tag tagger tail taint take tale talk talker
tall taller tallow tally tam tame tamp tamper tan tang tangle tangy tank tanker tanner tannin tap
tape tapper tappet tar tardy tare target tarn tarp tarpon tarry tart tartar tarter task tassel taste
taster tasty tat tatter tattle tatty tax teach teak teal team tear tease teat teddy teed teem teen
teeth tell teller telly temp temper temple tempt ten tench tend tender tendon tenner tense tent term
tern terror terse test tester testy tether than thank that thatch thaw theft them theme then there
these they thick thin thine thing think third this thorn those thrall thrash thread threat threw
thrice thrift thrill thrive throat throb throne throng throw thrum thrush thrust thud thug thumb
thump thus tick ticker ticket tickle tide tiff tiffin tile till tiller tilt timber time tin tinder
tine ting tinge tingle tinker tinkle tinny tinsel tint tinter tip tipper tippet tipple tire titter
tittle toad toast toddle toddy toff toffee tog toggle toke told toll tom tomb tome ton tone tong
took tool toot tooth top topper topple tor torch tore torn tort tosh toss tot tote totter touch tour
tout tow town toy trace track tract trad trade trail train trait tram tramp trance trap trash trawl
tray tread treat treed trek trench trend tress tribe trice trick trig trike trill trim trip tripe
trite trod troll troop trope trot troth trout trove truce truck trudge trug trump trunk truss trust
truth tub tubby tube tuck tucker tuft tug tum tumble tummy tun tune tunnel tup turbot turf turkey
turn turner turnip turret turtle tush tusk tussle tut tux twain twang tweak tweed tweet twelve twice
twig twill twin twine twinge twirl twist twit twitch vain vale valley vamp van vandal vane varlet
vase vast vat veal veer veg velvet vend vendor vent verb verge verse vessel vest vet vetch vex vibe
vice vile vim vine vise vole volley volt vote vouch vow wacky wad waddle wade waffle waft wag wage
waggle waif wail wain waist wait waive wake wale walk walker wall wallet wallop wallow wally walnut
walrus wan wand wander wane wangle want wanton war warble ward warden warder ware warm warmer warn
warp warren wart warty was wash washer wasp waste waster watch wattle wave wax way weak weal wean
wear weave web wed wedge weed week weep weft weld welder well welly welt welter wen wench wend went
were west wet wetter whack whale wham wharf what wheat wheel wheeze whelk whelp when where whet whey
which whiff while whim whine whip whir whirl whisk whist whit white whole whoop whoosh whop whorl
whose wick wicker wicket wide wife wig wiggle wild wilder wile will willow wilt wimp wimple wimpy
win wince winch wind winder window windy wine wing winger wink winker winkle winner winnow winter
wipe wire wise wish wisp wit witch with wither witter witty woad wobble wok woke wold wolf womb won
wonder wonk wonky wont wood wooed woof wool word wordy wore work worker worm wormy worn worry worse
worth would wound wove wow wrack wraith wrap wrath wreak wreath wreck wren wrench wrest wretch wring
wrist writ write wrong wrote wrung yak yam yank yap yard yarn yarrow yaw yawn year yearn yeast yell
yellow yelp yen yep yes yet yew yip yob yoke yolk yon yonder yore young your youth yowl yuck yucky
yule yum yummy yup yurt zap zapper zeal zen zest zesty zing zip zipper zippy zit zone zoom
