abbey abbot abide abode absorb abuse accent accept accord account accuse ace ache acid acorn acre
act action actor adage adapt adder address adjust admiral admire admit adopt adore adorn adult
advise affair affect afford age agency agenda agent agree aid aide ail aim air airplane airport
aisle alarm album alcove alder ale alert alias alibi alien align allay alley allot allow alloy
allude allure ally almanac almond alphabet altar alter alto amass amaze amble amen amend amount
amulet amuse anagram ancestor anchor angel anger angle animal ankle annex annoy anoint answer ant
antelope anthem antic antique antler anvil ape appeal appear apple apply apricot apron apse arbor
arc arcade arch archer archway area arena argue aria arise ark arm armchair armor army aroma arrange
array arrest arrive arrow art article artisan artist ascend ascent aside aspect aspen aspire assay
assent assert asset assign assist assume assure aster atlas atoll atom atone attach attack attain
attempt attend attic auction audit auk aunt aura author auto autumn avail avenue avert avoid await
awake award awe awl awning axe axle babe baby back backpack badge badger baffle bag bagel bail bait
bake baker bakery balance balcony bale balk ball ballad ballet balloon ballot balm ban banana band
bandage bandit bane bang banish banjo bank banker banner banquet banter bar barb barber bard bare
bargain barge bark barn barnacle baron barrel barrier barrow barter base bash basil basin bask
basket bass baste bat batch bath bathe baton batter battery battle bawl bay bazaar beach beacon bead
beak beaker beam bean bear beard bearer beast beat beater beauty beaver beck beckon become bed
bedroom bee beech beef beehive beep beer beet beetle befit beg beggar begin behave behold being
belch belfry belie belief believe bell belle belly belong belt bench bend beret berry berth beset
bet bevel bias bib bible bicycle bid bike bilk bill bin bind binder biome birch bird birth birthday
biscuit bishop bit bite blab black blade blame blank blanket blare blast blaze blazer bleat bleed
blend bless blight blimp blind blink blip blister blitz blizzard bloat blob bloc block blog bloom
blossom blot blouse blow blue bluebell bluff blunt blur blurb blurt blush boa boar board boast boat
bob bobbin bode body bog boil boiler bole bolt bomb bond bone bonfire bonnet bonus boo book bookcase
booklet boom boon boor boost boot booth border bore borrow boss bother bottle bottom boulder bounce
bound bounty bouquet bout bow bower bowl box boxer boy brace bracelet bracket brag braid brain brake
bramble branch brand brat brave brawl bray breach bread break breaker breath breathe breed breeze
brew brewer briar bribe brick bride bridge bridle brief brim brine bring brink bristle broil broker
bronze brooch brood brook broom broth brother brow brown browse bruise brush brute bubble buck
bucket buckle bud budge budget buff buffer buffet bug buggy bugle build builder building bulb bulge
bulk bull bullet bully bump bumper bun bunch bundle bung bunk bunker bunny buoy bur burden burn
burner burp burr burrow burst bury bus bush bushel busk bust bustle butcher butler butt butter
button buy buyer buzz buzzard buzzer bye byte cab cabbage cabin cabinet cable cache cadet cafe cage
cairn cake calendar call caller calm cam camel cameo camera camp camper campfire can canal cancel
candle candy cane cannon canoe canon canopy canter canvas canyon cap cape caper capital captain
capture car caramel carat caravan carbon card cardinal care career carnival carol carp carpet
carriage carrier carrot carry cart carton cartoon carve carver cascade case cash cask casket cast
caste caster castle cat catch catcher cater cause cave cavern cease cedar cede ceiling cell cellar
cello cement cent center centre century cereal chafe chain chair chalet chalice chalk chamber champ
chance change channel chant chap chapel chapter char charge chariot charm chart charter chase chasm
chat chatter cheat check cheek cheep cheer cheese cheetah chef cherry cherub chest chestnut chew
chick chicken chide chief chill chime chimney chimp chin chip chirp chisel choice choir choke chomp
choose chop chord chore chorus chuckle chug chum chunk church churn chute cider cigar cinder cinema
cipher circle circuit circus citadel cite citizen city claim clam clamp clan clang clank clap
clarinet clash clasp class clatter clause claw clay clean cleaner clear cleat cleave clef cleft
cleric clerk click client cliff climate climb climber clime cling clink clip cloak clock clod clog
cloister clone close closet clot cloth cloud clout clove clover clown club cluck clue clump cluster
clutch coach coal coast coaster coat coax cob cobble cobbler cobra cobweb cocoa coconut cocoon cod
code coffee coffer cog coil coin cola cold collar collect college colon colony color colour colt
column coma comb combat combine come comedy comet comfort comic comma command comment commit company
compare compass compel compete complex compose compound computer con concern concert conch conduct
cone connect console contain content contest context control convent convert convey convoy coo cook
cooker cookie cool cooler coop coot cop cope copper copy coral cord core corgi cork corn corner
cornet corral correct corridor corset cost costume cot cottage cotton couch cough council count
counter country county coup couple coupon courier course court cousin cove coven cover covet cow
coward cower cowl coyote crab crack cracker crackle cradle craft crag cram cramp crane crank crash
crate crater crave crawl crayon craze creak cream crease create creator creature credit creed creek
creel creep crepe crescent crest crevice crew crib cricket crime crimp crimson cringe crisp critic
croak crock croft crone crook croon crop cross crouch crow crowd crown cruise crumb crumble crumpet
crunch crush crust cry crypt crystal cub cube cuckoo cud cuddle cue cuff cull cult culture cup
cupboard cur curate curb curd cure curfew curl curlew curry curse cursor curtain curve cushion cusp
custard custom cut cutlet cutter cycle cyclone cymbal cynic dab dabble dad daffodil dagger dahlia
dairy daisy dale dally dam damage dame damp dampen damsel damson dance dancer danger dangle dare
darken darn dart dash date daub daughter daunt dawn day daydream daze dazzle deal dealer dean dear
debate debit debt debut decade decal decay decide deck declare decline decode decoy decree deduce
deed deem deepen defeat defect defend defer define defy degree deign deity delay delete deli delight
deliver dell delta delve demand demo demon den denote dent dentist deny depart depend depict deposit
depot depth derive descend descent desert deserve design desire desk dessert destroy detach detail
detain detect deter detour develop device devil devise devote devour dew diagram dial diamond diary
dice die diet differ dig digest digit dike dill dim dime dimple din dine diner dinghy dinner
dinosaur diode dip direct dirge disc disco discover discuss dish disk display disturb ditch ditty
diva divan dive diver divert divide dock doctor dodge doe dog dole doll dollar dolphin dolt domain
dome don donate donkey donor doodle doom door doorstep doorway dose dot dote double doubt dough dove
dovecote dowel down dowry doze dozen drab draft drag dragon drain drake dram drama drape draw drawer
drawing drawl dray dread dream dreamer dredge drench dress drier drift drill drink drip drive driver
drizzle drone drool droop drop droplet drove drown drug druid drum drummer dry dryer dub duck
duckling duct dud dude due duel duet duke dull dump dune dungeon dunk duo dupe dusk dust duster duty
dwarf dwell dye eagle ear earl earn earner earring earth ease easel eat eater ebb eclipse eddy edge
edict edit edition editor eel effect effort egg ego egret eider eight eighth eject eke elapse elate
elbow elder elect elegy element elephant elk elm elope elude email embark embed ember emblem embrace
emerald emerge emit emote emotion emperor empire employ empty emu enable enact enamel enchant encore
end endow endure enemy energy engage engine engineer engrave enigma enjoy enlist enrich ensign ensue
ensure entail enter entice entry envelope envoy envy eon epic episode equal equate equip era erase
eraser erect ermine erode err errand error erupt escape escort essay estate esteem estuary etch
ether ethic evade eve even evening event evict evil evoke evolve ewe exact exalt exam examine
example exceed excel excite excuse exert exhale exhibit exile exist exit expand expect expel expert
expire explain explore export expose express extend extent extol extra exude exult eye fable fabric
facade face facet fact factor factory fad fade fail faint fair fairy faith fake falcon fall falter
family famine fan fancy fanfare fang fantasy fare farm farmer fashion fasten fat father fathom fault
faun favor fawn fax faze fear feast feat feather feature fee feed feeder feel feeler feeling feign
feint fell fellow felt female fen fence fend fender fern ferret ferry festival festoon fetch fete
feud fever fib fiber fibre fiction fiddle fiddler fidget field fiend fife fifth fig fight fighter
figure file fill filler fillet filly film filter fin final finale finch find finder fine finger
finish fir fire firefly firework firm first fish fisher fist fit five fix fizz fjord flag flagon
flail flair flake flame flamingo flank flannel flap flare flash flask flat flatter flaunt flavor
flaw flay flea fleck flee fleece fleet flex flick flicker flier flight flinch fling flint flip flirt
flit float flock floe flog flood floor flop florist floss flounder flour flout flow flower flue
fluff fluid fluke flume flurry flush flute flutter fly flyer foal foam fob focus foe fog foil foist
fold folder folio folk follow folly font food fool footpath footstep forage foray forbid force ford
forest forge forget forgive fork form format fort forte fortress fortune forty forum fossil foster
foul found founder fount fountain four fowl fox foxglove foyer fragment frame fraud fray freak
freckle free freeze freezer fresco fret friar fridge friend frigate fright frill fringe frisk frock
frog frolic frond front frost froth frown fruit fry fudge fuel fugue fumble fume fund funnel fur
furl furnace furrow fury fuse fuss future gable gadget gag gain gait gala galaxy gale gall galleon
gallery galley gallon gallop gamble game gamer gander gang gannet gap gape garage garb garden
gardener gargoyle garland garment garnet garret garter gas gash gasp gate gateway gather gauge gavel
gawk gaze gazelle gear gecko gel gem gene general genie genre germ gesture get geyser ghost ghoul
giant gift gig giggle gild gill gin ginger giraffe gird girder girdle girl girth give giver glacier
glade glance gland glare glass glaze glazier gleam glean glen glide glider glimmer glimpse glint
glisten glitter gloat globe glory gloss glove glow glue glut glyph gnash gnat gnaw gnome gnu goad
goal goat goblet goblin god gold golf golfer gondola gong good goof gopher gore gorge gorilla gospel
gossip gouge gourd govern gown grab grace grade graft grail grain gram grammar granary grant grape
graph grasp grass grate grater grave gravel gravy gray graze grease great grebe green greet grey
grid griddle grief grieve grill grin grind grip gripe grit groan grocer groom groove grope ground
group grouse grout grove grow grower growl growth grub grudge grumble grunt guard guess guest guide
guild guise guitar gulch gulf gull gully gulp gum gun guru gush gust gut gutter guy gym habit
habitat hack hag haggle hail hair hake halibut hall hallway halo halt halter ham hamlet hammer
hammock hamper hamster hand handle handrail hang hangar hanger happen harbor harbour harden hare
hark harm harmony harness harp harpoon harrow harry hart harvest hash hasp hassle hasten hat hatch
hatchet hate haul haunt haven hawk hazard haze hazel head header heading headland heal healer heap
hear heart hearth heat heater heath heave heaven hedge hedgehog hedgerow heed heel heft height heir
heist helm helmet help helper hem hen herald herb herd hermit heron herring hew hex hide high
highway hike hiker hill hillside hilltop hilt hind hinder hinge hint hip hippo hire hiss history hit
hitch hive hoard hoax hob hobble hobby hoe hog hoist hold hole holiday hollow holly home hone honey
honk honor honour hood hoof hook hoop hoot hop hope hopper horde horizon horn hornet horror horse
hose hospital host hostel hotel hound hour house hovel hover howl hub huddle hue huff hug hulk hull
hum human humble humor hump hunch hundred hunger hunk hunt hunter hurdle hurl hurry hurt hurtle
husband hush husk hustle hut hutch hyena hymn ice iceberg icicle icon idea ideal idiom idiot idle
idler idol idyll igloo ignite ignore ill image imagine imbue imp impact impair impart impel imply
import impose improve inch include income incur indent index induce infant infect infer inform ingot
inhale inherit initial inject injure injury ink inkwell inlay inlet inn input insect insert inset
inside insist inspect inspire instant insult insure intend intent inter invade invent invert invest
invite invoice ion iota iris iron island isle islet issue itch item ivory ivy jab jack jackal jacket
jade jaguar jail jam jamb jangle jape jar jaunt javelin jaw jay jeep jeer jelly jerk jersey jest
jester jet jetty jewel jib jibe jig jigsaw jilt jingle jinx jive job jockey jog jogger join joiner
joint joist joke joker jolt jostle jot journal journey joust jowl joy judge jug juggle juggler juice
jumble jump jumper jungle junior juniper junk juror jury jut kayak kebab keel keep keeper keg kennel
kernel kestrel ketch kettle key keyboard kick kid kidney kill kiln kilt kind kindle king kingdom
kink kiosk kipper kiss kit kitchen kite kitten kitty kiwi knack knave knead knee kneel knell knight
knit knob knock knoll knot know knuckle koala lab label labor lace lack lad ladder ladle lady lag
lager lagoon lair laird lake lamb lament lamp lance lancet land landmark lane language lantern lap
lapel lapse larch lard larder lark laser lash lass lasso last latch lath lathe latte lattice laud
laugh launch laurel law lawn lawsuit lawyer lay layer layout laze lea leach lead leader leaflet
league leak lean leap learn lease leash leather leave lectern lecture ledge ledger lee leech leek
leer leg legacy legend legion lemon lemur lend lender length lens lentil leopard lessen lesson let
letter lettuce levee level lever levy liar libel library lichen lick lid lido lie lifeboat lift
light lighter like liken lilac lilt lily limb lime limit limn limp line linen liner linger lining
link linnet lintel lion lip liquid lisp list listen liter litre litter live liver lizard llama load
loafer loan lob lobby lobe lobster local locate lock locker locket locust lode lodge lodger loft log
logic logo loiter loll loner long look lookout loom loon loop loosen loot lop lope lord lorry lose
loser loss lot lotion lounge lout love lover low lower lozenge lug lull lullaby lumber lump lunch
lung lunge lupin lurch lure lurk lute luxury lynx lyric macaw mace machine magician magnet magpie
maid maiden mail mailbox maim main make maker male mall mallard mallet malt mammal mammoth manage
manager mandolin mane manger mangle manner manor manse mansion mantel mantle manual map maple mar
marble march mare margin marigold marina marine mariner mark marker market marmot maroon marrow
marry marsh marshal mart marten martin marvel mascara mascot mash mask mason mass mast master mat
match mate material matter mature maul maw maxim mayor maze mead meadow meal mean measure meat medal
meddle medic medicine medley meet meeting meld melee mellow melody melon melt member memo memory
menace mend mentor menu meow merchant mercy mere merge merit mermaid mesa mesh mess message metal
meteor meter method metre mew middle midge mile milk mill millet million mime mimic mince mind mine
miner mineral mingle mink minnow minor minstrel mint minuet minute miracle mirage mire mirror miser
mishap miss mission mist mistake mister mite miter mitt mitten mix mixer mixture moan moat mob mock
mode model modem modify module molar mold mole molecule molt mom moment monitor monk monkey monsoon
monster month monument moo mood moon moonbeam moor mop mope moral morel morning morph morsel mortal
mortar mosaic moss mote motel moth mother motif motion motive motor mould moult mound mount mountain
mourn mouth move mover movie mow mower mud muddle muff muffin muffle mug mulch mule mull mum mumble
mummy munch mural murmur muscle muse museum mush mushroom musician musk mussel mustard muster mute
mutt mutter muzzle mystery myth nab nadir nag nail name nanny nap nape napkin narrow nation native
nature nave navy near nebula neck necklace nectar need needle neigh neighbor nephew nerd nerve nest
nestle net nettle network newt nib nibble niche nick nickel niece night nine ninja ninth nip noble
nod node noise nomad noodle nook noon noose norm normal nose notch note notebook notice notify
notion noun novel nozzle nudge nugget number nun nurse nursery nut nutmeg nylon nymph oaf oak oar
oat oath obey object oblige oboe observe obtain occupy occur ocean octagon octave octet octopus ode
odor offend offer office officer ogle ogre ohm oil oink okay olive omelet omen omit one onion onset
ooze opal open opener opening opera operate opine opinion oppose opt optic option oracle orange
orate orator orb orbit orchard orchid ordeal order ore organ oriel origin oriole ornament osier
osprey ostrich other otter ounce oust outfit outing outlet outline output oval oven owe owl own
owner oxide oyster pace pack package packet pact pad paddle paddy pagan page pager pagoda pail pain
paint painter painting pair pal palace palate pale palette pall pallet palm pamper pan pancake panda
pane panel pang panic pansy pant panther pantry paper par parable parade paradise parapet parasol
parcel pardon pare parent parish park parka parlor parrot parry parse parsnip parson part partner
party pass passage passport pasta paste pastel pastor pastry pasture pasty pat patch pate patent
path patient patio patrol patron patter pattern patty pause pave pavilion paw pawn pay payment pea
peach peacock peak peal pear pearl peasant peat pebble pecan peck pedal peddle peek peel peep peer
peg pelican pellet pelt pen pencil pendant pendulum penguin pennant penny peony pepper perch perform
perfume peril period perish perk perm permit person peruse pest pester pestle pet petal petrel pew
phase pheasant phial phone photo phrase pianist piano pick picket pickle picnic picture pie piece
pier pierce pig pigeon piglet pigment pike pile pilgrim pill pillar pillow pilot pin pinch pine ping
pink pinnacle pint pioneer pip pipe piper pipit pique pirate pistol piston pit pitch pitcher pity
pivot pixel pixie pizza place plaid plain plait plan plane planet plank plant planter plaque plaster
plate plateau platform platter play player plaza plea plead please pleat pledge plinth plod plop
plot plough plover plow ploy pluck plug plum plumb plumber plume plump plunge plus ply poach pocket
pod poem poet point pointer poise poison poke poker pole police policy polish polka poll pollen
polyp pond ponder pony poodle pool pop pope poplar poppy porch pore port portal porter portion
portrait pose poser posit posse post postage postcard poster pot potion potter pouch pounce pound
pour pout powder power prairie praise pram prance prank prate prawn pray prayer preach predict preen
preface prefer prelude prepare present press pretend pretzel prevent prey price prick pride priest
prime primer primrose prince princess print printer prior priory prise prism prison prize pro probe
problem process prod produce product profit program project promise prompt prong proof prop propel
prophet propose protect protest prove proverb provide prow prowl proxy prude prune pry psalm pub
publish puck pudding puddle puff puffin pug pull pulley pulp pulpit pulse puma pummel pump pumpkin
pun punch punish punk punt pup pupil puppet puppy puree purge purl purr purse pursue push put putt
puzzle pylon pyramid pyre python quack quad quaff quail quake qualm quark quarrel quarry quart
quarter quartet quash quaver quay queen quell quench query quest question queue quiet quill quilt
quince quip quirk quit quiver quota quote rabbi rabbit raccoon race racer rack racket radar radio
radish raffle raft rafter rag rage raid raider rail railway rain rainbow raindrop raise raisin rake
rally ram ramble ramp rampart ranch range ranger rank ransom rant rap rapid rapier rascal rash rasp
rat rate rater rating ratio ration rattle rave ravel raven ravine ray raze razor reach react reactor
read reader reading ready realize realm ream reap reaper rear reason rebate rebel rebuke rebut
recall recap recede receipt receive recess recipe recital recite reckon recoil record recover rector
recur red redeem reduce reed reef reek reel reeve ref refer refill refine refit reflect reform
refrain refuge refund refuse regain regard regatta region regret reign rein reject rejoin relate
relax relay release relent relic relief relieve relish reload rely remain remake remark remedy
remember remind remit remnant remove rename rend render renew rent rental repair repay repeal repeat
repel repent replace reply report repose reptile request require rerun rescue resent reserve reset
reside resign resin resist resolve resort respect respond rest restore result resume retail retain
retell retire retort retreat retry return reunion reuse rev reveal revel revere reverse review
revise revive revolt revue reward rhino rhyme rhythm rib ribbon rice rid riddle ride rider ridge
rifle rift rig right rile rill rim rind ring rink rinse riot rip ripen ripple rise riser risk rite
ritual rival river riverbed rivet roach road roam roar roast rob robber robe robin robot rock rocker
rocket rod rodeo roe rogue role roll roller romp roof rook room roost rooster root rope rose rosette
roster rot rota rotate rotor rouge rough round rouse rout route routine rove rover row rowan rower
royal rub rubber ruby rudder rue ruff ruffle rug ruin rule ruler rum rumba rumble rumor rump run
rune rung runner runt runway rupee ruse rush rust rustle rut rye saber sable sabre sac sack saddle
safari safe sag saga sage sail sailboat sailing sailor saint sake salad sale sally salon saloon
salsa salt salute salve samba sample sand sandal sandbar sandwich sap sapling sapphire sardine sash
satchel sate satin satyr sauce saucepan saucer sauna sausage saute save saver savor savour saw say
scab scald scale scallop scalp scam scamp scan scar scare scarf scarp scatter scene scent scepter
scheme scholar school schooner science scion scoff scold scone scoop scoot scooter scope scorch
score scorer scorn scour scout scow scowl scram scrap scrape scraper scratch scrawl scream scree
screen screw scribe script scroll scrub scrum scuff scull sculpt scurry scythe sea seagull seal seam
seaport sear search seashell seashore season seat second secret sect section sector secure sedan
sedge see seed seedling seek seeker seem seep seer seize select sell seller senate send sender
senior sense sensor sentence sentry sequel sequin serf sermon serpent serum servant serve server
service session set settee setter setting settle settler setup seven sever sew sewer sexton shack
shade shadow shaft shake shaker shale shallot sham shame shank shanty shape shard share shark
shatter shave shawl shear shed sheen sheer sheet shell shelter shepherd sheriff shield shift shim
shimmer shin shine shingle ship shire shirk shirt shiver shoal shock shoe shoo shoot shop shore
short shot shoulder shout shove shovel show shower shred shrew shriek shrike shrimp shrine shrink
shroud shrub shrug shuck shudder shuffle shun shunt shut shutter shuttle sickle side siege sieve
sift sigh sight sign signal signet silence silk sill silo silt silver simmer sin sine sinew sing
singe singer sink sinner sip siphon sir sire siren sister sit site sitter six sixth size sizzle
skate skater skein skeleton sketch skew skewer ski skid skier skiff skill skillet skim skimp skin
skip skipper skirt skit skulk skull skunk sky skylark slab slack slake slalom slam slang slant slap
slash slat slate slave slay sled sledge sleep sleet sleeve sleigh sleuth slice slick slide slider
slight slime sling slink slip slipper slit sliver slob sloe slog slogan sloop slop slope slosh slot
sloth slouch slow slug sluice slum slumber slump slur slurp smack smart smash smear smell smelt
smile smirk smite smith smock smoke smooth smudge snack snag snail snake snap snare snarl snatch
sneak sneer sneeze sniff snip snipe snippet snob snoop snooze snore snort snout snow snowball
snowdrop snub snuff soak soap soar sob sock socket sod soda sofa soften soil solder soldier sole
solid solo solve son sonar sonata song songbird sonnet soothe sop soprano sorbet sore sorrel sorrow
sort soul sound soup sour source sow sower spa space spade span spaniel spank spar spare spark
sparkle sparrow spasm spat spate spatula spawn speak speaker spear speck speech speed spell spend
sphere spice spider spiel spike spill spin spindle spine spinner spiral spire spirit spit spite
splash splat splay splice splint splinter split splurge spoil spoke sponge spoof spook spool spoon
spoor spore sport spot spouse spout sprain sprat sprawl spray spread spree sprig spring sprinkle
sprint sprite sprout spruce spud spur spurn spurt spy squad squall square squash squat squawk squeak
squeal squeeze squid squint squire squirm squirrel squirt stab stable stack stadium staff stag stage
stagger stain stair stairway stake stale stalk stall stammer stamp stand stanza staple star starch
stare starling start starter startle starve stash state station statue stave stay stead steady steak
steal steam steamer steed steel steep steeple steer stein stem stench stencil step stern stew
steward stick sticker stifle stile still stilt sting stink stint stir stirrup stitch stoat stock
stoic stoke stole stomp stone stooge stool stoop stop stopper store stork storm story stout stove
stow strain strait strand stranger strap straw stray streak stream street stress stretch strew
stride strike string strip stripe strive stroke stroll strop strum strut stub stud student studio
study stuff stumble stump stun stunt sty style sub subject submit subway succeed suck sue suffer
sugar suggest suit suite suitor sulk sultan sum summer summit summon sun sunbeam sundae sundial
sunrise sunset sup supper supply support suppose surf surface surge surgeon surprise survey survive
suspect swab swallow swamp swan swap swarm swat swath sway swear sweat sweater swede sweep sweet
swell swerve swift swig swill swim swimmer swing swipe swirl swish switch swivel swoon swoop sword
symbol symphony synod syrup system tab tabby table tablet tabor tack tackle taco tag tail tailor
taint take taker tale talent talk talker tally talon tame tamer tamp tamper tan tandem tang tangle
tango tank tanker tanner tap tape taper tapestry tapir tar tare target tarn tarot tarp tarry tart
tartan task tassel taste taster taunt tavern tax taxi tea teach teacher teal team teapot tear tease
teasel teaser teaspoon tee teem teen tell teller temper tempest temple tempo tempt ten tenant tend
tender tendon tendril tenet tenon tenor tense tent tenth tepee term tern terrace terrier terror test
tester tether text texture thank thatch thaw theater theatre theft theme theory thicket thigh
thimble thin thing think thinker third thirst thistle thong thorn thought thousand thrash thread
threat three thrill thrive throat throb throne throng throw thrum thrush thrust thud thug thumb
thump thunder thwart thyme tiara tic tick ticket tickle tide tidy tie tier tiff tiger tile tiler
till tiller tilt timber time timer tin tinder tine tinge tingle tinker tinkle tinsel tint tip tiptoe
tire tissue titan tithe title toad toast toaster today toe toffee toga toggle toil token toll tomb
tome ton tone tongue tonic tool toot top topaz topic topple torch torrent torso tortoise toss tot
total tote totem toucan touch tour tourist tout tow towel tower town toxin toy trace track tract
tractor trade trader trail trailer train trainer trait tram tramp trance transept trap travel trawl
trawler tray treacle tread treasure treat treaty treble tree treetop trek trellis tremble tremor
trench trend tress trestle triad trial triangle tribe trice trick trickle trifle trill trim trinket
trio trip triple tripod triumph trivet troll trolley trombone troop trope trophy tropic trot trouble
troupe trout trove trowel truce truck trudge trump trumpet trunk truss trust truth try tub tuba tube
tuber tuck tuft tug tulip tumble tumbler tuna tune tuner tunic tunnel turban turbine tureen turf
turkey turn turnip turret turtle tusk tussle tutor tutu twang tweak tweed tweet twelve twenty twig
twin twine twinkle twirl twist twitch two tycoon type typhoon typist typo tyrant udder ulcer umber
umbrella umpire uncle unfold unfurl unicorn uniform unify union unit unite universe unload unlock
unpack unroll untie unveil unwind unwrap update upend uphold upland uproar uproot upset urchin urge
urn use user usher usurp utensil utter vacate vale valet valley value valve vamp vampire van vandal
vane vanilla vanish vapor variety vary vase vat vault vector veer vehicle veil vein velvet vend
vendor veneer venom vent venture venue veranda verb verdict verge verify verse version vessel vest
vestry vet vetch veteran vex viaduct vial vibe vicar vice victim victor victory video vie view
viewer vigil villa village vine vineyard vintage vinyl viol viola violet violin viper virus visa
vise vision visit visitor visor vista vixen vocal vodka voice void vole volley volt volume vote
voter vouch vow vowel voyage vulture wad waddle wade wader wafer waffle waft wag wage wager wagon
wagtail waif wail waist wait waiter waive wake waken walk walker wall wallet wallow walnut walrus
waltz wand wander wane want war warble warbler ward warden wardrobe ware warm warn warning warp
warren warrior wart wash washer wasp waste watch water watt wave waver wax way weaken wean weapon
wear weary weasel weather weave weaver web wed wedding wedge weed week weekend weep weevil weft
weigh weight weir welcome weld welder well welt wend wet whack whale wham wharf wheat wheel wheeze
whelk whelp whet whiff whim whine whip whir whirl whisk whisker whisper whistle white whole whoop
whorl wick wicket widen widow width wield wig wiggle wild wildcat will willow wilt win wince winch
wind windmill window wine wing wink winner winter wipe wiper wire wish wisp wit witch wither witness
wizard wobble woe wok wombat wonder wont woo wood woodland woof wool word work worker workshop world
worm worry wound wrack wrap wrapper wreak wreath wreck wren wrench wrest wrestle wring wrinkle wrist
write writer wrong yacht yak yam yank yap yard yarn yawl yawn year yearn yeast yell yelp yeti yew
yield yodel yogurt yoke yolk youth yowl yucca zap zebra zenith zephyr zero zest zigzag zinc zip
zipper zither zone zoo zoom
