aback abaft ability able aboard about above abroad abrupt absence absent absolute absurd abuzz abyss
ached acrid across acted acting active actual acute add adds adept adieu ado adrift advice afield
afire aflame afloat afoot afraid aft after again against agape agate agave aged agile aging aglow
ago agog agony agreed aha ahead ahoy aided aimed aired airy ajar akin alas algae alike alive all
almost alms aloe aloft alone along aloof aloud alpha already also although always amazing amber amid
amidst amiss amity amok among ample amply amused ancient and anew angry angst anise anon another
anxious any anybody anyhow anyone anything anywhere apace apart apex apt aptly ardent ardor are
argon argued arid armed arose around arrival arson arty ash ashen ashes ashore ashy ask asked askew
asks asleep astern astray ate atop audio aurora avid avow aware awash away awed awful awhile awkward awoke
awry axed axial axis aye azure backed bacon bad bade badly baggy baked baking bald baled balmy balsa
banal bared barely baritone barley barren basal basalt based bashful basic basilica basis bated
beady beaten because bedtime beefy been before began begun behind beige beloved below beneath bent
beside best better between bevy beyond big bigger bile bison bitter bland bleak bled blest blew
bliss blond blood bloody blown bogus boiled bold boldly boned bony bored boring born borne bossy
both bough bought bowed boxed bracken bran brash brass braver bravery brawn bream bred breezy brie
briefly bright brightly briny brisk brittle broad broke broken brought brunt brutal built bulky
bumpy burly burned burning burnt bushy busily busy but cacao cacti cactus caged caked calf called
calmly calves came canary candid caned canned canny capable cared careful cargo caring carved cased casual
cattle caught caused caved celery central certain chaff chaos chard charity chased cheap cheerful
cheery chervil chess chewy chic child children chili chilly chive choppy chose chosen chrome cinch
cinnamon circa cited citrus civic civil clad clammy classic classy clearly clever closed closely
closer closest clothes cloudy clumsy clung coarse coastal cobalt coded coldly comfy coming common
compact complete cooked cooking coped copse cored corny cosmic cosmos costly cosy could courage coy
coyly cozy crafty cranky crass crazy creaky creamy creepy crept cress cried crispy crocus crooked
crowded crude cruel crusty crux cubed cubic cumin cunning cured curio curious curled curly current
curt curved curvy cute cutlery cyclic daft daily dainty dais danced dancing dandy dank dappled dared
daring dark darker darkest darkness data dated dawning daybreak daylight daytime dazed dead deadly
deaf dealt dearly death debris decent decor deep deeper deepest deeply deer deft deftly delicate
demure denial dense densely dental devout dewy diced dicey did died dimly dined dingy dire dirt
dirty dismal distance distant ditto dived divine dizzy docile does dogma doing domed domino done
dormant dosed doted dotted dour dowdy downhill downy dozed dozing drank drawn dreamt dreamy dreary
drew dried driven droll dross drowsy drunk dryly dual dug dully duly dumb dummy dumpy dung duped
during dusky dusty dutiful dwelt dyed dying each eager eagerly eared earlier early earned earnest
earthen earthy eased easier easily east eastern easy eaten eating eaves ebbed ebony echo echoes
edged edgy edible eerie eighteen eighty either elastic elderly eldest electric elegant eleven elf
elfin elite else elves ended ending endless enjoyed ennui enormous enough entire epoch espy eternal
ever evermore every evident ewer exactly except exotic extreme eyed faced faded fading failed fain
faintly fairly faked fallen falling fallow false fame famed familiar famous far fared farewell
farther fast faster fastest fatal fate fated fatty faulty fauna favorite fearful fed feeble feet
feisty feline fennel feral fertile fervor festive fetid few fewer fey fickle fierce fiery fifteen
fifty filed filled filmy filth filthy finally fined finely finer finest finished finite fired firmly
fishing fishy fixed fizzy flaky flaming flashy flax fled flesh flew flimsy flora floral flowing
flown flu fluent fluffy flung flux flying foamy focal foci fodder foggy folded foliage fond fondly
foolish foot for forced fore foreign forever forged forgo forgot formal formed former forth forward
fourteen fourth foxy fragile fragrant frail frank frantic freed freedom freely freer freight frenzy
fresh freshly fried friendly frigid frisky fro from frosty frothy froze frozen frugal fruity full
fully fumed fun fungi fungus funky funny furry further furze fused fussy futile fuzz fuzzy gaily
gained gallant gamma gamut gaped garlic gated gaudy gaunt gauze gave gawky gay gazed geese generous
genial genius gentle gently genuine genus gerbil giddy gifted gilded gilt gist given giving glad gladly
glassy glazed gleaming glee glib global gloom gloomy glorious glossy glowing glued glum goes going
golden gone goner goodbye goods gooey goofy goose gorse gory got gout graceful gradual grand granite
grassy grateful gravity greasy greater greed greedy grew grim grime grimly grimy grist gritty gross
grotto growing grown grubby gruel gruff grumpy guile guilt guilty gummy gusto gusty had hairy hale
half halve halves handed handsome handy happily happy hard hardly hardy harmful harsh has haste
hasty hated hath hatred have having havoc hay hazy headed heady health healthy heard hearty heated
heather heavily heavy hectic hefty held helix hello helped helpful hemp hence her herbal here hereby
hero heroes heroic hers herself hewed hewn hid hidden hiding higher highest highly hiked hiking
hilly him himself hired his hoar hoarse hoary holed holy homed homely homeward honed honest honesty
hooked hooves hoped hopeful hoping hosed hostile hot hotly hourly how however hued huge humane humid
humorous humus hung hungry hunted hunting hushed husky iced icily icing icy idled idly iffy ilk
illness immense immune impure inane inapt indeed indigo indoor indoors inept inert inked inky inland
innate inner innocent instead intense into inward irate ire irk irked ironic irony itchy its itself
jaded jagged jasmine jasper jaunty jazz jazzy jealous jeans jerky jiffy jointly joked jolly jovial
joyful joyous judo juicy jumbo jumped jumpy just justice jute kale karma keen keeping kelp kept
keyed khaki kin kinder kindly kindness kindred kith knelt knew knife knives knotty knowing known
krill kudos laced lacked lacy laden laid lain lame landed lank lanky large largely larger largest
larva lasted lasting lastly late lately latent later latest latter laughter lava lavender lavish
lawful lax lazily lazy leaden leading leaf leafy leaky leaned leaning leant leapt learned learning
least leaves led left legal leisure lemonade lent less lesser lest lethal lewd liberty lice lied
life lifetime lifted lightly liked likely liking limber limbo limited linear lined linked lint
listed lit lithe little lived lively liven livid living loaded loaf loam loamy loath loaves loch
locked lofty lone lonely longer longest longing looked loose lore losing lost lotus loud loudly
louse lousy loved lovely loving lowest lowly loyal loyalty lucid luck lucky luggage luminous lumpy
lunar lured lurid lush lust lusty lye lying lyre mackerel mad madam madder made madly magic magical
magma mainly maize majestic majesty major making malice man mango mangy mania manic manly manna many
marked married marshy masked massive mated math matte mauve maximum may maybe meager meagre mealy
meaning meant meaty media medium meek melted melting men mental merely merry messy met mica mice mid
midnight midst midweek mien might mighty migrant mild mildew mildly milky mimed mined mini minimum
minted minty minus mirth misery missed missing misty mixed mocha modern modest moist moldy molten
monarch money moody moonless moonrise moose moot more moreover mortals mossy most mostly motley
motto mouse mousy moved moving mowed mown much muck mucky muddy muggy murk murky mused mushy music
musical musky must musty muted mutton mutual myriad myrrh myself mystic naan naive naked named
namely nasal nasty natal natty natural naught naval navel neap nearby nearer nearest nearly neat
neatly needed needy neither neon nervous nested neutral never new newer newest newly news next nice
nicely nicer nifty nigh nightly nil nimble nineteen ninety nippy nobly nobody noisy none nonsense
nonstop nor north northern nosed nosy not notable noted nothing noting nova now nowhere nude null
numb numerous nutty oaken oases oasis oaten oatmeal obese oblong obtuse obvious ocher ochre odd
odder oddly odds off offal offbeat often oiled oily okra old olden older oldest omega ominous once
online only onto onward onyx oozed opaque opened opposite opted opus oral orca ordinary original
ornate ought our ours out outdo outdoor outdoors outer outgo outset outside ovate over overall
overcast overhead overly overt owed owing owned oxen oxygen ozone paced packed paged paid painful
painted paled paler paltry pared parsley parted partly passed passing past patience paved payee
peace peaceful peaty peckish peeled penal pence pent people per perfect perhaps perky pert pesky
pesto petite petty pewter phantom phlox picked picky pied piety piled pimple pined pinkish pious
piped pith pithy placed placid planted plastic played playful playing pleasant pleased pleasure
plenty pliant plied plucky plumage plural plush poetic poetry pointed poked polar polite polo pomp
poor poorly popular pored pork porous porridge posed posh positive possible posted posy potato
potent pottery poultry poured powerful precious precise pretty prim primary printed private privy
probably prone proper prose proud proven prudent public puce pudgy puffy pulled pulpy puny pupa pure
purely purer purity purple pushed pushy putty quaint quartz quasi queasy quick quickly quietly quite
quiz quoth rabid raced racing racy radial radiance radiant radii radius raged ragged rained rainy
raised raked ran random rang rangy rapidly rapt rare rarely rarer rarity raspy rated rather ratty
raved raw rayon razed readily real reality really recent reddish redo reedy regal regular reindeer
related remains remiss remote renal rented rested restful resting restored rhubarb rich richer
riches richly riding rife rigid rigor riled rime ringing ripe riper risen rising risky riven roaring
roasted robed robust rocky rode rolled rolling roomy rooted roped rosemary rosin rosy rote rotten
roughly rounded roved rowdy rowed royalty rubbish rubble ruddy rude rudely ruder rued rueful rugby
rugged ruined ruled runic running runny runoff rural russet rustic rusty sacred sad sadly sadness
safely safer safety saffron said sailed salmon salted salty same sandy sane saner sang sank sappy
sari sassy sat sated saucy saved saving savory savvy sawed sawn saying scaly scant scarce scared
scarlet scary scenery scenic scissors scored scum sealed seamy seaside seated seaweed sedate seeded
seedy seeing seemed seen seldom self selfish selves sent separate sepia sere serene serial series
serious served seventh seventy several severe sewed sewn shabby shaded shady shaggy shaken shaky
shall shallow shalt shaped shared sharp sharply she sheaf sheath sheep shelf shelves shied shining
shiny shod shone shook shorn shortly should shown showy shrewd shrill shrunk shy shyly sick sided
signed silent silken silky silly silty similar simple simply since sincere sinful singing single
sired sited sitting sixteen sixty sized skied skilled skinny slain sleek sleepy slender slept slew
sliced slid slim slimy slowly sludge slung slunk slush sly slyly small smaller smiled smiling smog
smoked smoky smote smudgy smug sneaky snide snowfall snowy snug snugly soaked soapy sober social
society sodden soft softer softly soggy solace solar sold soled solely solemn solitary solved somber
some somebody someday someone sometime sonic soon sooner soot sooth sooty soppy sorely sorer sorry
sorted sought soundly soupy south southern sowed sown soy spam spared sparse special sped speedy
spelt spent sphinx spiced spicy spied spiky spilt spinach spiny splendid spoken spongy spooky sporty
spotty sprang sprung spry spun staid stained stamina standard stank stared starfish stark starlit
starry started stated stately static stayed staying steamy steely stellar sterile sticky stiff
stingy stocky stolen stomach stony stood storage stored stormy straight strange strength strewn
strict strife strode strong strove struck strung stucco stuck stuffy stung stunk sturdy suave
sublime subtle such sudden suddenly suds sued suede suet sulfur sulky sullen sully sultry sundry
sung sunk sunken sunless sunlight sunlit sunny sunroof sunshine super superb supple supreme sure
surely surer surly sushi swam swept swiftly swine swore sworn swum swung tacit tacky tact taffy
taken taking talc talked talking tall taller tallow tamed tangy tanned tansy taped tardy tasted
tasty tatty taught taupe taut tawdry tawny taxed teak teary teddy tedious teens teeny teeth tended
tennis tension tepid terrain terse tested testy than thanks that the thee their theirs them then
thence there thereby these they thick thief thine thinly thirsty thirteen thirty this thorny
thorough those thou though threw thrice thrift through thrown thus thy tidal tied tight tightly
tilde tiled timed timely timid tinted tiny tipsy tired tiring tofu together told tomato tomorrow
toned tongs tonight too took tooth topmost tore torn tornado tossed totally toted tough toward
towards towed toxic toyed traced tracery traded traffic tragic tranquil trash tribal tricky tried
tripe trite trivial trod true truer truly trusty trying tsar tubby tufted tundra tuned tuning turned
twain twelfth twice twilight twined twisted tying typed typical ugly ultimate ultra unable unaware
unborn uncut under undid undo undone undue uneasy uneven unfair unfit unhappy unique unity unjust
unkind unknown unless unlike unlit unlucky unmet unpaid unread unreal unrest unripe unsafe unseen
unsung untidy untied until unto untold untrue unused unusual unwell unwise upbeat uphill upkeep upon
upper upright upside upstairs upward urban urged urgent usable usage used useful useless using usual
usually utmost utterly vacancy vacant vague vain vainly valiant valid valor valuable valued vanity
vapid varied various vast vastly veal vegan veiled vellum verbal verdant versus verve very veto
vexed via viable vibrant vied viewed vigor vile vinegar violent viral virtual visible visual vital
vivid vogue volcano voted vowed vying wacky waded waged waited waiting waked waking walked walking
wan waned wanly wanted warily warmed warmer warmest warmly warmth warty was washed washing wasted
watery waved waving wavy waxed waxy wayward weak weakly weal wealth wealthy wee weedy weekly weepy
weird welsh went wept were west western what whatever when whence where whereas wherever whether
whey which while whilst whimsy whist who wholly whom whose why wicked wicker wide widely wider
widest wife wildlife wildly willing wilted wily wimpy winding windy wined winged winning wintry
wiped wired wiry wisdom wise wisely wiser wisest wished wishful wispy wistful with within without
witty wives woad wobbly woeful woke woken wolf wolves woman women won wonders wondrous wooded wooden
woody wooed woolen woolly woozy wordy wore worked working worldly wormy worn worried worse worst
worth worthy would wove woven wrath writ writing written wrote wrought wrung wry wryly yea yearly
yellow yen yes yet yoga yoked yon yonder yore you young younger your yours yourself yule yummy zany
zeal zealous zesty zippy zodiac zonal zoned
