aback ablaze ably aboard about above abreast abroad abrupt absence absent absolute abstract absurd
abundant abusive accident accuracy accurate achy acidic acne acrid across action actions activate
active actively activity actual actually acumen acute adapter adaptive addition adept adequate
adjacent ado adobe adoption adrift adroit advent adverse advice afar affinity afield aflame afloat
afoot afraid afresh aft after again against aghast agile agility aglow ago agog agony aha ahead ahem
ahoy airman airmen airplane airtight ajar akin alas albeit algae algebra alike alive all allocate
almost aloe aloft aloha alone along aloof aloud alpha alphabet alpine already alright also although
altitude alumni always amber ambient ambition amen amid amidst amiss amity ammo amnesia amok among
amongst amoral amply analysis ancestor ancient and anemia anemic anew angler angst angular anime
anise annals annotate announce annually another anti any anybody anyhow anymore anyone anything
anytime anyway anywhere apart apathy apex apiece aplomb apparent appetite approach approval apt
aptitude aptly arable arcane archaic arctic ardent ardor are argon arguable argument arid arisen
arose around arrogant arson artful artifact artistic artsy arty ascent ashen ashore ashy aside
asides askew asleep assemble assembly assorted asterisk asthma astray astute asunder asylum ate
atomic atonal atop atrium attacker auburn audible audience audio august aural autism automate averse
avid avidly aware awash away awesome awful awhile awkward awl awls awning awoke awoken awry axis aye
azure
bachelor backbone backside backward bacon bad bade badly badness baggage bah ballast ballpark balsa
banal bane barb barbed barbs barely baroque barren basalt baseline basic basics basil basis batty
beady beaten beau became because bedlam beef beefy been befell before began beginner begot begun
behalf behavior beheld behind beige beloved below beneath benign bent bereft beside besides best
bested bestir beta betide better between beyond biased bier bile binary binge binges bingo bionic
biopsy birthday bison bisque bitten bitty bizarre blacks blah blanks blatant bleary bled blew
blindly bliss blithe blown bluish blurry boatload bodily boggy bogus boldly bonsai bookmark bookworm
booty born borne botany both bought boundary bovine bowel bowels boxcar boxy boyish bran brass
brassy bratty brawn brazen breakage bred bridal brie briefly brightly briny brittle broadly broke
broken brought brunt brutal built bulletin bullseye burnt busily business but buxom bye bygone
cacao cacti cactus cad caddy cads cagey calendar calf callow callus calmly came candid candor cannot
canny capable capacity carbon cardinal careful careless carnage carp carps carriage casually
catapult category catnip cattle catty caught causal cautious caveat caviar celery cellular central
certain chaff chagrin chaos chaotic chap chaps chard chassis chaste cheaply checkout chemical chess
chic chiefly child children chili china chirpy choral chose chosen chrome ciao circa
circular citric citrus civic civics civil clad clarity classify clay cleanly cleanup clearly clergy
cleverly closely clueless clumsily clung coarsely cobalt coed coeds cognac coherent coincide coke
coldly colic collapse colorful comely commence commonly complain complete complex composer compound
compress computer concave conceive concise conclude concrete condense conflict congress conical
conserve consider constant consumer continue contour contract contrary contrast convex convince
coolly copious corps cosine cosmetic cosmic cosmos could courtesy coverage covert coyly cozily crass
creation creative credo crept cress crimson crises crisis criteria critical crooked crucial crud
crudely cruelly crummy crux cryptic cubic cultural cumin cunning curious currency cursive curtly
customer cutely cyclic cylinder
daily dais dapper darkly darkness data database daylight dead deadline deadlock dealt dearly dears
dearth deathly debris deceased deceit decent decently decipher decision decisive decor decorate
decrease dedicate deeply deeps deer definite deftly defunct delegate deletion deli delicacy delicate
delirium delis delivery deluxe demise demure densely dental describe designer despite destined
detector devoid devout diagnose diagonal dialogue diameter dibs dicey did digital dill dimly dingo
dint directly director dirt disagree disallow disarray disaster disciple disclose discord discount
discover dismal dismount disorder dispatch dispense displace disposal dissolve distance distant
distinct distract district distrust disuse ditto diverse dividend division divisor docile document
dodgy doing doings domestic dominant dominate domino donation
done doorbell doozy doorman dopey dopier dopiest dormant dorsal
dotty doubly doughy dour downcast download downward downy drafty dramatic drank drastic drat
drawback drawn dreadful dreamt dregs drew drily drippy driven droopy dross dryly dual dubious dug
dully duly dumbly dung durable duration duress during dusk dwarves dwelt dynamic
each eager eagerly eared easily east eastern eastward eaten ebony echo echoed echoes echoing eczema
edible eek eerily eggnog egoism eighteen either elastic eldest election electric elegant elevator
eleventh elf eligible else elusive elves embargo emission emphasis employee employer endeavor
endless engineer enmity enormous enough ensemble entire entirely entirety entrance entropy envelope
epidemic epilogue epoch epochs epoxy equality equally equation ergo errant erratic escalate espresso
ester esters estimate eternal ether ethical ethnic ethos eureka evacuate evaluate evasion evenly
eventual ever every everyday everyone eviction evidence evident evilly ewe ewer ewers ewes exactly
except exchange exercise exes exodus exotic expiry explicit explorer exponent exposure exterior
external extinct
fab fabled facility factual faintly fairly fairness faithful fallen fallout fallow falsely fame
famed familiar famous far farther farthest fatal fatally fated fauna faux favorite feasible fed
federal feebly feedback feet felt fen fennel fens feral feta fetal fetus feudal fez fiat fibber
fickle fidelity fiftieth filmy filth finalize finally finely finery finicky finite firewall firework
firmly first firstly firsts fiscal fishbowl fitful fitness fizzy flab flak flatly flax fled flesh
flew flexible flirty flora floral flourish floury flown flu fluent flung flux fob fobs focal fodder
folksy follower fondly fondue foolish footnote fop fops for foray forays forbade fore forego foreign
forever forgo forgot formal formally formerly forth fortieth fought fourteen fracas fractal fraction
fragile fragment fragrant fraught freaky freely frequent freshly friction friendly frighten frigid
fro frolic from frontier froze frozen frugal frumpy fuchsia fullness fully fun function fungal fungi
funk furious furor furthest futile fuzz
gaga gaiety gaily galore gamma gamut gangly garb garbage garish garlic gas gases gassed gassy gauze
gauzy gave gay gee geeky geese geez gelatin gelato generate generic generous genial gently gentry
genuine genus geometry ghostly gigantic gilt girly given gladly glamor glee glibly glitz glitzy
global globally gloom glossary gluey glumly gluten gnarly godly goes going golden golly gone goo
goodness goodwill gooey goop goose gosh got goth gothic gotten gout governor graceful gracious
gradient gradual graduate graffiti granular graphic graphics graphite gratis gravel gravity greatly
greed greedily greenish grew grey grime grimly grog groin grossly grown gruel grunge grungy guardian
guidance guile guilt gunk gunman gunmen gusto
habitual had hah half halfway haloes handbook handheld happily hardly hardware harmful harmless has
haste hateful have haves having havoc hay haystack haywire hazily headache headless headline
headroom health healthy heard heavenly heavily hectic heirloom heist heists held helium helpful hemp
hence henna her here hereby herein heritage hero heroes heroic hers hesitate hewn hex hexed hexes
hey heyday hiatus hick hicks hid hidden hideous highly hilarity him himself his historic hither
hoary hockey hokey homework homey honest honestly hooded hoofed hooray hooves hopeless horned
horrible horribly horrid horsey hospital hostile hotly hourly how howdy however hubris huffy hugely
huh humane humanity humanly humbly humid humidity hummus humus hung hurray hygiene hyper
icily ick iconic ideally identify identity idiocy idiotic idleness idly iffy ignorant ilk illegal
illusion immense imminent immortal immune impetus impish implicit importer improper impure inactive
inane inborn inbound incident incoming increase indeed indented indicate indices indigo indirect
industry inept inert inexact infamous infamy inferior infinite infinity infirm info informal
infrared infringe inherent initiate inlaid inland inmost innards innate inner innocent insane
insanely insanity insecure instance instead instruct insulate intact integral intense interact
interest interim interior internal internet interval intimate into intrepid intuit invasive inventor
inward inwards iodine ion ionic ions irate ire ironic its itself
jaded jagged java jazz jealous jiggly jittery jock jocks jointly jovial joyful joyous joystick
judgment judicial judo junction junky just justly
kale kaput karate karma keenly kelp kept keyboard kiddie kiddo kilobyte kin kinda kinetic kingly
knell knelt knew knives knobby known kosher kudos
laden laid lain lamely landmark language languish largely larva larvae larynx lastly lately latency
latent lateral latex latitude latter launcher lawful laxity layman laymen lazily laziness leaden
leafless leakage leant leapt learnt least led leery leeway leftover lefty leg legal legally legged
leggy legible legibly legit legs leisure lemony lengthen lengthy leniency lenient lent less lesser
lest lethal leverage levity liable lice lidded lied liege lieu life lifespan lifetime lightly
likeness likewise limber limbo limply linear lingo lint lira listener lit literacy literal literate
lithium litmus little livid loamy loaves locality localize locally location loch lochs lockdown
locus logical lone longhand loophole loopy loosely lordly lore lost lotto loudly loudness louse
loyal lube lucid luck luckily luminous lunacy lunar lurid luster lymph
macho madcap made madly madman madmen madness magazine magenta magi magic magical magma magnetic
mainland mainly maintain maize majority malice malware mange manic manifest mantis manually many
marginal mart marts massive material matrices matrix matte maverick max maximal maximize maximum may
maybe mayhem mayo mead meager meanly meant meantime measly mechanic media mediator medical mediocre
meekly mega megabyte meme memes memorize men menial mental mere merely merest met mettle mice micro
mics mid midair midnight midpoint midst midway miffed might mildew mildly military millet mimic
mimicked mimics mindset mingy minimal minimize minimum minority minutely mirth mischief miscount
miscue misled mismatch misnomer misprint mistaken mistook mistreat mistrust mitigate mnemonic
mobility mod moderate modern modest modestly modish modular modulate mojo molten monetary mongoose
mono monolith monotone monthly moose moot mopey morale morally morass moray morbid more moreover
mores morn morose morrow mosey most mostly motivate motley mouse movable movement mown much mucky
mucus mud mulish multiple multiply mumps mundane murk music musk muslin must mutable mutation mutely
mutton mutual mutually myopic myriad myrtle myself mythic
nah naive naively naked nameless namely napalm narrowly nasal nascent national natty naught naughty
nausea nautilus naval navigate nay nearby nearly nearness neatly nebulous needful needless negation
negative neighbor neither neon nervous nervy neural never newly news newsy next nicely niceness
nicety nickname nightly nil nimbly nimbus nineteen nobly noisily nominal none nonfat nonsense
nonstop nope nor normally north northern nosily not notably notation notebook now nowadays nowhere
nub nubs nude nuisance null numbly numeric numerous nutshell
oafish oaken oases oasis obese oblique obscene observer obsolete obstruct obtuse obviate obvious
occasion occult occupant oddly oddness odds odious off offal offender official offline oft often
olden omission once onerous oneself onetime ongoing online only onscreen onto onus onward onwards
onyx oodles ooh oomph oops oozy opacity opaque openly operable operand operator opium opposite
optical optimal optimize optimum optional opus oral orally orals orderly ordinal ordinary organize
original ornate ornery osier ossify ouch ought our ours outbound outdated outdid outdo outdoors
outer outflow outfox outgoing outran outright outsider outsize outsmart outward outwards outweigh
over overcome overdo overdue overfill overflow overfull overhaul overhead overkill overlaid overload
overlong overlook overly overran override overrode overrule overshot oversize overstep overt
overtake overtly overview owlish oxen oxford oxygen ozone
pacifist paddy paean paella paid painful painless pajama pallid pallor palmy palsy pampas pancreas
panic panicked panics panini papacy papal papery par paradigm parallel paranoia paranoid parental
parfait parity parlance parlay parquet pars partly partway passable passe passive passkey password
past pasts pathetic pathos patience patois pavilion peace peachy peaky pearly peaty pebbly peculiar
pedantic peephole peeved pelvic pelvis penal penalize pence pending pent penury per perceive
perforce perhaps periodic persona personal persuade pert pertly perusal perverse peso pesos pesto
petite petrol pewter phew phlegm phobic phonetic phonic phooey physical pickaxe pied piety pimply
piney pinky pinpoint pious pipeline pipette pippin piracy pith placid plainly plasma platform
playback playlist playtime pleasant pleasure pled plenty plethora pliant pliers plight plink plinky
plummy plushy pock pocked poetic poetry pogo pointy poky polar polarity polarize polio politely
polity pomp pooh poorly popular populate porgy pork porky porous portable portrait position positive
possible possibly postal postpone potato potent pouty pow powerful pox practice preamble precinct
precious precise preclude prefab premed premiere preppy presence preserve preset presets pressure
presto pretest prettify previous pricey pricier priciest
primal primary primly printout priority prissy pristine privacy
privy probable probably producer progress prohibit prologue promo promos promoter promptly prone
pronto proper properly property proposal prose prostate prosy protocol provable proven provider
province proviso proximal prudent pseudo psych psycho public publicly pumice punchy pupa purely
purifier purity purplish pursuant purvey pus putative putrefy putrid putty
quadrant quantify quantity quantum quark quarks quartile quartz queer question quickly quid quietly
quinoa quite quiz quotient
rabid rabies racial racily radian radium radius radon railroad rakish ramen ramify ran rancid rancor
random randomly rang rangy rankly rapidly rapt raptly rarely raring rashly rather rational rattly
rawhide rayon reaction readable readily readout real really realty reappear reassert reassess
reassign reattach reborn rebuilt receiver recent recently recolor recorder recourse recovery
recreate redact reddish redefine redesign redid redirect redly redness redo redoes redoing redone
redrawn redrew reedy referral refocus reformat refract regal reggae regional register registry
regrew regrow regrowth regulate reinvent relation relative relevant reliable reliably reliance
reliant religion relit relocate remade remedial remember reminder remiss remotely renown repaid
repeater rephrase repo reporter reprieve reran research reseed resemble resend resident residual
resistor resold resource response restorer restrain restrict resubmit retaken retch retie retied
reties retold retrieve retrofit reusable reversal reviewer revision rewed rewound rewrote rhesus
rheumy riches richly ridden rife riff riffs rightful rightly rigid rigidly rigorous ripely ripply
risen roach roan robust robustly rode rollback rollout rollover roman rootless ropy rosily rosin
rotary rotation rote rotten rotund roughly rubbish rubble ruckus rudely rueful rugby rugged rummy
rumpus runic runty rural rusk russet rustic rutty
sacred sadism sadly safely sagely saggy said saliva same sanely sang sanitize sanity sank sans sass
sassed sasses sat satay satiny saturate savannah savory savoy savvy sawfish sawn sawyer scabby scads
scaffold scalable scampi scarcely scarlet scat scatty scavenge scenario scenic schedule scissor
scissors scotch scramble screed screwy scrubber scruff scud scuds scum scummy scurvy seahorse seaman
seamen seamless seamy seasonal secondly secrecy secretly securely security seemly seen seldom
selector self selves semantic semi semis senile sensible sensibly sent sentence sentinel separate
sepia sepsis septic sequence serene serially series serious several severely severity sewage sewn
shaken shall shallow shallows sharply shaven she sheaf shebang sheep shelf shipment shod shoehorn
shone shook shorn shortage shortcut shortly shorty should shoulder shown shrank shrunk shutdown
shyer shyly sideline sidestep sideways sienna silent silently silica silicon silken silty similar
simplify simply simulate since sinewy sinful singe singed singes singly singular sis sixtieth
skeletal skeleton ski skied skiing skilled skis slag slain slang slangy slaty sleaze sleazy sleety
slender slept slid slightly slinky slipup sloppily sloshy slowdown slowly slowness slows sludge
sludgy sluggish slummy slung slunk slurry slush slyly smallish smarmy smartly smarty smeary smidge
smiley smithy smog smoggy smoothly smudgy smugly snaky snapshot snarky snarly snazzy sneakily sneezy
sniffy snippy snobby snoopy snot snotty snowball snuck snugly soccer sodden sodium softie softly
softness software solar sold solely solemn solitary soloed solution somber some somebody someday
somehow someone sometime somewhat sonic sonny soot soppy sordid sorely sought sourly south southern
sown soy spacey sparky sparsely sparsity spatial spec species specific specious specs spectral
spectrum sped speedup spelt spent spillage spilt spinal splendid splendor splitter spoilage spoilt
spoken sporadic spotless sprang spritz sprung spryly spun spunky spurious squeezer squiggly squirrel
stably stagnant stagy staid standard standout stank startup stasis stat static stats stead steadily
steely stench stepper stepwise sterling stolen stood stopgap stoppage storage straddle straight
strata strategy stratus strength stretchy strewn strictly strife stringer stringy stripper stripy
strode strongly strove struck strung stucco stuck stumpy stung stunk stupid stupidly stylish
subclass subgroup sublime subpar subsume subtend subtitle subtlety subtly subtract subtype succinct
such suchlike sudden suddenly sudoku suds suede suet sugary suitable suitably sulfur sullen sunburst
sundry sung sunk sunken sunlit sunray sunup superb superior supplant supple supplier suppress
surefire surely surety surgical surprise surrey surround survivor sushi suss sussed swam swank swash
swept swiftly swine swirly swishy switcher swizzle swore sworn swum swung syllabic syllable symbolic
symmetry synaptic syndrome synergy synopses synopsis syrupy systemic
tabular tabulate tacit tacitly tact tad taken takeover talc talcum talkie talky tallow talus tamely
tangly tannic tannin tansy tapas tarsus tartar tartly taskbar tater taters tatty taught taupe tautly
tawdry taxied taxman taxonomy tech techno techs tedious tedium teensy teeth telly template temporal
tenable tenacity tendency tenfold tennis tenpin tepid terabyte terminal ternary terrible terribly
terry testable tetchy tetra textbook textual textured than thane thankful that the thee their theirs
them themed then thence there thereby therein thereof thereon thereto these theses thesis they
thickly thief thine thingy thinly thinness thirteen this thither thorough those thou though thousand
threw thrice thrift throes throttle through thrown thus thusly thy thyme thymus tibia tidal tidily
tidiness tightly tights timeless timeline timely timeout timid tincture tinder tined tinkly tipoff
tippy tireless tiresome tizzy toady today tofu together told tolerant tolerate tom tomato tomorrow
toms tonal tonality tonight tonne tonnes too took tooth toothy topmost topology tore torn torpid
torrid torus tossup totality totally touche tourism toward towards township toxic traction tradeoff
traffic tragic tranche transfer transmit trashcan traverse treasure trebly trey triage triangle
tribal trickery trig trilby trillion trimly tripe triply trivia trivial trod trove troves troy truly
truncate tubful tubing tunable tuneup tunny turnover tusked tut tutorial tux tuxes twangy tweed
tweeds tweedy tween twice twiggy twirly twisty typecast typeface typeset typhus typical tyro
ubiquity ugh ugliness ultimate ultra umbrella unable unaware unbent unbiased unborn unbound unbox
unbroken uncalled uncap uncapped uncaught uncheck unclean unclear unclip uncommon uncool uncouple
unctuous uncut undead under undergo underlay underway undid undies undo undock undoes undoing undone
undue unduly undyed unease uneasy unequal uneven unfair unfed unfilled unfit unfitted unfixed
unforced unfreeze unfrozen ungodly unhappy unholy unhurt unifier unique uniquely unisex unitary
universe unjust unkind unless unlike unlikely unlink unlisted unlit unloved unlucky unmade unmapped
unmarked unmet unmoved unmute unnamed unneeded unopened unowned unpadded unpaid unpaired unplaced
unquote unread unreal unrest unripe unsafe unsafely unsaid unsalted unsaved unsay unseeded unseen
unsent unset unshed unsigned unsnap unsold unsorted unsound unstable unstick unstuck unsubtle unsung
unsure unswept untangle untested untidy until untimely untitled unto untold untoward untrue untuck
unusable unused unusual unwanted unwary unwed unwell unwieldy unwise unworn unworthy unwound upbeat
upcoming upfront upheld uphill upkeep upon uppity upright upsilon upstream uptick uptime uptown
upvote upward upwardly upwards upwind urban urbane urgency urgent urgently uric urine usable useable
useful usefully useless username usual usually usury uterus utmost utterly
vacant vacation vacuous vagary vaguely vainly valid validate validity validly valor valuable vamp
vamps vanguard variable variably variance various vastly veal vehement veined veiny velocity venous
veracity verbal verbatim verbiage verbose verifier verily verity vermin versed versus vertical
vertices verve very vesper vested veto vetoed vetoes via viable viably vicinity viewable vigor
vilely vim vinous viol violence violent viols viral virile virtual vise vises visible visibly
visually vital vitality vitally vitals vivid vivify vocab vogue voila volatile votary vroom vulgar
vulgarly
wacko wally wanly wanton warily warmly warmth warranty warty was wasabi washy wastage wasteful
watchdog watchman watery waveform waxen waypoint wayward weakly weakness wealth weaponry wedgie wee
weekly weensy weeny weeper weirdly welly went wept were west westward wetly wham whammy what
whatever whatnot whee wheezy when whence whenever where whereas whereby wherein whereof whereon
wherever wherry whether whew which while whiled whiles whilst whiny whippy whisky whit whiteout
whither whiz who whoa whoever wholly whom whopping whose why whys wicca wicked wicker wideband
widely wife wifely wigged wiggly wiki wikis wildly wilily windup winker wireless wisdom wisely
witchy with withdraw withheld within without withy witted wives woeful woefully woke woken wolves
woman women won wonky wonted wooden woodsy wore workable workflow workload workshop workup worn
worse worst worth would wove woven wrath writable written wrongly wrote wrought wrung wryly
yammer yappy yawed yawing yawner yay yea yeah yearly yeas yeasty yelper yeoman yeomen yep yes yeses
yet yikes yippee yoga yogic yolky yonder yore you your yours yourself yuck yule yum yup
zappy zeal zealous zeppelin zeroed zeroes zeroing zilch zillion zinc zingy zloty zonked zounds
