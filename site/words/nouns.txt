abbey abbot ability abode abyss academy accent accord acid acorn acre acrobat actor actress adage
adder addict admiral adult adverb advert adviser advisor aerial affair agency agenda agent aide
ailment airline airport airway aisle alarm albino album alcove alder ale alias alibi alien alkali
allergy alley alloy almanac almond alpaca altar alto amateur amoeba amp amulet analog analogy
anatomy anchovy android anemone angel animal ankle anklet annex annual anomaly anorak ant antenna
anthem anthill antic antique antler anvil aorta aphid apology apostle app apple apricot apron aqua
arbor arc arcade archer archway area arena aria ark armada armband armful armory armpit army aroma
array arrival arrow arsenal art artery article artisan artist artwork ash ashtray aspect aspen asset
aster athlete atlas atoll atom attic auditor auger aunt auntie aura aurora author auto autumn avatar
avenue aviary aviator avocado axiom axle azalea
babe baboon baby backer backlog backup badge badger bagel bagpipe bailiff baker bakery balcony ball
ballad ballet balloon ballot balm bamboo banana bandit bangle banjo banker banner banquet baptism
barber bard bargain barley barn baron barrack barrel barrier barrow basin basket bass basset bassoon
bastion batch bath bather bathtub baton batter battery bauble bayonet bayou bazaar beach beacon bead
beagle beak beaker bean beanie beard bearer beast beater beauty beaver bedbug bedpan bedroom bee
beech beehive beer beet beetle beggar begonia being belfry belief bell belle bellhop belly bench
beret berry berth bevel bias bib bible bicep bicycle bidder bigot biker bikini billion bin binder
bio biome biped biplane birch bird birdie birth biscuit bishop bistro bit biter blade blanket blazer
blender blimp blinder blinker blip bloc blocker blogger bloke blond blonde blood bloomer blooper
blotch blotter blouse blower blue blurb boa boar boarder boater bobbin bobcat bodice body bogey
boiler bomber bonbon bonfire bongo bonnet bonus bookend booklet boon boor booster booth borough
bosom bot bottler bough boulder bouncer bounty bouquet bourbon bout bower bowler boxer boy bra
bracket brain bramble brand brandy brat bravo brawler bread breadth breaker breast breath breeder
breeze brewer brewery briar brick bride brig brigade brine brink brioche brisket bro broiler broker
bronco bronze brooch brooder brook broom broth brother brow brown brownie browser bruiser brute buck
bucket buckler buddy budgie buffalo buffet buggy bugle bugler builder bulb bull bulldog bullet
bumbler bumper bun bunion bunk bunker bunny buoy bureau burger burglar burial burlap burner burr
burrito burro bus bush bushel bustier butcher butler butt buyer buyout buzzard buzzer bylaw byte
byway
cab cabana cabaret cabbage cabbie cabin cabinet cable cadaver cadence cadet cafe cairn calico
caliper caller calorie cam camel cameo camera camper campus canal canary cancer candle candy cane
canine canner cannery cannon canoe canon canopy canteen canvas canvass canyon cape caper capital
capitol capsule captain caption captive captor car carafe caramel carat caravan carcass card career
carer cargo caribou carol carpet carport carrier carrot cartel carton cartoon carver case cashew
cashier casing casino cask casket caste caster castle casual cat catcher caterer catnap cattail
cavern cavity cedar ceiling cell cellar cellist cellmate cello census cent centaur century cereal
chair chalet chalice chamber champ channel chanter chapel chapter charger chariot charity charmer
charter chaser chasm chateau cheater checker checkup cheek cheese cheetah chef chemist cherry cherub
chest chick chicken chief chimney chimp chin chino chit chive choice choir chopper chord chore
chorus chowder chum chunk church chute cider cigar cinema cipher circuit circus cistern citadel
citizen city civet clam clan clanger clapper class classic clause cleaner cleat cleaver clef cleft
cleric clerk cliche clicker client cliff climate climax climber clincher clinic clipper clique clod
closer closet closure cloth clove clover clue coal coaster cob cobbler cobra cobweb cocker cockpit
cocoa coconut cocoon cod coda coder codger coffee coffer coffin cog cohort cola cold collage collar
college collie colon colonel colony colt column coma combo comedy comet comic comma common commune
company compass concept concert conch condo condor conduit cone console consul context convent
convoy cooker cookie cookout cooler coop coot copier copper copse coral cord cordial cordon core
corgi cork corker corn cornea cornet cornice corona coroner corpse corral corsage corset costume cot
cottage cotton couch cougar council country county coup coupe coupon courier cousin cove coven cow
coward cowbell cowboy cowgirl cowhide cowl coyote crab cracker crag crasher crater cravat crawler
crayon craze creamer creator creed creek creeper crepe crest crevice crew crib cricket crier crime
critic critter crock crocus crone crony crook crooner crouton crowbar cruelty cruiser crumb crumpet
crusade crusher crust crutch crypt crystal cub cubby cubicle cuckoo cud cuisine culprit cult culture
culvert cupcake cupful cupid cur curator curd curfew curio curler currant current curry cursor
curtain curtsy cushion cusp custard custom cutie cutlass cutlet cutout cutter cyclist cyclone cymbal
cynic cypress cyst czar
dabbler dad daddy dagger dahlia dairy daisy dale dame damper damsel damson dancer dandy danger
dasher dater day daybed deacon dealer dean death debacle debater debt debtor debut decade decibel
decimal decker decoder decoy deed defect defense deficit degree deity dell delta demo demon
den denial denier denim density dentist denture depot depth deputy derby descent desk desktop despot
dessert destiny device devil devotee dew dialect dialog diamond diaper diary diction diesel dieter
digest digger digit dike dilemma dime dimmer dimple din diner dinghy dinner diode diploma dipole
dipper dirge disc disco disease disk ditty diva divan diver divider divot doc docket doctor dodder
dodger dodo doe doer doggy dogma dogsled doily doll dollar dollop dolly dolphin dolt domain dome
donkey donor donut doodad doodler door doormat doorway dope dork dorm dosage dossier dough
dove dowel downer dowry dozen dozer drafter dragon drainer drake dram drama drawer dreamer dredger
dresser drier drifter driller drinker drivel driver droplet dropout dropper drought drove druid
drummer drunk dryer duchess duct dud dude due dueler duet duffel dugout duke dummy dumper dumpling
dunce dune dungeon duo duplex dustbin duster dustpan duty duvet dwarf dweller dyer dynamo dynasty
eagle eaglet ear earache eardrop eardrum earful earl earlobe earmuff earner earplug earring earth
earwig easel easement eater eatery eave eclair economy eddy edict edifice edition editor eel effect
effigy effort ego egoist egret eider eight eighth eighty elder elector elegy element eleven elite
elitist elixir elk ellipse elm embassy ember emblem embryo emerald emir emitter emoji emotion
emperor empire empress emu enabler enamel enclave encore ending enemy energy engine enigma enquiry
ensign entity entrant entree entry envoy enzyme eon epic episode epitaph equator equinox equity era
eraser erector ermine errand error essay essence estate estuary ethic eulogy euro evader eve evening
event evil exam example excerpt excess expanse expense expert extent extra extreme eyeball eyebrow
eyedrop eyeful eyelash eyelet eyelid eyeliner eyesore
fable fabric facade facet facial fact faction factor factory faculty fad failure fair fairway fairy
faith faker falcon fallacy family famine fanatic fanfare fang fantasy farce farmer farrier fate
father fathom fatigue faucet faun feat feather fedora fee feeder feeler feeling feline fellow felon
felony female fencer fender fern ferret fervor fest fever fiance fiancee fiasco fiber fiction
fiddler fielder fiend fiesta fife fifteen fifth fifty fig fighter figment filament filer filet
filler fillet filling filly fin final finale finch finder finding fir firearm firefly fisher fishery
fishnet fissure fist fitter fitting five fixer fixture fjord flair flan flange flannel flasher flask
flat flatcar flea fleck fleet flier flight flint flipper floater floe flogger floret florist flue
fluid fluke flume flurry flute flyer foal foe fogger foghorn foible folder folio folk folly font
food footer forager forearm forest forger forgery former formula fort forte fortune forty forum
fossil founder foundry fount four fourth fowl fox foxhole foxtrot foyer framer frat fraud freedom
freeway freezer freight frenzy fresco friar fridge friend frieze frigate fright frill fringe frisbee
fritter frock frog frond fruit fryer fumbler funeral fungus fur furlong furnace fury fusion futon
future
gable gadget gaffe gaggle gait gaiter gal gala galaxy gale galleon gallery galley gallon gambit
gambler gamer gamete gander gang gangway gantry gap garage garland garment garnet garret garter
gasket gateway gator gavel gazebo gazelle gazer gazette gecko geek gelding gem gender gene general
genie genius genome genre gent geode gerbil germ getaway geyser gherkin ghost ghoul giant gibbon
giggler gill gimmick gin ginger giraffe girder girdle girl girth gist giver gizmo gizzard glacier
glade gland glass glazier glen glider glitch glob globe globule glory glove glutton glyph gnat gnome
gnu goal goalie goat goatee gob goblet goblin god goddess godson goer goggle gold golfer gondola
goner gong good goodbye goody goon gopher gorilla gosling gospel gourd gourmet gown grabber grad
grader grail grain gram grammar granary grandma grandpa grange granite granny granule grape graph
grass grater grave gravy gray grazer grebe green greeter gremlin grenade grid griddle grief griffin
grille griller grinder grocer grocery groomer groove grotto grouch grove grower growler growth grub
grudge grunter guava guest guild guise guitar gulch gulf gull gullet gully gumbo gumdrop gunner
guppy guru gusher gust gutter guy guzzler gym gymnast
habit habitat hacker hacksaw haddock hag haggler haiku hair haircut hairdo hairnet hairpin hall
hallway halo halter ham hamlet hammock hamster handbag handcar handful handgun handler handout
handset hangar hanger hangout hangover hankie hare harmony harp harpist harpoon harrier hart hat
hatbox hatchet hater hatred hatter hauler haunch haven hawk hawker hayloft haze hazel header heading
headset healer hearer hearing hearse heart hearth heater heath heathen heather heaven heckler hedger
heifer height heir heiress helix hell hello helm helmet helper helping hemlock hen herb herbal
herder heresy heretic hermit hernia heroine heron herring hexagon hiccup hickory hideout high
highway hiker hill hillock hilltop hilt hind hip hippie hippo history hitter hive hoarder hoaxer hob
hobbit hobby hobo holder holdup hole holiday holly holster homage homer homily honey hood hoodie
hoodlum hoof hookup hoop hopper horde horizon hormone horn hornet horror hospice hostage hostel
hostess hotbed hotdog hotel hotline hotshot hour hovel howler hub hubbub hubby hubcap hue hugger
hula hulk hull human humbug hummer hummock hundred hunk hunker hunter hurdler hurler hurrah husband
husk husky hustler hut hutch hybrid hydra hydrant hyena hymn hymnal hyphen
ibex ibis iceberg icebox icecap icicle icing icon idea ideal idiom idiot idler idol idyll igloo
igniter iguana ill illness image imp impasse impulse inbox inciter incline income indent indoor
inertia infant inferno infield inflow influx ingot inhaler injury inkling inkwell inlay inlet inmate
inn inning input inquest inquiry inroad inseam insect inset inside insider insight insole instant
instep insurer intake integer intent intern intro invader invalid inverse ionizer iota iris irony
island isle islet isomer isotope italic item ivory ivy
jackal jacket jackpot jade jaguar jailer jalopy jamb jammer janitor jargon jasmine jaunt javelin jaw
jawbone jay jean jeep jelly jersey jester jetty jewel jeweler jib jiffy jig jigsaw job jockey joey
jogger joiner joint joist joker jotter joule journal journey jowl joy joyride jubilee jug juggler
juice juicer jukebox jumbo jumper jungle junior juniper junk junket jurist juror jury justice
karat kart kayak kazoo kebab keel keeper keg kennel kernel kestrel ketch kettle keyhole keynote
keypad keyword khaki kicker kickoff kidney killer killjoy kiln kilo kilt kimono kind king kingdom
kingpin kink kiosk kipper kit kitchen kitten kitty kiwi knack knave knee kneecap knight knitter knob
knocker knoll knuckle koala kook
lab laborer lackey lacquer lad ladder lady ladybug lager lagoon lair lake lama lambda lamp lancer
lancet lander landing lane lantern lanyard lapdog lapel laptop larch larder lark lasagna laser lass
lasso lath lathe latrine latte lattice laugher laundry laurel lava law lawn lawsuit lawyer layoff
layout layover leader leaflet league leaper learner lectern ledge ledger lee leech leek left legacy
legend legion legume lemming lemon lemur lender length lens lentil leopard leotard leper lesion
lessee lesson lessor letdown letter lettuce letup levee lever lexicon liaison liar libel liberal
liberty library lichen licker lid lien lifer lifter lighter lilac lily limb limo limpet linden
lineage linen liner lineup lining linkage linnet lintel lion lioness lip lipid liquid liquor listing
litany liter liver livery lizard llama loader loafer loaner lobe lobster local locale locker locket
lockout lockup locust lode lodger lodging loft logbook logger logic login logjam logo loin loner
longbow longing loo loofah looker lookout loon looper looter lord lorry loser loss lot lotion
lottery lotus lounger lout lover low lowland loyalty lozenge luau lullaby lunatic lung lurker lute
luxury lynx lyre lyric
macaw mace machine macro madam maestro mafia mage maggot magnate magnet magpie maid maiden mailbox
mailer main maker makeup malady male mall mallard mallet mallow malt mama mamba mambo mammal mammoth
manager manatee mane manger mango manhole manhunt mania maniac manner manor mansion manta mantel
mantle mantra manual manure maple mapper marble marcher mare margin marina marine mariner marker
markup marlin marmot marquee marrow marsh marten martian martini martyr mascot masher masker mason
mast mastiff matador matcher math matinee matron mauve maw maxim mayfly mayor maypole maze meadow
meal meanie meaning meat medal median medic medium medley meerkat melody melon member memento memo
memoir memory menu mercy merger mermaid mesa message metal meteor meter method metric metro microbe
micron midday middle midge midriff migrant mike mile mileage militia milker miller million mimosa
minaret minder miner mineral mini minibus minion minivan mink minnow minor minuet minus minute minx
miracle mirage miser misery misfit mishap missile mission missive misstep mister mite miter mitt
mitten mixer mixture moaner moat mobile mobster mocha mocker mockery mockup mode modem module mogul
molar mole mollusk mom moment momma mommy money mongrel monk monkey monocle monsoon monster montage
month mood moped mopper moral morel morgue morning moron morsel mortal mortar mosaic mosque moss
mote motel moth motif motive motor motto mound mounter mourner mouser mousse mover movie mower
mudflat muff muffin muffler mugger mule mullet mum mummy mural muscle museum musical musket muskrat
mussel mustang mustard mutant mutiny mutt mystery mystic myth
nacho nanny nape napkin narwhal nation native natural nature nave navel navy nebula neck necktie
nectar nephew nerd nerve netter network neuron neutral neutron newbie newborn newt nexus nib nibbler
niche nickel niece night nightie nine ninety ninja ninny ninth nipper nit nitrate nitwit noble
nobody node nodule noggin nomad nominee noodle nook noon noose norm normal nosegay nostril notable
notary notepad nothing notion nougat noun nova novel novelty novice nozzle nuance nugget nuke
numeral nun nursery nut nutmeg nylon nymph
oaf oak oat oatcake oath obelisk oblong oboe oboist ocean ocelot octagon octane octave octet octopus
oddball oddity ode odor odyssey offense office officer offload ogre ogress ohm oilcan oiler oilskin
okapi oldie olive omega omelet omen omnibus one onion onlooker onset opal opener opening opera
opiate opinion opossum optic option oracle orange oration orator orb orca orchard orchid ordeal ore
organ orifice origin oriole orphan osprey ostrich other otter ottoman ounce outage outback outcast
outcome outcrop outcry outfit outing outlaw outlay outlet outlier outlook outpost output outro
outset outside oval ovary ovation oven overall owl owlet owner oxcart oxide oxtail oyster
pacer packer packet pact paddock padre pagan pageant pager pagoda pail painter palace palate palette
pall pallet palm pancake panda pane panel pang pansy panther pantry papa papaya parable paradox
paragon parapet parasol parcel parent parer pariah parish parka parkway parlor parody parrot parser
parsnip parson partial partner passage passer passion pasta pastel pastime pastor pastry pasture
pate patent path pathway patient patio patriot patron pattern patty paunch pauper paver payday payee
payer payload payment payoff payout payroll pea peach peacock peahen peanut pear peasant peat pebble
pecan pedant peddler peeler peeper peeve peewee pelican pellet penalty pendant penguin pennant penny
pension peon peony percent peril period perjury person pest pestle petal petrel pew phantom pharaoh
phobia phoenix photo photon pianist piano piazza piccolo pickax picker picket pickup picnic pie pier
pig pigeon piggy piglet pigment pigpen pigsty pigtail pike pilaf pileup pilgrim pill pillar pillbox
pillow pimento pimple pinata pinball pincer pinhead pinhole pinion pink pinkie pinner pint pinto
pinup pip piper piranha pistil pistol piston pita pitcher pitfall pixel pixie pizza placard placebo
plaid plain planer planet plank planner planter plaque plastic plateau platoon platter player
playoff playpen plaza plea plinth plotter plover ploy plucker plugin plum plumber plume plunger
plural plus poacher podcast podium poem poet pointer poker polecat policy polka pollen polo polygon
polymer polyp pompom poncho pond pontoon pony pooch poodle pope popgun poplar popper poppy popup
porch porker portal portent porter portico poser posse possum postbox poster posture posy pothole
potion potluck potpie potter pottery potty pouch pourer powwow prairie praline pram prank prawn
prayer precept prefect prelude premier premise premium prequel presser pretext pretzel priest prig
primate primer prince printer prior priory prism prison private privet pro problem proctor prodigy
product prof profile program prom prong pronoun proof prophet protege protein proton proverb prow
prowler proxy prude pruner psalm psyche psychic pub puck pudding puddle pueblo puffer puffin pug
puller pulley pullout pulpit pulsar puma pumper pumpkin puncher pundit punk punter pup pupil puppet
puppy purist puritan purple purser pursuer pursuit pusher pushup putter puzzler pylon pyramid pyre
python
quad quail quality qualm quarrel quarry quart quarter quartet quasar quay queen quest quiche quill
quince quintet quirk quitter quoit quorum quota
rabbi rabbit rabble raccoon racer racket radar radial radiator radical radio radish raft rafter
ragtag raider railing railway rainbow raiser raisin rajah raker rambler ramp rampart ramrod ranch
rancher ranger ranking ranter rapid rapier rapper rapport raptor rapture rarebit rarity rascal rash
ratchet rater rating ratio rattler raven raver ravine ray razor reactor reader reading realist
reality realm realtor reamer reaper rebate rebirth rebus receipt recess recipe recital recluse
rector rectory red redhead redwood reed reef ref referee reflex refuge refugee refusal regatta
regent regime region regular rehab relic relief remnant removal remover renewal rental renter rep
repairer replica reptile resale reseller residue resin resister respite retailer retina retinue
retiree retread retro revenue reverie revival revue rhino rhombus rhythm ribbon riddle rider rift
rigger rigor rind ringer ringlet rink rioter ripoff ripper riser risotto rite ritual river riveter
rivulet road roadie roadway roamer roarer roaster robber robbery robe robin robot rocker rod rodent
rodeo roe rogue role roller romper roofer rooftop rook rookie rooster rooter roper rosary rose
rosebud rosette roster rota rotator rotor rotunda rouge rounder roundup router routine rover rowan
rowboat rower royal royalty rubber ruble rubric ruby rudder ruff ruffian rug ruler ruling rum rumba
rumor rump runaway rundown rune rung runner runoff runt runway rupee ruse rusher rustler rye
saber sable sac sachet sadist safari safe safety saga sage sailor saint sake salad salami salary
sale saline salmon salon saloon salsa salter saltine salve salvo samba samosa sampler samurai sandal
sandbag sandbar sandbox sander sapling sardine sari sarong sash satchel satin satire satsuma satyr
sauce saucer sauna sausage savanna savant saver saving savior sawfly sawmill sax saying scab scaler
scallop scalpel scamp scandal scanner scarab scarf scene scepter schema schemer schism scholar
science sconce scone scooper scooter scorer scourer scraper scribe script scrum scruple scuba scythe
sea seabed seabird seafood seagull sealant sealer seance seaport seater seaway seaweed secret sect
section sector sedan sedge seeder seeker seer seesaw segment seizure selfie seller seminar senate
senator sender senior sensor sentry sepal sequel sequin sequoia serf serial sermon serpent serum
servant server serving sesame session setback settee setter setting settler setup seven seventh
seventy sewer sex sextet shack shaft shah shaker shale shallot shaman shank shanty shaper shard
sharer shark shaver shawl shearer sheath sheen sheet sheik sherbet sheriff sherry shim shin shiner
shingle shipper shire shirt shoal shocker shoe shooter shopper shore short shot shotgun shouter
shrew shrimp shrine shrub shutout shutter sibling sickle sidebar sidecar siding siege sierra siesta
sifter signer signet silk sill silo silver simile sine sinew singer sinker sinner sinus sipper sir
siren sirloin sissy sister sitar sitcom sitter sitting six sixteen sixth sixty skater skein skeptic
skier skiff skill skillet skimmer skinner skipper skit skull skunk sky skylark skyline skyway slab
slacker slalom slasher slat slaw slayer sledge sleeper sleeve sleigh slew slicer slicker slider
slime slinger slipper sliver slob sloe slogan sloop sloth slough slum smith smock smoker snapper
sneaker sneezer sniper snippet snob snooper snorer snorkel snorter snout soaker soapbox social
society sock socket soda sofa softy soiree soldier solid solo soloist solvent solver son sonar
sonata song sonnet soprano sorbet sorcery sore sorrel sorrow sorter sortie soul soup sower soybean
spa spacer spade spaniel spanner sparrow spasm spat spate spatula speaker special speck specter
speech speller spender sphere sphinx spider spiel spigot spindle spine spinner spirit splat spleen
spoiler spoke spooler spore spotter spouse sprayer spree sprig sprite spud squad squall squid squire
stabber stable stacker stadium stag stager stair stalker stamen stamper stance standby stanza
stapler starlet starter statue stature status statute steak stealer steamer steed steeple stein
stencil steppe stereo stern steward sticker stigma stile stilt stinger stinker stipend stirrer
stirrup stoat stoic stoker stole stomper stoner stooge stool stopper stork story stout stove strait
straw street strider striker strobe strudel stubble student studio stunner stupor sty styler stylist
stylus sub sublet subplot subset subsidy subunit suburb subway success sucker suffix suite suitor
sulfate sultan sultana summary summer summit sumo sump sunbeam sunburn sundae sundial sundown sunhat
sunlamp sunrise sunroof sunset sunspot suntan super supper surfer surgeon surgery surname surplus
suture swag swan swatch swath sweater sweeper sweet sweetie swimmer swinger sword symbol symptom
synonym syntax syringe syrup system
tabby tablet tabloid taboo tackler taco tactic tadpole taffy tagger tagline takeoff takeout taker
tale talent talker talon tamale tamer tandem tang tangelo tangent tango tank tankard tanker tanner
tannery tantrum tapir tapper taproom taproot tariff tarmac tarot tarp tart tartan taster tatter
tattler tavern taxi taxicab tea teabag teacake teacher teacup teak teal teapot tearoom teaser teat
techie teddy teen teepee teller temp tempest temple tempo ten tenancy tenant tendon tendril tenet
tenor tension tenth tenure tepee tequila termite tern terrace terrain terrier terror tester textile
texture theater theft theme theorem theory therapy thermal thermos thicket thigh thimble thing
thinker thinner third thirty thistle thong thorn thought threat three throat throne thrower thrush
thug tiara tic ticker tickler tidbit tiebreak tiff tiger tigress tiler tiller timber timbre timer
timing tine tinsel tipper tipster tiptop tirade tissue titan toad toaster tobacco toddler toddy
toehold toenail toffee toga toiler toilet token tomb tomboy tomcat tome ton toner tong tongue tonic
tonsil toolbar toolbox toolkit tooter topaz topcoat topic topper topping tornado torrent torso tort
torte tot totem toucan toupee tourer tourist tourney towboat towel town townie towpath toxin tracer
tracker tract tractor trader tragedy trailer trainee trainer trait traitor tram tramcar trance
transit trapeze trapper trauma trawler tray treaty treetop trellis tremor trench tress trestle triad
trial tribe tribune tribute trident trier trike trilogy trimmer trinity trinket trio triplet tripod
tripper trivet trolley trooper trope trophy tropic trotter trough troupe trouser trout trowel truant
truce trucker truffle truism trumpet trunk truss trustee truth tryout tryst tsar tsunami tub tuba
tube tuber tucker tugboat tugger tulip tumbler tummy tumor tumult tuna tundra tuner tunic turban
turbine turbo tureen turkey turner turnip turnout turret turtle tusk tussock tutu tuxedo tweeter
twelfth twelve twenty twerp twig twirler twister twit two twosome tycoon tyke typhoon typist typo
tyranny tyrant
udder ukulele ulcer ulna umpire uncle unicorn uniform union unison unit unity unknown upland uplink
upper uproar upshot upside upstart upswing uptake upturn urchin urinal urn usage user utensil
utility utopia
vacancy vaccine vagrant vale valet valise valley valve vampire van vandal vane vanilla vanity vapor
variant variety vase vassal vat vaulter vector vegan veggie vehicle vein velvet vendor veneer venom
venue veranda verb verdict verse version vertex vessel vest vestige vestry veteran viaduct vial vibe
vicar vice viceroy victim victor victory video viewer vigil viking villa village villain vine
vinegar vintage vinyl viola violet violin viper virgin virtue virus visa visage vision visitor visor
vista visual vitamin vixen vocal vodka vole volley volt voltage volume voodoo vortex voter voucher
vowel voyager vulture
wader wafer wagon waif wailer waist waiter waiver walker walkout walkway wallaby wallet walnut
walrus wand wannabe warbler warden warder ware warhead warlock warlord warmer warmup warning warpath
warren warrior warship wart warthog washer washout washrag washtub wasp waster wastrel watcher watt
wavelet waxer way wayside weapon wearer weasel weaver webcam webpage website wedding weeder week
weekday weekend weevil weigher weight weir weirdo welder welt western wetland wetsuit whale whaler
wharf wheat wheeler whelk whelp whey whiff whim whimsy whiner whippet whisker whiskey white whittler
whole whopper whorl wick wicket widget widow widower width wielder wig wigwam wild wildcat willow
wimp windbag winder window winery winger wingtip winner winter wiper wiretap wisher wisp wit witch
wizard woe wok womb wombat wonton wood woodcut wooer woofer wool woolen workday worker workout world
worrier wraith wrapper wreath wrecker wren wretch wrist writ writer writing
yacht yahoo yam yard yarn year yeast yeller yellow yen yeti yew yodeler yogi yogurt yokel yolk youth
yucca yurt
zapper zealot zebra zenith zephyr zero zine zinger zinnia zipper zit zither zodiac zombie zoo
