abandon abate abduct abide abolish abort abound abridge absolve absorb abstain abuse accept access
acclaim accost account accrue accuse ace ache achieve acquire act adapt add addle address adhere
adjoin adjourn adjust admire adopt adore adorn advance advise aerate affect affirm affix afflict
afford age agitate agree aid ail aim air airlift alert alight align allay allege allow allude allure
ally alter amass amaze amble ambush amend amount amplify amuse analyze anchor anger angle animate
annoy anoint answer ape appeal appear appease append applaud apply appoint approve arch archive
argue arm armor arouse arrange arrest arrive ascend ascribe ask aspire assail assault assent assert
assess assign assist assume assure astound atone attach attack attain attempt attend attest attire
attract attune auction audit augment avail avenge average avert avoid avow await awaken award awe
axe
baa babble back baffle bail bait bake balance bale balk band bandage bang banish bank banter baptize
bare barge bark barter base bash bask baste bathe batten battle bawl bay beam beckon beep beguile
behave behead belch belie believe bellow belong belt bemoan bemuse benefit berate bestow betray
bewitch bicker bide bike bill billow bisect blacken blame blanch blare blast blaze bleach bleat
bleep blemish blend bless blight blind blink blister blitz bloat block bloom blossom bluff blunder
blunt blurt blush bluster board boast boat bode boggle boil bolster bolt bomb bombard bond bone boo
book boom boost boot booze border bore borrow boss botch bother bottle bottom bounce bound bow bowl
box boycott brace braid braise brake branch brave brawl bray breach breathe brew bribe bridge bridle
brief bristle broach broaden broil brood browse bruise brunch brush bubble buckle budge budget buff
buffer bulge bulk bully bumble bump bunch bundle bungle bunt burden burgle burn burnish burp burrow
bury bust bustle busy butter button buzz bypass
cache cackle cage cajole cake call calm calve camp cancel canter capsize capture care caress carry
cart carve cascade cash catalog cater caulk cause caution cave cavort caw cease cede cement censor
censure center certify chafe chain chalk chance change chant charge charm chart chase chatter
cheapen cheat check cheep cheer cherish chew chide chill chime chirp chisel choke chomp chortle
chuck chuckle churn cinch cinder circle cite claim clamber clamor clamp clang clank clarify clash
clasp clatter claw clean cleanse clear cleave clench click climb clinch clink cloak clobber clock
clone close clothe cloud clout clown cloy cluck clump clunk cluster clutch clutter coach coast coat
coax cobble cock coddle code coerce coexist coil coin collate collect collide color comb combat
combine comfort command commend comment commute compact compare compete compile comply compose
compost compute conceal concede concern concoct condemn condone conduct confess confide confine
confirm conform confuse conjure connect conquer consent consist consult consume contact contain
contend content contest contort convene convert convey convict coo cook cool cope copy corner
correct corrode corrupt cough counsel count counter couple course court cover covet cower crack
crackle cradle craft cramp crane crank crash crate crave crawl creak cream crease create credit
crimp cringe crinkle croak crochet croon cross crouch crow crowd crown cruise crumble crumple crunch
crush cry cube cuddle cue cuff cull curb curdle cure curl curse curtail curve cuss cycle
dabble dally damage damn dampen dance dangle dapple dare darken darn dart dash date daub daunt
dawdle dawn daze dazzle deaden deafen debase debate debit debone debunk decal decant decay deceive
decide deck declare decline decode decree decry deduce deduct deem deepen deface defame default
defeat defend defile define deflate deflect deform defraud defrost defuse defy degrade deice deign
delay delete delight deliver delude deluge delve demand demean demote denote dent deny depart depend
depict deplete deplore deploy deport depose deposit depress deprive derail deride derive descend
desert deserve design desire desist despair despise destroy detach detail detain detect detest
detour detract devalue develop deviate devise devote devour diagram dial dice dictate die diet
differ diffuse dignify dilate dilute dine ding direct disable disarm disband discard discern discuss
disdain disgust dish dislike dismay dismiss disobey disown display dispose dispute disrobe disrupt
dissect dissent distill distort disturb ditch dither dive diverge divert divide divine divorce
divulge dock dodge doff dole donate doodle doom dose dote double doubt douse down dowse doze draft
drain drape drawl dread dream dredge drench dress dribble drift drill drizzle drone drool droop
drown drowse dry duck duel dull dump dunk dupe dust dwell dwindle dye
earmark earn ease ebb eclipse edge edify edit educate efface egg eject eke elapse elate elbow elect
elevate elicit elide elope elude email emanate embalm embark embody emboss embrace emcee emerge
emote employ empower empty emulate enable enact enamor encase enchant enclose encode encrypt end
endear endorse endow endure enforce engage engrave engross engulf enhance enjoy enlarge enlist
enliven enquire enrage enrich enroll enslave ensnare ensue ensure entail enter enthuse entice
entitle entomb entrain entreat entrust entwine envelop envy equal equate erase erect erode err erupt
escape escort espy esteem etch evade even evict evoke evolve exact exalt examine exceed excise
excite exclaim exclude excuse execute exempt exert exhale exhaust exhibit exhort exhume exile exist
exit expand expect expend expire explain explode exploit explore export expose express extend extort
extract exude exult eye
face fade fail faint fake falsify falter fancy fare farm fashion fast fasten fatten fault favor fawn
fax faze fear feast feature feign feint fell fence fend ferment ferry fester festoon fetch fete
fetter feud fiddle fidget field figure filch file fill film filter finance fine finesse finger
finish fire firm fish fix fixate fizz fizzle flail flake flame flank flare flash flatten flatter
flaunt flavor flaw flay fleece flex flick flicker flinch flirt float flock flood floor floss flounce
flour flout flow flower fluff flunk flush fluster flutter foam focus foil foist fold follow fool
foot forage force ford forfeit forge fork form fortify forward foster foul found frame fray freak
freckle free freshen frisk frizz front frost froth frown fry fudge fuel fulfill fumble fume fund
funnel furl furnish furrow further fuse fuss
gain gall gallop gamble game gape garble garden gargle garner garnish gash gasp gate gather gauge
gawk gaze gear gesture gift giggle gild gird gladden glance glare glaze gleam glean glide glimmer
glimpse glint glisten glitter gloat glorify gloss glow glower glue gnarl gnash gnaw goad gobble golf
goof gore gorge gossip gouge govern grace grade graft grant grapple grasp grate gratify graze grease
greet grieve grill grimace gripe groan groom grope gross ground group grouse grout grovel growl
grumble grunt guard guess guffaw guide gulp gurgle gush guzzle gyrate
hack haggle hail hale hallow halt halve hammer hamper hand handle hanker happen harass harbor harden
hark harm harness harrow harry harvest hash hassle hasten hatch hate haul haunt hazard head heal
heap hearten heat heave heckle hedge heed heel heft help herald herd hew hijack hike hinder hinge
hint hire hiss hitch hoard hoax hobble hock hoe hoist holler hollow home hone honk honor hook hoot
hope horrify horse hose host hound house hover howl huddle huff humble humor hump hunch hunger hunt
hurdle hurl hurry hurtle hush hustle hydrate hype
ice idle idolize ignite ignore imagine imbibe imbue imitate immerse impact impair impale impart
impeach impede implant implode implore imply import impose impound impress imprint improve incense
inch incite include index indict induce induct indulge infect infest inflame inflate inflict inform
infuse ingest inhabit inhale inherit inhibit initial inject injure ink inquire insert insist inspect
inspire install instate instill insult insure intend intone intrude inure invade invent invert
invest invite invoice invoke involve iodize ionize irk iron isolate issue itch itemize iterate
jabber jack jail jangle jeer jell jerk jest jibe jiggle jilt jingle jinx jive join joke jolt josh
jostle joust judge juggle jumble jump justify
key kick kill kindle kiss kite knead knife knock
label labor lace lack ladle lamb lament lance land lapse lard lash last latch lather laud laugh
launch launder lavish layer laze leach leaf leak lean leap learn lease leash leaven lecture leer
lessen level levy license lick lift light lighten like liken lilt lime limit limp line linger link
liquefy lisp list listen litter live liven load loaf loan loathe lobby locate lock lodge loiter loll
long look loom loop loose loosen loot lope lounge love lower lull lumber lump lunch lunge lurch lure
lurk lust
madden magnify mail maim major malign manage mandate mangle march mark market maroon marry marshal
marvel mash mask mass massage master match mate matter mature maul meander measure meddle mediate
meld mellow melt menace mend mention mentor meow merge merit mesh mess mete mew migrate milk mill
mime mince mind mine mingle mint mire mirror misfile misfire misname miss mist misuse mix moan mock
model modify moisten mold molt monitor moo mooch moon moor mope morph mortify mother motion mottle
mount mourn mouth move mow muck muddle muddy muffle mulch mull mumble munch murder murmur muse mush
muss muster mutate mute mutter muzzle mystify
nail name narrate narrow near neaten need needle negate neglect neigh nest nestle nettle neuter
nibble nick niggle noise nose notate notch note notice notify nourish nudge nullify numb number
nurse nurture nuzzle
oar obey object oblige obscure observe obsess obtain occupy offend offer ogle oil oink okay ooze
open operate opine oppose oppress opt orate orbit ordain order orient oust out outlast outline
outlive outpace outrage outrank outvote overact overlap overuse owe own oxidize
pace pacify pack package paddle padlock page pain paint pair pale pamper pander pant paper parade
parch pardon pare park parley parole parry parse part party pass paste patch patter pause pave paw
pawn peak peal pearl peck pedal peddle pee peek peel peep peer pelt pencil people pepper perch
perfect perform perfume perish perjure perk perm perplex persist pertain perturb peruse pervade
pester peter petrify phase phone phrase pick pickle picture piece pierce pile pilfer pillage pilot
pinch pine ping pioneer pipe pique pirate pitch pity pivot placate place plague plait plane plant
plaster plate play plead please pleat pledge plonk plow pluck plumb plummet plump plunder plunge
plunk ply poach pocket point poise poison poke pole police polish poll pollute pommel ponder pool
poop pore port portion portray pose posit possess post pounce pound pour pout powder power praise
prance prate prattle pray preach precede predate predict preempt preen preface prefix preheat
prepare present preside press presume pretend prevail prevent preview prey price prick prickle pride
prime primp print prize probe proceed process procure produce profess proffer profit project prolong
promise promote prompt propose prosper protect protest prove provide provoke prowl prune pry publish
pucker puff puke pull pulp pulsate pulse pummel pump punch punish punt puree purge purify purl
purpose purr purse pursue push putt puzzle
quack quaff quake qualify quash quaver quell quench query queue quibble quicken quiet quilt quiver
quote
race rack radiate raffle rage raid rail rain raise rake rally ramble rampage range rank rankle
ransack ransom rant rasp rate ratify ration rattle ravage rave ravel ravish raze reach react ready
realign realize ream reap reapply rear rearm reason rebook reboot rebound rebuff rebuke recall
recant recede receive recheck recite reckon reclaim recline recoil record recount recoup recover
recruit rectify recycle redden redeem redial redress reduce reek reel reelect reenact reenter refill
refine reflect reform refrain refresh refuel refund refuse refute regain regale regard regress
regroup rehash reheat rehire reign rein reissue reject rejoice rejoin relapse relate relax relay
relearn release relent relieve reline relish relive reload rely remain remark remarry rematch remedy
remind remix remodel remount remove rename render renege renew rent reopen reorder repack repaint
repair repeal repeat repent replace replant replay reply report repose repost repress reprint
reprove repulse repute request require reroute rescind rescue reseal resent reserve reshape reside
resign resist resize resolve resort resound respect respond rest restart restate restock restore
result resume retail retain retest retile retire retool retort retouch retrace retract retrain
retreat retry retune return retype reunite reuse revamp reveal revel revenge revere reverse revert
review revile revise revisit revive revoke revolt revolve reward rewire reword rework rhyme rice
ridge riffle rifle right rile rime ring rinse riot ripen ripple risk rival rivet roam roar roast
rock rocket roil roll romance romp roof room roost root rope rotate rough round rouse roust rout
route rove row rue ruffle ruin rule rumble rummage rumple rupture rush rust rustle
sack sadden saddle sail sally salt salute salvage sample sand sashay sate satiate satisfy saunter
savage save savor saw scald scale scalp scamper scare scatter scent scheme school scoff scold
scoop scoot scope scorch score scorn scour scourge scout scowl scrape scratch scrawl scream screech
screen screw scrimp scroll scrunch scuff scuffle scull sculpt scurry scuttle seal seam sear search
season seat secede seclude second secrete secure sedate seduce seed seem seep seethe segue seize
select sense serve service settle sever sew shackle shade shadow shame shampoo shape share sharpen
shatter shave shear sheathe shell shelter shelve shield shift shimmer shimmy shine shirk shiver
shock shoo shorten shout shove shovel show shower shriek shrivel shroud shuck shudder shuffle shunt
shush shuttle shy sicken side sidle sieve sift sigh sight sign signal signify silence silt simmer
simper single siphon sire site situate size sizzle skate sketch skew skewer skimp skirt skitter
skulk skydive slack slacken slake slander slant slash slate slather slave sleet sleuth slice slick
slight slither slobber slope slosh slouch sluice slumber slump slurp smack smart smash smear smell
smelt smile smirk smoke smolder smooch smooth smother smudge smuggle snack snail snake snare snarl
snatch sneak sneer sneeze snicker sniff sniffle snigger snipe snitch snivel snoop snooze snore snort
snow snuff snuffle snuggle soak soap soar sober soften soil sojourn solace solder sole solicit solve
soothe sort sound sour source souse sow space spackle spank spare spark sparkle spatter spawn spay
spear specify speckle spell spew spice spike spill spiral spire spite splash splay splice splint
splinter splurge splutter spoil sponge sponsor spoof spook spool spoon sport spout sprain sprawl
spray sprinkle sprint sprout spruce spurn spurt sputter spy squabble square squash squawk squeak
squeal squeeze squelch squint squirm squirt squish stack staff stage stagger stain stake stalk stall
stammer stamp staple starch stare start startle starve stash state station stave stay steady steam
steel steep steer stew stiffen stifle still stint stitch stock stoke stomp stone stoop store storm
stow strafe straggle strain strand strangle stray streak stream stress stretch strew stripe strive
stroke stroll struggle study stuff stumble stump stunt stupefy stutter style stymie subdue subject
submerge subside subsist subvert succeed succor succumb suck suckle suction sue suffer suffice
suffuse sugar suggest suit sulk sully summon sunder supply support suppose surf surface surge
surmise surpass survey survive suspect suspend sustain swaddle swagger swallow swamp swarm swathe
sway sweat sweeten swell swelter swerve swill swindle swipe swirl swish switch swivel swoon swoop
swoosh sync
table tack tackle tail tailor taint talk tally tame tamp tamper tangle tape taper tare target
tarnish tarry taser task tassel taste tattle tattoo taunt tax team tease tee teem teeter teethe
temper tempt tend tender tense tent term terrify test testify tether text thank thatch thaw thicken
thieve thirst thrash thread thresh thrill thrive throng thumb thump thunder thwack thwart tick
ticket tickle tide tidy tie tier tighten tile till tilt time tinge tingle tinker tinkle tint tipple
tiptoe tire tithe title titter toast toddle toe toggle toil toll tone tool toot topple torch torment
torque torture toss total tote totter touch toughen tour tousle tout tow tower toy trace track trade
trail train traipse tramp trample trash travel trawl treat treble tree tremble trend trice trick
trickle trifle trigger trill triple triumph troll tromp troop trouble trounce truck trudge trump
trundle trust try tuck tuft tumble tune tunnel turf turn tussle tutor twang tweak tweet tweeze
twiddle twill twine twinge twinkle twirl twist twitch twitter type typify
unblock unbolt unchain uncoil uncork uncover uncurl undress unearth unfold unfurl unhand unhinge
unhook unify unite unlace unlatch unlearn unleash unload unlock unmask unnerve unpack unpick unravel
unroll unscrew unseal unseat unsettle untie unveil upchuck update upend upgrade uplift upload
uproot upstage urge use usher usurp utilize utter
vacate vacuum value vanish vape varnish vary vault vaunt veer veil vend vent venture verge verify
vex vibrate vie view vilify violate visit voice void vomit vote vouch vow voyage
waddle wade waffle waft wage wager waggle wail wait waive wake waken walk wall wallop wallow waltz
wander wane wangle want warble ward warm warn warp warrant wash waste watch water wave waver wax
weaken wean weary weather weave wedge weed weigh welcome weld well wend whack wheedle wheel wheeze
whimper whine whinny whirl whisk whisper whistle whiten whittle whoop whoosh widen wield wiggle wile
will wilt wince winch wind wine wing wink winnow wipe wire wish wither witness wobble wolf wonder
woo woof word work worm worry worsen worship wound wow wrangle wreak wreathe wreck wrench wrest
wrestle wriggle wrinkle writhe wrong
yank yawn yearn yell yelp yield yodel yoke yowl
zest zing zone zoom
