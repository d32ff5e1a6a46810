able airy ample angry
baggy bald balmy bare bitter black bland blank bleak blind blond bloody blue blunt bold bony bossy
bouncy brainy brash brave brawny breezy brief bright brisk broad brown bubbly bulky bumpy burly
bushy busy
calm catchy chalky chatty cheap cheeky cheery cheesy chewy chilly choosy choppy chubby chummy chunky
clammy classy clean clear clever close cloudy clumsy coarse cocky cold comfy cool corny costly coy
cozy crabby crafty cranky crazy creaky creamy creepy crisp crispy crude cruel crusty cuddly curly
curt curvy cushy cute
daft dainty damp dank dark deadly deaf dear deep deft dense dewy dingy dire dirty dizzy dowdy
dreamy dreary dressy droll drowsy dry dull dumb dumpy dusky dusty
early earthy easy edgy eerie empty
faint fair false fancy fast fatty faulty feeble feisty few fierce fiery filthy fine firm fishy
flabby flaky flashy fleshy flimsy floppy fluffy foamy foggy fond foul foxy frail frank free fresh
frilly frisky frizzy frosty frothy fruity full funky funny furry fussy fuzzy
gaudy gaunt gawky gentle giddy glassy gloomy glossy goofy gory grainy grand grassy grave gray greasy
great greedy green grimy grisly gritty groggy groovy gross grubby gruff grumpy guilty gummy gusty
gutsy
hairy handy happy hard hardy harsh hasty hazy heady hearty heavy hefty high hilly hoarse holy homely
huge humble hungry husky
icky icy idle inky itchy
jaunty jazzy jerky jolly juicy jumpy
keen kind kindly knotty kooky
lacy lame lanky large late lax lazy leafy leaky lean lewd light likely limp lithe lively lofty
lonely long loony loose loud lousy lovely low lowly lucky lumpy lush
mangy manly marshy mealy mean meaty meek mellow merry messy mighty mild milky minty misty moist
moldy moody mossy mousy muddy muggy murky mushy musky musty
narrow nasty near neat needy nerdy new nice nifty nimble nippy noble noisy nosy nutty
odd oily old
pale paltry pasty patchy peppy perky pesky petty phony picky pithy plain plucky plump plush polite
poor portly posh pretty proud pudgy puffy pulpy puny pure pushy
quaint queasy quick quiet quirky
racy rainy rank rare rash raspy ratty raw ready remote rich ripe risky ritzy rocky roomy rosy rough
round rowdy ruddy rude runny rusty
safe salty sandy sane sappy sassy saucy scaly scant scanty scarce scary seedy severe sexy shabby
shady shaggy shaky sharp sheer shifty shiny shoddy short showy shrewd shrill shy sick sickly silky
silly simple skimpy skinny slack sleek sleepy slick slight slimy sloppy slow slushy sly small smart
smelly smoky smooth snappy sneaky snide snooty snowy soapy soft soggy soon sooty sore sorry sound
soupy sour spare sparse speedy spicy spiffy spiky spiny spongy spooky sporty spotty spry stable
stale stark starry steady steamy steep stern sticky stiff still stingy stinky stocky stodgy stony
stormy stout strange strict strong stubby stuffy sturdy suave subtle sudsy sulky sultry sunny sure
surly swampy swanky sweaty sweet swift
tacky tall tame tangy tardy tart tasty taut tawny teary teeny tender tense terse testy thick thorny
tidy tight tinny tiny tipsy toasty touchy tough trashy trendy tricky trite true trusty tubby
ugly unruly
vague vain vast vile
wacky warm wary wavy waxy weak weary weedy weepy weird white wide wild wily wimpy windy wintry wiry
wise wispy witty wobbly woody woolly woozy wordy wormy worthy wry
young yucky yummy
zany zesty zippy
