abet abhor abut acquit admit allot annul
bag ban bar bat bed befit beg blab blob blog blot blur bob bog bop brag brim bud bug bum
can cap char chat chip chop chug clap clip clog clop clot club commit compel con concur confer
control cop cram crop cup
dab dam debug defer demur deter dim dip dispel dog don dot drag drip drop drub drug drum dub
embed emit equip excel expel extol
fan fib fit flag flap flip flit flog flop flub fog format fret
gab gag gel gig glut grab grin grip grit gum gun gut
hem hog hop hug hum
impel incur infer inter
jab jam jar jet jog jot jut
kid kidnap knit knot
lag lap lob log lop lug
man map mar mat mob mop mug
nab nag nap net nip nod
occur omit outwit
pad pal pan pat patrol peg pen pep permit pet pin pit plan plod plop plot plug pod pop pot prefer
prep prod prop propel pun
quip
rag ram rap rat rebel rebut recap recur refer refit regret remit repel rev rib rig rim rip rob rot
rub rut
sag sap scam scan scar scram scrap scrub sham ship shop shred shrug shun sin sip skid skim skin skip
slam slap sled slim slip slog slop slot slug slur snag snap snip snub sob sod sop spam span spar
spot spur squat stab star stem step stir stop strap strip strum strut stub stud stun submit sum sun
sup swab swap swat swig
tab tag tan tap tar tat thin throb thrum thud tin tip top trap trek trim trip trot tug twin
unclog unpin unplug unwrap unzip up
vet
wad wag war web wed wet whet whip whir wrap
yak yap yip
zap zigzag zip
