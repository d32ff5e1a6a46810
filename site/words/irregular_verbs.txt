arise awake
bear beat become befall behold bend beware bind bite bleed blow break breed bring build burst buy
cast catch choose cling come cost creep
deal draw drink drive
eat
fall feed feel fight find flee fling fly foresee forgive forsake freeze
give grind grow
hang hear hide hold hurt
keep kneel know
lay lead leave lend lie lose
make mean meet mislay mislead misread mistake
outgrow outsell overeat overlay overpay oversee
partake pay prepay
read rebuild recast redraw remake rend repay reread resell retake retell rethink rewind rewrite ride
rise
say see seek sell send shake shoot shrink sing sink slay sleep slide sling slink smite speak speed
spend spread spring stand steal stick sting stink stride strike string swear sweep swing
take teach tear tell think throw thrust tread
unbend unbind unmake unwind uphold
waylay wear weep wring write
