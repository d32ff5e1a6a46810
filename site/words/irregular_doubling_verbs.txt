beget begin beset bet bid
cut
dig
forbid forget
get
hit
let
offset outbid outrun overrun
put
quit
rerun reset rid run
set shed shut sit slit spin spit split swim
upset
win
