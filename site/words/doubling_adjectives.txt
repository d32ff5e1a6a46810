big
dim drab
fat fit flat
glad glib glum grim
hip hot
mad
prim
red
sad slim smug snug
tan thin trim
wan wet
