cock cocks damn damned damns hell hells lust lusted lustful lusting lusts moron morons nude nudes
prick pricks queer sex sexes sexier sexiest sexy
