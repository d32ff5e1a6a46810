/* This is as tall as the row that spelling.css keeps for it. */
.add { flex: none; height: 2rem; min-height: 0; }
