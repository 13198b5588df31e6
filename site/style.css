@import "stet/look";

@palette { color: #4fd6c4 }

body { margin: 0; background: #0d1517 }
.game { height: 100dvh }
canvas { display: block; width: 100%; height: 100% }
