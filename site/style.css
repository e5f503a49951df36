@import "stet/look";

@palette { color: #b23a2a; gray: warm }

.stage { position: relative; width: 960px }
.canvases { display: grid; touch-action: none; outline: none; cursor: pointer }
.canvases canvas { grid-area: 1 / 1; width: 100%; height: auto }
