@import "stet/look";

/* The build works out the page's colors from this one. `stet doc PAGE-PARTS.look` has the other settings, and the classes. */
@palette { color: #2a5bd7 }

.inked { stroke: #2b1420; stroke-width: 3; stroke-linejoin: round; stroke-linecap: round }
.likeness { width: 10rem }
.theater { display: block; width: 100% }
.shout { font: italic 900 29px Georgia, serif; fill: #2b1420; stroke: none; text-anchor: middle }
.shout.whisper { fill: #fff3da; font-weight: 400 }
