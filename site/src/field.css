svg { display: block; width: 100%; user-select: none }
text { text-anchor: middle; fill: var(--ink) }
.turf { fill: none; stroke: var(--sage); stroke-width: 2; stroke-linecap: round; opacity: 0.6 }
.caption { font-size: 15px; font-weight: 700 }
