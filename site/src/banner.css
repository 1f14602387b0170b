.loved-cloth { fill: var(--paper); stroke: var(--ink); stroke-width: 1.4 }
.loathed-cloth { fill: var(--ink); stroke: var(--ink); stroke-width: 1.4; stroke-linejoin: round }
.crossbar { stroke: #54402f; stroke-width: 4; stroke-linecap: round }

.letter { color: var(--madder); fill: currentColor; text-anchor: middle; transition: opacity 0.25s }
.loathed { color: var(--paper) }
.initial { font-size: 23px; font-weight: 700 }
.points { font-size: 13px }
