.loved-cloth { fill: var(--paper); stroke: var(--ink); stroke-width: 1.4 }
.loathed-cloth { fill: var(--ink); stroke: var(--ink); stroke-width: 1.4; stroke-linejoin: round }
.crossbar { stroke: #54402f; stroke-width: 4; stroke-linecap: round }

.letter { color: var(--madder); fill: currentColor; text-anchor: middle; transition: opacity 0.25s }
.loathed { color: var(--paper) }
.initial { font-size: 23px; font-weight: 700 }
.points { font-size: 13px }

.letter rect { fill: transparent; transition: fill 0.25s }
.consulted .letter:not(.inserted, .struck) { opacity: 0.35 }
.inserted { color: var(--ink) }
.inserted rect { fill: var(--gold) }
.struck { color: #fff }
.struck rect { fill: var(--madder) }
.stroke { stroke: currentColor; stroke-width: 1.5 }
