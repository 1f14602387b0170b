.loved-cloth { fill: var(--paper); stroke: var(--ink); stroke-width: 1.4 }
.loathed-cloth { fill: var(--ink); stroke: var(--ink); stroke-width: 1.4; stroke-linejoin: round }
.crossbar { stroke: #54402f; stroke-width: 4; stroke-linecap: round }

.letter { color: var(--madder); fill: currentColor; text-anchor: middle; transition: opacity 0.25s }
.loathed { color: var(--paper) }
.initial { font-size: 23px; font-weight: 700 }
.points { font-size: 13px }

.letter rect { fill: transparent; transition: fill 0.25s }
.consulted .letter:not(.inserted, .struck) { opacity: 0.35 }
.inserted { color: var(--ink) }
.inserted rect { fill: var(--gold) }
.struck { color: #fff }
.struck rect { fill: var(--madder) }
.stroke { stroke: currentColor; stroke-width: 1.5 }

/* A phone 390px wide draws the resting banners at about half size, so the points come out at over
   9px. They touch their own letter, since there's little room before the next. */
@media (max-width: 600px) {
  .initial { translate: 7px; font-size: 21px; text-anchor: end }
  .points { translate: -12px 1.5px; font-size: 19px; letter-spacing: -1px; text-anchor: start }
}
