.linen { fill: var(--linen) }
.weave { stroke: #8a6d3b; stroke-opacity: 0.08 }
.stitch { stroke: var(--ink); stroke-opacity: 0.2; stroke-width: 0.8 }
.seam { stroke: var(--ink); stroke-width: 2 }
.shoe { fill: none; stroke: var(--ochre); stroke-width: 3.5; stroke-linecap: round }

.madder { fill: var(--madder) }
.woad { fill: var(--woad) }
.sage { fill: var(--sage) }
.ochre { fill: var(--ochre) }

.camps { stroke: var(--ink); stroke-width: 1.4; stroke-linejoin: round }
.canvas { fill: var(--paper) }
.doorway { fill: var(--ink) }
.trunk { fill: none; stroke: #8a5537; stroke-width: 5; stroke-linecap: round }

.confetti { fill: var(--gold) }
.confetti > :nth-child(3n) { fill: var(--madder) }
.confetti > :nth-child(4n) { fill: var(--woad) }
.confetti path { animation: flutter 2.4s ease-in }

@keyframes flutter { to { transform: translate(40px, 740px) rotate(620deg) } }
