.horse { stroke: var(--ink); stroke-width: 1.4; stroke-linejoin: round; stroke-linecap: round }
.eye { fill: var(--ink); stroke: none }
.skin { fill: #f3d9b5 }
.boot { fill: #54402f }
.reins { fill: none }
.pole { stroke: #54402f; stroke-width: 3 }
.dust { fill: #c9b68a; stroke: none; opacity: 0 }

.galloping { --stride: 0.19s ease-in-out var(--offbeat) infinite alternate; animation: rock var(--stride) }
.galloping .fore { animation: reach var(--stride) }
.galloping .hind { animation: kick var(--stride) }
.galloping .far .leg { animation-delay: calc(var(--offbeat) - 0.06s) }
.galloping .dust { animation: billow 0.38s ease-out var(--offbeat) infinite }
.tail { transform-origin: -37px -53px; transition: rotate 0.3s }
.galloping .tail { rotate: 50deg }

@keyframes rock { from { transform: rotate(3deg) } to { transform: translateY(-4px) rotate(-4deg) } }
@keyframes reach { from { rotate: 28deg } to { rotate: -62deg } }
@keyframes kick { from { rotate: -32deg } to { rotate: 48deg } }
@keyframes billow { from { opacity: 0.9 } to { translate: -26px -10px } }
