.horse { stroke: var(--ink); stroke-width: 1.4; stroke-linejoin: round; stroke-linecap: round }
.eye { fill: var(--ink); stroke: none }
.skin { fill: #f3d9b5 }
.boot { fill: #54402f }
.reins { fill: none }
.pole { stroke: #54402f; stroke-width: 3 }
.dust { fill: #c9b68a; stroke: none; opacity: 0 }
