svg { display: block; width: 100%; user-select: none }
text { text-anchor: middle; fill: currentColor; font-weight: 700 }

.inscription { color: var(--woad); font-size: 24px; letter-spacing: 4px }
.side { font-size: 30px; letter-spacing: 2px }
.ayes, .gain { color: var(--sage); fill: currentColor }
.noes, .no-gain { color: var(--madder); fill: currentColor }

.divide { stroke: var(--ink); stroke-width: 2.5; stroke-dasharray: 10 8; stroke-linecap: round }
.backdrop, .tint, .divide, .turf { transition: opacity 0.4s }
.tint, .divide { opacity: 0 }
.parted .backdrop { opacity: 0 }
.parted .tint { opacity: 0.13 }
.parted .divide { opacity: 0.6 }

.member { transition-property: transform; transition-timing-function: cubic-bezier(0.4, 0, 0.7, 1) }
.mount { scale: 0.92; transition: scale 0.15s }
.leftward { scale: -0.92 0.92 }
.turf { fill: none; stroke: var(--sage); stroke-width: 2; stroke-linecap: round; opacity: 0.6 }
.left-behind { opacity: 0 }
.caption { font-size: 16px }

.startled .mount { animation: rear 0.9s ease-in-out calc(-1 * var(--offbeat)) 2 }
.alarm { color: var(--madder); font-size: 26px }

@keyframes rear { 50% { transform: translateY(-7px) rotate(-16deg) } }

/* On a phone, the banners grow into the room that there is between votes. */
@media (max-width: 600px) {
  .standard { transform-origin: 0 58px; transition: scale 0.4s }
  svg:not(.parted) .standard { scale: 1.27 }
  svg:not(.parted) .caption { opacity: 0 }
  .caption { font-size: 19px }
}
