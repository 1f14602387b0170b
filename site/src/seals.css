.wax { width: var(--wax-size, 22px); color: var(--rule); opacity: 0.6 }
.earned { color: var(--madder); opacity: 1 }
.rim { fill: currentColor; stroke: currentColor; stroke-width: 8; stroke-dasharray: 0 7.46; stroke-linecap: round }
.stamp { fill: none; stroke: var(--paper); stroke-opacity: 0.75 }
.shoe { stroke-width: 3; stroke-linejoin: round }

.awards { --wax-size: 52px; display: grid; grid-template-columns: repeat(3, 1fr); gap: 8px; margin: 0; padding: 0 }
.awards li { display: grid; justify-items: center; align-content: start; margin: 0; line-height: 1.2; text-align: center }
.awards small, .missed { color: var(--faded) }
.awards .earned { animation: press 0.35s ease-in backwards }
.awards li:nth-child(2) .earned { animation-delay: 0.3s }
.awards li:nth-child(3) .earned { animation-delay: 0.6s }

/* A seal starts out large as it's pressed, which mustn't widen a narrow page. */
.awards { overflow-x: clip }

@keyframes press { from { opacity: 0; scale: 2.2; rotate: -25deg } }
