.reckoning { display: grid; grid-template-columns: minmax(0, 1fr); gap: 6px }
h2, p { margin: 0; text-align: center }
h2 { font-size: 1.1rem }
p { color: var(--faded); font-size: 0.9rem }
b { color: var(--madder) }

.reckoning :global(.data-table) { margin-inline: 0; padding-inline: 0 }
.reckoning :global(:is(th, td)) { height: 30px; padding: 0 8px; white-space: normal }

/* A trail shrinks to the room that the other columns leave, which depends on the words and the font. */
svg { display: block; width: 174px; max-width: 100% }
line { stroke: var(--madder); stroke-width: 1.2; stroke-linecap: round }
.climb { stroke: var(--sage); stroke-width: 3 }
.baseline { stroke: var(--faded); stroke-dasharray: 1 3 }
