.desk {
  display: grid;
  gap: 12px;
  padding: 14px;
  border: 1px solid var(--rule);
  border-radius: var(--radius);
  background: var(--paper);
  outline: none;
}

header { display: grid; gap: 4px; justify-items: center; text-align: center }
p { margin: 0 }
.aim { font-size: 1.2rem }
.aim b:last-child { color: var(--madder) }

.allowance { display: flex; flex-wrap: wrap; justify-content: center; align-items: center; gap: 0 8px }
.shoe { fill: none; stroke: var(--woad); stroke-width: 3; stroke-linejoin: round; transition: stroke 0.5s }
.spent { stroke: var(--linen) }

.places { display: grid; grid-template-columns: repeat(4, minmax(0, 1fr)); gap: 6px }
.place { display: grid; gap: 4px; align-content: start }

.tile {
  border-radius: var(--radius);
  outline: 1.5px dashed currentColor;
  outline-offset: -6px;
  background: var(--woad);
  color: var(--paper);
  font-size: 3.2rem;
  font-weight: 700;
  line-height: 1.5;
  text-align: center;
  animation: turn-over 0.5s ease-out;
}

.matched { background: var(--gold); color: var(--ink) }

/* A law is sewn in solid color, and a planned word is only sketched. */
.planning { border: 1px dashed var(--woad); background: var(--chalk) }
.supposing { color: var(--woad); font-style: italic; text-align: center }
.planned .tile { outline-offset: -2px; background: none; color: var(--woad); font-style: italic; font-weight: 400 }
.planned .matched { background: color-mix(in srgb, var(--gold) 30%, transparent) }

@keyframes turn-over { from { transform: perspective(300px) rotateX(90deg) } }

.loathers, .no-offers, .legend { color: var(--faded); font-size: 0.9rem; text-align: center }
.no-offers { padding-top: 6px; font-style: italic }

.offer {
  display: flex;
  justify-content: space-between;
  gap: 0;
  min-height: 34px;
  padding: 0 6px;
  border: 1px solid var(--rule);
  background: #fff;
  color: var(--ink);
  font-size: clamp(0.75rem, 3.7vw, 1rem);
  font-weight: 400;
}

.offer b { color: var(--madder); font-weight: 700 }
.offer small { color: var(--faded); font-size: 0.85em }
.offer:hover:enabled { border-color: var(--ink) }
.offer[aria-pressed="true"] { border-color: var(--ink); background: var(--gold) }
.offer[aria-pressed="true"] :is(b, small) { color: var(--ink) }
.defeated { background: var(--linen) }
.defeated .word { text-decoration: line-through }

@media (max-width: 600px) {
  .desk { gap: 4px; padding: 4px 8px 8px }
  header { gap: 0; line-height: 1.25 }
  .aim { font-size: 1.05rem }
  .tile { outline-offset: -4px; font-size: 1.75rem; line-height: 1.35 }
  .loathers { font-size: 0.8rem; line-height: 1.1 }
  .offer { min-height: 40px }
}
