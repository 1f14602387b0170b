.slate {
  display: grid;
  gap: 6px;
  padding: 8px 14px;
  border: 1px dashed var(--woad);
  border-radius: var(--radius);
  background: var(--chalk);
  outline: none;
}

header { display: flex; flex-wrap: wrap; align-items: center; gap: 0 8px }
h2 { margin: 0; color: var(--woad); font-size: 0.8rem; letter-spacing: 0.15em; text-transform: uppercase }
p { margin: 0; color: var(--faded); font-size: 0.9rem }
.length { flex: auto }
.put { margin-inline-start: auto; padding-inline: 10px; border-color: var(--ink); background: var(--gold); font-weight: 700 }
b { color: var(--madder) }

ol { display: flex; flex-wrap: wrap; gap: 4px 2px; margin: 0; padding: 0; list-style: none }
li { display: flex; align-items: center; gap: 2px; margin: 0 }
li + li::before { content: "›" / ""; color: var(--woad) }

li button { min-height: 34px; padding: 0 7px; font-size: 0.9rem }
.law { border-color: var(--woad); background: var(--woad); color: var(--paper); font-weight: 700 }
.step { border: 1px dashed var(--woad); background: none; color: var(--woad); font-style: italic; font-weight: 400 }

@media (max-width: 600px) {
  .slate { gap: 4px; padding: 6px 8px }
  .put { min-height: 36px; padding-inline: 6px; font-size: 0.9rem }
  p { font-size: 0.85rem; line-height: 1.25 }
}

/* However far a press on Plan scrolls, no word comes under the finger. */
@media (max-width: 500px) {
  ol { padding-inline-start: var(--plan-width) }
}
