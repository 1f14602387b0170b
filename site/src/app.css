/* The page is as wide as it can be while the field and the Speaker still fit in the window. The
   masthead, the Speaker and the margins take 176px of its height, and the papers and the gaps 474px
   of its width. It stops shrinking at 1040px, where the field is 406px tall. `field_alongside` in
   viewport.stet and the floor's top in chamber.css are both worked out from that. */
.page {
  --gutter: 18px;
  max-width: max(1040px, (100dvh - 176px) * var(--field-wide) / var(--field-tall) + 474px);
  margin-inline: auto;
  padding: 0 var(--gutter) 14px;
  background: none;
  color: var(--ink);
}

.masthead { display: flex; flex-wrap: wrap; align-items: center; justify-content: space-between; gap: 0 16px; min-height: 64px }
h1 { margin: 0; font-size: clamp(1.4rem, 5vw, 2rem); letter-spacing: 0 }
h1 i { color: var(--madder); font-weight: 400 }
.session { margin: 0; color: var(--faded); font-size: 1.1rem; font-style: italic }
nav { display: flex }
.notice { margin: 0 0 8px; border-radius: var(--radius); background: var(--madder); color: var(--paper); text-align: center }

/* A narrow window, as in chamber.css and viewport.stet. */
@media (max-width: 940px) {
  .page { --gutter: 8px; max-width: 680px; padding-block: 6px 0 }
  .masthead { justify-content: center }
  .session { font-size: 0.95rem }
}

/* On a phone, the field and two rows of words have to fit between this and the Speaker. */
@media (max-width: 500px) {
  .page { padding-top: 2px }
  .masthead { justify-content: space-between; gap: 0; min-height: 0 }
  h1 { flex: 100%; font-size: 1.25rem; line-height: 1.2; text-align: center }
  .session, nav button, .notice { font-size: 0.85rem }
  nav { margin-inline-start: auto }
  nav button { height: 34px; min-height: 0 }
  nav button:not(.icon) { padding-inline: 6px }
  nav button:not(.icon) :global(svg) { display: none }
  .notice { margin: 0 calc(-1 * var(--gutter)); border-radius: 0; line-height: 1.3 }
}
