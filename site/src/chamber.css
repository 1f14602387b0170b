.chamber { display: grid; grid-template-columns: minmax(0, 1fr) 420px; gap: 18px; align-items: start }

/* The banners stay in sight beside a long list of words. A window that's too short for the whole
   floor loses the top of it and keeps the Speaker. The floor is then 502px tall at most, which is
   the 406px that app.css leaves for the field, and the Speaker's 96px. */
.floor { position: sticky; top: min(8px, 100dvh - 502px); box-shadow: 0 4px 18px #54402f40 }

/* The papers are one layer, which passes behind whatever sticks to the window's edges. */
.papers { display: flex; flex-direction: column; gap: 12px; min-width: 0; isolation: isolate }

.speaker {
  display: flex;
  align-items: center;
  gap: 14px;
  min-height: 96px;
  padding: 8px 18px;
  background: var(--ink);
  color: var(--linen);
  outline: none;
}

.speaker p { display: grid; flex: 1; margin: 0; line-height: 1.3 }
.speaker strong { color: var(--paper); font-size: 1.3em }
.speaker .primary { flex: none; min-height: 46px; background: var(--gold); color: var(--ink); font-weight: 700 }
.speaker .primary:focus-visible { outline: 2px solid var(--paper); outline-offset: 2px }

.tools { display: flex; flex-wrap: wrap; gap: 6px }
.tools button { flex: auto; padding-inline: 8px }
.tools [aria-pressed="true"] { border-color: var(--woad); background: var(--woad); color: var(--paper) }

/* A narrow window, as in app.css and viewport.stet. */
@media (max-width: 940px) {
  .chamber { display: flex; flex-direction: column; align-items: stretch; gap: 10px }
  .floor { display: contents }
  .tapestry, .speaker { margin-inline: calc(-1 * var(--gutter)) }
  .speaker { position: sticky; bottom: 0; z-index: 1; order: 1; gap: 8px; padding: 8px 10px; font-size: 0.85rem }

  /* This keeps whatever has the focus clear of the Speaker. The Speaker's own focus needs no room,
     and would scroll the page to find some. */
  :global(html:not(:has(.speaker:focus-within))) { scroll-padding-bottom: 140px }
}

@media (max-width: 500px) {
  .chamber, .papers { gap: 6px }

  /* Pressing Plan scrolls the page under the finger, so nothing below Plan may lose a word. These
     buttons don't wrap, and slate.css keeps its own out of Plan's column. */
  .papers { --plan-width: 18vw }
  .tools { display: grid; grid-template-columns: var(--plan-width) auto auto auto; gap: 4px }
  .tools button { min-height: 36px; padding: 0 4px; font-size: 0.95rem; line-height: 1; white-space: normal }
  .speaker { min-height: 88px; padding-block: 4px; font-size: 0.8rem }
  .speaker p { line-height: 1.2 }
  .speaker strong { font-size: 1.2em }
  .speaker .primary { width: 5.25rem; padding: 2px 4px; font-size: 0.95rem; line-height: 1.1; white-space: normal }
}

/* A phone, as in viewport.stet. README.md gives these sizes too. */
@media (max-width: 500px) and (min-height: 620px), (max-width: 430px) and (min-height: 550px) {
  /* The field is as wide as the window. */
  :global(html) { --field-height: calc(100vw * var(--field-tall) / var(--field-wide)) }
  .tapestry { position: sticky; top: 0; z-index: 1 }

  /* Planning scrolls down to the words, and Plan and Hint stay in reach under the field. */
  .pinned { position: sticky; top: var(--field-height); z-index: 1; margin-block: -4px; padding-block: 4px; background: var(--wool) }

  /* These keep whatever has the focus clear of the field, by a gap of about 9px, and of the row of
     buttons when that's pinned under it. */
  :global(html) { --below-field: calc(var(--field-height) + 7vw / 3); scroll-padding-top: var(--below-field) }
  :global(html:has(.tools.pinned)) { scroll-padding-top: calc(var(--below-field) + 40px) }
}
