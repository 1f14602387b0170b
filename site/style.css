@import "stet/look";

@palette { color: #a63d2a; gray: warm }

/* The colors are the dyes of a medieval tapestry. */
:root {
  --ink: #2b3040;
  --faded: #675f50;
  --paper: #fffaec;
  --linen: #efe2c2;
  --chalk: #e9f0f3;
  --rule: #d3c29a;
  --madder: #a63d2a;
  --woad: #35566b;
  --sage: #496b3d;
  --ochre: #d5a03f;
  --gold: #f6cf65;
  --radius: 5px;
  --font-size: 17px;
  --font-sans: "Iowan Old Style", "Palatino Linotype", Palatino, "Liberation Serif", serif;
  --font-heading: var(--font-sans);
}

html, body { background: #f8f1de; color: var(--ink) }

:where(button:not(.primary, .ghost), .button) { border: 1px solid var(--rule); background: var(--paper); color: var(--ink) }
:where(button:enabled, .button):hover { border-color: var(--ink) }

/* Left to itself, the browser scrolls as the papers grow, which can bring the plan under a finger. */
html { overflow-anchor: none }

/* This keeps whatever has the focus clear of the field and the Speaker, which stick to the edges.
   The Speaker's own focus needs no room, and would scroll the page to find some. */
@media (max-width: 940px) {
  html:not(:has(.speaker:focus-within)) { scroll-padding-bottom: 140px }
}

@media (max-width: 500px) and (min-height: 620px), (max-width: 430px) and (min-height: 550px) {
  html { scroll-padding-top: 74vw }
  html:has(.tools.pinned) { scroll-padding-top: calc(74vw + 40px) }
}

@media (prefers-reduced-motion: reduce) {
  * { animation: none !important; transition: none !important }
}
