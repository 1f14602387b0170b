@import "stet/look";

@palette { color: #a63d2a; gray: warm }

/* The colors are the dyes of a medieval tapestry. */
:root {
  --ink: #2b3040;
  --faded: #675f50;
  --paper: #fffaec;
  --wool: #f8f1de;
  --linen: #efe2c2;
  --chalk: #e9f0f3;
  --rule: #d3c29a;
  --madder: #a63d2a;
  --woad: #35566b;
  --sage: #496b3d;
  --ochre: #d5a03f;
  --gold: #f6cf65;
  --radius: 5px;
  --font-size: 17px;
  --font-sans: "Iowan Old Style", "Palatino Linotype", Palatino, "Liberation Serif", serif;
  --font-heading: var(--font-sans);
}

/* The field's proportions, which are `width` and `height` in scenery.stet. */
:root { --field-wide: 960; --field-tall: 688 }

html, body { background: var(--wool); color: var(--ink) }

:where(button:not(.primary, .ghost), .button) { border: 1px solid var(--rule); background: var(--paper); color: var(--ink) }
:where(button:enabled, .button):hover { border-color: var(--ink) }

/* Left to itself, the browser scrolls as the papers grow, which can bring the plan under a finger. */
html { overflow-anchor: none }

@media (prefers-reduced-motion: reduce) {
  * { animation: none !important; transition: none !important }
}
