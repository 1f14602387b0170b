.scroll { width: 640px; max-width: calc(100vw - 20px); border-block: 6px double var(--madder); background: var(--wool); color: var(--ink) }
.sheet { display: grid; gap: 12px }
header { display: flex; align-items: center; justify-content: space-between }
h2 { margin: 0; font-size: 1.5rem }
