.bills { display: grid; grid-template-columns: repeat(auto-fill, minmax(min(170px, 45%), 1fr)); gap: 8px }
.bill { display: grid; justify-items: center; gap: 2px; height: auto; padding: 8px 2px; font-size: min(1em, 4.5vw); font-weight: 400; white-space: normal }
.bill b { font-weight: 700 }
.bill small { color: var(--faded); font-size: 0.93em }
.bill[aria-current="true"] { border-color: var(--madder); box-shadow: 0 0 0 1px var(--madder) }
.earnings { display: flex; gap: 3px }
p { margin: 0 }
