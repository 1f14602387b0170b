h2 { margin: 0; color: var(--faded); font-size: 0.8rem; letter-spacing: 0.15em; text-align: center; text-transform: uppercase }
ol { margin: 0; padding: 0 }

.entry {
  display: grid;
  grid-template-columns: 3.75rem 1fr auto;
  align-items: center;
  gap: 6px;
  margin: 0;
  padding: 4px;
  border-bottom: 1px dotted var(--rule);
}

.dots { display: flex; gap: 2px }

.dot {
  width: min(21px, 4.6vw);
  border-radius: 50%;
  color: var(--faded);
  font-size: 12px;
  line-height: min(21px, 4.6vw);
  text-align: center;
}

.aye { background: var(--sage); color: #fff; font-weight: 700 }
.result { font-size: 0.9rem }
.thrown-out { color: var(--madder) }
.thrown-out b { text-decoration: line-through }
