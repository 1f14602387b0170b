p, ol { margin: 0 }
figure { display: flex; align-items: center; gap: 14px; margin: 0; padding: 12px; background: var(--linen) }
figcaption { margin: 0; color: inherit; font-size: inherit }
svg { flex: none; width: min(190px, 42%) }
