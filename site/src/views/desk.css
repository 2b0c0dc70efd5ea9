/* The palaces set the row's height, so that nothing moves when the desk's words change. */
.desk {
  grid-area: desk;
  contain: size;
  display: flex;
  flex-direction: column;
  gap: 0.5rem;
  min-height: 26.5rem;
  padding: 1rem 1.1rem;
  outline: none;
  text-align: center;
}

h2 { margin: 0; font-size: 1.25rem; line-height: 1.15 }
q { color: var(--faded-ink); font-style: italic; line-height: 1.2; text-wrap: balance }

.present { display: flex; flex: 1; flex-direction: column; align-items: center; gap: 0.45rem; min-height: 0 }
.present :global(.gift-picture) { flex: 1 1 0; width: 100%; min-height: 0; animation: unwrap 450ms ease-out }
@keyframes unwrap { from { transform: scale(0.5) rotate(-14deg); opacity: 0 } }

.desk :global([role=status]) { display: grid; place-content: center; min-height: 3.1rem; margin: 0; padding: 0.2rem 0.5rem; border-radius: 4px; background: #f1e6ca; line-height: 1.2 }
.desk :global([role=status].refused) { background: #fbe0d6; color: var(--bad) }
.desk :global([role=status].accepted) { background: #dfeccd; color: var(--good) }
.desk :global([role=status].risky) { background: #fbe3a6; color: #744700 }

footer { display: grid; grid-auto-flow: column; grid-auto-columns: 1fr; gap: 0.5rem }

@media (width < 62rem), (height < 31rem) {
  .desk { order: 2; contain: none; gap: 0.4rem; min-height: 0; padding: 0.8rem }
  h2 { font-size: 1.1rem }
  .present { display: grid; grid-template-columns: clamp(3rem, 100vw - 18rem, 5rem) auto; justify-content: center; gap: 0.2rem 0.7rem; font-size: 0.9rem; text-align: left }
  .present:not(:has(q)), kbd { display: none }
  .present :global(.gift-picture) { grid-row: span 2 }

  /* In a font that's too wide, the present's description scrolls, so that the desk keeps to its room. */
  .desk { position: sticky; z-index: 2; bottom: 0.3rem; max-height: calc(var(--room-below) - 0.5rem) }
  .present { flex: 0 1 auto; overflow: hidden auto }
  .desk :global([role=status]) { flex: none }

  /* A verdict is too long for that, so it follows the loser's palace, with Play again at its end. */
  .final { position: static; max-height: none; reading-flow: flex-visual }
  .final > button { order: 1 }
}

/* A small phone does without the picture, since the gift is on the floor or on its card. */
@media (width < 40rem) and (height <= 34rem) {
  .desk { gap: 0.25rem; padding: 0.65rem 0.7rem }
  .desk :global([role=status]) { min-height: 2.8rem }
  .present { grid-template-columns: auto; font-size: 0.85rem; text-align: center }
  .present :global(.gift-picture) { display: none }
  .present :global(.traits) { display: flex; flex-wrap: wrap; justify-content: center; gap: 0 0.7rem; font-size: inherit }
}

@media (width < 62rem) and (height <= 34rem) and (aspect-ratio >= 5/4), (width >= 62rem) and (height < 31rem) {
  .desk { position: sticky; top: 0.5rem; bottom: auto; align-self: start; max-height: calc(100svh - 1rem); overflow-y: auto }
}
