/* The width follows the window's height too, so that a whole match is in view where it can be. */
.court {
  max-width: clamp(72rem, 178dvh, 104rem);
  margin-inline: auto;
  background: none;
  color: var(--paper);
}

header { display: flex; flex-wrap: wrap; align-items: center; justify-content: space-between; gap: 0.5rem 1rem; margin-bottom: 0.6rem }
hgroup { display: flex; flex-flow: row wrap; align-items: baseline; gap: 0 1rem }
h1 { margin: 0; color: var(--gold); font-size: clamp(1.4rem, 6vw, 1.85rem); font-style: italic; font-weight: normal }
hgroup p { margin: 0; color: var(--paper-shade) }
.season { padding: 0.2rem 0.7rem; border-radius: 1rem; background: var(--gold); color: var(--ink); font-variant-numeric: lining-nums; white-space: nowrap }
header .row > :global(button) { min-height: 1.9rem; border: 1px solid #eab94e77; background: none; color: var(--gold) }
header .row > :global(button:hover) { background: #eab94e22 }
