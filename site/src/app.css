/* The width follows the window's height too, so that a whole match is in view where it can be. */
.court {
  max-width: clamp(72rem, 178dvh, 104rem);
  margin-inline: auto;
  padding: 0.6rem 1.25rem 1rem;
  background: none;
  color: var(--paper);
}

header { display: flex; flex-wrap: wrap; align-items: center; justify-content: space-between; gap: 0.5rem 1rem; margin-bottom: 0.6rem }
hgroup { display: flex; flex-flow: row wrap; align-items: baseline; gap: 0 1rem }
h1 { margin: 0; color: var(--gold); font-size: clamp(1.4rem, 6vw, 1.85rem); font-style: italic; font-weight: normal }
hgroup p { margin: 0; color: var(--paper-shade) }
header button { min-height: 1.9rem; border: 1px solid #eab94e77; background: none; color: var(--gold) }
header button:hover { background: #eab94e22 }

main {
  display: grid;
  grid-template-columns: minmax(0, 1fr) minmax(19rem, 0.66fr) minmax(0, 1fr);
  grid-template-areas: "yours desk hers" "below below below";
  gap: 0.8rem 1.25rem;
}

/* On a narrow screen the parts are stacked, and the desk stays at the bottom of the window. */
@media (width < 62rem) {
  .court { padding: 0.6rem 0.7rem }
  main { display: flex; flex-wrap: wrap }
  main > :global(*) { flex: 1 1 100%; min-width: 0; scroll-margin: 0.5rem 0 16rem }
  main > :global(.realm) { flex-basis: 19rem }
}
