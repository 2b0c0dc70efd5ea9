/* The width follows the window's height too, so that a whole match is in view where it can be. */
.court {
  max-width: clamp(72rem, 178dvh, 104rem);
  margin-inline: auto;
  padding: 0.6rem 1.25rem 1rem;
  background: none;
  color: var(--paper);

  /* What the page leaves clear above and below a floor when it scrolls to it. */
  --room-above: 5.2rem;
  --room-below: 0.5rem;
}

header { display: flex; flex-wrap: wrap; align-items: center; justify-content: space-between; gap: 0.5rem 1rem; margin-bottom: 0.6rem }
hgroup { display: flex; flex-flow: row wrap; align-items: baseline; gap: 0 1rem }
h1 { margin: 0; color: var(--gold); font-size: clamp(1.4rem, 6vw, 1.85rem); font-style: italic; font-weight: normal }
hgroup p { margin: 0; color: var(--paper-shade) }
.season { padding: 0.2rem 0.7rem; border-radius: 1rem; background: var(--gold); color: var(--ink); font-variant-numeric: lining-nums; white-space: nowrap }
header .row > :global(button) { min-height: 1.9rem; border: 1px solid #eab94e77; background: none; color: var(--gold) }
header .row > :global(button:hover) { background: #eab94e22 }

/* On a small laptop, the motto gives way, so that the buttons don't push the catalog down. */
@media (width >= 62rem) and (height >= 31rem) {
  hgroup { flex: 1; row-gap: 1rem; max-height: 2.3rem; overflow-y: clip }
}

/* On a phone, the season's number and the three buttons share one line. */
@media (width < 32rem) {
  header .row { gap: 0.3rem }
  header .row > :global(button), .season { padding-inline: 0.4rem; font-size: 0.875rem }
}

main {
  display: grid;
  grid-template-columns: minmax(0, 1fr) minmax(19rem, 0.66fr) minmax(0, 1fr);
  grid-template-areas: "yours desk hers" "below below below";
  gap: 0.8rem 1.25rem;
}

main :global(:is(.floor, .catalog, .entry)) { scroll-margin-block: 0.5rem var(--room-below) }
main :global(.floor) { scroll-margin-top: var(--room-above) }

/* In a narrow or a short window the parts are stacked, and the desk stays at the bottom of it. */
@media (width < 62rem), (height < 31rem) {
  .court { padding: 0.6rem 0.7rem; --room-above: 0.5rem; --room-below: 18rem }
  main { display: flex; flex-wrap: wrap }
  main > :global(*) { flex: 1 1 100%; min-width: 0 }

  /* A floor is 1.26 times as wide as it's high, and shrinks until the desk can't cover it. */
  main :global(.floor) {
    max-width: calc((100svh - var(--room-above) - var(--room-below)) * 1.26);
    margin-inline: auto;
  }
}

/* Where there's room, the palaces share a row. */
@media (width >= 41rem) { main > :global(.realm) { flex-basis: 40% } }

/* The desk is smaller on a small phone. */
@media (width < 40rem) and (height <= 34rem) { .court { --room-below: 15.5rem } }

/* Where there's room, a queen is seen above her floor. */
@media (width < 62rem) and (height > 42rem) { .court { --room-above: 5.2rem } }

/* In a short window that's wide enough, such as a phone held sideways, the desk has a side to itself. */
@media (width < 62rem) and (height <= 34rem) and (aspect-ratio >= 5/4), (width >= 62rem) and (height < 31rem) {
  .court {
    --room-below: 0.5rem;
    display: grid;
    grid-template-columns: minmax(0, 1fr) min(20rem, 48%);
    grid-template-areas: "top desk" "yours desk" "hers desk" "below desk";
    gap: 0.8rem;
  }
  header { grid-area: top; margin: 0 }
  main { display: contents }
}

@media (width >= 62rem) and (height < 31rem) {
  .court {
    grid-template-columns: minmax(0, 1fr) minmax(0, 1fr) 20rem;
    grid-template-areas: "top top desk" "yours hers desk" "below below desk";
  }
}
