/*
How the page is arranged in a window of any size. There are three layouts, and exactly one applies:

- Desk between, on a laptop. The desk stands between the palaces, and the catalog runs below them.
- Desk below, on an upright phone or a tablet. The parts are stacked, and the desk stays at the bottom.
- Desk beside, in a short window, such as a phone held sideways. The desk stays at the right.

The last two are both "compact". After the layouts come adjustments to some sizes of window.

Each view's own sheet says how it looks, and has a media query only for a size that no other view
cares about. The selectors here begin with .court, so that they outrank those sheets.
layouts.stet finds a query by the title just above it.
*/

/* Every layout */

.court {
  /* What the page leaves clear above and below a floor when it scrolls to it. */
  --room-above: 0.5rem;
  --room-below: 0.5rem;
}

.court main { gap: 0.8rem 1.25rem }
.court .realm.you { grid-area: yours }
.court .realm.rival { grid-area: hers }
.court .desk { grid-area: desk }
.court :is(.catalog, .post) { grid-area: below }

.court :is(.catalog, .entry) { scroll-margin-block: 0.5rem var(--room-below) }
.court .floor { scroll-margin-block: var(--room-above) var(--room-below) }

/* Desk between */
@media (width >= 62rem) and (height >= 31rem) {
  .court { padding: 0.6rem 1.25rem 1rem; --room-above: 5.2rem }
  .court main {
    display: grid;
    grid-template-columns: minmax(0, 1fr) minmax(19rem, 0.66fr) minmax(0, 1fr);
    grid-template-areas: "yours desk hers" "below below below";
  }

  /* The palaces set the row's height, so that nothing moves when the desk's words change. */
  .court .desk { contain: size; min-height: 26.5rem }

  /* On a small laptop, the motto gives way, so that the buttons don't push the catalog down. */
  .court > header hgroup { flex: 1; row-gap: 1rem; max-height: 2.3rem; overflow-y: clip }
}

/* Compact, which is what the next two layouts share */
@media (width < 62rem), (height < 31rem) {
  .court { padding: 0.6rem 0.7rem; --room-for-desk: 18rem }
  .court main > * { min-width: 0 }

  /* A floor is 1.26 times as wide as it's high, and shrinks until it fits in the room that's left. */
  .court .floor {
    max-width: calc((100svh - var(--room-above) - var(--room-below)) * 1.26);
    margin-inline: auto;
  }

  .court .desk { order: 2; z-index: 2; gap: 0.4rem; padding: 0.8rem }
  .court .desk > h2 { font-size: 1.1rem }
  .court .desk kbd { display: none }
  .court .desk [role=status] { flex: none }

  /* In a font that's too wide, the present's description scrolls, so that the desk keeps to its room. */
  .court .present {
    display: grid;
    flex: 0 1 auto;
    grid-template-columns: clamp(3rem, 100vw - 18rem, 5rem) auto;
    justify-content: center;
    gap: 0.2rem 0.7rem;
    overflow: hidden auto;
    font-size: 0.9rem;
    text-align: left;
  }
  .court .present .gift-picture { grid-row: span 2 }

  /* There's no room for a picture that has no words with it. */
  .court .present:not(:has(q)), .court .last-straw { display: none }

  /* A verdict's slider and its reason come before the list and Play again, to be in view with the palace. */
  .court .final { reading-flow: flex-visual }
  .court .findings { order: 1; flex: none }
  .court .final > button { order: 1 }
}

/* Desk below */
@media (width < 62rem) and (height > 34rem), (width < 62rem) and (aspect-ratio < 5/4) {
  .court { --room-below: var(--room-for-desk) }
  .court main { display: flex; flex-wrap: wrap }
  .court main > * { flex: 1 1 100% }

  /* A verdict is too long to stay on screen, so it just follows the loser's palace. */
  .court .desk:not(.final) { position: sticky; bottom: 0.3rem; max-height: calc(var(--room-for-desk) - 0.5rem) }

  /* Where there's room, a queen is seen above her floor. */
  @media (height > 42rem) { .court { --room-above: 5.2rem } }
}

/* Desk beside */
@media (width < 62rem) and (height <= 34rem) and (aspect-ratio >= 5/4), (width >= 62rem) and (height < 31rem) {
  .court {
    display: grid;
    grid-template-columns: minmax(0, 1fr) min(20rem, 48%);
    grid-template-areas: "top desk" "yours desk" "hers desk" "below desk";
    gap: 0.8rem;
  }
  .court > header { grid-area: top; margin: 0 }
  .court main { display: contents }
  .court .desk { position: sticky; top: 0.5rem; align-self: start; max-height: calc(100svh - 1rem); overflow-y: auto }

  /* The catalog has only the width that the desk leaves, so this outranks the counts of columns below. */
  .court .catalog .entries { grid-template-columns: repeat(auto-fill, minmax(5.5rem, 1fr)) }

  /* Where there's room, the palaces share a row. */
  @media (width >= 62rem) {
    .court {
      grid-template-columns: minmax(0, 1fr) minmax(0, 1fr) 20rem;
      grid-template-areas: "top top desk" "yours hers desk" "below below desk";
    }
  }
}

/* Narrower than a laptop */
@media (width < 62rem) {
  .court .entries { grid-template-columns: repeat(5, minmax(0, 1fr)) }
  .court .post { order: 3 }
  .court .guide dd small { display: block; float: none; margin: 0 }
  .court .toasts { --toasts-inset: 0 0.5rem auto auto }
}

/* Wide enough for two palaces, which then share a row above the desk */
@media (width >= 41rem) {
  .court main > .realm { flex-basis: 40% }
}

/* Too narrow for two palaces, so the loser's goes next to the verdict */
@media (width < 41rem) {
  .court .beaten { order: 1 }
}

/* A small phone, held either way */
@media (width < 40rem) and (height <= 34rem) {
  .court { --room-for-desk: 15.5rem }
  .court .desk { gap: 0.25rem; padding: 0.65rem 0.7rem }
  .court .desk [role=status] { min-height: 2.8rem }

  /* The desk does without the picture, since the gift is on the floor or on its card. */
  .court .present { grid-template-columns: auto; font-size: 0.85rem; text-align: center }
  .court .present .gift-picture { display: none }
  .court .present .traits { display: flex; flex-wrap: wrap; justify-content: center; gap: 0 0.7rem; font-size: inherit }
}

/* As narrow as an upright phone */
@media (width < 32rem) {
  /* The season's number and the three buttons share one line. */
  .court > header .row { gap: 0.3rem }
  .court > header .row > :is(button, .season) { padding-inline: 0.4rem; font-size: 0.875rem }

  .court .entries { grid-template-columns: repeat(4, minmax(0, 1fr)) }
  .court .entry { padding-top: 1.5rem }
  .court .entry .gift-picture { width: 3.4rem; height: 3.4rem; justify-self: start }
}
