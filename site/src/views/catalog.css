header { display: flex; flex-wrap: wrap; align-items: baseline; gap: 0 1rem; margin-bottom: 0.35rem }
h2 { margin: 0; color: var(--gold); font-size: 1.1rem; font-style: italic; font-weight: normal }

.entries { display: grid; grid-template-columns: repeat(10, minmax(0, 1fr)); gap: 0.4rem }

.entry {
  position: relative;
  display: grid;
  justify-items: center;
  gap: 0;
  width: auto;
  padding: 0.2rem 0.25rem 0.15rem;
  border-radius: 4px;
  background: #e9dfc5;
  color: var(--ink);
  font-size: 0.92rem;
  cursor: default;
  opacity: 1;
  transition: translate 150ms, background-color 300ms, box-shadow 150ms;
}

/* The radio button covers its whole card, unseen. */
.entry input { position: absolute; z-index: 1; inset: 0; width: 100%; height: 100%; margin: 0; border-radius: 0; opacity: 0; cursor: inherit }

.entry :global(.gift-picture) { width: 100%; height: clamp(4.4rem, 9.4dvh, 6.5rem) }
.caption { line-height: 1.3 }
.emblems { position: absolute; top: 0.25rem; left: 0.25rem; display: grid; gap: 0.15rem }

.open .entry:not(.gone) { background: var(--paper); box-shadow: 0 0 0 1.5px var(--gold); cursor: pointer }
.open .entry:not(.gone):hover { background: white }
.open .entry:not(.gone):has(:checked) { background: white; box-shadow: 0 0 0 4px var(--gold), 0 0 20px var(--gold) }
.entry:has(:focus-visible) { outline: 2px solid white; outline-offset: 4px }

.gone { background: #ffffff0f; color: #b4c2bb }
.gone :global(.gift-picture) { opacity: 0.16 }
.gone .emblems { inset: 0 0 1rem; place-content: center }
.heirloom { box-shadow: inset 0 0 0 1px #eab94e77; color: var(--gold) }

header p { margin: 0; color: var(--paper-shade); font-size: 0.92rem }
header .count { padding-inline: 0.4rem }
header label { width: auto; margin-left: auto; color: var(--paper); font-size: 0.92rem }

.counts { position: absolute; top: 0.25rem; right: 0.25rem; display: grid; gap: 0.15rem }
.count { min-width: 1.55rem; padding-inline: 0.1rem; border-radius: 3px; background: color-mix(in srgb, var(--house) 14%, white); color: var(--house); font-size: 0.82rem; font-variant-numeric: lining-nums; line-height: 1.25rem; text-align: center }
.scarce { background: var(--house); color: white }
.nowhere { box-shadow: 0 0 0 2px var(--gold); animation: alarm 700ms infinite alternate }
@keyframes alarm { to { scale: 1.2 } }

/* A picture stays between the emblems and the counts. */
@media (width >= 76rem) {
  .entry :global(.gift-picture) { padding-inline: 1.7rem }
}

@media (width < 76rem) {
  .entry { padding-top: 1.1rem; font-size: 0.85rem }
  .emblems { grid-auto-flow: column }
}
