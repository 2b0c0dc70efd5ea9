@import "stet/look";
@import "./src/layouts.css";

@palette { color: #9c2338; gray: warm }

/* Each view's own styles are beside it, in src/, and layouts.css arranges the views in the window. */
:root {
  color-scheme: light;
  scroll-behavior: smooth;
  --font-sans: "Iowan Old Style", "Palatino Linotype", Palatino, Georgia, "Liberation Serif", serif;
  --font-heading: var(--font-sans);
  --font-size: 1rem;
  --radius: 6px;

  --night: #13292b;
  --paper: #fbf3df;
  --paper-shade: #e6d7b4;
  --ink: #35211a;
  --faded-ink: #6f5a48;
  --gold: #eab94e;
  --yours: #27559c;
  --hers: #9c2338;
  --good: #1c6e46;
  --bad: #c01f2c;
}

/* Whatever belongs to a queen is in her house's color. */
.you { --house: var(--yours) }
.rival { --house: var(--hers) }

body {
  --lattice: #ffffff06 0 1px, transparent 1px 28px;
  background:
    repeating-linear-gradient(60deg, var(--lattice)),
    repeating-linear-gradient(-60deg, var(--lattice)),
    radial-gradient(ellipse at 50% 25%, #24504d, var(--night) 75%) var(--night);
  min-height: 100dvh;
}

/* Stationery, with a gilt line just inside its edge. */
.paper, dialog {
  background: var(--paper);
  color: var(--ink);
  border-radius: 4px;
  box-shadow: inset 0 0 0 5px var(--paper), inset 0 0 0 6px #c9a44f, 0 6px 20px #0007;
}

:is(.paper, dialog) button:not(.primary, .plain) { background: #ecdfbf }
:is(.paper, dialog) button:not(.primary, .plain):hover { background: #e2d1a8 }

dialog h2 { margin: 0; color: var(--hers); font-size: 1.6rem; font-style: italic; font-weight: normal }

/* At the bottom, a toast would cover the catalog, or the desk's buttons on a phone. */
.toasts { --toasts-inset: 3rem 1rem auto auto }
.toast { background: var(--paper); color: var(--ink) }

/* Forced colors take away the shadow and the background that mark a chosen card. The outline is for the focus. */
@media (forced-colors: active) {
  label:has([type=radio]) { margin: -3px; border: 3px solid Canvas }
  label:has([type=radio]:checked) { border-color: Highlight }
}

@media (prefers-reduced-motion: reduce) {
  :root { scroll-behavior: auto }
  *, ::before, ::after { animation: none !important; transition: none !important }
}
