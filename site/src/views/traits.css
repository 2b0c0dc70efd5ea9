.traits { display: grid; gap: 0.2rem 0.7rem; margin: 0; padding: 0; list-style: none; font-size: 0.95rem; line-height: 1.1; text-align: left }
li { display: flex; align-items: center; gap: 0.4rem; margin: 0 }

/* An emblem has the color of the squares that it's about, and a habit's is a dark form of the demand that it offends. */
.emblem { display: inline-grid; flex: none; place-items: center; width: 1.25rem; height: 1.25rem; border-radius: 50%; background: var(--paper-shade); color: var(--ink) }
.emblem :global(svg) { width: 0.82rem; height: 0.82rem }
.wall { background: #d3c7b8 }
.headroom { background: #a9d6e8 }
.window { background: #f8dd6c }
.warmth { background: #f7b183 }
.cool { background: #d3eeea }
.quiet { background: #dccbf0 }
.safety { background: #cde3ac }
.noisy { background: #64409a; color: white }
.hungry { background: #48701f; color: white }
