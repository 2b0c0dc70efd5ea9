hgroup { gap: 0 }
h2 { margin: 0; color: var(--hers); font-size: 2rem; font-style: italic; line-height: 1.1 }
p { margin: 0 }
hgroup p { color: var(--ink); font-size: 1.05rem; font-weight: bold }

.last-straw { flex: 1 1 0; min-height: 0 }
.last-straw :global(svg) { display: block; width: 100%; height: 100% }

.findings { display: grid; gap: 2px; min-height: 0; overflow-y: auto }
.findings p { color: var(--faded-ink) }

.reason { position: relative; isolation: isolate; display: flex; justify-content: start; gap: 0.5rem; min-height: 0; padding: 0.15rem 0.3rem; border-radius: 3px; font-size: 0.95rem; line-height: 1.25; text-align: left }
.reason:hover { background: #f1e6ca }
.reason[aria-pressed=true] { background: #fbe0d6; color: var(--bad) }
.reason b { flex: 0 0 1.7rem; font-variant-numeric: lining-nums; text-align: right }
.share { position: absolute; z-index: -1; inset: 0 auto 0 0; border-radius: inherit; background: #c9a44f44 }

.stepper { display: grid; grid-template-columns: auto minmax(0, 1fr) 4.6rem; align-items: center; gap: 0.5rem }

@media (forced-colors: active) {
  .reason[aria-pressed=true] { background: Highlight; color: HighlightText }
}
