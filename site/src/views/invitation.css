.invitation { width: 40rem; max-width: calc(100vw - 1.5rem) }

/* Enter begins a match from any control, so only the choices scroll, and the footer's warning stays in view. */
.invitation[open] { display: flex; flex-direction: column }
form { grid-template-rows: minmax(0, 1fr) auto; gap: 0; max-width: none; min-height: 0 }
.choices { display: grid; gap: 0.8rem; margin: -1rem -1rem 0; padding: 1rem 1rem 0.8rem; overflow-y: auto; scroll-padding-block: 0.5rem }

.options { display: grid; grid-auto-flow: column; grid-auto-columns: minmax(0, 1fr); gap: 0.6rem }

label { position: relative; display: flex; flex-direction: column; align-items: center; gap: 0.2rem; width: auto; padding: 0.6rem 0.4rem; border-radius: 4px; box-shadow: 0 0 0 1px var(--paper-shade); line-height: 1.2; text-align: center }
label:has(:checked) { background: white; box-shadow: 0 0 0 3px var(--gold) }
label:has(:focus-visible) { outline: 2px solid var(--ink); outline-offset: 3px }
label input { position: absolute; z-index: 1; inset: 0; width: 100%; height: 100%; margin: 0; border-radius: 0; opacity: 0; cursor: pointer }

.numbering { display: flex; align-items: center; gap: 0.4rem }
.numbering input { flex: 1; width: 0; min-width: 0; font-variant-numeric: lining-nums }
.mistake { margin: 0; color: var(--bad); text-align: right }

.plan { width: 100%; max-width: 9.5rem }
.honor { position: absolute; top: -0.4rem; right: -0.3rem; padding: 0.1rem 0.5rem; border-radius: 1rem; background: var(--gold); color: var(--ink); font-weight: bold }
footer { align-items: center; justify-content: end }
footer small { margin-right: auto }

@media (width < 36rem) {
  .options:has(.numbering) { grid-auto-flow: row; grid-template-columns: 1fr 1fr }
  .numbering { grid-column: 1 / -1 }
}

@media (width < 30rem) {
  footer small { flex-basis: 100% }
}
