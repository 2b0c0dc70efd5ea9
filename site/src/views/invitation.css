.invitation { width: 40rem; max-width: calc(100vw - 1.5rem) }
form { max-width: none; gap: 0.8rem }
.options { display: grid; grid-template-columns: repeat(3, minmax(0, 1fr)); gap: 0.6rem }

label { position: relative; display: flex; flex-direction: column; align-items: center; gap: 0.2rem; width: auto; padding: 0.6rem 0.4rem; border-radius: 4px; box-shadow: 0 0 0 1px var(--paper-shade); line-height: 1.2; text-align: center }
label:has(:checked) { background: white; box-shadow: 0 0 0 3px var(--gold) }
label:has(:focus-visible) { outline: 2px solid var(--ink); outline-offset: 3px }
input { position: absolute; z-index: 1; inset: 0; width: 100%; height: 100%; margin: 0; border-radius: 0; opacity: 0; cursor: pointer }

.question { align-self: center; font-style: italic; font-weight: normal; text-align: center }
.plan { width: 100%; max-width: 9.5rem }
.honor { position: absolute; top: -0.4rem; right: -0.3rem; padding: 0.1rem 0.5rem; border-radius: 1rem; background: var(--gold); color: var(--ink); font-weight: bold }
footer { align-items: center; justify-content: end }
footer small { margin-right: auto }
