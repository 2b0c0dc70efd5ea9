.guide { width: 60rem; max-width: calc(100vw - 1.5rem); line-height: 1.3 }
h2 { outline: none }
p { max-width: none; margin: 0.6rem 0; color: var(--ink) }

dl { display: grid; grid-template-columns: auto 1fr; align-items: start; gap: 0.4rem 1rem; margin: 0; padding-block: 0.7rem; border-block: 1px solid var(--paper-shade) }
dt { display: flex; align-items: center; gap: 0.4rem; color: var(--ink); font-weight: bold; white-space: nowrap }
dt, dd { margin: 0 }
dd { display: flow-root }
dd small { float: right; clear: right; margin-left: 1rem; color: var(--faded-ink); line-height: 1.45 }

.advice { display: flex; flex-wrap: wrap; align-items: center; gap: 0 2rem; margin-block: 0.3rem }
.advice div { flex: 1 1 18rem }
footer { display: flex; flex-wrap: wrap; align-items: center; gap: 0.6rem 2rem; margin: 0 }
footer p { flex: 1 1 18rem; margin: 0 }
button { display: flex; margin: 0 0 0 auto }
