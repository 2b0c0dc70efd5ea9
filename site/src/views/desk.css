.desk { display: flex; flex-direction: column; gap: 0.5rem; padding: 1rem 1.1rem; outline: none; text-align: center }

h2 { margin: 0; font-size: 1.25rem; line-height: 1.15 }
q { color: var(--faded-ink); font-style: italic; line-height: 1.2; text-wrap: balance }

.present { display: flex; flex: 1; flex-direction: column; align-items: center; gap: 0.45rem; min-height: 0 }
.present :global(.gift-picture) { flex: 1 1 0; width: 100%; min-height: 0; animation: unwrap 450ms ease-out }
@keyframes unwrap { from { transform: scale(0.5) rotate(-14deg); opacity: 0 } }

.desk :global([role=status]) { display: grid; place-content: center; min-height: 3.1rem; margin: 0; padding: 0.2rem 0.5rem; border-radius: 4px; background: #f1e6ca; line-height: 1.2 }
.desk :global([role=status].refused) { background: #fbe0d6; color: var(--bad) }
.desk :global([role=status].accepted) { background: #dfeccd; color: var(--good) }
.desk :global([role=status].risky) { background: #fbe3a6; color: #744700 }

footer { display: grid; grid-auto-flow: column; grid-auto-columns: 1fr; gap: 0.5rem }
