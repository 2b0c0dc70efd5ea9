header { display: flex; align-items: center; gap: 0.7rem; height: 4.25rem; margin-bottom: 0.3rem }
.rival header { flex-direction: row-reverse; text-align: right }

h2 { margin: 0; font-size: 1.25rem; color: var(--paper) }
small { color: var(--paper-shade); font-size: 1rem; font-weight: normal }
p { margin: 0; color: var(--paper-shade); font-size: 0.95rem }
