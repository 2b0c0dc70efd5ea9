.sharing { width: 34rem; max-width: calc(100vw - 1.5rem) }
p { margin: 0.7rem 0; color: var(--ink) }
#link { padding: 0.5rem 0.7rem; border-radius: 4px; background: white; font-variant-numeric: lining-nums; overflow-wrap: anywhere; -webkit-user-select: all; user-select: all }
footer { display: flex; flex-wrap: wrap; justify-content: end; gap: 0.5rem }
