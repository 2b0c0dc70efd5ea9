.cameo { flex: none; width: 4.25rem; height: 4.25rem; border: 2px solid var(--gold); border-radius: 50%; background: color-mix(in srgb, var(--house, var(--hers)) 28%, var(--paper)) }
