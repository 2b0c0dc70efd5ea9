.floor {
  display: block;
  width: 100%;
  border-radius: 6px;
  box-shadow: 0 8px 24px #0008;
  user-select: none;
}

.landing { animation: land 450ms cubic-bezier(0.3, 1.4, 0.6, 1) }
@keyframes land { from { transform: scale(1.3); opacity: 0.2 } }

.floor:focus:not(:focus-visible) { outline: none }
.floor:focus-visible { outline: 2px solid var(--paper); outline-offset: 4px }
.active { box-shadow: 0 0 0 2px var(--gold), 0 0 30px #eab94e55; cursor: pointer; touch-action: none }

/* A tooltip would be in the way of the present that's being moved. */
.active .display { pointer-events: none }

.objecting :global(.rug-edge) { stroke: #f08a00; stroke-width: 17 }

.held { --verdict: #17a058; filter: drop-shadow(0 0 4px #0009); pointer-events: none }
.held :global(.rug-edge) { stroke: var(--verdict); stroke-width: 15 }
.refused { --verdict: #e0202f; opacity: 0.78 }
.waiting { --verdict: var(--gold); opacity: 1 }
.waiting > g { animation: fidget 900ms ease-in-out infinite alternate }
@keyframes fidget { to { transform: translateY(-5px) } }
