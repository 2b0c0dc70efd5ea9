.post { display: grid; grid-template-columns: repeat(auto-fit, minmax(min(22rem, 100%), 1fr)); gap: 1.25rem; margin-top: 0.3rem }

.letter {
  position: relative;
  display: flex;
  flex-direction: column;
  gap: 0.35rem;
  padding: 1.6rem 1.6rem 0.7rem;
  border-radius: 2px;
  background: #fdfcf7;
  box-shadow: inset 0 0 34px #a8d3ec, 0 6px 20px #0008;
  color: #22304a;
  font-style: italic;
  line-height: 1.3;
  animation: deliver 700ms ease-out backwards;
}

.rival { animation-delay: 250ms }
@keyframes deliver { from { translate: 0 2rem; opacity: 0 } }

h2 { margin: 0; color: var(--house); font-size: 1.3rem; font-weight: normal }
p { max-width: none; margin: 0 }
footer { display: flex; flex-wrap: wrap; align-items: center; justify-content: end; gap: 0 0.7rem; margin-top: auto }
b { color: var(--house); font-size: 1.4rem; font-weight: normal }

.seal { display: grid; place-items: center; width: 2.5rem; height: 2.5rem; border-radius: 48% 52% 45% 55%; background: var(--house); box-shadow: inset 0 0 0 4px #0003, 0 1px 3px #0008; color: #fffc; rotate: -12deg }
.icicles { position: absolute; inset: 0 0 auto; width: 100%; height: 1.6rem; fill: #e6f6ff; stroke: #8cc0e0; stroke-width: 0.7 }
