.walls { fill: var(--house, var(--yours)); stroke: var(--gold); stroke-width: 1.5 }
.skirting { stroke: var(--gold); stroke-width: 3 }
.sunlit { fill: #fae58e }
.warm { fill: #f7b98f }
.domed { fill: #bddfec }

.flame { transform-origin: 0 12px; animation: flicker 1.4s steps(4) infinite alternate }
@keyframes flicker { to { transform: scale(0.94, 0.84) skewX(5deg) } }
