.damp { fill: #e9d1a2 }
.bed { fill: #dfc28e }
.tidemark { fill: #a07c4214; stroke: #fff6df66; stroke-width: 2 }

.water { transition: transform 1.6s ease-in-out }
.foam { fill: #ffffffb0; animation: lap 4s ease-in-out infinite alternate }
.shallows { fill: #93dccf }
.depth { fill: #0e93a8; opacity: 0.17 }

.ripple {
  fill: none;
  stroke: #fff;
  stroke-width: 3;
  stroke-linecap: round;
  stroke-dasharray: 46 70 12 110;
  opacity: 0;
  animation: ripple 9s linear infinite;
}

.cell {
  fill: #fff6df38;
  stroke: #8a6a3540;
  stroke-width: 1.5;
  stroke-linejoin: round;
  transition: fill 1.6s, stroke 1.6s;
}

.cell.wet { fill: #ffffff12; stroke: #ffffff59 }
.cell.ebbing { fill: #f2dfb88c; stroke: #8a6a3599; stroke-dasharray: 5 6 }

@keyframes lap { to { transform: scale(1.016) rotate(1deg) } }

@keyframes ripple {
  from { transform: scale(0.85) }
  50% { opacity: 0.3 }
  to { transform: scale(1.12) }
}
