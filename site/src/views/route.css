.route { stroke-linecap: round; stroke-linejoin: round }
.trail { fill: none; stroke: #fffbe9b3; stroke-width: 15 }
.tracks { fill: none; stroke: var(--side); stroke-width: 7; stroke-dasharray: 0 14; animation: march 0.7s linear 6 }
.stance { opacity: 0.65 }
.goal { fill: #ffe9a3 }

.alarm circle { fill: var(--alarm); stroke: #fff; stroke-width: 2.5 }
.alarm text { fill: #fff; font-size: 17px; font-weight: 800; text-anchor: middle }

@keyframes march { to { stroke-dashoffset: -14 } }
