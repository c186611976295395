.splash { fill: none; stroke: #fff; stroke-width: 6; opacity: 0; animation: splash 0.9s 0.2s ease-out }

.callout {
  stroke: var(--ink);
  stroke-width: 7;
  stroke-linejoin: round;
  paint-order: stroke;
  font-size: 30px;
  font-weight: 900;
  text-anchor: middle;
  opacity: 0;
  animation: float 1.6s ease-out;
}

.tone-theft { fill: var(--gold); font-style: italic }
.tone-growth { fill: #b6ffb0 }
.tone-loss { fill: #ffb9bd }

@keyframes splash { from { opacity: 0.9; transform: scale(0.5) } }

@keyframes float {
  from { transform: scale(0.4) }
  15%, 75% { opacity: 1 }
  to { transform: translateY(-55px) }
}
