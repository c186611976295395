.target { cursor: pointer; outline: none; stroke-linejoin: round; stroke-linecap: round }
.reach { fill: transparent; cursor: pointer }
.mark { fill: #fffbe9; stroke: var(--ink); stroke-width: 2 }
.chevrons { fill: none; stroke: var(--ink); stroke-width: 3 }
.prize { fill: var(--gold) }
.risky .mark { fill: #ffb9bd; stroke: var(--alarm); stroke-dasharray: 4 4 }
.hinted { filter: drop-shadow(0 0 5px var(--gold)) }
.glowing .reach { fill: var(--gold); opacity: 0.6; animation: glow 0.6s infinite alternate }
text { fill: var(--ink); font-size: 15px; font-weight: 800; text-anchor: middle }

/* It crosses other crabs, so the reach below them takes its presses. */
.lasso {
  pointer-events: none;
  fill: none;
  stroke: var(--gold);
  stroke-width: 5;
  stroke-dasharray: 14 11.13;
  animation: circle 9s linear infinite;
}

.target:is(.previewed, :focus-visible) .mark { stroke-width: 5 }
.target:is(.previewed, :focus-visible) .prize { stroke-width: 3.5 }

@keyframes circle { to { transform: rotate(1turn) } }
@keyframes glow { from { opacity: 0.25 } to { opacity: 0.85 } }
