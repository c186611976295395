.target { cursor: pointer; outline: none; stroke-linejoin: round; stroke-linecap: round }
.reach { fill: transparent }
.mark { fill: #fffbe9; stroke: var(--ink); stroke-width: 2 }
.chevrons { fill: none; stroke: var(--ink); stroke-width: 3 }
.prize { fill: var(--gold) }
.risky .mark { fill: #ffb9bd; stroke: var(--alarm); stroke-dasharray: 4 4 }
text { fill: var(--ink); font-size: 15px; font-weight: 800; text-anchor: middle }

.lasso {
  fill: #ffd75e26;
  stroke: var(--gold);
  stroke-width: 5;
  stroke-dasharray: 14 11.13;
  animation: circle 9s linear infinite;
}

.target:is(:hover, :focus-visible) .mark { stroke-width: 5 }

@keyframes circle { to { transform: rotate(1turn) } }
