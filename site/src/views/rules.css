.rules { width: 42rem }
header { display: flex; align-items: center; justify-content: space-between }
h3 { color: var(--gold); font-size: 1.15rem }

.lead { display: flex; flex-wrap: wrap; align-items: center; justify-content: center; gap: 1.2rem }
.lead div { display: grid; flex: 1 1 15rem; font-size: 1.05rem }
svg { width: 13rem }
text { fill: var(--ink); font-size: 19px; font-weight: 700; text-anchor: middle }
.arc-left { fill: #ffb5dc }
.arc-right { fill: var(--gold) }
.arc-back { fill: var(--mist) }

.moves { display: grid; grid-template-columns: auto 1fr; gap: 0.3rem 1rem }
.moves dt { margin: 0; color: inherit; font: inherit; font-weight: 700 }
.moves dd { margin: 0 }
