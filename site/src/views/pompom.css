.pompom { --petal: #fff; --edge: #7f9bb0; --heart: #e3f1f7 }
.kind-4 { --petal: #ffb5dc; --edge: #b8457f; --heart: #ffe0f0 }
.kind-5 { --petal: #ffd75e; --edge: #b07708; --heart: #fff0b8 }

path { fill: none; stroke-linecap: round }
.edge { stroke: var(--edge); stroke-width: 6.4 }
.outer { stroke: var(--petal); stroke-width: 4.4 }
.inner { stroke: var(--heart); stroke-width: 4.4 }
circle { fill: var(--heart) }
text { fill: var(--ink); font-size: 16px; font-weight: 800; text-anchor: middle }

.bloom { transition: transform 0.6s }
.sway { animation: sway 2.2s ease-in-out infinite alternate }
.kind-4 .sway { animation-duration: 2.6s }
.kind-5 .sway { animation-duration: 3.1s }

@keyframes sway { to { transform: rotate(16deg) scale(1.05) } }

@media (max-width: 520px) {
  text { scale: 1.3 }
}
