svg {
  display: block;
  width: 100%;
  height: 100%;
  overflow: visible;
  outline: none;
  user-select: none;
  touch-action: manipulation;
  -webkit-tap-highlight-color: transparent;
}

/* The beach spills out of the picture, and mustn't cover the controls around it. */
svg :global([aria-hidden]) { pointer-events: none }

.spot { fill: transparent; outline: none }
.spot[aria-disabled="false"] { fill: #ffffff38; cursor: pointer }
.spot[aria-disabled="false"].hovered { fill: #ffffff8c }
.spot[aria-disabled][aria-pressed="true"] { fill: #fffbe9e6 }
.spot:focus-visible { stroke: var(--ink); stroke-width: 9 }
.figure { pointer-events: auto }
.active { cursor: pointer }
.faded { opacity: 0.3 }
.preview { opacity: 0.85 }
