main { display: grid; grid-template-columns: minmax(0, 1fr); min-height: 100dvh }

.stage { position: relative; overflow: clip; background: var(--sand); color: var(--ink) }
header { position: relative; z-index: 1; display: flex; justify-content: space-between; padding: 0.8rem 1rem 0.3rem }
h1 { margin: 0; color: #c93d1c; font: 800 1.7rem/1 var(--font-heading); letter-spacing: -0.02em }
h1 span { display: block; margin-top: 0.2em; color: var(--ink); font-size: 0.58em; font-style: italic }

aside { display: flex; flex-direction: column; gap: 0.9rem; padding: 1rem; background: var(--deep) }

/* The browser would scroll by itself to follow the caption or a row, and so move a plan's button. */
main, aside { overflow-anchor: none }

footer { display: flex; flex-wrap: wrap; justify-content: space-between; padding-top: 0.6rem; border-top: 1px solid #ffffff1f }
footer button { padding-inline: 0.5rem }

/* A phone needs all of its width for the cells, so the sand around them is cropped. */
@media (max-width: 520px) {
  .arena { margin-inline: -4% }
  .stage { padding-bottom: 0.4rem }
}

@media (min-width: 800px) {
  main { --panel: clamp(19rem, 29vw, 25rem); grid-template: 100dvh / minmax(0, 1fr) var(--panel) }
  .stage { display: flex; flex-direction: column }
  .arena { flex: 1; min-height: 0 }
  aside { overflow-y: auto; padding: 1.2rem 0 1.2rem 1.2rem }

  /* A scroll bar fits in the margin that this leaves, so it doesn't move the plans' buttons. */
  aside > :global(*) { width: calc(var(--panel) - 2.4rem) }
}

/* On a wide stage, the heading fits in the corners that the pool leaves free. */
@media (min-width: 1240px) {
  header { position: absolute; inset: 0 0 auto; padding: 1.4rem 1.6rem; pointer-events: none }
  h1 { font-size: clamp(1.7rem, 3vw, 3rem) }
  .arena { margin-top: 0.8rem }
}
