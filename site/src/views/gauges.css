.tide { text-align: end }
.chart { display: flex; align-items: end; justify-content: end; gap: 0.5rem }
.chart strong { font: 700 1.25rem/1 var(--font-heading); white-space: nowrap }
.chart svg { width: clamp(4.5rem, 8vw, 7.5rem) }
.tide small { color: inherit }
rect { fill: #6cc6c3; transition: fill 0.6s }
rect.past { fill: #d8bd8a }
rect.now { fill: var(--ink) }

/* Two lines are set close, so that the pool doesn't move when the second goes. */
.tide small:not(:only-of-type) { display: block; position: relative; top: 0.2rem; line-height: 0.8rem }

.tug { display: flex; gap: 3px; overflow: hidden; border-radius: 99px }
.tug b { font-size: 1.1rem }
.tug .side-indigo { flex-direction: row-reverse }

.tug p {
  display: flex;
  flex-basis: 0;
  align-items: baseline;
  gap: 0.5rem;
  margin: 0;
  padding: 0.15rem 0.8rem;
  background: color-mix(in srgb, var(--side) 86%, black);
  color: #fff;
  transition: flex-grow 0.8s;
}

.commentary { display: flex; flex: 1 1 9rem; flex-direction: column; min-height: 6rem }
.commentary p { margin: 0; color: var(--mist) }
ol { flex: 1 1 0; overflow-y: auto; margin: 0; padding: 0; list-style: none; scrollbar-width: thin }
li { margin: 0 0 0.3rem; padding-inline: 0.6rem; border-inline-start: 3px solid color-mix(in srgb, var(--side) 75%, white) }
li:nth-child(n + 3) { color: var(--mist) }
