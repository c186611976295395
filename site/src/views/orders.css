.turn {
  margin: 0;
  padding: 0.6rem 1rem;
  border-radius: var(--radius);
  background: color-mix(in srgb, var(--side) 86%, black);
  color: #fff;
  font: 700 1.25rem var(--font-heading);
  text-align: center;
  transition: background 0.3s;
}

.orders { display: grid; grid-template-columns: repeat(3, 1fr); gap: 0.4rem }
.orders button { min-height: 2.4rem; padding-inline: 0.4rem }
.orders .hinted { box-shadow: 0 0 0 2px var(--gold) }
.orders .risky { border: 1px dashed #ff8f9c; color: #ffb9bd }

.caption strong { color: #a5122d }

/* Its height is fixed, so that no control moves between two taps. A long preview spills upward. */
.caption {
  position: relative;
  display: flex;
  flex-direction: column;
  justify-content: flex-end;
  height: 2.8rem;
  margin: 0;
  padding-inline: 1rem;
  line-height: 1.25;
  text-align: center;
  pointer-events: none;
}

.caption > * { margin-block: auto }

/* The longest warning takes more lines on a narrow stage. */
@media (max-width: 900px) { .caption { height: 3.4rem } }
@media (max-width: 520px) { .caption { height: 5rem } }
