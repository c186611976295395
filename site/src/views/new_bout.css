/* It's wide and set close, so that Start is in view on a phone or a small laptop. */
.new-bout { width: 36rem; padding: 1rem }
form { gap: 0.75rem }
legend { padding-bottom: 0.25rem }

fieldset { display: grid; gap: 0.5rem; margin: 0; padding: 0; border: 0 }
.rivals, .sides, .kinds { grid-template-columns: 1fr 1fr }
.pools { grid-template-columns: repeat(4, 1fr) }

label { width: auto; padding: 0.4rem 0.5rem; border-radius: var(--radius); background: #ffffff0d; cursor: pointer }
label:has(:checked) { box-shadow: inset 0 0 0 2px var(--gold) }
label:has(:focus-visible) { outline: 2px solid #fff }
small { display: block; color: var(--mist) }

.pools label { display: block; padding: 0.4rem; text-align: center }
svg { width: 100%; max-height: 4.5rem }

.replaces { margin: 0; padding: 0.45rem 0.7rem; border-radius: var(--radius); background: #c81e3c47; font-weight: 600 }
