fieldset { display: grid; gap: 0.5rem; margin: 0; padding: 0; border: 0 }
.rivals, .kinds { grid-template-columns: 1fr 1fr }
.pools { grid-template-columns: repeat(4, 1fr) }

label { width: auto; padding: 0.6rem; border-radius: var(--radius); background: #ffffff0d; cursor: pointer }
label:has(:checked) { box-shadow: inset 0 0 0 2px var(--gold) }
label:has(:focus-visible) { outline: 2px solid #fff }
small { display: block; color: var(--mist) }

.pools label { display: block; padding: 0.4rem; text-align: center }
svg { width: 100% }

.replaces { margin: 0; padding: 0.45rem 0.7rem; border-radius: var(--radius); background: #c81e3c47; font-weight: 600 }
