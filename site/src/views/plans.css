section { outline: none }
h2 span { font-weight: 400; letter-spacing: 0; text-transform: none }
p { margin: 0; color: var(--mist) }
ul { display: grid; gap: 0.35rem; margin: 0; padding: 0; list-style: none }

li { display: flex; margin: 0; border-radius: var(--radius); background: #ffffff0d }
li:has([aria-pressed="true"]) { box-shadow: inset 0 0 0 1.5px var(--gold) }
.threats li { background: #c81e3c47 }

.raid { display: block; flex: 1; padding: 0.45rem 0.7rem; border-radius: inherit; text-align: start; white-space: normal }
.raid b { font-weight: 600 }
.raid small { display: block; color: var(--mist); line-height: 1.35 }
.sun { padding: 0.45rem 0.7rem; font-weight: 600 }

.follow {
  display: grid;
  flex: 0 0 4rem;
  place-content: center;
  justify-items: center;
  gap: 0.15rem;
  margin: 0.3rem;
  border-radius: 7px;
  background: #ffffff17;
  font-size: 0.75rem;
}

li .follow.now, li .follow.now:hover { background: var(--gold); color: var(--ink); font-weight: 700 }
