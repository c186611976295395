header { display: flex; align-items: baseline; justify-content: space-between }
h3 { margin: 0; color: var(--gold); font-size: 1.6rem }
p { margin: 0.3rem 0 0; font-size: 1rem }
