div { display: flex; flex: none; flex-direction: column; gap: inherit }
