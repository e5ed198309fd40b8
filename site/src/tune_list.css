ul { display: grid; gap: 6px; margin: 0; padding: 0 }
li { display: flex; align-items: center; gap: 4px; margin: 0 }
li div { display: grid; flex: 1; line-height: 1.25 }
b { font-weight: 600 }
small { color: var(--muted-foreground); font-size: 0.75rem }
.current b { color: var(--gold) }
