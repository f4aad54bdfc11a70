.card.search { --gap: 1.1rem; border-top: 4px solid var(--primary) }
.search h2 { font-size: 1.75rem }
.notice { padding: 1.1rem; border-radius: var(--radius); background: var(--secondary); font-size: 1.05rem }

.turns { --gap: .5rem }
.turns ul { display: grid; grid-template-columns: repeat(auto-fill, minmax(8rem, 1fr)); gap: .5rem; margin: 0; padding: 0 }
.turns li { display: grid; margin: 0; padding: .5rem .75rem; border: 1px solid var(--border); border-radius: var(--radius) }
.turns .called { border-color: transparent; background: var(--selected) }
.turns .called small { color: var(--primary-text) }
.turns .sitting_out { border-style: dashed; color: var(--muted-foreground) }

.closing { padding-top: 1.1rem; border-top: 1px solid var(--border) }
