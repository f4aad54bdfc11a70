.reading { padding: .7rem .9rem; border-radius: var(--radius); background: var(--secondary); font-weight: 600 }
