h3 { font-size: 1.25rem }
.plain { padding: 0 }

/* These are pressed with one thumb, so they're large. */
.all-clear, .confirm-call { min-height: 3.25rem; height: auto; font-size: 1.05rem; white-space: normal }
.all-clear[aria-pressed=true] { outline: 3px solid var(--foreground); outline-offset: 2px }

.locked { display: flex; align-items: center; gap: .9rem; padding: 1.1rem; border-radius: var(--radius); background: var(--selected) }
.locked span { display: grid }
.locked b { font-size: 1.2rem }
.earlier li { flex-wrap: wrap }
