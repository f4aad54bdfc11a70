.turn { --gap: .75rem; max-width: 39rem }
h3 { font-size: 1.3rem }
.plain { padding: 0 }

/* These are pressed with one thumb, so they're large. */
.all-clear, .confirm-call { width: 100%; min-height: 3.25rem; height: auto; padding-block: .6rem; font-size: 1.05rem; white-space: normal }
.all-clear[aria-pressed=true] { background: var(--selected); outline: 3px solid var(--foreground); outline-offset: 1px }

.locked { display: flex; align-items: center; gap: .9rem; padding: 1.1rem; border-radius: var(--radius); background: var(--selected) }
.locked span { display: grid }
.locked b { font-size: 1.2rem }

.earlier { display: grid; grid-template-columns: repeat(auto-fill, minmax(9rem, 1fr)); gap: .5rem; margin: 0; padding: 0 }
.earlier li { display: grid; align-content: start; justify-items: start; gap: .2rem; margin: 0; padding: .6rem .75rem; border: 1px solid var(--border); border-radius: var(--radius) }
.earlier .badge { height: auto; white-space: normal }
