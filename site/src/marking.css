form { overflow-wrap: anywhere }
.marking li { flex-wrap: wrap }
.marking li > div { flex: 1 1 6rem }

/* These are pressed with one thumb, so they're large. */
.choices { display: flex; gap: .5rem }
.choices button { min-height: 2.75rem }
.choices [aria-pressed=true] { background: var(--selected); outline: 3px solid var(--foreground); outline-offset: -1px }
