.course h3 { margin: 0 }
.course > :global(svg) { flex: none; color: var(--primary-text) }

.results { display: grid; grid-template-columns: repeat(auto-fill, minmax(min(100%, 20rem), 1fr)); gap: 1rem }
