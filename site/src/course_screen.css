header { flex-wrap: nowrap; align-items: start }
header > button { flex: none }

.course-dogs { display: grid; grid-template-columns: repeat(auto-fill, minmax(min(100%, 21rem), 1fr)); gap: 1rem; align-items: start }
.course-dog > :global(*) { margin-block: 0 }

.outcomes { display: flex; justify-content: space-between; gap: .75rem; margin: 0 }
.outcomes > :global(div) { display: grid; align-content: space-between }
.outcomes :global(dt) { color: var(--muted-foreground); font-size: .8rem; font-weight: normal }
.outcomes :global(dd) { margin: 0; font-size: 1.25rem; font-weight: 600 }

.by-session li { flex-wrap: wrap }
.by-session li > div { flex: 1 1 10rem }
