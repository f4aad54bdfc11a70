header { flex-wrap: nowrap; align-items: start }
header > button { flex: none }

.course-dogs { display: grid; grid-template-columns: repeat(auto-fill, minmax(min(100%, 21rem), 1fr)); gap: 1rem; align-items: start }
.course-dog header { justify-content: space-between }
.course-dog > :global(*) { margin-block: 0 }
.course-dog h3 { font-size: 1.5rem }

.outcomes { display: flex; justify-content: space-between; gap: .75rem; margin: 0 }
.outcomes > div { display: grid; align-content: space-between }
.outcomes dt { color: var(--muted-foreground); font-size: .8rem; font-weight: normal }
.outcomes dd { margin: 0; font-size: 1.25rem; font-weight: 600 }

.by-session li { flex-wrap: wrap }
.by-session li > div { flex: 1 1 10rem }

@media (max-width: 40rem) { .stats { grid-template-columns: repeat(3, 1fr) } }
