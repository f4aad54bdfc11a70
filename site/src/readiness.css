.readiness { --gap: .6rem }
.readiness ul { display: grid; grid-template-columns: minmax(0, auto) minmax(3rem, 1fr) auto; gap: .4rem 1rem; margin: 0; padding: 0 }
.readiness li { display: grid; grid-column: 1 / -1; grid-template-columns: subgrid; align-items: center; margin: 0 }
.readiness progress { width: 100% }
.readiness .number { color: var(--muted-foreground); text-align: end }
