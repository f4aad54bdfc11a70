.session, .course {
  display: flex;
  align-items: center;
  gap: 1rem;
  padding: 1rem;
  color: inherit;
  text-decoration: none;
}

.session:hover, .course:hover { border-color: var(--primary) }
.session > div { display: grid; justify-items: start; gap: .25rem; min-width: 0 }
.session > div > * { margin: 0 }
.session h3, .course h3 { font-size: 1.2rem }
.course h3 { margin: 0 }
.course > :global(svg) { flex: none; color: var(--primary-text) }

.date {
  display: grid;
  justify-items: center;
  flex: none;
  width: 3.6rem;
  padding-block: .35rem;
  border-radius: var(--radius);
  background: var(--selected);
  line-height: 1.15;
}

.date b { font-size: 1.4rem; color: var(--primary-text) }
.date small { font-size: .7rem; text-transform: uppercase }

.results { display: grid; grid-template-columns: repeat(auto-fill, minmax(min(100%, 20rem), 1fr)); gap: 1rem }
