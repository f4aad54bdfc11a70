.session {
  display: flex;
  flex-wrap: wrap;
  align-items: center;
  gap: .5rem 1rem;
  padding: 1rem;
  color: inherit;
  text-decoration: none;
}

.session:hover { border-color: var(--primary) }
.session > div { flex: 1 1 9rem; min-width: 0 }
.session h3 { font-size: 1.2rem }

.date {
  display: grid;
  justify-items: center;
  width: 3.6rem;
  padding-block: .35rem;
  border-radius: var(--radius);
  background: var(--selected);
  line-height: 1.15;
}

.date b { font-size: 1.4rem; color: var(--primary-text) }
.date small { font-size: .7rem; text-transform: uppercase }
