.session > div { display: grid; justify-items: start; gap: .25rem; min-width: 0 }
.session > div > * { margin: 0 }

.date {
  display: grid;
  justify-items: center;
  flex: none;
  width: 3.6rem;
  padding-block: .35rem;
  border-radius: var(--radius);
  background: var(--selected);
  line-height: 1.15;
}

.date b { font-size: 1.4rem; color: var(--primary-text) }
.date small { font-size: .7rem; text-transform: uppercase }
