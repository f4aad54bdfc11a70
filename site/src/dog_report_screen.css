.back { display: inline-flex; align-items: center; gap: .4rem }
.revealed li { display: grid; grid-template-columns: minmax(0, 1fr) auto 6.5rem; align-items: center; gap: .5rem 1rem }
.revealed li > * { align-self: center }
aside header { justify-content: space-between }
.revealed .badge { justify-self: end }
.skipped > :global(.box-row) { opacity: .45 }

@media (max-width: 40rem) {
  .revealed li { grid-template-columns: minmax(0, 1fr) auto }
  .revealed li > :global(.box-row) { grid-area: 2 / 1 / auto / -1 }
}

@media (width < 56rem) { .summary-first aside { order: -1 } }
