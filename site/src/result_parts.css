header { flex-wrap: nowrap; align-items: start; justify-content: space-between }
h3 { font-size: 1.5rem }

@media (max-width: 40rem) { .stats { grid-template-columns: repeat(3, 1fr) } }
