header { flex-wrap: nowrap; align-items: start }
header > a { flex: none }
.in-course { min-width: 0; margin: 0 }
