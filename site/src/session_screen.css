header { flex-wrap: nowrap; align-items: start }
header > a { flex: none }
