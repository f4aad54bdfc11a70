.picker > * { align-self: end }
.picker label { flex: 1 1 14rem; min-width: 0 }
.picker select { width: 100%; min-width: 0 }
