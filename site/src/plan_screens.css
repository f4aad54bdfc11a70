.setup { max-width: 46rem }
.delete { margin-inline-end: auto }
