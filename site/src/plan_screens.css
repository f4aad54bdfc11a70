.setup { max-width: 46rem }
