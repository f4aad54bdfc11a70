// How likely it is that some number of independent things happen, given each one's own chance.

// Item k of the result is the chance that exactly k of them happen.
pub fn of_each_count(chances: [F64]) -> List<F64> {
  var by_count: List<F64> = [1.0]
  for chance in chances {
    by_count.push(0.0)
    for count in reverse 1..by_count.size {
      by_count[count] = by_count[count] * (1.0 - chance) + by_count[count - 1] * chance
    }

    by_count[0] *= 1.0 - chance
  }

  by_count
}

pub fn of_at_least(least: Size, chances: [F64]) -> F64 {
  if least > chances.size { return 0.0 }
  of_each_count(chances)[least..].sum()
}

expect of_each_count([0.5, 0.25]) == [0.375, 0.5, 0.125]
expect of_at_least(1, [0.5, 0.25]) == 0.625
expect of_at_least(3, [0.5, 0.25]) == 0.0
