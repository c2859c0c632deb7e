fn lengths_of(seconds: [Int], sales: [List<Int>]) -> List<Int> {
  sales.map(sale => sale.sum(group => seconds[group])).sorted()
}

fn balanced(seconds: [Int], sale_count: SaleCount) -> List<Int> {
  lengths_of(seconds, arrange(seconds, sale_count))
}

expect balanced([], 2) == [0, 0]
expect balanced([5, 7], 1) == [12]
expect balanced([5, 7], 3) == [0, 5, 7]
expect balanced([100, 1, 1, 1, 1], 3) == [2, 2, 100]

// Dealing the longest first gives 5 and 7 here.
expect balanced([3, 3, 2, 2, 2], 2) == [6, 6]

type Seconds = Int where 1 <= it <= 6_000_000

test "each group is in one sale, and no sale could hand a group over to even things out" (
  drawn: List<Seconds>,
  sale_count: SaleCount,
) {
  seconds = drawn.map(length => Int(length))
  sales = arrange(seconds, sale_count)
  expect sales.size == sale_count
  expect sales.flat_map(sale => sale).sorted() == List.filled_by(seconds.size, i => Int(i))

  shortest = lengths_of(seconds, sales)[0]
  for sale in sales {
    expect sale.all(group => sale.sum(other => seconds[other]) - seconds[group] <= shortest)
  }
}
