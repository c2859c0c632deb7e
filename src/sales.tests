fn lengths_of(seconds: [Int], sales: [List<Int>]) -> List<Int> {
  sales.map(sale => sale.sum(group => seconds[group])).sorted()
}

// Each pair is two of the `count` groups, which one buyer follows.
fn buyers(count: Size, pairs: [(Int, Int)]) -> List<List<Int>> {
  var both = List.filled(count, List.filled(count, 0))
  for (a, b) in pairs {
    both[a][b] += 1
    both[b][a] += 1
  }

  both
}

fn balanced(seconds: [Int], sale_count: SaleCount) -> List<Int> {
  lengths_of(seconds, arrange(seconds, buyers(seconds.size, []), sale_count))
}

expect balanced([], 2) == [0, 0]
expect balanced([5, 7], 1) == [12]
expect balanced([5, 7], 3) == [0, 5, 7]
expect balanced([100, 1, 1, 1, 1], 3) == [2, 2, 100]

// Dealing the longest first gives 5 and 7 here.
expect balanced([3, 3, 2, 2, 2], 2) == [6, 6]

type Seconds = Int where 1 <= it <= 6_000_000

test "each group is in one sale, and no sale could hand a group over to even things out" (
  drawn: List<Seconds>,
  sale_count: SaleCount,
) {
  seconds = drawn.map(length => Int(length))
  sales = arrange(seconds, buyers(seconds.size, []), sale_count)
  expect sales.size == sale_count
  expect sales.flat_map(sale => sale).sorted() == List.filled_by(seconds.size, i => Int(i))

  shortest = lengths_of(seconds, sales)[0]
  for sale in sales {
    expect sale.all(group => sale.sum(other => seconds[other]) - seconds[group] <= shortest)
  }
}

// A slow model, which looks at every second of the morning.
fn clash_by_second(seconds: [Int], pairs: [(Int, Int)], sales: [List<Int>]) -> Int {
  clocks = sales.map(sale => sale.flat_map(group => List.filled(seconds[group], group)))
  var clash = 0
  for second in 0..seconds.sum() {
    running = clocks.filter_map(clock => clock.get(second))
    clash += pairs.count(((a, b)) => a != b and running.has(a) and running.has(b))
  }

  clash
}

fn clash_left(seconds: [Int], pairs: [(Int, Int)], sale_count: SaleCount) -> Int {
  clash_by_second(seconds, pairs, arrange(seconds, buyers(seconds.size, pairs), sale_count))
}

test "any two of four equal kinds can be kept apart" {
  expect clash_left([5, 5, 5, 5], [(each(0..4), each(0..4))], 2) == 0
}

test "groups change sales when reordering isn't enough" {
  // 0 and 3 are dealt to one sale, but have to run together to avoid the three others.
  pairs = [(0, 1), (0, 2), (0, 4), (3, 1), (3, 2), (3, 4)]
  expect clash_left([5, 5, 5, 5, 5, 5], pairs, 3) == 0
}

test "balance comes before separation" { expect clash_left([5, 5], [(0, 1)], 2) == 5 }

type Short = Int where 1 <= it <= 9
type FewSales = Int where 1 <= it <= 4

test "separating loses no group, adds no clash and keeps the balance" (
  drawn: List<Short>,
  followed: List<(u8, u8)>,
  sale_count: FewSales,
) {
  seconds = drawn.map(length => Int(length)) + [1]
  pairs = followed.map(((a, b)) => (Int(a) % seconds.size, Int(b) % seconds.size))
  plain = arrange(seconds, buyers(seconds.size, []), sale_count)
  apart = arrange(seconds, buyers(seconds.size, pairs), sale_count)
  expect apart.flat_map(sale => sale).sorted() == plain.flat_map(sale => sale).sorted()
  expect clash_by_second(seconds, pairs, apart) <= clash_by_second(seconds, pairs, plain)

  lengths = lengths_of(seconds, plain)
  expect lengths_of(seconds, apart).all(length => lengths[0] <= length <= lengths[sale_count - 1])
}

// The time that the `count` longest sales take between them.
fn longest_total(seconds: [Int], sales: [List<Int>], count: Int) -> Int {
  lengths_of(seconds, sales).last_items(count).sum()
}

type ManyGroups = List<Short> where it.size <= 30

// If no number of the longest sales takes more time, then no time has moved from shorter sales to
// longer ones, so they're as even by any measure. One kind is often a sale's worth by itself.
test "whatever the buyers follow, the sales are as even as if they followed nothing" (
  drawn: ManyGroups,
  main_kind: Seconds,
  followed: List<(u8, u8)>,
) {
  seconds = drawn.map(length => Int(length)) + [main_kind]
  pairs = followed.map(((a, b)) => (Int(a) % seconds.size, Int(b) % seconds.size))
  for sale_count in 2..=8 {
    plain = arrange(seconds, buyers(seconds.size, []), sale_count)
    apart = arrange(seconds, buyers(seconds.size, pairs), sale_count)
    for count in 1..=sale_count {
      expect longest_total(seconds, apart, count) <= longest_total(seconds, plain, count)
    }
  }
}
