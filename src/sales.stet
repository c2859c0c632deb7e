// Lays out the flower groups across simultaneous sales. A group is known here only by its index.
import ./auction { SaleCount }

// Publishing holds up other writers, so the search for fewer clashes ends after this many passes.
const max_passes = 4

// `seconds` has each group's length, `shared_buyers[a][b]` counts the buyers who follow both a and
// b, and `sales` has each sale's groups in their running order.
type Layout { seconds: [Int], shared_buyers: [List<Int>], sales: List<List<Int>> }

// Returns each sale's groups in running order. It first makes the sales about equally long, and
// then tries to keep groups that have buyers in common from running at the same time. Both are
// local searches, so the answer may not be the best there is.
pub fn arrange(
  seconds: [Int],
  shared_buyers: [List<Int>],
  sale_count: SaleCount,
) -> List<List<Int>> {
  claim result.size == sale_count

  var layout = Layout { seconds, shared_buyers, sales: List.filled(sale_count, List<Int>()) }
  layout.deal_longest_first()
  while layout.even_out() {}
  layout.separate()
  layout.sales
}

fn Layout.length(self, sale: Int) -> Int { @sales[sale].sum(group => @seconds[group]) }

fn Layout.lengths(self) -> List<Int> { List.filled_by(@sales.size, sale => @length(sale)) }

// How much longer `one` sale is than the `other`.
fn Layout.gap(self, one: Int, other: Int) -> Int { @length(one) - @length(other) }

fn Layout.deal_longest_first(edit self) {
  for group in List.filled_by(@seconds.size, i => i).sorted_by(i => -@seconds[i]) {
    shortest = @lengths().find_min_by(length => length) else panic("a day has a sale")
    @sales[shortest].push(group)
  }
}

// Makes a trade between each pair of sales that has one to make, and returns whether any had. Each
// trade lowers the sum of the squares of the sales' lengths, so they run out.
fn Layout.even_out(edit self) -> Bool {
  var has_traded = false
  for longer in 0..@sales.size {
    for shorter in 0..@sales.size {
      trade = @best_trade(longer, shorter) else continue
      given = @sales[longer].remove(trade.given)
      if trade.taken is some(at) {
        taken = @sales[shorter].remove(at)
        @sales[longer].push(taken)
      }

      @sales[shorter].push(given)
      has_traded = true
    }
  }

  has_traded
}

// The positions of the group that the longer sale gives, and of the one that it takes back, if any.
data Trade { given: Int, taken: Int? }

// Returns the trade that leaves two sales closest in length, or none if none brings them closer.
fn Layout.best_trade(self, longer: Int, shorter: Int) -> Trade? {
  gap = @gap(longer, shorter)
  if gap <= 0 { return none }

  var best: Trade? = none, best_gap = gap
  for given, group in @sales[longer] {
    for at in 0..=@sales[shorter].size {
      other = @sales[shorter].get(at)  // This is none the last time, for a plain gift.
      shift = @seconds[group] - if other is some(back) { @seconds[back] } else { 0 }
      if (gap - 2 * shift).abs() < best_gap {
        best_gap = (gap - 2 * shift).abs()
        best = Trade { given, taken: other.map(_ => at) }
      }
    }
  }

  best
}

// Adds up, for each buyer, the seconds in which they'd want to be in both of these sales.
fn Layout.clash_between(self, one: Int, other: Int) -> Int {
  (left, right) = (@sales[one], @sales[other])
  var clash = 0, i = 0, j = 0, left_start = 0, right_start = 0
  while i < left.size and j < right.size {
    (left_end, right_end) = (left_start + @seconds[left[i]], right_start + @seconds[right[j]])
    overlap = min(left_end, right_end) - max(left_start, right_start)
    clash += overlap * @shared_buyers[left[i]][right[j]]
    if left_end <= right_end {
      i += 1
      left_start = left_end
    } else {
      j += 1
      right_start = right_end
    }
  }

  clash
}

// The part of the day's clash that involves either of two sales, which may be the same one.
fn Layout.clash_of(self, one: Int, other: Int) -> Int {
  var clash = 0
  for sale in 0..@sales.size {
    if sale != one { clash += @clash_between(one, sale) }
    if other != one and sale != one and sale != other { clash += @clash_between(other, sale) }
  }

  clash
}

// Lowers the clash, but never makes the sales less even.
fn Layout.separate(edit self) {
  for _ in 0..max_passes {
    var has_improved = false
    for one in 0..@sales.size {
      if @reorder(one) { has_improved = true }
      for other in 0..one {
        if @exchange(one, other) { has_improved = true }
      }
    }

    if not has_improved { return }
  }
}

// Tries each group at each other position in its sale, and returns whether any move was kept.
fn Layout.reorder(edit self, sale: Int) -> Bool {
  start = @clash_of(sale, sale)
  var least = start
  for from in 0..@sales[sale].size {
    for to in 0..@sales[sale].size {
      if least == 0 or to == from { continue }
      @move(sale, from, to)
      clash = @clash_of(sale, sale)
      if clash < least { least = clash } else { @move(sale, to, from) }
    }
  }

  least < start
}

// Tries each swap of two sales' groups that leaves them as close in length as they began, and
// returns whether any was kept.
fn Layout.exchange(edit self, one: Int, other: Int) -> Bool {
  (start, widest_gap) = (@clash_of(one, other), @gap(one, other).abs())
  var least = start
  for i in 0..@sales[one].size {
    for j in 0..@sales[other].size {
      if least == 0 { continue }
      @swap(one, i, other, j)
      if @gap(one, other).abs() <= widest_gap {
        clash = @clash_of(one, other)
        if clash < least {
          least = clash
          continue
        }
      }

      @swap(one, i, other, j)
    }
  }

  least < start
}

fn Layout.move(edit self, sale: Int, from: Int, to: Int) {
  group = @sales[sale].remove(from)
  @sales[sale].insert(to, group)
}

fn Layout.swap(edit self, one: Int, i: Int, other: Int, j: Int) {
  group = @sales[one][i]
  @sales[one][i] = @sales[other][j]
  @sales[other][j] = group
}
