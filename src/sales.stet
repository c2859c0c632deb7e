// Lays out the flower groups across simultaneous sales. A group is known here only by its index.
import ./auction { SaleCount }

// `seconds` has each group's length, and `sales` has each sale's groups in their running order.
type Layout { seconds: [Int], sales: List<List<Int>> }

// Returns each sale's groups in running order, given how many seconds each group takes.
pub fn arrange(seconds: [Int], sale_count: SaleCount) -> List<List<Int>> {
  var layout = Layout { seconds, sales: List.filled(sale_count, List<Int>()) }
  layout.deal_longest_first()
  while layout.even_out() {}
  layout.sales
}

fn Layout.length(self, sale: Int) -> Int { @sales[sale].sum(group => @seconds[group]) }

fn Layout.lengths(self) -> List<Int> { List.filled_by(@sales.size, sale => @length(sale)) }

fn Layout.deal_longest_first(edit self) {
  for group in List.filled_by(@seconds.size, i => i).sorted_by(i => -@seconds[i]) {
    shortest = @lengths().find_min_by(length => length) else panic("a day has a sale")
    @sales[shortest].push(group)
  }
}

// Makes a trade between each pair of sales that has one to make, and returns whether any had. Each
// trade lowers the sum of the squares of the sales' lengths, so they run out.
fn Layout.even_out(edit self) -> Bool {
  var has_traded = false
  for longer in 0..@sales.size {
    for shorter in 0..@sales.size {
      trade = @best_trade(longer, shorter) else continue
      given = @sales[longer].remove(trade.given)
      if trade.taken is some(at) {
        taken = @sales[shorter].remove(at)
        @sales[longer].push(taken)
      }

      @sales[shorter].push(given)
      has_traded = true
    }
  }

  has_traded
}

// The positions of the group that the longer sale gives, and of the one that it takes back, if any.
data Trade { given: Int, taken: Int? }

// Returns the trade that leaves two sales closest in length, or none if none brings them closer.
fn Layout.best_trade(self, longer: Int, shorter: Int) -> Trade? {
  gap = @length(longer) - @length(shorter)
  if gap <= 0 { return none }

  var best: Trade? = none, best_gap = gap
  for given, group in @sales[longer] {
    for at in 0..=@sales[shorter].size {
      other = @sales[shorter].get(at)  // This is none the last time, for a plain gift.
      shift = @seconds[group] - if other is some(back) { @seconds[back] } else { 0 }
      if (gap - 2 * shift).abs() < best_gap {
        best_gap = (gap - 2 * shift).abs()
        best = Trade { given, taken: other.map(_ => at) }
      }
    }
  }

  best
}
