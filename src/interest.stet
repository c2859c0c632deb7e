// Counts the buyers that each pair of kinds has in common.
import ./auction { max_kinds }

// `both` is a square table, whose rows and columns `index` gives out as kinds turn up.
pub type Interest {
  index: Map<Text, Int> = Map(),
  both: List<Int> = List.filled(max_kinds * max_kinds, 0),
}

pub fn Interest.new() -> Interest { Interest {} }

// Counts one buyer, whose kinds are all different.
pub fn Interest.add_buyer(edit self, kinds: [Text]) {
  var rows = List<Int>()
  for kind in kinds { rows.push(@index.get_or_insert(kind, @index.size)) }
  for row in rows {
    for column in rows { @both[row * max_kinds + column] += 1 }
  }
}

pub fn Interest.shared_buyers(self, a: Str, b: Str) -> Int {
  (some(row), some(column)) = (@index.get(a), @index.get(b)) else return 0
  @both[row * max_kinds + column]
}

test "buyers are counted for each pair of kinds that they follow" {
  var interest = Interest()
  interest.add_buyer(["rose", "iris", "lily"])
  interest.add_buyer(["iris", "rose"])
  interest.add_buyer(["tulip"])
  expect interest.shared_buyers("rose", "iris") == 2 and interest.shared_buyers("lily", "rose") == 1
  expect interest.shared_buyers("rose", each("tulip", "orchid")) == 0
}
