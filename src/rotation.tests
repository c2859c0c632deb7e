const first_day = Date { year: 2027, month: 3, day: 1 }

fn lot(grower: Str, kind: Str = "rose") -> Lot {
  Lot { id: "", grower_id: grower, grower_name: grower, kind, description: "Red", stems: 50 }
}

// Each letter of `growers` is a lot of roses from the grower of that name.
fn roses(growers: Str) -> List<Lot> { growers.char_list().map(name => lot("{name}")) }

fn growers_of(lots: [Lot]) -> Text { lots.map(each_lot => each_lot.grower_id).join("") }

// Orders each day's roses in turn, starting with no history, and returns each day's order.
fn run_days(days: [Text]) -> List<Text> {
  var standings = Standings(), orders = List<Text>()
  for i, growers in days {
    ordered = order(roses(growers), standings, Map.of_pairs([("rose", 0)]))
    date = first_day.plus_days(i) else panic("that's a date")
    for key, standing in settle(standings, date, ordered) { standings[key] = standing }
    orders.push(growers_of(ordered))
  }

  orders
}

expect run_days([""]) == [""]

test "growers take turns within a group, however many lots they bring" {
  expect run_days(["aaaabbc"]) == ["abcabaa"]
}

test "the first place rotates from one catalog to the next" {
  expect run_days(["abc", "abc", "abc", "abc"]) == ["abc", "bca", "cab", "abc"]
}

test "being further behind counts for more than having waited to lead" {
  // b is owed half a place, and the newcomer c nothing, though neither has ever led.
  expect run_days(["ab", "cab"]) == ["ab", "bca"]
}

test "a day alone or a day away changes nobody's due" {
  expect run_days(["ab", "b", "b", "a", "ab"]).last() == "ba"
}

test "a newcomer joins the rotation, and doesn't take it over" {
  orders = run_days(List.filled(30, Text("ab")) + List.filled(6, Text("abc")))
  expect orders[30..].count(day => day.starts_with("c")) == 2
}

test "each kind has its own rotation" {
  var standings = Standings()
  standings[("rose", "b")] = Standing { behind: 0.5 }
  lots = [lot("a"), lot("a", "iris"), lot("b"), lot("b", "iris")]
  expect growers_of(order(lots, standings, Map.of_pairs([("rose", 1), ("iris", 0)]))) == "abba"
}

test "regular growers stay within one early place of each other, and each gets to lead" {
  growers: Text = "abcdefghijklm"[..each(1..14)]
  var early = Map.of(growers.char_list(), name => (name, 0))
  orders = run_days(List.filled(40, growers))
  for day in orders {
    for name in day.char_list().first_items((growers.size + 3) / 4) { early.increment(name) }
    expect (early.values().max() else 0) - (early.values().min() else 0) <= 1
  }

  expect growers.bytes.all(name => orders.any(day => day[0] == name))
}

type Name = a | b | c | d | e | f

test "whoever turns up, nobody has a second lot before a rival's first" (days: List<List<Name>>) {
  for day in run_days(days.map(names => names.map(name => name.name).join(""))) {
    grower_count = Set.of(day.char_list()).size
    expect Set.of(day.char_list()[..grower_count]).size == grower_count
  }
}

// The model counts exactly, in sixtieths of a place, which up to six growers can share evenly.
test "whoever turns up, each day's order follows what the earlier days owe" (
  days: List<List<Name>>,
) {
  var owed = Map.of(Name.all, name => (name.name[0], 0))
  for day in run_days(days.map(names => names.map(name => name.name).join(""))) {
    growers = Set.of(day.bytes).keys()
    expect growers.map(name => owed.get(name) else panic("that's a name")).reversed().is_sorted()

    early_places = if growers.size > 4 { 2 } else { 1 }
    for place, name in growers {
      owed.get_or_insert(name, 0) += 60 * early_places / growers.size
        - if place < early_places { 60 } else { 0 }
    }
  }
}
