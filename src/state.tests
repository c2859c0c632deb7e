// These tests break each rule in `State.rules` on purpose. The routes never do, so nothing else
// would notice if a rule were weakened or removed.

const rose = Kind { name: "Rose", seconds_per_lot: 10 }
const date = Date { year: 2027, month: 3, day: 2 }
const day = Day { starts_at: date.start_of_day() + 6h, sale_count: 2 }

// Returns the name or message of the first rule that `who` breaks by this edit, or "" for none.
fn broken_rule(before: State, who: Str, make_edit: fn(edit State)) -> Text {
  role = if who == "auctioneer" { access.auctioneer_role } else { 0 }
  var after = copy before, tx = saved_state.fake_tx(who, Moment.epoch(), role)
  make_edit(edit after)
  saved_state.run_rules(before, after, edit tx)
  if tx.broken_rule is some(broken) { "{broken.text()}" } else { "" }
}

fn with_roses() -> State {
  var state = State {}
  state.kinds.put("rose", rose)
  state.days.put(date, day)
  state
}

test "only the auctioneer changes a kind, and nobody removes one" {
  rule = "only the auctioneer changes a kind, and nobody removes one"
  expect broken_rule(with_roses(), "auctioneer", state => state.kinds.put("iris", rose)) == ""
  expect broken_rule(with_roses(), "ann", state => state.kinds.put("iris", rose)) == rule
  expect broken_rule(with_roses(), "auctioneer", state => state.kinds.remove("rose")) == rule
}

test "there are at most 200 kinds" {
  count = each(200, 201)
  broken = broken_rule(State {}, "auctioneer", state => {
    for i in 0..count { state.kinds.put("kind-{i}", rose) }
  })

  expect broken == if count == 200 { "" } else { "There are too many kinds of flower." }
}

test "only the auctioneer changes a day, and nobody removes one" {
  rule = "only the auctioneer changes a day, and nobody removes one"
  wider = Day { ..day, sale_count: 3 }
  expect broken_rule(with_roses(), "auctioneer", state => state.days.put(date, wider)) == ""
  expect broken_rule(with_roses(), "ann", state => state.days.put(date, wider)) == rule
  expect broken_rule(with_roses(), "auctioneer", state => state.days.remove(date)) == rule
}
