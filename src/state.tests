// These tests break each rule in `State.rules` on purpose. The routes never do, so nothing else
// would notice if a rule were weakened or removed.

const rose = Kind { name: "Rose", seconds_per_lot: 10 }
const date = Date { year: 2027, month: 3, day: 2 }
const midnight = date.start_of_day()
const day = Day { starts_at: midnight + 6h, sale_count: 2 }

// Returns the name or message of the first rule that `who` breaks by this edit, or "" for none.
fn broken_rule(before: State, who: Str, make_edit: fn(edit State) fails error.Error) -> Text {
  role = if who == "auctioneer" { access.auctioneer_role } else { access.grower_role }
  broken_in(before, saved_state.fake_tx(who, midnight, role), make_edit)
}

fn broken_in(before: State, take tx: Tx, make_edit: fn(edit State) fails error.Error) -> Text {
  var after = copy before
  make_edit(edit after)
  saved_state.run_rules(before, after, edit tx)
  if tx.broken_rule is some(broken) { "{broken.text()}" } else { "" }
}

fn with_roses() -> State {
  var state = State {}
  state.kinds.put("rose", rose)
  state.days.put(date, day)
  state
}

test "only the auctioneer changes a kind, and nobody removes one" {
  rule = "only the auctioneer changes a kind, and nobody removes one"
  expect broken_rule(with_roses(), "auctioneer", state => state.kinds.put("iris", rose)) == ""
  expect broken_rule(with_roses(), "ann", state => state.kinds.put("iris", rose)) == rule
  expect broken_rule(with_roses(), "auctioneer", state => state.kinds.remove("rose")) == rule
}

test "there are at most 200 kinds" {
  count = each(200, 201)
  broken = broken_rule(State {}, "auctioneer", state => {
    for i in 0..count { state.kinds.put("kind-{i}", rose) }
  })

  expect broken == if count == 200 { "" } else { "There are too many kinds of flower." }
}

test "only the auctioneer changes a day, and nobody removes one" {
  rule = "only the auctioneer changes a day, and nobody removes one"
  wider = Day { ..day, sale_count: 3 }
  expect broken_rule(with_roses(), "auctioneer", state => state.days.put(date, wider)) == ""
  expect broken_rule(with_roses(), "ann", state => state.days.put(date, wider)) == rule
  expect broken_rule(with_roses(), "auctioneer", state => state.days.remove(date)) == rule
}

fn roses_of(grower: Str, id: Str) -> Lot {
  Lot { id, grower_id: grower, grower_name: grower, kind: "rose", description: "Red", stems: 50 }
}

// Adds drafts whose ids are the grower's name and a number from 0 on.
fn add_drafts(edit state: State, grower: Str, count: Int) {
  for i in 0..count {
    state.drafts.put((date, "{grower}{i}"), roses_of(grower, "{grower}{i}"))
  }
}

fn with_anns_draft() -> State {
  var state = with_roses()
  add_drafts(edit state, "ann", 1)
  state
}

test "only its grower changes a draft, and the auctioneer may remove it" {
  rule = "only its grower changes a draft, and the auctioneer may remove it"
  before = with_anns_draft()
  key: (Date, Text) = (date, "ann0")
  smaller = Lot { ..roses_of("ann", "ann0"), stems: 1 }
  expect broken_rule(before, "ann", state => state.drafts.put(key, smaller)) == ""
  expect broken_rule(before, each("bo", "auctioneer"), state => state.drafts.put(key, smaller))
    == rule
  expect broken_rule(before, "bo", state => state.drafts.put(key, roses_of("bo", "ann0"))) == rule
  expect broken_rule(before, "bo", state => add_drafts(edit state, "ann", 2)) == rule
  expect broken_rule(before, "bo", state => state.drafts.remove(key)) == rule
  expect broken_rule(before, each("ann", "auctioneer"), state => state.drafts.remove(key)) == ""
}

test "a grower has at most 500 lots in a day, and a day at most 10,000, published or not" {
  (others, own, code) = each((0, 499, "too_many_lots"), (9_999, 0, "day_full"))
  var state = with_roses()
  add_drafts(edit state, "bo", others)
  add_drafts(edit state, "ann", own)
  if each(false, true) { state.publish(date, Interest(), midnight) }
  _ = state.accept(date, roses_of("ann", "last"), midnight)

  _ = state.accept(date, roses_of("ann", "extra"), midnight) catch e {
    expect e.client_code() == code
    return
  }

  panic("the extra lot was accepted")
}

// Ann's two lots are published as numbers 1 and 2.
fn with_catalog() -> State {
  var state = with_roses()
  add_drafts(edit state, "ann", 2)
  state.publish(date, Interest(), midnight)
  state
}

test "a published day never changes" {
  expect broken_rule(with_catalog(), "auctioneer", state => state.days.put(date, day))
    == "a published day never changes"
}

test "a published lot keeps its number and its place" {
  rule = "a published lot keeps its number and its place"
  before = with_catalog()
  first = before.entries_on(date)[0]
  changed = each(
    Entry { ..first, lot: roses_of("ann", "other") },
    Entry { ..first, number: 3 },
    Entry { ..first, sale: 2 },
    Entry { ..first, group: 1 },
    Entry { ..first, seconds: 50 },
  )

  expect broken_rule(before, "auctioneer", state => state.entries.put((date, 1), changed)) == rule
  expect broken_rule(before, "auctioneer", state => state.entries.remove((date, 2))) == rule
}

test "publishing lists every draft" {
  rule = "publishing lists every draft"
  published = Day { ..day, published_at: midnight }
  expect broken_rule(with_anns_draft(), "auctioneer", state => state.days.put(date, published))
    == rule
  expect broken_rule(with_catalog(), "bo", state => add_drafts(edit state, "bo", 1)) == rule
  expect rule == broken_rule(with_anns_draft(), "auctioneer", state => {
    state.days.put(date, published)
    state.drafts.remove((date, "ann0"))
  })
}

// Returns the rule that the auctioneer breaks by publishing Ann's draft along with this edit.
fn broken_by_publishing(make_edit: fn(edit State) fails error.Error) -> Text {
  broken_rule(with_anns_draft(), "auctioneer", state => {
    state.publish(date, Interest(), midnight)
    make_edit(edit state)
  })
}

test "a first edition has only the day's drafts" {
  rule = "a first edition has only the day's drafts"
  first = with_catalog().entries_on(date)[0]
  expect broken_by_publishing(state => state.entries.put((date, 1), first)) == ""

  wrong = each(
    Entry { ..first, number: 2, lot: roses_of("ann", "never drafted") },
    Entry { ..first, added_in: 1 },
    Entry { ..first, withdrawn_in: 1 },
  )

  expect broken_by_publishing(state => state.entries.put((date, wrong.number), wrong)) == rule
}

// Ann's lot number 1 is withdrawn by supplement 1.
fn with_withdrawal() -> State {
  var state = with_catalog()
  state.withdraw(date, 1, midnight)
  state
}

test "a withdrawn lot's number isn't freed, and the lot doesn't come back" {
  rule = "a published lot keeps its number and its place"
  listed = with_catalog().entries_on(date)[0]
  expect broken_rule(with_withdrawal(), "ann", state => state.entries.remove((date, 1))) == rule
  expect broken_rule(with_withdrawal(), "ann", state => state.entries.put((date, 1), listed))
    == rule

  same_number = Entry { ..listed, lot: roses_of("ann", "other") }
  expect broken_rule(with_withdrawal(), "ann", state => state.entries.put((date, 3), same_number))
    == rule
}

test "a supplement never changes" {
  expect broken_rule(with_withdrawal(), "auctioneer", state => state.supplements.remove((date, 1)))
    == "a supplement never changes"
}

test "each change to a catalog has a new supplement" {
  second = with_catalog().entries_on(date)[1]
  edition = each(0, 1, 2)
  changed = each(
    Entry { ..second, withdrawn_in: edition },
    Entry { ..second, number: 3, lot: roses_of("ann", "late"), added_in: edition },
  )

  expect broken_rule(
    with_withdrawal(),
    "ann",
    state => state.entries.put((date, changed.number), changed),
  ) == "each change to a catalog has a new supplement"
}

test "a late lot can't be slipped into an earlier edition by withdrawing it at once" {
  broken = broken_rule(with_catalog(), "ann", state => {
    late = state.accept(date, roses_of("ann", "late"), midnight) else panic("it's published")
    state.entries.put((date, late.number), Entry { ..late, added_in: 0, withdrawn_in: 1 })
  })

  expect broken == "each change to a catalog has a new supplement"
}

fn supplement(change: catalog.Change, lot_number: Int) -> Supplement {
  Supplement { change, lot_number, issued_at: midnight }
}

test "each supplement stands for a change, and takes the next edition" {
  rule = "each supplement stands for a change, and takes the next edition"

  // Lot 1 is withdrawn already, lot 2 is listed, and there's no lot 3.
  empty = supplement(each(catalog.Change.all), each(1, 2, 3))
  expect broken_rule(with_withdrawal(), "ann", state => state.supplements.put((date, 2), empty))
    == rule
  expect broken_rule(with_roses(), "ann", state => state.supplements.put((date, 1), empty)) == rule

  // A real change is announced twice.
  expect rule == broken_rule(with_withdrawal(), "ann", state => {
    state.withdraw(date, 2, midnight)
    state.supplements.put((date, 3), supplement(:withdrawal, 2))
  })

  edition = each(2, 3)
  broken = broken_rule(with_withdrawal(), "ann", state => {
    _ = state.entries.update((date, 2), entry => { entry.withdrawn_in = edition })
    state.supplements.put((date, edition), supplement(:withdrawal, 2))
  })

  expect broken == if edition == 2 { "" } else { rule }
}

test "only its grower or the auctioneer lists or withdraws a lot" {
  rule = "only its grower or the auctioneer lists or withdraws a lot"
  (before, now) = (with_catalog(), midnight)
  expect broken_rule(before, each("ann", "auctioneer"), state => state.withdraw(date, 1, now)) == ""
  expect broken_rule(before, "bo", state => state.withdraw(date, 1, now)) == rule
  expect broken_rule(before, "bo", state => _ = state.withdraw_all(date, "ann", now)) == rule
  expect broken_rule(before, "bo", state => _ = state.accept(date, roses_of("ann", "late"), now))
    == rule
}

test "a listed lot is in one of a published day's sales" {
  rule = "a listed lot is in one of a published day's sales"
  sale = each(0, 1, 2, 3)
  broken = broken_rule(with_catalog(), "ann", state => {
    late = state.accept(date, roses_of("ann", "late"), midnight) else panic("it's published")
    state.entries.put((date, late.number), Entry { ..late, sale })
  })

  expect broken == if sale is 1 | 2 { "" } else { rule }

  first = with_catalog().entries_on(date)[0]
  var unpublished = with_anns_draft()
  if each(false, true) { unpublished.days.remove(date) }
  expect broken_rule(unpublished, "ann", state => state.entries.put((date, 1), first)) == rule
}

test "a lot is published with its kind's seconds" {
  (seconds, is_late) = (each<auction.LotSeconds>(10, 50), each(false, true))
  var before = if is_late { with_catalog() } else { with_anns_draft() }
  before.kinds.put("rose", Kind { ..rose, seconds_per_lot: 50 })
  broken = broken_rule(before, if is_late { "ann" } else { "auctioneer" }, state => {
    if is_late {
      _ = state.accept(date, roses_of("ann", "late"), midnight)
    } else {
      state.publish(date, Interest(), midnight)
    }

    _ = state.entries.update((date, state.entries.count_under(date)), entry => {
      entry.seconds = seconds
    })
  })

  expect broken == if seconds == 50 { "" } else { "a lot is published with its kind's seconds" }
}

const standings_rule =
  "only publishing or a first-edition withdrawal moves a standing, and nothing removes one"

test "only publishing or withdrawing moves a standing, and nothing removes one" {
  rule = standings_rule
  key: (Text, Text) = ("rose", each("ann", "bo"))
  owed = Standing { behind: 3 }
  who = each("ann", "auctioneer")
  expect broken_rule(with_catalog(), who, state => state.standings.put(key, owed)) == rule
  expect rule == broken_rule(with_catalog(), "ann", state => {
    _ = state.accept(date, roses_of("ann", "late"), midnight)
    state.standings.put(key, owed)
  })

  // Setting up a day isn't publishing it.
  expect rule == broken_rule(with_roses(), "auctioneer", state => {
    state.days.put(date, Day { ..day, sale_count: 3 })
    state.standings.put(key, owed)
  })

  var before = with_anns_draft()
  before.standings.put(key, owed)
  expect rule == broken_rule(before, "auctioneer", state => {
    state.publish(date, Interest(), midnight)
    state.standings.remove(key)
  })
}

test "a withdrawal may only move `behind`, and a late lot's may not even do that" {
  var before = with_catalog()
  _ = before.accept(date, roses_of("ann", "late"), midnight)
  moved = Standing { behind: 3, last_led: date }
  (number, grower, standing, rule) = each<(Int, Str, Standing?, Str)>(
    (1, "ann", moved, ""),
    (3, "ann", moved, standings_rule),
    (1, "ann", Standing { ..moved, last_led: none }, standings_rule),
    (1, "ann", none, standings_rule),
    (1, "bo", Standing {}, standings_rule),
  )

  key: (Text, Text) = ("rose", grower)
  expect rule == broken_rule(before, "ann", state => {
    state.withdraw(date, number, midnight)
    if standing is some(wanted) {
      state.standings.put(key, wanted)
    } else {
      state.standings.remove(key)
    }
  })
}

test "saved standings that still count a withdrawn lot move by just a later withdrawal's difference" {
  var state = with_roses()
  growers: List<Text> = ["ann", "bo", "cy", "dee", "eli"]
  for grower in growers { add_drafts(edit state, grower, 1) }
  state.publish(date, Interest(), midnight)

  // Earlier releases saved a withdrawal and left the standings as they were published.
  published = copy state.standings
  state.withdraw(date, 1, midnight)
  state.standings = published

  // Among four, Bo had -0.75 and the others 0.25. Among three, Cy has the early place.
  state.withdraw(date, 2, midnight)
  expect growers.map(grower => state.standings.get(("rose", grower))?.behind.units)
    == [-600_000, 150_000, -516_667, 483_333, 483_333]
}

test "only an admitted grower enters or edits a lot" {
  rule = "only an admitted grower enters or edits a lot"
  now = midnight
  role = each(access.buyer_role, access.auctioneer_role)
  (before, lot) = (each(with_anns_draft(), with_catalog()), roses_of("ann", "new"))
  expect broken_rule(before, "ann", state => _ = state.accept(date, lot, now)) == ""
  expect rule == broken_in(before, saved_state.fake_tx("ann", now, role), state => {
    _ = state.accept(date, lot, now)
  })

  expect rule == broken_in(with_anns_draft(), saved_state.fake_tx("ann", now, role), state => {
    _ = state.drafts.update((date, "ann0"), draft => { draft.stems = 1 })
  })

  expect broken_rule(with_catalog(), "auctioneer", state => _ = state.accept(date, lot, now))
    == rule
}

// Returns the rule that the auctioneer breaks by this edit, this long after the start.
fn broken_after(
  since: Duration,
  before: State,
  make_edit: fn(edit State) fails error.Error,
) -> Text {
  tx = saved_state.fake_tx("auctioneer", day.starts_at + since, access.auctioneer_role)
  broken_in(before, tx, make_edit)
}

// Of Ann's three lots, number 2 is called at the start, by supplement 1.
fn with_call() -> State {
  var state = with_roses()
  add_drafts(edit state, "ann", 3)
  state.publish(date, Interest(), midnight)
  state.call(date, 2, day.starts_at)
  state
}

test "a supplement's lot is below its sale's last call" {
  number = each(1, 2, 3)
  called = Call { group: 0, number, at: day.starts_at }
  paces = Map.of_pairs([(1, Pace { last_call: called, next_at: day.starts_at + 10s })])
  again = Supplement { change: :call, lot_number: number, issued_at: day.starts_at, paces }
  expect broken_after(0s, with_call(), state => state.supplements.put((date, 2), again))
    == if number == 3 { "" } else { "a supplement's lot is below its sale's last call" }
}

test "a reached lot isn't withdrawn" {
  (number, before) = (each(1, 2, 3), with_call())
  broken = broken_after(0s, before, state => {
    _ = state.entries.update((date, number), entry => { entry.withdrawn_in = 2 })
    state.issue(date, before.current_edition(date, day), :withdrawal, number, day.starts_at)
  })

  expect broken == if number == 3 { "" } else { "a supplement's lot is below its sale's last call" }
}

test "no lot is put above a reached one" {
  group = each(-1, 0, 1)
  broken = broken_in(
    with_call(),
    saved_state.fake_tx("ann", midnight, access.grower_role),
    state => {
      late = state.accept(date, roses_of("ann", "late"), midnight) else panic("it's published")
      state.entries.put((date, late.number), Entry { ..late, group })
    },
  )

  expect broken == if group >= 0 { "" } else { "a supplement's lot is below its sale's last call" }
}

type Slip = none_at_all | is_in_other_group | runs_late | moves_other_sale | is_backdated

test "a call moves just the pace that it's about" {
  (slip, now) = (each(Slip.all), day.starts_at + 1m)
  broken = broken_after(1m, with_call(), state => {
    state.call(date, 3, if slip is :is_backdated { now - 1s } else { now })
    _ = state.supplements.update((date, 2), saved => {
      pace = saved.paces.get(1) else panic("it's called")
      match slip {
        :none_at_all | :is_backdated => {}
        :is_in_other_group => saved.paces[1] = Pace {
          ..pace,
          last_call: Call { group: 1, number: 3, at: now },
        }
        :runs_late => saved.paces[1] = Pace { ..pace, next_at: pace.next_at + 1s }
        :moves_other_sale => saved.paces[2] = pace
      }
    })
  })

  expect broken
    == if slip is :none_at_all { "" } else { "a supplement moves just the pace that it's about" }
}

// Returns the rule that's broken by holding sale 1 a minute after the start, with this pace.
fn broken_by_holding(pace: Pace) -> Text {
  broken_after(1m, with_call(), state => {
    state.hold(date, 1, day.starts_at + 1h, day.starts_at + 1m)
    _ = state.supplements.update((date, 2), saved => { saved.paces[1] = pace })
  })
}

test "a hold keeps the last call, moves a lot, and ends in time" {
  called = with_call().current_edition(date, day).pace(1)
  expect broken_by_holding(Pace { last_call: none, next_at: day.starts_at + 1h })
    == "a supplement moves just the pace that it's about"
  expect broken_by_holding(called)
    == "each supplement stands for a change, and takes the next edition"

  rule = "a hold ends in the future, in the 24 hours from the start"
  for (until, broken) in [(1m, rule), (1m + 1ms, ""), (24h - 1ms, ""), (24h, rule)] {
    expect broken_by_holding(Pace { ..called, next_at: day.starts_at + until }) == broken
  }

  expect rule == broken_rule(with_catalog(), "auctioneer", state => {
    state.hold(date, 1, day.starts_at + 1h, midnight)
    _ = state.supplements.update((date, 1), saved => {
      saved.paces[1] = Pace { last_call: none, next_at: day.starts_at - 1ms }
    })
  })
}

// Ann enters a late lot, or else withdraws lot 1.
fn amend(edit state: State, is_late: Bool) {
  if is_late {
    _ = state.accept(date, roses_of("ann", "late"), midnight)
  } else {
    state.withdraw(date, 1, midnight)
  }
}

test "a late lot or a withdrawal keeps every pace" {
  var before = with_catalog()
  before.hold(date, 1, day.starts_at + 1h, midnight)
  (is_late, forgets) = (each(false, true), each(false, true))
  broken = broken_rule(before, "ann", state => {
    amend(edit state, is_late)
    if forgets {
      _ = state.supplements.update((date, 2), saved => { saved.paces = Map() })
    }
  })

  expect broken == if forgets { "a supplement moves just the pace that it's about" } else { "" }
}

test "only the auctioneer calls or holds" {
  tx = saved_state.fake_tx("ann", day.starts_at, access.grower_role)
  expect broken_in(with_catalog(), tx, state => state.call(date, 1, day.starts_at))
    == "only the auctioneer calls or holds"
  expect broken_rule(with_catalog(), "ann", state => state.hold(date, 1, midnight + 7h, midnight))
    == "only the auctioneer calls or holds"
}

test "calls begin at the start, and end 24 hours later" {
  (since, is_allowed) = each((-1ms, false), (0s, true), (24h - 1ms, true), (24h, false))

  // The edit sees another start, as if its route had forgotten to look.
  before = with_catalog()
  broken = broken_after(since, before, state => {
    state.days.put(date, Day { ..day, starts_at: day.starts_at + since, published_at: midnight })
    state.call(date, 1, day.starts_at + since)
    state.days = copy before.days
  })

  expect broken
    == if is_allowed {
      ""
    } else {
      "calls begin at the start, and supplements end 24 hours later"
    }
}

test "a catalog closes 24 hours after the start" {
  (since, is_late) = (each(0s, 24h - 1ms, 24h), each(false, true))
  tx = saved_state.fake_tx("ann", day.starts_at + since, access.grower_role)

  // The edit is told an earlier time, as if its route had forgotten to look.
  broken = broken_in(with_catalog(), tx, state => amend(edit state, is_late))
  expect broken
    == if since < 24h {
      ""
    } else {
      "calls begin at the start, and supplements end 24 hours later"
    }
}

type Deed = draft | publish_nothing

test "an unpublished day closes at its start" {
  (deed, now) = (each(Deed.all), each(day.starts_at - 1ms, day.starts_at))
  role = if deed is :publish_nothing { access.auctioneer_role } else { access.grower_role }

  // The edit is told an earlier time, as if its route had forgotten to look.
  broken = broken_in(with_roses(), saved_state.fake_tx("ann", now, role), state => match deed {
    :draft => _ = state.accept(date, roses_of("ann", "new"), midnight)
    :publish_nothing => state.publish(date, Interest(), midnight)
  })

  expect broken == if now < day.starts_at { "" } else { "an unpublished day closes at its start" }
}

test "a day is published at most 168 hours before its start" {
  ahead = each(168h, 168h + 1ms, 1_000_000h)
  tx = saved_state.fake_tx("auctioneer", day.starts_at - ahead, access.auctioneer_role)

  // The edit is told a later time, as if its route had forgotten to look.
  broken = broken_in(with_anns_draft(), tx, state => state.publish(date, Interest(), midnight))
  expect broken
    == if ahead == 168h { "" } else { "a day is published at most 168 hours before its start" }
}

test "a new start is on its day's date" {
  (since, is_allowed) = each((-14h - 1ms, false), (-14h, true), (24h - 1ms, true), (24h, false))
  moved = Day { ..day, starts_at: midnight + since }
  expect broken_rule(
    each(State {}, with_roses()),
    "auctioneer",
    state => state.days.put(date, moved),
  ) == if is_allowed { "" } else { "a new start is on its day's date" }
}

test "a day that an earlier release saved with a later start is published with that start" {
  var before = with_anns_draft()
  before.days.put(date, Day { ..day, starts_at: midnight + 30h })
  expect "" == broken_rule(before, "auctioneer", state => {
    state.publish(date, Interest(), midnight)
    expect state.published_day(date).starts_at == midnight + 30h
  })
}

test "publishing accepts a start that's exactly 168 hours away" {
  var state = with_anns_draft()
  expect state.publish(date, Interest(), day.starts_at - 168h - 1ms) fails error.Error {
    status: 409,
    ..,
  }

  state.publish(date, Interest(), day.starts_at - 168h)
}

test "new text isn't blank, and has no control character" {
  text = each<auction.KindName>(" Red ", "   ", "Red\u{1b}[2J")
  rule = if text == " Red " { "" } else { "new text isn't blank, and has no control character" }
  named = Kind { ..rose, name: text }
  expect broken_rule(with_roses(), "auctioneer", state => state.kinds.put("rose", named)) == rule

  lot = Lot { ..roses_of("ann", "new"), description: text }
  for before in [with_roses(), with_catalog()] {
    expect broken_rule(before, "ann", state => _ = state.accept(date, lot, midnight)) == rule
  }

  expect rule == broken_rule(with_anns_draft(), "ann", state => {
    _ = state.drafts.update((date, "ann0"), draft => { draft.description = text })
  })
}

test "text that an earlier release saved is published and withdrawn as it is" {
  text = each<auction.KindName>("   ", "Red\u{1b}[2J")
  var saved = with_roses()
  saved.kinds.put("rose", Kind { ..rose, name: text })
  saved.drafts.put((date, "old"), Lot { ..roses_of("ann", "old"), description: text })
  expect broken_rule(saved, "auctioneer", state => state.publish(date, Interest(), midnight)) == ""

  saved.publish(date, Interest(), midnight)
  expect "" == broken_rule(saved, "ann", state => {
    state.withdraw(date, 1, midnight)
    expect state.entries_on(date)[0].lot.description == text
  })
}

test "nobody changes what another member follows" {
  expect broken_rule(with_roses(), "ann", state => state.follows.put("ann", ["rose"])) == ""
  expect broken_rule(with_roses(), "bo", state => state.follows.put("ann", ["rose"]))
    == "nobody changes what another member follows"
}

type Grower = ann | bo | cy | dee | eli | fay
type Flower = rose | iris

// `withdrawal` is the lot's turn to be withdrawn, once the day's lots are all in the catalog.
data Offer { grower: Grower, flower: Flower, is_late: Bool, withdrawal: u8? }

fn run_day(edit state: State, on: Date, offers: [Offer]) {
  now = on.start_of_day()
  state.days.put(on, Day { ..day, starts_at: now + 6h })
  lots = List.filled_by(offers.size, i => {
    Lot { ..roses_of(offers[i].grower.name, i.zero_pad(6)), kind: offers[i].flower.name }
  })

  for i, lot in lots {
    if not offers[i].is_late { _ = state.accept(on, lot, now) }
  }

  state.publish(on, Interest(), now)
  for i, lot in lots {
    if offers[i].is_late { _ = state.accept(on, lot, now) }
  }

  turns = List.filled_by(offers.size, i => i).filter_map(i => (try offers[i].withdrawal, i))
  for (_, i) in turns.sorted() {
    state.withdraw(on, state.entry_for(on, lots[i].id)?.number else panic("it's listed"), now)
  }
}

// Returns how far everyone is behind after yesterday's offers and today's.
fn behind_after(yesterday: [Offer], today: [Offer]) -> List<rotation.Places> {
  var state = State {}
  for flower in Flower.all { state.kinds.put(flower.name, rose) }
  run_day(edit state, Date { ..date, day: 1 }, yesterday)
  run_day(edit state, date, today)
  Flower.all.flat_map(flower => Grower.all.map(grower => {
    state.standings.get((flower.name, grower.name))?.behind else 0
  }))
}

test "withdrawing all my lots of a kind leaves everyone as if I had never entered them" (
  yesterday: List<Offer>,
  today: List<Offer>,
  me: Grower,
  turn: u8,
) {
  with_mine_withdrawn = today.map(offer => {
    is_mine = offer.grower == me and offer.flower is :rose
    if is_mine { Offer { ..offer, withdrawal: offer.withdrawal else turn } } else { offer }
  })

  without_mine = today.filter(offer => offer.grower != me or offer.flower is not :rose)
  expect behind_after(yesterday, with_mine_withdrawn) == behind_after(yesterday, without_mine)
}

test "withdrawing all my lots at once saves just what withdrawing them one at a time would" (
  yesterday: List<Offer>,
  today: List<Offer>,
  me: Grower,
  called: u8?,
) {
  var before = State {}
  for flower in Flower.all { before.kinds.put(flower.name, rose) }
  run_day(edit before, Date { ..date, day: 1 }, yesterday)
  run_day(edit before, date, today)
  now = day.starts_at + 12h  // Every lot is due by then, so any of them can be called.
  listed = before.entries_on(date).filter(entry => entry.withdrawn_in is none)
  if called is some(pick) and not listed.is_empty() {
    before.call(date, listed[Int(pick) % listed.size].number, now)
  }

  var singly = copy before, numbers = List<Int>()
  for entry in listed.filter(entry => entry.lot.grower_id == me.name) {
    singly.withdraw(date, entry.number, now) catch e {
      expect e.client_code() == "too_late"  // It's reached.
      continue
    }

    numbers.push(entry.number)
  }

  expect "" == broken_after(12h, before, state => {
    expect state.withdraw_all(date, me.name, now)
      == numbers.filter_map(number => singly.entries.get((date, number)))
    expect state.entries.all().to_list() == singly.entries.all().to_list()
    expect state.supplements.all().to_list() == singly.supplements.all().to_list()
    expect state.standings.all().to_list() == singly.standings.all().to_list()
  })
}
