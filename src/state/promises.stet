// What `State.rules` has proved of every route, beyond the rules that it checks as the server runs.
// Nothing here is ever run, so it can speak of every row, and costs a change no time. A spec
// function that only serves one function's claims is beside that function.
part of state

// True of a new server, and kept true by every change.
spec fn State.is_sound(self) -> Bool {
  @drafts_are_filed() and @entries_are_filed() and @lists_no_lot_twice() and @keeps_kinds_together()
}

pub proof fn new_state_is_sound() { claim State {}.is_sound() }

// Each draft is under its own id, on a day whose catalog is still to come.
spec fn State.drafts_are_filed(self) -> Bool {
  every key: (Date, Text) {
    if @drafts.row(key) is some(lot) {
      lot.id == key.1 and @days.row(key.0) is some(day) and day.published_at is none
    }
  }
}

// Each entry is under its own number, in one of the sales of a published day.
spec fn State.entries_are_filed(self) -> Bool {
  every key: (Date, Int) {
    if @entries.row(key) is some(entry) {
      entry.number == key.1
        and @days.row(key.0) is some(day)
        and day.published_at is not none
        and 1 <= entry.sale <= day.sale_count
    }
  }
}

spec fn State.lists_no_lot_twice(self) -> Bool {
  every one: (Date, Int) {
    every other: (Date, Int) {
      if one.0 == other.0 and @entries.row(one) is some(a) and @entries.row(other) is some(b) {
        one.1 == other.1 or a.lot.id != b.lot.id
      }
    }
  }
}

// A day's lots of one kind share a sale and a group, so they run in the order of their numbers.
spec fn State.keeps_kinds_together(self) -> Bool {
  every one: (Date, Int) {
    every other: (Date, Int) {
      if one.0 == other.0 and @entries.row(one) is some(a) and @entries.row(other) is some(b) {
        a.lot.kind != b.lot.kind or (a.sale == b.sale and a.group == b.group)
      }
    }
  }
}

spec fn State.has_published(self, date: Date) -> Bool { @days.row(date)?.published_at is not none }

// A name that begins with `spec_` is the proofs' own version of the running code that has the rest
// of that name. The two are kept apart, so that one mistake can't be in both.
spec fn State.spec_current_edition_number(self, date: Date) -> Int {
  @supplements.count_in(:under(date))
}

spec fn State.spec_current_edition(self, date: Date) -> Edition? {
  (day, number) = (try @days.row(date), @spec_current_edition_number(date))
  if not 0 <= number <= Int.max_value() { return none }
  Edition { number, starts_at: day.starts_at, paces: @spec_current_paces(date) }
}

spec fn State.spec_current_paces(self, date: Date) -> Paces {
  edition = @spec_current_edition_number(date)
  if not 0 <= edition <= Int.max_value() { return Map() }
  @supplements.row((date, edition))?.paces else Map()
}

// Whether this entry's place is at or above its sale's last call.
spec fn spec_has_passed(paces: Paces, entry: Entry) -> Bool {
  paces.get(entry.sale)?.last_call is some(call)
    and (entry.group, entry.number) <= (call.group, call.number)
}

// When a day is published, each of its drafts gets an entry.
spec fn loses_no_draft(before: State, after: State) -> Bool {
  every key: (Date, Text) {
    if before.drafts.row(key) is some(lot) and after.days.row(key.0)?.published_at is not none {
      any number: Int { after.entries.row((key.0, number))?.lot == lot }
    }
  }
}

// A new entry has a higher number than the day's others, and runs after all those of its kind.
spec fn late_lots_go_last(before: State, after: State) -> Bool {
  every new: (Date, Int) {
    every other: (Date, Int) {
      if new.0 == other.0
          and before.entries.row(new) is none
          and after.entries.row(new) is some(late)
          and before.entries.row(other) is some(listed) {
        listed.number < late.number
          and (listed.lot.kind != late.lot.kind or catalog.runs_before(listed, late))
      }
    }
  }
}

// No lot is added or withdrawn in a place that the current edition has passed, and each new edition
// has passed that place too.
spec fn keeps_reached(before: State, after: State) -> Bool {
  every key: (Date, Int) {
    if before.has_published(key.0)
        and after.entries.row(key) is some(entry)
        and spec_has_passed(before.spec_current_paces(key.0), entry) {
      identical(before.entries.row(key), some(entry)) and every edition: Int {
        if before.supplements.row((key.0, edition)) is none
            and after.supplements.row((key.0, edition)) is some(issued) {
          spec_has_passed(issued.paces, entry)
        }
      }
    }
  }
}

// Each new call passes over only lots that the current edition had due within five minutes.
spec fn calls_stay_near(before: State, after: State, now: Moment) -> Bool {
  every key: (Date, Int) {
    if before.supplements.row(key) is none
        and after.supplements.row(key) is some(issued)
        and issued.change is :call {
      before.entries.row((key.0, issued.lot_number)) is some(called)
        and before.spec_current_edition(key.0) is some(current)
        and before.is_within_reach(key.0, current, called, now)
    }
  }
}

// The limit is written out, so that this doesn't share a mistake with the routes.
spec fn State.is_within_reach(
  self,
  date: Date,
  edition: Edition,
  called: Entry,
  now: Moment,
) -> Bool {
  any lines: List<Line> {
    @shows_whole_sale(date, edition, called.sale, lines) and every line in lines {
      if line.is_to_come() and catalog.runs_before(line.entry, called) {
        line.estimated_at is some(at) and at <= now + 5m
      }
    }
  }
}

spec fn State.shows_whole_sale(
  self,
  date: Date,
  edition: Edition,
  sale: Int,
  lines: [Line],
) -> Bool {
  catalog.is_timetable(lines, edition) and every number: Int {
    if @entries.row((date, number)) is some(entry)
        and entry.sale == sale
        and entry.added_in <= edition.number {
      lines.map(line => line.entry).has(entry)
    }
  }
}

// A change publishes one day in turn, or settles some of a day's groups afresh, or moves no
// standing.
spec fn keeps_rotation(before: State, after: State) -> Bool {
  if every date: Date { before.has_published(date) == after.has_published(date) } {
    moves_no_standing(before, after) or any date: Date {
      any kinds: Set<Text> { settles_afresh(before, after, date, kinds) }
    }
  } else {
    any date: Date { publishes_in_turn(before, after, date) }
  }
}

// No standing moves, and none should, since each grower whose first-edition lot changes still
// counts.
spec fn moves_no_standing(before: State, after: State) -> Bool {
  every key: (Text, Text) {
    identical(after.standings.row(key), before.standings.row(key))
  }
    and every key: (Date, Int) {
      if before.entries.row(key) is some(entry) and entry.added_in == 0 {
        identical(after.entries.row(key), some(entry)) or after.counts_in_group(key.0, entry.lot)
      }
    }
}

// This lot's grower has a first-edition lot of its kind on that day, which isn't withdrawn.
spec fn State.counts_in_group(self, date: Date, lot: Lot) -> Bool {
  any number: Int {
    @entries.row((date, number)) is some(entry)
      and entry.lot.grower_id == lot.grower_id
      and entry.lot.kind == lot.kind
      and entry.added_in == 0
      and entry.withdrawn_in is none
  }
}

// The catalog that's saved follows the saved standings, and they then move by just what it owes.
spec fn publishes_in_turn(before: State, after: State, date: Date) -> Bool {
  not before.has_published(date)
    and after.has_published(date)
    and every other: Date {
      other == date or before.has_published(other) == after.has_published(other)
    }
    and any listed: List<Entry> {
      gains_just(before.entries, after.entries, date, listed)
        and before.is_in_turn(listed.map(entry => entry.lot))
        and settles_just(before, after, date, listed.map(entry => entry.lot))
    }
}

// These entries are new, under numbers from 1 up, and every other row is as it was.
spec fn gains_just(before: EntryTable, after: EntryTable, date: Date, entries: [Entry]) -> Bool {
  every key: (Date, Int) {
    if key.0 == date and 1 <= key.1 <= entries.size {
      before.row(key) is none and identical(after.row(key), some(entries[key.1 - 1]))
    } else {
      identical(after.row(key), before.row(key))
    }
  }
}

spec fn State.standing_for(self, lot: Lot) -> Standing? {
  @standings.row((lot.kind, lot.grower_id))
}

spec fn State.behind(self, lot: Lot) -> Int { @standing_for(lot)?.behind.units else 0 }

// A grower's first lot in a group only follows the first lots of growers who are as far behind.
spec fn State.is_in_turn(self, lots: [Lot]) -> Bool {
  every later in 0..lots.size {
    every earlier in 0..later {
      if rotation.is_first(lots, later) and lots[earlier].kind == lots[later].kind {
        rotation.is_first(lots, earlier) and @behind(lots[earlier]) >= @behind(lots[later])
      }
    }
  }
}

// Each grower in each group is settled with, and no other standing moves.
spec fn settles_just(before: State, after: State, date: Date, lots: [Lot]) -> Bool {
  every at, lot in lots {
    if rotation.is_first(lots, at) {
      after.standing_for(lot) is some(new)
        and rotation.is_settled(before.standing_for(lot), new, date, lots, at)
    }
  }
    and every key: (Text, Text) {
      identical(after.standings.row(key), before.standings.row(key))
        or any lot in lots { (lot.kind, lot.grower_id) == key }
    }
}

// No entry changes but that day's late ones and those of these kinds, and what their groups add to
// the standings replaces what they added before.
spec fn settles_afresh(before: State, after: State, date: Date, kinds: Set<Text>) -> Bool {
  every key: (Date, Int) {
    identical(after.entries.row(key), before.entries.row(key))
      or (key.0 == date
        and before.entries.row(key) is some(entry)
        and (entry.added_in != 0 or kinds.has(entry.lot.kind)))
  }
    and any was: List<Entry> {
      any new: List<Entry> {
        before.are_first_groups(date, kinds, was)
          and after.are_first_groups(date, kinds, new)
          and resettles_just(
            before.standings,
            after.standings,
            catalog.lots_that_count(was),
            catalog.lots_that_count(new),
          )
      }
    }
}

// `groups` has just the day's first-edition entries of these kinds, in their published order.
spec fn State.are_first_groups(self, date: Date, kinds: Set<Text>, groups: [Entry]) -> Bool {
  every entry in groups {
    entry.added_in == 0
      and kinds.has(entry.lot.kind)
      and identical(@entries.row((date, entry.number)), some(entry))
  }
    and every number: Int {
      if @entries.row((date, number)) is some(entry)
          and entry.added_in == 0
          and kinds.has(entry.lot.kind) {
        groups.has(entry)
      }
    }
    and every i in 0..groups.size {
      every j in 0..i { groups[j].number <= groups[i].number }
    }
}

spec fn resettles_just(
  before: StandingTable,
  after: StandingTable,
  was: [Lot],
  new: [Lot],
) -> Bool {
  every key: (Text, Text) {
    falls_behind(
      before.row(key),
      after.row(key),
      rotation.added_by(new, key) - rotation.added_by(was, key),
    )
  }
}

// The line neither comes nor goes, and keeps its `last_led`. `by` is in millionths of a place.
spec fn falls_behind(was: Standing?, new: Standing?, by: Int) -> Bool {
  match (was, new) {
    (some(earlier), some(later)) =>
      later.last_led == earlier.last_led and later.behind.units == earlier.behind.units + by
    (none, none) => by == 0
    else => false
  }
}
