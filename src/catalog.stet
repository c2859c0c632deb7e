// Turns a day's lots into a catalog, and a catalog into a running order with times.
import ./auction { Kind, Lot, LotSeconds, SaleCount }
import ./interest { Interest }
import ./rotation { Standings }
import ./sales

// A published lot. The running order is by `sale`, then `group` and then `number`, so it isn't
// stored anywhere, and one entry can't affect the order of two others.
//
// The catalog as first published is edition 0, and supplement n makes edition n.
pub data Entry {
  number: Int,
  lot: Lot,
  sale: Int,
  group: Int,
  seconds: LotSeconds,
  added_in: Int = 0,
  withdrawn_in: Int? = none,
}

// Where a lot runs in its sale. One that's less runs earlier.
pub data PlaceInSale { group: Int, number: Int }
pub PlaceInSale is Ordered

pub fn Entry.place(self) -> PlaceInSale { PlaceInSale { group: @group, number: @number } }

pub type Change = addition | withdrawal | call | hold

// The lot that's on a sale's clock, by its place in the running order, and when it was called.
pub data Call { group: Int, number: Int, at: Moment }

fn Call.place(self) -> PlaceInSale { PlaceInSale { group: @group, number: @number } }

// How far a sale has got. Its lots that are still to come run back to back from `next_at`.
pub data Pace { last_call: Call?, next_at: Moment }

// Whether this entry's place is the called lot's, or above it. The entry has to be of this sale.
pub fn Pace.has_passed(self, entry: Entry) -> Bool {
  @last_call is some(call) and entry.place() <= call.place()
}

// By sale. One that isn't here still runs from the day's start.
pub type Paces = Map<Int, Pace>

// One change to a published catalog. It has every sale's pace as of its edition, so that no edition
// has to be worked out from the supplements before it.
pub data Supplement { change: Change, lot_number: Int, issued_at: Moment, paces: Paces = Map() }

// What it takes to make one edition from a day's entries.
pub data Edition { number: Int, starts_at: Moment, paces: Paces = Map() }

pub fn Edition.pace(self, sale: Int) -> Pace {
  @paces.get(sale) else Pace { last_call: none, next_at: @starts_at }
}

fn Edition.has_withdrawn(self, entry: Entry) -> Bool {
  entry.withdrawn_in is some(since) and since <= @number
}

// Whether this edition has the lot, and it's neither withdrawn nor reached.
pub fn Edition.is_to_come(self, entry: Entry) -> Bool {
  entry.added_in <= @number
    and not @has_withdrawn(entry)
    and not @pace(entry.sale).has_passed(entry)
}

// When one more lot would begin in this sale.
pub fn Edition.end_of(self, entries: [Entry], sale: Int) -> Moment {
  @time_after(entries, sale, _ => true)
}

// When a lot in this entry's place would begin, unless its sale has passed that place.
pub fn Edition.time_of(self, entries: [Entry], entry: Entry) -> Moment {
  @time_after(entries, entry.sale, other => other.place() < entry.place())
}

fn Edition.time_after(self, entries: [Entry], sale: Int, is_above: fn(Entry) -> Bool) -> Moment {
  seconds = entries.sum(entry => {
    if entry.sale == sale and is_above(entry) and @is_to_come(entry) { entry.seconds } else { 0 }
  })

  @pace(sale).next_at + Duration.from_seconds(seconds)
}

pub spec fn runs_before(a: Entry, b: Entry) -> Bool {
  (a.sale, a.group, a.number) < (b.sale, b.group, b.number)
}

// Returns the first edition of a catalog, numbered from 1. `lots` are in the order of their entry.
pub fn compile(
  lots: [Lot],
  kinds: Map<Text, Kind>,
  sale_count: SaleCount,
  standings: Standings,
  interest: Interest,
) -> List<Entry> {
  claim is_permutation(result.map(entry => entry.lot), lots)
  claim is_first_edition(result, sale_count)
  claim rotation.furthest_behind_go_first(result.map(entry => entry.lot), standings)
  claim rotation.first_lots_go_first(result.map(entry => entry.lot))
  claim kinds_are_grouped(result)
  claim every entry in result { kinds.get(entry.lot.kind)?.seconds_per_lot == entry.seconds }

  Plan { sale_of, group_of } = plan(lots, kinds, sale_count, interest)
  ordered = rotation.order(lots, standings, group_of)
  var entries = List<Entry>()
  for i, lot in ordered {
    entries.push(Entry {
      number: i + 1,
      lot,
      sale: sale_of.get(lot.kind) else panic("every kind has a sale"),
      group: group_of.get(lot.kind) else panic("every kind has a group"),
      seconds: seconds_per_lot(kinds, lot.kind),
    })
  }

  entries
}

pub spec fn is_first_edition(entries: [Entry], sale_count: Int) -> Bool {
  every i, entry in entries {
    entry.number == i + 1
      and 1 <= entry.sale <= sale_count
      and entry.added_in == 0
      and entry.withdrawn_in is none
  }
}

// The lots of one kind share a sale and a group, so they run in the order of their numbers.
pub spec fn kinds_are_grouped(entries: [Entry]) -> Bool {
  every a in entries {
    every b in entries {
      if a.lot.kind == b.lot.kind { a.sale == b.sale and a.group == b.group }
    }
  }
}

// A grower counts in a group while one of their first-edition lots in it isn't withdrawn. Their
// withdrawn lots stay in this list, so that they keep the place in which they were published.
pub spec fn lots_that_count(groups: [Entry]) -> [Lot] {
  groups.map(entry => entry.lot).filter(lot => still_counts(groups, (lot.kind, lot.grower_id)))
}

spec fn still_counts(groups: [Entry], key: (Text, Text)) -> Bool {
  groups.any(entry => (entry.lot.kind, entry.lot.grower_id) == key and entry.withdrawn_in is none)
}

// The groups as they were before the lots with these numbers were withdrawn.
pub spec fn before_withdrawing(groups: [Entry], numbers: Set<Int>) -> [Entry] {
  groups.map(entry => if numbers.has(entry.number) {
    Entry { ..entry, withdrawn_in: none }
  } else {
    entry
  })
}

// `groups` has some kinds' first-edition entries, in their published order. The lots whose numbers
// are in `counted_anyway` count even if they're withdrawn.
pub fn counted_lots(groups: [Entry], counted_anyway: Set<Int> = Set()) -> List<Lot> {
  spec unmarked = before_withdrawing(groups, counted_anyway)
  claim result == lots_that_count(unmarked)

  kept = groups.filter(entry => entry.withdrawn_in is none or counted_anyway.has(entry.number))
  counting = Set.of(kept.map(entry => (entry.lot.kind, entry.lot.grower_id)))
  prove every key: (Text, Text) { counting.has(key) == still_counts(unmarked, key) }
  prove groups.map(entry => entry.lot) == unmarked.map(entry => entry.lot)
  groups.map(entry => entry.lot).filter(lot => counting.has((lot.kind, lot.grower_id)))
}

// Each kind's sale, counting from 1, and its group's rank among all of the day's.
data Plan { sale_of: Map<Text, Int> = Map(), group_of: Map<Text, Int> = Map() }

fn plan(lots: [Lot], kinds: Map<Text, Kind>, sale_count: SaleCount, interest: Interest) -> Plan {
  claim every _, sale in result.sale_of { 1 <= sale <= sale_count }

  var seconds = Map<Text, Int>()
  for lot in lots {
    seconds.get_or_insert(lot.kind, 0) += seconds_per_lot(kinds, lot.kind)
  }

  offered = seconds.keys()
  shared_buyers = offered.map(a => offered.map(b => interest.shared_buyers(a, b)))
  var planned = Plan {}
  for sale, groups in sales.arrange(seconds.values(), shared_buyers, sale_count) {
    for group in groups {
      planned.sale_of[offered[group]] = sale + 1
      planned.group_of[offered[group]] = planned.group_of.size
    }
  }

  planned
}

fn seconds_per_lot(kinds: Map<Text, Kind>, kind: Str) -> LotSeconds {
  kinds.get(kind)?.seconds_per_lot else panic("kinds are never removed")
}

// `offset` is the number of seconds from its sale's `next_at` to this lot. A lot that's withdrawn
// or reached keeps its line, and takes none of those seconds.
pub data Line {
  entry: Entry,
  is_withdrawn: Bool,
  is_reached: Bool,
  offset: Int,
  estimated_at: Moment?,
}

pub fn Line.is_to_come(self) -> Bool { not @is_withdrawn and not @is_reached }

pub fn Line.end(self) -> Int {
  if @is_to_come() { @offset + @entry.seconds } else { @offset }
}

// Returns one edition's running order, sale by sale.
pub fn timetable(entries: [Entry], edition: Edition) -> List<Line> {
  claim is_permutation(
    result.map(line => line.entry),
    entries.filter(entry => entry.added_in <= edition.number),
  )
  claim is_timetable(result, edition)

  ordered = entries
    .filter(entry => entry.added_in <= edition.number)
    .sorted_by(entry => (entry.sale, entry.place()))
  var lines = List<Line>()
  for at, entry in ordered {
    invariant lines.map(line => line.entry) == ordered[..at]

    pace = edition.pace(entry.sale)
    is_withdrawn = edition.has_withdrawn(entry)
    is_reached = not is_withdrawn and pace.has_passed(entry)
    offset = if lines.last() is some(last) and last.entry.sale == entry.sale {
      last.end()
    } else {
      0
    }

    estimated_at: Moment? = if is_withdrawn {
      none
    } else if not is_reached {
      pace.next_at + Duration.from_seconds(offset)
    } else if pace.last_call?.number == entry.number {
      pace.last_call?.at
    } else {
      none
    }

    lines.push(Line { entry, is_withdrawn, is_reached, offset, estimated_at })
  }

  lines
}

// These lines are in running order, and are marked and timed as this edition has them.
pub spec fn is_timetable(lines: [Line], edition: Edition) -> Bool {
  every i in 0..lines.size {
    every j in 0..i { not runs_before(lines[i].entry, lines[j].entry) }
  }
    and every line in lines {
      line.is_withdrawn == (line.entry.withdrawn_in is some(since) and since <= edition.number)
    }
    and is_back_to_back(lines)
    and every line in lines { keeps_pace(line, edition.pace(line.entry.sale)) }
}

// The called lot and the unwithdrawn ones above it are reached, and of those only the called lot
// has a time.
spec fn keeps_pace(line: Line, pace: Pace) -> Bool {
  if line.is_withdrawn {
    not line.is_reached and line.estimated_at is none
  } else if pace.last_call is some(call)
      and (line.entry.group, line.entry.number) <= (call.group, call.number) {
    line.is_reached
      and line.estimated_at == if line.entry.number == call.number { some(call.at) } else { none }
  } else {
    not line.is_reached and line.estimated_at == pace.next_at + Duration.from_seconds(line.offset)
  }
}

// In each sale, each lot that's still to come begins as the one before it ends.
spec fn is_back_to_back(lines: [Line]) -> Bool {
  every i, line in lines {
    if i == 0 or lines[i - 1].entry.sale != line.entry.sale {
      line.offset == 0
    } else if lines[i - 1].is_withdrawn or lines[i - 1].is_reached {
      line.offset == lines[i - 1].offset
    } else {
      line.offset == lines[i - 1].offset + lines[i - 1].entry.seconds
    }
  }
}

// Returns the entry that the supplement after `current` adds for a late lot. It goes at the end of
// its kind's group. A kind that's new to the day goes at the end of the sale that ends next.
pub fn late_entry(
  entries: [Entry],
  lot: Lot,
  seconds: LotSeconds,
  sale_count: SaleCount,
  current: Edition,
  now: Moment,
) -> Entry {
  claim if succeeds {
    result.lot == lot and result.added_in == current.number + 1 and result.withdrawn_in is none
  }

  claim if succeeds { result.seconds == seconds }
  claim if succeeds {
    every entry in entries { entry.number < result.number }
  }

  claim if succeeds and every entry in entries { 1 <= entry.sale <= sale_count } {
    1 <= result.sale <= sale_count
  }

  claim if succeeds and kinds_are_grouped(entries) {
    every entry in entries {
      if entry.lot.kind == lot.kind { entry.sale == result.sale and entry.group == result.group }
    }
  }

  number = (entries.map(entry => entry.number).max() else 0) + 1
  (sale, group) = if entries.first_where(entry => entry.lot.kind == lot.kind) is some(same) {
    (same.sale, same.group)
  } else {
    next_to_end = next_sale_to_end(entries, sale_count, current, now)
      else fail auction.too_late("Every sale has ended.")
    (next_to_end, (entries.map(entry => entry.group).max() else 0) + 1)
  }

  late = Entry { number, lot, sale, group, seconds, added_in: current.number + 1 }
  if current.pace(sale).has_passed(late) or current.time_of(entries, late) <= now {
    fail auction.too_late("Its sale has passed the end of that flower group.")
  }

  late
}

// A tie goes to the lowest-numbered sale.
fn next_sale_to_end(
  entries: [Entry],
  sale_count: SaleCount,
  current: Edition,
  now: Moment,
) -> Int? {
  ends = List.filled_by(sale_count, i => (current.end_of(entries, i + 1), i + 1))
  ends.filter(((ends_at, _)) => ends_at > now).min()?.1
}

// Returns the numbers of the lots that have a new time in `lines`, each with that time. They
// include any that `earlier` lacks.
pub fn retimed(earlier: [Line], lines: [Line]) -> List<(Int, Moment)> {
  times = Map.of_pairs(times_in(earlier))
  times_in(lines).filter(((number, at)) => times.get(number) != at)
}

fn times_in(lines: [Line]) -> List<(Int, Moment)> {
  lines.filter_map(line => (line.entry.number, try line.estimated_at))
}

// If one lot runs before another, it still does in any edition, whatever else has come or gone.
// `State.rules` sees to it that a stored entry keeps its place.
pub proof fn order_is_kept(before: [Entry], after: [Entry], first: Edition, second: Edition) {
  spec was = timetable(before, first)
  spec now = timetable(after, second)
  claim every i in 0..was.size {
    every j in i + 1..was.size {
      every k in 0..now.size {
        every l in 0..now.size {
          if was[i].entry.number != was[j].entry.number
              and has_same_place(was[i].entry, now[k].entry)
              and has_same_place(was[j].entry, now[l].entry) {
            k < l
          }
        }
      }
    }
  }
}

spec fn has_same_place(a: Entry, b: Entry) -> Bool {
  a.sale == b.sale and a.group == b.group and a.number == b.number
}
