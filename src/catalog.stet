// Turns a day's lots into a catalog, and a catalog into a running order with times.
import ./auction { Kind, Lot, LotSeconds, SaleCount }
import ./interest { Interest }
import ./rotation { Standings }
import ./sales

// A published lot. The running order is by `sale`, then `group` and then `number`, so it isn't
// stored anywhere, and one entry can't affect the order of two others.
//
// The catalog as first published is edition 0, and supplement n makes edition n.
pub data Entry {
  number: Int,
  lot: Lot,
  sale: Int,
  group: Int,
  seconds: LotSeconds,
  added_in: Int = 0,
  withdrawn_in: Int? = none,
}

pub type Change = addition | withdrawal

// One change to a published catalog.
pub data Supplement { change: Change, lot_number: Int, issued_at: Moment }

pub spec fn runs_before(a: Entry, b: Entry) -> Bool {
  (a.sale, a.group, a.number) < (b.sale, b.group, b.number)
}

// Returns the first edition of a catalog, numbered from 1. `lots` are in the order of their entry.
pub fn compile(
  lots: [Lot],
  kinds: Map<Text, Kind>,
  sale_count: SaleCount,
  standings: Standings,
  demand: Interest,
) -> List<Entry> {
  claim is_permutation(result.map(entry => entry.lot), lots)
  claim is_first_edition(result, sale_count)
  claim rotation.furthest_behind_go_first(result.map(entry => entry.lot), standings)
  claim rotation.first_lots_go_first(result.map(entry => entry.lot))
  claim kinds_are_grouped(result)
  claim every entry in result { kinds.get(entry.lot.kind)?.seconds_per_lot == entry.seconds }

  Plan { sale_of, group_of } = plan(lots, kinds, sale_count, demand)
  ordered = rotation.order(lots, standings, group_of)
  var entries = List<Entry>()
  for i, lot in ordered {
    entries.push(Entry {
      number: i + 1,
      lot,
      sale: sale_of.get(lot.kind) else panic("every kind has a sale"),
      group: group_of.get(lot.kind) else panic("every kind has a group"),
      seconds: seconds_per_lot(kinds, lot.kind),
    })
  }

  entries
}

pub spec fn is_first_edition(entries: [Entry], sale_count: Int) -> Bool {
  every i, entry in entries {
    entry.number == i + 1
      and 1 <= entry.sale <= sale_count
      and entry.added_in == 0
      and entry.withdrawn_in is none
  }
}

// The lots of one kind share a sale and a group, so they run in the order of their numbers.
pub spec fn kinds_are_grouped(entries: [Entry]) -> Bool {
  every a in entries {
    every b in entries {
      if a.lot.kind == b.lot.kind { a.sale == b.sale and a.group == b.group }
    }
  }
}

// A grower counts in a group while one of their first-edition lots in it isn't withdrawn. Their
// withdrawn lots stay in this list, so that they keep the place in which they were published.
pub spec fn lots_that_count(group: [Entry]) -> [Lot] {
  group
    .map(entry => entry.lot)
    .filter(
      lot => group.any(entry => entry.lot.grower_id == lot.grower_id and entry.withdrawn_in is none)
    )
}

// `group` has one kind's first-edition entries, in their published order.
pub fn counted_lots(group: [Entry]) -> List<Lot> {
  claim result == lots_that_count(group)

  selling = group.filter(entry => entry.withdrawn_in is none)
  growers = Set.of(selling.map(entry => entry.lot.grower_id))
  prove every id: Text {
    growers.has(id) == group.any(entry => entry.lot.grower_id == id and entry.withdrawn_in is none)
  }

  group.map(entry => entry.lot).filter(lot => growers.has(lot.grower_id))
}

// Each kind's sale, counting from 1, and its group's rank among all of the day's.
data Plan { sale_of: Map<Text, Int> = Map(), group_of: Map<Text, Int> = Map() }

fn plan(lots: [Lot], kinds: Map<Text, Kind>, sale_count: SaleCount, demand: Interest) -> Plan {
  claim every _, sale in result.sale_of { 1 <= sale <= sale_count }

  var seconds = Map<Text, Int>()
  for lot in lots {
    seconds.get_or_insert(lot.kind, 0) += seconds_per_lot(kinds, lot.kind)
  }

  offered = seconds.keys()
  shared_buyers = offered.map(a => offered.map(b => demand.shared_buyers(a, b)))
  var planned = Plan {}
  for sale, groups in sales.arrange(seconds.values(), shared_buyers, sale_count) {
    for group in groups {
      planned.sale_of[offered[group]] = sale + 1
      planned.group_of[offered[group]] = planned.group_of.size
    }
  }

  planned
}

fn seconds_per_lot(kinds: Map<Text, Kind>, kind: Str) -> LotSeconds {
  kinds.get(kind)?.seconds_per_lot else panic("kinds are never removed")
}

// `offset` is the estimated number of seconds from the start of the sales to this lot. A withdrawn
// lot keeps its line, and takes no time.
pub data Line { entry: Entry, is_withdrawn: Bool, offset: Int }

pub fn Line.end(self) -> Int {
  if @is_withdrawn { @offset } else { @offset + @entry.seconds }
}

// Returns one edition's running order, sale by sale.
pub fn timetable(entries: [Entry], edition: Int) -> List<Line> {
  claim is_permutation(
    result.map(line => line.entry),
    entries.filter(entry => entry.added_in <= edition),
  )
  claim every i in 0..result.size {
    every j in 0..i { not runs_before(result[i].entry, result[j].entry) }
  }

  claim every line in result {
    line.is_withdrawn == (line.entry.withdrawn_in is some(since) and since <= edition)
  }

  claim is_back_to_back(result)

  ordered = entries
    .filter(entry => entry.added_in <= edition)
    .sorted_by(entry => (entry.sale, entry.group, entry.number))
  var lines = List<Line>()
  for at, entry in ordered {
    invariant lines.map(line => line.entry) == ordered[..at]

    is_withdrawn = entry.withdrawn_in is some(since) and since <= edition
    offset = if lines.last() is some(last) and last.entry.sale == entry.sale {
      last.end()
    } else {
      0
    }

    lines.push(Line { entry, is_withdrawn, offset })
  }

  lines
}

// Each sale begins at the start, and each of its lots begins as the one before it ends.
spec fn is_back_to_back(lines: [Line]) -> Bool {
  every i, line in lines {
    if i == 0 or lines[i - 1].entry.sale != line.entry.sale {
      line.offset == 0
    } else if lines[i - 1].is_withdrawn {
      line.offset == lines[i - 1].offset
    } else {
      line.offset == lines[i - 1].offset + lines[i - 1].entry.seconds
    }
  }
}

// Returns the entry that supplement `edition` adds for a late lot. It goes at the end of its kind's
// group. A kind that's new to the day goes at the end of the sale that ends first.
pub fn late_entry(
  entries: [Entry],
  lot: Lot,
  seconds: LotSeconds,
  sale_count: SaleCount,
  edition: Int,
) -> Entry {
  claim result.lot == lot and result.added_in == edition and result.withdrawn_in is none
  claim result.seconds == seconds
  claim every entry in entries { entry.number < result.number }
  claim if every entry in entries { 1 <= entry.sale <= sale_count } {
    1 <= result.sale <= sale_count
  }

  claim if kinds_are_grouped(entries) {
    every entry in entries {
      if entry.lot.kind == lot.kind { entry.sale == result.sale and entry.group == result.group }
    }
  }

  number = (entries.map(entry => entry.number).max() else 0) + 1
  (sale, group) = if entries.first_where(entry => entry.lot.kind == lot.kind) is some(same) {
    (same.sale, same.group)
  } else {
    (shortest_sale(entries, sale_count), (entries.map(entry => entry.group).max() else 0) + 1)
  }

  Entry { number, lot, sale, group, seconds, added_in: edition }
}

fn shortest_sale(entries: [Entry], sale_count: SaleCount) -> Int {
  var lengths = List.filled(sale_count, 0)
  for entry in entries {
    if entry.withdrawn_in is none { lengths[entry.sale - 1] += entry.seconds }
  }

  (lengths.find_min_by(length => length) else panic("a day has a sale")) + 1
}

// Returns the lines to which supplement `edition` gives a new time, including any that it adds.
pub fn retimed(entries: [Entry], edition: Int) -> List<Line> {
  earlier = Map.of(timetable(entries, edition - 1), line => (line.entry.number, line.offset))
  timetable(entries, edition)
    .filter(line => not line.is_withdrawn and earlier.get(line.entry.number) != line.offset)
}

// If one lot runs before another, it still does in any edition, whatever else has come or gone.
// `State.rules` sees to it that a stored entry keeps its place.
pub proof fn order_is_kept(before: [Entry], after: [Entry], first: Int, second: Int) {
  spec was = timetable(before, first)
  spec now = timetable(after, second)
  claim every i in 0..was.size {
    every j in i + 1..was.size {
      every k in 0..now.size {
        every l in 0..now.size {
          if was[i].entry.number != was[j].entry.number
              and has_same_place(was[i].entry, now[k].entry)
              and has_same_place(was[j].entry, now[l].entry) {
            k < l
          }
        }
      }
    }
  }
}

spec fn has_same_place(a: Entry, b: Entry) -> Bool {
  a.sale == b.sale and a.group == b.group and a.number == b.number
}
