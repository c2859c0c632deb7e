// Turns a day's lots into a catalog, and a catalog into a running order with times.
import ./auction { Kind, Lot, LotSeconds, SaleCount }
import ./rotation { Standings }
import ./sales

// A published lot. The running order is by `sale`, then `group` and then `number`, so it isn't
// stored anywhere, and one entry can't affect the order of two others.
pub data Entry { number: Int, lot: Lot, sale: Int, group: Int, seconds: LotSeconds }

pub spec fn runs_before(a: Entry, b: Entry) -> Bool {
  (a.sale, a.group, a.number) < (b.sale, b.group, b.number)
}

// Returns the first edition of a catalog, numbered from 1. `lots` are in the order of their entry.
pub fn compile(
  lots: [Lot],
  kinds: Map<Text, Kind>,
  sale_count: SaleCount,
  standings: Standings,
) -> List<Entry> {
  claim is_permutation(result.map(entry => entry.lot), lots)
  claim every i, entry in result { entry.number == i + 1 }
  claim rotation.furthest_behind_go_first(result.map(entry => entry.lot), standings)
  claim kinds_are_grouped(result)

  Plan { sale_of, group_of } = plan(lots, kinds, sale_count)
  ordered = rotation.order(lots, standings, group_of)
  var entries = List<Entry>()
  for i, lot in ordered {
    entries.push(Entry {
      number: i + 1,
      lot,
      sale: sale_of.get(lot.kind) else panic("every kind has a sale"),
      group: group_of.get(lot.kind) else panic("every kind has a group"),
      seconds: seconds_per_lot(kinds, lot.kind),
    })
  }

  entries
}

// The lots of one kind share a sale and a group, so they run in the order of their numbers.
pub spec fn kinds_are_grouped(entries: [Entry]) -> Bool {
  every a in entries {
    every b in entries {
      if a.lot.kind == b.lot.kind { a.sale == b.sale and a.group == b.group }
    }
  }
}

// Each kind's sale, counting from 1, and its group's rank among all of the day's.
data Plan { sale_of: Map<Text, Int> = Map(), group_of: Map<Text, Int> = Map() }

fn plan(lots: [Lot], kinds: Map<Text, Kind>, sale_count: SaleCount) -> Plan {
  var seconds = Map<Text, Int>()
  for lot in lots {
    seconds.get_or_insert(lot.kind, 0) += seconds_per_lot(kinds, lot.kind)
  }

  offered = seconds.keys()
  var planned = Plan {}
  for sale, groups in sales.arrange(seconds.values(), sale_count) {
    for group in groups {
      planned.sale_of[offered[group]] = sale + 1
      planned.group_of[offered[group]] = planned.group_of.size
    }
  }

  planned
}

fn seconds_per_lot(kinds: Map<Text, Kind>, kind: Str) -> LotSeconds {
  kinds.get(kind)?.seconds_per_lot else panic("kinds are never removed")
}

// `offset` is the estimated number of seconds from the start of the sales to this lot.
pub data Line { entry: Entry, offset: Int }

// Returns the running order, sale by sale.
pub fn timetable(entries: [Entry]) -> List<Line> {
  claim is_permutation(result.map(line => line.entry), entries)
  claim every i in 0..result.size {
    every j in 0..i { not runs_before(result[i].entry, result[j].entry) }
  }

  claim is_back_to_back(result)

  ordered = entries.sorted_by(entry => (entry.sale, entry.group, entry.number))
  var lines = List<Line>()
  for at, entry in ordered {
    invariant lines.map(line => line.entry) == ordered[..at]

    offset = if lines.last() is some(last) and last.entry.sale == entry.sale {
      last.offset + last.entry.seconds
    } else {
      0
    }

    lines.push(Line { entry, offset })
  }

  lines
}

// Each sale begins at the start, and each of its lots begins as the one before it ends.
spec fn is_back_to_back(lines: [Line]) -> Bool {
  every i, line in lines {
    if i > 0 and lines[i - 1].entry.sale == line.entry.sale {
      line.offset == lines[i - 1].offset + lines[i - 1].entry.seconds
    } else {
      line.offset == 0
    }
  }
}
