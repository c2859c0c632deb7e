type Grower = ann | bo | cy
type Flower = rose | tulip | iris | lily

fn kinds() -> Map<Text, Kind> {
  var all = Map<Text, Kind>()
  all["rose"] = Kind { name: "Rose", seconds_per_lot: 60 }
  all["tulip"] = Kind { name: "Tulip", seconds_per_lot: 30 }
  all["iris"] = Kind { name: "Iris", seconds_per_lot: 20 }
  all["lily"] = Kind { name: "Lily", seconds_per_lot: 10 }
  all
}

fn lot(id: Int, grower: Grower, flower: Flower) -> Lot {
  Lot {
    id: "{id}",
    grower_id: grower.name,
    grower_name: grower.name,
    kind: flower.name,
    description: "Red",
    stems: 50,
  }
}

fn first_edition(offers: [(Grower, Flower)], sale_count: SaleCount) -> List<Entry> {
  lots = List.filled_by(offers.size, i => lot(i, offers[i].0, offers[i].1))
  compile(lots, kinds(), sale_count, Standings(), Interest())
}

const start = Moment.epoch()

// An edition before any call or hold.
fn numbered(number: Int) -> Edition { Edition { number, starts_at: start } }

// Returns the lines to which supplement `edition` gives a new time.
fn retimed_by(entries: [Entry], edition: Int) -> List<Line> {
  lines = timetable(entries, numbered(edition))
  retimed(timetable(entries, numbered(edition - 1)), lines).map(((number, at)) => {
    line = lines.first_where(line => line.entry.number == number) else panic("it has a line")
    expect line.estimated_at == at
    line
  })
}

// Each line is its number, sale, kind, grower and offset.
fn printed(lines: [Line]) -> List<Text> {
  lines.map(Line { entry, offset, .. } => {
    "#{entry.number} {entry.sale} {entry.lot.kind} {entry.lot.grower_id} {offset}s"
  })
}

const six_lots: List<(Grower, Flower)> = [
  (:ann, :tulip),
  (:ann, :rose),
  (:ann, :tulip),
  (:cy, :iris),
  (:bo, :rose),
  (:bo, :tulip),
]

expect timetable(first_edition([], 2), numbered(0)).is_empty()

test "a catalog is grouped by kind, numbered through and timed in each sale" {
  expect printed(timetable(first_edition(six_lots, 2), numbered(0))) == [
    "#1 1 rose ann 0s",
    "#2 1 rose bo 60s",
    "#3 2 tulip ann 0s",
    "#4 2 tulip bo 30s",
    "#5 2 tulip ann 60s",
    "#6 2 iris cy 90s",
  ]
}

test "a first edition runs in the order of its numbers, with each kind in one stretch" (
  drawn: List<(Grower, Flower)>,
  sale_count: SaleCount,
) {
  entries = first_edition(drawn, sale_count)
  expect timetable(entries.reversed(), numbered(0)).map(line => line.entry) == entries
  expect entries.all(entry => 1 <= entry.sale <= sale_count)

  var stretches = entries.map(entry => entry.lot.kind)
  stretches.dedup()
  expect Set.of(stretches).size == stretches.size
}

test "a sale runs from its own pace, and the lots down to the called one are reached" {
  var entries = first_edition(six_lots, 2), edition = numbered(2)
  entries[2].withdrawn_in = 1
  edition.paces[2] = Pace {
    last_call: Call { group: entries[4].group, number: 5, at: start + 7s },
    next_at: start + 100s,
  }

  lines = timetable(entries, edition)
  expect lines.map(line => line.is_reached) == [false, false, false, true, true, false]
  expect lines.map(line => line.estimated_at?.seconds()) == [0, 60, none, none, 7, 100]
  expect [1, 2].map(sale => edition.end_of(entries, sale).seconds()) == [120, 120]
}

fn add_late(edit entries: List<Entry>, flower: Flower, sale_count: SaleCount, edition: Int) {
  seconds = seconds_per_lot(kinds(), flower.name)
  late = lot(entries.size, :cy, flower)
  entries.push(late_entry(entries, late, seconds, sale_count, numbered(edition - 1), start - 1h))
}

test "a late lot ends its group, and a late kind ends the shortest sale" {
  var entries = first_edition(six_lots, 2)
  add_late(edit entries, :tulip, 2, 1)
  add_late(edit entries, :lily, 2, 2)
  expect printed(retimed_by(entries, 1)) == ["#7 2 tulip cy 90s", "#6 2 iris cy 120s"]
  expect printed(retimed_by(entries, 2)) == ["#8 1 lily cy 120s"]
}

test "a withdrawal brings the rest of its sale forward, and frees no number" {
  var entries = first_edition(six_lots, 2)
  entries[5].withdrawn_in = 1
  entries[3].withdrawn_in = 2
  add_late(edit entries, :iris, 2, 3)
  expect retimed_by(entries, 1).is_empty()
  expect printed(retimed_by(entries, 2)) == ["#5 2 tulip ann 30s"]
  expect printed(retimed_by(entries, 3)) == ["#7 2 iris cy 60s"]
}

test "withdrawn lots don't count when a late kind picks the sale that ends first" {
  // The first sale takes 120s and the second 110s, until a rose's 60s are withdrawn.
  var entries = first_edition(six_lots, 2)
  expect late_entry(entries, lot(6, :cy, :lily), 10, 2, numbered(0), start - 1h).sale == 2

  entries[0].withdrawn_in = 1
  add_late(edit entries, :lily, 2, 2)
  expect printed(retimed_by(entries, 2)) == ["#7 1 lily cy 60s"]
}

test "a kind whose lots are all withdrawn keeps its group, though another sale is empty" {
  var entries = first_edition([(:ann, :rose), (:bo, :tulip)], 3)
  entries[1].withdrawn_in = 1
  add_late(edit entries, :lily, 3, 2)
  add_late(edit entries, :tulip, 3, 3)
  expect printed(retimed_by(entries, 3)) == ["#4 2 tulip cy 0s", "#3 2 lily cy 30s"]
}

type Step = add(Flower) | withdraw(u8)
type FewSales = Int where 1 <= it <= 3

// The buyer has a paper catalog, with each sale's numbers in order and a time for each, and marks
// it up by hand from each supplement.
test "a buyer who applies each supplement has the current catalog" (
  drawn: List<(Grower, Flower)>,
  steps: List<Step>,
  sale_count: FewSales,
) {
  var entries = first_edition(drawn, sale_count)
  var paper = List.filled_by(sale_count, i => entries.filter(entry => entry.sale == i + 1))
  var times = Map.of(timetable(entries, numbered(0)), line => (line.entry.number, line.offset))
  var editions = List.filled(1, printed(timetable(entries, numbered(0))))
  for step in steps {
    edition = editions.size
    match step {
      :add(flower) => {
        add_late(edit entries, flower, sale_count, edition)
        added = entries[entries.size - 1]
        edit sale = paper[added.sale - 1]
        sale.insert(
          sale.find_last_where(entry => entry.lot.kind == flower.name).map(at => at + 1)
            else sale.size,
          added,
        )
      }
      :withdraw(at) => {
        if entries.is_empty() or entries[Int(at) % entries.size].withdrawn_in is not none {
          continue
        }

        edit withdrawn = entries[Int(at) % entries.size]
        withdrawn.withdrawn_in = edition
        _ = times.swap_remove(withdrawn.number)
      }
    }

    for line in retimed_by(entries, edition) { times[line.entry.number] = line.offset }

    lines = timetable(entries, numbered(edition))
    expect lines.map(line => line.entry.number)
      == paper.flat_map(sale => sale.map(entry => entry.number))
    expect times == Map.of(
      lines.filter(line => not line.is_withdrawn),
      line => (line.entry.number, line.offset),
    )
    editions.push(printed(lines))
  }

  for edition, lines in editions {
    expect printed(timetable(entries, numbered(edition))) == lines
  }
}

test "a grower counts in each group by itself" {
  var entries = first_edition([(:ann, :rose), (:ann, :rose), (:bo, :rose), (:ann, :tulip)], 1)
  for edit entry in entries {
    if entry.lot.id is "0" | "3" { entry.withdrawn_in = entry.number }
  }

  expect counted_lots(entries).map(lot => lot.id) == ["0", "2", "1"]
}
