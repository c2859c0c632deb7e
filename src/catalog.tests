type Grower = ann | bo | cy
type Flower = rose | tulip | iris | lily

fn kinds() -> Map<Text, Kind> {
  var all = Map<Text, Kind>()
  all["rose"] = Kind { name: "Rose", seconds_per_lot: 60 }
  all["tulip"] = Kind { name: "Tulip", seconds_per_lot: 30 }
  all["iris"] = Kind { name: "Iris", seconds_per_lot: 20 }
  all["lily"] = Kind { name: "Lily", seconds_per_lot: 10 }
  all
}

fn lot(id: Int, grower: Grower, flower: Flower) -> Lot {
  Lot {
    id: "{id}",
    grower_id: grower.name,
    grower_name: grower.name,
    kind: flower.name,
    description: "Red",
    stems: 50,
  }
}

fn first_edition(offers: [(Grower, Flower)], sale_count: SaleCount) -> List<Entry> {
  lots = List.filled_by(offers.size, i => lot(i, offers[i].0, offers[i].1))
  compile(lots, kinds(), sale_count, Standings())
}

// Each line is its number, sale, kind, grower and offset.
fn printed(lines: [Line]) -> List<Text> {
  lines.map(Line { entry, offset } => {
    "#{entry.number} {entry.sale} {entry.lot.kind} {entry.lot.grower_id} {offset}s"
  })
}

const six_lots: List<(Grower, Flower)> = [
  (:ann, :tulip),
  (:ann, :rose),
  (:ann, :tulip),
  (:cy, :iris),
  (:bo, :rose),
  (:bo, :tulip),
]

expect timetable(first_edition([], 2)).is_empty()

test "a catalog is grouped by kind, numbered through and timed in each sale" {
  expect printed(timetable(first_edition(six_lots, 2))) == [
    "#1 1 rose ann 0s",
    "#2 1 rose bo 60s",
    "#3 2 tulip ann 0s",
    "#4 2 tulip bo 30s",
    "#5 2 tulip ann 60s",
    "#6 2 iris cy 90s",
  ]
}

test "a first edition runs in the order of its numbers, with each kind in one stretch" (
  drawn: List<(Grower, Flower)>,
  sale_count: SaleCount,
) {
  entries = first_edition(drawn, sale_count)
  expect timetable(entries.reversed()).map(line => line.entry) == entries
  expect entries.all(entry => 1 <= entry.sale <= sale_count)

  var stretches = entries.map(entry => entry.lot.kind)
  stretches.dedup()
  expect Set.of(stretches).size == stretches.size
}
