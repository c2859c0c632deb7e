// The routes that publish a day's catalog and show it.
import json { Json }
import time { Date }
import server/http { Anyone, Request, Response, Staff }
import server/verbs { Verbs }
import ./auction { Day }
import ./catalog { Entry, Line }
import ./state { database }

pub fn add_routes(edit router: http.Router<Text>) {
  router.write("POST /days/:date/publish", publish)
  router.read("GET /days/:date/catalog", show)
}

data Published is Json { date: Date, published_at: Moment, lots: Int }

fn publish(caller: Staff<Text>, request: Request, date: Date) -> Response {
  database.write(request, caller, (state, tx) => {
    state.publish(date, tx.now)
    lots = state.entries.count_under(date)
    http.json_of(201, Published { date, published_at: tx.now, lots })
  })
}

data LineReply is Json {
  number: Int,
  estimated_at: Moment,
  kind: Text,
  grower: Text,
  description: Text,
  stems: Int,
}

data SaleReply is Json { sale: Int, ends_at: Moment, lots: List<LineReply> }
data CatalogReply is Json { date: Date, starts_at: Moment, sales: List<SaleReply> }

fn line_reply(day: Day, line: Line) -> LineReply {
  lot = line.entry.lot
  LineReply {
    number: line.entry.number,
    estimated_at: day.time_at(line.offset),
    kind: lot.kind,
    grower: lot.grower_name,
    description: lot.description,
    stems: lot.stems,
  }
}

fn catalog_reply(date: Date, day: Day, entries: [Entry]) -> CatalogReply {
  var sales = List.filled_by(day.sale_count, i => {
    SaleReply { sale: i + 1, ends_at: day.starts_at, lots: [] }
  })

  for line in catalog.timetable(entries, 0) {
    edit sale = sales[line.entry.sale - 1]
    sale.lots.push(line_reply(day, line))
    sale.ends_at = day.time_at(line.end())
  }

  CatalogReply { date, starts_at: day.starts_at, sales }
}

fn show(_: Anyone, request: Request, date: Date) -> Response {
  database.read(request, state => {
    http.json_of(200, catalog_reply(date, state.published_day(date), state.entries_on(date)))
  })
}
