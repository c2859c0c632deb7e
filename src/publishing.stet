// The routes that publish a day's catalog and show it, with its supplements.
import error
import json { Json }
import time { Date }
import server/http { Anyone, Request, Response, Staff }
import server/verbs { Verbs }
import ./access
import ./auction { Day }
import ./catalog { Change, Edition, Entry, Line, Supplement }
import ./state { database, State }

pub fn add_routes(edit router: http.Router<Text>) {
  // Publishing a full day can take two seconds, and the usual limit is one.
  router.with(http.Options { cpu: 10s }, group => {
    group.read("GET /days/:date/preview", preview)
    group.write("POST /days/:date/publish", publish)
  })

  router.read("GET /days/:date/catalog", show)
  router.read("GET /days/:date/supplements", list_supplements)
  router.read("GET /days/:date/supplements/:edition", show_supplement)
}

data Published is Json { date: Date, published_at: Moment, lots: Int }

fn publish(caller: Staff<Text>, request: Request, date: Date) -> Response {
  // This reads every buyer, so it's kept out of the change. It only guides the layout, and no rule
  // needs it to be up to date.
  interest = database.read(request, state => state.interest())
  database.write(request, caller, (state, tx) => {
    access.check_auctioneer(tx)
    state.publish(date, interest, tx.now)
    lots = state.entries.count_under(date)
    http.json_of(201, Published { date, published_at: tx.now, lots })
  })
}

// A lot has no time once it's withdrawn, or one below it is called.
data LineReply is Json {
  number: Int,
  estimated_at: Moment?,
  withdrawn: Bool,
  reached: Bool,
  kind: Text,
  grower: Text,
  description: Text,
  stems: Int,
}

data SaleReply is Json { sale: Int, ends_at: Moment, lots: List<LineReply> }
data CatalogReply is Json { date: Date, edition: Int, starts_at: Moment, sales: List<SaleReply> }

fn line_reply(line: Line) -> LineReply {
  lot = line.entry.lot
  LineReply {
    number: line.entry.number,
    estimated_at: line.estimated_at,
    withdrawn: line.is_withdrawn,
    reached: line.is_reached,
    kind: lot.kind,
    grower: lot.grower_name,
    description: lot.description,
    stems: lot.stems,
  }
}

fn catalog_reply(date: Date, day: Day, entries: [Entry], edition: Edition) -> CatalogReply {
  claim result.sales.size == day.sale_count
  claim every i, sale in result.sales {
    sale.sale == i + 1 and shows_sale(sale.lots, catalog.timetable(entries, edition), i + 1)
  }

  var sales = List.filled_by(day.sale_count, i => {
    SaleReply { sale: i + 1, ends_at: edition.end_of(entries, i + 1), lots: [] }
  })

  lines = catalog.timetable(entries, edition)
  for at, line in lines {
    invariant sales.size == day.sale_count
    invariant every i, sale in sales {
      sale.sale == i + 1 and shows_sale(sale.lots, lines[..at], i + 1)
    }

    sales[line.entry.sale - 1].lots.push(line_reply(line))
  }

  CatalogReply { date, edition: edition.number, starts_at: day.starts_at, sales }
}

// `shown` has each of that sale's lines, in order, under its own number and time.
spec fn shows_sale(shown: [LineReply], lines: [Line], sale: Int) -> Bool {
  shown.map(reply => (reply.number, reply.withdrawn, reply.reached, reply.estimated_at))
    == lines
      .filter(line => line.entry.sale == sale)
      .map(line => (line.entry.number, line.is_withdrawn, line.is_reached, line.estimated_at))
}

// Shows what publishing now would give, and saves nothing.
fn preview(_: Staff<Text>, request: Request, date: Date) -> Response {
  database.read(request, state => {
    day = error.found(state.days.get(date))
    day.check_unpublished()
    entries = state.compile(date, day, state.interest())
    http.json_of(200, catalog_reply(date, day, entries, state.edition(date, day, 0)))
  })
}

data Wanted is http.Query { edition: Size? }

fn show(_: Anyone, request: Request, date: Date, wanted: Wanted) -> Response {
  database.read(request, state => {
    (day, latest) = (state.published_day(date), state.current_edition_number(date))
    number = wanted.edition else latest
    if number > latest { fail error.not_found("There's no such edition yet.") }
    edition = state.edition(date, day, number)
    http.json_of(200, catalog_reply(date, day, state.entries_on(date), edition))
  })
}

data Summary is Json { edition: Int, issued_at: Moment, change: Change, number: Int }
data SummariesReply is Json { supplements: List<Summary> }
data Since is http.Query { after: Size = 0 }

fn list_supplements(_: Anyone, request: Request, date: Date, since: Since) -> SummariesReply {
  database.read(request, state => {
    _ = state.published_day(date)
    supplements = state.supplements.all().under(date).after((date, since.after)).map(row => {
      Supplement { change, lot_number, issued_at, .. } = row.value()
      Summary { edition: row.key().1, issued_at, change, number: lot_number }
    })

    SummariesReply { supplements }
  })
}

data NewTime is Json { number: Int, estimated_at: Moment }

// `follows` is the number of the line above the lot's own in its sale, if there is one.
pub data SupplementReply is Json {
  edition: Int,
  issued_at: Moment,
  change: Change,
  sale: Int,
  follows: Int?,
  lot: LineReply,
  new_times: List<NewTime>,
}

pub fn supplement_reply(state: State, date: Date, edition: Int) -> SupplementReply {
  day = state.published_day(date)
  Supplement { change, lot_number, issued_at, .. } =
    error.found(state.supplements.get((date, edition)))
  sale = state.entries.get((date, lot_number))?.sale else panic("a supplement names an entry")
  entries = state.entries_on(date).filter(entry => entry.sale == sale)
  earlier = catalog.timetable(entries, state.edition(date, day, edition - 1))
  lines = catalog.timetable(entries, state.edition(date, day, edition))
  at = lines.find_where(line => line.entry.number == lot_number)
    else panic("its edition has the lot")
  SupplementReply {
    edition,
    issued_at,
    change,
    sale,
    follows: lines[..at].last()?.entry.number,
    lot: line_reply(lines[at]),
    new_times: catalog.retimed(earlier, lines)
      .map(((number, estimated_at)) => { NewTime { number, estimated_at } }),
  }
}

fn show_supplement(_: Anyone, request: Request, date: Date, edition: Int) -> SupplementReply {
  database.read(request, state => supplement_reply(state, date, edition))
}
