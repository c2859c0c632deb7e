// The routes that keep a catalog true while its sales run, and show how far they have got.
import json { Json }
import time { Date }
import server/http { Anyone, Request, Response, Staff }
import server/verbs { Verbs }
import ./access
import ./catalog { Edition, Entry, Line }
import ./publishing
import ./state { database, State }

pub fn add_routes(edit router: http.Router<Text>) {
  router.write("POST /days/:date/calls", call)
  router.write("POST /days/:date/holds", hold)
  router.read("GET /days/:date/board", show_board)
}

data CallBody is Json { number: Int }

fn call(caller: Staff<Text>, request: Request, date: Date, body: CallBody) -> Response {
  database.write(request, caller, (state, tx) => {
    access.check_auctioneer(tx)
    state.call(date, body.number, tx.now)
    issued(state, date)
  })
}

data HoldBody is Json { sale: Int, until: Moment }

fn hold(caller: Staff<Text>, request: Request, date: Date, body: HoldBody) -> Response {
  database.write(request, caller, (state, tx) => {
    access.check_auctioneer(tx)
    state.hold(date, body.sale, body.until, tx.now)
    issued(state, date)
  })
}

fn issued(state: State, date: Date) -> Response {
  http.json_of(201, publishing.supplement_reply(state, date, state.current_edition_number(date)))
}

// This counts and times just the group's lots that are still to come.
data GroupReply is Json { kind: Text, lots: Int, starts_at: Moment, ends_at: Moment }
data SaleReply is Json { sale: Int, last_called: Int?, ends_at: Moment, groups: List<GroupReply> }
data BoardReply is Json { edition: Int, sales: List<SaleReply> }

fn group_reply(to_come: [Line], next_at: Moment) -> GroupReply {
  (first, last) = (to_come[0], to_come[to_come.size - 1])
  GroupReply {
    kind: first.entry.lot.kind,
    lots: to_come.size,
    starts_at: next_at + Duration.from_seconds(first.offset),
    ends_at: next_at + Duration.from_seconds(last.end()),
  }
}

fn board_reply(entries: [Entry], sale_count: Size, edition: Edition) -> BoardReply {
  var sales = List.filled_by(sale_count, i => SaleReply {
    sale: i + 1,
    last_called: edition.pace(i + 1).last_call?.number,
    ends_at: edition.end_of(entries, i + 1),
    groups: [],
  })

  to_come = catalog.timetable(entries, edition).filter(line => line.is_to_come())
  for group in to_come.chunks_by(line => (line.entry.sale, line.entry.group)) {
    sale = group[0].entry.sale
    sales[sale - 1].groups.push(group_reply(group, edition.pace(sale).next_at))
  }

  BoardReply { edition: edition.number, sales }
}

fn show_board(_: Anyone, request: Request, date: Date) -> BoardReply {
  database.read(request, state => {
    day = state.published_day(date)
    board_reply(state.entries_on(date), day.sale_count, state.current_edition(date, day))
  })
}
