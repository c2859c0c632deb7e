// The routes for setting up each day's auction.
import error
import json { Json }
import time { Date }
import server/http { Anyone, Request, Response, Staff }
import server/verbs { Verbs }
import ./auction { Day, SaleCount }
import ./state { database }

pub fn add_routes(edit router: http.Router<Text>) {
  router.read("GET /days", list)
  router.read("GET /days/:date", show)
  router.write("PUT /days/:date", put)
}

data DayReply is Json { date: Date, starts_at: Moment, sales: Int, published_at: Moment? }

fn day_reply(date: Date, day: Day) -> DayReply {
  DayReply { date, starts_at: day.starts_at, sales: day.sale_count, published_at: day.published_at }
}

data DaysReply is Json { days: List<DayReply>, next: Text? }
data Cursor is http.Query { from: Text = "" }

fn list(_: Anyone, request: Request, cursor: Cursor) -> DaysReply {
  database.read(request, state => {
    page = state.days.all().reversed().page(cursor.from, 50, (date, day) => day_reply(date, day))
    DaysReply { days: page.items, next: page.next }
  })
}

fn show(_: Anyone, request: Request, date: Date) -> DayReply {
  database.read(request, state => day_reply(date, error.found(state.days.get(date))))
}

data DayBody is Json { starts_at: Moment, sales: SaleCount }

fn put(caller: Staff<Text>, request: Request, date: Date, body: DayBody) -> Response {
  database.write(request, caller, (state, tx) => {
    if state.days.get(date) is some(current) { current.check_unpublished() }
    day = Day { starts_at: body.starts_at, sale_count: body.sales }
    error.check(
      auction.falls_on(day.starts_at, date),
      "The start isn't on that date.",
      code: "bad_start",
    )
    error.check(not day.has_begun(tx.now), "The start has passed.", code: "bad_start")
    state.days.put(date, day)
    http.json_of(200, day_reply(date, day))
  })
}
