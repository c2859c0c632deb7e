// The routes that keep a catalog true while its sales run.
import json { Json }
import time { Date }
import server/http { Request, Response, Staff }
import server/verbs { Verbs }
import ./access
import ./publishing
import ./state { database, State }

pub fn add_routes(edit router: http.Router<Text>) {
  router.write("POST /days/:date/calls", call)
  router.write("POST /days/:date/holds", hold)
}

data CallBody is Json { number: Int }

fn call(caller: Staff<Text>, request: Request, date: Date, body: CallBody) -> Response {
  database.write(request, caller, (state, tx) => {
    access.check_auctioneer(tx)
    state.call(date, body.number, tx.now)
    issued(state, date)
  })
}

data HoldBody is Json { sale: Int, until: Moment }

fn hold(caller: Staff<Text>, request: Request, date: Date, body: HoldBody) -> Response {
  database.write(request, caller, (state, tx) => {
    access.check_auctioneer(tx)
    state.hold(date, body.sale, body.until, tx.now)
    issued(state, date)
  })
}

fn issued(state: State, date: Date) -> Response {
  http.json_of(201, publishing.supplement_reply(state, date, state.latest_edition(date)))
}
