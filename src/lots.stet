// The routes with which growers enter, edit and withdraw their lots.
import error
import json { Json }
import time { Date }
import server/http { Request, Response, SignedIn }
import server/saved_state { Tx }
import server/verbs { Verbs }
import ./access
import ./auction { Description, KindId, Lot, Stems }
import ./state { database, State }

pub fn add_routes(edit router: http.Router<Text>) {
  router.read("GET /days/:date/lots", list)
  router.write("POST /days/:date/lots", enter)
  router.write("PUT /days/:date/lots/:id", edit_draft)
  router.write("DELETE /days/:date/lots/:id", withdraw)
}

data LotReply is Json { id: Text, grower: Text, kind: Text, description: Text, stems: Int }
data LotsReply is Json { lots: List<LotReply> }

fn draft_reply(lot: Lot) -> LotReply {
  LotReply {
    id: lot.id,
    grower: lot.grower_name,
    kind: lot.kind,
    description: lot.description,
    stems: lot.stems,
  }
}

fn list(caller: SignedIn<Text>, request: Request, date: Date) -> LotsReply {
  database.read(request, state => {
    _ = error.found(state.days.get(date))
    drafts = if access.sees_every_lot(caller.role) {
      state.drafts.all().under(date).values()
    } else {
      state.drafts.all_with_key(it => it.grower, (date, caller.id)).values()
    }

    LotsReply { lots: drafts.map(lot => draft_reply(lot)) }
  })
}

data LotBody is Json { kind: KindId, description: Description, stems: Stems }

// Returns the caller's lot, or fails if the day can't take it.
fn checked_lot(state: State, tx: Tx, date: Date, id: Str, body: LotBody) -> Lot {
  access.check_grower(tx)
  day = error.found(state.days.get(date))
  day.check_open(tx.now)
  day.check_unpublished()
  error.check(state.kinds.has(body.kind), "There's no such kind of flower.", code: "unknown_kind")
  grower = tx.members.get(tx.user_id) else panic("the caller is a member")
  Lot {
    id,
    grower_id: tx.user_id,
    grower_name: grower.name,
    kind: body.kind,
    description: body.description,
    stems: body.stems,
  }
}

fn enter(caller: SignedIn<Text>, request: Request, date: Date, body: LotBody) -> Response {
  database.write(request, caller, (state, tx) => {
    id = tx.new_id()
    lot = checked_lot(state, tx, date, id, body)
    state.drafts.insert((date, id), lot)
    http.json_of(201, draft_reply(lot))
  })
}

fn edit_draft(
  caller: SignedIn<Text>,
  request: Request,
  date: Date,
  id: Str,
  body: LotBody,
) -> Response {
  database.write(request, caller, (state, tx) => {
    lot = checked_lot(state, tx, date, id, body)
    access.check_visible(tx, error.found(state.drafts.get((date, id))))
    state.drafts.put((date, id), lot)
    http.json_of(200, draft_reply(lot))
  })
}

fn withdraw(caller: SignedIn<Text>, request: Request, date: Date, id: Str) -> Response {
  database.write(request, caller, (state, tx) => {
    access.check_visible(tx, error.found(state.drafts.get((date, id))))
    state.drafts.remove((date, id))
    http.empty(204)
  })
}
