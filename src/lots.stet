// The routes with which growers enter, edit and withdraw their lots.
import error
import json { Json }
import time { Date }
import server/http { Request, Response, SignedIn }
import server/saved_state { Tx }
import server/verbs { Verbs }
import ./access
import ./auction { KindId, Lot, NewDescription, Stems }
import ./catalog { Entry }
import ./state { database, State }

pub fn add_routes(edit router: http.Router<Text>) {
  router.read("GET /days/:date/lots", list)
  router.write("POST /days/:date/lots", enter)
  router.write("PUT /days/:date/lots/:id", edit_draft)
  router.write("DELETE /days/:date/lots/:id", withdraw)

  // This reads and settles a whole day, as publishing does, so it has the same limit.
  router.with(http.Options { cpu: 10s }, group => {
    group.write("POST /days/:date/withdrawals", withdraw_all)
  })
}

type Status = draft | listed | withdrawn

data LotReply is Json {
  id: Text,
  status: Status,
  number: Int?,
  grower: Text,
  kind: Text,
  description: Text,
  stems: Int,
}

data LotsReply is Json { lots: List<LotReply> }

fn draft_reply(lot: Lot) -> LotReply {
  LotReply {
    id: lot.id,
    status: :draft,
    number: none,
    grower: lot.grower_name,
    kind: lot.kind,
    description: lot.description,
    stems: lot.stems,
  }
}

fn entry_reply(entry: Entry) -> LotReply {
  status: Status = if entry.withdrawn_in is none { :listed } else { :withdrawn }
  LotReply { ..draft_reply(entry.lot), status, number: entry.number }
}

fn visible_drafts(state: State, date: Date, viewer: Str, role: Int) -> List<Lot> {
  claim every lot in result { lot.grower_id == viewer or role >= access.auctioneer_role }
  claim every id: Text {
    if state.drafts.row((date, id)) is some(lot) and lot.grower_id == viewer { result.has(lot) }
  }

  if access.sees_every_lot(role) { return state.drafts_on(date) }
  state.drafts.all_with_key(it => it.grower, (date, viewer)).values()
}

fn list(caller: SignedIn<Text>, request: Request, date: Date) -> LotsReply {
  database.read(request, state => {
    _ = error.found(state.days.get(date))
    drafts = visible_drafts(state, date, caller.id, caller.role)
    entries = if access.sees_every_lot(caller.role) {
      state.entries_on(date)
    } else {
      state.entries.all_with_key(it => it.grower, (date, caller.id)).values()
    }

    LotsReply {
      lots: drafts.map(lot => draft_reply(lot)) + entries.map(entry => entry_reply(entry)),
    }
  })
}

data LotBody is Json { kind: KindId, description: NewDescription, stems: Stems }

// Returns the caller's lot, or fails if they may not offer it.
fn checked_lot(state: State, tx: Tx, id: Str, body: LotBody) -> Lot {
  access.check_grower(tx)
  state.check_kind(body.kind)
  grower = tx.members.get(tx.user_id) else panic("the caller is a member")
  Lot {
    id,
    grower_id: tx.user_id,
    grower_name: grower.name,
    kind: body.kind,
    description: body.description,
    stems: body.stems,
  }
}

fn enter(caller: SignedIn<Text>, request: Request, date: Date, body: LotBody) -> Response {
  database.write(request, caller, (state, tx) => {
    id = tx.new_id()
    lot = checked_lot(state, tx, id, body)
    listed = state.accept(date, lot, tx.now)
    http.json_of(201, if listed is some(entry) { entry_reply(entry) } else { draft_reply(lot) })
  })
}

fn edit_draft(
  caller: SignedIn<Text>,
  request: Request,
  date: Date,
  id: Str,
  body: LotBody,
) -> Response {
  database.write(request, caller, (state, tx) => {
    lot = checked_lot(state, tx, id, body)
    day = error.found(state.days.get(date))
    day.check_unpublished()
    day.check_not_begun(tx.now)
    access.check_visible(tx, error.found(state.drafts.get((date, id))))
    state.drafts.put((date, id), lot)
    http.json_of(200, draft_reply(lot))
  })
}

fn withdraw(caller: SignedIn<Text>, request: Request, date: Date, id: Str) -> Response {
  database.write(request, caller, (state, tx) => {
    if state.drafts.get((date, id)) is some(draft) {
      access.check_visible(tx, draft)
      state.drafts.remove((date, id))
    } else {
      entry = error.found(state.entry_for(date, id))
      access.check_visible(tx, entry.lot)
      if not access.may_withdraw_when_due(tx.role) and state.may_be_sold(date, entry, tx.now) {
        fail auction.too_late("That lot's time has come, so it may have been sold.")
      }

      state.withdraw(date, entry.number, tx.now)
    }

    http.empty(204)
  })
}

data WithdrawalBody is Json { grower: Text }

fn withdraw_all(
  caller: SignedIn<Text>,
  request: Request,
  date: Date,
  body: WithdrawalBody,
) -> Response {
  database.write(request, caller, (state, tx) => {
    grower_id = access.grower_to_withdraw(tx, body.grower)
    day = error.found(state.days.get(date))
    lots = if day.is_published() {
      if not access.may_withdraw_when_due(tx.role) and day.has_begun(tx.now) {
        fail auction.too_late("That day's sales have begun, so ask the auctioneer.")
      }

      state.withdraw_all(date, grower_id, tx.now).map(entry => entry_reply(entry))
    } else {
      state.remove_drafts(date, grower_id)
        .map(lot => LotReply { ..draft_reply(lot), status: :withdrawn })
    }

    http.json_of(200, LotsReply { lots })
  })
}
