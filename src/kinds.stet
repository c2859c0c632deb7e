// The routes for the kinds of flower that the auction sells.
import error
import json { Json }
import time { Date }
import server/http { Anyone, Request, Response, Staff }
import server/verbs { Verbs }
import ./auction { Kind, KindId, LotSeconds, NewKindName }
import ./rotation { Places }
import ./state { database }

pub fn add_routes(edit router: http.Router<Text>) {
  router.read("GET /kinds", list)
  router.write("PUT /kinds/:kind", put)
  router.read("GET /kinds/:kind/standings", standings)
}

data KindReply is Json { kind: Text, name: Text, seconds_per_lot: Int }
data KindsReply is Json { kinds: List<KindReply> }

fn kind_reply(id: Str, kind: Kind) -> KindReply {
  KindReply { kind: id, name: kind.name, seconds_per_lot: kind.seconds_per_lot }
}

fn list(_: Anyone, request: Request) -> KindsReply {
  database.read(request, state => {
    KindsReply { kinds: state.kinds.all().map(row => kind_reply(row.key(), row.value())) }
  })
}

data KindBody is Json { name: NewKindName, seconds_per_lot: LotSeconds }

fn put(caller: Staff<Text>, request: Request, kind: KindId, body: KindBody) -> Response {
  database.write(request, caller, (state, _) => {
    saved = Kind { name: body.name, seconds_per_lot: body.seconds_per_lot }
    state.kinds.put(kind, saved)
    http.json_of(200, kind_reply(kind, saved))
  })
}

data StandingReply is Json { grower: Text, behind: Places, last_led: Date? }
data StandingsReply is Json { standings: List<StandingReply> }

// Anyone could work these out from the catalogs, so they're public, and a grower can check a turn.
fn standings(_: Anyone, request: Request, kind: KindId) -> StandingsReply {
  everyone = database.members()
  database.read(request, state => {
    _ = error.found(state.kinds.get(kind))
    replies = state.standings.all().under(kind).map(row => {
      grower = everyone.get(row.key().1) else panic("members are never removed")
      StandingReply {
        grower: grower.name,
        behind: row.value().behind,
        last_led: row.value().last_led,
      }
    })

    StandingsReply { standings: replies.sorted_by(reply => -reply.behind.units) }
  })
}
