// The routes for the kinds of flower that the auction sells.
import json { Json }
import server/http { Anyone, Request, Response, Staff }
import server/verbs { Verbs }
import ./auction { Kind, KindId, KindName, LotSeconds }
import ./state { database }

pub fn add_routes(edit router: http.Router<Text>) {
  router.read("GET /kinds", list)
  router.write("PUT /kinds/:kind", put)
}

data KindReply is Json { kind: Text, name: Text, seconds_per_lot: Int }
data KindsReply is Json { kinds: List<KindReply> }

fn kind_reply(id: Str, kind: Kind) -> KindReply {
  KindReply { kind: id, name: kind.name, seconds_per_lot: kind.seconds_per_lot }
}

fn list(_: Anyone, request: Request) -> KindsReply {
  database.read(request, state => {
    KindsReply { kinds: state.kinds.all().map(row => kind_reply(row.key(), row.value())) }
  })
}

data KindBody is Json { name: KindName, seconds_per_lot: LotSeconds }

fn put(caller: Staff<Text>, request: Request, kind: KindId, body: KindBody) -> Response {
  database.write(request, caller, (state, _) => {
    saved = Kind { name: body.name, seconds_per_lot: body.seconds_per_lot }
    state.kinds.put(kind, saved)
    http.json_of(200, kind_reply(kind, saved))
  })
}
