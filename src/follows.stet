// The routes with which a member says which kinds of flower they follow.
import json { Json }
import server/http { Request, Response, SignedIn }
import server/verbs { Verbs }
import ./auction { Followed }
import ./state { database }

pub fn add_routes(edit router: http.Router<Text>) {
  router.read("GET /follows", show)
  router.write("PUT /follows", put)
}

data FollowsBody is Json { kinds: Followed }

fn show(caller: SignedIn<Text>, request: Request) -> FollowsBody {
  database.read(request, state => FollowsBody { kinds: state.follows.get(caller.id) else [] })
}

fn put(caller: SignedIn<Text>, request: Request, body: FollowsBody) -> Response {
  database.write(request, caller, (state, tx) => {
    for kind in body.kinds { state.check_kind(kind) }
    kinds: Followed = Set.of(body.kinds).keys()
    state.follows.put(tx.user_id, kinds)
    http.json_of(200, FollowsBody { kinds })
  })
}
