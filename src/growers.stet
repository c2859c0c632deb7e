// The routes with which the auctioneer admits growers, and dismisses them or another auctioneer.
import error
import json { Json }
import server/http { Request, Response, Staff }
import server/members
import server/verbs { Verbs }
import ./access
import ./state { database }

pub fn add_routes(edit router: http.Router<Text>) {
  router.read("GET /growers", list)
  router.write("PUT /growers/:name", admit)
  router.write("DELETE /growers/:name", dismiss)
}

data GrowersReply is Json { growers: List<Text> }

fn list(_: Staff<Text>, request: Request) -> GrowersReply {
  everyone = database.members()
  request.compute(() => {
    growers = everyone.list().items.filter(member => member.role == access.grower_role)
    GrowersReply { growers: growers.map(grower => grower.name) }
  })
}

fn admit(caller: Staff<Text>, request: Request, name: Str) -> Response {
  database.write(request, caller, (_, tx) => {
    id = error.found(access.id_of(tx, name))
    members.set_role(edit tx, id, access.grower_role, members.as_staff(caller), database)
    http.empty(204)
  })
}

// A grower's lots stay, until they or the auctioneer withdraw them. So does what an auctioneer
// published.
fn dismiss(caller: Staff<Text>, request: Request, name: Str) -> Response {
  database.write(request, caller, (_, tx) => {
    id = error.found(access.id_of(tx, name))
    permission = access.permission_to_dismiss(tx, caller, id)
    members.set_role(edit tx, id, access.buyer_role, permission, database)
    http.empty(204)
  })
}
