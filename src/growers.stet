// The routes with which the auctioneer admits growers.
import error
import json { Json }
import server/http { Request, Response, Staff }
import server/members
import server/verbs { Verbs }
import ./access
import ./state { database }

pub fn add_routes(edit router: http.Router<Text>) {
  router.read("GET /growers", list)
  router.write("PUT /growers/:name", admit)
  router.write("DELETE /growers/:name", dismiss)
}

data GrowersReply is Json { growers: List<Text> }

fn list(_: Staff<Text>, request: Request) -> GrowersReply {
  everyone = database.members()
  request.compute(() => {
    growers = everyone.list().items.filter(member => member.role == access.grower_role)
    GrowersReply { growers: growers.map(grower => grower.name) }
  })
}

fn admit(caller: Staff<Text>, request: Request, name: Str) -> Response {
  set_role(caller, request, name, access.grower_role)
}

// The lots that they've already entered stay, until they or the auctioneer withdraw them.
fn dismiss(caller: Staff<Text>, request: Request, name: Str) -> Response {
  set_role(caller, request, name, access.buyer_role)
}

fn set_role(caller: Staff<Text>, request: Request, name: Str, role: Int) -> Response {
  database.write(request, caller, (_, tx) => {
    member = error.found(tx.members.by_name(name))
    members.set_role(edit tx, member.id, role, members.as_staff(caller), database)
    http.empty(204)
  })
}
