// These tests run the real server on a simulated network, disk and clock, which starts on
// 2027-03-01 just after 09:00 UTC.
import json
import server/access_test { Customer }
import server/request_search
import server/scenarios { Reply, TestClient, anonymous, as_user, kill, start, wait }

fn with_server(scene: fn()) {
  settings = ["AUCTIONEER_NAME=auctioneer", "AUCTIONEER_PASSWORD=auctioneer password"]
  scenarios.run(main, settings: settings, scene)
}

fn sign_up(name: Str) -> TestClient {
  as_user(name).with_login(anonymous().post("/join", "name={name}&password={name}+password", :form))
}

fn log_in(name: Str) -> TestClient {
  as_user(name)
    .with_login(anonymous().post("/login", "name={name}&password={name}+password", :form))
}

fn put_kind(client: TestClient, kind: Str, seconds: Int) -> Reply {
  client.put(
    "/kinds/{kind}",
    json.object().put("name", kind).put("seconds_per_lot", seconds).finish(),
  )
}

test "the auctioneer keeps the list of kinds, which anyone can read" with scenarios {
  with_server(() => {
    auctioneer = log_in("auctioneer")
    expect put_kind(auctioneer, "rose", 10).status() == 200
    expect put_kind(auctioneer, "rose", 12).status() == 200
    expect put_kind(auctioneer, "Rose", 10).status() == 404
    expect put_kind(auctioneer, "tulip", 0).status() == 400
    expect put_kind(sign_up("ann"), "tulip", 10).status() == 403

    kill()
    start([])
    expect anonymous().get("/kinds").body
      == `{"kinds":[{"kind":"rose","name":"rose","seconds_per_lot":12}]}`
  })
}

const tuesday = "/days/2027-03-02"

fn put_day(client: TestClient, day: Str, starts_at: Str, sales: Int) -> Reply {
  client.put(day, json.object().put("starts_at", starts_at).put("sales", sales).finish())
}

test "the auctioneer sets up a day, whose start is on its date and still to come" with scenarios {
  with_server(() => {
    auctioneer = log_in("auctioneer")
    expect anonymous().get(tuesday).status() == 404
    expect put_day(auctioneer, tuesday, "2027-03-02T06:00:00+09:00", 2).status() == 200
    expect anonymous().get(tuesday).text_at("starts_at") == "2027-03-01T21:00:00.000Z"

    expect put_day(auctioneer, tuesday, "2027-03-04T06:00:00Z", 2).text_at("error") == "bad_start"
    expect put_day(auctioneer, tuesday, "2027-03-02T06:00:00Z", each(0, 21)).status() == 400
    expect put_day(auctioneer, "/days/2027-03-01", "2027-03-01T06:00:00Z", 2).status() == 400
    expect put_day(auctioneer, "/days/2027-02-30", "2027-03-02T06:00:00Z", 2).status() == 404

    expect put_day(auctioneer, "/days/2027-03-03", "2027-03-03T06:00:00Z", 2).status() == 200
    days = anonymous().get("/days")
    expect days.int_at("days.size") == 2 and days.text_at("days.0.date") == "2027-03-03"
  })
}

fn admit_grower(auctioneer: TestClient, name: Str) -> TestClient {
  grower = sign_up(name)
  expect auctioneer.put("/growers/{name}", "").status() == 204
  grower
}

test "the auctioneer admits and dismisses growers" with scenarios {
  with_server(() => {
    auctioneer = log_in("auctioneer")
    (ann, _, cy) = (admit_grower(auctioneer, "ann"), admit_grower(auctioneer, "bo"), sign_up("cy"))
    expect cy.put("/growers/cy", "").status() == 403 and ann.put("/growers/cy", "").status() == 403
    expect auctioneer.put("/growers/nobody", "").status() == 404
    expect auctioneer.put("/growers/auctioneer", "").status() == 403
    expect auctioneer.get("/growers").body == `{"growers":["ann","bo"]}`

    expect auctioneer.delete("/growers/ann").status() == 204
    expect auctioneer.get("/growers").body == `{"growers":["bo"]}`
  })
}

// Sets up Tuesday, with two sales from 06:00 and three kinds. Returns the auctioneer.
fn open_tuesday() -> TestClient {
  auctioneer = log_in("auctioneer")
  for (kind, seconds) in [("rose", 60), ("tulip", 30), ("iris", 20)] {
    expect put_kind(auctioneer, kind, seconds).status() == 200
  }

  expect put_day(auctioneer, tuesday, "2027-03-02T06:00:00Z", 2).status() == 200
  auctioneer
}

fn lot_body(grower: TestClient, kind: Str, stems: Int = 50) -> Text {
  json.object()
    .put("kind", kind)
    .put("description", "{grower.name}'s best")
    .put("stems", stems)
    .finish()
}

// Enters a lot, and returns its path.
fn enter(grower: TestClient, kind: Str, day: Str = tuesday) -> Text {
  reply = grower.post("{day}/lots", lot_body(grower, kind))
  expect reply.status() == 201
  "{day}/lots/{reply.text_at("id")}"
}

test "a grower drafts lots, which only they and the auctioneer can see or withdraw" with scenarios {
  with_server(() => {
    auctioneer = open_tuesday()
    (ann, bo) = (admit_grower(auctioneer, "ann"), admit_grower(auctioneer, "bo"))
    (roses, tulips) = (enter(ann, "rose"), enter(ann, "tulip"))
    expect ann.put(roses, lot_body(ann, "rose", 80)).status() == 200
    expect ann.get("{tuesday}/lots").int_at("lots.0.stems") == 80
    expect auctioneer.get("{tuesday}/lots").int_at("lots.size") == 2

    expect bo.get("{tuesday}/lots").int_at("lots.size") == 0
    expect bo.put(roses, lot_body(bo, "rose")).status() == 404 and bo.delete(roses).status() == 404

    expect ann.delete(roses).status() == 204 and auctioneer.delete(tulips).status() == 204
    expect ann.get("{tuesday}/lots").int_at("lots.size") == 0
  })
}

test "a lot needs an admitted grower, a known kind and a day that hasn't begun" with scenarios {
  with_server(() => {
    auctioneer = open_tuesday()
    (ann, lots) = (admit_grower(auctioneer, "ann"), "{tuesday}/lots")
    for other in [sign_up("buyer"), auctioneer] {
      expect other.post(lots, lot_body(other, "rose")).text_at("error") == "not_a_grower"
    }

    expect ann.post(lots, lot_body(ann, "orchid")).text_at("error") == "unknown_kind"
    expect ann.post(lots, lot_body(ann, "rose", 0)).status() == 400
    expect ann.post("/days/2027-03-09/lots", lot_body(ann, "rose")).status() == 404
    wait(21h)
    expect ann.post(lots, lot_body(ann, "rose")).text_at("error") == "sales_begun"
  })
}

// One customer is one member. The two tests below find each route by themselves.
fn set_up_customer(name: Str) -> Customer {
  auctioneer = open_tuesday()
  (grower, spare) = (admit_grower(auctioneer, name), log_in(name))
  _ = enter(grower, "rose")
  Customer {
    people: [grower],
    staff: [auctioneer],
    staff_only: ["PUT /kinds/:kind", "PUT /days/:date", "/growers/*"],
    leavers: [(spare, spare.new_request("POST", "/logout", ""))],
  }
}

test "each route keeps members apart" with scenarios {
  set_time_limit(5m)
  access_test.run(with_server, set_up_customer, [
    :shared("GET /kinds"),
    :shared("GET /days"),
    :shared("GET /days/:date"),
  ])
}

// This sends thousands of generated requests, and fails if one breaks a rule in state.stet, causes
// a panic or gets a 500.
test "no sequence of requests breaks a rule" (seed: request_search.Seed) with scenarios {
  request_search.run(with_server, seed, set_up_customer)
}
