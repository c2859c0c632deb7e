// The tests that find each route by themselves, and `with_server`, which runs the real server on a
// simulated network, disk and clock. The other tests of the whole server are in src/scenes.
import time { Date }
import server/access_test { Customer }
import server/request_search
import server/scenarios { anonymous, move_clock, wait }
import ./scenes/helpers/dates { march }
import ./scenes/helpers/requests {
  call, change_password, hold, lot_body, publish, put_day, withdraw_all,
}
import ./scenes/helpers/setup {
  admit_grower, enter, log_in, open_day, open_tuesday, usual_password,
}

pub fn with_server(scene: fn()) {
  settings = ["AUCTIONEER_NAME=auctioneer", "AUCTIONEER_PASSWORD=auctioneer password"]
  scenarios.run(main, settings: settings, scene)
}

// One customer is one member. The two tests below find each route by themselves.
fn set_up_customer(name: Str) -> Customer {
  // Late on the last day of February, both that day and the next can start at once.
  if name == access_test.names[0] { move_clock(-12h) }
  auctioneer = open_tuesday()
  _ = change_password(admit_grower(auctioneer, name), usual_password(name), usual_password(name))
  (grower, spare) = (log_in(name), log_in(name))
  _ = grower.put("/follows", `{"kinds":["rose","tulip"]}`)
  _ = grower.put(enter(grower, "rose"), lot_body(grower, "rose", 80))

  // Tuesday stays in draft, and each customer publishes a later day.
  day = march(anonymous().get("/days").int_at("days.size") + 2)
  open_day(auctioneer, day)
  _ = enter(grower, "iris", day)
  _ = withdraw_all(grower, name, day)
  _ = enter(grower, "rose", day)
  _ = auctioneer.get("/days/{day}/preview")
  _ = publish(auctioneer, day)
  _ = grower.delete(enter(grower, "tulip", day))
  _ = grower.get("/days/{day}/catalog")
  _ = grower.get("/days/{day}/supplements/1")

  // Each customer also has a day whose sales are running.
  running = if name == access_test.names[0] {
    Date { year: 2027, month: 2, day: 28 }
  } else {
    march(1)
  }

  _ = put_day(auctioneer, running, "{Clock.now() + 1s}", 2)
  for kind in ["rose", "rose", "rose", "tulip"] { _ = enter(grower, kind, running) }
  _ = publish(auctioneer, running)
  wait(1s)
  expect call(auctioneer, 1, running).status() == 201
  expect hold(auctioneer, 1, Clock.now() + 1h, running).status() == 201
  Customer {
    people: [grower],
    staff: [auctioneer],
    staff_only: [
      "PUT /kinds/:kind",
      "PUT /days/:date",
      "/growers/*",
      "POST /days/:date/publish",
      "GET /days/:date/preview",
      "POST /days/:date/calls",
      "POST /days/:date/holds",
    ],
    leavers: [(spare, spare.new_request("POST", "/logout", ""))],
  }
}

test "each route keeps members apart" with scenarios {
  set_time_limit(5m)
  access_test.run(with_server, set_up_customer, [
    :shared("GET /kinds/*"),
    :shared("GET /days"),
    :shared("GET /days/:date"),
    :shared("GET /days/:date/catalog"),
    :shared("GET /days/:date/board"),
    :shared("GET /days/:date/supplements/*"),
    :shared_input("POST /days/:date/withdrawals", "date"),  // A day is everyone's.
  ])
}

// This sends thousands of generated requests, and fails if one breaks one of `State.rules`,
// causes a panic or gets a 500.
test "no sequence of requests breaks a rule" (seed: request_search.Seed) with scenarios {
  request_search.run(with_server, seed, set_up_customer)
}
