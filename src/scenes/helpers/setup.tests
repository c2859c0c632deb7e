// The members, days and catalogs that scenes start from. Each step here has to succeed.
import time { Date }
import server/scenarios { TestClient, anonymous, as_user, start }
import ../../main { with_server }
import ./dates { tuesday }
import ./replies { catalog_lines }
import ./requests { join, offer, publish, put_day, put_kind }

pub fn usual_password(name: Str) -> Text { "{name} password" }

// Returns the client of a new member.
pub fn sign_up(name: Str) -> TestClient {
  as_user(name).with_login(join(name, usual_password(name)))
}

// This sends a form, and `try_password` sends JSON, since the route takes both.
pub fn log_in(name: Str) -> TestClient {
  form = "name={name}&password={usual_password(name).percent_encode()}"
  as_user(name).with_login(anonymous().post("/login", form, :form))
}

pub fn admit_grower(auctioneer: TestClient, name: Str) -> TestClient {
  grower = sign_up(name)
  expect auctioneer.put("/growers/{name}", "").status() == 204
  grower
}

// Restarts the server with this `AUCTIONEER_NAME`, and the password that `log_in` gives for it.
pub fn restart_naming(name: Str) {
  start(["AUCTIONEER_NAME={name}", "AUCTIONEER_PASSWORD={usual_password(name)}"])
}

// Sets up a day with its sales from 06:00.
pub fn open_day(auctioneer: TestClient, day: Date, sales: Int = 2) {
  expect put_day(auctioneer, day, "{day}T06:00:00Z", sales).status() == 200
}

// Offers a lot that has to be accepted, and returns its path.
pub fn enter(grower: TestClient, kind: Str, day: Date = tuesday) -> Text {
  reply = offer(grower, kind, day)
  expect reply.status() == 201
  "/days/{day}/lots/{reply.text_at("id")}"
}

// Sets up Tuesday, with two sales from 06:00 and three kinds. Returns the auctioneer.
pub fn open_tuesday() -> TestClient {
  auctioneer = log_in("auctioneer")
  for (kind, seconds) in [("rose", 60), ("tulip", 30), ("iris", 20)] {
    expect put_kind(auctioneer, kind, seconds).status() == 200
  }

  open_day(auctioneer, tuesday)
  auctioneer
}

// Ann and Bo draft five lots for Tuesday. Returns them and the paths of the lots.
pub fn draft_five_lots(auctioneer: TestClient) -> (TestClient, TestClient, List<Text>) {
  (ann, bo) = (admit_grower(auctioneer, "ann"), admit_grower(auctioneer, "bo"))
  var paths = ["rose", "rose", "tulip"].map(kind => enter(ann, kind))
  paths += ["rose", "iris"].map(kind => enter(bo, kind))
  (ann, bo, paths)
}

pub const five_lines: List<Text> = [
  "1 #1 rose ann 06:00:00",
  "1 #2 rose bo 06:01:00",
  "1 #3 rose ann 06:02:00",
  "2 #4 tulip ann 06:00:00",
  "2 #5 iris bo 06:00:30",
]

// Sets up roses at 20 seconds, and admits these growers. Returns the auctioneer and the growers.
pub fn open_roses(names: [Str]) -> (TestClient, List<TestClient>) {
  auctioneer = log_in("auctioneer")
  expect put_kind(auctioneer, "rose", 20).status() == 200
  growers = names.map(name => admit_grower(auctioneer, name))
  (auctioneer, growers)
}

// Publishes a day with one sale, and a rose from each entrant. Returns the lots' paths.
pub fn publish_roses(auctioneer: TestClient, day: Date, entrants: [TestClient]) -> List<Text> {
  open_day(auctioneer, day, sales: 1)
  paths = entrants.map(grower => enter(grower, "rose", day))
  expect publish(auctioneer, day).status() == 201
  paths
}

// `growers` are ann, bo, cy and dee, and `paths` are those of lots 1 to 8.
pub data Morning { auctioneer: TestClient, growers: List<TestClient>, paths: List<Text> }

pub const morning_lines: List<Text> = [
  "1 #1 rose ann 06:00:00",
  "1 #2 rose bo 06:00:20",
  "1 #3 rose cy 06:00:40",
  "1 #4 rose dee 06:01:00",
  "2 #5 tulip ann 06:00:00",
  "2 #6 tulip bo 06:00:30",
  "2 #7 iris ann 06:01:00",
  "2 #8 iris bo 06:01:10",
]

// Runs a scene with `morning_lines` published for Tuesday.
pub fn with_morning(scene: fn(Morning)) {
  with_server(() => {
    (auctioneer, growers) = open_roses(["ann", "bo", "cy", "dee"])
    for (kind, seconds) in [("tulip", 30), ("iris", 10)] { _ = put_kind(auctioneer, kind, seconds) }
    open_day(auctioneer, tuesday)
    var paths = growers.map(grower => enter(grower, "rose"))
    for kind in ["tulip", "iris"] { paths += growers[..2].map(grower => enter(grower, kind)) }
    expect publish(auctioneer).status() == 201 and catalog_lines() == morning_lines
    scene(Morning { auctioneer, growers, paths })
  })
}
