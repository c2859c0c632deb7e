// These tests run the real server on a simulated network, disk and clock, which starts on
// 2027-03-01 just after 09:00 UTC.
import json
import tasks
import time { Date }
import server/access_test { Customer }
import server/request_search
import server/scenarios { Reply, TestClient, anonymous, kill, move_clock, power_loss, start, wait }
import ./auction { LotSeconds }
import ./model { Flower, Grower, Model, Offer }
import ./scenes/helpers/dates { at, march, on_tuesday, set_clock, thursday, tuesday, wednesday }
import ./scenes/helpers/replies {
  board_lines, catalog_lines, edition_number, ends_of_sales, furthest_in, lines_of, new_times_of,
  refusal_of, standings_of, times_in,
}
import ./scenes/helpers/requests {
  call, change_password, get_catalog, hold, lot_body, offer, publish, put_day, put_kind, with_key,
  withdraw_all,
}
import ./scenes/helpers/setup {
  Morning, admit_grower, enter, log_in, morning_lines, open_day, open_roses, open_tuesday,
  publish_roses, usual_password, with_morning,
}

pub fn with_server(scene: fn()) {
  settings = ["AUCTIONEER_NAME=auctioneer", "AUCTIONEER_PASSWORD=auctioneer password"]
  scenarios.run(main, settings: settings, scene)
}

test "a call puts back a sale that runs slow" with scenarios {
  with_morning(Morning { auctioneer, .. } => {
    first_edition = get_catalog().body
    at("06:00:50")
    called = call(auctioneer, 2)
    expect called.status() == 201
    expect called.body
      == `{"edition":1,"issued_at":"2027-03-02T06:00:50.000Z","change":"call","sale":1,"follows":1,`
        + `"lot":{"number":2,"estimated_at":"2027-03-02T06:00:50.000Z","withdrawn":false,`
        + `"reached":true,"kind":"rose","grower":"bo","description":"bo's best","stems":50},`
        + `"new_times":[{"number":2,"estimated_at":"2027-03-02T06:00:50.000Z"},`
        + `{"number":3,"estimated_at":"2027-03-02T06:01:10.000Z"},`
        + `{"number":4,"estimated_at":"2027-03-02T06:01:30.000Z"}]}`
    if each(false, true) {
      power_loss()
      start([])
    }

    expect anonymous().get("/days/{tuesday}/supplements/1").body == called.body
    expect anonymous().get("/days/{tuesday}/supplements").text_at("supplements.0.change") == "call"
    expect catalog_lines()[..4] == [
      "1 #1 rose ann reached",
      "1 #2 rose bo reached 06:00:50",
      "1 #3 rose cy 06:01:10",
      "1 #4 rose dee 06:01:30",
    ]

    expect catalog_lines()[4..] == morning_lines[4..]
      and ends_of_sales() == ["06:01:50", "06:01:20"]
    expect get_catalog(edition: 0).body == first_edition
    for number in [1, 2] {
      expect refusal_of(call(auctioneer, number)) == "409 too_late"
    }

    expect anonymous().get("/days/{tuesday}/board").body
      == `{"edition":1,"sales":[{"sale":1,"last_called":2,"ends_at":"2027-03-02T06:01:50.000Z",`
        + `"groups":[{"kind":"rose","lots":2,`
        + `"starts_at":"2027-03-02T06:01:10.000Z","ends_at":"2027-03-02T06:01:50.000Z"}]},`
        + `{"sale":2,"ends_at":"2027-03-02T06:01:20.000Z","groups":[{"kind":"tulip","lots":2,`
        + `"starts_at":"2027-03-02T06:00:00.000Z","ends_at":"2027-03-02T06:01:00.000Z"},`
        + `{"kind":"iris","lots":2,`
        + `"starts_at":"2027-03-02T06:01:00.000Z","ends_at":"2027-03-02T06:01:20.000Z"}]}]}`
  })
}

test "a call needs the auctioneer, a published lot and the 24 hours from the start" with scenarios {
  with_morning(Morning { auctioneer, growers, .. } => {
    at("05:59:59")
    expect refusal_of(call(auctioneer, 1)) == "409 too_early"
    at("06:00:10")
    expect call(growers[0], 1).status() == 403 and call(anonymous(), 1).status() == 401
    for number in [99, 0, -1] { expect call(auctioneer, number).status() == 404 }
    expect call(auctioneer, 1, wednesday).status() == 404
    open_day(auctioneer, wednesday)
    expect refusal_of(call(auctioneer, 1, wednesday)) == "404 not_published"
    set_clock(on_tuesday("06:00:00") + 24h)
    expect refusal_of(call(auctioneer, 4)) == "409 too_late" and edition_number() == 0

    for number, now in [on_tuesday("06:00:00"), on_tuesday("05:59:59.999") + 24h] {
      set_clock(now)
      expect call(auctioneer, number + 1).status() == 201
    }

    expect catalog_lines()[..2] == ["1 #1 rose ann reached", "1 #2 rose bo reached 05:59:59"]
  })
}

test "a hold moves the lots that are still to come, until the next hold or call" with scenarios {
  with_morning(Morning { auctioneer, growers, paths } => {
    at("05:50:00")
    held = hold(auctioneer, 2, on_tuesday("06:30:00"))
    expect held.status() == 201
      and held.body == anonymous().get("/days/{tuesday}/supplements/1").body
    expect growers[0].delete(paths[4]).status() == 204
    _ = enter(growers[2], "tulip")
    expect catalog_lines()
      == morning_lines[..4] + [
        "2 #5 tulip ann withdrawn",
        "2 #6 tulip bo 06:30:00",
        "2 #9 tulip cy 06:30:30",
        "2 #7 iris ann 06:31:00",
        "2 #8 iris bo 06:31:10",
      ]

    expect hold(auctioneer, 2, on_tuesday("06:00:00")).int_at("lot.number") == 6
    expect ends_of_sales() == ["06:01:20", "06:01:20"]

    // A hold may cut the called lot short.
    at("06:00:35")
    expect new_times_of(call(auctioneer, 9)) == ["#9 06:00:35", "#7 06:01:05", "#8 06:01:15"]
    expect new_times_of(hold(auctioneer, 2, on_tuesday("06:00:40")))
      == ["#7 06:00:40", "#8 06:00:50"]
    expect catalog_lines()[5..7] == ["2 #6 tulip bo reached", "2 #9 tulip cy reached 06:00:35"]
    expect get_catalog().text_at("starts_at") == "2027-03-02T06:00:00.000Z"
  })
}

test "a hold needs the auctioneer, a published sale, a good `until` and a lot to move"
    with scenarios {
  with_morning(Morning { auctioneer, growers, .. } => {
    (starts_at, later) = (on_tuesday("06:00:00"), on_tuesday("06:30:00"))
    at("05:50:00")
    for until in [on_tuesday("05:55:00"), starts_at - 1ms] {
      expect refusal_of(hold(auctioneer, 1, until)) == "400 bad_until"
    }

    expect refusal_of(hold(auctioneer, 1, starts_at)) == "409 no_change"
    at("06:00:10")
    for until in [on_tuesday("06:00:10"), starts_at + 24h] {
      expect refusal_of(hold(auctioneer, 1, until)) == "400 bad_until"
    }

    expect hold(growers[0], 1, later).status() == 403
      and hold(anonymous(), 1, later).status() == 401
    for sale in [3, 0, 99] { expect hold(auctioneer, sale, later).status() == 404 }
    open_day(auctioneer, wednesday)
    expect refusal_of(hold(auctioneer, 1, later + 24h, wednesday)) == "404 not_published"
    expect publish(auctioneer, wednesday).int_at("lots") == 0
    expect refusal_of(hold(auctioneer, 1, later + 24h, wednesday)) == "409 no_change"
    expect edition_number() == 0

    for until in [on_tuesday("06:00:10.001"), starts_at + 24h - 1ms] {
      expect hold(auctioneer, 1, until).text_at("lot.estimated_at") == "{until}"
    }

    set_clock(starts_at + 24h)
    expect refusal_of(hold(auctioneer, 1, later + 24h)) == "409 too_late"
  })
}

// Runs a scene with one sale of 44 roses published for Tuesday. It's given the auctioneer and the
// lots' paths.
fn with_long_sale(scene: fn(TestClient, [Text])) {
  with_server(() => {
    (auctioneer, growers) = open_roses(["ann"])
    scene(auctioneer, publish_roses(auctioneer, tuesday, List.filled(44, growers[0])))
  })
}

test "a mistyped call is refused, and a sale that's far ahead gets there in several"
    with scenarios {
  with_long_sale((auctioneer, _) => {
    at("06:00:40")
    expect call(auctioneer, 3).status() == 201
    at("06:00:59.999")
    expect furthest_in(call(auctioneer, 20)) == 19
    at("06:01:00")
    for number in [44, 21] { expect furthest_in(call(auctioneer, number)) == 20 }
    expect board_lines() == ["#3, 41 rose 06:01:00-06:14:40, ends 06:14:40"]
    expect edition_number() == 1

    expect call(auctioneer, 20).status() == 201 and furthest_in(call(auctioneer, 37)) == 36
    for number in [36, 44] { expect call(auctioneer, number).status() == 201 }
    expect edition_number() == 4
  })
}

test "only its next lot can be called to end a sale's long hold early" with scenarios {
  with_long_sale((auctioneer, paths) => {
    at("05:50:00")
    expect hold(auctioneer, 1, on_tuesday("07:00:00")).status() == 201
    for number in [1, 30] { expect auctioneer.delete(paths[number - 1]).status() == 204 }
    expect refusal_of(call(auctioneer, 44)) == "409 too_early"

    at("06:10:00")
    expect refusal_of(call(auctioneer, 30)) == "409 withdrawn"
    expect furthest_in(call(auctioneer, 3)) == 2
    expect call(auctioneer, 2).status() == 201 and catalog_lines()[2] == "1 #3 rose ann 06:10:20"
  })
}

test "a held sale still ends at `until` when all of its lots are withdrawn" with scenarios {
  with_morning(Morning { auctioneer, growers, paths } => {
    _ = put_kind(auctioneer, "lily", 15)
    expect hold(auctioneer, 1, on_tuesday("06:30:00")).status() == 201
    for path in paths[..4] { expect auctioneer.delete(path).status() == 204 }
    expect ends_of_sales() == ["06:30:00", "06:01:20"]

    (now, line) =
      each(("05:00:00", "2 #9 lily ann 06:01:20"), ("06:01:20", "1 #9 lily ann 06:30:00"))
    at(now)
    _ = enter(growers[0], "lily")
    expect catalog_lines().has(line)
  })
}

test "a sale that breaks down is held, takes a late lot, and goes on" with scenarios {
  with_morning(Morning { auctioneer, growers, .. } => {
    standings = ["rose", "tulip", "iris"].map(kind => standings_of(kind))
    at("06:00:20")
    expect new_times_of(call(auctioneer, 2)).is_empty()
    at("06:00:30")
    expect hold(auctioneer, 1, on_tuesday("06:10:00")).int_at("lot.number") == 3
    held: List<Text> = [
      "1 #2 rose bo reached 06:00:20",
      "1 #3 rose cy 06:10:00",
      "1 #4 rose dee 06:10:20",
    ]
    expect catalog_lines()[1..4] == held

    at("06:05:00")
    _ = enter(growers[0], "rose")
    expect catalog_lines()[4] == "1 #9 rose ann 06:10:40"
    at("06:11:00")
    expect call(auctioneer, 9).status() == 201 and ends_of_sales()[0] == "06:11:20"
    expect board_lines()[0] == "#9, ends 06:11:20"
    expect refusal_of(hold(auctioneer, 1, on_tuesday("06:20:00"))) == "409 no_change"
    expect lines_of(get_catalog(edition: 2))[1..4] == held
    expect ["rose", "tulip", "iris"].map(kind => standings_of(kind)) == standings
  })
}

test "only a published day has a board, which time alone doesn't change" with scenarios {
  with_morning(Morning { auctioneer, paths, .. } => {
    expect anonymous().get("/days/{wednesday}/board").status() == 404
    open_day(auctioneer, wednesday)
    expect refusal_of(anonymous().get("/days/{wednesday}/board")) == "404 not_published"
    _ = publish(auctioneer, wednesday)
    expect board_lines(wednesday) == ["ends 06:00:00", "ends 06:00:00"]

    for i in [0, 4, 5] { expect auctioneer.delete(paths[i]).status() == 204 }
    catalog = get_catalog().body
    for since in [-1h, 30s, 1h, 48h] {
      set_clock(on_tuesday("06:00:00") + since)
      expect get_catalog().body == catalog
      expect board_lines()
        == ["3 rose 06:00:00-06:01:00, ends 06:01:00", "2 iris 06:00:00-06:00:20, ends 06:00:20"]
    }
  })
}

test "a call that races a withdrawal and a late lot never has either above it" with scenarios {
  with_morning(Morning { auctioneer, growers, paths } => {
    at("06:00:05")
    replies = simulate(only: [], () => tasks.map_index(5, i => match i {
      0 | 1 => call(auctioneer, 7)
      2 => growers[1].delete(paths[5])
      3 => offer(growers[2], "tulip")
      else => hold(auctioneer, 1, on_tuesday("06:10:00"))
    }))

    expect replies[..2].map(reply => reply.status()).sorted() == [201, 409]
    supplements =
      json.parse(anonymous().get("/days/{tuesday}/supplements").body).at("supplements").items()
    changes =
      supplements.map(row => Text(row.at("change").text())).filter(change => change != "hold")
    expect changes.last() == "call" and edition_number() == changes.size + 1

    (is_withdrawn, is_added) = (changes.has("withdrawal"), changes.has("addition"))
    expect replies[2].status() == if is_withdrawn { 204 } else { 409 }
    expect replies[3].status() == if is_added { 201 } else { 409 }
    var lines: List<Text> = ["2 #5 tulip ann reached"]
    lines.push(if is_withdrawn { "2 #6 tulip bo withdrawn" } else { "2 #6 tulip bo reached" })
    if is_added { lines.push("2 #9 tulip cy reached") }
    expect catalog_lines()[4..]
      == lines + ["2 #7 iris ann reached 06:00:05", "2 #8 iris bo 06:00:15"]
    expect board_lines()[0] == "4 rose 06:10:00-06:11:20, ends 06:11:20"
  })
}

fn call_and_hold(auctioneer: TestClient) -> List<Reply> {
  [
    call(with_key(auctioneer, "call"), 2),
    hold(with_key(auctioneer, "hold"), 2, on_tuesday("09:00:00")),
  ]
}

test "whatever fails, an answered call or hold is kept and a retry adds nothing" with scenarios {
  set_time_limit(5m)
  with_morning(Morning { auctioneer, .. } => {
    // Waiting would move the rows into files. The store stops any request that then fails to read
    // one, as it's meant to, but a simulation takes that for a panic.
    move_clock(21h)
    replies = simulate(() => call_and_hold(auctioneer))
    retries = call_and_hold(auctioneer)
    for i, retry in retries {
      expect retry.status() == 201
      expect anonymous().get("/days/{tuesday}/supplements/{retry.int_at("edition")}").body
        == retry.body
      if replies[i].end is :status(201) { expect replies[i].body == retry.body }
    }

    expect edition_number() == 2 and catalog_lines()[0] == "1 #1 rose ann reached"
    expect ends_of_sales()[1] == "09:01:20"
  })
}

// The days that generated actions choose from.
table Weekday | date: Date {
  tue         | tuesday
  wed         | wednesday
  thu         | thursday
}

// A u8 picks one of the lots that have been entered.
type Action =
  | enter(Weekday, Grower, Flower)
  | all_enter(Weekday, Flower)
  | change(u8, Flower)
  | withdraw(u8)
  | withdraw_all(Weekday, Grower)
  | publish(Weekday)
  | retime(Flower, LotSeconds)
  | crash

type Actions = List<Action> where it.size <= 30

// If the day's lines have changed, its latest supplement has to give just the times that are new.
fn expect_new_times(day: Date, earlier: [Text], lines: [Text]) {
  if lines == earlier { return }
  edition = anonymous().get("/days/{day}/supplements").int_at("supplements.size")
  given = new_times_of(anonymous().get("/days/{day}/supplements/{edition}"))
  expect given == times_in(lines).filter(line => not times_in(earlier).has(line))
}

fn enter_in_both(edit plain: Model, client: TestClient, day: Date, grower: Grower, flower: Flower) {
  earlier = plain.lines(day)
  path = enter(client, flower.name, day)
  expect plain.enter(Offer { path, day, grower, flower }) == ""
  expect_new_times(day, earlier, plain.lines(day))
}

// Returns the reply, and the model's code for it.
fn withdraw_all_in_both(
  edit plain: Model,
  client: TestClient,
  day: Date,
  grower: Grower,
) -> (Reply, Text) {
  var singly = copy plain
  reply = withdraw_all(client, grower.name, day)
  gone =
    plain.withdraw_all(day, grower, client.name == "auctioneer") else return (reply, "too_late")
  ids = json.parse(reply.body).at("lots").items().map(lot => Text(lot.at("id").text()))
  expect ids.map(id => "/days/{day}/lots/{id}") == gone.map(offer => offer.path)
  if not plain.catalogs.has(day) { return (reply, "") }

  // Each supplement makes the edition that withdrawing just its own lot would have.
  first = anonymous().get("/days/{day}/board").int_at("edition") - gone.size + 1
  for i, offer in gone {
    earlier = singly.lines(day)
    picked = singly.offers.find_where(other => other.path == offer.path) else panic("it's there")
    expect singly.withdraw(picked, true) == ""
    expect lines_of(get_catalog(day, first + i)) == singly.lines(day)
    expect new_times_of(anonymous().get("/days/{day}/supplements/{first + i}"))
      == times_in(singly.lines(day)).filter(line => not times_in(earlier).has(line))
  }

  (reply, "")
}

// Returns the groups of each of a catalog's two sales.
fn layout_of(day: Date) -> List<List<Flower>> {
  var sales = List.filled(2, List<Flower>())
  for line in catalog_lines(day) {
    flower = Flower.from_name(line.words().list()[2]) else panic("that's a kind")
    sales[if line.starts_with("1") { 0 } else { 1 }].push_unique(flower)
  }

  sales
}

fn act(edit plain: Model, auctioneer: TestClient, clients: [TestClient], action: Action) {
  match action {
    :enter(on, grower, flower) =>
      enter_in_both(edit plain, clients[Int(grower)], on.date, grower, flower)
    :all_enter(on, flower) => for grower in Grower.all {
      enter_in_both(edit plain, clients[Int(grower)], on.date, grower, flower)
    }
    :change(pick, flower) => if not plain.offers.is_empty() {
      at = Int(pick) % plain.offers.size
      Offer { path, day, grower, is_withdrawn, .. } = plain.offers[at]
      client = clients[Int(grower)]
      status = client.put(path, lot_body(client, flower.name)).status()
      expect status == if plain.catalogs.has(day) { 409 } else if is_withdrawn { 404 } else { 200 }
      if status == 200 { plain.offers[at].flower = flower }
    }
    :withdraw(pick) => if not plain.offers.is_empty() {
      at = Int(pick) % plain.offers.size
      offer = plain.offers[at]
      earlier = plain.lines(offer.day)
      expect clients[Int(offer.grower)].delete(offer.path).status()
        == if not offer.is_withdrawn { 204 } else if offer.number is none { 404 } else { 409 }
      plain.offers[at].is_withdrawn = true
      expect_new_times(offer.day, earlier, plain.lines(offer.day))
    }
    :withdraw_all(on, grower) =>
      expect withdraw_all_in_both(edit plain, clients[Int(grower)], on.date, grower).1 == ""
    :publish(on) => {
      day = on.date
      preview = auctioneer.get("/days/{day}/preview")
      status = publish(auctioneer, day).status()
      expect status == if plain.catalogs.has(day) { 409 } else { 201 }
      if status == 201 {
        plain.publish(day, layout_of(day))
        expect get_catalog(day).body == preview.body
      }
    }
    :retime(flower, seconds) => {
      expect put_kind(auctioneer, flower.name, seconds).status() == 200
      plain.seconds_per_lot[Int(flower)] = seconds
    }
    :crash => {
      kill()
      start([])
    }
  }
}

fn expect_same_standings(plain: Model) {
  for flower in Flower.all {
    shown = json.parse(standings_of(flower.name)).at("standings").items().map(row => {
      owed = (row.at("behind").float() * 1e6).round().to_int() else panic("that's small")
      "{row.at("grower").text()} {owed} {row.at("last_led").opt_text() else "never"}"
    })

    expected = Grower.all.filter_map(grower => {
      last_led = try plain.last_led.get((flower, grower))
      led = if last_led is some(day) { "{day}" } else { "never" }
      "{grower.name} {plain.owed(flower, grower)} {led}"
    })

    expect shown.sorted() == expected
  }
}

// `issued` gains the day's latest edition and supplement, by path, if they're new.
fn expect_same_catalog(plain: Model, day: Date, edit issued: Map<Text, Text>) {
  catalog = get_catalog(day)
  expect lines_of(catalog) == plain.lines(day)
  expect ends_of_sales(day) == plain.ends(day)
  expect board_lines(day) == plain.board(day)

  edition = catalog.int_at("edition")
  _ = issued.get_or_insert("/days/{day}/catalog?edition={edition}", catalog.body)
  supplement = "/days/{day}/supplements/{edition}"
  if edition > 0 and not issued.has(supplement) {
    issued[supplement] = anonymous().get(supplement).body
  }
}

fn compare_with_model(actions: [Action]) {
  auctioneer = open_tuesday()
  for day in [wednesday, thursday] { open_day(auctioneer, day) }
  clients = Grower.all.map(grower => admit_grower(auctioneer, grower.name))
  var plain = Model { today: tuesday }, issued = Map<Text, Text>()
  for action in actions {
    act(edit plain, auctioneer, clients, action)
    expect_same_standings(plain)
    for day in plain.catalogs.keys() { expect_same_catalog(plain, day, edit issued) }
  }

  for path, body in issued { expect anonymous().get(path).body == body }
}

test "the catalogs and standings agree with a plain model" (actions: Actions) with scenarios {
  set_time_limit(5m)
  with_server(() => compare_with_model(actions + [:publish(:wed), :publish(:thu), :publish(:tue)]))
}

// A kind's seconds change, one of its lots comes late, and a lot may be withdrawn.
data Round { flower: Flower, seconds: LotSeconds, grower: Grower, withdrawn: u8? }
type Rounds = List<Round> where it.size <= 8

// The test above seldom changes a kind between publishing and a supplement. This one always does.
test "the times agree with a plain model as the kinds change" (rounds: Rounds) with scenarios {
  set_time_limit(5m)
  var actions: List<Action> = [
    :all_enter(:tue, :rose),
    :all_enter(:tue, :tulip),
    :retime(:rose, 45),
    :publish(:tue),
  ]
  for Round { flower, seconds, grower, withdrawn } in rounds {
    actions += [:retime(flower, seconds), :enter(:tue, grower, flower)]
    if withdrawn is some(pick) { actions.push(:withdraw(pick)) }
  }

  with_server(() => compare_with_model(actions))
}

// Times go in tens of seconds, as the kinds' do, so that they often tie.
type Tens = Int where 0 <= it <= 7
type SaleIndex = Int where 0 <= it <= 1

// A u8 picks one of the listed lots.
type Request =
  | late(Grower, Flower, slowness: Tens)
  | withdraw(u8, by_auctioneer: Bool)
  | withdraw_all(Grower, by_auctioneer: Bool)
  | call(u8)
  | hold(SaleIndex, ahead: Tens)

data Step { request: Request, then_wait: Tens }
type Steps = List<Step> where it.size <= 25
type CalledSteps = List<(Step, u8)> where it.size <= 8
type Drafts = List<(Grower, Flower)> where it.size <= 6

// Sends a request about Tuesday, and returns its reply and the model's code for it.
fn send_to_both(
  edit plain: Model,
  auctioneer: TestClient,
  clients: [TestClient],
  request: Request,
) -> (Reply, Text) {
  match request {
    :late(grower, flower, slowness) => {
      act(edit plain, auctioneer, clients, :retime(flower, 10 + slowness * 10))
      reply = offer(clients[Int(grower)], flower.name)
      path = if reply.status() == 201 { "/days/{tuesday}/lots/{reply.text_at("id")}" } else { "" }
      (reply, plain.enter(Offer { path, day: tuesday, grower, flower }))
    }
    :withdraw(pick, by_auctioneer) => {
      picked = Int(pick) % plain.offers.size
      client = if by_auctioneer { auctioneer } else { clients[Int(plain.offers[picked].grower)] }
      (client.delete(plain.offers[picked].path), plain.withdraw(picked, by_auctioneer))
    }
    :withdraw_all(grower, by_auctioneer) => {
      client = if by_auctioneer { auctioneer } else { clients[Int(grower)] }
      withdraw_all_in_both(edit plain, client, tuesday, grower)
    }
    :call(pick) => {
      picked = Int(pick) % plain.offers.size
      number = plain.offers[picked].number else panic("it's listed")
      (reply, code) = (call(auctioneer, number), plain.call(picked))
      if code == "too_far" { expect furthest_in(reply) == plain.furthest_call(picked) }
      (reply, code)
    }
    :hold(sale, ahead) => {
      until = plain.now + ahead * 10
      reply = hold(auctioneer, sale + 1, on_tuesday("06:00:00") + until * 1s)
      if reply.status() == 201 {
        expect new_times_of(reply)[0].starts_with("#{reply.int_at("lot.number")} ")
      }

      (reply, plain.hold(sale, until))
    }
  }
}

fn compare_morning_with_model(rose_seconds: LotSeconds, drafts: Drafts, steps: [Step]) {
  auctioneer = open_tuesday()
  clients = Grower.all.map(grower => admit_grower(auctioneer, grower.name))
  var plain = Model { today: tuesday }, issued = Map<Text, Text>(), edition = 0
  for action in [Action.retime(:rose, rose_seconds), Action.all_enter(:tue, :rose)]
      + drafts.map(((grower, flower)) => Action.enter(:tue, grower, flower)) {
    act(edit plain, auctioneer, clients, action)
  }

  act(edit plain, auctioneer, clients, :publish(:tue))
  expect_same_catalog(plain, tuesday, edit issued)

  // It begins just before the start, and tries its first few requests again once the day is over.
  plain.now = -30
  for i, Step { request, then_wait } in steps + steps.first_items(3) {
    if i == steps.size { plain.now = 86_400 }
    set_clock(on_tuesday("06:00:00") + plain.now * 1s)
    earlier = plain.lines(tuesday)
    (reply, code) = send_to_both(edit plain, auctioneer, clients, request)
    is_batch = request is :withdraw_all(_, _)
    is_accepted = if is_batch { reply.status() == 200 } else { reply.status() is 201 | 204 }
    expect code == if is_accepted { "" } else { reply.text_at("error") }
    if is_accepted {
      edition += if is_batch { reply.int_at("lots.size") } else { 1 }
    }

    expect anonymous().get("/days/{tuesday}/board").int_at("edition") == edition
    if not is_batch { expect_new_times(tuesday, earlier, plain.lines(tuesday)) }
    expect_same_catalog(plain, tuesday, edit issued)
    expect_same_standings(plain)
    plain.now += then_wait * 10
  }

  kill()
  start([])
  for path, body in issued { expect anonymous().get(path).body == body }
}

test "a morning of calls, holds and changes agrees with a plain model" (
  drafts: Drafts,
  steps: Steps,
) with scenarios {
  set_time_limit(5m)
  with_server(() => compare_morning_with_model(60, drafts, steps))
}

// The sales above seldom last five minutes. This one always does, and each step has a call after
// it.
test "how far a call can go in a slow sale agrees with a plain model" (
  slowness: Tens,
  drafts: Drafts,
  rounds: CalledSteps,
) with scenarios {
  set_time_limit(5m)
  steps = rounds.flat_map(((step, pick)) => [step, Step { request: :call(pick), then_wait: 0 }])
  with_server(() => compare_morning_with_model(100 + slowness * 30, drafts, steps))
}

// One customer is one member. The two tests below find each route by themselves.
fn set_up_customer(name: Str) -> Customer {
  // Late on the last day of February, both that day and the next can start at once.
  if name == access_test.names[0] { move_clock(-12h) }
  auctioneer = open_tuesday()
  _ = change_password(admit_grower(auctioneer, name), usual_password(name), usual_password(name))
  (grower, spare) = (log_in(name), log_in(name))
  _ = grower.put("/follows", `{"kinds":["rose","tulip"]}`)
  _ = grower.put(enter(grower, "rose"), lot_body(grower, "rose", 80))

  // Tuesday stays in draft, and each customer publishes a later day.
  day = march(anonymous().get("/days").int_at("days.size") + 2)
  open_day(auctioneer, day)
  _ = enter(grower, "iris", day)
  _ = withdraw_all(grower, name, day)
  _ = enter(grower, "rose", day)
  _ = auctioneer.get("/days/{day}/preview")
  _ = publish(auctioneer, day)
  _ = grower.delete(enter(grower, "tulip", day))
  _ = grower.get("/days/{day}/catalog")
  _ = grower.get("/days/{day}/supplements/1")

  // Each customer also has a day whose sales are running.
  running = if name == access_test.names[0] {
    Date { year: 2027, month: 2, day: 28 }
  } else {
    march(1)
  }

  _ = put_day(auctioneer, running, "{Clock.now() + 1s}", 2)
  for kind in ["rose", "rose", "rose", "tulip"] { _ = enter(grower, kind, running) }
  _ = publish(auctioneer, running)
  wait(1s)
  expect call(auctioneer, 1, running).status() == 201
  expect hold(auctioneer, 1, Clock.now() + 1h, running).status() == 201
  Customer {
    people: [grower],
    staff: [auctioneer],
    staff_only: [
      "PUT /kinds/:kind",
      "PUT /days/:date",
      "/growers/*",
      "POST /days/:date/publish",
      "GET /days/:date/preview",
      "POST /days/:date/calls",
      "POST /days/:date/holds",
    ],
    leavers: [(spare, spare.new_request("POST", "/logout", ""))],
  }
}

test "each route keeps members apart" with scenarios {
  set_time_limit(5m)
  access_test.run(with_server, set_up_customer, [
    :shared("GET /kinds/*"),
    :shared("GET /days"),
    :shared("GET /days/:date"),
    :shared("GET /days/:date/catalog"),
    :shared("GET /days/:date/board"),
    :shared("GET /days/:date/supplements/*"),
    :shared_input("POST /days/:date/withdrawals", "date"),  // A day is everyone's.
  ])
}

// This sends thousands of generated requests, and fails if one breaks a rule in state.stet, causes
// a panic or gets a 500.
test "no sequence of requests breaks a rule" (seed: request_search.Seed) with scenarios {
  request_search.run(with_server, seed, set_up_customer)
}
