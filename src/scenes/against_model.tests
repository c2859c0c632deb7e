// Sends generated requests to both the server and the plain model in src/model.tests, and compares
// them after each one.
import json
import time { Date }
import server/scenarios { Reply, TestClient, anonymous, kill, start }
import ../auction { LotSeconds }
import ../main { with_server }
import ../model { Flower, Grower, Model, Offer }
import ./helpers/dates { on_tuesday, set_clock, thursday, tuesday, wednesday }
import ./helpers/replies {
  board_lines, catalog_lines, ends_of_sales, furthest_in, lines_of, new_times_of, standings_of,
  times_in,
}
import ./helpers/requests {
  call, get_catalog, hold, lot_body, offer, publish, put_kind, withdraw_all,
}
import ./helpers/setup { admit_grower, enter, open_day, open_tuesday }

// The days that generated actions choose from.
table Weekday | date: Date {
  tue         | tuesday
  wed         | wednesday
  thu         | thursday
}

// A u8 picks one of the lots that have been entered.
type Action =
  | enter(Weekday, Grower, Flower)
  | all_enter(Weekday, Flower)
  | change(u8, Flower)
  | withdraw(u8)
  | withdraw_all(Weekday, Grower)
  | publish(Weekday)
  | retime(Flower, LotSeconds)
  | crash

type Actions = List<Action> where it.size <= 30

// If the day's lines have changed, its latest supplement has to give just the times that are new.
fn expect_new_times(day: Date, earlier: [Text], lines: [Text]) {
  if lines == earlier { return }
  edition = anonymous().get("/days/{day}/supplements").int_at("supplements.size")
  given = new_times_of(anonymous().get("/days/{day}/supplements/{edition}"))
  expect given == times_in(lines).filter(line => not times_in(earlier).has(line))
}

fn enter_in_both(edit plain: Model, client: TestClient, day: Date, grower: Grower, flower: Flower) {
  earlier = plain.lines(day)
  path = enter(client, flower.name, day)
  expect plain.enter(Offer { path, day, grower, flower }) == ""
  expect_new_times(day, earlier, plain.lines(day))
}

// Returns the reply, and the model's code for it.
fn withdraw_all_in_both(
  edit plain: Model,
  client: TestClient,
  day: Date,
  grower: Grower,
) -> (Reply, Text) {
  var singly = copy plain
  reply = withdraw_all(client, grower.name, day)
  gone =
    plain.withdraw_all(day, grower, client.name == "auctioneer") else return (reply, "too_late")
  ids = json.parse(reply.body).at("lots").items().map(lot => Text(lot.at("id").text()))
  expect ids.map(id => "/days/{day}/lots/{id}") == gone.map(offer => offer.path)
  if not plain.catalogs.has(day) { return (reply, "") }

  // Each supplement makes the edition that withdrawing just its own lot would have.
  first = anonymous().get("/days/{day}/board").int_at("edition") - gone.size + 1
  for i, offer in gone {
    earlier = singly.lines(day)
    picked = singly.offers.find_where(other => other.path == offer.path) else panic("it's there")
    expect singly.withdraw(picked, true) == ""
    expect lines_of(get_catalog(day, first + i)) == singly.lines(day)
    expect new_times_of(anonymous().get("/days/{day}/supplements/{first + i}"))
      == times_in(singly.lines(day)).filter(line => not times_in(earlier).has(line))
  }

  (reply, "")
}

// Returns the groups of each of a catalog's two sales.
fn layout_of(day: Date) -> List<List<Flower>> {
  var sales = List.filled(2, List<Flower>())
  for line in catalog_lines(day) {
    flower = Flower.from_name(line.words().list()[2]) else panic("that's a kind")
    sales[if line.starts_with("1") { 0 } else { 1 }].push_unique(flower)
  }

  sales
}

fn act(edit plain: Model, auctioneer: TestClient, clients: [TestClient], action: Action) {
  match action {
    :enter(on, grower, flower) =>
      enter_in_both(edit plain, clients[Int(grower)], on.date, grower, flower)
    :all_enter(on, flower) => for grower in Grower.all {
      enter_in_both(edit plain, clients[Int(grower)], on.date, grower, flower)
    }
    :change(pick, flower) => if not plain.offers.is_empty() {
      at = Int(pick) % plain.offers.size
      Offer { path, day, grower, is_withdrawn, .. } = plain.offers[at]
      client = clients[Int(grower)]
      status = client.put(path, lot_body(client, flower.name)).status()
      expect status == if plain.catalogs.has(day) { 409 } else if is_withdrawn { 404 } else { 200 }
      if status == 200 { plain.offers[at].flower = flower }
    }
    :withdraw(pick) => if not plain.offers.is_empty() {
      at = Int(pick) % plain.offers.size
      offer = plain.offers[at]
      earlier = plain.lines(offer.day)
      expect clients[Int(offer.grower)].delete(offer.path).status()
        == if not offer.is_withdrawn { 204 } else if offer.number is none { 404 } else { 409 }
      plain.offers[at].is_withdrawn = true
      expect_new_times(offer.day, earlier, plain.lines(offer.day))
    }
    :withdraw_all(on, grower) =>
      expect withdraw_all_in_both(edit plain, clients[Int(grower)], on.date, grower).1 == ""
    :publish(on) => {
      day = on.date
      preview = auctioneer.get("/days/{day}/preview")
      status = publish(auctioneer, day).status()
      expect status == if plain.catalogs.has(day) { 409 } else { 201 }
      if status == 201 {
        plain.publish(day, layout_of(day))
        expect get_catalog(day).body == preview.body
      }
    }
    :retime(flower, seconds) => {
      expect put_kind(auctioneer, flower.name, seconds).status() == 200
      plain.seconds_per_lot[Int(flower)] = seconds
    }
    :crash => {
      kill()
      start([])
    }
  }
}

fn expect_same_standings(plain: Model) {
  for flower in Flower.all {
    shown = json.parse(standings_of(flower.name)).at("standings").items().map(row => {
      owed = (row.at("behind").float() * 1e6).round().to_int() else panic("that's small")
      "{row.at("grower").text()} {owed} {row.at("last_led").opt_text() else "never"}"
    })

    expected = Grower.all.filter_map(grower => {
      last_led = try plain.last_led.get((flower, grower))
      led = if last_led is some(day) { "{day}" } else { "never" }
      "{grower.name} {plain.owed(flower, grower)} {led}"
    })

    expect shown.sorted() == expected
  }
}

// `issued` gains the day's latest edition and supplement, by path, if they're new.
fn expect_same_catalog(plain: Model, day: Date, edit issued: Map<Text, Text>) {
  catalog = get_catalog(day)
  expect lines_of(catalog) == plain.lines(day)
  expect ends_of_sales(day) == plain.ends(day)
  expect board_lines(day) == plain.board(day)

  edition = catalog.int_at("edition")
  _ = issued.get_or_insert("/days/{day}/catalog?edition={edition}", catalog.body)
  supplement = "/days/{day}/supplements/{edition}"
  if edition > 0 and not issued.has(supplement) {
    issued[supplement] = anonymous().get(supplement).body
  }
}

fn compare_with_model(actions: [Action]) {
  auctioneer = open_tuesday()
  for day in [wednesday, thursday] { open_day(auctioneer, day) }
  clients = Grower.all.map(grower => admit_grower(auctioneer, grower.name))
  var plain = Model { today: tuesday }, issued = Map<Text, Text>()
  for action in actions {
    act(edit plain, auctioneer, clients, action)
    expect_same_standings(plain)
    for day in plain.catalogs.keys() { expect_same_catalog(plain, day, edit issued) }
  }

  for path, body in issued { expect anonymous().get(path).body == body }
}

test "the catalogs and standings agree with a plain model" (actions: Actions) with scenarios {
  set_time_limit(5m)
  with_server(() => compare_with_model(actions + [:publish(:wed), :publish(:thu), :publish(:tue)]))
}

// A kind's seconds change, one of its lots comes late, and a lot may be withdrawn.
data Round { flower: Flower, seconds: LotSeconds, grower: Grower, withdrawn: u8? }
type Rounds = List<Round> where it.size <= 8

// The test above seldom changes a kind between publishing and a supplement. This one always does.
test "the times agree with a plain model as the kinds change" (rounds: Rounds) with scenarios {
  set_time_limit(5m)
  var actions: List<Action> = [
    :all_enter(:tue, :rose),
    :all_enter(:tue, :tulip),
    :retime(:rose, 45),
    :publish(:tue),
  ]
  for Round { flower, seconds, grower, withdrawn } in rounds {
    actions += [:retime(flower, seconds), :enter(:tue, grower, flower)]
    if withdrawn is some(pick) { actions.push(:withdraw(pick)) }
  }

  with_server(() => compare_with_model(actions))
}

// Times go in tens of seconds, as the kinds' do, so that they often tie.
type Tens = Int where 0 <= it <= 7
type SaleIndex = Int where 0 <= it <= 1

// A u8 picks one of the listed lots.
type Request =
  | late(Grower, Flower, slowness: Tens)
  | withdraw(u8, by_auctioneer: Bool)
  | withdraw_all(Grower, by_auctioneer: Bool)
  | call(u8)
  | hold(SaleIndex, ahead: Tens)

data Step { request: Request, then_wait: Tens }
type Steps = List<Step> where it.size <= 25
type CalledSteps = List<(Step, u8)> where it.size <= 8
type Drafts = List<(Grower, Flower)> where it.size <= 6

// Sends a request about Tuesday, and returns its reply and the model's code for it.
fn send_to_both(
  edit plain: Model,
  auctioneer: TestClient,
  clients: [TestClient],
  request: Request,
) -> (Reply, Text) {
  match request {
    :late(grower, flower, slowness) => {
      act(edit plain, auctioneer, clients, :retime(flower, 10 + slowness * 10))
      reply = offer(clients[Int(grower)], flower.name)
      path = if reply.status() == 201 { "/days/{tuesday}/lots/{reply.text_at("id")}" } else { "" }
      (reply, plain.enter(Offer { path, day: tuesday, grower, flower }))
    }
    :withdraw(pick, by_auctioneer) => {
      picked = Int(pick) % plain.offers.size
      client = if by_auctioneer { auctioneer } else { clients[Int(plain.offers[picked].grower)] }
      (client.delete(plain.offers[picked].path), plain.withdraw(picked, by_auctioneer))
    }
    :withdraw_all(grower, by_auctioneer) => {
      client = if by_auctioneer { auctioneer } else { clients[Int(grower)] }
      withdraw_all_in_both(edit plain, client, tuesday, grower)
    }
    :call(pick) => {
      picked = Int(pick) % plain.offers.size
      number = plain.offers[picked].number else panic("it's listed")
      (reply, code) = (call(auctioneer, number), plain.call(picked))
      if code == "too_far" { expect furthest_in(reply) == plain.furthest_call(picked) }
      (reply, code)
    }
    :hold(sale, ahead) => {
      until = plain.now + ahead * 10
      reply = hold(auctioneer, sale + 1, on_tuesday("06:00:00") + until * 1s)
      if reply.status() == 201 {
        expect new_times_of(reply)[0].starts_with("#{reply.int_at("lot.number")} ")
      }

      (reply, plain.hold(sale, until))
    }
  }
}

fn compare_morning_with_model(rose_seconds: LotSeconds, drafts: Drafts, steps: [Step]) {
  auctioneer = open_tuesday()
  clients = Grower.all.map(grower => admit_grower(auctioneer, grower.name))
  var plain = Model { today: tuesday }, issued = Map<Text, Text>(), edition = 0
  for action in [Action.retime(:rose, rose_seconds), Action.all_enter(:tue, :rose)]
      + drafts.map(((grower, flower)) => Action.enter(:tue, grower, flower)) {
    act(edit plain, auctioneer, clients, action)
  }

  act(edit plain, auctioneer, clients, :publish(:tue))
  expect_same_catalog(plain, tuesday, edit issued)

  // It begins just before the start, and tries its first few requests again once the day is over.
  plain.now = -30
  for i, Step { request, then_wait } in steps + steps.first_items(3) {
    if i == steps.size { plain.now = 86_400 }
    set_clock(on_tuesday("06:00:00") + plain.now * 1s)
    earlier = plain.lines(tuesday)
    (reply, code) = send_to_both(edit plain, auctioneer, clients, request)
    is_batch = request is :withdraw_all(_, _)
    is_accepted = if is_batch { reply.status() == 200 } else { reply.status() is 201 | 204 }
    expect code == if is_accepted { "" } else { reply.text_at("error") }
    if is_accepted {
      edition += if is_batch { reply.int_at("lots.size") } else { 1 }
    }

    expect anonymous().get("/days/{tuesday}/board").int_at("edition") == edition
    if not is_batch { expect_new_times(tuesday, earlier, plain.lines(tuesday)) }
    expect_same_catalog(plain, tuesday, edit issued)
    expect_same_standings(plain)
    plain.now += then_wait * 10
  }

  kill()
  start([])
  for path, body in issued { expect anonymous().get(path).body == body }
}

test "a morning of calls, holds and changes agrees with a plain model" (
  drafts: Drafts,
  steps: Steps,
) with scenarios {
  set_time_limit(5m)
  with_server(() => compare_morning_with_model(60, drafts, steps))
}

// The sales above seldom last five minutes. This one always does, and each step has a call after
// it.
test "how far a call can go in a slow sale agrees with a plain model" (
  slowness: Tens,
  drafts: Drafts,
  rounds: CalledSteps,
) with scenarios {
  set_time_limit(5m)
  steps = rounds.flat_map(((step, pick)) => [step, Step { request: :call(pick), then_wait: 0 }])
  with_server(() => compare_morning_with_model(100 + slowness * 30, drafts, steps))
}
