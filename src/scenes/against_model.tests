// Sends generated requests to both the server and the plain model in src/model.tests, and compares
// them after each one.
import json
import time { Date }
import server/scenarios { Reply, TestClient, anonymous, kill, start }
import ../auction { LotSeconds }
import ../main { with_server }
import ../model { Flower, Grower, Model, Offer }
import ./helpers/dates { on_tuesday, set_clock, thursday, tuesday, wednesday }
import ./helpers/replies {
  board_lines, catalog_lines, ends_of_sales, furthest_in, lines_of, new_times_of, refusal_of,
  standings_of, times_in,
}
import ./helpers/requests {
  call, get_catalog, hold, lot_body, offer, publish, put_kind, withdraw_all,
}
import ./helpers/setup { admit_grower, enter, open_day, open_tuesday }

// Drives the server and the model together. Each of its steps does the same to both, and ends with
// `compare`. `compared` is the model as of the step before, and `issued` has each edition and
// supplement as it was first read, by path.
data Trial {
  auctioneer: TestClient,
  growers: List<TestClient>,
  model: Model = Model { today: tuesday },
  compared: Model = Model { today: tuesday },
  issued: Map<Text, Text> = Map(),
}

fn Trial.new() -> Trial {
  auctioneer = open_tuesday()
  for day in [wednesday, thursday] { open_day(auctioneer, day) }
  growers = Grower.all.map(grower => admit_grower(auctioneer, grower.name))
  Trial { auctioneer, growers }
}

fn Trial.client(self, grower: Grower, is_auctioneer: Bool = false) -> TestClient {
  if is_auctioneer { @auctioneer } else { @growers[Int(grower)] }
}

// The server has to give the model's refusal, or else this status.
fn expect_answer(reply: Reply, refusal: Str, accepted: Int) {
  if refusal == "" {
    expect reply.status() == accepted
  } else {
    expect refusal_of(reply) == refusal
  }
}

fn Trial.retime(edit self, flower: Flower, seconds: LotSeconds) {
  expect put_kind(@auctioneer, flower.name, seconds).status() == 200
  @model.retime(flower, seconds)
  @compare()
}

fn Trial.enter(edit self, day: Date, grower: Grower, flower: Flower) {
  reply = offer(@client(grower), flower.name, day)
  path = if reply.status() == 201 { "/days/{day}/lots/{reply.text_at("id")}" } else { "" }
  expect_answer(reply, @model.enter(Offer { path, day, grower, flower }), 201)
  @compare()
}

fn Trial.all_enter(edit self, day: Date, flower: Flower) {
  for grower in Grower.all { @enter(day, grower, flower) }
}

// A generated u8 picks one of the lots that have been entered, if there are any.
fn Trial.pick(self, pick: u8) -> Int? {
  if @model.offers.is_empty() { none } else { Int(pick) % @model.offers.size }
}

fn Trial.edit_draft(edit self, pick: u8, flower: Flower) {
  picked = @pick(pick) else return
  client = @client(@model.offers[picked].grower)
  reply = client.put(@model.offers[picked].path, lot_body(client, flower.name))
  expect_answer(reply, @model.edit_draft(picked, flower), 200)
  @compare()
}

fn Trial.withdraw(edit self, pick: u8, by_auctioneer: Bool = false) {
  picked = @pick(pick) else return
  reply = @client(@model.offers[picked].grower, by_auctioneer).delete(@model.offers[picked].path)
  expect_answer(reply, @model.withdraw(picked, by_auctioneer), 204)
  @compare()
}

fn Trial.withdraw_all(edit self, day: Date, grower: Grower, by_auctioneer: Bool = false) {
  reply = withdraw_all(@client(grower, by_auctioneer), grower.name, day)
  if @model.withdraw_all(day, grower, by_auctioneer) is some(gone) {
    expect reply.status() == 200
    ids = json.parse(reply.body).at("lots").items().map(lot => Text(lot.at("id").text()))
    expect ids.map(id => "/days/{day}/lots/{id}") == gone.map(lot => lot.path)
    if @model.catalogs.has(day) { expect_withdrawn_singly(@compared, gone) }
  } else {
    expect refusal_of(reply) == "409 too_late"
  }

  @compare()
}

// Each supplement makes the edition that withdrawing just its own lot would have.
fn expect_withdrawn_singly(take model: Model, gone: [Offer]) {
  for Offer { path, day, .. } in gone {
    earlier = copy model
    picked = model.offers.find_where(other => other.path == path) else panic("it's there")
    expect model.withdraw(picked, by_auctioneer: true) == ""
    expect lines_of(get_catalog(day, model.edition(day))) == model.lines(day)
    expect_new_times(day, earlier, model)
  }
}

fn Trial.publish(edit self, day: Date) {
  preview = @auctioneer.get("/days/{day}/preview")
  reply = publish(@auctioneer, day)
  expect_answer(reply, if @model.catalogs.has(day) { "409 published" } else { "" }, 201)
  if reply.status() == 201 {
    @model.publish(day, layout_of(day))
    expect get_catalog(day).body == preview.body
  }

  @compare()
}

// Returns the groups of each of a catalog's two sales.
fn layout_of(day: Date) -> List<List<Flower>> {
  var sales = List.filled(2, List<Flower>())
  for line in catalog_lines(day) {
    flower = Flower.from_name(line.words().list()[2]) else panic("that's a kind")
    sales[if line.starts_with("1") { 0 } else { 1 }].push_unique(flower)
  }

  sales
}

fn Trial.call(edit self, pick: u8) {
  picked = @pick(pick) else return
  reply = call(@auctioneer, @model.offers[picked].number else panic("it's listed"))
  refusal = @model.call(picked)
  expect_answer(reply, refusal, 201)
  if refusal == "409 too_far" { expect furthest_in(reply) == @model.furthest_call(picked) }
  @compare()
}

// The model counts time in seconds from Tuesday's start.
fn moment_of(seconds: Int) -> Moment { on_tuesday("06:00:00") + seconds * 1s }

fn Trial.hold(edit self, sale: Int, until: Int) {
  reply = hold(@auctioneer, sale + 1, moment_of(until))
  expect_answer(reply, @model.hold(sale, until), 201)
  if reply.status() == 201 {
    expect new_times_of(reply)[0].starts_with("#{reply.int_at("lot.number")} ")
  }

  @compare()
}

fn Trial.set_time(edit self, seconds: Int) {
  @model.now = seconds
  set_clock(moment_of(seconds))
}

fn Trial.crash(edit self) {
  kill()
  start([])
  @compare()
}

fn Trial.compare(edit self) {
  @expect_same_standings()
  for day in @model.catalogs.keys() { @expect_same_catalog(day) }
  @compared = copy @model
}

fn Trial.expect_same_standings(self) {
  for flower in Flower.all {
    shown = json.parse(standings_of(flower.name)).at("standings").items().map(row => {
      owed = (row.at("behind").float() * 1e6).round().to_int() else panic("that's small")
      "{row.at("grower").text()} {owed} {row.at("last_led").opt_text() else "never"}"
    })

    expected = Grower.all.filter_map(grower => {
      last_led = try @model.last_led.get((flower, grower))
      led = if last_led is some(day) { "{day}" } else { "never" }
      "{grower.name} {@model.owed(flower, grower)} {led}"
    })

    expect shown.sorted() == expected
  }
}

fn Trial.expect_same_catalog(edit self, day: Date) {
  (catalog, edition) = (get_catalog(day), @model.edition(day))
  expect lines_of(catalog) == @model.lines(day) and catalog.int_at("edition") == edition
  expect ends_of_sales(day) == @model.ends(day)
  expect board_lines(day) == @model.board(day)
  expect anonymous().get("/days/{day}/board").int_at("edition") == edition
  if edition == @compared.edition(day) + 1 { expect_new_times(day, @compared, @model) }

  _ = @issued.get_or_insert("/days/{day}/catalog?edition={edition}", catalog.body)
  supplement = "/days/{day}/supplements/{edition}"
  if edition > 0 and not @issued.has(supplement) {
    expect anonymous().get("/days/{day}/supplements").int_at("supplements.size") == edition
    @issued[supplement] = anonymous().get(supplement).body
  }
}

// The one supplement between these two models has to give just the times that are new.
fn expect_new_times(day: Date, earlier: Model, later: Model) {
  expect new_times_of(anonymous().get("/days/{day}/supplements/{later.edition(day)}"))
    == times_in(later.lines(day)).filter(line => not times_in(earlier.lines(day)).has(line))
}

fn Trial.expect_issued_unchanged(self) {
  for path, body in @issued { expect anonymous().get(path).body == body }
}

// The days that a generated action can be about.
table Weekday | date: Date {
  tue         | tuesday
  wed         | wednesday
  thu         | thursday
}

// What happens on three days before their sales begin.
type Action =
  | enter(Weekday, Grower, Flower)
  | all_enter(Weekday, Flower)
  | edit_draft(u8, Flower)
  | withdraw(u8)
  | withdraw_all(Weekday, Grower)
  | publish(Weekday)
  | retime(Flower, LotSeconds)
  | crash

type Actions = List<Action> where it.size <= 30

test "the catalogs and standings agree with a plain model" (actions: Actions) with scenarios {
  set_time_limit(5m)
  with_server(() => {
    var trial = Trial()
    for action in actions {
      match action {
        :enter(day, grower, flower) => trial.enter(day.date, grower, flower)
        :all_enter(day, flower) => trial.all_enter(day.date, flower)
        :edit_draft(pick, flower) => trial.edit_draft(pick, flower)
        :withdraw(pick) => trial.withdraw(pick)
        :withdraw_all(day, grower) => trial.withdraw_all(day.date, grower)
        :publish(day) => trial.publish(day.date)
        :retime(flower, seconds) => trial.retime(flower, seconds)
        :crash => trial.crash()
      }
    }

    for day in [wednesday, thursday, tuesday] { trial.publish(day) }
    trial.expect_issued_unchanged()
  })
}

// A kind's seconds change, one of its lots comes late, and a lot may be withdrawn.
data Round { flower: Flower, seconds: LotSeconds, grower: Grower, withdrawn: u8? }
type Rounds = List<Round> where it.size <= 8

// The test above seldom changes a kind between publishing and a supplement. This one always does.
test "the times agree with a plain model as the kinds change" (rounds: Rounds) with scenarios {
  set_time_limit(5m)
  with_server(() => {
    var trial = Trial()
    for flower in [Flower.rose, Flower.tulip] { trial.all_enter(tuesday, flower) }
    trial.retime(:rose, 45)
    trial.publish(tuesday)
    for Round { flower, seconds, grower, withdrawn } in rounds {
      trial.retime(flower, seconds)
      trial.enter(tuesday, grower, flower)
      if withdrawn is some(pick) { trial.withdraw(pick) }
    }

    trial.expect_issued_unchanged()
  })
}

// Times go in tens of seconds, as the kinds' do, so that they often tie.
type Tens = Int where 0 <= it <= 7
type SaleIndex = Int where 0 <= it <= 1

// What happens on Tuesday morning, once its catalog is out.
type Request =
  | late(Grower, Flower, slowness: Tens)
  | withdraw(u8, by_auctioneer: Bool)
  | withdraw_all(Grower, by_auctioneer: Bool)
  | call(u8)
  | hold(SaleIndex, ahead: Tens)

data Step { request: Request, then_wait: Tens }
type Steps = List<Step> where it.size <= 25
type CalledSteps = List<(Step, u8)> where it.size <= 8
type Drafts = List<(Grower, Flower)> where it.size <= 6

fn run_morning(rose_seconds: LotSeconds, drafts: Drafts, steps: [Step]) {
  var trial = Trial()
  trial.retime(:rose, rose_seconds)
  trial.all_enter(tuesday, :rose)
  for (grower, flower) in drafts { trial.enter(tuesday, grower, flower) }
  trial.publish(tuesday)

  // It begins just before the start, and tries its first few requests again once the day is over.
  trial.set_time(-30)
  for i, Step { request, then_wait } in steps + steps.first_items(3) {
    if i == steps.size { trial.set_time(86_400) }
    match request {
      :late(grower, flower, slowness) => {
        trial.retime(flower, 10 + slowness * 10)
        trial.enter(tuesday, grower, flower)
      }
      :withdraw(pick, by_auctioneer) => trial.withdraw(pick, by_auctioneer)
      :withdraw_all(grower, by_auctioneer) => trial.withdraw_all(tuesday, grower, by_auctioneer)
      :call(pick) => trial.call(pick)
      :hold(sale, ahead) => trial.hold(sale, trial.model.now + ahead * 10)
    }

    trial.set_time(trial.model.now + then_wait * 10)
  }

  trial.crash()
  trial.expect_issued_unchanged()
}

test "a morning of calls, holds and changes agrees with a plain model" (
  drafts: Drafts,
  steps: Steps,
) with scenarios {
  set_time_limit(5m)
  with_server(() => run_morning(60, drafts, steps))
}

// The sales above seldom last five minutes. This one always does, and each step has a call after
// it.
test "how far a call can go in a slow sale agrees with a plain model" (
  slowness: Tens,
  drafts: Drafts,
  rounds: CalledSteps,
) with scenarios {
  set_time_limit(5m)
  steps = rounds.flat_map(((step, pick)) => [step, Step { request: :call(pick), then_wait: 0 }])
  with_server(() => run_morning(100 + slowness * 30, drafts, steps))
}
