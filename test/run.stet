// Runs the largest day that the limits allow through the built server, on real sockets and files.
// It starts in an empty folder, with the program's path in PROGRAM and its address in URL.
// Each call moves its sale on by LOTS_PER_CALL lots, which slow/call_every_lot.sh lowers to 1.
import exec
import json { Json }
import settings
import tasks
import time
import web

data Login is Json { name: Text, password: Text }
data Session is Json { token: Text }
data Offer is Json { kind: Text, description: Text, stems: Int }
data Accepted is Json { id: Text, number: Int? }
data Withdrawn is Json { lots: List<Accepted> }
data Listed is Json { number: Int, stems: Int, withdrawn: Bool, reached: Bool }
data Sale is Json { lots: List<Listed> }
data Catalog is Json { edition: Int, sales: List<Sale> }
data Group is Json { lots: Int }
data SaleInBrief is Json { last_called: Int?, groups: List<Group> }
data Board is Json { sales: List<SaleInBrief> }
data Issued is Json { lot: Listed }
data Standing is Json { grower: Text, behind: F64 }
data Standings is Json { standings: List<Standing> }

const password = "a long password"
const kind_count = 200
const grower_count = 20
const lot_count = 10_000

// Starts the server, and waits until it says that it's ready.
fn start() -> exec.Child {
  program = settings.program("PROGRAM") else panic("PROGRAM isn't set")
  options = exec.Start {
    output: :pipe,
    error: :inherit,
    overrides: exec.any_environment(),
    settings: [
      exec.EnvVar { name: "AUCTIONEER_NAME", value: "auctioneer" },
      exec.EnvVar { name: "AUCTIONEER_PASSWORD", value: password },
    ],
  }

  :started(server) = exec.start(program, options) else panic("the server didn't start")
  if Exec.stream(server, :output)?.next() is none { panic("the server didn't start") }
  server
}

// `path` is /join or /login.
fn signed_in(url: Url, path: Url, name: Str) -> web.Client {
  var api = web.Client { site: web.site(url) }
  token = api.post_json<Session>(path, json.encode(Login { name, password })).token
  api.auth = web.bearer_from_secret(copy token, url)
  api
}

fn put(api: web.Client, path: Url, body: json.Whole) {
  _ = api.request(path, web.Request { method: "PUT", body: :json(body) })
}

// Each grower is also a buyer, who follows as many kinds as they may.
fn set_up(url: Url, auctioneer: web.Client) -> List<web.Client> {
  for i in 0..kind_count {
    kind = json.object().put("name", "Kind {i}").put("seconds_per_lot", 5 + i % 3).finish()
    put(auctioneer, "/kinds/kind-{i}", kind)
  }

  tasks.map_index(grower_count, max_tasks: 2, i => {
    grower = signed_in(url, "/join", "grower{i}")
    put(auctioneer, "/growers/grower{i}", json.object().finish())
    followed = List.filled_by(50, k => "kind-{(i * 31 + k * 7) % kind_count}")
    put(grower, "/follows", json.object().put("kinds", followed).finish())
    grower
  })
}

// A lot's stems tell it from the others in the catalog.
fn enter(growers: [web.Client], date: time.Date, i: Int) -> Accepted {
  offer = Offer { kind: "kind-{i % kind_count}", description: "🌹".repeat(200), stems: i + 1 }
  growers[i * grower_count / lot_count].post_json<Accepted>("/days/{date}/lots", json.encode(offer))
}

fn lots_of(catalog: Catalog) -> List<Listed> { catalog.sales.flat_map(sale => sale.lots) }

fn set_start(auctioneer: web.Client, date: time.Date, starts_at: Moment) {
  day = json.object().put("starts_at", "{starts_at}").put("sales", 20).finish()
  put(auctioneer, "/days/{date}", day)
}

fn call(auctioneer: web.Client, date: time.Date, number: Int) {
  body = json.object().put("number", number).finish()
  _ = auctioneer.post_json<Issued>("/days/{date}/calls", body)
}

// Holds each sale, and then calls it to its end.
fn run_sales(auctioneer: web.Client, date: time.Date) {
  lots_per_call = Env.get("LOTS_PER_CALL")?.to_int() else 40  // That many take under five minutes.
  for i, sale in auctioneer.get_json<Catalog>("/days/{date}/catalog").sales {
    numbers = sale.lots.filter(lot => not lot.withdrawn).map(lot => lot.number)
    hold = json.object().put("sale", i + 1).put("until", "{Clock.now() + 1h}").finish()
    if auctioneer.post_json<Issued>("/days/{date}/holds", hold).lot.number != numbers[0] {
      panic("a hold's lot isn't the first")
    }

    brief = auctioneer.get_json<Board>("/days/{date}/board").sales[i]
    if brief.groups.sum(group => group.lots) != numbers.size { panic("the board misses a lot") }
    call(auctioneer, date, numbers[0])
    for stretch in numbers[1..].chunks(lots_per_call) {
      call(auctioneer, date, stretch[stretch.size - 1])
    }

    ended = auctioneer.get_json<Board>("/days/{date}/board").sales[i]
    if ended != SaleInBrief { last_called: numbers.last(), groups: [] } {
      panic("a sale hasn't ended")
    }
  }

  lots = lots_of(auctioneer.get_json<Catalog>("/days/{date}/catalog"))
  if lots.any(lot => lot.reached == lot.withdrawn) { panic("the wrong lots are reached") }
}

fn withdraw_all(auctioneer: web.Client, date: time.Date, grower: Int) -> List<Accepted> {
  body = json.object().put("grower", "grower{grower}").finish()
  auctioneer.post_json<Withdrawn>("/days/{date}/withdrawals", body).lots
}

fn time_taken<E>(work: fn() fails E) -> Duration {
  began = Clock.monotonic()
  work()
  Clock.monotonic() - began
}

// Publishes another full day, on which each grower has 500 lots, with some of every kind.
fn lose_trucks(auctioneer: web.Client, growers: [web.Client]) {
  starts_at = Clock.now() + 48h
  date = time.date(starts_at)
  set_start(auctioneer, date, starts_at)
  _ = tasks.map_index(lot_count, max_tasks: 16, i => enter(growers, date, i))
  if withdraw_all(auctioneer, date, 0).size != 500 { panic("a draft wasn't removed") }
  _ = tasks.map_index(500, max_tasks: 16, i => enter(growers, date, i))
  publishing = time_taken(() => {
    _ = auctioneer.request("/days/{date}/publish", web.Request { method: "POST" })
  })

  numbers = withdraw_all(auctioneer, date, 0).filter_map(lot => lot.number)
  catalog = auctioneer.get_json<Catalog>("/days/{date}/catalog")
  (own, others) = (
    lots_of(catalog).filter(lot => lot.stems <= 500),
    lots_of(catalog).filter(lot => lot.stems > 500),
  )
  if numbers != own.map(lot => lot.number).sorted() or not own.all(lot => lot.withdrawn) {
    panic("one of the grower's lots wasn't withdrawn")
  }

  if (own.size, catalog.edition, others.count(lot => not lot.withdrawn)) != (500, 500, 9_500) {
    panic("the catalog is wrong after withdrawing all of a grower's lots")
  }

  // Any one of these may be held up by a busy machine.
  times = [1, 2, 3].map(grower => time_taken(() => _ = withdraw_all(auctioneer, date, grower)))
  if times.all(taken => taken > publishing) { panic("withdrawing is slower than publishing") }
}

fn main() {
  url = settings.url("URL") else panic("URL isn't set")
  var server = start()
  auctioneer = signed_in(url, "/login", "auctioneer")
  growers = set_up(url, auctioneer)
  in_an_hour = Clock.now() + 1h
  date = time.date(in_an_hour)
  set_start(auctioneer, date, in_an_hour)

  drafts = tasks.map_index(lot_count - 1, max_tasks: 16, i => enter(growers, date, i))
  preview = auctioneer.get_json<Catalog>("/days/{date}/preview")
  starts_at = Clock.now() + 5s
  set_start(auctioneer, date, starts_at)
  _ = auctioneer.request("/days/{date}/publish", web.Request { method: "POST" })
  if enter(growers, date, lot_count - 1).number != lot_count {
    panic("the late lot's number is wrong")
  }

  // These are all of the first grower's lots of the first kind.
  for i in [0, 200, 400] {
    _ = auctioneer.request("/days/{date}/lots/{drafts[i].id}", web.Request { method: "DELETE" })
  }

  while Clock.now() < starts_at and tasks.sleep(100ms) is :woke {}
  run_sales(auctioneer, date)

  _ = exec.stop(server, :kill, 0s)
  server = start()
  if auctioneer.get_json<Catalog>("/days/{date}/catalog?edition=0") != preview {
    panic("the first edition isn't the preview")
  }

  lots = lots_of(auctioneer.get_json<Catalog>("/days/{date}/catalog"))
  one_to_last = List.filled_by(lot_count, i => Int(i + 1))
  if lots.map(lot => lot.stems).sorted() != one_to_last { panic("a lot isn't listed once") }
  if lots.map(lot => lot.number).sorted() != one_to_last { panic("a number isn't used once") }
  if lots.filter(lot => lot.withdrawn).map(lot => lot.stems).sorted() != [1, 201, 401] {
    panic("the withdrawals are wrong")
  }

  // The other 19 growers share 5 early places.
  standings = auctioneer.get_json<Standings>("/kinds/kind-0/standings").standings
  if standings.map(line => line.behind)
        != List.filled(14, 0.263157) + [0.0] + List.filled(5, -0.736843)
      or standings[14].grower != "grower0" {
    panic("the group wasn't settled afresh")
  }

  numbers = lots.map(lot => lot.number).filter(number => number != lot_count)
  if numbers != lots_of(preview).map(lot => lot.number) { panic("a supplement changed the order") }

  _ = auctioneer.get("/days/{date}/supplements/2")
  _ = auctioneer.get("/days/{date}/supplements")
  _ = auctioneer.get("/days/{date}/lots")
  lose_trucks(auctioneer, growers)
  if exec.stop(server, :term, 10s) is not :exited(0) { panic("the server didn't stop cleanly") }
}
