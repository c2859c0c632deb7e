// Reads what the server says, as short lines of text that a test can compare.
import json
import time { Date }
import server/scenarios { Reply, TestClient, anonymous }
import ./dates { tuesday }
import ./requests { get_catalog }

// Returns a refusal's status and code, as in "409 too_late".
pub fn refusal_of(reply: Reply) -> Text { "{reply.status()} {reply.text_at("error")}" }

// Returns the lot that a call's refusal names as the furthest that can be called.
pub fn furthest_in(refusal: Reply) -> Int {
  expect refusal_of(refusal) == "409 too_far"
  numbers = refusal.text_at("message").words().filter_map(word => word.trim_suffix(".").to_int())
  expect numbers.size == 1
  numbers[0]
}

pub fn is_signed_in(member: TestClient) -> Bool {
  status = member.get("/follows").status()
  expect status is 200 | 401
  status == 200
}

pub fn names_in(listing: Reply) -> List<Text> {
  json.parse(listing.body).at("growers").items().map(name => Text(name.text()))
}

// Cuts "06:00:00" out of "2027-03-02T06:00:00.000Z".
fn time_of_day(timestamp: Str) -> Text { timestamp[11..19] }

// Returns whether a line is withdrawn or reached, and its estimated time of day if it has one.
fn status_of(lot: json.Node) -> Text {
  var words = ["withdrawn", "reached"].filter(mark => lot.at(mark).bool()).map(mark => Text(mark))
  if lot.at("estimated_at").opt_text() is some(at) { words.push(time_of_day(at)) }
  words.join(" ")
}

// Returns a catalog's lots, each as its sale, number, kind, grower and status.
pub fn lines_of(catalog: Reply) -> List<Text> {
  var lines = List<Text>()
  for sale in json.parse(catalog.body).at("sales").items() {
    for lot in sale.at("lots").items() {
      seller = "{lot.at("kind").text()} {lot.at("grower").text()}"
      lines.push("{sale.at("sale").int()} #{lot.at("number").int()} {seller} {status_of(lot)}")
    }
  }

  lines
}

pub fn catalog_lines(day: Date = tuesday) -> List<Text> { lines_of(get_catalog(day)) }

// Returns each line that has a time, as `new_times_of` writes it.
pub fn times_in(lines: [Text]) -> List<Text> {
  timed = lines.filter(line => line.contains(":"))
  timed.map(line => "{line.words().list()[1]} {line.last_bytes(8)}")
}

pub fn withdrawn_count(catalog: Reply) -> Int {
  lines_of(catalog).count(line => line.ends_with("withdrawn"))
}

pub fn leader_on(day: Date) -> Text { get_catalog(day).text_at("sales.0.lots.0.grower") }

pub fn ends_of_sales(day: Date = tuesday, edition: Int? = none) -> List<Text> {
  sales = json.parse(get_catalog(day, edition).body).at("sales").items()
  sales.map(sale => time_of_day(sale.at("ends_at").text()))
}

pub fn edition_number() -> Int { get_catalog().int_at("edition") }

pub fn new_times_of(supplement: Reply) -> List<Text> {
  json.parse(supplement.body).at("new_times").items().map(row => {
    "#{row.at("number").int()} {time_of_day(row.at("estimated_at").text())}"
  })
}

// Returns each supplement after this edition as its edition, change, lot and time of day.
pub fn supplements_after(edition: Int, day: Date = tuesday) -> List<Text> {
  rows =
    json.parse(anonymous().get("/days/{day}/supplements?after={edition}").body).at("supplements")
  rows.items().map(row => {
    lot = "{row.at("change").text()} #{row.at("number").int()}"
    "{row.at("edition").int()} {lot} {time_of_day(row.at("issued_at").text())}"
  })
}

// Returns the numbers of the published lots that a request withdrew.
pub fn numbers_of(withdrawal: Reply) -> List<Int> {
  expect withdrawal.status() == 200
  json.parse(withdrawal.body).at("lots").items().map(lot => {
    expect lot.at("status").text() == "withdrawn"
    lot.at("number").int()
  })
}

// Returns each sale on the board as its last call, its groups and its end.
pub fn board_lines(day: Date = tuesday) -> List<Text> {
  json.parse(anonymous().get("/days/{day}/board").body).at("sales").items().map(sale => {
    var parts = List<Text>()
    if sale.at("last_called").opt_int() is some(number) { parts.push("#{number}") }
    for group in sale.at("groups").items() {
      span = ["starts_at", "ends_at"].map(field => time_of_day(group.at(field).text())).join("-")
      parts.push("{group.at("lots").int()} {group.at("kind").text()} {span}")
    }

    parts.push("ends {time_of_day(sale.at("ends_at").text())}")
    parts.join(", ")
  })
}

pub fn standings_of(kind: Str) -> Text { anonymous().get("/kinds/{kind}/standings").body }

// Returns how far each grower is behind on a kind, by name, as in "ann -0.5, bo 0.5".
pub fn behind_on(kind: Str) -> Text {
  rows = json.parse(standings_of(kind)).at("standings").items()
  rows.map(row => "{row.at("grower").text()} {row.at("behind").float()}").sorted().join(", ")
}
