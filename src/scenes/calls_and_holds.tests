// Keeping the times true while the sales run, and the board that shows how far they have got.
import json
import tasks
import server/scenarios { Reply, TestClient, anonymous, move_clock, power_loss, start }
import ../main { with_server }
import ./helpers/dates { at, on_tuesday, set_clock, tuesday, wednesday }
import ./helpers/replies {
  board_lines, catalog_lines, edition_number, ends_of_sales, furthest_in, lines_of, new_times_of,
  refusal_of, standings_of,
}
import ./helpers/requests { call, get_catalog, hold, offer, publish, put_kind, with_key }
import ./helpers/setup {
  Morning, admit_grower, enter, log_in, morning_lines, open_day, open_roses, publish_roses,
  with_morning,
}

test "a call puts back a sale that runs slow" with scenarios {
  with_morning(Morning { auctioneer, .. } => {
    first_edition = get_catalog().body
    at("06:00:50")
    called = call(auctioneer, 2)
    expect called.status() == 201
    expect called.body
      == `{"edition":1,"issued_at":"2027-03-02T06:00:50.000Z","change":"call","sale":1,"follows":1,`
        + `"lot":{"number":2,"estimated_at":"2027-03-02T06:00:50.000Z","withdrawn":false,`
        + `"reached":true,"kind":"rose","grower":"bo","description":"bo's best","stems":50},`
        + `"new_times":[{"number":2,"estimated_at":"2027-03-02T06:00:50.000Z"},`
        + `{"number":3,"estimated_at":"2027-03-02T06:01:10.000Z"},`
        + `{"number":4,"estimated_at":"2027-03-02T06:01:30.000Z"}]}`
    if each(false, true) {
      power_loss()
      start([])
    }

    expect anonymous().get("/days/{tuesday}/supplements/1").body == called.body
    expect anonymous().get("/days/{tuesday}/supplements").text_at("supplements.0.change") == "call"
    expect catalog_lines()[..4] == [
      "1 #1 rose ann reached",
      "1 #2 rose bo reached 06:00:50",
      "1 #3 rose cy 06:01:10",
      "1 #4 rose dee 06:01:30",
    ]

    expect catalog_lines()[4..] == morning_lines[4..]
      and ends_of_sales() == ["06:01:50", "06:01:20"]
    expect get_catalog(edition: 0).body == first_edition
    for number in [1, 2] {
      expect refusal_of(call(auctioneer, number)) == "409 too_late"
    }

    expect anonymous().get("/days/{tuesday}/board").body
      == `{"edition":1,"sales":[{"sale":1,"last_called":2,"ends_at":"2027-03-02T06:01:50.000Z",`
        + `"groups":[{"kind":"rose","lots":2,`
        + `"starts_at":"2027-03-02T06:01:10.000Z","ends_at":"2027-03-02T06:01:50.000Z"}]},`
        + `{"sale":2,"ends_at":"2027-03-02T06:01:20.000Z","groups":[{"kind":"tulip","lots":2,`
        + `"starts_at":"2027-03-02T06:00:00.000Z","ends_at":"2027-03-02T06:01:00.000Z"},`
        + `{"kind":"iris","lots":2,`
        + `"starts_at":"2027-03-02T06:01:00.000Z","ends_at":"2027-03-02T06:01:20.000Z"}]}]}`
  })
}

test "a call needs the auctioneer, a published lot and the 24 hours from the start" with scenarios {
  with_morning(Morning { auctioneer, growers, .. } => {
    at("05:59:59")
    expect refusal_of(call(auctioneer, 1)) == "409 too_early"
    at("06:00:10")
    expect call(growers[0], 1).status() == 403 and call(anonymous(), 1).status() == 401
    for number in [99, 0, -1] { expect call(auctioneer, number).status() == 404 }
    expect call(auctioneer, 1, wednesday).status() == 404
    open_day(auctioneer, wednesday)
    expect refusal_of(call(auctioneer, 1, wednesday)) == "404 not_published"
    set_clock(on_tuesday("06:00:00") + 24h)
    expect refusal_of(call(auctioneer, 4)) == "409 too_late" and edition_number() == 0

    for number, now in [on_tuesday("06:00:00"), on_tuesday("05:59:59.999") + 24h] {
      set_clock(now)
      expect call(auctioneer, number + 1).status() == 201
    }

    expect catalog_lines()[..2] == ["1 #1 rose ann reached", "1 #2 rose bo reached 05:59:59"]
  })
}

// Runs a scene with one sale of 44 roses published for Tuesday. It's given the auctioneer and the
// lots' paths.
fn with_long_sale(scene: fn(TestClient, [Text])) {
  with_server(() => {
    (auctioneer, growers) = open_roses(["ann"])
    scene(auctioneer, publish_roses(auctioneer, tuesday, List.filled(44, growers[0])))
  })
}

test "a mistyped call is refused, and a sale that's far ahead gets there in several"
    with scenarios {
  with_long_sale((auctioneer, _) => {
    at("06:00:40")
    expect call(auctioneer, 3).status() == 201
    at("06:00:59.999")
    expect furthest_in(call(auctioneer, 20)) == 19
    at("06:01:00")
    for number in [44, 21] { expect furthest_in(call(auctioneer, number)) == 20 }
    expect board_lines() == ["#3, 41 rose 06:01:00-06:14:40, ends 06:14:40"]
    expect edition_number() == 1

    expect call(auctioneer, 20).status() == 201 and furthest_in(call(auctioneer, 37)) == 36
    for number in [36, 44] { expect call(auctioneer, number).status() == 201 }
    expect edition_number() == 4
  })
}

test "only its next lot can be called to end a sale's long hold early" with scenarios {
  with_long_sale((auctioneer, paths) => {
    at("05:50:00")
    expect hold(auctioneer, 1, on_tuesday("07:00:00")).status() == 201
    for number in [1, 30] { expect auctioneer.delete(paths[number - 1]).status() == 204 }
    expect refusal_of(call(auctioneer, 44)) == "409 too_early"

    at("06:10:00")
    expect refusal_of(call(auctioneer, 30)) == "409 withdrawn"
    expect furthest_in(call(auctioneer, 3)) == 2
    expect call(auctioneer, 2).status() == 201 and catalog_lines()[2] == "1 #3 rose ann 06:10:20"
  })
}

// Runs a scene at the start of one sale, whose late lot 5 runs before lots 3 and 4. It's given the
// auctioneer.
fn with_late_rose(scene: fn(TestClient)) {
  with_server(() => {
    auctioneer = log_in("auctioneer")
    ann = admit_grower(auctioneer, "ann")
    for (kind, seconds) in [("rose", 200), ("iris", 10)] { _ = put_kind(auctioneer, kind, seconds) }
    open_day(auctioneer, tuesday, sales: 1)
    for kind in ["rose", "rose", "iris", "iris"] { _ = enter(ann, kind) }
    expect publish(auctioneer).status() == 201
    _ = enter(ann, "rose")
    expect catalog_lines() == [
      "1 #1 rose ann 06:00:00",
      "1 #2 rose ann 06:03:20",
      "1 #5 rose ann 06:06:40",
      "1 #3 iris ann 06:10:00",
      "1 #4 iris ann 06:10:10",
    ]

    at("06:00:00")
    scene(auctioneer)
  })
}

test "the furthest lot can have a higher number than the one that's refused" with scenarios {
  with_late_rose(auctioneer => {
    expect furthest_in(call(auctioneer, 3)) == 5
    for number in [5, 3] { expect call(auctioneer, number).status() == 201 }
    expect catalog_lines().filter(line => not line.contains("reached"))
      == ["1 #4 iris ann 06:00:10"]
    expect refusal_of(call(auctioneer, 5)) == "409 too_late"
  })
}

test "a hold names the first lot to run, and not the lowest number" with scenarios {
  with_late_rose(auctioneer => {
    expect call(auctioneer, 2).status() == 201
    held = hold(auctioneer, 1, on_tuesday("06:10:00"))
    expect held.status() == 201 and held.int_at("edition") == 3
    expect held.int_at("lot.number") == 5 and held.int_at("follows") == 2
    expect new_times_of(held) == ["#5 06:10:00", "#3 06:13:20", "#4 06:13:30"]
  })
}

test "a hold moves the lots that are still to come, until the next hold or call" with scenarios {
  with_morning(Morning { auctioneer, growers, paths } => {
    at("05:50:00")
    held = hold(auctioneer, 2, on_tuesday("06:30:00"))
    expect held.status() == 201
      and held.body == anonymous().get("/days/{tuesday}/supplements/1").body
    expect growers[0].delete(paths[4]).status() == 204
    _ = enter(growers[2], "tulip")
    expect catalog_lines()
      == morning_lines[..4] + [
        "2 #5 tulip ann withdrawn",
        "2 #6 tulip bo 06:30:00",
        "2 #9 tulip cy 06:30:30",
        "2 #7 iris ann 06:31:00",
        "2 #8 iris bo 06:31:10",
      ]

    expect hold(auctioneer, 2, on_tuesday("06:00:00")).int_at("lot.number") == 6
    expect ends_of_sales() == ["06:01:20", "06:01:20"]

    // A hold may cut the called lot short.
    at("06:00:35")
    expect new_times_of(call(auctioneer, 9)) == ["#9 06:00:35", "#7 06:01:05", "#8 06:01:15"]
    expect new_times_of(hold(auctioneer, 2, on_tuesday("06:00:40")))
      == ["#7 06:00:40", "#8 06:00:50"]
    expect catalog_lines()[5..7] == ["2 #6 tulip bo reached", "2 #9 tulip cy reached 06:00:35"]
    expect get_catalog().text_at("starts_at") == "2027-03-02T06:00:00.000Z"
  })
}

test "a hold needs the auctioneer, a published sale, a good `until` and a lot to move"
    with scenarios {
  with_morning(Morning { auctioneer, growers, .. } => {
    (starts_at, later) = (on_tuesday("06:00:00"), on_tuesday("06:30:00"))
    at("05:50:00")
    for until in [on_tuesday("05:55:00"), starts_at - 1ms] {
      expect refusal_of(hold(auctioneer, 1, until)) == "400 bad_until"
    }

    expect refusal_of(hold(auctioneer, 1, starts_at)) == "409 no_change"
    at("06:00:10")
    for until in [on_tuesday("06:00:10"), starts_at + 24h] {
      expect refusal_of(hold(auctioneer, 1, until)) == "400 bad_until"
    }

    expect hold(growers[0], 1, later).status() == 403
      and hold(anonymous(), 1, later).status() == 401
    for sale in [3, 0, 99] { expect hold(auctioneer, sale, later).status() == 404 }
    open_day(auctioneer, wednesday)
    expect refusal_of(hold(auctioneer, 1, later + 24h, wednesday)) == "404 not_published"
    expect publish(auctioneer, wednesday).int_at("lots") == 0
    expect refusal_of(hold(auctioneer, 1, later + 24h, wednesday)) == "409 no_change"
    expect edition_number() == 0

    for until in [on_tuesday("06:00:10.001"), starts_at + 24h - 1ms] {
      expect hold(auctioneer, 1, until).text_at("lot.estimated_at") == "{until}"
    }

    set_clock(starts_at + 24h)
    expect refusal_of(hold(auctioneer, 1, later + 24h)) == "409 too_late"
  })
}

test "a held sale still ends at `until` when all of its lots are withdrawn" with scenarios {
  with_morning(Morning { auctioneer, growers, paths } => {
    _ = put_kind(auctioneer, "lily", 15)
    expect hold(auctioneer, 1, on_tuesday("06:30:00")).status() == 201
    for path in paths[..4] { expect auctioneer.delete(path).status() == 204 }
    expect ends_of_sales() == ["06:30:00", "06:01:20"]

    (now, line) =
      each(("05:00:00", "2 #9 lily ann 06:01:20"), ("06:01:20", "1 #9 lily ann 06:30:00"))
    at(now)
    _ = enter(growers[0], "lily")
    expect catalog_lines().has(line)
  })
}

test "a sale that breaks down is held, takes a late lot, and goes on" with scenarios {
  with_morning(Morning { auctioneer, growers, .. } => {
    standings = ["rose", "tulip", "iris"].map(kind => standings_of(kind))
    at("06:00:20")
    expect new_times_of(call(auctioneer, 2)).is_empty()
    at("06:00:30")
    expect hold(auctioneer, 1, on_tuesday("06:10:00")).int_at("lot.number") == 3
    held: List<Text> = [
      "1 #2 rose bo reached 06:00:20",
      "1 #3 rose cy 06:10:00",
      "1 #4 rose dee 06:10:20",
    ]
    expect catalog_lines()[1..4] == held

    at("06:05:00")
    _ = enter(growers[0], "rose")
    expect catalog_lines()[4] == "1 #9 rose ann 06:10:40"
    at("06:11:00")
    expect call(auctioneer, 9).status() == 201 and ends_of_sales()[0] == "06:11:20"
    expect board_lines()[0] == "#9, ends 06:11:20"
    expect refusal_of(hold(auctioneer, 1, on_tuesday("06:20:00"))) == "409 no_change"
    expect lines_of(get_catalog(edition: 2))[1..4] == held
    expect ["rose", "tulip", "iris"].map(kind => standings_of(kind)) == standings
  })
}

test "only a published day has a board, which time alone doesn't change" with scenarios {
  with_morning(Morning { auctioneer, paths, .. } => {
    expect anonymous().get("/days/{wednesday}/board").status() == 404
    open_day(auctioneer, wednesday)
    expect refusal_of(anonymous().get("/days/{wednesday}/board")) == "404 not_published"
    _ = publish(auctioneer, wednesday)
    expect board_lines(wednesday) == ["ends 06:00:00", "ends 06:00:00"]

    for i in [0, 4, 5] { expect auctioneer.delete(paths[i]).status() == 204 }
    catalog = get_catalog().body
    for since in [-1h, 30s, 1h, 48h] {
      set_clock(on_tuesday("06:00:00") + since)
      expect get_catalog().body == catalog
      expect board_lines()
        == ["3 rose 06:00:00-06:01:00, ends 06:01:00", "2 iris 06:00:00-06:00:20, ends 06:00:20"]
    }
  })
}

test "a call that races a withdrawal and a late lot never has either above it" with scenarios {
  with_morning(Morning { auctioneer, growers, paths } => {
    at("06:00:05")
    replies = simulate(only: [], () => tasks.map_index(5, i => match i {
      0 | 1 => call(auctioneer, 7)
      2 => growers[1].delete(paths[5])
      3 => offer(growers[2], "tulip")
      else => hold(auctioneer, 1, on_tuesday("06:10:00"))
    }))

    expect replies[..2].map(reply => reply.status()).sorted() == [201, 409]
    supplements =
      json.parse(anonymous().get("/days/{tuesday}/supplements").body).at("supplements").items()
    changes =
      supplements.map(row => Text(row.at("change").text())).filter(change => change != "hold")
    expect changes.last() == "call" and edition_number() == changes.size + 1

    (is_withdrawn, is_added) = (changes.has("withdrawal"), changes.has("addition"))
    expect replies[2].status() == if is_withdrawn { 204 } else { 409 }
    expect replies[3].status() == if is_added { 201 } else { 409 }
    var lines: List<Text> = ["2 #5 tulip ann reached"]
    lines.push(if is_withdrawn { "2 #6 tulip bo withdrawn" } else { "2 #6 tulip bo reached" })
    if is_added { lines.push("2 #9 tulip cy reached") }
    expect catalog_lines()[4..]
      == lines + ["2 #7 iris ann reached 06:00:05", "2 #8 iris bo 06:00:15"]
    expect board_lines()[0] == "4 rose 06:10:00-06:11:20, ends 06:11:20"
  })
}

fn call_and_hold(auctioneer: TestClient) -> List<Reply> {
  [
    call(with_key(auctioneer, "call"), 2),
    hold(with_key(auctioneer, "hold"), 2, on_tuesday("09:00:00")),
  ]
}

test "whatever fails, an answered call or hold is kept and a retry adds nothing" with scenarios {
  set_time_limit(5m)
  with_morning(Morning { auctioneer, .. } => {
    // Waiting would move the rows into files. The store stops any request that then fails to read
    // one, as it's meant to, but a simulation takes that for a panic.
    move_clock(21h)
    replies = simulate(() => call_and_hold(auctioneer))
    retries = call_and_hold(auctioneer)
    for i, retry in retries {
      expect retry.status() == 201
      expect anonymous().get("/days/{tuesday}/supplements/{retry.int_at("edition")}").body
        == retry.body
      if replies[i].end is :status(201) { expect replies[i].body == retry.body }
    }

    expect edition_number() == 2 and catalog_lines()[0] == "1 #1 rose ann reached"
    expect ends_of_sales()[1] == "09:01:20"
  })
}
