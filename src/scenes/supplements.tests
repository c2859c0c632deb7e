// Late lots and withdrawals from a published catalog, before its start and while its sales run.
import server/scenarios { anonymous, kill, move_clock, start, wait }
import ../main { with_server }
import ./helpers/dates { at, march, on_tuesday, set_clock, tuesday }
import ./helpers/replies {
  behind_on, board_lines, catalog_lines, edition_number, ends_of_sales, lines_of, new_times_of,
  refusal_of,
}
import ./helpers/requests { call, get_catalog, hold, offer, publish, put_kind }
import ./helpers/setup {
  Morning, draft_five_lots, enter, five_lines, open_roses, open_tuesday, publish_roses,
  with_morning,
}

test "late lots and withdrawals appear as supplements, with new times" with scenarios {
  with_server(() => {
    auctioneer = open_tuesday()
    (ann, bo, paths) = draft_five_lots(auctioneer)
    _ = publish(auctioneer)
    expect offer(bo, "tulip").int_at("number") == 6
    expect bo.delete(paths[0]).status() == 404
    expect ann.delete(paths[0]).status() == 204
    expect refusal_of(ann.delete(paths[0])) == "409 withdrawn"
    expect catalog_lines() == [
      "1 #1 rose ann withdrawn",
      "1 #2 rose bo 06:00:00",
      "1 #3 rose ann 06:01:00",
      "2 #4 tulip ann 06:00:00",
      "2 #6 tulip bo 06:00:30",
      "2 #5 iris bo 06:01:00",
    ]

    addition = anonymous().get("/days/{tuesday}/supplements/1")
    expect addition.text_at("change") == "addition" and addition.int_at("lot.number") == 6
    expect addition.int_at("sale") == 2 and addition.int_at("follows") == 4
    expect addition.json_at("new_times.1")
      == `{"number":5,"estimated_at":"2027-03-02T06:01:00.000Z"}`

    withdrawal = anonymous().get("/days/{tuesday}/supplements/2")
    expect withdrawal.text_at("change") == "withdrawal" and withdrawal.int_at("new_times.size") == 2
    expect anonymous().get("/days/{tuesday}/supplements").int_at("supplements.size") == 2
    expect anonymous().get("/days/{tuesday}/supplements?after=1").int_at("supplements.0.number")
      == 1
    expect anonymous().get("/days/{tuesday}/supplements/3").status() == 404
    expect lines_of(get_catalog(edition: 0)) == five_lines
    expect get_catalog(edition: 3).status() == 404

    own = ann.get("/days/{tuesday}/lots")
    expect own.int_at("lots.size") == 3 and own.text_at("lots.0.status") == "withdrawn"
  })
}

test "a lot keeps the seconds that its kind had when that lot was published" with scenarios {
  with_server(() => {
    (auctioneer, growers) = open_roses(["ann", "bo"])
    paths = publish_roses(auctioneer, tuesday, growers)
    first_edition = get_catalog().body
    expect put_kind(auctioneer, "rose", 50).status() == 200
    expect get_catalog().body == first_edition and ends_of_sales() == ["06:00:40"]

    _ = enter(growers[0], "rose")
    expect catalog_lines().last() == "1 #3 rose ann 06:00:40" and ends_of_sales() == ["06:01:30"]

    expect growers[0].delete(paths[0]).status() == 204
    expect catalog_lines()
      == ["1 #1 rose ann withdrawn", "1 #2 rose bo 06:00:00", "1 #3 rose ann 06:00:20"]
    expect ends_of_sales() == ["06:01:10"]
    expect ends_of_sales(edition: 0) == ["06:00:40"]
  })
}

test "the last number isn't reused after its lot is withdrawn, or after a restart" with scenarios {
  with_server(() => {
    auctioneer = open_tuesday()
    (_, bo, paths) = draft_five_lots(auctioneer)
    _ = publish(auctioneer)
    expect auctioneer.delete(paths[4]).status() == 204
    kill()
    start([])
    expect offer(bo, "iris").int_at("number") == 6
  })
}

test "a far-off day that's already published still takes supplements" with scenarios {
  with_server(() => {
    (auctioneer, growers) = open_roses(["ann", "bo"])
    day = march(22)
    move_clock(480h)
    paths = publish_roses(auctioneer, day, growers)
    move_clock(-480h)

    expect refusal_of(publish(auctioneer, day)) == "409 published"
    _ = enter(growers[1], "rose", day)
    expect growers[0].delete(paths[0]).status() == 204
    expect catalog_lines(day)
      == ["1 #1 rose ann withdrawn", "1 #2 rose bo 06:00:00", "1 #3 rose bo 06:00:20"]
  })
}

test "there are no supplements from 24 hours after the start" with scenarios {
  with_server(() => {
    auctioneer = open_tuesday()
    (ann, _, paths) = draft_five_lots(auctioneer)
    _ = publish(auctioneer)
    wait(45h)
    for client in [ann, auctioneer] { expect refusal_of(client.delete(paths[0])) == "409 too_late" }

    expect refusal_of(offer(ann, "rose")) == "409 too_late"
    expect catalog_lines() == five_lines
  })
}

test "a lot can be withdrawn during a delayed start" with scenarios {
  with_morning(Morning { auctioneer, growers, paths } => {
    at("05:50:00")
    held = hold(auctioneer, 1, on_tuesday("06:30:00"))
    expect held.status() == 201 and held.int_at("edition") == 1
    expect held.text_at("change") == "hold" and held.int_at("lot.number") == 1
    expect new_times_of(held) == ["#1 06:30:00", "#2 06:30:20", "#3 06:30:40", "#4 06:31:00"]
    expect refusal_of(hold(auctioneer, 1, on_tuesday("06:30:00"))) == "409 no_change"

    at("06:10:00")
    expect growers[0].delete(paths[0]).status() == 204
    expect catalog_lines()[1] == "1 #2 rose bo 06:30:00"
    expect behind_on("rose") == "ann 0, bo -0.666667, cy 0.333333, dee 0.333333"
    expect hold(auctioneer, 1, on_tuesday("06:20:00")).status() == 201
    expect catalog_lines()[1] == "1 #2 rose bo 06:20:00"

    at("06:15:00")
    expect call(auctioneer, 2).status() == 201
    expect catalog_lines()[..3]
      == ["1 #1 rose ann withdrawn", "1 #2 rose bo reached 06:15:00", "1 #3 rose cy 06:15:20"]
    expect ends_of_sales()[0] == "06:16:00"
  })
}

test "with no calls, only the auctioneer withdraws a lot whose time has come" with scenarios {
  with_morning(Morning { auctioneer, growers, paths } => {
    at("06:00:20")
    expect refusal_of(growers[1].delete(paths[1])) == "409 too_late"
    expect growers[2].delete(paths[2]).status() == 204
    expect catalog_lines()[3] == "1 #4 rose dee 06:00:40"
    expect auctioneer.delete(paths[1]).status() == 204
    expect catalog_lines()[3] == "1 #4 rose dee 06:00:20" and ends_of_sales()[0] == "06:00:40"
    expect refusal_of(call(auctioneer, 2)) == "409 withdrawn"
    expect refusal_of(growers[1].delete(paths[1])) == "409 withdrawn"
    expect not catalog_lines().any(line => line.contains("reached")) and edition_number() == 2
  })
}

test "a withdrawal is in time until the last millisecond" with scenarios {
  with_morning(Morning { auctioneer, growers, paths } => {
    at("06:00:19.999")
    expect growers[1].delete(paths[1]).status() == 204
    set_clock(on_tuesday("06:00:00") + 24h)
    expect refusal_of(auctioneer.delete(paths[3])) == "409 too_late" and edition_number() == 1
    set_clock(on_tuesday("05:59:59.999") + 24h)
    expect auctioneer.delete(paths[3]).status() == 204
  })
}

test "a reached lot can't be withdrawn, even if the clock is set back" with scenarios {
  with_morning(Morning { auctioneer, growers, paths } => {
    at("06:00:05")
    expect call(auctioneer, 3).status() == 201
    at(each("06:00:06", "05:00:00"))
    for i in 0..3 {
      for client in [growers[i], auctioneer] {
        expect refusal_of(client.delete(paths[i])) == "409 too_late"
      }
    }

    expect growers[3].delete(paths[3]).status() == 204
  })
}

test "a sale that runs ahead takes late lots only below the call" with scenarios {
  with_morning(Morning { auctioneer, growers, paths } => {
    at("06:00:25")
    expect call(auctioneer, 7).status() == 201
    expect catalog_lines()[4..] == [
      "2 #5 tulip ann reached",
      "2 #6 tulip bo reached",
      "2 #7 iris ann reached 06:00:25",
      "2 #8 iris bo 06:00:35",
    ]

    at("06:00:26")
    for client in [growers[1], auctioneer] {
      expect refusal_of(client.delete(paths[5])) == "409 too_late"
    }

    expect refusal_of(offer(growers[2], "tulip")) == "409 too_late"
    expect offer(growers[2], "iris").int_at("number") == 9
    expect catalog_lines().last() == "2 #9 iris cy 06:00:45" and ends_of_sales()[1] == "06:00:55"
    expect board_lines()[1] == "#7, 2 iris 06:00:35-06:00:55, ends 06:00:55"
  })
}

test "a new kind goes to the sale that ends next, while there is one" with scenarios {
  with_morning(Morning { auctioneer, growers, .. } => {
    for kind in ["lily", "aster", "peony"] { _ = put_kind(auctioneer, kind, 15) }
    at("06:00:25")
    expect call(auctioneer, 8).status() == 201 and ends_of_sales()[1] == "06:00:35"
    at("06:00:30")
    _ = enter(growers[0], "lily")
    expect catalog_lines().last() == "2 #9 lily ann 06:00:35"
    at("06:00:50")
    _ = enter(growers[0], "aster")
    expect catalog_lines()[4] == "1 #10 aster ann 06:01:20"
    at("06:01:20")
    expect refusal_of(offer(growers[0], "rose")) == "409 too_late"
    at("06:01:35")
    expect refusal_of(offer(growers[0], "peony")) == "409 too_late" and edition_number() == 3
  })
}
