// Previewing and publishing a day's catalog.
import tasks
import time { Date }
import server/scenarios { Reply, TestClient, anonymous, power_loss, start, wait }
import ../main { with_server }
import ./helpers/dates { march, tuesday }
import ./helpers/replies { behind_on, catalog_lines, refusal_of }
import ./helpers/requests { get_catalog, lot_body, offer, publish, put_day, put_kind, with_key }
import ./helpers/setup {
  admit_grower, draft_five_lots, enter, five_lines, open_roses, open_tuesday,
}

test "the auctioneer publishes once, and the catalog then stays as it is" with scenarios {
  with_server(() => {
    auctioneer = open_tuesday()
    (ann, _, paths) = draft_five_lots(auctioneer)
    expect refusal_of(get_catalog()) == "404 not_published"
    expect publish(ann).status() == 403
    expect publish(auctioneer).int_at("lots") == 5
    expect catalog_lines() == five_lines
    expect get_catalog().text_at("sales.1.ends_at") == "2027-03-02T06:00:50.000Z"

    expect refusal_of(publish(auctioneer)) == "409 published"
    expect refusal_of(put_day(auctioneer, tuesday, "2027-03-02T07:00:00Z", 3)) == "409 published"
    expect refusal_of(ann.put(paths[0], lot_body(ann, "iris"))) == "409 published"
    expect put_kind(auctioneer, "rose", 5).status() == 200
    power_loss()
    start([])
    expect catalog_lines() == five_lines
  })
}

test "a preview shows the catalog to come, and doesn't move the standings" with scenarios {
  with_server(() => {
    auctioneer = open_tuesday()
    (ann, _, paths) = draft_five_lots(auctioneer)
    preview = auctioneer.get("/days/{tuesday}/preview")
    expect ann.get("/days/{tuesday}/preview").status() == 403
    expect anonymous().get("/kinds/rose/standings").int_at("standings.size") == 0

    _ = publish(auctioneer)
    expect get_catalog().body == preview.body
    expect refusal_of(auctioneer.get("/days/{tuesday}/preview")) == "409 published"

    // Ann has another rose, so she still counts, and keeps the early place.
    expect ann.delete(paths[0]).status() == 204
    expect anonymous().get("/kinds/rose/standings").body
      == `{"standings":[{"grower":"bo","behind":0.500000},`
        + `{"grower":"ann","behind":-0.500000,"last_led":"2027-03-02"}]}`
  })
}

test "an auctioneer who misses the start has to move it before publishing" with scenarios {
  with_server(() => {
    auctioneer = open_tuesday()
    _ = draft_five_lots(auctioneer)
    wait(21h)
    expect refusal_of(publish(auctioneer)) == "409 sales_begun"
    expect put_day(auctioneer, tuesday, "2027-03-02T07:00:00Z", 2).status() == 200
    expect publish(auctioneer).status() == 201 and catalog_lines()[0] == "1 #1 rose ann 07:00:00"
  })
}

test "a mistyped year can be set up, drafted and previewed, but not published" with scenarios {
  with_server(() => {
    (auctioneer, growers) = open_roses(["ann", "bo"])
    day = Date { year: 9999, month: 12, day: 31 }
    expect put_day(auctioneer, day, "9999-12-31T06:00:00Z", 1).status() == 200
    for grower in growers { _ = enter(grower, "rose", day) }
    expect auctioneer.get("/days/{day}/preview").int_at("sales.0.lots.size") == 2
    expect publish(auctioneer, day).status() == 409
    expect behind_on("rose") == ""
  })
}

test "a day can be published from 168 hours before its start" with scenarios {
  with_server(() => {
    (auctioneer, growers) = open_roses(["ann", "bo"])
    day = march(8)
    starts_at = Clock.now() + 168h + 1s
    expect put_day(auctioneer, day, "{starts_at}", 1).status() == 200
    for grower in growers { _ = enter(grower, "rose", day) }
    drafts = auctioneer.get("/days/{day}/lots").body
    expect auctioneer.get("/days/{day}/preview").status() == 200

    refusal = publish(auctioneer, day)
    expect refusal_of(refusal) == "409 too_early"
    expect auctioneer.get("/days/{day}/lots").body == drafts and behind_on("rose") == ""
    expect refusal_of(get_catalog(day)) == "404 not_published"

    wait(1s)
    expect publish(auctioneer, day).status() == 201
  })
}

// With `only: []` there are no faults, and just the order of the server's tasks changes.
test "lots that race the publishing are each listed once" with scenarios {
  with_server(() => {
    auctioneer = open_tuesday()
    (ann, bo, paths) = draft_five_lots(auctioneer)
    statuses = simulate(only: [], () => tasks.map_index(6, i => match i {
      0 | 1 => publish(auctioneer).status()
      2 => offer(ann, "iris").status()
      3 => offer(bo, "tulip").status()
      4 => ann.delete(paths[2]).status()
      else => auctioneer.delete(paths[2]).status()
    }))

    expect statuses[..2].sorted() == [201, 409] and statuses[2..4] == [201, 201]
    expect statuses[4..].count(status => status == 204) == 1

    lines = catalog_lines().map(line => line.words().map(word => Text(word)))
    expect Set.of(lines.map(words => words[1])).size == lines.size
    listed = lines.filter(words => words[4] != "withdrawn").map(words => "{words[2]} {words[3]}")
    expect listed.sorted() == ["iris ann", "iris bo", "rose ann", "rose ann", "rose bo", "tulip bo"]
  })
}

test "an edit that races the publishing is in the catalog just if it was accepted" with scenarios {
  with_server(() => {
    auctioneer = open_tuesday()
    ann = admit_grower(auctioneer, "ann")
    (_, tulips) = (enter(ann, "rose"), enter(ann, "tulip"))
    statuses = simulate(only: [], () => tasks.map_index(3, i => match i {
      0 => publish(auctioneer).status()
      1 => put_day(auctioneer, tuesday, "2027-03-02T06:00:00Z", 1).status()
      else => ann.put(tulips, lot_body(ann, "iris")).status()
    }))

    expect statuses[0] == 201 and statuses[1..].all(status => status is 200 | 409)
    kind = if statuses[2] == 200 { "iris" } else { "tulip" }
    second = if statuses[1] == 200 {
      "1 #2 {kind} ann 06:01:00"
    } else {
      "2 #2 {kind} ann 06:00:00"
    }

    expect catalog_lines() == ["1 #1 rose ann 06:00:00", second]
  })
}

fn publish_and_amend(auctioneer: TestClient, ann: TestClient, withdrawn: Str) -> List<Reply> {
  [
    publish(with_key(auctioneer, "publish")),
    offer(with_key(ann, "enter"), "iris"),
    with_key(ann, "withdraw").delete(withdrawn),
  ]
}

// This runs many times, with a crash, a power loss, a full disk or a failed sync at each write.
test "whatever fails, a number that was given out is kept and a retry adds nothing" with scenarios {
  set_time_limit(5m)
  with_server(() => {
    auctioneer = open_tuesday()
    (ann, _, paths) = draft_five_lots(auctioneer)
    replies = simulate(() => publish_and_amend(auctioneer, ann, paths[0]))
    if replies[0].end is :status(201) { expect get_catalog().status() == 200 }

    if replies[1].end is :status(201) and replies[1].text_at("status") == "listed" {
      expect catalog_lines().has("2 #{replies[1].int_at("number")} iris ann 06:00:50")
    }

    retries = publish_and_amend(auctioneer, ann, paths[0])
    expect retries.map(reply => reply.status()) == [201, 201, 204]
    listed = catalog_lines().filter(line => not line.ends_with("withdrawn"))
    expect listed.size == 5 and listed.count(line => line.contains("iris ann")) == 1
  })
}
