// Who goes first in a flower group, and how publishing and withdrawing move the standings.
import tasks
import server/scenarios { anonymous, kill, start }
import ../main { with_server }
import ./helpers/dates { friday, march, thursday, tuesday, wednesday }
import ./helpers/replies { behind_on, catalog_lines, leader_on, standings_of }
import ./helpers/requests { get_catalog, publish }
import ./helpers/setup {
  admit_grower, draft_five_lots, enter, five_lines, open_day, open_roses, open_tuesday,
  publish_roses,
}

test "earlier catalogs decide who goes first" with scenarios {
  with_server(() => {
    auctioneer = open_tuesday()
    entrants = ["ann", "bo", "cy"].map(name => admit_grower(auctioneer, name))
    for i, leader in ["ann", "bo", "cy", "ann"] {
      day = march(i + 2)
      open_day(auctioneer, day)
      for grower in entrants { _ = enter(grower, "rose", day) }
      expect publish(auctioneer, day).status() == 201
      expect catalog_lines(day)[0] == "1 #1 rose {leader} 06:00:00"
    }
  })
}

test "the rotation follows the order of publishing, and not of the dates" with scenarios {
  with_server(() => {
    auctioneer = open_tuesday()
    entrants = ["ann", "bo"].map(name => admit_grower(auctioneer, name))
    for day in tuesday.through(march(6)) {
      open_day(auctioneer, day)
      for grower in entrants { _ = enter(grower, "rose", day) }
    }

    // They're level for the third and the fifth, and Bo's latest lead has the earlier date.
    days = [march(6), thursday, tuesday, wednesday, friday]
    for i, leader in ["ann", "bo", "bo", "ann", "bo"] {
      day = days[i]
      expect publish(auctioneer, day).status() == 201
      expect catalog_lines(day)[0] == "1 #1 rose {leader} 06:00:00"
    }

    expect standings_of("rose")
      == `{"standings":[{"grower":"ann","behind":0.500000,"last_led":"2027-03-06"},`
        + `{"grower":"bo","behind":-0.500000,"last_led":"2027-03-05"}]}`
  })
}

test "two days that are published at once don't go to the same leader" with scenarios {
  with_server(() => {
    auctioneer = open_tuesday()
    days = [tuesday, wednesday]
    for day in days { open_day(auctioneer, day) }
    for grower in ["ann", "bo"].map(name => admit_grower(auctioneer, name)) {
      for day in days { _ = enter(grower, "rose", day) }
    }

    expect simulate(only: [], () => tasks.map(days, day => publish(auctioneer, day).status()))
      == [201, 201]
    expect days.map(day => catalog_lines(day)[0]).sorted()
      == ["1 #1 rose ann 06:00:00", "1 #1 rose bo 06:00:00"]
  })
}

test "a late lot leaves the standings alone, and takes no place from anyone" with scenarios {
  with_server(() => {
    auctioneer = open_tuesday()
    (ann, bo, _) = draft_five_lots(auctioneer)
    cy = admit_grower(auctioneer, "cy")
    _ = publish(auctioneer)
    before = ["rose", "tulip", "iris"].map(kind => standings_of(kind))

    // Bo is now furthest behind on roses, Cy is new to them, and Ann is new to irises.
    for (grower, kind) in [(bo, "rose"), (cy, "rose"), (ann, "iris")] { _ = enter(grower, kind) }
    expect ["rose", "tulip", "iris"].map(kind => standings_of(kind)) == before
    expect catalog_lines()[..5]
      == five_lines[..3] + ["1 #6 rose bo 06:03:00", "1 #7 rose cy 06:04:00"]
  })
}

test "withdrawing whenever a rival leads doesn't win a grower the next day" with scenarios {
  with_server(() => {
    (auctioneer, growers) = open_roses(["ann", "bo"])
    days = tuesday.through(march(7))
    for day in days {
      paths = publish_roses(auctioneer, day, growers)
      if leader_on(day) == "bo" { expect growers[0].delete(paths[0]).status() == 204 }
    }

    // It stays Bo's turn until Ann really sells after him.
    expect days.map(day => leader_on(day)) == ["ann", "bo", "bo", "bo", "bo", "bo"]
  })
}

test "a lead over a lot that's withdrawn doesn't use up a grower's turn" with scenarios {
  with_server(() => {
    (auctioneer, growers) = open_roses(["ann", "bo"])
    _ = publish_roses(auctioneer, tuesday, growers)
    expect leader_on(tuesday) == "ann" and behind_on("rose") == "ann -0.5, bo 0.5"
    paths = publish_roses(auctioneer, wednesday, growers)
    expect leader_on(wednesday) == "bo" and behind_on("rose") == "ann 0, bo 0"

    expect growers[0].delete(paths[0]).status() == 204
    expect behind_on("rose") == "ann -0.5, bo 0.5"
    _ = publish_roses(auctioneer, thursday, growers)
    expect leader_on(thursday) == "bo" and behind_on("rose") == "ann 0, bo 0"
  })
}

test "the growers who still count set a group's early places and shares" with scenarios {
  with_server(() => {
    (auctioneer, growers) = open_roses(["ann", "bo", "cy", "dee", "eli"])
    paths = publish_roses(auctioneer, tuesday, growers)
    expect behind_on("rose") == "ann -0.6, bo -0.6, cy 0.4, dee 0.4, eli 0.4"

    expect auctioneer.delete(paths[0]).status() == 204
    expect behind_on("rose") == "ann 0, bo -0.75, cy 0.25, dee 0.25, eli 0.25"
    expect standings_of("rose").ends_with(
      `{"grower":"ann","behind":0.000000,"last_led":"2027-03-02"},`
        + `{"grower":"bo","behind":-0.750000}]}`
    )

    for i in 1..5 { expect growers[i].delete(paths[i]).status() == 204 }
    expect behind_on("rose") == "ann 0, bo 0, cy 0, dee 0, eli 0"
  })
}

test "a grower counts until their last first-edition lot goes, late lots or not" with scenarios {
  with_server(() => {
    (auctioneer, growers) = open_roses(["ann", "bo"])
    (ann, bo) = (growers[0], growers[1])
    paths = publish_roses(auctioneer, tuesday, [ann, ann, bo])
    expect catalog_lines()
      == ["1 #1 rose ann 06:00:00", "1 #2 rose bo 06:00:20", "1 #3 rose ann 06:00:40"]
    expect behind_on("rose") == "ann -0.5, bo 0.5"

    expect ann.delete(paths[0]).status() == 204 and behind_on("rose") == "ann -0.5, bo 0.5"
    late = enter(ann, "rose")
    expect behind_on("rose") == "ann -0.5, bo 0.5"
    expect ann.delete(paths[1]).status() == 204 and behind_on("rose") == "ann 0, bo 0"
    expect catalog_lines().last() == "1 #4 rose ann 06:00:20"
    expect ann.delete(late).status() == 204 and behind_on("rose") == "ann 0, bo 0"
  })
}

test "a grower keeps their published place, though the lot that had it is gone" with scenarios {
  with_server(() => {
    (auctioneer, growers) = open_roses(["ann", "bo", "cy"])
    paths = publish_roses(auctioneer, tuesday, growers + growers[..1])
    for i in [0, 2] { expect growers[i].delete(paths[i]).status() == 204 }
    expect behind_on("rose") == "ann -0.5, bo 0.5, cy 0"
  })
}

test "settling an earlier day afresh leaves a later day's catalog as it is" with scenarios {
  with_server(() => {
    (auctioneer, growers) = open_roses(["ann", "bo"])
    paths = publish_roses(auctioneer, tuesday, growers)
    _ = publish_roses(auctioneer, wednesday, growers)
    later = get_catalog(wednesday).body
    expect leader_on(wednesday) == "bo" and behind_on("rose") == "ann 0, bo 0"

    expect growers[1].delete(paths[1]).status() == 204
    if each(false, true) {
      kill()
      start([])
    }

    expect behind_on("rose") == "ann 0.5, bo -0.5"
    expect get_catalog(wednesday).body == later
    expect anonymous().get("/days/{wednesday}/supplements").int_at("supplements.size") == 0
  })
}

test "withdrawals that race each other and a later publishing are each settled once"
    with scenarios {
  with_server(() => {
    (auctioneer, growers) = open_roses(["ann", "bo", "cy"])
    paths = publish_roses(auctioneer, tuesday, growers + growers[..1])
    open_day(auctioneer, wednesday)
    for grower in growers[1..] { _ = enter(grower, "rose", wednesday) }
    statuses = simulate(only: [], () => tasks.map_index(4, i => match i {
      0 => growers[0].delete(paths[0]).status()
      1 => auctioneer.delete(paths[0]).status()
      2 => growers[0].delete(paths[3]).status()
      else => publish(auctioneer, wednesday).status()
    }))

    // Bo leads the later day if it's published while Ann still counts, and otherwise Cy does.
    expect statuses[..2].sorted() == [204, 409] and statuses[2..] == [204, 201]
    expect behind_on("rose")
      == if leader_on(wednesday) == "bo" { "ann 0, bo -1, cy 1" } else { "ann 0, bo 0, cy 0" }
  })
}
