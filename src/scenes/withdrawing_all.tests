// Withdrawing all of a grower's lots on one day, by one request.
import tasks
import server/scenarios { anonymous, power_loss, start }
import ../main { with_server }
import ./helpers/dates { at, march, on_tuesday, set_clock, thursday, tuesday, wednesday }
import ./helpers/replies {
  behind_on, board_lines, catalog_lines, edition_number, ends_of_sales, lines_of, new_times_of,
  numbers_of, refusal_of, standings_of, supplements_after, times_in, withdrawn_count,
}
import ./helpers/requests { call, get_catalog, hold, offer, publish, with_key, withdraw_all }
import ./helpers/setup {
  Morning, draft_five_lots, enter, open_day, open_tuesday, sign_up, with_morning,
}

test "a grower whose truck is lost withdraws all of their lots" with scenarios {
  with_morning(Morning { growers, .. } => {
    at("05:00:00")
    ann = growers[0]
    reply = withdraw_all(ann, "ann")
    expect numbers_of(reply) == [1, 5, 7] and reply.body == ann.get("/days/{tuesday}/lots").body
    if each(false, true) {
      power_loss()
      start([])
    }

    expect supplements_after(0)
      == ["1 withdrawal #1 05:00:00", "2 withdrawal #5 05:00:00", "3 withdrawal #7 05:00:00"]
    expect [1, 2, 3].map(
      n => new_times_of(anonymous().get("/days/{tuesday}/supplements/{n}")).join(", ")
    )
      == [
        "#2 06:00:00, #3 06:00:20, #4 06:00:40",
        "#6 06:00:00, #7 06:00:30, #8 06:00:40",
        "#8 06:00:30",
      ]
    first = lines_of(get_catalog(edition: 1))
    expect first.filter(line => line.ends_with("withdrawn")) == ["1 #1 rose ann withdrawn"]
    expect ends_of_sales() == ["06:01:00", "06:00:40"]
    expect behind_on("rose") == "ann 0, bo -0.666667, cy 0.333333, dee 0.333333"
    for kind in ["tulip", "iris"] { expect behind_on(kind) == "ann 0, bo 0" }
    expect withdraw_all(ann, "ann").body == `{"lots":[]}` and edition_number() == 3
  })
}

test "a dismissed grower withdraws the lots that they have left, late ones too" with scenarios {
  with_morning(Morning { auctioneer, growers, paths } => {
    at("05:00:00")
    bo = growers[1]
    expect bo.delete(paths[5]).status() == 204 and offer(bo, "rose").int_at("number") == 9
    expect auctioneer.delete("/growers/bo").status() == 204
    expect numbers_of(withdraw_all(bo, "bo")) == [2, 8, 9]
    expect supplements_after(2)
      == ["3 withdrawal #2 05:00:00", "4 withdrawal #8 05:00:00", "5 withdrawal #9 05:00:00"]
    expect ends_of_sales() == ["06:01:00", "06:00:40"]
    expect behind_on("rose") == "ann -0.666667, bo 0, cy 0.333333, dee 0.333333"
  })
}

test "from the start, only the auctioneer withdraws all of a grower's lots" with scenarios {
  with_morning(Morning { auctioneer, growers, .. } => {
    at("06:00:00")
    expect refusal_of(withdraw_all(growers[3], "dee")) == "409 too_late"
    at("06:00:30")
    expect numbers_of(withdraw_all(auctioneer, "bo")) == [2, 6, 8]
    expect times_in(catalog_lines())
      == ["#1 06:00:00", "#3 06:00:20", "#4 06:00:40", "#5 06:00:00", "#7 06:00:30"]
    expect anonymous().get("/days/{tuesday}/board").int_at("edition") == 3
    expect board_lines() == [
      "3 rose 06:00:00-06:01:00, ends 06:01:00",
      "1 tulip 06:00:00-06:00:30, 1 iris 06:00:30-06:00:40, ends 06:00:40",
    ]
  })
}

test "withdrawing all of a grower's lots passes over those that are reached" with scenarios {
  with_morning(Morning { auctioneer, .. } => {
    at("06:00:10")
    expect call(auctioneer, 3).status() == 201 and call(auctioneer, 6).status() == 201
    kept = ["rose", "tulip"].map(kind => standings_of(kind))
    expect numbers_of(withdraw_all(auctioneer, "bo")) == [8]
    expect catalog_lines().filter(line => line.contains(" bo "))
      == ["1 #2 rose bo reached", "2 #6 tulip bo reached 06:00:10", "2 #8 iris bo withdrawn"]
    expect ["rose", "tulip"].map(kind => standings_of(kind)) == kept
    expect behind_on("iris") == "ann 0, bo 0"
    expect numbers_of(withdraw_all(auctioneer, "cy")).is_empty() and edition_number() == 3
  })
}

test "on an unpublished day, all of a grower's drafts are removed, even after the start"
    with scenarios {
  with_morning(Morning { auctioneer, growers, .. } => {
    ann = growers[0]
    for day in [wednesday, thursday] { open_day(auctioneer, day) }
    for (i, kind) in [(0, "tulip"), (1, "rose"), (0, "rose")] {
      _ = enter(growers[i], kind, wednesday)
    }

    _ = enter(ann, "iris", thursday)
    drafts = ann.get("/days/{wednesday}/lots").body
    set_clock(on_tuesday("06:00:00") + each(-1h, 24h, 48h))

    reply = withdraw_all(each(ann, auctioneer), "ann", wednesday)
    expect reply.status() == 200 and reply.body == drafts.replace(`"draft"`, `"withdrawn"`)
    expect [0, 1].map(i => reply.text_at("lots.{i}.kind")) == ["tulip", "rose"]
    expect not reply.contains(`"number"`)
    expect ann.get("/days/{wednesday}/lots").int_at("lots.size") == 0
    expect ann.get("/days/{thursday}/lots").int_at("lots.size") == 1

    at("07:00:00")
    expect publish(auctioneer, wednesday).status() == 201
    expect catalog_lines(wednesday) == ["1 #1 rose bo 06:00:00"]
    expect supplements_after(0, wednesday).is_empty() and edition_number() == 0
  })
}

test "withdrawing all is refused for the name, then for what's unknown, then for the time"
    with scenarios {
  with_morning(Morning { auctioneer, growers, .. } => {
    (bo, eve, no_day) = (growers[1], sign_up("eve"), march(9))
    for since in [-1h, 0s, 24h - 1ms, 24h] {
      set_clock(on_tuesday("06:00:00") + since)
      expect withdraw_all(anonymous(), "ann").status() == 401
      refusal = withdraw_all(bo, "ann")
      expect refusal.status() == 403 and withdraw_all(bo, "ann", no_day).status() == 403
      for name in ["zed", "", "bo\u{0}", "z".repeat(60_000)] {
        expect withdraw_all(bo, name).body == refusal.body
        expect withdraw_all(auctioneer, name).status() == 404
      }

      expect withdraw_all(auctioneer, "ann", no_day).status() == 404
      expect withdraw_all(bo, "bo", no_day).status() == 404
      for (client, closes) in [(eve, 0s), (auctioneer, 24h)] {
        if since < closes {
          expect numbers_of(withdraw_all(client, "eve")).is_empty()
        } else {
          expect refusal_of(withdraw_all(client, "eve")) == "409 too_late"
        }
      }
    }

    expect refusal_of(withdraw_all(auctioneer, "ann")) == "409 too_late" and edition_number() == 0
  })
}

test "a grower's name may be in any case, and a hold doesn't give them longer" with scenarios {
  with_morning(Morning { auctioneer, growers, .. } => {
    expect hold(auctioneer, 1, on_tuesday("07:00:00")).status() == 201
    at("05:59:59.999")
    expect numbers_of(withdraw_all(growers[2], "CY")) == [3]
    at("06:00:00")
    expect refusal_of(withdraw_all(growers[3], "dee")) == "409 too_late"
    expect numbers_of(withdraw_all(auctioneer, "Dee")) == [4]
    expect ends_of_sales() == ["07:00:40", "06:01:20"]
  })
}

test "nothing comes between one request's withdrawals, and no reader sees just some"
    with scenarios {
  with_morning(Morning { auctioneer, growers, .. } => {
    at("05:00:00")
    replies = simulate(only: [], () => tasks.map_index(5, i => match i {
      0 => withdraw_all(growers[0], "ann")
      1 => withdraw_all(auctioneer, "ann")
      2 => withdraw_all(growers[1], "bo")
      3 => offer(growers[2], "tulip")
      else => get_catalog()
    }))

    expect numbers_of(replies[0]) + numbers_of(replies[1]) == [1, 5, 7]
    expect numbers_of(replies[2]) == [2, 6, 8] and replies[3].int_at("number") == 9
    expect withdrawn_count(replies[4]) is 0 | 3 | 6
    order = supplements_after(0).map(line => Text(line.words().list()[2])).join(" ")
    expect order.contains("#1 #5 #7") and order.contains("#2 #6 #8") and edition_number() == 7
    expect behind_on("rose") == "ann 0, bo 0, cy -0.5, dee 0.5"
  })
}

test "a call that races withdrawing all of a grower's lots reaches none that's withdrawn"
    with scenarios {
  with_morning(Morning { auctioneer, .. } => {
    at("06:00:05")
    replies = simulate(only: [], () => tasks.map_index(2, i => match i {
      0 => withdraw_all(auctioneer, "ann")
      else => call(auctioneer, 6)
    }))

    is_called_first = replies[1].int_at("edition") == 1
    expect numbers_of(replies[0]).has(5) != is_called_first
    expect catalog_lines()[4]
      == if is_called_first { "2 #5 tulip ann reached" } else { "2 #5 tulip ann withdrawn" }
    expect behind_on("tulip") == if is_called_first { "ann -0.5, bo 0.5" } else { "ann 0, bo 0" }
  })
}

test "a withdrawal of all that races the publishing takes every lot, as a draft or not"
    with scenarios {
  with_server(() => {
    auctioneer = open_tuesday()
    (ann, _, _) = draft_five_lots(auctioneer)
    replies = simulate(only: [], () => tasks.map_index(2, i => match i {
      0 => withdraw_all(ann, "ann")
      else => publish(auctioneer)
    }))

    expect replies[0].int_at("lots.size") == 3
    expect (replies[1].int_at("lots"), edition_number()) is (2, 0) | (5, 3)
    expect catalog_lines().all(line => line.contains(" ann ") == line.ends_with("withdrawn"))
  })
}

test "whatever fails, all of a grower's lots are withdrawn or none, and a retry adds nothing"
    with scenarios {
  set_time_limit(5m)
  with_morning(Morning { growers, .. } => {
    ann = with_key(growers[0], "lost truck")
    reply = simulate(() => withdraw_all(ann, "ann"))
    is_done = edition_number() != 0
    if reply.end is :status(200) { expect is_done }
    if is_done { expect reply.end is not :status(400..=499) }
    count = if is_done { 3 } else { 0 }
    expect edition_number() == count and withdrawn_count(get_catalog()) == count
    for kind in ["rose", "tulip", "iris"] {
      expect behind_on(kind).starts_with("ann 0,") == is_done
    }

    expect numbers_of(withdraw_all(ann, "ann")) == [1, 5, 7] and edition_number() == 3
  })
}
