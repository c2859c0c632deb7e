// What buyers follow, and how that sways the layout of the sales.
import json
import server/scenarios { anonymous }
import server/two_worlds
import ../main { with_server }
import ./helpers/dates { tuesday }
import ./helpers/replies { catalog_lines, ends_of_sales, refusal_of }
import ./helpers/requests { change_password, publish, put_day, put_kind }
import ./helpers/setup { admit_grower, draft_five_lots, enter, open_tuesday, sign_up }

test "each buyer keeps their own list of the kinds that they follow" with scenarios {
  with_server(() => {
    _ = open_tuesday()
    (dee, eli) = (sign_up("dee"), sign_up("eli"))
    expect dee.put("/follows", `{"kinds":["rose","iris","rose"]}`).status() == 200
    expect refusal_of(dee.put("/follows", `{"kinds":["orchid"]}`)) == "400 unknown_kind"
    expect dee.put("/follows", json.object().put("kinds", List.filled(51, Text("rose"))).finish())
        .status()
      == 400
    expect dee.get("/follows").body == `{"kinds":["rose","iris"]}`
    expect eli.get("/follows").body == `{"kinds":[]}`
  })
}

test "kinds that one buyer follows aren't sold at the same time" with scenarios {
  with_server(() => {
    auctioneer = open_tuesday()
    ann = admit_grower(auctioneer, "ann")
    for kind in ["rose", "tulip", "iris", "lily"] {
      _ = put_kind(auctioneer, kind, 60)
      _ = enter(ann, kind)
    }

    other = each("tulip", "iris", "lily")
    expect sign_up("dee").put("/follows", `{"kinds":["rose",` + json.quote(other) + "]}").status()
      == 200
    _ = publish(auctioneer)
    followed = catalog_lines().filter(line => line.contains("rose") or line.contains(other))
    expect followed.map(line => Text(line.last_bytes(8))).sorted() == ["06:00:00", "06:01:00"]
  })
}

test "keeping a buyer's kinds apart doesn't make two even sales uneven" with scenarios {
  with_server(() => {
    auctioneer = open_tuesday()
    ann = admit_grower(auctioneer, "ann")
    expect put_day(auctioneer, tuesday, "2027-03-02T06:00:00Z", 4).status() == 200
    lengths = [
      ("rose", 600),
      ("lily", 80),
      ("tulip", 60),
      ("iris", 60),
      ("aster", 40),
      ("fern", 40),
    ]
    for (kind, seconds) in lengths {
      _ = put_kind(auctioneer, kind, seconds)
      _ = enter(ann, kind)
    }

    // Tulips and irises would miss each other in one sale of 120s, but that leaves another 80s.
    expect sign_up("dee").put("/follows", `{"kinds":["tulip","iris"]}`).status() == 200
    _ = publish(auctioneer)
    expect ends_of_sales().sorted() == ["06:01:20", "06:01:40", "06:01:40", "06:10:00"]
  })
}

test "no other member can tell what a buyer follows, before a catalog is published" with scenarios {
  set_time_limit(5m)
  two_worlds.run(with_server, worlds => {
    auctioneer = open_tuesday()
    (ann, _, _) = draft_five_lots(auctioneer)
    dee = sign_up("dee")
    outsiders = [ann, sign_up("eli"), anonymous()]
    _ = worlds.secretly(
      owner: dee,
      outsiders: outsiders,
      () => dee.put("/follows", `{"kinds":["rose","iris"]}`),
    )
    for outsider in outsiders {
      _ = change_password(outsider, "dee password", "a new secret")
    }
  })
}
