// The text and the sizes that a kind or a lot may have, and how many lots a grower may bring.
import json
import server/scenarios
import ../main { with_server }
import ./helpers/dates { tuesday, wednesday }
import ./helpers/replies { numbers_of, refusal_of }
import ./helpers/requests { offer, withdraw_all }
import ./helpers/setup {
  admit_grower, enter, log_in, open_day, open_roses, open_tuesday, publish_roses,
}

// Sends this text as a kind's name, and as the description of a new draft, an edited draft and a
// late lot. Each has to keep it exactly, or else be refused as an empty text is and change nothing.
fn expect_text(text: Str, is_accepted: Bool) {
  with_server(() => {
    (auctioneer, growers) = open_roses(["ann"])
    _ = publish_roses(auctioneer, tuesday, growers)
    ann = growers[0]
    open_day(auctioneer, wednesday)
    draft = enter(ann, "rose", wednesday)
    places = [
      ("/kinds", "kinds.0.name"),
      ("/days/{wednesday}/lots", "lots.1.description"),
      ("/days/{wednesday}/lots", "lots.0.description"),
      ("/days/{tuesday}/catalog", "sales.0.lots.1.description"),
    ]
    earlier = places.map(((path, _)) => ann.get(path).body)

    kind = json.object().put("name", text).put("seconds_per_lot", 20).finish()
    lot = json.object().put("kind", "rose").put("description", text).put("stems", 50).finish()
    replies = [
      auctioneer.put("/kinds/rose", kind),
      ann.post("/days/{wednesday}/lots", lot),
      ann.put(draft, lot),
      ann.post("/days/{tuesday}/lots", lot),
    ]

    for i, (path, field) in places {
      if is_accepted {
        expect replies[i].status() == [200, 201, 200, 201][i]
          and ann.get(path).text_at(field) == text
      } else {
        expect refusal_of(replies[i]) == "400 bad_request" and ann.get(path).body == earlier[i]
      }
    }
  })
}

test "text that's all white space, or has a control character, is refused" with scenarios {
  blank: List<Text> = ["", "   ", "\u{a0}\u{3000}", " \u{200b}\u{feff}"]
  controlled: List<Text> = ["a\u{0}b", "Red\u{1b}[2J", "a\nb", "a\tb", "a\u{7f}b", "a\u{9b}b"]
  expect_text(each(blank + controlled), is_accepted: false)
}

test "other text is kept exactly as it was sent" with scenarios {
  expect_text(each(" Red ", "Rosé 🌹", "Rose\u{301}\u{a0}~", "👩\u{200d}🌾"), is_accepted: true)
}

test "a kind takes at most 600 seconds, and its name 80 characters" with scenarios {
  with_server(() => {
    auctioneer = log_in("auctioneer")
    for (seconds, length, status) in [(600, 80, 200), (601, 80, 400), (600, 81, 400)] {
      kind = json.object().put("name", "🌹".repeat(length)).put("seconds_per_lot", seconds).finish()
      expect auctioneer.put("/kinds/rose", kind).status() == status
    }
  })
}

test "a lot has at most a million stems, and its description 200 characters" with scenarios {
  with_server(() => {
    ann = admit_grower(open_tuesday(), "ann")
    for (stems, length, status) in [
      (1_000_000, 200, 201),
      (1_000_001, 200, 400),
      (1_000_000, 201, 400),
    ] {
      lot = json.object()
        .put("kind", "rose")
        .put("description", "🌹".repeat(length))
        .put("stems", stems)
        .finish()
      expect ann.post("/days/{tuesday}/lots", lot).status() == status
    }
  })
}

test "withdrawn lots count toward a grower's 500" with scenarios {
  set_time_limit(2m)
  with_server(() => {
    (auctioneer, growers) = open_roses(["ann", "bo"])
    (ann, bo) = (growers[0], growers[1])
    _ = publish_roses(auctioneer, tuesday, List.filled(500, ann))
    expect numbers_of(withdraw_all(ann, "ann")).size == 500
    expect refusal_of(offer(ann, "rose")) == "409 too_many_lots"

    late = offer(bo, "rose")
    expect late.status() == 201 and late.int_at("number") == 501
  })
}
