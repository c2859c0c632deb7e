import ./auction { Kind, Lot }
import ./interest { Interest }
import ./state { State }

fn rose(id: Str) -> Lot {
  Lot { id, grower_id: "ann", grower_name: "ann", kind: "rose", description: "Red", stems: 50 }
}

// Saved data may have such a day. A scene's clock doesn't go far enough to publish one.
test "a catalog can run past the end of the calendar's last day" {
  date = Date { year: 9999, month: 12, day: 31 }
  now = date.start_of_day()
  day = Day { starts_at: now + 24h - 30s, sale_count: 1 }
  var saved = State {}
  saved.kinds.put("rose", Kind { name: "Rose", seconds_per_lot: 60 })
  saved.days.put(date, day)
  _ = saved.accept(date, rose("first"), now)
  saved.publish(date, Interest(), now)
  _ = saved.accept(date, rose("late"), now)

  edition = saved.edition(date, day, 1)
  reply = json.parse(json.encode(catalog_reply(date, day, saved.entries_on(date), edition)))
  expect reply.at("sales").item(0).at("lots").item(1).at("estimated_at").text()
    == "+010000-01-01T00:00:30.000Z"
}
