// Setting up the kinds of flower and the days.
import json
import time { Date }
import server/scenarios { Reply, anonymous, kill, start }
import ../main { with_server }
import ./helpers/dates { march, set_clock, tuesday, wednesday }
import ./helpers/replies { refusal_of }
import ./helpers/requests { put_day, put_kind }
import ./helpers/setup { log_in, open_day, sign_up }

test "the auctioneer keeps the list of kinds, which anyone can read" with scenarios {
  with_server(() => {
    auctioneer = log_in("auctioneer")
    expect put_kind(auctioneer, "rose", 10).status() == 200
    expect put_kind(auctioneer, "rose", 12).status() == 200
    expect put_kind(auctioneer, "Rose", 10).status() == 404
    expect put_kind(auctioneer, "tulip", 0).status() == 400
    expect put_kind(sign_up("ann"), "tulip", 10).status() == 403

    kill()
    start([])
    expect anonymous().get("/kinds").body
      == `{"kinds":[{"kind":"rose","name":"rose","seconds_per_lot":12}]}`
  })
}

test "the auctioneer sets up a day, whose start is on its date and still to come" with scenarios {
  with_server(() => {
    auctioneer = log_in("auctioneer")
    expect anonymous().get("/days/{tuesday}").status() == 404
    expect put_day(auctioneer, tuesday, "2027-03-02T06:00:00+09:00", 2).status() == 200
    expect anonymous().get("/days/{tuesday}").text_at("starts_at") == "2027-03-01T21:00:00.000Z"

    expect refusal_of(put_day(auctioneer, tuesday, "2027-03-04T06:00:00Z", 2)) == "400 bad_start"
    expect put_day(auctioneer, tuesday, "2027-03-02T06:00:00Z", each(0, 21)).status() == 400
    expect put_day(auctioneer, march(1), "2027-03-01T06:00:00Z", 2).status() == 400
    expect auctioneer.put("/days/2027-02-30", `{"starts_at":"2027-03-02T06:00:00Z","sales":2}`)
        .status()
      == 404

    expect put_day(auctioneer, wednesday, "2027-03-03T06:00:00Z", 2).status() == 200
    days = anonymous().get("/days")
    expect days.int_at("days.size") == 2 and days.text_at("days.0.date") == "2027-03-03"
  })
}

test "a start can be from 14 hours before its date in UTC until that date ends" with scenarios {
  with_server(() => {
    set_clock(time.parse("2027-01-09T12:00:00Z") else panic("that's a time"))
    (auctioneer, day) = (log_in("auctioneer"), Date { year: 2027, month: 1, day: 11 })
    for starts_at in ["10T10:00:00Z", "11T06:00:00+09:00", "11T06:00:00-10:00", "11T23:59:59Z"] {
      expect put_day(auctioneer, day, "2027-01-{starts_at}", 1).status() == 200
    }

    for starts_at in ["10T09:59:59Z", "12T00:00:00Z", "12T06:00:00Z", "12T06:00:00+01:00"] {
      expect refusal_of(put_day(auctioneer, day, "2027-01-{starts_at}", 1)) == "400 bad_start"
    }

    expect anonymous().get("/days/{day}").text_at("starts_at") == "2027-01-11T23:59:59.000Z"
  })
}

fn dates_in(page: Reply) -> List<Date> {
  json.parse(page.body).at("days").items().map(day => day.at("date").decode<Date>())
}

test "the days are listed 50 at a time, latest first" with scenarios {
  with_server(() => {
    auctioneer = log_in("auctioneer")
    last = Date { year: 2027, month: 4, day: 21 }
    for day in tuesday.through(last) { open_day(auctioneer, day) }

    first_page = anonymous().get("/days")
    expect dates_in(first_page) == wednesday.through(last).reversed()
    expect first_page.int_at("days.size") == 50
    rest = anonymous().get("/days?from={first_page.text_at("next").percent_encode()}")
    expect dates_in(rest) == [tuesday] and not rest.contains(`"next"`)
  })
}
