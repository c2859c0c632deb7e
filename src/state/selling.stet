// Calls and holds, which keep the times true while the sales run.
part of state

// Puts a lot on its sale's clock, by a supplement.
pub fn State.call(edit self, date: Date, lot_number: Int, now: Moment) {
  day = @published_day(date)
  entry = error.found(@entries.get((date, lot_number)))
  day.check_not_over(now)
  if not day.has_begun(now) {
    fail error.conflict("That day's sales haven't begun.", code: "too_early")
  }

  var current = @current_edition(date, day)
  check_to_come(current, entry)
  @check_within_reach(date, current, entry, now)
  current.paces[entry.sale] = Pace {
    last_call: Call { group: entry.group, number: lot_number, at: now },
    next_at: now + Duration.from_seconds(entry.seconds),
  }

  @issue(date, current, :call, lot_number, now)
}

// A call can't be taken back, so this keeps a mistyped number from reaching far down its sale.
fn State.check_within_reach(self, date: Date, current: Edition, called: Entry, now: Moment) {
  claim if succeeds { @is_within_reach(date, current, called, now) }

  sale = @entries_on(date).filter(entry => entry.sale == called.sale)

  // The first lot that's too far off to be passed over can still be called itself.
  furthest = catalog.timetable(sale, current).first_where(line => {
    line.is_to_come()
      and line.entry.place() < called.place()
      and line.estimated_at is some(at)
      and at > now + auction.max_time_passed_over
  }) else return

  fail error.conflict(
    "That's too far ahead. The furthest that can be called now is lot {furthest.entry.number}.",
    code: "too_far",
  )
}

// Has a sale's lots that are still to come run from `until`, by a supplement.
pub fn State.hold(edit self, date: Date, sale: Int, until: Moment, now: Moment) {
  day = @published_day(date)
  if sale < 1 or sale > day.sale_count { fail error.not_found("There's no such sale.") }
  day.check_not_over(now)
  error.check(
    now < until and day.has_begun(until) and not day.is_over(until),
    "A hold has to end in the future, in the 24 hours from the day's start.",
    code: "bad_until",
  )

  // The lots run back to back, so they all move if the first one does.
  var current = @current_edition(date, day)
  pace = current.pace(sale)
  to_come = @entries_on(date).filter(entry => entry.sale == sale and current.is_to_come(entry))
  if to_come.is_empty() or until == pace.next_at {
    fail error.conflict("That hold would move no lot.", code: "no_change")
  }

  first = to_come.min_by(entry => entry.place()) else panic("it isn't empty")
  @assert_filed(date, current, first)
  prove first.withdrawn_in is none  // The rules ask this of a hold's lot.
  current.paces[sale] = Pace { ..pace, next_at: until }
  @issue(date, current, :hold, first.number, now)
}
