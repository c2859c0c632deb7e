// Taking a lot: as a draft, or as a late lot once its day is published.
part of state

// Takes a lot as a draft, or by a supplement once the catalog is out. Returns its entry, if any.
pub fn State.accept(edit self, date: Date, lot: Lot, now: Moment) -> Entry? {
  claim if succeeds {
    if result is some(entry) {
      entry.lot == lot and @entries.row((date, entry.number)) == entry
    } else {
      @drafts.row((date, lot.id)) == lot
    }
  }

  day = error.found(@days.get(date))
  if day.is_published() { day.check_not_over(now) } else { day.check_not_begun(now) }
  @check_room(date, lot.grower_id)
  if day.is_published() { return @add_late(date, day, lot, now) }
  @drafts.insert((date, lot.id), lot)
  none
}

// A lot that's withdrawn from a catalog still counts, since it keeps its line there.
fn State.check_room(self, date: Date, grower_id: Str) {
  if @drafts.count_under(date) + @entries.count_under(date) >= auction.max_lots_per_day {
    fail error.conflict("That day is full.", code: "day_full")
  }

  own_lots = @drafts.count_by(it => it.grower, (date, grower_id))
    + @entries.count_by(it => it.grower, (date, grower_id))
  if own_lots >= auction.max_lots_per_grower {
    fail error.conflict("You have too many lots on that day.", code: "too_many_lots")
  }
}

fn State.add_late(edit self, date: Date, day: Day, lot: Lot, now: Moment) -> Entry {
  kind = @kinds.get(lot.kind) else panic("the lot's kind has been checked")
  current = @current_edition(date, day)

  // The unique index would refuse the lot too, but a proof can't see an index that's on disk.
  listed = @entries_on(date)
  if listed.any(entry => entry.lot.id == lot.id) { panic("a late lot has a new id") }
  entry = catalog.late_entry(listed, lot, kind.seconds_per_lot, day.sale_count, current, now)
  @entries.insert((date, entry.number), entry)
  @issue(date, current, :addition, entry.number, now)
  entry
}
