// Turning a day's drafts into its catalog.
part of state

// Turns the day's drafts into its catalog, and counts that catalog's early places.
pub fn State.publish(edit self, date: Date, interest: Interest, now: Moment) {
  claim if succeeds and (old self).is_sound() { @drafts_are_filed() }
  claim if succeeds and (old self).is_sound() { @entries_are_filed() }
  claim if succeeds and (old self).is_sound() { @lists_no_lot_twice() }
  claim if succeeds and (old self).is_sound() { @keeps_kinds_together() }
  claim if succeeds and (old self).is_sound() { loses_no_draft(old self, self) }
  claim if succeeds and (old self).is_sound() { adds_only_drafts(old self, self) }
  claim if succeeds { publishes_in_turn(old self, self, date) }
  claim every key: (Date, Text) {
    @drafts.row(key) is none or identical(@drafts.row(key), (old self).drafts.row(key))
  }

  day = error.found(@days.get(date))
  day.check_unpublished()
  day.check_not_begun(now)
  day.check_near(now)

  entries = @compile(date, day, interest)
  for entry in entries { @drafts.remove((date, entry.lot.id)) }
  add_entries(edit @entries, date, entries)

  ordered = entries.map(entry => entry.lot)
  put_standings(edit @standings, rotation.settle(@standings_for(ordered), date, ordered))

  @days.put(date, Day { ..day, published_at: now })

  // These name the number that each draft gets, and the list that `publishes_in_turn` asks for.
  prove every entry in entries { @entries.row((date, entry.number))?.lot == entry.lot }
  prove gains_just((old self).entries, @entries, date, entries)
}

// Each new entry was a draft, and is in edition 0.
spec fn adds_only_drafts(before: State, after: State) -> Bool {
  every key: (Date, Int) {
    if before.entries.row(key) is none and after.entries.row(key) is some(entry) {
      before.drafts.row((key.0, entry.lot.id)) == entry.lot
        and entry.added_in == 0
        and entry.withdrawn_in is none
    }
  }
}

// Returns the catalog that the day's drafts would make now.
pub fn State.compile(self, date: Date, day: Day, interest: Interest) -> List<Entry> {
  claim if @drafts_are_filed() { @has_just_drafts(date, result.map(entry => entry.lot)) }
  claim catalog.is_first_edition(result, day.sale_count)
  claim catalog.kinds_are_grouped(result)
  claim @is_in_turn(result.map(entry => entry.lot))
  claim every entry in result { @kinds.row(entry.lot.kind)?.seconds_per_lot == entry.seconds }

  lots = @drafts_on(date)
  catalog.compile(lots, @kinds.all().to_map(), day.sale_count, @standings_for(lots), interest)
}

pub fn State.interest(self) -> Interest {
  var counted = Interest()
  for row in @follows.all() { counted.add_buyer(row.value()) }
  counted
}

// Returns the standings of these lots' growers, in these lots' kinds.
fn State.standings_for(self, lots: [Lot]) -> Standings {
  claim every lot in lots {
    identical(result.get((lot.kind, lot.grower_id)), @standing_for(lot))
  }

  var found = Standings()
  for lot in lots {
    if @standings.get((lot.kind, lot.grower_id)) is some(standing) {
      found[(lot.kind, lot.grower_id)] = standing
    }
  }

  found
}

fn put_standings(edit stored: StandingTable, settled: Standings) {
  claim every key: (Text, Text) {
    identical(stored.row(key), settled.get(key) else (old stored).row(key))
  }

  for key, standing in settled { stored.put(key, standing) }
}

fn add_entries(edit stored: EntryTable, date: Date, entries: [Entry]) {
  proved require every i, entry in entries { entry.number == i + 1 }
  claim gains_just(old stored, stored, date, entries)

  for entry in entries { stored.insert((date, entry.number), entry) }
}
