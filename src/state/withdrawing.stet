// Withdrawing lots. A draft is just removed. A published lot takes two steps: `mark_withdrawn`
// marks its entry and issues its supplement, and `settle_afresh` then moves the standings.
part of state

// Removes a grower's drafts for one day, and returns them in the order of their entry.
pub fn State.remove_drafts(edit self, date: Date, grower_id: Str) -> List<Lot> {
  claim every key: (Date, Text) {
    if key.0 == date and (old self).drafts.row(key)?.grower_id == grower_id {
      @drafts.row(key) is none
    } else {
      identical(@drafts.row(key), (old self).drafts.row(key))
    }
  }

  keys = @drafts.all_with_key(it => it.grower, (date, grower_id)).keys()
  lots = @drafts.all_with_key(it => it.grower, (date, grower_id)).values()
  for done, key in keys {
    invariant every other: (Date, Text) {
      identical(
        @drafts.row(other),
        if keys[..done].has(other) { none } else { (old self).drafts.row(other) },
      )
    }

    @drafts.remove(key)
  }

  lots
}

// Whether a lot's estimated time has come, though no call has reached it.
pub fn State.may_be_sold(self, date: Date, entry: Entry, now: Moment) -> Bool {
  day = @published_day(date)
  current = @current_edition(date, day)

  // No lot's time is before the start, so until then this needn't read the whole day.
  day.has_begun(now)
    and current.is_to_come(entry)
    and current.time_of(@entries_on(date), entry) <= now
}

// Withdraws a lot from a published catalog, by a supplement. If its grower then no longer counts in
// its group, the group is settled afresh.
pub fn State.withdraw(edit self, date: Date, lot_number: Int, now: Moment) {
  claim if succeeds and (old self).is_sound() {
    moves_no_standing(old self, self)
      or any kinds: Set<Text> { settles_afresh(old self, self, date, kinds) }
  }

  claim every key: (Date, Int) {
    key == (date, lot_number) or identical(@entries.row(key), (old self).entries.row(key))
  }

  day = @published_day(date)
  day.check_not_over(now)
  withdrawn = @mark_withdrawn(date, day, lot_number, now)

  // Otherwise no standing would move, so this spares a read of the whole day.
  if withdrawn.added_in == 0 and not @still_counts(date, withdrawn.lot) {
    @settle_afresh(date, [withdrawn])
  }
}

// Withdraws each of a grower's lots that's still to come from a published catalog, by a supplement
// of its own, and settles their groups afresh. Returns them in the order of their numbers.
pub fn State.withdraw_all(edit self, date: Date, grower_id: Str, now: Moment) -> List<Entry> {
  claim if succeeds { withdraws_only_own(old self, self, date, grower_id) }
  claim if succeeds and (old self).is_sound() and not result.is_empty() {
    @has_none_to_come(date, grower_id)
  }

  claim if succeeds { announces_each(old self, self, date) }
  claim if succeeds { issues_withdrawals(old self, self, date, now) }
  claim if succeeds {
    @spec_current_edition_number(date) == (old self).spec_current_edition_number(date) + result.size
  }

  claim if succeeds and (old self).is_sound() {
    moves_no_standing(old self, self)
      or any kinds: Set<Text> { settles_afresh(old self, self, date, kinds) }
  }

  // The proofs of `State.rules` know this function only by its claims, and also need these.
  claim @entries.has_same_origin((old self).entries)
  claim if succeeds { moves_only_behind(old self, self) }
  claim if succeeds {
    @days.row(date) is some(day) and day.is_published() and now < day.starts_at + 24h
  }

  day = @published_day(date)
  day.check_not_over(now)

  // Any member may ask, and this spares other writers a read of the whole day for one with no lots.
  if @entries.count_by(it => it.grower, (date, grower_id)) == 0 { return [] }

  own = @still_to_come(date, day, grower_id)
  withdrawn = @mark_each_withdrawn(date, day, own, now)
  @settle_afresh(date, own)
  withdrawn
}

// The only entries that change are this grower's, on this day.
spec fn withdraws_only_own(before: State, after: State, date: Date, grower_id: Str) -> Bool {
  every key: (Date, Int) {
    identical(after.entries.row(key), before.entries.row(key))
      or (key.0 == date and before.entries.row(key)?.lot.grower_id == grower_id)
  }
}

// Each of the grower's lots on that day is withdrawn or reached.
spec fn State.has_none_to_come(self, date: Date, grower_id: Str) -> Bool {
  every number: Int {
    if @entries.row((date, number)) is some(entry) and entry.lot.grower_id == grower_id {
      not @spec_is_to_come(date, entry)
    }
  }
}

// Each entry that changes is just withdrawn, by one of the day's new supplements.
spec fn announces_each(before: State, after: State, date: Date) -> Bool {
  every key: (Date, Int) {
    identical(after.entries.row(key), before.entries.row(key))
      or (key.0 == date
        and after.entries.row(key) is some(entry)
        and before.entries.row(key) == Entry { ..entry, withdrawn_in: none }
        and entry.withdrawn_in is some(edition)
        and before.spec_current_edition_number(date)
          < edition
          <= after.spec_current_edition_number(date)
        and after.supplements.row((date, edition))?.lot_number == key.1)
  }
}

// The new supplements take the day's next editions, and are issued together. Each withdraws a lot
// that was still to come, and keeps every pace.
spec fn issues_withdrawals(before: State, after: State, date: Date, now: Moment) -> Bool {
  every key: (Date, Int) {
    if key.0 == date
        and before.spec_current_edition_number(date)
          < key.1
          <= after.spec_current_edition_number(date) {
      before.supplements.row(key) is none
        and after.supplements.row(key) is some(issued)
        and issued.change is :withdrawal
        and issued.issued_at == now
        and identical(issued.paces, before.spec_current_paces(date))
        and before.entries.row((date, issued.lot_number)) is some(was)
        and before.spec_is_to_come(date, was)
        and after.entries.row((date, issued.lot_number))?.withdrawn_in == key.1
    } else {
      identical(after.supplements.row(key), before.supplements.row(key))
    }
  }
}

// Only `behind` moves in the standings, and only if a first-edition entry changes.
spec fn moves_only_behind(before: State, after: State) -> Bool {
  every key: (Text, Text) {
    identical(after.standings.row(key), before.standings.row(key))
      or (before.standings.row(key) is some(was)
        and after.standings.row(key) is some(new)
        and new.last_led == was.last_led
        and any changed: (Date, Int) {
          before.entries.row(changed)?.added_in == 0
            and after.entries.row(changed) != before.entries.row(changed)
        })
  }
}

// Returns a grower's entries that are neither withdrawn nor reached, in the order of their numbers.
fn State.still_to_come(self, date: Date, day: Day, grower_id: Str) -> List<Entry> {
  claim every entry in result {
    entry.lot.grower_id == grower_id and @entries.row((date, entry.number)) == entry
  }

  claim every number: Int {
    if @entries.row((date, number)) is some(entry)
        and entry.lot.grower_id == grower_id
        and @spec_is_to_come(date, entry) {
      result.has(entry)
    }
  }

  current = @current_edition(date, day)
  own = @entries_on(date).filter(entry => entry.lot.grower_id == grower_id)
  for done, entry in own {
    invariant every seen in own[..done] {
      @entries.row((date, seen.number)) == seen and seen.added_in <= current.number
    }

    @assert_filed(date, current, entry)
  }

  own.filter(entry => current.is_to_come(entry))
}

// Whether this entry is neither withdrawn nor reached.
spec fn State.spec_is_to_come(self, date: Date, entry: Entry) -> Bool {
  entry.withdrawn_in is none and not spec_has_passed(@spec_current_paces(date), entry)
}

fn State.mark_each_withdrawn(
  edit self,
  date: Date,
  day: Day,
  listed: [Entry],
  now: Moment,
) -> List<Entry> {
  claim if succeeds { result.size == listed.size }
  claim @entries.has_same_origin((old self).entries)
  claim if succeeds { marks_just(old self, self, date, listed) }
  claim if succeeds { announces_each(old self, self, date) }
  claim if succeeds { issues_withdrawals(old self, self, date, now) }
  claim if succeeds {
    @spec_current_edition_number(date) == (old self).spec_current_edition_number(date) + result.size
  }

  claim if succeeds {
    identical(@spec_current_paces(date), (old self).spec_current_paces(date))
  }

  var marked = List<Entry>()
  for done, entry in listed {
    invariant marks_just(old self, self, date, listed[..done])
    invariant @spec_current_edition_number(date)
      == (old self).spec_current_edition_number(date) + done
    invariant identical(@spec_current_paces(date), (old self).spec_current_paces(date))
    invariant announces_each(old self, self, date)
    invariant issues_withdrawals(old self, self, date, now)

    marked.push(@mark_withdrawn(date, day, entry.number, now))
  }

  marked
}

// The entries under these lots' numbers are newly withdrawn, and no other changes.
spec fn marks_just(before: State, after: State, date: Date, listed: [Entry]) -> Bool {
  every entry in listed {
    before.entries.row((date, entry.number)) is some(was)
      and was.withdrawn_in is none
      and after.entries.row((date, entry.number))?.withdrawn_in is not none
  }
    and every key: (Date, Int) {
      identical(after.entries.row(key), before.entries.row(key))
        or (key.0 == date and any entry in listed { entry.number == key.1 })
    }
}

// Marks a lot as withdrawn by the next supplement, and leaves the standings to the caller.
fn State.mark_withdrawn(edit self, date: Date, day: Day, lot_number: Int, now: Moment) -> Entry {
  claim if succeeds {
    @spec_current_edition_number(date) == (old self).spec_current_edition_number(date) + 1
  }

  claim if succeeds {
    identical(@spec_current_paces(date), (old self).spec_current_paces(date))
  }

  entry = error.found(@entries.get((date, lot_number)))
  current = @current_edition(date, day)
  check_to_come(current, entry)
  marked = Entry { ..entry, withdrawn_in: current.number + 1 }
  @entries.put((date, lot_number), marked)
  @issue(date, current, :withdrawal, lot_number, now)
  marked
}

// Whether this lot's grower still counts in its group. A proof can't see an index that's on disk,
// so this looks up the entry that it finds.
fn State.still_counts(self, date: Date, lot: Lot) -> Bool {
  claim if result { @counts_in_group(date, lot) }

  own = @entries.all_with_key(it => it.grower, (date, lot.grower_id)).values()
  found = own.first_where(
    entry => entry.lot.kind == lot.kind and entry.added_in == 0 and entry.withdrawn_in is none
  ) else return false
  @entries.get((date, found.number)) == found and found.lot.grower_id == lot.grower_id
}

// Settles afresh the groups of some lots that have just been marked as withdrawn. It takes back
// what each added to the standings while those lots counted, and adds what it does without them.
fn State.settle_afresh(edit self, date: Date, withdrawn: [Entry]) {
  claim every before: State {
    if before.entries_are_filed() and differs_by_marks(before, old self, date, withdrawn) {
      moves_no_standing(before, self)
        or any kinds: Set<Text> { settles_afresh(before, self, date, kinds) }
    }
  }

  claim every before: State {
    if differs_by_marks(before, old self, date, withdrawn) { moves_only_behind(before, self) }
  }

  kinds = Set.of(withdrawn.filter(entry => entry.added_in == 0).map(entry => entry.lot.kind))
  if kinds.is_empty() { return }
  groups = @first_groups(date, kinds)
  numbers = Set.of(withdrawn.map(entry => entry.number))
  resettle(
    edit @standings,
    catalog.counted_lots(groups, counted_anyway: numbers),
    catalog.counted_lots(groups),
  )

  // These name the lists and the kinds that `settles_afresh` asks for.
  spec earlier = catalog.before_withdrawing(groups, numbers)
  prove catalog.before_withdrawing(groups, Set()) == groups
  prove resettles_just(
    (old self).standings,
    @standings,
    catalog.lots_that_count(earlier),
    catalog.lots_that_count(groups),
  )
  prove every before: State {
    if before.entries_are_filed() and differs_by_marks(before, old self, date, withdrawn) {
      @are_first_groups(date, kinds, groups)
        and every i, entry in groups { before.entries.row((date, entry.number)) == earlier[i] }
    }
  }

  prove every before: State {
    if before.entries_are_filed() and differs_by_marks(before, old self, date, withdrawn) {
      before.are_first_groups(date, kinds, earlier)
    }
  }

  prove every before: State {
    if before.entries_are_filed() and differs_by_marks(before, old self, date, withdrawn) {
      settles_afresh(before, self, date, kinds)
    }
  }
}

// These lots are newly marked as withdrawn, and no day, standing or other entry has changed.
spec fn differs_by_marks(before: State, after: State, date: Date, lots: [Entry]) -> Bool {
  identical(after.days, before.days)
    and identical(after.standings, before.standings)
    and marks_just(before, after, date, lots)
    and every entry in lots {
      before.entries.row((date, entry.number)) == Entry { ..entry, withdrawn_in: none }
        and after.entries.row((date, entry.number)) is some(marked)
        and before.entries.row((date, entry.number)) == Entry { ..marked, withdrawn_in: none }
    }
}

// Returns these kinds' entries in the day's first edition, in their published order.
fn State.first_groups(self, date: Date, kinds: Set<Text>) -> List<Entry> {
  claim if @entries_are_filed() { @are_first_groups(date, kinds, result) }
  claim every entry in result { kinds.has(entry.lot.kind) }

  @entries_on(date)
    .filter(entry => entry.added_in == 0 and kinds.has(entry.lot.kind))
    .sorted_by(entry => entry.number)
}

// Takes back what the `earlier` lots added to the standings, and adds what the `later` ones do.
fn resettle(edit stored: StandingTable, earlier: [Lot], later: [Lot]) {
  claim resettles_just(old stored, stored, earlier, later)

  add_owed(edit stored, rotation.owed_by(earlier), -1)
  add_owed(edit stored, rotation.owed_by(later), 1)
}

fn add_owed(edit stored: StandingTable, owed: Map<(Text, Text), Places>, sign: Int) {
  claim every key: (Text, Text) {
    falls_behind((old stored).row(key), stored.row(key), sign * (owed.get(key)?.units else 0))
  }

  for key, places in owed {
    invariant every other: (Text, Text) {
      falls_behind(
        (old stored).row(other),
        stored.row(other),
        if _rest.has(other) { 0 } else { sign * (owed.get(other)?.units else 0) },
      )
    }

    standing = stored.get(key) else panic("publishing gave each of its growers a standing")
    stored.put(key, Standing { ..standing, behind: standing.behind + places * sign })
  }
}
