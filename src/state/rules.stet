// The rules that every change to the tables has to pass. They write out their own comparisons and
// time limits, so that they don't share a mistake with the routes. `was` is a row before the change
// and `new` is that row after it, and each is none if there's no such row.
//
// Every rule is checked on every change. One that uses `keeps_rule` is also proved of every route,
// from any rows at all, by the `proved require` below it. Prefer that. `guard_rule` is for a rule
// that can't be proved in that way, and each use says why.
part of state

pub State is saved_state.Stored {
  keeps_members = true

  fn rules(before: State, after: State, edit tx: Tx) {
    // A new table won't compile until it's listed here.
    State { kinds: _, days: _, drafts: _, entries: _, supplements: _, standings: _, follows: _ } =
      after

    kind_rules(before, after, edit tx)
    follow_rules(before, after, edit tx)
    day_rules(before, after, edit tx)
    draft_rules(before, after, edit tx)
    entry_rules(before, after, edit tx)
    supplement_rules(before, after, edit tx)
    standing_rules(before, after, edit tx)
    rules_across_tables(before, after, edit tx)

    // These are only proved, from a state that the routes could have saved (promises.stet).
    if not tx.skips_proof {
      proved require if before.is_sound() { after.is_sound() }
      proved require if before.is_sound() { loses_no_draft(before, after) }
      proved require if before.is_sound() { keeps_rotation(before, after) }
      proved require if before.is_sound() { late_lots_go_last(before, after) }
      proved require if before.is_sound() { keeps_reached(before, after) }
      proved require if before.is_sound() { calls_stay_near(before, after, tx.now) }
    }
  }
}

// This and the others are `inline` so that the routes, and not `rules`, have to prove what they
// require.
inline fn kind_rules(before: State, after: State, edit tx: Tx) {
  by_auctioneer = tx.role >= access.auctioneer_role

  // The route leaves the role to `http.Staff`, whose test a proof can't see.
  auctioneer_keeps_kinds =
    after.kinds.all_changes(before.kinds, (_, _, new) => by_auctioneer and new is not none)
  tx.guard_rule(
    "only the auctioneer changes a kind, and nobody removes one",
    auctioneer_keeps_kinds,
  )

  // An honest request can break this one, and gets 409 with its message.
  tx.guard_rule(
    "there are at most 200 kinds",
    after.kinds.size() <= auction.max_kinds,
    message: "There are too many kinds of flower.",
  )
}

inline fn follow_rules(before: State, after: State, edit tx: Tx) {
  follows_are_own =
    after.follows.all_changes(before.follows, (member, _, _) => member == tx.user_id)
  kept_follows_are_own =
    tx.keeps_rule("nobody changes what another member follows", follows_are_own)
  proved require kept_follows_are_own
}

inline fn day_rules(before: State, after: State, edit tx: Tx) {
  State { days, .. } = after
  by_auctioneer = tx.role >= access.auctioneer_role

  // The route leaves the role to `http.Staff`, whose test a proof can't see.
  auctioneer_keeps_days =
    days.all_changes(before.days, (_, _, new) => by_auctioneer and new is not none)
  tx.guard_rule("only the auctioneer changes a day, and nobody removes one", auctioneer_keeps_days)

  days_are_final = days.all_old_rows(before.days, day => not day.is_published())
  kept_days_are_final = tx.keeps_rule("a published day never changes", days_are_final)
  proved require kept_days_are_final

  published_within_a_week = days.all_changes(before.days, (_, _, new) => {
    day = new else return true
    not day.is_published() or day.starts_at <= tx.now + 168h
  })

  kept_published_within_a_week =
    tx.keeps_rule("a day is published at most 168 hours before its start", published_within_a_week)
  proved require kept_published_within_a_week

  // A start that's already saved may stay as it is.
  starts_on_its_date = days.all_changes(before.days, (date, was, new) => {
    day = new else return true
    was?.starts_at == day.starts_at or -14h <= day.starts_at - date.start_of_day() < 24h
  })

  kept_starts_on_its_date = tx.keeps_rule("a new start is on its day's date", starts_on_its_date)
  proved require kept_starts_on_its_date
}

inline fn draft_rules(before: State, after: State, edit tx: Tx) {
  by_auctioneer = tx.role >= access.auctioneer_role
  drafts_are_own = after.drafts.all_changes(before.drafts, (_, was, new) => {
    is_own = [was, new].all(lot => lot is none or lot?.grower_id == tx.user_id)
    is_own or (by_auctioneer and new is none)
  })

  kept_drafts_are_own = tx.keeps_rule(
    "only its grower changes a draft, and the auctioneer may remove it",
    drafts_are_own,
  )
  proved require kept_drafts_are_own
}

inline fn entry_rules(before: State, after: State, edit tx: Tx) {
  State { kinds, days, entries, supplements, .. } = after
  by_auctioneer = tx.role >= access.auctioneer_role

  entries_are_final = entries.all_changes(before.entries, ((_, number), was, new) => {
    entry = new else return false
    if was is some(listed) {
      listed == Entry { ..entry, withdrawn_in: none }
    } else {
      entry.number == number
    }
  })

  kept_entries_are_final =
    tx.keeps_rule("a published lot keeps its number and its place", entries_are_final)
  proved require kept_entries_are_final

  changes_are_announced = entries.all_changes(before.entries, ((date, number), was, new) => {
    if before.days.get(date)?.is_published() != true { return true }
    entry = new else return false
    edition = entry.withdrawn_in else entry.added_in
    supplement = supplements.get((date, edition)) else return false
    change: Change = if was is none { :addition } else { :withdrawal }
    edition > before.current_edition_number(date)
      and supplement.lot_number == number
      and supplement.change == change
      and (entry.withdrawn_in is none) == (was is none)
  })

  kept_changes_are_announced =
    tx.keeps_rule("each change to a catalog has a new supplement", changes_are_announced)
  proved require kept_changes_are_announced

  // The next three are proved below, but only from a state that the routes could have saved.
  entries_are_own = entries.all_changes(before.entries, (_, _, new) => {
    by_auctioneer or new?.lot.grower_id == tx.user_id
  })

  tx.guard_rule("only its grower or the auctioneer lists or withdraws a lot", entries_are_own)

  lists_only_drafts = entries.all_changes(before.entries, ((date, _), _, new) => {
    if before.days.get(date)?.is_published() == true { return true }
    entry = new else return false
    before.drafts.get((date, entry.lot.id)) == entry.lot
      and entry.added_in == 0
      and entry.withdrawn_in is none
  })

  tx.guard_rule("a first edition has only the day's drafts", lists_only_drafts)

  // A published day never changes, so its number of sales can't drop afterward.
  sales_exist = entries.all_changes(before.entries, ((date, _), _, new) => {
    (some(entry), some(day)) = (new, days.get(date)) else return false
    day.is_published() and 1 <= entry.sale <= day.sale_count
  })

  tx.guard_rule("a listed lot is in one of a published day's sales", sales_exist)
  if not tx.skips_proof {
    proved require if before.is_sound() { entries_are_own }
    proved require if before.is_sound() { lists_only_drafts }
    proved require if before.is_sound() { sales_exist }
  }

  // An entry that's there already keeps its seconds, as it keeps its place.
  has_its_kinds_seconds = entries.all_changes(before.entries, (_, was, new) => {
    (none, some(entry)) = (was, new) else return true
    kinds.get(entry.lot.kind)?.seconds_per_lot == entry.seconds
  })

  kept_has_its_kinds_seconds =
    tx.keeps_rule("a lot is published with its kind's seconds", has_its_kinds_seconds)
  proved require kept_has_its_kinds_seconds
}

inline fn supplement_rules(before: State, after: State, edit tx: Tx) {
  State { days, entries, supplements, .. } = after
  by_auctioneer = tx.role >= access.auctioneer_role

  supplements_are_final = supplements.all_old_rows(before.supplements, _ => false)
  kept_supplements_are_final = tx.keeps_rule("a supplement never changes", supplements_are_final)
  proved require kept_supplements_are_final

  stands_for_a_change = supplements.all_changes(before.supplements, ((date, edition), _, new) => {
    Supplement { change, lot_number, paces, .. } = new else return false
    entry = entries.get((date, lot_number)) else return false
    was = before.entries.get((date, lot_number))
    is_listed = was == entry and entry.withdrawn_in is none
    before.days.get(date)?.is_published() == true
      and before.current_edition_number(date) < edition <= after.current_edition_number(date)
      and match change {
        :addition => was is none and entry.added_in == edition
        :withdrawal =>
          was == Entry { ..entry, withdrawn_in: none } and entry.withdrawn_in == edition
        :call => is_listed and paces.get(entry.sale)?.last_call?.number == lot_number
        :hold => is_listed
          and paces.get(entry.sale) is some(held)
          and held.next_at != next_lot_due(after, date, edition - 1, entry.sale)
      }
  })

  kept_stands_for_a_change = tx.keeps_rule(
    "each supplement stands for a change, and takes the next edition",
    stands_for_a_change,
  )
  proved require kept_stands_for_a_change

  // Every late lot and withdrawal has a supplement, so this keeps them all below the called lot.
  is_below_last_call = supplements.all_changes(before.supplements, ((date, edition), _, new) => {
    entry = entries.get((date, new?.lot_number else return false)) else return false
    call = supplements.get((date, edition - 1))?.paces.get(entry.sale)?.last_call else return true
    (call.group, call.number) < (entry.group, entry.number)
  })

  kept_is_below_last_call =
    tx.keeps_rule("a supplement's lot is below its sale's last call", is_below_last_call)
  proved require kept_is_below_last_call

  moves_only_its_pace = supplements.all_changes(before.supplements, ((date, edition), _, new) => {
    supplement = new else return false
    entry = entries.get((date, supplement.lot_number)) else return false
    earlier = supplements.get((date, edition - 1))?.paces else Map()
    has_right_paces(supplement, entry, earlier, tx.now)
  })

  kept_moves_only_its_pace =
    tx.keeps_rule("a supplement moves just the pace that it's about", moves_only_its_pace)
  proved require kept_moves_only_its_pace

  auctioneer_sets_paces = supplements.all_changes(before.supplements, (_, _, new) => {
    by_auctioneer or new?.change is some(:addition | :withdrawal)
  })

  kept_auctioneer_sets_paces =
    tx.keeps_rule("only the auctioneer calls or holds", auctioneer_sets_paces)
  proved require kept_auctioneer_sets_paces

  is_issued_in_time = supplements.all_changes(before.supplements, ((date, _), _, new) => {
    day = days.get(date) else return false
    tx.now < day.starts_at + 24h and (new?.change is not some(:call) or day.starts_at <= tx.now)
  })

  kept_is_issued_in_time =
    tx.keeps_rule("calls begin at the start, and supplements end 24 hours later", is_issued_in_time)
  proved require kept_is_issued_in_time

  holds_end_in_time = supplements.all_changes(before.supplements, ((date, edition), _, new) => {
    some(Supplement { change: :hold, lot_number, .. }) = new else return true
    (some(day), some(entry)) = (days.get(date), entries.get((date, lot_number))) else return false
    until = next_lot_due(after, date, edition, entry.sale) else return false
    tx.now < until and day.starts_at <= until < day.starts_at + 24h
  })

  kept_holds_end_in_time =
    tx.keeps_rule("a hold ends in the future, in the 24 hours from the start", holds_end_in_time)
  proved require kept_holds_end_in_time
}

// Returns when a sale's next lot was due, as of an edition.
fn next_lot_due(state: State, date: Date, edition: Int, sale: Int) -> Moment? {
  state.supplements.get((date, edition))?.paces.get(sale)?.next_at
    else state.days.get(date)?.starts_at
}

// Whether a supplement about this entry has the right paces, given those of the edition before it.
fn has_right_paces(supplement: Supplement, entry: Entry, take earlier: Paces, now: Moment) -> Bool {
  match supplement.change {
    :addition | :withdrawal => {}
    :call => {
      if supplement.issued_at != now { return false }
      earlier[entry.sale] = Pace {
        last_call: Call { group: entry.group, number: supplement.lot_number, at: now },
        next_at: now + Duration.from_seconds(entry.seconds),
      }
    }
    :hold => {
      held = supplement.paces.get(entry.sale) else return false
      earlier[entry.sale] = Pace { ..held, last_call: earlier.get(entry.sale)?.last_call }
    }
  }

  supplement.paces == earlier
}

inline fn standing_rules(before: State, after: State, edit tx: Tx) {
  State { days, entries, standings, .. } = after
  publishes_nothing = days.all_changes(before.days, (_, _, new) => new?.is_published() != true)
  keeps_first_editions = entries.all_changes(before.entries, (_, was, _) => was?.added_in != 0)
  moves_have_a_cause = standings.all_changes(before.standings, (_, was, new) => {
    standing = new else return false
    not publishes_nothing
      or (not keeps_first_editions
        and was is some(earlier)
        and earlier.last_led == standing.last_led)
  })

  kept_moves_have_a_cause = tx.keeps_rule(
    "only publishing or a first-edition withdrawal moves a standing, and nothing removes one",
    moves_have_a_cause,
  )
  proved require kept_moves_have_a_cause
}

inline fn rules_across_tables(before: State, after: State, edit tx: Tx) {
  State { kinds, days, drafts, entries, .. } = after

  no_draft_is_lost = drafts.all_changes(before.drafts, ((date, id), was, new) => {
    days.get(date)?.is_published() != true
      or (new is none and after.entry_for(date, id)?.lot == was)
  })

  no_draft_is_left = days.all_changes(before.days, (date, _, new) => {
    new?.is_published() != true or drafts.count_under(date) == 0
  })

  // A proof can't see the index that `entry_for` reads, so `loses_no_draft` and `is_sound` say this
  // again in their own terms.
  tx.guard_rule("publishing lists every draft", no_draft_is_lost and no_draft_is_left)

  by_grower = tx.role == access.grower_role
  growers_offer_lots = drafts.all_changes(before.drafts, (_, _, new) => by_grower or new is none)
    and entries.all_changes(before.entries, ((date, _), was, _) => {
      by_grower or was is not none or before.days.get(date)?.is_published() != true
    })

  kept_growers_offer_lots =
    tx.keeps_rule("only an admitted grower enters or edits a lot", growers_offer_lots)
  proved require kept_growers_offer_lots

  // A draft may still be withdrawn, since it's in no catalog.
  closes_at_its_start = drafts.all_changes(before.drafts, ((date, _), _, new) => {
    new is none or is_before_start(before, date, tx.now)
  })
    and entries.all_changes(before.entries, ((date, _), _, _) => {
      before.days.get(date)?.is_published() == true or is_before_start(before, date, tx.now)
    })
    and days.all_changes(before.days, (date, _, new) => {
      new?.is_published() != true or is_before_start(before, date, tx.now)
    })

  kept_closes_at_its_start =
    tx.keeps_rule("an unpublished day closes at its start", closes_at_its_start)
  proved require kept_closes_at_its_start

  // A first edition has only the day's drafts, so the entries with new text are the late ones.
  new_text_is_readable = kinds.all_changes(before.kinds, (_, was, new) => {
    kind = new else return true
    is_kept_or_readable(was?.name, kind.name)
  })
    and drafts.all_changes(before.drafts, (_, was, new) => {
      lot = new else return true
      is_kept_or_readable(was?.description, lot.description)
    })
    and entries.all_changes(before.entries, ((date, _), was, new) => {
      entry = new else return true
      before.days.get(date)?.is_published() != true
        or is_kept_or_readable(was?.lot.description, entry.lot.description)
    })

  kept_new_text_is_readable =
    tx.keeps_rule("new text isn't blank, and has no control character", new_text_is_readable)
  proved require kept_new_text_is_readable
}

fn is_before_start(state: State, date: Date, now: Moment) -> Bool {
  state.days.get(date) is some(day) and now < day.starts_at
}

// Text that's already saved may stay as it is.
fn is_kept_or_readable(was: Str?, text: Str) -> Bool {
  was == text or not (text.is_blank() or text.has_controls())
}
