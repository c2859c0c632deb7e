// The rules that every change to the tables has to pass.
part of state

pub State is saved_state.Stored {
  keeps_members = true

  fn rules(before: State, after: State, edit tx: Tx) {
    // A new table won't compile until it's listed here.
    State { kinds, days, drafts, entries, supplements, standings, follows } = after
    by_auctioneer = tx.role >= access.auctioneer_role

    kinds_are_kept =
      kinds.all_changes(before.kinds, (_, _, kind) => by_auctioneer and kind is not none)
    tx.guard_rule("only the auctioneer changes a kind, and nobody removes one", kinds_are_kept)
    tx.guard_rule(
      "there are at most 200 kinds",
      kinds.size() <= auction.max_kinds,
      message: "There are too many kinds of flower.",
    )

    follows_are_own = follows.all_changes(before.follows, (member, _, _) => member == tx.user_id)
    kept_follows_are_own =
      tx.keeps_rule("nobody changes what another member follows", follows_are_own)
    proved require kept_follows_are_own

    days_are_kept = days.all_changes(before.days, (_, _, day) => by_auctioneer and day is not none)
    tx.guard_rule("only the auctioneer changes a day, and nobody removes one", days_are_kept)

    drafts_are_own = drafts.all_changes(before.drafts, (_, was, now) => {
      is_own = [was, now].all(lot => lot is none or lot?.grower_id == tx.user_id)
      is_own or (by_auctioneer and now is none)
    })

    kept_drafts_are_own = tx.keeps_rule(
      "only its grower changes a draft, and the auctioneer may remove it",
      drafts_are_own,
    )
    proved require kept_drafts_are_own

    days_are_final = days.all_old_rows(before.days, day => not day.is_published())
    kept_days_are_final = tx.keeps_rule("a published day never changes", days_are_final)
    proved require kept_days_are_final

    entries_are_final = entries.all_changes(before.entries, ((_, number), was, now) => {
      entry = now else return false
      if was is some(listed) {
        listed == Entry { ..entry, withdrawn_in: none }
      } else {
        entry.number == number
      }
    })

    kept_entries_are_final =
      tx.keeps_rule("a published lot keeps its number and its place", entries_are_final)
    proved require kept_entries_are_final

    supplements_are_final = supplements.all_old_rows(before.supplements, _ => false)
    kept_supplements_are_final = tx.keeps_rule("a supplement never changes", supplements_are_final)
    proved require kept_supplements_are_final

    is_announced = entries.all_changes(before.entries, ((date, number), was, now) => {
      if before.days.get(date)?.is_published() != true { return true }
      entry = now else return false
      edition = entry.withdrawn_in else entry.added_in
      supplement = supplements.get((date, edition)) else return false
      change: Change = if was is none { :addition } else { :withdrawal }
      edition > before.current_edition_number(date)
        and supplement.lot_number == number
        and supplement.change == change
        and (entry.withdrawn_in is none) == (was is none)
    })

    kept_is_announced = tx.keeps_rule("each change to a catalog has a new supplement", is_announced)
    proved require kept_is_announced

    is_real = supplements.all_changes(before.supplements, ((date, edition), _, now) => {
      Supplement { change, lot_number, paces, .. } = now else return false
      entry = entries.get((date, lot_number)) else return false
      was = before.entries.get((date, lot_number))
      is_listed = was == entry and entry.withdrawn_in is none
      before.days.get(date)?.is_published() == true
        and before.current_edition_number(date) < edition <= after.current_edition_number(date)
        and match change {
          :addition => was is none and entry.added_in == edition
          :withdrawal =>
            was == Entry { ..entry, withdrawn_in: none } and entry.withdrawn_in == edition
          :call => is_listed and paces.get(entry.sale)?.last_call?.number == lot_number
          :hold => is_listed
            and paces.get(entry.sale) is some(held)
            and held.next_at != after.next_at(date, edition - 1, entry.sale)
        }
    })

    kept_is_real =
      tx.keeps_rule("each supplement stands for a change, and takes the next edition", is_real)
    proved require kept_is_real

    // Every late lot and withdrawal has a supplement, so this keeps them all below the called lot.
    is_unreached = supplements.all_changes(before.supplements, ((date, edition), _, now) => {
      entry = entries.get((date, now?.lot_number else return false)) else return false
      call = supplements.get((date, edition - 1))?.paces.get(entry.sale)?.last_call else return true
      (call.group, call.number) < (entry.group, entry.number)
    })

    kept_is_unreached =
      tx.keeps_rule("a supplement's lot is below its sale's last call", is_unreached)
    proved require kept_is_unreached

    is_paced = supplements.all_changes(before.supplements, ((date, edition), _, now) => {
      supplement = now else return false
      entry = entries.get((date, supplement.lot_number)) else return false
      earlier = supplements.get((date, edition - 1))?.paces else Map()
      sets_pace(supplement, entry, earlier, tx.now)
    })

    kept_is_paced = tx.keeps_rule("a supplement moves just the pace that it's about", is_paced)
    proved require kept_is_paced

    paces_are_staffs = supplements.all_changes(before.supplements, (_, _, now) => {
      by_auctioneer or now?.change is some(:addition | :withdrawal)
    })

    kept_paces_are_staffs = tx.keeps_rule("only the auctioneer calls or holds", paces_are_staffs)
    proved require kept_paces_are_staffs

    entries_are_own = entries.all_changes(before.entries, (_, _, entry) => {
      by_auctioneer or entry?.lot.grower_id == tx.user_id
    })

    tx.guard_rule("only its grower or the auctioneer lists or withdraws a lot", entries_are_own)

    no_draft_is_lost = drafts.all_changes(before.drafts, ((date, id), was, now) => {
      days.get(date)?.is_published() != true
        or (now is none and after.entry_for(date, id)?.lot == was)
    })

    no_draft_is_left = days.all_changes(before.days, (date, _, day) => {
      day?.is_published() != true or drafts.count_under(date) == 0
    })

    tx.guard_rule("publishing lists every draft", no_draft_is_lost and no_draft_is_left)

    lists_only_drafts = entries.all_changes(before.entries, ((date, _), _, now) => {
      if before.days.get(date)?.is_published() == true { return true }
      entry = now else return false
      before.drafts.get((date, entry.lot.id)) == entry.lot
        and entry.added_in == 0
        and entry.withdrawn_in is none
    })

    tx.guard_rule("a first edition has only the day's drafts", lists_only_drafts)

    // A published day never changes, so its number of sales can't drop afterward.
    sales_exist = entries.all_changes(before.entries, ((date, _), _, now) => {
      (some(entry), some(day)) = (now, days.get(date)) else return false
      day.is_published() and 1 <= entry.sale <= day.sale_count
    })

    tx.guard_rule("a listed lot is in one of a published day's sales", sales_exist)

    // An entry that's there already keeps its seconds, as it keeps its place.
    is_timed = entries.all_changes(before.entries, (_, was, now) => {
      (none, some(entry)) = (was, now) else return true
      kinds.get(entry.lot.kind)?.seconds_per_lot == entry.seconds
    })

    kept_is_timed = tx.keeps_rule("a lot is published with its kind's seconds", is_timed)
    proved require kept_is_timed

    by_grower = tx.role == access.grower_role
    offers_are_growers = drafts.all_changes(before.drafts, (_, _, now) => by_grower or now is none)
      and entries.all_changes(before.entries, ((date, _), was, _) => {
        by_grower or was is not none or before.days.get(date)?.is_published() != true
      })

    kept_offers_are_growers =
      tx.keeps_rule("only an admitted grower enters or edits a lot", offers_are_growers)
    proved require kept_offers_are_growers

    // A draft may still be withdrawn, since it's in no catalog.
    is_in_time = drafts.all_changes(before.drafts, ((date, _), _, now) => {
      now is none or before.is_before_start(date, tx.now)
    })
      and entries.all_changes(before.entries, ((date, _), _, _) => {
        before.days.get(date)?.is_published() == true or before.is_before_start(date, tx.now)
      })
      and days.all_changes(before.days, (date, _, day) => {
        day?.is_published() != true or before.is_before_start(date, tx.now)
      })

    kept_is_in_time = tx.keeps_rule("an unpublished day closes at its start", is_in_time)
    proved require kept_is_in_time

    // The limit is written out, so that this doesn't share a mistake with the routes.
    is_while_selling = supplements.all_changes(before.supplements, ((date, _), _, now) => {
      day = days.get(date) else return false
      tx.now < day.starts_at + 24h and (now?.change is not some(:call) or day.starts_at <= tx.now)
    })

    kept_is_while_selling = tx.keeps_rule(
      "calls begin at the start, and supplements end 24 hours later",
      is_while_selling,
    )
    proved require kept_is_while_selling

    holds_end_in_time = supplements.all_changes(before.supplements, ((date, edition), _, now) => {
      some(Supplement { change: :hold, lot_number, .. }) = now else return true
      (some(day), some(entry)) = (days.get(date), entries.get((date, lot_number))) else return false
      until = after.next_at(date, edition, entry.sale) else return false
      tx.now < until and day.starts_at <= until < day.starts_at + 24h
    })

    kept_holds_end_in_time =
      tx.keeps_rule("a hold ends in the future, in the 24 hours from the start", holds_end_in_time)
    proved require kept_holds_end_in_time

    // The limit is written out, so that this doesn't share a mistake with the routes.
    is_near = days.all_changes(before.days, (_, _, now) => {
      day = now else return true
      not day.is_published() or day.starts_at <= tx.now + 168h
    })

    kept_is_near = tx.keeps_rule("a day is published at most 168 hours before its start", is_near)
    proved require kept_is_near

    // The limits are written out too. A start that's already saved may stay as it is.
    is_on_date = days.all_changes(before.days, (date, was, now) => {
      day = now else return true
      was?.starts_at == day.starts_at or -14h <= day.starts_at - date.start_of_day() < 24h
    })

    kept_is_on_date = tx.keeps_rule("a new start is on its day's date", is_on_date)
    proved require kept_is_on_date

    // A first edition has only the day's drafts, so the entries with new text are the late ones.
    is_readable = kinds.all_changes(before.kinds, (_, was, now) => {
      kind = now else return true
      is_kept_or_readable(was?.name, kind.name)
    })
      and drafts.all_changes(before.drafts, (_, was, now) => {
        lot = now else return true
        is_kept_or_readable(was?.description, lot.description)
      })
      and entries.all_changes(before.entries, ((date, _), was, now) => {
        entry = now else return true
        before.days.get(date)?.is_published() != true
          or is_kept_or_readable(was?.lot.description, entry.lot.description)
      })

    kept_is_readable =
      tx.keeps_rule("new text isn't blank, and has no control character", is_readable)
    proved require kept_is_readable

    publishes_nothing = days.all_changes(before.days, (_, _, day) => day?.is_published() != true)
    keeps_first_editions = entries.all_changes(before.entries, (_, was, _) => was?.added_in != 0)
    standings_are_kept = standings.all_changes(before.standings, (_, was, now) => {
      standing = now else return false
      not publishes_nothing
        or (not keeps_first_editions
          and was is some(earlier)
          and earlier.last_led == standing.last_led)
    })

    kept_standings = tx.keeps_rule(
      "only publishing or a first-edition withdrawal moves a standing, and nothing removes one",
      standings_are_kept,
    )
    proved require kept_standings

    // These proofs start from a state that the routes could have saved (promises.stet).
    if not tx.skips_proof {
      proved require if before.is_sound() { after.is_sound() }
      proved require if before.is_sound() { sales_exist }
      proved require if before.is_sound() { entries_are_own }
      proved require if before.is_sound() { lists_only_drafts }
      proved require if before.is_sound() { loses_no_draft(before, after) }
      proved require if before.is_sound() { keeps_rotation(before, after) }
      proved require if before.is_sound() { late_lots_go_last(before, after) }
      proved require if before.is_sound() { keeps_reached(before, after) }
      proved require if before.is_sound() { calls_stay_near(before, after, tx.now) }
    }
  }
}

// This is for the rules, so it doesn't share `Day.has_begun` with the routes.
fn State.is_before_start(self, date: Date, now: Moment) -> Bool {
  @days.get(date) is some(day) and now < day.starts_at
}

// This is for the rules. It returns when a sale's next lot was due, as of an edition.
fn State.next_at(self, date: Date, edition: Int, sale: Int) -> Moment? {
  @supplements.get((date, edition))?.paces.get(sale)?.next_at else @days.get(date)?.starts_at
}

// This is for the rules. It says whether a supplement about this entry has the right paces, given
// those of the edition before it.
fn sets_pace(supplement: Supplement, entry: Entry, take earlier: Paces, now: Moment) -> Bool {
  match supplement.change {
    :addition | :withdrawal => {}
    :call => {
      if supplement.issued_at != now { return false }
      earlier[entry.sale] = Pace {
        last_call: Call { group: entry.group, number: supplement.lot_number, at: now },
        next_at: now + Duration.from_seconds(entry.seconds),
      }
    }
    :hold => {
      held = supplement.paces.get(entry.sale) else return false
      earlier[entry.sale] = Pace { ..held, last_call: earlier.get(entry.sale)?.last_call }
    }
  }

  supplement.paces == earlier
}

// This is for the rules. Text that's already saved may stay as it is.
fn is_kept_or_readable(was: Str?, text: Str) -> Bool {
  was == text or not (text.is_blank() or text.has_controls())
}
