// What `State.rules` has proved of every route, beyond the rules that it checks as the server runs.
// Nothing here is ever run, so it can speak of every row, and costs a change no time.
part of state

// True of a new server, and kept true by every change.
spec fn State.is_sound(self) -> Bool {
  @drafts_are_filed() and @entries_are_filed() and @lists_no_lot_twice()
}

pub proof fn new_state_is_sound() { claim State {}.is_sound() }

// Each draft is under its own id, on a day whose catalog is still to come.
spec fn State.drafts_are_filed(self) -> Bool {
  every key: (Date, Text) {
    if @drafts.row(key) is some(lot) {
      lot.id == key.1 and @days.row(key.0) is some(day) and day.published_at is none
    }
  }
}

// Each entry is under its own number, in one of the sales of a published day.
spec fn State.entries_are_filed(self) -> Bool {
  every key: (Date, Int) {
    if @entries.row(key) is some(entry) {
      entry.number == key.1
        and @days.row(key.0) is some(day)
        and day.published_at is not none
        and 1 <= entry.sale <= day.sale_count
    }
  }
}

spec fn State.lists_no_lot_twice(self) -> Bool {
  every one: (Date, Int) {
    every other: (Date, Int) {
      if one.0 == other.0 and @entries.row(one) is some(a) and @entries.row(other) is some(b) {
        one.1 == other.1 or a.lot.id != b.lot.id
      }
    }
  }
}

// When a day is published, each of its drafts gets an entry.
spec fn loses_no_draft(before: State, after: State) -> Bool {
  every key: (Date, Text) {
    if before.drafts.row(key) is some(lot) and after.days.row(key.0)?.published_at is not none {
      any number: Int { after.entries.row((key.0, number))?.lot == lot }
    }
  }
}

spec fn adds_only_drafts(before: State, after: State) -> Bool {
  every key: (Date, Int) {
    if before.entries.row(key) is none and after.entries.row(key) is some(entry) {
      before.drafts.row((key.0, entry.lot.id)) == entry.lot
        and entry.added_in == 0
        and entry.withdrawn_in is none
    }
  }
}

// `lots` has each of the day's drafts once, and nothing else.
spec fn State.has_just_drafts(self, date: Date, lots: [Lot]) -> Bool {
  every lot in lots { identical(@drafts.row((date, lot.id)), some(lot)) }
    and every id: Text {
      if @drafts.row((date, id)) is some(lot) { lots.has(lot) }
    }
    and every i in 0..lots.size {
      every j in 0..i { lots[i].id != lots[j].id }
    }
}
