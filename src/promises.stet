// What `State.rules` has proved of every route, beyond the rules that it checks as the server runs.
// Nothing here is ever run, so it can speak of every row, and costs a change no time.
part of state

// True of a new server, and kept true by every change.
spec fn State.is_sound(self) -> Bool { @entries_are_filed() }

pub proof fn new_state_is_sound() { claim State {}.is_sound() }

// Each entry is under its own number, in one of the sales of a published day.
spec fn State.entries_are_filed(self) -> Bool {
  every key: (Date, Int) {
    if @entries.row(key) is some(entry) {
      entry.number == key.1
        and @days.row(key.0) is some(day)
        and day.published_at is not none
        and 1 <= entry.sale <= day.sale_count
    }
  }
}
