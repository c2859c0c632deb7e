// The stored data, and the lookups that its parts share. Each kind of change has a part of its own.
part state/entering, state/publishing, state/selling, state/withdrawing
part state/rules, state/promises

import error
import time { Date }
import server/saved_state { Tx }
import server/store
import ./access
import ./auction { Day, Followed, Kind, Lot }
import ./catalog { Call, Change, Edition, Entry, Line, Pace, Paces, Supplement }
import ./interest { Interest }
import ./rotation { Places, Standing, Standings }

pub data DraftIndexes { grower: store.Index<(Date, Text)> }

pub DraftIndexes is store.Indexes<(Date, Text), Lot> {
  fn add_keys(edit self, key: (Date, Text), lot: Lot) { @grower.add((key.0, lot.grower_id)) }
}

pub data EntryIndexes { lot: store.Index<(Date, Text)>, grower: store.Index<(Date, Text)> }

pub EntryIndexes is store.Indexes<(Date, Int), Entry> {
  fn add_keys(edit self, key: (Date, Int), entry: Entry) {
    @lot.add_unique((key.0, entry.lot.id))  // So no lot is in a catalog twice.
    @grower.add((key.0, entry.lot.grower_id))
  }
}

pub type EntryTable = store.Table<(Date, Int), Entry, store.OnDisk, EntryIndexes>
type StandingTable = store.Table<(Text, Text), Standing>

pub type State {
  pub kinds: store.Table<Text, Kind> = store.Table(),
  pub days: store.Table<Date, Day> = store.Table(),

  // The lots that wait for their day's catalog, by date and id.
  pub drafts: store.Table<(Date, Text), Lot, store.InMemory, DraftIndexes> = store.Table(),

  // Every catalog's lots, by date and number. They're kept for good, so they're on disk.
  pub entries: EntryTable = store.Table(),

  // By date and the edition that each one makes, counting from 1.
  pub supplements: store.Table<(Date, Int), Supplement, store.OnDisk> = store.Table(),

  // By kind and grower's id.
  pub standings: store.Table<(Text, Text), Standing> = store.Table(),

  // By member's id.
  pub follows: store.Table<Text, Followed> = store.Table(),
}

pub State is store.Tables

pub const database = saved_state.Database<State>.new()

pub fn State.check_kind(self, kind: Str) {
  error.check(@kinds.has(kind), "There's no such kind of flower.", code: "unknown_kind")
}

pub fn State.published_day(self, date: Date) -> Day {
  day = error.found(@days.get(date))
  if not day.is_published() {
    fail error.new(404, "There's no catalog yet.", code: "not_published")
  }

  day
}

pub fn State.entries_on(self, date: Date) -> List<Entry> {
  claim every number: Int {
    if @entries.row((date, number)) is some(entry) { result.has(entry) }
  }

  claim every entry in result {
    any key: (Date, Int) { key.0 == date and identical(@entries.row(key), some(entry)) }
  }

  @entries.all().under(date).values()
}

pub fn State.entry_for(self, date: Date, lot_id: Str) -> Entry? {
  ((found_on, _), entry) = try @entries.find(it => it.lot, (date, lot_id))
  if found_on != date { panic("the index has each entry under its own date") }
  entry
}

pub fn State.current_edition_number(self, date: Date) -> Int {
  // The rules and the code both call this, so they wouldn't notice a mistake in it.
  claim result == @spec_current_edition_number(date)

  @supplements.count_under(date)
}

pub fn State.edition(self, date: Date, day: Day, number: Int) -> Edition {
  paces = @supplements.get((date, number))?.paces else Map()
  Edition { number, starts_at: day.starts_at, paces }
}

pub fn State.current_edition(self, date: Date, day: Day) -> Edition {
  @edition(date, day, @current_edition_number(date))
}

// No saved data fails these tests, which are here for the proofs. A rule is proved from any rows at
// all, even an entry that's under another's number or that names an edition which isn't out yet. So
// code that picks an entry from `entries_on`, and then changes it or names it, calls this first.
fn State.assert_filed(self, date: Date, current: Edition, entry: Entry) {
  claim @entries.row((date, entry.number)) == entry
  claim entry.added_in <= current.number and (entry.withdrawn_in else 0) <= current.number

  if @entries.get((date, entry.number)) != entry { panic("each entry is under its own number") }
  if entry.added_in > current.number or (entry.withdrawn_in else 0) > current.number {
    panic("an entry only names editions that are out")
  }
}

// Saves the supplement that follows `current`, with that edition's paces.
fn State.issue(
  edit self,
  date: Date,
  current: Edition,
  change: Change,
  lot_number: Int,
  now: Moment,
) {
  supplement = Supplement { change, lot_number, issued_at: now, paces: current.paces }
  @supplements.insert((date, current.number + 1), supplement)
}

// Returns the day's drafts, in the order of their entry.
pub fn State.drafts_on(self, date: Date) -> List<Lot> {
  claim every id: Text {
    if @drafts.row((date, id)) is some(lot) { result.has(lot) }
  }

  claim if @drafts_are_filed() { @has_just_drafts(date, result) }

  rows = @drafts.all().under(date).to_list()
  prove every row in rows {
    row.0.0 == date and identical(@drafts.row(row.0), some(row.1))
  }

  prove every i in 0..rows.size {
    every j in 0..i { rows[i].0 != rows[j].0 }
  }

  rows.map(row => row.1)
}

// `lots` has each of the day's drafts once, and nothing else.
spec fn State.has_just_drafts(self, date: Date, lots: [Lot]) -> Bool {
  every lot in lots { identical(@drafts.row((date, lot.id)), some(lot)) }
    and every id: Text {
      if @drafts.row((date, id)) is some(lot) { lots.has(lot) }
    }
    and every i in 0..lots.size {
      every j in 0..i { lots[i].id != lots[j].id }
    }
}

// A lot can be called or withdrawn until it's reached or withdrawn.
fn check_to_come(current: Edition, entry: Entry) {
  if entry.withdrawn_in is not none {
    fail error.conflict("That lot is already withdrawn.", code: "withdrawn")
  }

  if current.pace(entry.sale).has_passed(entry) {
    fail auction.too_late("Its sale has reached that lot.")
  }
}
