// The stored data, and the rules that every change to it has to pass.
import time { Date }
import server/saved_state { Tx }
import server/store
import ./access
import ./auction { Day, Kind, Lot }

pub data DraftIndexes { grower: store.Index<(Date, Text)> }

pub DraftIndexes is store.Indexes<(Date, Text), Lot> {
  fn add_keys(edit self, key: (Date, Text), lot: Lot) { @grower.add((key.0, lot.grower_id)) }
}

pub type State {
  pub kinds: store.Table<Text, Kind> = store.Table(),
  pub days: store.Table<Date, Day> = store.Table(),

  // The lots that wait for their day's catalog, by date and id.
  pub drafts: store.Table<(Date, Text), Lot, store.InMemory, DraftIndexes> = store.Table(),
}

pub State is store.Tables

pub const database = saved_state.Database<State>.new()

pub State is saved_state.Stored {
  keeps_members = true

  fn rules(before: State, after: State, edit tx: Tx) {
    // A new table won't compile until it's listed here.
    State { kinds, days, drafts } = after
    by_auctioneer = tx.role >= access.auctioneer_role

    kinds_are_kept =
      kinds.all_changes(before.kinds, (_, _, kind) => by_auctioneer and kind is not none)
    tx.guard_rule("only the auctioneer changes a kind, and nobody removes one", kinds_are_kept)
    tx.guard_rule(
      "there are at most 200 kinds",
      kinds.size() <= auction.max_kinds,
      message: "There are too many kinds of flower.",
    )

    days_are_kept = days.all_changes(before.days, (_, _, day) => by_auctioneer and day is not none)
    tx.guard_rule("only the auctioneer changes a day, and nobody removes one", days_are_kept)

    drafts_are_own = drafts.all_changes(before.drafts, (_, was, now) => {
      is_own = [was, now].all(lot => lot is none or lot?.grower_id == tx.user_id)
      is_own or (by_auctioneer and now is none)
    })

    tx.guard_rule(
      "only its grower changes a draft, and the auctioneer may remove it",
      drafts_are_own,
    )

    day_has_room = drafts.all_changes(before.drafts, ((date, _), _, _) => {
      drafts.count_under(date) <= auction.max_lots_per_day
    })

    tx.guard_rule("a day has at most 10,000 lots", day_has_room, message: "That day is full.")

    grower_has_room = drafts.all_changes(before.drafts, ((date, _), _, _) => {
      drafts.count_by(it => it.grower, (date, tx.user_id)) <= auction.max_lots_per_grower
    })

    tx.guard_rule(
      "a grower has at most 500 lots in a day",
      grower_has_room,
      message: "You have too many lots on that day.",
    )
  }
}
