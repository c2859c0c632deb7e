// The stored data, and the rules that every change to it has to pass.
import time { Date }
import server/saved_state { Tx }
import server/store
import ./access
import ./auction { Day, Kind }

pub type State {
  pub kinds: store.Table<Text, Kind> = store.Table(),
  pub days: store.Table<Date, Day> = store.Table(),
}

pub State is store.Tables

pub const database = saved_state.Database<State>.new()

pub State is saved_state.Stored {
  keeps_members = true

  fn rules(before: State, after: State, edit tx: Tx) {
    // A new table won't compile until it's listed here.
    State { kinds, days } = after
    by_auctioneer = tx.role >= access.auctioneer_role

    kinds_are_kept =
      kinds.all_changes(before.kinds, (_, _, kind) => by_auctioneer and kind is not none)
    tx.guard_rule("only the auctioneer changes a kind, and nobody removes one", kinds_are_kept)
    tx.guard_rule(
      "there are at most 200 kinds",
      kinds.size() <= auction.max_kinds,
      message: "There are too many kinds of flower.",
    )

    days_are_kept = days.all_changes(before.days, (_, _, day) => by_auctioneer and day is not none)
    tx.guard_rule("only the auctioneer changes a day, and nobody removes one", days_are_kept)
  }
}
