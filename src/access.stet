// Who may do what. Anyone may join, which makes them a buyer. The auctioneer admits the growers,
// so that nobody gets more turns at the early places by making more accounts.

import error
import settings
import system
import server/http { Staff }
import server/members
import server/saved_state { Tx }
import ./auction { Lot }

pub const buyer_role = 0
pub const grower_role = 1

// Routes that take `http.Staff` are the auctioneer's, whose account comes from the settings.
pub const auctioneer_role = 2

// An address is just a name here, so this finds one whether or not it's confirmed as theirs.
pub fn id_of(tx: Tx, name: Str) -> Text? { tx.members.any_by_name(name)?.id }

// What `AUCTIONEER_NAME` is in this run, if it's set.
pub data NamedAuctioneer { name: system.Setting? }

// An auctioneer may dismiss any grower. Only the one whom the settings name may dismiss another
// auctioneer, since a thief can take a password but not the settings.
pub fn permission_to_dismiss(tx: Tx, caller: Staff<Text>, member_id: Str) -> members.Permission {
  is_named =
    settings.Given<NamedAuctioneer>.get().name is some(name) and id_of(tx, name) == tx.user_id
  if is_named and member_id != tx.user_id {
    members.allowed_by_app()
  } else {
    members.as_staff(caller)
  }
}

// The auctioneer isn't a grower, despite the higher role.
pub fn check_grower(tx: Tx) {
  if tx.role != grower_role {
    fail error.forbidden(
      "Only growers whom the auctioneer has admitted enter lots.",
      code: "not_a_grower",
    )
  }
}

// `http.Staff` has tested this already, but the proofs of `State.rules` only see the change's role.
pub fn check_auctioneer(tx: Tx) {
  if tx.role < auctioneer_role { fail error.forbidden() }
}

pub fn sees_every_lot(role: Int) -> Bool { role >= auctioneer_role }

// The auctioneer knows whether a lot whose time has come was really sold.
pub fn may_withdraw_when_due(role: Int) -> Bool { role >= auctioneer_role }

// Returns the id of the member with this name, if the caller may withdraw all of their lots. Only
// the auctioneer is told whether another name is anybody's.
pub fn grower_to_withdraw(tx: Tx, name: Str) -> Text {
  id = id_of(tx, name)
  if id != tx.user_id and tx.role < auctioneer_role {
    fail error.forbidden("Only the auctioneer withdraws someone else's lots.")
  }

  error.found(id)
}

// Another grower's lot gets 404, as if it didn't exist.
pub fn check_visible(tx: Tx, lot: Lot) {
  if lot.grower_id != tx.user_id and not sees_every_lot(tx.role) { fail error.not_found() }
}
