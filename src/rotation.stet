// Shares the early places of each flower group among its growers.
import time { Date }
import ./auction { Lot }

pub type Places = Decimal(6)

// How a grower has fared with one kind. `behind` is the early places that they were due, less
// those that they got. `last_led` is the latest day on which they opened the group.
pub data Standing { behind: Places = 0, last_led: Date? = none }

// By kind and grower's id.
pub type Standings = Map<(Text, Text), Standing>

// A grower who is new to a kind starts level.
pub fn standing_of(standings: Standings, lot: Lot) -> Standing {
  standings.get((lot.kind, lot.grower_id)) else Standing {}
}

// `round` counts the lots of the same kind that the grower entered before this one.
data Turn { lot: Lot, group: Int, round: Int, behind: Int, last_led: Int }

// Returns the lots group by group, as `group_of` ranks their kinds. In a group the growers take
// turns, one lot at a time, starting with whoever is furthest behind. A tie goes to whoever has
// waited longest to open the group, and then to the lot that comes first in `lots`.
pub fn order(lots: [Lot], standings: Standings, group_of: Map<Text, Int>) -> List<Lot> {
  claim is_permutation(result, lots)
  claim furthest_behind_go_first(result, standings)

  var turns = turns_of(lots, standings, group_of)
  turns.sort_by(turn => (turn.group, turn.round, -turn.behind, turn.last_led))
  turns.map(turn => turn.lot)
}

// In each group, a grower's first lot only follows lots whose growers are at least as far behind.
pub spec fn furthest_behind_go_first(lots: [Lot], standings: Standings) -> Bool {
  every later in 0..lots.size {
    if every earlier in 0..later { not is_same_entrant(lots[earlier], lots[later]) } {
      every earlier in 0..later {
        if lots[earlier].kind == lots[later].kind {
          behind(standings, lots[earlier]) >= behind(standings, lots[later])
        }
      }
    }
  }
}

spec fn is_same_entrant(a: Lot, b: Lot) -> Bool { a.kind == b.kind and a.grower_id == b.grower_id }

spec fn behind(standings: Standings, lot: Lot) -> Int {
  if standings.get((lot.kind, lot.grower_id)) is some(standing) { standing.behind.units } else { 0 }
}

// Each turn has its own lot's facts, and each grower in a group has a turn in its first round.
spec fn are_fair(turns: [Turn], standings: Standings, group_of: Map<Text, Int>) -> Bool {
  every turn in turns {
    turn.round >= 0
      and turn.behind == behind(standings, turn.lot)
      and group_of.get(turn.lot.kind) == turn.group
      and any first in turns { first.round == 0 and is_same_entrant(first.lot, turn.lot) }
  }
}

fn turns_of(lots: [Lot], standings: Standings, group_of: Map<Text, Int>) -> List<Turn> {
  claim result.map(turn => turn.lot) == lots
  claim are_fair(result, standings, group_of)

  var turns = List<Turn>(), entered = Map<(Text, Text), Size>()
  for at, lot in lots {
    invariant turns.map(turn => turn.lot) == lots[..at]
    invariant are_fair(turns, standings, group_of)
    invariant every key, _ in entered {
      any turn in turns {
        turn.round == 0 and (turn.lot.kind, turn.lot.grower_id) == key
      }
    }

    standing = standing_of(standings, lot)
    round = entered.get((lot.kind, lot.grower_id)) else 0
    entered[(lot.kind, lot.grower_id)] = round + 1
    turns.push(Turn {
      lot,
      group: group_of.get(lot.kind) else panic("every kind has a group"),
      round,
      behind: standing.behind.units,
      last_led: standing.last_led?.day_number() else Int.min_value(),
    })
  }

  turns
}

// A quarter, so that there's always one early place, and it's worth having once there's a rival.
pub fn early_place_count(grower_count: Int) -> Int { grower_count.ceil_div(4) }

// Returns the new standing of each grower who has lots in a catalog that's in this order.
pub fn settle(standings: Standings, date: Date, ordered: [Lot]) -> Standings {
  var settled = Standings()
  for kind, group in ordered.group_by(lot => lot.kind) {
    growers = group.group_by(lot => lot.grower_id).values()
    early_places = early_place_count(growers.size)

    // Rounding takes less than a millionth of a place, and takes it from all of them alike.
    due = Places.from_ratio(early_places, growers.size, :down) else panic("a group has a grower")
    for place, own_lots in growers {
      var standing = standing_of(standings, own_lots[0])
      standing.behind += due
      if place < early_places { standing.behind -= 1 }
      if place == 0 { standing.last_led = max(date, standing.last_led else date) }
      settled[(kind, own_lots[0].grower_id)] = standing
    }
  }

  settled
}
