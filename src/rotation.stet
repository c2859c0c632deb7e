// Shares the early places of each flower group among its growers.
import time { Date }
import ./auction { Lot }

pub type Places = Decimal(6)

// How a grower has fared with one kind. `behind` is the early places that they were due, less
// those that they got. `last_led` is the latest day on which they opened the group.
pub data Standing { behind: Places = 0, last_led: Date? = none }

// By kind and grower's id.
pub type Standings = Map<(Text, Text), Standing>

// A grower who is new to a kind starts level.
pub fn standing_of(standings: Standings, lot: Lot) -> Standing {
  standings.get((lot.kind, lot.grower_id)) else Standing {}
}

// `round` counts the lots of the same kind that the grower entered before this one.
data Turn { lot: Lot, group: Int, round: Int, behind: Int, last_led: Int }

// Returns the lots group by group, as `group_of` ranks their kinds. In a group the growers take
// turns, one lot at a time, starting with whoever is furthest behind. A tie goes to whoever has
// waited longest to open the group, and then to the lot that comes first in `lots`.
pub fn order(lots: [Lot], standings: Standings, group_of: Map<Text, Int>) -> List<Lot> {
  claim is_permutation(result, lots)
  claim furthest_behind_go_first(result, standings)
  claim first_lots_go_first(result)

  var turns = turns_of(lots, standings, group_of)
  spec unsorted = turns
  turns.sort_by(turn => (turn.group, turn.round, -turn.behind, turn.last_led))
  proof permutation_all_pairs(turns, unsorted, (a, b) => not is_same_turn(a, b))
  prove are_distinct(turns)
  ordered = turns.map(turn => turn.lot)
  prove are_fair(turns, standings, group_of)
  prove every at, turn in turns {
    if turn.round == 0 { is_first(ordered, at) }
  }

  prove every at, turn in turns {
    if is_first(ordered, at) { turn.round == 0 }
  }

  ordered
}

// In each group, a grower's first lot only follows lots whose growers are at least as far behind.
pub spec fn furthest_behind_go_first(lots: [Lot], standings: Standings) -> Bool {
  every later in 0..lots.size {
    if is_first(lots, later) {
      every earlier in 0..later {
        if lots[earlier].kind == lots[later].kind {
          behind(standings, lots[earlier]) >= behind(standings, lots[later])
        }
      }
    }
  }
}

// In each group, nobody has a second lot before a rival's first. So nobody gets two early places.
pub spec fn first_lots_go_first(lots: [Lot]) -> Bool {
  every later in 0..lots.size {
    every earlier in 0..later {
      if is_first(lots, later) and lots[earlier].kind == lots[later].kind {
        is_first(lots, earlier)
      }
    }
  }
}

// Whether `lots[at]` is its grower's first in its group.
pub spec fn is_first(lots: [Lot], at: Int) -> Bool {
  0 <= at < lots.size and every earlier in 0..at { not is_same_entrant(lots[earlier], lots[at]) }
}

spec fn is_same_entrant(a: Lot, b: Lot) -> Bool { a.kind == b.kind and a.grower_id == b.grower_id }

spec fn behind(standings: Standings, lot: Lot) -> Int {
  if standings.get((lot.kind, lot.grower_id)) is some(standing) { standing.behind.units } else { 0 }
}

// Each turn has its own lot's facts, and each grower in a group has a turn in its first round.
spec fn are_fair(turns: [Turn], standings: Standings, group_of: Map<Text, Int>) -> Bool {
  every turn in turns {
    turn.round >= 0
      and turn.behind == behind(standings, turn.lot)
      and group_of.get(turn.lot.kind) == turn.group
      and any first in turns { first.round == 0 and is_same_entrant(first.lot, turn.lot) }
  }
}

spec fn is_same_turn(a: Turn, b: Turn) -> Bool {
  is_same_entrant(a.lot, b.lot) and a.round == b.round
}

spec fn are_distinct(turns: [Turn]) -> Bool {
  every i in 0..turns.size {
    every j in 0..i { not is_same_turn(turns[i], turns[j]) }
  }
}

fn turns_of(lots: [Lot], standings: Standings, group_of: Map<Text, Int>) -> List<Turn> {
  claim result.map(turn => turn.lot) == lots
  claim are_fair(result, standings, group_of)
  claim are_distinct(result)

  var turns = List<Turn>(), entered = Map<(Text, Text), Size>()
  for at, lot in lots {
    invariant turns.map(turn => turn.lot) == lots[..at]
    invariant every turn in turns {
      turn.round < (entered.get((turn.lot.kind, turn.lot.grower_id)) else 0)
    }

    invariant every key, _ in entered {
      any turn in turns {
        turn.round == 0 and (turn.lot.kind, turn.lot.grower_id) == key
      }
    }

    standing = standing_of(standings, lot)
    round = entered.get((lot.kind, lot.grower_id)) else 0
    entered[(lot.kind, lot.grower_id)] = round + 1
    turns.push(Turn {
      lot,
      group: group_of.get(lot.kind) else panic("every kind has a group"),
      round,
      behind: standing.behind.units,
      last_led: standing.last_led?.day_number() else Int.min_value(),
    })
  }

  turns
}

// A quarter, so that there's always one early place, and it's worth having once there's a rival.
pub fn early_place_count(grower_count: Int) -> Int { grower_count.ceil_div(4) }

// Returns the new standing of each grower who has lots in a catalog that's in this order.
pub fn settle(standings: Standings, date: Date, ordered: [Lot]) -> Standings {
  claim every key, _ in result {
    any lot in ordered { (lot.kind, lot.grower_id) == key }
  }

  claim every at, lot in ordered {
    if is_first(ordered, at) {
      result.get((lot.kind, lot.grower_id)) is some(now)
        and is_settled(standings.get((lot.kind, lot.grower_id)), now, date, ordered, at)
    }
  }

  Lineup { places, grower_counts } = lineup(ordered)
  var settled = Standings()
  for key, place in places {
    invariant every done, at in places {
      _rest.has(done)
        or (settled.get(done) is some(now)
          and is_moved(standings.get(done), now, date, at, grower_counts.get(done.0) else 0))
    }

    count = grower_counts.get(key.0) else panic("a group has a grower")
    settled[key] = moved(standings.get(key) else Standing {}, date, place, count)
  }

  settled
}

// `now` is the standing that the grower of `lots[at]` should have after this catalog, if that's
// their first lot in its group. It's counted in millionths of a place.
pub spec fn is_settled(was: Standing?, now: Standing, date: Date, lots: [Lot], at: Int) -> Bool {
  0 <= at < lots.size
    and is_moved(
      was,
      now,
      date,
      growers_in(lots[..at], lots[at].kind),
      growers_in(lots, lots[at].kind),
    )
}

spec fn is_moved(was: Standing?, now: Standing, date: Date, place: Int, growers: Int) -> Bool {
  led = was?.last_led
  growers >= 1
    and now.behind.units == (was?.behind.units else 0) + shortfall(place, growers)
    and now.last_led
      == if place != 0 or (led is some(latest) and latest > date) { led } else { some(date) }
}

// A quarter of the places, rounded up, are early. Each grower is due an equal share of them, and is
// charged for the one that they get. `place` counts from 0.
spec fn shortfall(place: Int, growers: Int) -> Int {
  if growers < 1 { return 0 }
  early_places = (growers + 3) / 4
  due = early_places * 1_000_000 / growers
  got = if place < early_places { 1_000_000 } else { 0 }
  due - got
}

// What lots in this order add to one grower's `behind` in one kind, in millionths of a place.
pub spec fn added_by(lots: [Lot], key: (Text, Text)) -> Int {
  at = lots.find_where(lot => (lot.kind, lot.grower_id) == key) else return 0
  shortfall(growers_in(lots[..at], key.0), growers_in(lots, key.0))
}

// The number of growers who have a lot of this kind among `lots`.
spec fn growers_in(lots: [Lot], kind: Str) -> Int {
  claim 0 <= result <= lots.size

  last = lots.last() else return 0
  is_new = last.kind == kind and is_first(lots, lots.size - 1)
  growers_in(lots[..lots.size - 1], kind) + if is_new { 1 } else { 0 }
}

// Each grower's place in each group, counting from 0, and each group's number of growers.
data Lineup { places: Map<(Text, Text), Size>, grower_counts: Map<Text, Size> }

fn lineup(ordered: [Lot]) -> Lineup {
  claim is_lineup(result.places, result.grower_counts, ordered, ordered.size)

  var places = Map<(Text, Text), Size>(), grower_counts = Map<Text, Size>()
  for at, lot in ordered {
    invariant is_lineup(places, grower_counts, ordered, at)

    if places.has((lot.kind, lot.grower_id)) { continue }
    place = grower_counts.get(lot.kind) else 0
    places[(lot.kind, lot.grower_id)] = place
    grower_counts[lot.kind] = place + 1
  }

  Lineup { places, grower_counts }
}

// This covers just the first `done` lots.
spec fn is_lineup(
  places: Map<(Text, Text), Size>,
  counts: Map<Text, Size>,
  lots: [Lot],
  done: Int,
) -> Bool {
  0 <= done <= lots.size
    and every kind: Text { (counts.get(kind) else 0) == growers_in(lots[..done], kind) }
    and every key, _ in places {
      any at in 0..done { (lots[at].kind, lots[at].grower_id) == key }
    }
    and every at in 0..done {
      places.get((lots[at].kind, lots[at].grower_id)) is some(place)
        and (not is_first(lots, at) or place == growers_in(lots[..at], lots[at].kind))
    }
}

fn moved(take standing: Standing, date: Date, place: Size, grower_count: Size) -> Standing {
  claim is_moved(old standing, result, date, place, grower_count)

  standing.behind += owed_at(place, grower_count)
  if place == 0 { standing.last_led = max(date, standing.last_led else date) }
  standing
}

// Returns what lots in this order add to each of their growers' `behind`, by kind and grower's id.
pub fn owed_by(ordered: [Lot]) -> Map<(Text, Text), Places> {
  claim every key: (Text, Text) { (result.get(key)?.units else 0) == added_by(ordered, key) }

  Lineup { places, grower_counts } = lineup(ordered)
  var owed = Map<(Text, Text), Places>()
  for key, place in places {
    owed[key] = owed_at(place, grower_counts.get(key.0) else panic("a group has a grower"))
  }

  owed
}

fn owed_at(place: Size, grower_count: Size) -> Places {
  claim grower_count >= 1 and result.units == shortfall(place, grower_count)

  early_places = early_place_count(grower_count)

  // Rounding takes less than a millionth of a place, and takes it from all of them alike.
  share = Places.from_ratio(early_places, grower_count, :down) else panic("a group has a grower")
  if place < early_places { share - 1 } else { share }
}
