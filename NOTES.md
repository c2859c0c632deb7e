# Notes

There's no open question about the spec. README.md explains the terms, and has the limits.

## Rules that must always hold

The catalog

1. Every lot that was accepted, and not withdrawn as a draft, is in the catalog exactly once, in one
   of its day's sales.
2. No supplement, even a call or a hold, changes a published lot's number or the order of the lots
   that are already published. A number means the same lot all day, even after that lot is
   withdrawn.
3. Nothing in a published catalog changes without a supplement that says so, and each supplement
   stands for a change. Time passing changes nothing, and every earlier edition and supplement reads
   just as it did.
4. No day is published while its start is more than 168 hours away.

The rotation

5. Within a flower group, the grower furthest behind on early places goes first.
6. The standings are just what the published groups add up to, each among the growers who count in
   it. A grower counts while one of their first-edition lots in it isn't withdrawn. So calls, holds
   and late lots move no standing, and if I withdraw all my lots of a kind, at once or one at a
   time, that day leaves everyone just as far behind as if I had never entered them.

The sales

7. Once a lot is reached it stays reached, it's never withdrawn, and no lot is put ahead of it.
8. No call passes over a lot that's more than five minutes away.
9. The board always agrees with the catalog.

Requests and members

10. Only I can change my lots, and only I or the auctioneer can withdraw them or see my drafts.
11. Withdrawing all of my lots on a day withdraws nobody else's, and none on another day. Nobody
    ever sees it half done, even after a crash.
12. A refused request changes no catalog, standing or password.
13. Once I've changed my password, nobody gets in with the old one or an earlier token.
14. Only the auctioneer whom the settings name can dismiss an auctioneer, and never themselves.
15. Every member can be found by the name with which they joined.

## Other rules

### Days and drafts

- The service has no time zone. Times are sent in UTC.
- A lot is accepted when it's saved from an admitted grower. There's no approval of each lot.
- A day with no lots can be published.
- Once its start has passed, an unpublished day can't be published or take lots, until the
  auctioneer moves the start. Its drafts can still be withdrawn, but not edited.
- An unpublished day's drafts aren't carried over. Once its date is over in UTC it can't be
  reopened, so they're in no catalog, and stay until they're withdrawn.

### The layout

- Kinds that the same buyers follow are separated in time, and may share a sale. Balance comes
  first: the sales are never made less even to keep two kinds apart.
- Follows never affect the order within a group.
- Lot numbers run through all of a day's sales.
- A sale's `ends_at` is when one more lot would begin.

### The rotation

- In a flower group with g growers, the first g/4 places (rounded up) are early. Each grower in the
  group is due an equal share of them, however many lots they bring. A grower is behind by all that
  they were due, less all that they got. It's counted for each kind by itself, and a newcomer starts
  level.
- Opening a group counts as any other early place. So regular growers share the early places evenly,
  but one of them may never be the very first.
- In a group, growers take turns: everyone's first lot, then everyone's second, and so on. A
  grower's own lots keep the order in which they were entered.
- Between growers who are equally far behind, whoever opened the group longest ago goes first, and
  then whoever entered that lot first. Shares are rounded down to a millionth of a place, and
  what's lost that way can decide between growers who would otherwise be level.
- Standings move when a catalog is published, in whatever order the days are published.
- When a grower stops counting in a group, whoever withdraws the lot and however late, the group is
  settled afresh among those who still count, and that replaces what it had added. They're taken in
  their published order, so a grower whose first lot is withdrawn keeps its place. Everyone keeps
  their line in the standings, and their `last_led`.

### Late lots

- A late lot takes the day's next number, so numbers stop being in running order. It goes at the end
  of its flower group, even if its grower is furthest behind.
- A late lot of a kind that's new to the day goes at the end of the sale that ends first, among
  those whose `ends_at` is in the future, whoever follows it. A tie goes to the lowest-numbered.
- A late lot gets 409 `too_late` if its place is above a reached lot, if its time would be now or
  past, or if its kind is new to the day and no sale's `ends_at` is in the future.

### Withdrawals

- A published lot can't be edited or put back. Withdraw it and enter it again, under a new number.
- A withdrawn lot keeps its line in the catalog, with no time.
- Withdrawing a reached lot gets 409 `too_late`, whoever asks. So does a grower's withdrawing a lot
  whose estimated time is now or past, though the auctioneer can.
- Withdrawing all of a grower's lots on a published day takes each one, late or not, that's neither
  withdrawn nor reached. A reached lot is left out of the answer, and is no reason to refuse. Their
  supplements are in the order of their numbers, with nothing between them and one `issued_at`. On
  an unpublished day, the answer has the drafts in the order of their entry. With nothing to
  withdraw, nothing changes.
- That request's refusals are tried in this order, even with nothing to withdraw:
  - 403 for anyone but the auctioneer who gives a name that isn't their own
  - 404 for an unknown day or name
  - 409 `too_late` on a published day: for the auctioneer from 24 hours after its start, and for
    anyone else from the start, even if their sale is held

### Calls, holds and the board

- Each call or hold is the next supplement, and touches no other sale. Its lot is the one called, or
  the first that the hold moves. A lot that loses its time isn't among the `new_times`.
- A called lot's time becomes the call's `issued_at`, and those above it have no time, even one that
  was called earlier. The rest of its sale follows it back to back. A withdrawn lot is never
  reached.
- A call gets 409 `too_early` before the day's start, and otherwise `withdrawn` for a withdrawn lot
  and `too_late` for a reached one. `too_far` comes after every other refusal.
- After a hold, a sale's unreached lots run back to back from `until`, whatever is added or
  withdrawn, until its next call or hold. A hold may bring them forward, even into the called lot's
  seconds. The day keeps its `starts_at`, and a reached lot its time.
- `until` has to be in the future, no earlier than the day's start and under 24 hours after it, or
  the hold gets 400 `bad_until`. One that would move no lot's time gets 409 `no_change`, so a sale
  with no lot still to come can't be held.
- The `too_late` that any change to a catalog gets from 24 hours after the start comes before
  `withdrawn`, `bad_until` and the limits on lots, but after the 404 for an unknown lot or sale.
- The board lists each sale's groups that have lots neither reached nor withdrawn, and counts and
  times just those lots.

### Members

- Case doesn't matter in a member's name, whether it's in a request or in `AUCTIONEER_NAME`.
- If `AUCTIONEER_NAME` is unset, or isn't an auctioneer's name, nobody can dismiss an auctioneer in
  that run.
- A dismissed grower can't enter or edit lots. Their lots stay, and they can still withdraw them.
- A dismissed auctioneer keeps their password and tokens, and can be admitted as a grower.
- In changing a password, a wrong old one gets 403 `bad_password`. A new one that joining would
  refuse gets 400 `bad_password`: one that's under 8 characters, over 4,096 bytes, well known or the
  member's name. The new password may be the old one, which just ends the earlier tokens.
- After several wrong old passwords, a member gets one try at changing theirs every 30 seconds.

### Text and saved data

- In a description or a kind's name, white space is Unicode's, and the zero-width U+200B to U+200D,
  U+2060 and U+FEFF too.
- Catalogs, kinds, days and accounts are never deleted.
- What an earlier release saved stays as it is and goes on working, even if it would now be refused:
  a start past its date's end, a day published too far ahead, or text that's blank or has a control
  character. Sending it again is refused, so `PUT /days/:date` refuses such a start even if it's the
  one that's saved. Saved standings may likewise still count a grower who withdrew, which is the one
  exception to rule 6. A later withdrawal from that group moves them by the difference between those
  who counted just before it and just after.
