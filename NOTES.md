# Notes

## Open questions about the spec

- A day that an earlier release set up with a start past its date's end "keeps its start and works
  as before", but such a start is also to be refused. `PUT /days/:date` refuses it even if it's the
  one that's saved, so that day's number of sales can only change along with its start. Should
  sending the same start again be allowed?

## Rules that must always hold

1. Every lot that was accepted, and not withdrawn as a draft, is in the catalog exactly once.
2. A published lot number means the same lot all day, even after that lot is withdrawn.
3. Within a flower group, the grower furthest behind on early places goes first.
4. A supplement never changes the order of the lots that are already published.
5. Nothing in a published catalog changes without a supplement that says so, and each supplement
   stands for a change.
6. Only I can change my lots, and only I or the auctioneer can withdraw them or see my drafts.
7. The standings are just what the published groups add up to, each among the growers who count in
   it. A grower counts while one of their first-edition lots in it isn't withdrawn.
8. Every published lot is in one of its day's sales.
9. If I withdraw all my lots of a kind, that day leaves everyone just as far behind as if I had
   never entered them.
10. No day is published while its start is more than 168 hours away.
11. A refused request changes no catalog, standing or password.
12. Once I've changed my password, nobody gets in with the old one or an earlier token.
13. Once a lot is reached it stays reached, it's never withdrawn, and no lot is put ahead of it.
14. Calls and holds never change a lot's number, the running order or a standing.
15. Every earlier edition and supplement reads just as it did, whatever happens later. Time passing
    changes no catalog or board by itself.
16. The board always agrees with the catalog.
17. Withdrawing all of my lots on a day withdraws nobody else's, and nobody's on another day.
18. It leaves the standings just as if those lots had been withdrawn one at a time.
19. Nobody ever sees it half done, even after a crash.
20. No call passes over a lot that's more than five minutes away.
21. Only the auctioneer whom the settings name can dismiss an auctioneer, and never themselves.
22. Every member can be found by the name with which they joined.

## Other rules

- The service accepts a lot when it saves one from a grower whom the auctioneer has admitted.
  There's no approval of each lot, but the auctioneer can withdraw any.
- Kinds that the same buyers follow are separated in time, and may share a sale. Balance comes
  first: the sales are never made less even to keep two kinds apart.
- In a flower group with g growers, the first g/4 places (rounded up) are early. Each grower in the
  group is due an equal share of them, however many lots they bring. A grower is behind by all that
  they were due, less all that they got. It's counted for each kind by itself, and a newcomer starts
  level.
- Opening a group counts as any other early place. So regular growers share the early places evenly,
  but one of them may never be the very first.
- In a group, growers take turns: everyone's first lot, then everyone's second, and so on. A
  grower's own lots keep the order in which they were entered.
- Between growers who are equally far behind, whoever opened the group longest ago goes first, and
  then whoever entered that lot first. Shares are rounded down to a millionth of a place, and
  what's lost that way can decide between growers who would otherwise be level.
- Standings move when a catalog is published, in whatever order the days are published.
- When a grower stops counting in a group, whoever withdraws the lot, the group is settled afresh
  among those who still count, and that replaces what it had added. They're taken in their published
  order, so a grower whose first lot is withdrawn keeps its place. Late lots never count.
- Settling afresh removes no line from the standings, and changes no `last_led` and no catalog.
- Saved standings may still count a grower who withdrew under an earlier release. They aren't
  corrected, which is the one exception to rules 7 and 9. A later withdrawal from that group moves
  them by the difference between those who counted just before it and just after.
- Lot numbers run through all of a day's sales. A late lot takes the next one, so numbers stop
  being in running order.
- A late lot goes at the end of its flower group, even if its grower is furthest behind.
- A late lot of a kind that's new to the day goes at the end of the sale that ends first, among those
  whose `ends_at` is in the future, whoever follows it. A tie goes to the lowest-numbered.
  Supplements never move a group to another sale.
- A published lot can't be edited or put back. Withdraw it and enter it again, under a new number.
- A withdrawn lot keeps its line in the catalog, with no time, and still counts toward the limits.
- A lot keeps the `seconds_per_lot` that its kind had when the lot was published.
- The service has no time zone. Times are sent in UTC.
- A day that an earlier release set up keeps its start, even one that would now be refused.
- A day that's too far off to publish can still be set up, take drafts and be previewed. One that an
  earlier release published stays published, and takes supplements.
- A call says that a lot is on the clock now. It and the unwithdrawn lots above it in its sale are
  reached. Its time becomes the call's `issued_at`, and those above it have no time, even one that
  was called earlier. The rest of its sale follows it back to back.
- A call gets 409 `too_early` before the day's start, and otherwise `withdrawn` for a withdrawn lot
  and `too_late` for a reached one. `too_far` comes after every other refusal.
- After a hold, a sale's unreached lots run back to back from `until`, whatever is added or
  withdrawn, until its next call or hold. A hold may bring them forward, even into the called lot's
  seconds. It changes no reached lot, and not the day's `starts_at`.
- `until` has to be in the future, no earlier than the day's start and under 24 hours after it, or
  the hold gets 400 `bad_until`. One that would move no lot's time gets 409 `no_change`, so a sale
  with no lot still to come can't be held.
- Each call or hold is the next supplement, and touches no other sale. Its lot is the one called, or
  the first that the hold moves. A lot that loses its time isn't among the `new_times`.
- A sale's `ends_at` is when one more lot would begin.
- Withdrawals and late lots go on after a published day's start, and move the standings just as they
  do before it. These get 409 `too_late`:
  - withdrawing a reached lot, whoever asks
  - a grower's withdrawing a lot whose estimated time is now or past, though the auctioneer can
  - a late lot whose place is above a reached lot, or whose time would be now or past
  - a late lot of a kind that's new to the day, when no sale's `ends_at` is in the future
  - any call, hold, withdrawal or late lot from 24 hours after the start. That comes before
    `withdrawn`, `bad_until` and the limits on lots, but after the 404 for an unknown lot or sale.
- Withdrawing all of a grower's lots on a published day takes each one, late or not, that's neither
  withdrawn nor reached. A reached lot is left out of the answer, and is no reason to refuse. Each
  that goes gets its own supplement, in the order of their numbers, with nothing between them and
  one `issued_at`. On an unpublished day it removes their drafts, even after the start, and answers
  with them in the order of their entry. With nothing to withdraw, nothing changes.
- That request's refusals are tried in this order, even with nothing to withdraw:
  - 403 for anyone but the auctioneer who gives a name that isn't their own. Case doesn't matter in
    a name, as in logging in
  - 404 for an unknown day or name
  - 409 `too_late` on a published day: for the auctioneer from 24 hours after its start, and for
    anyone else from the start, even if their sale is held
- The board lists each sale's groups that have lots neither reached nor withdrawn, and counts and
  times just those lots.
- Once its start has passed, an unpublished day can't be published or take lots, until the
  auctioneer moves the start. Its drafts can still be withdrawn, but not edited.
- An unpublished day's drafts aren't carried over. Once its date is over in UTC it can't be
  reopened, so they're in no catalog, and stay until they're withdrawn.
- A published day's start can't be moved. A day with no lots can be published.
- A dismissed grower can't enter or edit lots. Their lots stay, and they can still withdraw them.
- `AUCTIONEER_NAME` names a member whatever its case, as logging in does. If it's unset, or isn't an
  auctioneer's name, nobody can dismiss an auctioneer in that run.
- A dismissed auctioneer is a buyer like any other, so they keep their password and tokens, and can
  be admitted as a grower.
- Anyone can join, and every member's follows count alike. They affect the layout, but never the
  order within a group.
- Changing a password keeps the member's role, lots, follows and standings. A wrong old password
  gets 403 `bad_password`. A new one that joining would refuse gets 400 `bad_password`: one that's
  under 8 characters, over 4,096 bytes, well known or the member's name. The new password may be the
  old one, which just ends the earlier tokens.
- After several wrong old passwords, a member gets one try at changing theirs every 30 seconds.
- In a description or a kind's name, white space is Unicode's, and the zero-width U+200B to U+200D,
  U+2060 and U+FEFF too.
- Text that an earlier release saved is shown and published as it is, even if it would now be
  refused. Editing that draft or kind takes text that's accepted.
- Catalogs, kinds, days and accounts are never deleted.
