# Notes

## Open questions about the spec

1. **What does it mean to "separate" kinds that the same buyers follow?** A buyer can't bid in two
   sales at once, so it's read as separating them *in time*. They may share a sale. Balance comes
   first: the sales are never made less even to keep two kinds apart.
2. **What is an early place, and who is behind?** In a flower group with g growers, the first g/4
   places (rounded up) are early. Each grower in the group is due an equal share of them, however
   many lots they bring. A grower is behind by all that they were due, less all that they got, in
   the catalogs published so far. It's counted for each kind by itself, and a newcomer starts level.
3. **Who accepts a lot?** The service does, when it saves a lot from a grower whom the auctioneer
   has admitted. There's no approval of each lot, but the auctioneer can withdraw any.
4. **Does a late lot go first if its grower is furthest behind?** No. It goes at the end of its
   flower group, so that being late never takes a place that's been published.
5. **How late is too late?** Additions and withdrawals stop when the sales begin. The service isn't
   told how the sales are going, so it couldn't tell which lots are already sold.
8. **Is opening a group worth more than another early place?** They count alike now. Regular growers
   share the early places evenly, but one of them may never be the very first.
9. **Should strangers' follows count?** Anyone can join, so a few made-up accounts can outweigh a
   real buyer and put that buyer's kinds on sale together. Nothing caps the accounts, which are kept
   in memory. The auctioneer could admit buyers, as they do growers.
11. **What becomes of the drafts of a day that's never published?** Once its date is over in every
    time zone it can't be reopened, so they're in no catalog, and stay until they're withdrawn.
    They could be carried over to the next day.

## Rules that must always hold

1. Every lot that was accepted, and not withdrawn as a draft, is in the catalog exactly once.
2. A published lot number means the same lot all day, even after that lot is withdrawn.
3. Within a flower group, the grower furthest behind on early places goes first.
4. A supplement never changes the order of the lots that are already published.
5. Nothing in a published catalog changes without a supplement that says so, and each supplement
   stands for a change.
6. Only I can change my lots, and only I or the auctioneer can withdraw them or see my drafts.
7. The standings are just what the published groups add up to, each among the growers who count in
   it. A grower counts while one of their first-edition lots in it isn't withdrawn.
8. Every published lot is in one of its day's sales.
9. If I withdraw all my lots of a kind, that day leaves everyone just as far behind as if I had
   never entered them.
10. No day is published while its start is more than 168 hours away.
11. A refused request changes no catalog, standing or password.
12. Once I've changed my password, nobody gets in with the old one or an earlier token.

## Other rules

- In a group, growers take turns: everyone's first lot, then everyone's second, and so on. A
  grower's own lots keep the order in which they were entered.
- Between growers who are equally far behind, whoever opened the group longest ago goes first, and
  then whoever entered that lot first. Shares are rounded down to a millionth of a place, and
  what's lost that way can decide between growers who would otherwise be level.
- Standings move when a catalog is published, in whatever order the days are published.
- When a grower stops counting in a group, whoever withdraws the lot, the group is settled afresh
  among those who still count, and that replaces what it had added. They're taken in their published
  order, so a grower whose first lot is withdrawn keeps its place. Late lots never count.
- Settling afresh removes no line from the standings, and changes no `last_led` and no catalog.
- Saved standings may still count a grower who withdrew under an earlier release. They aren't
  corrected, which is the one exception to rules 7 and 9. A later withdrawal from that group moves
  them by the difference between those who counted just before it and just after.
- Lot numbers run through all of a day's sales. A late lot takes the next one, so numbers stop
  being in running order.
- A late lot of a kind that's new to the day goes at the end of the sale that ends first, whoever
  follows it. Supplements never move a group to another sale.
- A published lot can't be edited or put back. Withdraw it and enter it again, under a new number.
- A withdrawn lot keeps its line in the catalog, with no time, and still counts toward the limits.
- A lot keeps the `seconds_per_lot` that its kind had when the lot was published.
- The service has no time zone. A day's start has to be in the future, and on its date somewhere
  from UTC+14 to UTC-12. Times are sent in UTC.
- A day that's too far off to publish can still be set up, take drafts and be previewed. One that an
  earlier release published stays published, and takes supplements.
- Once its start has passed, a day can't be published or take lots, until the auctioneer moves the
  start. Its drafts can still be withdrawn, but not edited.
- A published day's start can't be moved. A day with no lots can be published.
- A dismissed grower can't enter or edit lots. Their lots stay, and they can still withdraw them.
- Every member's follows count alike. They affect the layout, but never the order within a group.
- Changing a password keeps the member's role, lots, follows and standings. A wrong old password
  gets 403 `bad_password`. A new one that joining would refuse gets 400 `bad_password`: one that's
  under 8 characters, over 4,096 bytes, well known or the member's name. The new password may be the
  old one, which just ends the earlier tokens.
- Catalogs, kinds, days and accounts are never deleted.
