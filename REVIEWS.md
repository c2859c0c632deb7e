# Reviews

## 2027-01-09, of commit 7399810

### Bugs

1. **A member whose name has an @ in it can join, but can never be admitted as a grower.**
   - Input: `POST /join` with `{"name": "ann@farm.example", "password": "a long password"}`, which
     gets 200 and a token. Then the auctioneer sends `PUT /growers/ann@farm.example`.
   - Right answer: 204, and she can then enter lots. README.md says that anyone can join and that
     this route admits growers, and neither it nor NOTES.md rules out such a name. An email address
     is a name that many people would choose.
   - What it did: 404 `not_found`, as if she didn't exist, with the @ escaped or not. She can log in
     and follow kinds, and joining again gets 409 `taken`. But each lot that she enters gets 403
     `not_a_grower`, and nothing tells her or the auctioneer that she needs another name.
   - `POST /days/:date/withdrawals` doesn't know her either. With `{"grower": "ann@farm.example"}`
     she gets 403, "Only the auctioneer withdraws someone else's lots", for her own name, and the
     auctioneer gets 404. TICKET.md keeps those for another's name and an unknown one, so both should
     get 200 and an empty list.
   - `Flowers@Home` and `Roses @ Aalsmeer` fail in the same way. `@ann` works.

### For the owner to decide

README.md or NOTES.md allows each of these. Each was seen, and could hurt someone.

1. **A sold lot that wasn't called can be withdrawn, and its grower gets the early place back.** Ann
   leads bo in roses, and both lots' times pass with no call. Her withdrawal gets 409, but once the
   auctioneer holds that sale it gets 204. `behind` goes from -0.5 and 0.5 to 0 for both. The
   auctioneer's `POST /days/:date/withdrawals` does the same with no hold, even after the sale's
   `ends_at`. Neither can be undone. Should they pass over lots whose time has gone by?
2. **If a lost truck turns up, its lots may not all be entered again.** Withdrawn lots count toward
   a grower's 500. After ann's 300 published lots were withdrawn, 200 could be entered again, and
   the other 100 got 409. One request can now use up the whole allowance.
3. **A start on the wrong date can be published, and then can't be corrected.** The day 2027-01-11
   took the start 2027-01-12T06:00:00Z. After publishing, moving it gets 409 `published`. No call or
   hold can bring the sales forward to the real morning.
4. **A regular grower may never open their group.** On the first day a and b bring roses. On each of
   the next 300, a to f do, entering in that order. Then c is second 100 times, and never first.
   (This one was run as a test of `rotation.order` and `rotation.settle`.)
5. **A few made-up accounts undo a real buyer's follows.** Kinds a to d have one 60-second lot each,
   in two sales. A buyer follows a and b, which are kept apart. After two new accounts follow a and
   c, and two more a and d, the preview has a and b on sale together.
6. **The sales can be less even than they might be.** Groups of 1, 2, 2, 3, 4, 4, 5 and 6 minutes
   gave three sales of 10, 9 and 8 minutes, where 9 each is possible. That was the worst of 400
   small days.

### What else was tried, with nothing found

- 100 generated runs of four days each, through the built server in real time, against a separate
  model written from NOTES.md. They had 14,000 late lots, withdrawals of one lot or all, calls and
  holds, refusals included, before and after the start, and 148 kills. The catalog, board and
  standings were compared after each, and every edition and supplement after a last restart.
- Full days of 10,000 lots, with the longest descriptions, 1, 2 or 20 sales, 1 or 200 kinds, 20 to
  501 growers and dense follows. Publishing took 0.2 to 0.9 s. Withdrawing 500 lots took at most
  0.17 s, and always less than publishing. Repeating its `Idempotency-Key` gave the same reply.
- 4,000 lots racing the publishing, six withdrawals of one grower's lots at once, and kills during
  such a withdrawal, which left all of the lots withdrawn or none.
- Strangers and growers on the auctioneer's routes, a second auctioneer, a second server on the same
  data, a journal cut short (it refuses to start), and data written by the build of 4264f53.
- Other odd names, control characters, far dates, offsets, fractions of a second, the edges of
  `until`, huge numbers and ids, and paging through 130 days.

Not tried: the 24-hour and 168-hour limits at their edges, but for `until`, and a clock set back.

## 2027-01-09, a second review, of commit 63f84e4

### Bugs

No new one was found. The bug above, with an @ in a name, is still there.

### For the owner to decide

README.md or NOTES.md allows each of these. Each was seen, and could hurt someone.

1. **One mistyped call can end a sale's catalog.** In a sale of 44 lots, the auctioneer calls 3 and
   then 44, meaning 4. Lots 4 to 43 lose their times, and the board shows nothing still to come.
   Calling 4, withdrawing lot 21 and holding the sale each get 409, so nothing can put it right.
2. **Whoever steals an auctioneer's password, and changes it first, stays an auctioneer for good.**
   After a restart with a new `AUCTIONEER_NAME`, the new auctioneer's `DELETE /growers/auctioneer`
   got 403 `outranked`, and the thief's token still published a day. No route resets a password.
3. **Publishing the wrong date turns off that day's rotation.** A day with no drafts was published,
   with 201. Then ann (`behind` -0.5) entered three roses, and cy (0.5) one. All four were late
   lots, so they ran ann, ann, ann, cy, and no standing moved. Should an empty day be refused?
4. **A grower can pay for an early place that they didn't get.**
   - Roses are published as ann, bo, cy, dee, ann. Ann withdraws just lot 1, as she has to if its
     description is wrong. She now sells last, but stays at -0.75. Bo opens the group, keeps 0.25,
     and opens it the next day too, when ann is last again.
   - Irises are published as ann, bo, and ann withdraws her only one. Both are then at 0, but she
     keeps the `last_led`. So bo opens that day, and wins the tie the next day too.
5. **A sale can be published that runs past the 24 hours in which it can be changed.** 500 lots of
   one kind, at 200 seconds, make a sale of nearly 28 hours, beside three empty ones. Publishing
   gives no warning, though no lot can be called, held or withdrawn in the last hours.
6. **A dismissed grower's drafts are still published.** Dee was dismissed before the publishing, and
   her lot opened its group. The auctioneer has to withdraw her lots as well.
7. **A buyer's kinds can clash in a small day that has a layout with no clash.** Kinds a and b take
   3 minutes, and c and d take 1, in two sales. One buyer follows c and d, and another a and d. The
   preview has a, c beside b, d, so c and d are on sale together. With a, d beside c, b nothing
   clashes, and the sales are as even. Such a layout was missed in 18 of 900 days of 4 to 6 kinds.

### What else was tried, with nothing found

- The start, and the 24-hour and 168-hour limits, to the millisecond. A clock set back by 40 seconds,
  and by hours across a restart. (These were run as scenario tests, and the rest on the built server.)
- 10,000 growers, each following 50 kinds, and six full days in one store, with up to 10,000 growers
  in a group. Publishing took at most 1.1 s, one withdrawal 0.06 s, and withdrawing 500 lots 0.14 s.
- A seventh day, with 300 late lots beside 100 readers, and then a call for each of its 9,300 lots,
  in 20 sales at once. Every catalog, board and list of supplements read the same after a kill.
- Writes to the disk failing and recovering six times in 3,000 late lots. Each got 201 and was kept,
  or 507 and wasn't. With 128 or 256 MB of memory, a crowd of readers got some 503s and 507s, and the
  server stayed up.
- The data reached through a link. The store's files damaged, cut short or missing, and its journal
  damaged or missing: it refused to start, or gave the same answers as before.
- 55 odd names through joining, admitting, entering, withdrawing all and changing a password.
  Malformed bodies, queries and times. An `Idempotency-Key` used again by another member, for another
  day, with a wrong password and after a kill.
- A stolen token guessing at `POST /password`, which didn't stop its owner from changing it. A
  missing or short `AUCTIONEER_PASSWORD`, and an `AUCTIONEER_NAME` that's a grower's.

Not tried: backups, and running behind a proxy.
