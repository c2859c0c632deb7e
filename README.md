# The Morning Flower Catalog

An HTTP service, written in Stet, that publishes a flower auction's running order. Growers draft
lots overnight. When the auctioneer publishes, the service groups the lots by kind, balances the
groups across simultaneous sales, tries not to sell kinds that the same buyers follow at the same
time, and rotates the growers through each group's early places. After that, each late lot and each
withdrawal is a supplement with new estimated times, and a grower who withdraws from a group no
longer counts in that day's rotation. While the sales run, the auctioneer keeps the times true by
calling the lot that's on the clock, or holding a sale, and a board shows how far each sale has got.
NOTES.md has the rules.

## Running it

    stet build
    AUCTIONEER_NAME=auctioneer AUCTIONEER_PASSWORD='a long password' tmp/main

It listens on `HOST` and `PORT` (127.0.0.1:8080), and keeps its data in `DATA` (data/). The
auctioneer's account is made at the first start, and a later `AUCTIONEER_PASSWORD` doesn't change
its password. `POST /password` does. In another shell:

    api=127.0.0.1:8080
    day=$(python3 -c 'import datetime as d; print(d.date.today() + d.timedelta(2))')
    token() {
      curl -s $api/$1 --json "{\"name\": \"$2\", \"password\": \"a long password\"}" |
        sed 's/.*"token":"\([^"]*\)".*/Authorization: Bearer \1/'
    }
    auctioneer=$(token login auctioneer)
    ann=$(token join ann)

    curl -X PUT $api/growers/ann -H "$auctioneer"
    curl -X PUT $api/kinds/rose -H "$auctioneer" --json '{"name": "Rose", "seconds_per_lot": 20}'
    curl -X PUT $api/days/$day -H "$auctioneer" --json "{\"starts_at\": \"${day}T06:00:00Z\", \"sales\": 2}"
    curl $api/days/$day/lots -H "$ann" --json '{"kind": "rose", "description": "Red Naomi, 60 cm", "stems": 400}'
    curl -X POST $api/days/$day/publish -H "$auctioneer"
    curl $api/days/$day/lots -H "$ann" --json '{"kind": "rose", "description": "Avalanche, 50 cm", "stems": 200}'
    curl $api/days/$day/supplements/1
    curl $api/days/$day/holds -H "$auctioneer" --json "{\"sale\": 1, \"until\": \"${day}T06:30:00Z\"}"
    curl $api/days/$day/catalog
    curl $api/days/$day/board
    curl $api/days/$day/withdrawals -H "$ann" --json '{"grower": "ann"}'

Take care with these:
- **Between calls the service only has its estimates, so call a sale that runs ahead often.** Until
  then, a grower can withdraw a lot that has been sold, or get a late lot a place that has gone by.
- **A call should come before a hold.** A hold moves every lot that isn't reached, even one that has
  been sold, and its grower could then withdraw it. So first call the lot that was on the clock.
- **Withdrawing all of a grower's lots after the start takes every one that no call has reached,**
  even one that has been sold. So first call the lot that's on each clock. Reached lots stay.
- **A call can't be taken back.** One that would pass over a lot that's more than five minutes away
  is refused, but a smaller slip still reaches every lot down to the mistyped number.
- **Made-up accounts can sway the layout.** Anyone can join, nothing caps the accounts, and
  everyone's follows count alike. A few can outweigh a real buyer, and put that buyer's kinds on
  sale together.
- **An address is just a name, and nobody checks whose it is.** Anyone can join as
  `ann@farm.example`, so ask a grower which name is theirs before you admit it.
- **A new `AUCTIONEER_NAME` adds an auctioneer, and removes none.** The earlier ones keep every
  right, until the auctioneer whom it names in this run dismisses them. Any other attempt to dismiss
  or admit an auctioneer gets 403.

If an auctioneer's password leaks, change it with `POST /password`. If a thief has changed it first:
1. Restart with a new `AUCTIONEER_PASSWORD`, and an `AUCTIONEER_NAME` that no member has. The setting
   gives nothing to a buyer or a grower who already has that name.
2. Log in with those, and send `DELETE /growers/:name` with the stolen account's name. It's a buyer
   from then on, on every token, and no restart makes it an auctioneer again. Until then, don't
   start with its name in the setting, since that lets the thief dismiss the other auctioneers.
3. Look over the growers, the kinds and the days. What the thief did stays, including what they
   published.

## Routes

| Route | Who | What |
|-|-|-|
| `POST /join`, `/login`, `/logout` | anyone | `{name, password}` gives a bearer `token`. Joining makes a buyer |
| `POST /password` | any member | `{old_password, new_password}` gives a new `token`, and ends all of their earlier ones |
| `GET /growers`; `PUT`, `DELETE /growers/:name` | auctioneer | Lists, admits and dismisses growers. The auctioneer whom `AUCTIONEER_NAME` names can dismiss any other auctioneer too |
| `PUT /kinds/:kind` | auctioneer | `{name, seconds_per_lot}`. `:kind` has only a-z, 0-9 and - |
| `GET /kinds`, `/kinds/:kind/standings` | anyone | The kinds, and how far each grower is behind in one |
| `GET`, `PUT /follows` | any member | `{kinds}`, the kinds that they follow |
| `PUT /days/:date` | auctioneer | `{starts_at, sales}`, until the day is published |
| `GET /days`, `/days/:date` | anyone | Latest first. Pass a page's `next` as `?from=` |
| `POST /days/:date/lots` | grower | `{kind, description, stems}`. A draft, or a supplement once published |
| `GET /days/:date/lots` | any member | Their own lots, with ids and numbers. The auctioneer gets all |
| `PUT /days/:date/lots/:id` | its grower | Replaces a draft |
| `DELETE /days/:date/lots/:id` | its grower, auctioneer | Removes a draft, or withdraws a published lot by a supplement |
| `POST /days/:date/withdrawals` | that grower, auctioneer | `{grower}` withdraws all of their drafts or unreached lots, each published one by its own supplement. Gives those `lots`. Once a published day has started, only the auctioneer may |
| `GET /days/:date/preview` | auctioneer | The catalog that publishing now would give |
| `POST /days/:date/publish` | auctioneer | Publishes edition 0, at most 168 hours before the start |
| `POST /days/:date/calls` | auctioneer | `{number}` is on the clock now, so it and the lots above it are `reached`. Gives the supplement |
| `POST /days/:date/holds` | auctioneer | `{sale, until}` runs that sale's unreached lots from `until`. Gives the supplement |
| `GET /days/:date/catalog` | anyone | Each sale's lots in order, with times and `reached`. `?edition=n` is as of supplement n |
| `GET /days/:date/board` | anyone | The `edition`, and each sale's `last_called`, `ends_at` and the `groups` still to come |
| `GET /days/:date/supplements` | anyone | The supplements, or with `?after=n` just the newer ones |
| `GET /days/:date/supplements/:edition` | anyone | The lot, the line that it `follows`, and all the `new_times` |

An error is `{"error": code, "message": …}`. Send an `Idempotency-Key` header with a write to make
retrying it safe. If the reply to `POST /password` is lost, its token may have ended already, so log
in with the new password.

The limits are 200 kinds, 20 sales and 10,000 lots in a day, 500 lots for a grower in a day, and 50
kinds followed. A lot takes 1 to 600 seconds, and has up to 200 characters and a million stems.
A description or a kind's name gets 400 if it's empty, is all white space or has a control character
(U+0000 to U+001F, or U+007F to U+009F, so a tab or a line break too). Other text is kept as sent.
A call, a hold, a withdrawal or a late lot gets 409 `too_late` from 24 hours after the start.
A call gets 409 `too_far` if it would pass over a lot, neither reached nor withdrawn, whose
estimated time is more than five minutes from now. The message names the furthest lot of that sale
that can be called. A sale's next lot is never too far, so a sale that really is further ahead gets
there in several calls.
A day's start has to be in the future, from 10:00 UTC on the day before its date, and before the
midnight in UTC that ends its date. That leaves every time zone its morning. Any other gets 400
`bad_start`.
Publishing a day whose start is more than 168 hours (a week) away gets 409 `too_early`.
Publishing a full day takes from half a second to two, and other writes wait for it. They also wait
for a withdrawal that settles a group afresh, which takes up to a tenth of a second on a full day.
Withdrawing 500 lots at once takes up to a fifth of a second there, about a quarter of publishing's
time.
On such a day a call, a hold or the board takes 10 to 20 ms, however many calls came before it, or
up to 60 ms if all of the lots are in one sale.

## What's checked, and how

**Proved of the saved data, for every route** (`State.rules` and src/promises.stet)
- Publishing gives each of the day's drafts one entry, unchanged, and lists nothing else. It leaves
  no draft behind. No catalog has a lot twice, though for a late lot that rests on a run-time check
  that its id is new.
- A published lot is never removed, and its number is never given to another. It can be withdrawn
  once, and nothing else about it changes. A published day or a saved supplement never changes.
- Each lot is in one of its day's sales, and lots of one kind share a sale. A late lot has a higher
  number than the day's earlier lots, and runs after all of those that are of its kind.
- Each lot, late or not, is published with the `seconds_per_lot` that its kind has then, and keeps
  those seconds.
- In each flower group as first published, every grower's first lot comes before anyone's second,
  and those first lots go from the furthest behind to the least, by the saved standings.
- When a day is published, each grower in each of its groups gains their share of the early places
  and is charged for the one that they got, as NOTES.md says, and no other standing moves.
- When all of a grower's lots in a group are withdrawn, not counting late ones, its early
  places are shared again among the growers who are left, in their published order. That replaces
  what the group had added to the standings. Nobody joins or leaves the standings, and no `last_led`
  changes. Nothing else but publishing moves them.
- Each late lot and each withdrawal from a catalog has a supplement. Each supplement stands for one
  of those, a call of a listed lot, or a hold that moves one. A new one takes the next edition.
- Once a call has reached a lot, it stays reached. It's never withdrawn or called after that, and no
  lot is added above it in its sale. A sold lot has no such protection until a call reaches it.
- Only the auctioneer calls or holds. A call saves its lot and its time, and has the next lot begin
  when that one's seconds are up. A hold keeps the last call, and ends in the future, within the 24
  hours from the start. Neither touches another sale, and no other supplement changes a sale's last
  call or the time from which its unreached lots run.
- Only an admitted grower enters or edits a lot, and only their own. Only its grower or the
  auctioneer withdraws it. Nobody changes what another member follows.
- Once an unpublished day's start has passed, no lot is entered or edited, and it isn't published.
  That lasts until the auctioneer moves its start.
- No lot is called before its day's start, and no catalog changes from 24 hours after it.
- No call passes over a lot that's still to come, and more than five minutes away by the latest
  edition's times.
- No day is published while its start is more than 168 hours away.
- A new or moved start is within its day's date in UTC, or the 14 hours before that.
- A new or changed description or kind's name isn't all white space, and has no control character.

These proofs say what a route may save. That a valid request is accepted, and saves what it asked
for, is only tested. So is that a draft is only removed by a request to withdraw it, or by
publishing, and that only the auctioneer admits growers. The proofs trust the server library to say
who the caller is, and to keep what's saved. Some hold only for data that the routes wrote
(`State.is_sound`), and not for data that was edited some other way.

**Proved of withdrawing all of a grower's lots** (`State.withdraw_all` and `State.remove_drafts`)
- On an unpublished day, all of their drafts for that day go, and no other draft changes.
- On a published day, nobody else's published lot changes, and none on another day. If the request
  withdraws any lot, it withdraws all of theirs that aren't reached.
- Each published lot that it withdraws gets its own supplement. Those take the next editions, with
  nothing between them, and share one `issued_at`. The standings move as for any other withdrawal.

These are proved of those two functions, and not of the whole route. It's only tested that the route
runs the right one, for the day and the grower that were named, and does nothing else. So is that it
withdraws anything at all on a published day, the order of the supplements, the reply, and the
refusals, including that a grower can't send it once a published day has started.

**Proved of what's shown**
- An edition's running order has just the lots added by then, and two lots are in the same order in
  every edition that has both. A sale's called lot and the unwithdrawn ones above it are reached,
  and of those only the called lot has a time. Its lots that are still to come run back to back, and
  take the seconds that are saved with them. A withdrawn lot takes no time.
- A catalog's reply lists each sale's numbers in that order, with those times, and marks the
  withdrawn and the reached ones.
- The drafts that are picked for a member's list of lots include all of their own, and nobody
  else's unless they're the auctioneer.

The rest of what's shown is only tested. That includes the grower, kind, description and stems
beside each number, each sale's `ends_at`, a supplement's reply and the list of standings. So is
finding what those proofs start from: the caller, the day, the edition, each saved lot just once,
and each sale's last call and the time that it runs from.

**Checked on every change,** which is refused if it breaks one of these
- Only the auctioneer changes a kind or a day, and neither is removed. There are at most 200 kinds.
- Most of the proved rules about saved data. Those that rest on the proofs and tests alone are the
  order within a group, which standings move and by how much, that a kind stays in one sale, a
  late lot's number and place, and how far a call may go.

**Only tested**
- The sales' balance, the separation of followed kinds, and that separating never makes the sales
  less even. Both are searches that can miss the best layout.
- That a group runs in one stretch, how ties between growers are broken, the turns after the first
  round, and that regular growers end up sharing the early places evenly.
- That withdrawing all of a grower's lots of a kind leaves everyone as far behind as if they had
  never been entered. Generated days are run both ways.
- That withdrawing all of a grower's lots at once saves just the entries, supplements and
  standings that withdrawing them one at a time would, on generated days. It's one change to the
  store, and tests with races and crashes look for it half done.
- Which sale a late kind goes to, a supplement's list of new times, which lot a hold names, and the
  board. So is refusing a late lot, or a grower's withdrawal, because its estimated time has come,
  and which lot a `too_far` names.
  src/model.tests is a plain auction, which the server's catalogs, boards, times, refusals and
  standings are compared with after each generated step. The steps include calls, holds,
  withdrawing all of a grower's lots and changing a kind's seconds, and every earlier edition and
  supplement is read again at the end.
- That no reply tells other growers and buyers of a member's drafts or follows. The server is run
  with and without them. Refusing a lot on a full day does count everyone's drafts, and a published
  layout reflects the follows.
- That a change of password ends the old one and every earlier token, even in a race or a crash,
  and that a refused one changes nothing. The library does this.
- That only the auctioneer whom the settings name dismisses an auctioneer, never themselves, and that
  no restart undoes it. Every member tries it on every member, under each setting.
- That a name which joining accepts works in every route that takes one.
- The limits, and behavior under races, crashes and disk faults. test/run.stet runs a full day
  through the built server, and slow/call_every_lot.sh does so with a call for each lot.
