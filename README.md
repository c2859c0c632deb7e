# The Morning Flower Catalog

This is an HTTP service, written in Stet, that publishes a flower auction's running order. It tells
buyers when each lot will be sold, and shares the desirable early places fairly among the growers.

Growers enter their lots overnight, as *drafts*. When the auctioneer *publishes* the day, the
service puts the lots of each kind of flower in a *group*, and spreads the groups evenly over
several *sales* that run at the same time. It tries not to sell kinds that the same buyers follow at
once. In each group, the grower who is furthest behind on early places goes first. The *standings*
record how far behind each grower is.

A published catalog is edition 0. Each later change, such as a late lot or a withdrawal, is a
*supplement*, which makes the next edition and gives new estimated times. While the sales run, the
auctioneer keeps those times true in two ways. A *call* says which lot is being sold now, or "on the
clock". That lot and the ones above it in its sale are then *reached*, and can't be withdrawn. A
*hold* makes the rest of a sale wait until a given time. The *board* shows how far each sale has
got.

SPEC.md is the brief, and NOTES.md has the detailed rules.

## Running it

    stet build
    AUCTIONEER_NAME=auctioneer AUCTIONEER_PASSWORD='a long password' tmp/main

The service listens on `HOST` and `PORT` (127.0.0.1:8080), and keeps its data in `DATA` (data/). It
makes the auctioneer's account at its first start. A later `AUCTIONEER_PASSWORD` doesn't change that
account's password, but `POST /password` does.

## Publishing a catalog

Run this example in another shell. It needs curl and Python 3. First the auctioneer logs in, and two
members join. Each gets a token to send with their requests.

    api=127.0.0.1:8080
    token() {
      curl -s $api/$1 --json "{\"name\": \"$2\", \"password\": \"a long password\"}" |
        sed 's/.*"token":"\([^"]*\)".*/Authorization: Bearer \1/'
    }
    auctioneer=$(token login auctioneer)
    ann=$(token join ann)
    bo=$(token join bo)

The auctioneer admits both as growers, says that a lot of roses takes 20 seconds to sell, and sets
up the day after tomorrow with one sale from 06:00 UTC.

    day=$(python3 -c 'import datetime as d; print(d.date.today() + d.timedelta(2))')
    curl -X PUT $api/growers/ann -H "$auctioneer"
    curl -X PUT $api/growers/bo -H "$auctioneer"
    curl -X PUT $api/kinds/rose -H "$auctioneer" --json '{"name": "Rose", "seconds_per_lot": 20}'
    curl -X PUT $api/days/$day -H "$auctioneer" --json "{\"starts_at\": \"${day}T06:00:00Z\", \"sales\": 1}"

Ann drafts two lots and Bo drafts one, and then the auctioneer publishes the day.

    curl $api/days/$day/lots -H "$ann" --json '{"kind": "rose", "description": "Red Naomi", "stems": 400}'
    curl $api/days/$day/lots -H "$ann" --json '{"kind": "rose", "description": "Avalanche", "stems": 200}'
    curl $api/days/$day/lots -H "$bo" --json '{"kind": "rose", "description": "Peach Juliet", "stems": 300}'
    curl -X POST $api/days/$day/publish -H "$auctioneer"

Anyone can now read the catalog. It's JSON, so `show` prints a line for each lot.

    show() {
      echo
      curl -s $api/days/$day/catalog | python3 -c 'import json, sys
    for lot in json.load(sys.stdin)["sales"][0]["lots"]:
        print(lot["number"], lot["estimated_at"][11:19], lot["grower"], lot["description"])'
    }
    show

The growers take turns, so Bo's lot comes before Ann's second:

```
1 06:00:00 ann Red Naomi
2 06:00:20 bo Peach Juliet
3 06:00:40 ann Avalanche
```

Now Bo brings a late lot, and the auctioneer holds the sale for half an hour.

    curl $api/days/$day/lots -H "$bo" --json '{"kind": "rose", "description": "Aqua", "stems": 100}'
    curl $api/days/$day/holds -H "$auctioneer" --json "{\"sale\": 1, \"until\": \"${day}T06:30:00Z\"}"
    show

The times move, but the published lots keep their numbers and their order:

```
1 06:30:00 ann Red Naomi
2 06:30:20 bo Peach Juliet
3 06:30:40 ann Avalanche
4 06:31:00 bo Aqua
```

## Warnings

- **Between calls the service only has its estimates, so call a sale that runs ahead often.** Until
  then, a grower can withdraw a lot that has been sold, or get a late lot a place that has gone by.
- **A call should come before a hold.** A hold moves every lot that isn't reached, even one that has
  been sold, and its grower could then withdraw it. So first call the lot that was on the clock.
- **Withdrawing all of a grower's lots after the start takes every one that no call has reached,**
  even one that has been sold. So first call the lot that's on each clock. Reached lots stay.
- **A call can't be taken back.** One that would pass over a lot that's more than five minutes away
  is refused, but a smaller slip still reaches every lot down to the mistyped number.
- **Made-up accounts can sway the layout.** Anyone can join, nothing caps the accounts, and
  everyone's follows count alike. A few can outweigh a real buyer, and put that buyer's kinds on
  sale together.
- **An address is just a name, and nobody checks whose it is.** Anyone can join as
  `ann@farm.example`, so ask a grower which name is theirs before you admit it.
- **A new `AUCTIONEER_NAME` adds an auctioneer, and removes none.** The earlier ones keep every
  right, until the auctioneer whom it names in this run dismisses them. Any other attempt to dismiss
  or admit an auctioneer gets 403.

## Recovering from a theft

If an auctioneer's password leaks, change it with `POST /password`. If a thief has changed it first:
1. Restart with a new `AUCTIONEER_PASSWORD`, and an `AUCTIONEER_NAME` that no member has. The
   setting gives nothing to a buyer or a grower who already has that name.
2. Log in with those, and send `DELETE /growers/:name` with the stolen account's name. It's a buyer
   from then on, on every token, and no restart makes it an auctioneer again. Until then, don't
   start with its name in the setting, since that lets the thief dismiss the other auctioneers.
3. Look over the growers, the kinds and the days. What the thief did stays, including what they
   published.

## Routes

| Route | Who | What |
|-|-|-|
| `POST /join`, `/login`, `/logout` | anyone | `{name, password}` gives a bearer `token`. Joining makes a buyer |
| `POST /password` | any member | `{old_password, new_password}` gives a new `token`, and ends all of their earlier ones |
| `GET /growers`; `PUT`, `DELETE /growers/:name` | auctioneer | Lists, admits and dismisses growers. The auctioneer whom `AUCTIONEER_NAME` names can dismiss any other auctioneer too |
| `PUT /kinds/:kind` | auctioneer | `{name, seconds_per_lot}`. `:kind` has only a-z, 0-9 and - |
| `GET /kinds`, `/kinds/:kind/standings` | anyone | The kinds, and how far each grower is behind in one |
| `GET`, `PUT /follows` | any member | `{kinds}`, the kinds that they follow |
| `PUT /days/:date` | auctioneer | `{starts_at, sales}`, until the day is published |
| `GET /days`, `/days/:date` | anyone | Latest first. Pass a page's `next` as `?from=` |
| `POST /days/:date/lots` | grower | `{kind, description, stems}`. A draft, or a supplement once published |
| `GET /days/:date/lots` | any member | Their own lots, with ids and numbers. The auctioneer gets all |
| `PUT /days/:date/lots/:id` | its grower | Replaces a draft |
| `DELETE /days/:date/lots/:id` | its grower, auctioneer | Removes a draft, or withdraws a published lot by a supplement |
| `POST /days/:date/withdrawals` | that grower, auctioneer | `{grower}` withdraws all of their drafts or unreached lots, each published one by its own supplement. Gives those `lots`. Once a published day has started, only the auctioneer may |
| `GET /days/:date/preview` | auctioneer | The catalog that publishing now would give |
| `POST /days/:date/publish` | auctioneer | Publishes edition 0, at most 168 hours before the start |
| `POST /days/:date/calls` | auctioneer | `{number}` is on the clock now, so it and the lots above it are `reached`. Gives the supplement |
| `POST /days/:date/holds` | auctioneer | `{sale, until}` runs that sale's unreached lots from `until`. Gives the supplement |
| `GET /days/:date/catalog` | anyone | Each sale's lots in order, with times and `reached`. `?edition=n` is as of supplement n |
| `GET /days/:date/board` | anyone | The `edition`, and each sale's `last_called`, `ends_at` and the `groups` still to come |
| `GET /days/:date/supplements` | anyone | The supplements, or with `?after=n` just the newer ones |
| `GET /days/:date/supplements/:edition` | anyone | The lot, the line that it `follows`, and all the `new_times` |

An error is `{"error": code, "message": …}`. Send an `Idempotency-Key` header with a write to make
retrying it safe. If the reply to `POST /password` is lost, its token may have ended already, so log
in with the new password.

## Limits

**Sizes**
- There can be 200 kinds, and a member can follow 50.
- A day has up to 20 sales and 10,000 lots, of which one grower can have 500. Lots that are
  withdrawn from a catalog still count.
- A kind's name has up to 80 characters, and its lots take 1 to 600 seconds each. A lot keeps the
  seconds that its kind had when that lot was published.
- A lot has up to a million stems, and a description of up to 200 characters.
- A description or a kind's name gets 400 if it's empty, is all white space or has a control
  character (U+0000 to U+001F, or U+007F to U+009F, so a tab or a line break too). Other text is
  kept as it was sent.

**Times**
- A day's start has to be in the future, from 10:00 UTC on the day before its date, and before the
  midnight in UTC that ends its date. That leaves every time zone its morning. Any other start gets
  400 `bad_start`.
- Publishing a day whose start is more than 168 hours (a week) away gets 409 `too_early`.
- A call gets 409 `too_far` if it would pass over a lot, neither reached nor withdrawn, whose
  estimated time is more than five minutes from now. The message names the furthest lot of that sale
  that can be called. A sale's next lot is never too far, so a sale that really is further ahead
  gets there in several calls.
- A call, a hold, a withdrawal or a late lot gets 409 `too_late` from 24 hours after the start.

**Speed on a day of 10,000 lots.** Other writes wait while one is being made.
- Publishing takes from half a second to two.
- Withdrawing one lot takes up to a tenth of a second, and withdrawing 500 at once up to a fifth.
- A call, a hold or the board takes 10 to 60 ms, however many calls came before it.

## What's proved, and what's only tested

`stet prove` checks the proofs, and `stet test --scripts` runs the tests.

**It's proved that no route can save a change that breaks these rules.** They're the main ones in
src/state/rules.stet and src/state/promises.stet.
- Publishing lists each of the day's drafts once, unchanged, and nothing else. That a late lot isn't
  listed twice is checked as it's added.
- A published lot keeps its number and its place, even once it's withdrawn. The lots of one kind
  share one of the day's sales, and a late lot runs after the others of its kind.
- Each late lot and each withdrawal from a catalog has a supplement, and no supplement ever changes.
- In a group as first published, every grower's first lot comes before anyone's second, starting
  with the grower who is furthest behind. Publishing and withdrawing move the standings by just the
  amounts that NOTES.md gives, and nothing else moves them.
- A reached lot stays reached, is never withdrawn, and has no lot added above it. No call passes
  over a lot that's more than five minutes away.
- Only an admitted grower enters or edits a lot, and only their own. Only its grower or the
  auctioneer withdraws it. Only the auctioneer calls or holds.
- No day is published more than 168 hours before its start, and no catalog changes from 24 hours
  after it.

These proofs trust the server library to say who the caller is, and to keep what's saved. Some hold
only for data that the routes wrote.

**Three things are proved of single functions.** That the routes use them rightly is only tested.
- Two lots are in the same order in every edition that has both, and a catalog shows its lots in
  that order, with those that are still to come timed back to back.
- Withdrawing all of a grower's lots touches nobody else's, and none on another day.
- A member's list of lots has nobody else's drafts, unless they're the auctioneer.

**These are only tested:**
- A valid request is accepted and saves what it asked for, and any other gets the right refusal.
- The sales are balanced, and followed kinds are kept apart. Both searches can miss the best layout.
- Ties and later turns in a group, and the sale that a late kind goes to, follow NOTES.md.
- The rest of each reply is right, including the board and a supplement's new times. The tests
  compare the server with a plain model on generated days.
- Passwords, tokens, admitting and dismissing work as described, and no other reply gives away a
  member's drafts or follows. Only the auctioneer changes a kind or a day, which is also checked on
  every change.
- The limits on size hold, and races, crashes and disk faults lose nothing that was accepted.
  test/run.stet runs a full day through the built server, and slow/call_every_lot.sh calls every lot
  of one.
