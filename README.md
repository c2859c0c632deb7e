# The Morning Flower Catalog

An HTTP service, written in Stet, that publishes a flower auction's running order. Growers draft
lots overnight. When the auctioneer publishes, the service groups the lots by kind, balances the
groups across simultaneous sales, tries not to sell kinds that the same buyers follow at the same
time, and rotates the growers through each group's early places. After that, each late lot and each
withdrawal is a supplement with new estimated times. NOTES.md has the rules, and the choices made
where SPEC.md is silent.

## Running it

    stet build
    AUCTIONEER_NAME=auctioneer AUCTIONEER_PASSWORD='a long password' tmp/main

It listens on `HOST` and `PORT` (127.0.0.1:8080), and keeps its data in `DATA` (data/). The
auctioneer's account is made at the first start. In another shell:

    api=127.0.0.1:8080
    day=$(python3 -c 'import datetime as d; print(d.date.today() + d.timedelta(2))')
    token() {
      curl -s $api/$1 --json "{\"name\": \"$2\", \"password\": \"a long password\"}" |
        sed 's/.*"token":"\([^"]*\)".*/Authorization: Bearer \1/'
    }
    auctioneer=$(token login auctioneer)
    ann=$(token join ann)

    curl -X PUT $api/growers/ann -H "$auctioneer"
    curl -X PUT $api/kinds/rose -H "$auctioneer" --json '{"name": "Rose", "seconds_per_lot": 20}'
    curl -X PUT $api/days/$day -H "$auctioneer" --json "{\"starts_at\": \"${day}T06:00:00Z\", \"sales\": 2}"
    curl $api/days/$day/lots -H "$ann" --json '{"kind": "rose", "description": "Red Naomi, 60 cm", "stems": 400}'
    curl -X POST $api/days/$day/publish -H "$auctioneer"
    curl $api/days/$day/lots -H "$ann" --json '{"kind": "rose", "description": "Avalanche, 50 cm", "stems": 200}'
    curl $api/days/$day/supplements/1
    curl $api/days/$day/catalog

## Routes

| Route | Who | What |
|-|-|-|
| `POST /join`, `/login`, `/logout` | anyone | `{name, password}` gives a bearer `token`. Joining makes a buyer |
| `GET /growers`; `PUT`, `DELETE /growers/:name` | auctioneer | Lists, admits and dismisses growers |
| `PUT /kinds/:kind` | auctioneer | `{name, seconds_per_lot}`. `:kind` has only a-z, 0-9 and - |
| `GET /kinds`, `/kinds/:kind/standings` | anyone | The kinds, and how far each grower is behind in one |
| `GET`, `PUT /follows` | any member | `{kinds}`, the kinds that they follow |
| `PUT /days/:date` | auctioneer | `{starts_at, sales}`, until the day is published |
| `GET /days`, `/days/:date` | anyone | Latest first. Pass a page's `next` as `?from=` |
| `POST /days/:date/lots` | grower | `{kind, description, stems}`. A draft, or a supplement once published |
| `GET /days/:date/lots` | any member | Their own lots, with ids and numbers. The auctioneer gets all |
| `PUT /days/:date/lots/:id` | its grower | Replaces a draft |
| `DELETE /days/:date/lots/:id` | its grower, auctioneer | Removes a draft, or withdraws a published lot by a supplement |
| `GET /days/:date/preview` | auctioneer | The catalog that publishing now would give |
| `POST /days/:date/publish` | auctioneer | Publishes edition 0 |
| `GET /days/:date/catalog` | anyone | Each sale's lots in order, with times. `?edition=n` is as of supplement n |
| `GET /days/:date/supplements` | anyone | The supplements, or with `?after=n` just the newer ones |
| `GET /days/:date/supplements/:edition` | anyone | The lot, the line that it `follows`, and all the `new_times` |

An error is `{"error": code, "message": …}`. Send an `Idempotency-Key` header with a write to make
retrying it safe.

The limits are 200 kinds, 20 sales and 10,000 lots in a day, 500 lots for a grower in a day, and 50
kinds followed. A lot takes 1 to 600 seconds, and has up to 200 characters and a million stems.
Publishing a full day takes about half a second.

## What's checked, and how

**Proved**
- Compiling a catalog lists each lot that it's given exactly once, under numbers from 1 up. A late
  lot gets a higher number than any in the catalog that it's given.
- No route removes a published lot, gives its number to another, or changes anything about it but
  to withdraw it once. Nor does any change a published day or a supplement.
- In each flower group as first published, no grower's first lot comes after a lot whose grower is
  further behind. Working out and fetching how far behind they are is only tested.
- An edition's running order has just the lots added by then, and two lots are in the same order in
  every edition that has both. Each lot's time is when the one before it in its sale ends, and a
  withdrawn lot takes no time. Reading the lots from the store and writing the reply are only tested.

**Checked on every change,** which is refused if it breaks one of these
- Publishing lists every draft, a published day has no drafts, and no lot is in a catalog twice.
- Each change to a published catalog has a new supplement.
- Only its grower edits a draft, and only they or the auctioneer withdraw a lot.

**Only tested**
- The sales' balance and the separation of followed kinds. Both are searches that can miss the best
  layout.
- That growers take turns within a group, and that regular growers share its early places evenly.
- Where a late lot goes, and a supplement's list of new times.
- Who can see what, the limits, and behavior under races, crashes and disk faults. test/run.stet
  runs a full day through the built server.
