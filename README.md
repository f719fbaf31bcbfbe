# Budget Spend Ledger Explorer

An HTTP service on Postgres, where teams record spending against their objectives. Members filter, sort and page through their own team's events, with a total under each page. They can save a search as a view, and download it as a spreadsheet.

## Running it
Build it with `stet build`. It needs a database on Postgres 14 or later, and creates its own tables. Several copies can share one.

    export ADMIN_TOKEN=$(openssl rand -hex 16)
    DATABASE_URL=postgres://localhost/ledger tmp/main &

It listens on 127.0.0.1:8080, unless you set HOST or PORT. HOSTS lists the domain names that it answers to.

The admin adds a team and a member, and issues the member's token:

    api=http://127.0.0.1:8080
    admin="Authorization: Bearer $ADMIN_TOKEN"
    id() { python3 -c 'import json, sys; print(json.load(sys.stdin)[sys.argv[1]])' "${1:-id}"; }
    team=$(curl -s $api/teams -H "$admin" --json '{"name": "Growth"}' | id)
    member=$(curl -s $api/teams/$team/members -H "$admin" --json '{"name": "Ann"}' | id)
    ann="Authorization: Bearer $(curl -s -X POST $api/members/$member/token -H "$admin" | id token)"

The member splits $100.01 between two objectives, finds it, and downloads it:

    launch=$(curl -s $api/objectives -H "$ann" --json '{"name": "Launch"}' | id)
    hiring=$(curl -s $api/objectives -H "$ann" --json '{"name": "Hiring"}' | id)
    curl -s $api/events -H "$ann" -H "Idempotency-Key: invoice-7" --json '{
      "amount_cents": 10001, "category": "travel", "date": "2027-01-05",
      "shares": [{"objective_id": "'$launch'"}, {"objective_id": "'$hiring'"}]}'
    curl -s -G $api/events -H "$ann" -d sort=-amount_cents \
      --data-urlencode 'filter=objective.name = "Launch" and date >= 2027-01-01'
    view=$(curl -s $api/views -H "$ann" --json '{"name": "Travel", "filter": "category = \"travel\""}' | id)
    curl -s $api/views/$view/events.csv -H "$ann"

That last one prints:

    event,date,category,objective,cents
    1,2027-01-05,travel,Launch,5001
    1,2027-01-05,travel,Hiring,5000

## Routes
| Caller | Route | Takes |
|-|-|-|
| Admin | `POST /teams`, `GET /teams` | `name` |
| Admin | `POST /teams/:id/members`, `GET /teams/:id/members` | `name` |
| Admin | `POST /members/:id/token`, `DELETE /members/:id` | |
| Member | `GET /team` | |
| Member | `POST /objectives`, `GET /objectives` | `name` |
| Member | `POST /events`, `GET /events/:id` | `amount_cents`, `category`, `date`, and `shares`, each an `objective_id` and a `weight` (1 by default) |
| Member | `GET /events` | `?filter=` and `?sort=` |
| Member | `POST /views`, `GET /views`, `GET /views/:id`, `DELETE /views/:id` | `name`, `filter`, `sort` |
| Member | `GET /views/:id/events`, `GET /views/:id/events.csv` | `?include_new=true`, to look at events recorded since it was saved too |
| Anyone | `GET /healthz` | |

A list has up to 200 `items`, or fewer with `?limit=`. If it has a `next`, pass that as `?after=` for the next page. A page of events also has `total_cents`. An error is `{"error": "why"}`, sometimes with a `code` or a `field`.

An amount is split in proportion to the weights. To give exact shares, use their cents as the weights.

**Filters** can use `amount_cents`, `category`, `date`, `number`, `id`, `objective.name` and `objective.id`. They have `=`, `!=`, `<`, `<=`, `>`, `>=`, `in (…)`, `contains`, `starts_with` and `like`, joined by `and`, `or`, `not` and parentheses. Text and ids go in quotes, and dates don't. A test on `objective` passes if any of the event's objectives does, so to leave one out, write `not objective.name = "Launch"`.

**A sort order** is a list of those fields, as in `category,-amount_cents`, where a minus means descending. The default is `-date,-number`.

## What's proved, and what isn't
**Proved**
- Splitting an amount gives shares that add up to it. Each but the first is its proportion, rounded toward zero, and the first takes the rest. No share has the opposite sign to the amount, or is larger than it. Saving each share with the right objective is only tested.
- A page's total is the sum of the amounts of the events on it, and is small enough for JavaScript to read exactly. Finding those events and writing the JSON are only tested.
- The spreadsheet lines that are made for an event add up to its amount. That each of a view's events is written once is only tested.

**Checked at run time**
- The database refuses an event whose shares don't add up, and a share of another team's objective. Each event's sum is checked again when it's read.
- The database refuses to change an event, a share or an objective, or to delete a share. Saved views rely on that.

**Tested**
- No route, filter or sort order shows or changes another team's data. A statement that names a table without going through src/access.stet doesn't compile. How long a search takes isn't hidden, and can depend on other teams' data.
- Random searches, saved views and spreadsheets agree with a plain model, while more events are recorded.
- A retry under the same `Idempotency-Key` records one event, despite crashes and lost replies.
- Members can record events and save views at once, and two copies of the server can record the largest events at once.
