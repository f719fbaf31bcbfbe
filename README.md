# Budget Spend Ledger Explorer

This is an HTTP service where finance staff and team leads track what their team spends on each of its objectives. They record each spending event, with its shares among one or more objectives. They can then filter, sort and page through their own team's events, with a total under each page, and save a search as a view. For a monthly review, they total the spending by objective, category and month, set it against their budgets, and download it as spreadsheets. The data is kept in Postgres.

## A first monthly review
You need `stet` on your PATH, and Postgres, curl 7.82 or later, Python 3 and openssl installed. Run these commands in one shell, from the top of the checkout.

Build the server, which takes a few minutes the first time, and start it. `with-database` gives it a new, empty database that's just for trying it out, and the last line waits until it's ready.

```sh
stet build
export ADMIN_TOKEN=$(openssl rand -hex 16)
DATABASE_URL= DATA=$(mktemp -d) kit/bin/with-database tmp/main > server.log 2>&1 &
server=$!
api=http://127.0.0.1:8080
curl -s -o /dev/null --retry 60 --retry-delay 1 --retry-connrefused $api/healthz || cat server.log
```

As the admin, add a team and its member Ann, and issue her token:

```sh
admin="Authorization: Bearer $ADMIN_TOKEN"
field() { python3 -c 'import json, sys; print(json.load(sys.stdin)[sys.argv[1]])' "$1"; }
show() { python3 -m json.tool; }
team=$(curl -s $api/teams -H "$admin" --json '{"name": "Growth"}' | field id)
member=$(curl -s $api/teams/$team/members -H "$admin" --json '{"name": "Ann"}' | field id)
ann="Authorization: Bearer $(curl -s -X POST $api/members/$member/token -H "$admin" | field token)"
```

Ann adds two objectives, splits $100.01 of travel between them, and searches for Launch's spending. The last two requests each print that event as JSON.

```sh
launch=$(curl -s $api/objectives -H "$ann" --json '{"name": "Launch"}' | field id)
hiring=$(curl -s $api/objectives -H "$ann" --json '{"name": "Hiring"}' | field id)
curl -s $api/events -H "$ann" -H "Idempotency-Key: invoice-7" --json '{
  "amount_cents": 10001, "category": "travel", "date": "2027-01-05",
  "shares": [{"objective_id": "'$launch'"}, {"objective_id": "'$hiring'"}]}' | show
curl -s -G $api/events -H "$ann" -d sort=-amount_cents \
  --data-urlencode 'filter=objective.name = "Launch" and date >= 2027-01-01' | show
```

She saves a view of the team's travel, and downloads it:

```sh
view=$(curl -s $api/views -H "$ann" --json '{"name": "Travel", "filter": "category = \"travel\""}' | field id)
curl -s $api/views/$view/events.csv -H "$ann"
```

The spreadsheet has a line for each share. Launch was listed first, so it has the leftover cent:

    event,date,category,objective,cents
    1,2027-01-05,travel,Launch,5001
    1,2027-01-05,travel,Hiring,5000

She gives Launch a budget of $80 for January, and records $40 of ads:

```sh
curl -s -X PUT $api/objectives/$launch/budgets/2027-01 -H "$ann" --json '{"cents": 8000}' | show
curl -s $api/events -H "$ann" --json '{
  "amount_cents": 4000, "category": "ads", "date": "2027-01-31",
  "shares": [{"objective_id": "'$launch'"}]}' | show
```

For her review, she compares January's spending with its budgets:

```sh
curl -s "$api/budgets.csv?from=2027-01" -H "$ann"
```

Launch is $10.01 over, and Hiring has no budget. As in any of the spreadsheets, a row that has a minus sign is in quotes:

    objective,budget_cents,spent_cents,left_cents
    Hiring,,5000,
    "Launch","8000","9001","-1001"

Then she asks for the month's totals:

```sh
curl -s -G $api/totals.csv -H "$ann" -d by=objective,category \
  --data-urlencode 'filter=date >= 2027-01-01 and date <= 2027-01-31'
```

They show where the money went:

    objective,category,cents,events
    Hiring,travel,5000,1
    Launch,ads,4000,1
    Launch,travel,5001,1

Without `.csv`, each of those is a page of JSON. When you've finished, stop the server, and its database stops too:

```sh
kill $server
```

## Routes
| Caller | Route | Takes |
|-|-|-|
| Admin | `POST /teams`, `GET /teams` | `name` |
| Admin | `POST /teams/:id/members`, `GET /teams/:id/members` | `name` |
| Admin | `POST /members/:id/token`, `DELETE /members/:id` | |
| Member | `GET /team` | |
| Member | `POST /objectives`, `GET /objectives` | `name` |
| Member | `PATCH /objectives/:id` | `name` |
| Member | `POST /events`, `GET /events/:id` | `amount_cents`, `category`, `date`, and `shares`, each an `objective_id` and a `weight` (1 by default) |
| Member | `GET /events` | `?filter=` and `?sort=` |
| Member | `POST /views`, `GET /views`, `GET /views/:id`, `DELETE /views/:id` | `name`, `filter`, `sort` |
| Member | `GET /views/:id/events`, `GET /views/:id/events.csv` | `?include_new=true`, to look at events recorded since it was saved too |
| Member | `GET /totals`, `GET /totals.csv` | `?filter=` and `?by=` |
| Member | `GET /views/:id/totals`, `GET /views/:id/totals.csv` | `?include_new=true` and `?by=` |
| Member | `PUT /objectives/:id/budgets/:month`, `DELETE /objectives/:id/budgets/:month`, `GET /objectives/:id/budgets` | `cents`, from 0 to 10^12 |
| Member | `GET /budgets`, `GET /budgets.csv` | `?from=`, and `?to=`, which is the same month by default |
| Anyone | `GET /healthz` | |

An error is `{"error": "why"}`, sometimes with a `code` or a `field`. A query parameter that a route doesn't take gets 400, with the code `unknown_name` and its name as the field, and nothing is saved. Names are exact, so `Filter` is unknown. Only `/healthz` ignores its query.

An amount is split in proportion to the weights. To give exact shares, use their cents as the weights.

**Every figure is exact.** A reply or a download that would hold one beyond 9,007,199,254,740,991 either side of zero gets 400, with the code `total_too_large`.

### Pages
A list has up to 200 `items`, or fewer with `?limit=`. If it has a `next`, pass that as `?after=` for the next page. A page of events also has `total_cents`. A page of `/totals`, a view's totals or `/budgets` has that too, and `all_pages_cents`, which adds up every page. A spreadsheet has no pages, so it takes neither parameter.

Once any of the team's objectives is renamed, an earlier `next` gets 409, with the code `names_changed`, if its list depends on their current names. Start again from the first page. Every other `next` goes on working. These are the lists that depend on names:
- `/objectives`, `/budgets`, and any totals whose `by` has `objective`, as it does by default.
- A search or a view's events with `objective.name` in the sort order.
- `/events` or `/totals` with a filter that tests an objective's name.

### Searches and views
**Filters** can use `amount_cents`, `category`, `date`, `number`, `id`, `objective.name` and `objective.id`. They have `=`, `!=`, `<`, `<=`, `>`, `>=`, `in (…)`, `contains`, `starts_with` and `like`, joined by `and`, `or`, `not` and parentheses. Text and ids go in quotes, and dates don't. A test on `objective` passes if any of the event's objectives does, so to leave one out, write `not objective.name = "Launch"`. To ask several things of the same objective, write `objective.any(…)`, where `^` reaches the event, as in `objective.any(name = "Launch" and ^amount_cents > 5000)`.

A filter gets 400 if it names `objective` inside a test on `objective`, or on both sides of a comparison. A view that's already saved with such a filter can still be read and downloaded.

**A sort order** is a list of those fields, as in `category,-amount_cents`, where a minus means descending. The default is `-date,-number`.

**A search can have 25 tests on objectives,** and one fewer for each sort key on them, so 24 if it's sorted by `objective.name`. More get 400, with "the query follows too many relations". For a long list, write `objective.name in ("Launch", "Hiring", …)`, which is one test. An `objective.any(…)` is usually one too, but if it has both `or` and `^`, each of its alternatives may count.

**A view** keeps the events that it matched when it was saved. It only looks at later ones if it's read with `include_new`.

### Totals and budgets
**Totals** have a line for each combination of the keys in `by` that has a share. Those are one or more of `objective`, `category` and `month`, joined by commas, and the default is `objective`. Lines ascend by the keys in that order. Each has its keys, its `cents`, and how many different `events` have a share in it:

    {"objective": {"id": "…", "name": "Launch"}, "category": "travel", "month": "2027-01", "cents": 5001, "events": 1}

A filter chooses whole events, so under `objective.name = "Launch"` there's also a line for each objective that shares an event with Launch. Launch's own spending is its own line.

**Budgets** are the whole team's, and each is for one objective in one month. A month is YYYY-MM, from 0001-01 to 9999-12, and in a spreadsheet it's its first day. `/budgets` has a line for each objective, by name, for the months from `from` to `to`, both included. It leaves out `budget_cents` and `left_cents` if none of them has a budget, and its two totals add up `spent_cents`:

    {"objective": {"id": "…", "name": "Launch"}, "budget_cents": 8000, "spent_cents": 9001, "left_cents": -1001}

### Objectives' names
**An objective's name** can't be invisible, or like another of the team's. When one is added or renamed, its name is judged with Unicode's default-ignorable characters left out, such as U+200B, in normal form NFC, and with no space at either end. If nothing's left, it gets 400. If it then equals another objective's, judged likewise, it gets 409, with the code `name_taken`. Case matters, and a name is stored, shown and filtered as it was sent. Objectives from before this rule keep working, and a rename to exactly the present name always gets 200.

Other look-alikes get through, such as a Cyrillic "А" for a Latin "A", or a no-break space between two words.

**Renaming an objective** returns its `id` and its new `name`. It keeps its shares and budgets, everything shows the new name from then on, and the old one is free at once. A saved view keeps its events, because its filter goes on using the names from when it was saved. So after "Lanch" becomes "Launch", a view of `objective.name = "Lanch"` still has that objective's spending, and shows it as Launch. A view knows an objective that's added after it by that objective's first name.

**A view never finds an objective by a later name,** even a corrected one, and even with `include_new`. If you save a view of `objective.name = "Launch"` while the objective is still "Lanch", correcting the name won't bring its spending into the view. Save the view again.

## What's proved, and what isn't
A proof sees which statements are sent to Postgres, but not what they do there. So for every rule below, these jobs are only tested, apart from what the database itself refuses:
- Finding the right rows for a team, a filter, a view or a run of months.
- Adding up each line of totals or budgets, and `all_pages_cents`.
- Reading a request, answering it if it's valid, and writing the JSON or the spreadsheet.

**Proved**
- A caller is only let in as a member if they signed in as one, and their token is the one in the membership that was read. Finding whose token it is and which team they're in is only tested. So is reading the membership after any wait for the team's other writes.
- An event's shares add up to its amount. Each share but the first is in proportion to its weight, rounded toward zero, and the first takes the rest. No share has the opposite sign to the amount, or is larger than it.
- Those are the shares that are sent to the database, each with its own objective and its place in the list. An event that's read back has exactly the shares that the database returned for it, in that order.
- A page has exactly the events that the database returned for it. Its total is the sum of their amounts, and is small enough for JavaScript to read exactly.
- An event makes one spreadsheet line for each share, with that share's cents and the name that was looked up for its objective. The lines add up to the event's amount. That a download has each of the view's events once is only tested.
- A page of totals, or of `/budgets`, has one line for each that the database returned, with the same figures. Its `total_cents` is the sum of their spending. That a line of totals names the right objective, category and month is only tested.
- In `/budgets`, a line's `left_cents` is its budget less its spending. It's there if the line has a budget, and otherwise isn't.
- A line of totals or budgets is refused if one of its amounts is beyond 9,007,199,254,740,991 either side of zero, and otherwise isn't.

That a saved view keeps its events **isn't proved**, apart from one step: the number of a team's latest event is only read during a write that has asked for the team's lock. That a new event or view is saved using that number, and that reading a view stops at it, rest on the database's rules and on tests. So do all of the rules for renaming, for the pages that a rename ends, and for names that look alike.

**Checked by the compiler**
- A statement can only reach events, shares, objectives, their old names, budgets or views through the team that its caller was let into, and the admin's statements only reach teams and members. Code that tries another way doesn't compile. This trusts src/access.stet to sign callers in and say whose each table's rows are, and the library to add the team's condition. It isn't proved that no reply depends on another team's data.
- Every route but a health check is added through src/routes.stet, which takes the names of its query parameters from its handler's types. Code that adds one in another way doesn't compile. That other names are then refused is only tested.

**Checked at run time**
- The database refuses an event whose shares don't add up, and a share or a budget of another team's objective. Each event's sum is checked again when it's read.
- The database refuses to change or delete an event or a share, or to add a share to an event that's already recorded.
- The database refuses to delete an objective, to change anything but its name, or to give two of a team's objectives the same name. It records each name that an objective has had, and refuses any other change to that record.
- The database refuses to change or replace a saved view, to save one that covers events yet to come, or to give an event any number but the team's next. With the rules above, that means the events which a view looks at can't change while it exists. That its filter goes on meaning the same, and reads the names from when it was saved, is only tested.

**Tested**

Most tests run the real server against Postgres, on a simulated network. Many compare its replies to random requests with a plain model, in src/model.tests. Others have several members act at once, or check that thousands of generated requests get no 500. The scripts in test/ run the built server, to check its speed and its largest inputs. This is how they check each of the rules in NOTES.md:

| Rule | How it's tested |
|-|-|
| 1. Teams are kept apart. | Outsiders try every route, and have to get the same replies whatever another team has done. |
| 2. Figures are exact. | Pages are added up again, and figures are tried one cent either side of the limit. |
| 3. Shares add up. | Random splits are compared with the model. |
| 4. Each cent is counted once. | Spreadsheets and all 15 groupings are compared with the model. A download that fails partway mustn't look whole. |
| 5. Budgets agree with totals. | Each run of months among five is compared with the model, and with the totals. |
| 6. A view keeps its events. | Random views are compared with the model while more events are recorded. Others are read after an upgrade. |
| 7. A rename moves no money. | Views, totals and budgets are compared with the model after random renames. |
| 8. A rename can't spoil pages unnoticed. | Each list is read with random renames between its pages. |
| 9. Objectives' names differ. | Objectives are added and renamed under random spellings, and under alike ones at once. |
| 10. A retry records nothing twice. | Requests are retried after crashes, lost replies and nearly a day's delay, and in a race with the first. |
| 11. An ended token saves nothing. | Tokens are ended while each kind of write is waiting. |
| 12. No parameter is ignored. | Every route is sent its own parameters, other routes' and unknown ones. |
| 13. One team can't hold up another. | A team searches and downloads while another runs 16 very slow requests. |
| 14. A new team is quick. | Teams of 5 to 20,000 events are timed, alone and beside others, with no upkeep. |

These gaps remain:
- How long a search takes isn't hidden, and can depend on other teams' data.
- Several teams that run very slow searches together can still hold up the rest.
- The database doesn't check for invisible or alike names, so plain SQL can still store one.

### Running the checks
These start their own databases, and the scripts need `psql`. A change has to pass both, which takes about ten minutes:

    stet prove --thorough
    stet test --thorough --scripts

Between edits, `stet test --fix` is quicker.

One more script takes a few minutes, and has to be run by hand. It checks that a team of 400,000 events and 20 objectives gets its totals within 3 seconds under any one test on objectives, by any route, alone or beside other teams. It also checks that four teams' totals don't keep a fifth waiting.

    stet build && DATA=$(mktemp -d) PROGRAM=tmp/main PORT=8090 kit/bin/with-database slow/large_totals.py

## Operating it
For real use, give the server a database of its own on Postgres 14 or later, such as one that `createdb ledger` makes. It creates its own tables, and several copies can share them. It won't start without an ADMIN_TOKEN of at least 16 bytes.

    export ADMIN_TOKEN=$(openssl rand -hex 16)
    DATABASE_URL=postgres://localhost/ledger tmp/main

It listens on 127.0.0.1:8080, unless you set HOST or PORT. HOSTS lists the domain names that it answers to.

Leave SQL_POOL at 16 connections or more, since one team may use 10 at once. A download briefly takes about 130 bytes of memory for each of its events. One of totals or budgets is held in memory until it's sent, and may take 4 GiB. A million lines with 100-letter categories take about 600 MB and 15 seconds.

### Upgrades
When you upgrade from a build that can't rename objectives, stop its last copy before anyone renames one. It would run saved views on the new names, so it won't start on an upgraded database. A `next` from a build that has no `names_changed` may get 400, so start that list again.

### Connection poolers
Postgres's JIT can spend seconds compiling a filter that tests many objectives, so the server turns it off for its own connections. **That doesn't work through a connection pooler,** such as PgBouncer or a hosted database's pooled URL. The server then logs "couldn't turn off the JIT" and starts anyway, and you should run `alter role ledger set jit = off`, with your role's name. The server is tested through a stand-in for a pooler, but hasn't been tried with a real one.

### Speed and statistics
A team's searches and totals are quick as soon as its events are recorded, with no upkeep. Below 8,000 events, they use plans that don't depend on what Postgres's statistics say of the team. At 8,000, and whenever that doubles, the database analyzes its own tables, even if the events were loaded by SQL. These limits remain:
- The one event that sets off an analysis waits for it, as do its team's other writes. That's about 0.2 seconds in a database of 100,000 events. If it outlasts the request, that gets 503, and a retry is saved without it.
- If the analysis is cut off like that, or a long vacuum holds it up, it's tried again at the team's next thousandth event. Until one succeeds, a search by objective reads all of the team's events, which takes about 10 ms for each 10,000.
- From 8,000 events on, Postgres can still misjudge a search, for old and new teams alike. Leaving out 25 objectives one by one takes about 3 seconds over 10,000 events, so write `not objective.name in (…)`. Its sample can also miss a team that has under a ten-thousandth of all events, whose searches by objective may then run out of time.
- Each page of totals adds up all of the matching events again, which takes about 0.3 seconds for 400,000 events and 20 objectives. Under one test on objectives it's usually about half a second, and at most 2, also for a view or a spreadsheet, and beside other teams. Each further test adds to that, and 12 joined by `or` take 2 to 4 seconds, so `objective.name in (…)` is quicker. A page of those events can take 1 or 2 seconds, if it's filtered or sorted by objectives.
- If the average team has only a handful of events, a large team's downloads are slower, at about 2 seconds for 10,000 events in place of 0.1.
