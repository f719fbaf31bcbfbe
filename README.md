# Budget Spend Ledger Explorer

An HTTP service on Postgres, where teams record spending against their objectives. Members filter, sort and page through their own team's events, with a total under each page. They can save a search as a view, and download it as a spreadsheet. They can also total the spending by objective, category and month, and set it against monthly budgets.

## Running it
Build it with `stet build`. It needs a database on Postgres 14 or later, and creates its own tables. Several copies can share one.

    export ADMIN_TOKEN=$(openssl rand -hex 16)
    DATABASE_URL=postgres://localhost/ledger tmp/main &

When you upgrade from a build that can't rename objectives, stop its last copy before anyone renames one. It would run saved views on the new names, so it won't start on an upgraded database. A `next` from a build that has no `names_changed` may get 400, so start that list again.

It listens on 127.0.0.1:8080, unless you set HOST or PORT. HOSTS lists the domain names that it answers to.

Leave SQL_POOL at 16 connections or more, since one team may use 10 at once. A download briefly takes about 130 bytes of memory for each of its events. One of totals or budgets is held in memory until it's sent, and may take 4 GiB. A million lines with 100-letter categories take about 600 MB and 15 seconds.

Postgres's JIT can spend seconds compiling a filter that tests many objectives, so the server turns it off for its own connections. **That doesn't work through a connection pooler,** such as PgBouncer or a hosted database's pooled URL. The server then logs "couldn't turn off the JIT" and starts anyway, and you should run `alter role ledger set jit = off`, with your role's name.

A team's searches and totals are quick as soon as its events are recorded, with no upkeep. Below 8,000 events, they use plans that don't depend on what Postgres's statistics say of the team. At 8,000, and whenever that doubles, the database analyzes its own tables, even if the events were loaded by SQL. These limits remain:
- The one event that sets off an analysis waits for it, as do its team's other writes. That's about 0.2 seconds in a database of 100,000 events. If it outlasts the request, that gets 503, and a retry is saved without it.
- If the analysis is cut off like that, or a long vacuum holds it up, it's tried again at the team's next thousandth event. Until one succeeds, a search by objective reads all of the team's events, which takes about 10 ms for each 10,000.
- From 8,000 events on, Postgres can still misjudge a search, for old and new teams alike. Leaving out 25 objectives one by one takes about 3 seconds over 10,000 events, so write `not objective.name in (…)`. Its sample can also miss a team that has under a ten-thousandth of all events, whose searches by objective may then run out of time.
- Each page of totals adds up all of the matching events again, which takes about 0.3 seconds for 400,000 events and 20 objectives. Under one test on objectives it's usually about half a second, and at most 2, also for a view or a spreadsheet, and beside other teams. Each further test adds to that, and 12 joined by `or` take 2 to 4 seconds, so `objective.name in (…)` is quicker. A page of those events can take 1 or 2 seconds, if it's filtered or sorted by objectives.
- If the average team has only a handful of events, a large team's downloads are slower, at about 2 seconds for 10,000 events in place of 0.1.

The admin adds a team and a member, and issues the member's token:

    api=http://127.0.0.1:8080
    admin="Authorization: Bearer $ADMIN_TOKEN"
    id() { python3 -c 'import json, sys; print(json.load(sys.stdin)[sys.argv[1]])' "${1:-id}"; }
    team=$(curl -s $api/teams -H "$admin" --json '{"name": "Growth"}' | id)
    member=$(curl -s $api/teams/$team/members -H "$admin" --json '{"name": "Ann"}' | id)
    ann="Authorization: Bearer $(curl -s -X POST $api/members/$member/token -H "$admin" | id token)"

The member splits $100.01 between two objectives, finds it, and downloads it:

    launch=$(curl -s $api/objectives -H "$ann" --json '{"name": "Launch"}' | id)
    hiring=$(curl -s $api/objectives -H "$ann" --json '{"name": "Hiring"}' | id)
    curl -s $api/events -H "$ann" -H "Idempotency-Key: invoice-7" --json '{
      "amount_cents": 10001, "category": "travel", "date": "2027-01-05",
      "shares": [{"objective_id": "'$launch'"}, {"objective_id": "'$hiring'"}]}'
    curl -s -G $api/events -H "$ann" -d sort=-amount_cents \
      --data-urlencode 'filter=objective.name = "Launch" and date >= 2027-01-01'
    view=$(curl -s $api/views -H "$ann" --json '{"name": "Travel", "filter": "category = \"travel\""}' | id)
    curl -s $api/views/$view/events.csv -H "$ann"

That last one prints:

    event,date,category,objective,cents
    1,2027-01-05,travel,Launch,5001
    1,2027-01-05,travel,Hiring,5000

## A monthly review
The member gives Launch a budget of $80 for January, records $40 of ads, and compares the month's spending with the budgets:

    curl -s -X PUT $api/objectives/$launch/budgets/2027-01 -H "$ann" --json '{"cents": 8000}'
    curl -s $api/events -H "$ann" --json '{
      "amount_cents": 4000, "category": "ads", "date": "2027-01-31",
      "shares": [{"objective_id": "'$launch'"}]}'
    curl -s "$api/budgets.csv?from=2027-01" -H "$ann"

Launch is $10.01 over, and Hiring has no budget. As in any of the spreadsheets, a row that has a minus sign is in quotes:

    objective,budget_cents,spent_cents,left_cents
    Hiring,,5000,
    "Launch","8000","9001","-1001"

The month's totals show where it went:

    curl -s -G $api/totals.csv -H "$ann" -d by=objective,category \
      --data-urlencode 'filter=date >= 2027-01-01 and date <= 2027-01-31'

That prints:

    objective,category,cents,events
    Hiring,travel,5000,1
    Launch,ads,4000,1
    Launch,travel,5001,1

Without `.csv`, each of those is a page of JSON.

## Routes
| Caller | Route | Takes |
|-|-|-|
| Admin | `POST /teams`, `GET /teams` | `name` |
| Admin | `POST /teams/:id/members`, `GET /teams/:id/members` | `name` |
| Admin | `POST /members/:id/token`, `DELETE /members/:id` | |
| Member | `GET /team` | |
| Member | `POST /objectives`, `GET /objectives` | `name` |
| Member | `PATCH /objectives/:id` | `name` |
| Member | `POST /events`, `GET /events/:id` | `amount_cents`, `category`, `date`, and `shares`, each an `objective_id` and a `weight` (1 by default) |
| Member | `GET /events` | `?filter=` and `?sort=` |
| Member | `POST /views`, `GET /views`, `GET /views/:id`, `DELETE /views/:id` | `name`, `filter`, `sort` |
| Member | `GET /views/:id/events`, `GET /views/:id/events.csv` | `?include_new=true`, to look at events recorded since it was saved too |
| Member | `GET /totals`, `GET /totals.csv` | `?filter=` and `?by=` |
| Member | `GET /views/:id/totals`, `GET /views/:id/totals.csv` | `?include_new=true` and `?by=` |
| Member | `PUT /objectives/:id/budgets/:month`, `DELETE /objectives/:id/budgets/:month`, `GET /objectives/:id/budgets` | `cents`, from 0 to 10^12 |
| Member | `GET /budgets`, `GET /budgets.csv` | `?from=`, and `?to=`, which is the same month by default |
| Anyone | `GET /healthz` | |

A list has up to 200 `items`, or fewer with `?limit=`. If it has a `next`, pass that as `?after=` for the next page. A page of events also has `total_cents`. A page of `/totals`, a view's totals or `/budgets` has that too, and `all_pages_cents`, which adds up every page. A spreadsheet has no pages, so it takes neither parameter.

Once any of the team's objectives is renamed, an earlier `next` gets 409, with the code `names_changed`, if its list depends on their current names. Start again from the first page. Every other `next` goes on working. These are the lists that depend on names:
- `/objectives`, `/budgets`, and any totals whose `by` has `objective`, as it does by default.
- A search or a view's events with `objective.name` in the sort order.
- `/events` or `/totals` with a filter that tests an objective's name.

An error is `{"error": "why"}`, sometimes with a `code` or a `field`. A query parameter that a route doesn't take gets 400, with the code `unknown_name` and its name as the field, and nothing is saved. Names are exact, so `Filter` is unknown. Only `/healthz` ignores its query.

An amount is split in proportion to the weights. To give exact shares, use their cents as the weights.

**An objective's name** can't be invisible, or like another of the team's. When one is added or renamed, its name is judged with Unicode's default-ignorable characters left out, such as U+200B, in normal form NFC, and with no space at either end. If nothing's left, it gets 400. If it then equals another objective's, judged likewise, it gets 409, with the code `name_taken`. Case matters, and a name is stored, shown and filtered as it was sent. Objectives from before this rule keep working, and a rename to exactly the present name always gets 200.

Other look-alikes get through, such as a Cyrillic "А" for a Latin "A", or a no-break space between two words.

**Renaming an objective** returns its `id` and its new `name`. It keeps its shares and budgets, everything shows the new name from then on, and the old one is free at once. A saved view keeps its events, because its filter goes on using the names from when it was saved. So after "Lanch" becomes "Launch", a view of `objective.name = "Lanch"` still has that objective's spending, and shows it as Launch. A view knows an objective that's added after it by that objective's first name.

**A view never finds an objective by a later name,** even a corrected one, and even with `include_new`. If you save a view of `objective.name = "Launch"` while the objective is still "Lanch", correcting the name won't bring its spending into the view. Save the view again.

**Filters** can use `amount_cents`, `category`, `date`, `number`, `id`, `objective.name` and `objective.id`. They have `=`, `!=`, `<`, `<=`, `>`, `>=`, `in (…)`, `contains`, `starts_with` and `like`, joined by `and`, `or`, `not` and parentheses. Text and ids go in quotes, and dates don't. A test on `objective` passes if any of the event's objectives does, so to leave one out, write `not objective.name = "Launch"`. To ask several things of the same objective, write `objective.any(…)`, where `^` reaches the event, as in `objective.any(name = "Launch" and ^amount_cents > 5000)`.

A filter gets 400 if it names `objective` inside a test on `objective`, or on both sides of a comparison. A view that's already saved with such a filter can still be read and downloaded.

**A sort order** is a list of those fields, as in `category,-amount_cents`, where a minus means descending. The default is `-date,-number`.

**A search can have 25 tests on objectives,** and one fewer for each sort key on them, so 24 if it's sorted by `objective.name`. More get 400, with "the query follows too many relations". For a long list, write `objective.name in ("Launch", "Hiring", …)`, which is one test. An `objective.any(…)` is usually one too, but if it has both `or` and `^`, each of its alternatives may count.

**Totals** have a line for each combination of the keys in `by` that has a share. Those are one or more of `objective`, `category` and `month`, joined by commas, and the default is `objective`. Lines ascend by the keys in that order. Each has its keys, its `cents`, and how many different `events` have a share in it:

    {"objective": {"id": "…", "name": "Launch"}, "category": "travel", "month": "2027-01", "cents": 5001, "events": 1}

A filter chooses whole events, so under `objective.name = "Launch"` there's also a line for each objective that shares an event with Launch. Launch's own spending is its own line.

**Budgets** are the whole team's, and each is for one objective in one month. A month is YYYY-MM, from 0001-01 to 9999-12, and in a spreadsheet it's its first day. `/budgets` has a line for each objective, by name, for the months from `from` to `to`, both included. It leaves out `budget_cents` and `left_cents` if none of them has a budget, and its two totals add up `spent_cents`:

    {"objective": {"id": "…", "name": "Launch"}, "budget_cents": 8000, "spent_cents": 9001, "left_cents": -1001}

**Every figure is exact.** A reply or a download that would hold one beyond 9,007,199,254,740,991 either side of zero gets 400, with the code `total_too_large`.

## What's proved, and what isn't
A proof sees which statements are sent to Postgres, but not what they do there. So for every rule below, these jobs are only tested, apart from what the database itself refuses:
- Finding the right rows for a team, a filter, a view or a run of months.
- Adding up each line of totals or budgets, and `all_pages_cents`.
- Reading a request, answering it if it's valid, and writing the JSON or the spreadsheet.

**Proved**
- A caller is only let in as a member if they signed in as one, and their token is the one in the membership that was read. Finding whose token it is and which team they're in is only tested. So is reading the membership after any wait for the team's other writes.
- An event's shares add up to its amount. Each share but the first is in proportion to its weight, rounded toward zero, and the first takes the rest. No share has the opposite sign to the amount, or is larger than it.
- Those are the shares that are sent to the database, each with its own objective and its place in the list. An event that's read back has exactly the shares that the database returned for it, in that order.
- A page has exactly the events that the database returned for it. Its total is the sum of their amounts, and is small enough for JavaScript to read exactly.
- An event makes one spreadsheet line for each share, with that share's cents and the name that was looked up for its objective. The lines add up to the event's amount. That a download has each of the view's events once is only tested.
- A page of totals, or of `/budgets`, has one line for each that the database returned, with the same figures. Its `total_cents` is the sum of their spending. That a line of totals names the right objective, category and month is only tested.
- In `/budgets`, a line's `left_cents` is its budget less its spending. It's there if the line has a budget, and otherwise isn't.
- A line of totals or budgets is refused if one of its amounts is beyond 9,007,199,254,740,991 either side of zero, and otherwise isn't.

That a saved view keeps its events **isn't proved**, apart from one step: the number of a team's latest event is only read during a write that has asked for the team's lock. That a new event or view is saved using that number, and that reading a view stops at it, rest on the database's rules and the tests below. So do all of the rules for renaming, for the pages that a rename ends, and for names that look alike.

**Checked by the compiler**
- A statement can only reach events, shares, objectives, their old names, budgets or views through the team that its caller was let into, and the admin's statements only reach teams and members. Code that tries another way doesn't compile. This trusts src/access.stet to sign callers in and say whose each table's rows are, and the library to add the team's condition. It isn't proved that no reply depends on another team's data.
- Every route but a health check is added through src/routes.stet, which takes the names of its query parameters from its handler's types. Code that adds one in another way doesn't compile. That other names are then refused is only tested.

**Checked at run time**
- The database refuses an event whose shares don't add up, and a share or a budget of another team's objective. Each event's sum is checked again when it's read.
- The database refuses to change or delete an event or a share, or to add a share to an event that's already recorded.
- The database refuses to delete an objective, to change anything but its name, or to give two of a team's objectives the same name. It records each name that an objective has had, and refuses any other change to that record.
- The database refuses to change or replace a saved view, to save one that covers events yet to come, or to give an event any number but the team's next. With the rules above, that means the events which a view looks at can't change while it exists. That its filter goes on meaning the same, and reads the names from when it was saved, is only tested.

**Tested**
- No route, filter or sort order shows or changes another team's data. A team gets the same replies whatever objectives, events, budgets, names and idempotency keys another has. The admin's replies don't depend on what an event holds, and nobody's depend on someone else's views. How long a search takes isn't hidden, and can depend on other teams' data.
- Searches, saved views and spreadsheets agree with a plain model, down to each share of an unequal split. That covers each comparison of each field, each pair of sort keys, random mixes of them while more events are recorded, and views of several batches.
- Totals agree with a plain model in each of the 15 groupings, by each route and across pages, and a view's totals add up to its spreadsheet. They accept and refuse the same filters as a search.
- Budgets agree with a plain model for each `from` and `to` among five months, after random changes, and each objective's `spent_cents` is its own total. Members can set a budget at once, and a retry under the same key doesn't undo a later change.
- After random renames, each objective has the same spending and budgets, and each view has the same events, under the new names, by each route and with or without `include_new`. That goes for objectives that were added after the view, and for views that were saved before an upgrade. A download has one name for an objective that's renamed while it's sent.
- With random renames between its pages, each list has every item once or gets `names_changed`, and only gets that if it depends on the current names.
- Under random spellings, an objective's name is refused just if it's invisible or like another's. The database doesn't check that, so plain SQL can still store such a name.
- Of several requests that want the same name or alike ones at once, just one gets it. Trying a rename tells another team nothing, and a retry under the same key doesn't undo a later rename. On the built server, a team with 5,000 objectives makes 500 renames, and its views stay quick.
- A page or a download is refused just if one of its own figures is too large, to the cent, even if that's on a download's last line. The built server downloads 100,000 lines with the longest names, and compares budgets for 5,000 objectives over every month.
- A filter that nests tests on objectives is refused, in each spelling and position, and one with them side by side isn't. A view that was saved with one still gives its events and its spreadsheet.
- A download of 10,000 events has each once, and one that fails partway doesn't look whole.
- A retry under the same `Idempotency-Key` records one event, despite crashes, lost replies, a race with the first request, or nearly a day's delay.
- Members can record events and save views at once, and two copies of the server can record the largest events at once.
- A write that's waiting for its team, or for its own body, isn't saved once its token is replaced or its member is removed.
- While one team runs 16 very slow searches, totals or downloads, another can search, save a view and download it. Several teams that do that together can still hold up the rest. A team's 150 ordinary requests at once are all answered.
- Each route that the server has, apart from `/healthz`, refuses unknown parameters and other routes', and saves nothing. It reads each of its own.
- A new team's searches, views and downloads are quick, with no `analyze` by hand and autovacuum off. That covers ten kinds of search, and teams of 5 to 20,000 events, alone or beside large or small teams. Recording or reading one event takes it about as long as an older team. An older team's searches stay as quick when new ones join. A new team's totals and budgets are tried in the same way, with four kinds of filter.
- A team of 60,000 events gets its totals quickly under 15 kinds of filter, by each route, alone or beside other teams. slow/large_totals.py, which has to be run by hand, checks that they take under 3 seconds at 400,000. It also checks that four teams' totals don't keep a fifth waiting.
- The tables are analyzed at a team's 8,000th event, when its events double, and on an upgrade if it was already that large. A team gets the same replies afterwards, and can go on recording if the analysis is held up or cut off.
- On a team of 30,000 events, in a database with its default settings, searches, views and downloads are about as quick as with the JIT turned off by hand. The server also starts and answers through a stand-in for a pooler, but hasn't been tried with a real one.
- Thousands of generated requests get no 500.
