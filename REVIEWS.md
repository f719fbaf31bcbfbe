# Reviews

## 2027-01-07, at dad1933
One bug, which makes totals slow or time out. No wrong figure, lost data, 500 or leak between teams was seen.

### Bug: a large team's totals run out of time under one test on objectives, once other teams have objectives
**Input.** Start with an empty database, on Postgres 15 with its default settings.
1. Add a team with 20 objectives and 400,000 events, as `Team().load_up_to(…)` in test/service.py makes them. I loaded 1,000 at a time.
2. Save a view with the filter `objective.name != "Goal 1"`.
3. Add 50 other teams, each with 20 objectives and no events. No name is used twice: team 7's are "Aim 7 0" to "Aim 7 19".
4. Run `vacuum analyze`, so that the statistics are up to date.
5. As the first team, send `GET /totals` with the filter `objective.name in ("Goal 0", "Goal 1", …, "Goal 11")`, and `GET /views/:id/totals` for the view.

**The right answer** is 200 with the totals, in a few seconds. Before step 3, each of those requests takes 0.6 seconds, and the team's own data hasn't changed since. README.md says that a filter on objectives takes "2 or 3 seconds" for 200,000 events, and gives `objective.name in (…)` as the way not to run out of time.

**What the program did.** The view got 504 after 30 seconds, in both databases of that size. The `in` filter took 26 seconds in one, and got 504 in the other, where the 50 teams were added first. With them added first, 200,000 events are enough to be slow, with no step 4:

| Request | 200,000 events, in two databases | 400,000 events, in two databases |
|-|-|-|
| `/totals`, with that `in` filter | 18 s, 18 s | 26 s, 504 |
| `/totals`, with `objective.name starts_with "Goal"` | 17 s, 20 s | 504 (tried in one) |
| The view's totals | 19 s, 17 s | 504, 504 |
| For comparison, `/totals` with the view's own filter | 0.4 s, 0.4 s | 0.8 s (tried in one) |
| For comparison, the `in` filter with `by=month` | 0.3 s, 0.5 s | 0.6 s (tried in one) |

At 400,000 events, an `in` of just three names took 12 seconds, and the twelve names joined by `or`, which README.md warns against, took 5. The three slow requests did finish as `totals.csv`, in 32 to 41 seconds. At 60,000 events the `in` filter took 2 seconds.

### For the owner to decide
README.md or NOTES.md allows each of these, but each could hurt a user.
1. **A view that's read with `include_new` can lose spending in a rename.** Save a view of `objective.name = "Ads"`, then add the objective Ads and spend 700 on it. The view has that event. Rename Ads to Adverts, and the view is empty, with no warning. If Ads had been added before the view, it would have kept the event.
2. **A view never finds an older objective under its new name.** Save a view of `objective.name = "Launch"` while the objective is still Lanch, correct the name, and record more. A search with that filter has both events, but the view has none, even with `include_new`. Nothing in its reply says why. This is NOTES.md's open question.
3. **A rename between two pages can count money twice.** Hiring has 5000, Lanch 9001 and Merger 900. Read `/totals?limit=2`, rename Hiring to Staff, and read the next page. The two pages' `total_cents` add up to 19901, though both give `all_pages_cents` as 14901.
4. **A few busy teams hold up the rest, and the bug above makes that easy.** Four teams of 60,000 events each sent four of its `in` requests at once. A fifth team waited 8 seconds for its empty list of events. With just one busy team, it didn't wait.
5. **The admin can read any team's spending,** by adding a member to it and using that member's token. No route shows a team its members.
6. **A name can be invisible, or look just like another.** A lone zero-width space (U+200B) is accepted, and so are both spellings of "Café". Spending can then be divided between two objectives that look like one, and they can't be merged.

README.md also says that many tests joined by `or` can run out of time over 40,000 events. That didn't happen in 8 fresh databases, where 12 of them took under 2 seconds.

### What else was tried, on the built server
- 1,200 random renames, events and views, with names reused. Each of the 240 views agreed with a separate model in its pages, order, spreadsheet and totals, with and without `include_new`. So did searches, shares and `/budgets`.
- About 40 odd names, as objectives, categories, filter values and file names. They included formulas, line breaks, NUL and 100 emoji.
- The first and last dates, malformed amounts, deep and long filters and sort orders, and blank, repeated or badly escaped parameters.
- Another team, a teammate, the admin and a stranger, on events, renames, budgets and each of a view's routes.
- 3,000 renames, events, views and changes of members from 32 callers at once, with each member's write sent twice under its key. No event was recorded twice, and a key that was reused on another path got 409.
- Killing the server three times during 3,000 events and renames, with retries. Each event was saved once, and a view kept its events.

## 2027-01-07, second review, at 2769827
The code hasn't changed since the review above, so its bug and its six points for the owner still stand. This one found another way to make totals time out, which needs no other team. No wrong figure, lost data, 500 or panic was seen.

### Bug: totals under `objective.name starts_with` run out of time, even for a database's only team
This may be the bug above. But that one needed other teams' objectives, so try a cure on both inputs.

**Input.** Start with an empty database, on Postgres 15 with its default settings.
1. Add one team with 20 objectives and 400,000 events, as `Team().load_up_to(…)` in test/service.py makes them, 1,000 at a time.
2. Send `GET /totals` with the filter `objective.name starts_with "Goal"`.

**The right answer** is 200 with the totals, in a few seconds. README.md gives "2 or 3 seconds" for 200,000 events under a filter on objectives, and only warns of many tests joined by `or`. An `in` of all 20 names chooses the same events, and takes half a second.

**What the program did.** It gave 504 after 30 seconds, in both of two fresh databases. The second had a `vacuum analyze` at each size. Smaller teams are slow too:

| `/totals`, in those two databases | 50,000 events | 100,000 | 200,000 | 400,000 |
|-|-|-|-|-|
| `objective.name starts_with "Goal"` | 2.2 s, 2.6 s | 6.4 s, 6.6 s | 17 s, 17 s | 504, 504 |
| For comparison, the same with `by=month` | 0.1 s, 0.1 s | 0.3 s, 0.2 s | 0.5 s, 0.3 s | 0.7 s, 0.5 s |
| For comparison, `in` with all 20 names | 0.1 s, 0.1 s | 0.2 s, 0.2 s | 0.3 s, 0.3 s | 0.5 s, 0.5 s |

At 400,000 events, in the second database, `starts_with "Goal 1"` took 24 seconds and `like "Goal%"` took 29, but `contains "Goal"` took 0.5.

### What else was tried, on the built server
- **Filters.** 3,000 random ones against a separate model, with `any`, `^`, `not in`, a field or a value on either side, fractions, times of day, ids in capitals, and `%`, `_` and `\` in names. Each was paged under up to four sort keys, saved as a view and totaled. All agreed, but for one that was refused for having too many tests on objectives.
- **Other database settings.** Text columns with an ICU collation, and a role with day-first dates, the Pacific/Apia time zone and repeatable read. Dates and filters were right, and no page skipped or repeated a line.
- **Two copies.** Paging through each in turn, and sending each of 200 events to both at once under one key. Each was recorded once.
- **Cursors.** Each list's on the other lists, and 4,800 damaged ones. None got a 500.
- **Backup.** After `pg_dump` and a restore, a view from before a rename, totals, budgets and a retry under an old key gave the same replies.
- **Lost connections.** The database's sessions were ended about four times a second, during 4,000 writes with retries and 350 downloads. Each event was saved once, and each download was whole, refused with 503, or plainly cut off.
- **Stalled downloads.** One team's 60 didn't hold up another team. The six that I checked were cut off once their member was removed.
- **Size.** A view of 1.5 million events downloaded in 28 seconds. Four downloads of a million lines of totals at once took 6 seconds and 1.2 GB, and another team never waited over 0.05 seconds.
- **Other shapes of team.** 50 shares to an event, 5,000 objectives, a new month and new objectives since the last analysis, a new team beside a huge one, and 12 teams of 30,000 events. No search, total or budget took 2 seconds. Of 284 random filters over 200,000 events, only totals by objective under `starts_with` took over 4. That grouping was left out for the 184 that ran beside other teams, as it's the bug above.
- **README.md's limits on speed.** Beside 10,000 teams of two events each, downloads of 7,000 to 80,000 events took at most 6 seconds. Over 400,000 events, totals under 12 tests joined by `or` took 3.5 seconds, and leaving out 12 objectives one by one took 0.7.
