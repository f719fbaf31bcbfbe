# Reviews

## 2027-01-07, at dad1933
One bug, which makes totals slow or time out. No wrong figure, lost data, 500 or leak between teams was seen.

### Bug: a large team's totals run out of time under one test on objectives, once other teams have objectives
**Input.** Start with an empty database, on Postgres 15 with its default settings.
1. Add a team with 20 objectives and 400,000 events, as `Team().load_up_to(…)` in test/service.py makes them. I loaded 1,000 at a time.
2. Save a view with the filter `objective.name != "Goal 1"`.
3. Add 50 other teams, each with 20 objectives and no events. No name is used twice: team 7's are "Aim 7 0" to "Aim 7 19".
4. Run `vacuum analyze`, so that the statistics are up to date.
5. As the first team, send `GET /totals` with the filter `objective.name in ("Goal 0", "Goal 1", …, "Goal 11")`, and `GET /views/:id/totals` for the view.

**The right answer** is 200 with the totals, in a few seconds. Before step 3, each of those requests takes 0.6 seconds, and the team's own data hasn't changed since. README.md says that a filter on objectives takes "2 or 3 seconds" for 200,000 events, and gives `objective.name in (…)` as the way not to run out of time.

**What the program did.** The view got 504 after 30 seconds, in both databases of that size. The `in` filter took 26 seconds in one, and got 504 in the other, where the 50 teams were added first. With them added first, 200,000 events are enough to be slow, with no step 4:

| Request | 200,000 events, in two databases | 400,000 events, in two databases |
|-|-|-|
| `/totals`, with that `in` filter | 18 s, 18 s | 26 s, 504 |
| `/totals`, with `objective.name starts_with "Goal"` | 17 s, 20 s | 504 (tried in one) |
| The view's totals | 19 s, 17 s | 504, 504 |
| For comparison, `/totals` with the view's own filter | 0.4 s, 0.4 s | 0.8 s (tried in one) |
| For comparison, the `in` filter with `by=month` | 0.3 s, 0.5 s | 0.6 s (tried in one) |

At 400,000 events, an `in` of just three names took 12 seconds, and the twelve names joined by `or`, which README.md warns against, took 5. The three slow requests did finish as `totals.csv`, in 32 to 41 seconds. At 60,000 events the `in` filter took 2 seconds.

### For the owner to decide
README.md or NOTES.md allows each of these, but each could hurt a user.
1. **A view that's read with `include_new` can lose spending in a rename.** Save a view of `objective.name = "Ads"`, then add the objective Ads and spend 700 on it. The view has that event. Rename Ads to Adverts, and the view is empty, with no warning. If Ads had been added before the view, it would have kept the event.
2. **A view never finds an older objective under its new name.** Save a view of `objective.name = "Launch"` while the objective is still Lanch, correct the name, and record more. A search with that filter has both events, but the view has none, even with `include_new`. Nothing in its reply says why. This is NOTES.md's open question.
3. **A rename between two pages can count money twice.** Hiring has 5000, Lanch 9001 and Merger 900. Read `/totals?limit=2`, rename Hiring to Staff, and read the next page. The two pages' `total_cents` add up to 19901, though both give `all_pages_cents` as 14901.
4. **A few busy teams hold up the rest, and the bug above makes that easy.** Four teams of 60,000 events each sent four of its `in` requests at once. A fifth team waited 8 seconds for its empty list of events. With just one busy team, it didn't wait.
5. **The admin can read any team's spending,** by adding a member to it and using that member's token. No route shows a team its members.
6. **A name can be invisible, or look just like another.** A lone zero-width space (U+200B) is accepted, and so are both spellings of "Café". Spending can then be divided between two objectives that look like one, and they can't be merged.

README.md also says that many tests joined by `or` can run out of time over 40,000 events. That didn't happen in 8 fresh databases, where 12 of them took under 2 seconds.

### What else was tried, on the built server
- 1,200 random renames, events and views, with names reused. Each of the 240 views agreed with a separate model in its pages, order, spreadsheet and totals, with and without `include_new`. So did searches, shares and `/budgets`.
- About 40 odd names, as objectives, categories, filter values and file names. They included formulas, line breaks, NUL and 100 emoji.
- The first and last dates, malformed amounts, deep and long filters and sort orders, and blank, repeated or badly escaped parameters.
- Another team, a teammate, the admin and a stranger, on events, renames, budgets and each of a view's routes.
- 3,000 renames, events, views and changes of members from 32 callers at once, with each member's write sent twice under its key. No event was recorded twice, and a key that was reused on another path got 409.
- Killing the server three times during 3,000 events and renames, with retries. Each event was saved once, and a view kept its events.
