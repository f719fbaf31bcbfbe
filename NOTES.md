# Notes

## Open questions about the spec
None.

## Rules that must always hold
1. Nobody sees or changes another team's events or objectives, however they filter or sort. Nobody sees another team's totals, or sees or changes its budgets.
2. The total under a page is the sum of the amounts on that page, to the cent.
3. An event's shares add up to its amount, and any leftover cents all go to the objective listed first.
4. A saved view matches the same events as when it was saved, even if its filter would now be refused. A rename never changes which events it matches, with or without `include_new`.
5. A view's spreadsheet has all of that view's spending, and counts none of it twice.
6. A request that's retried under the same idempotency key doesn't record the spending twice.
7. Once the admin has replaced a token or removed a member, nothing more is saved with that token.
8. One team's slow searches don't hold up another team.
9. No admin's or member's request is answered as though one of its query parameters hadn't been sent, on any route.
10. A new team's searches, views, totals and downloads are about as quick as an older team's of the same size, with no upkeep by hand.
11. However they're grouped, totals count each cent of the matching events exactly once, so a view's totals add up to its spreadsheet.
12. An objective's `spent_cents` is its own total for those months, and `left_cents` is its budget less that.
13. Every figure in a reply or a download is exact. One that would hold a figure beyond 9,007,199,254,740,991 either side of zero is refused.
14. A rename moves no money: each objective has the same spending and budgets as before, to the cent.
15. No two of a team's objectives ever have the same name, even if requests arrive at once.
16. Nobody renames another team's objective, or learns its name by trying a rename.
17. No rename makes a reader's pages skip or repeat anything without telling them.
18. No request makes two of a team's objectives newly alike, as README.md judges their names.

## Other rules
- A view is frozen, and only looks at later events if it's read with `include_new`.
- With `include_new`, a view of "Lanch" gains the renamed objective's later events, and those of a new objective that's added as Lanch. A view shows and sorts by the current names, and its `filter` reads back as it was written.
- A download has the names from the moment of its search, even if an objective is renamed while it's sent. Each page has the names of its own moment. A `next` that a rename has ended stays ended, even if the name is changed back.
- An event isn't split across teams. Each team records its own part of a shared cost.
- A page shows and totals whole events, with all their shares, even under a filter on one objective. Totals choose whole events too, and count each share under its own objective.
- A budget belongs to the team, and any member can replace or remove it. It never stops an event being recorded. A budget of 0 is a budget.
- Only the figures in a reply can get it refused as too large. So a page isn't refused for a line on another page, and a download isn't refused for a total that it doesn't have.
- A team with 400,000 events and 20 objectives gets its totals within 3 seconds under any one test on objectives, by any route, alone or beside other teams.
- Each page of totals or budgets is as of its own moment, so `all_pages_cents` can change between pages. Its `next` only works with the same `by`.
- The keys in `by` are exact, with no spaces around them. A blank `from` or `to` isn't a month, and gets 400.
- There's one kind of member, so finance staff and team leads have the same rights. Someone who works for two teams has two accounts.
- An event can't be edited or deleted, and an objective can't be deleted, since that would change what saved views match. To correct an event, record its negative with the same shares, and then the right one.
- An amount is at most 10^12 cents either side of zero, and may be zero. An event has 1 to 50 objectives, none listed twice, and each weight is from 1 to 10^12.
- A date may be in the future. Its year is from 1 to 9999.
- Each team's events are numbered from 1, in the order that they were recorded.
- A name or a category has 1 to 100 characters, with no space at either end. A category is any such text, and "Travel" isn't "travel", except to `contains`, `starts_with` and `like`, which ignore the case of ASCII letters.
- Categories, and the names of teams and views, are different even if they look alike, as "Café" is when its é is typed as one character or as two. A filter tells an objective's spellings apart too.
- A name that's taken gets 409. A team's is unique among teams, an objective's in its team, and a view's among its member's views.
- Another team's event or objective, or another member's view, gets 404. Another team's objective in a new event gets the same 400 as one that doesn't exist.
- How long a search takes needn't be hidden from other teams.
- Events that tie in a sort are ordered by number, in the direction of the last sort key. A split event sorts by whichever of its objectives comes first in that order. Text sorts by the database's collation, but a filter's `<` and `>` compare its bytes.
- A view belongs to the member who saved it, and is deleted with them. It can't be edited. Its filter and its sort order each have at most 10,000 bytes, and one that isn't valid is refused when it's saved.
- A spreadsheet is CSV, in cents, and a view's events have a line for each share. A figure is always plain digits, though Excel rounds one that has 16. Text that a spreadsheet would run as a formula, or read as a number, gets a ' before it, and so does such a formula after a semicolon, a tab or a line break. A download has 30 minutes.
- The admin's token reads no spending, but can issue any member's token. A new token ends the member's last one. A request that's still waiting with the old one gets 401, and a download is cut off within about 30 seconds.
- An idempotency key belongs to the member who sent it, and is remembered for a day. Another request under it gets 409, unless the first was refused.
- Each copy of the server runs up to 4 of a team's reads and 4 of its writes at once. The rest wait, and get 429 after 20 seconds. It runs the searches for 2 of a team's downloads at once, and the rest wait for those.
- Beyond that, members are trusted not to flood the service, so there's no quota or rate limit.
