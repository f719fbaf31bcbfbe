# Notes

## Rules that must always hold
1. Nobody sees or changes another team's events, objectives, totals or budgets, or learns of them by filtering, sorting or trying a rename.
2. Every figure in a reply or a download is exact, and the total under a page is the sum of the amounts on that page. A reply or a download that would hold a figure beyond 9,007,199,254,740,991 either side of zero is refused.
3. An event's shares add up to its amount, and any leftover cents all go to the objective listed first.
4. A view's spreadsheet counts each cent of the matching events exactly once, and so do any totals, however they're grouped. So a view's totals add up to its spreadsheet.
5. An objective's `spent_cents` is its own total for those months, and `left_cents` is its budget less that.
6. A saved view matches the same events as when it was saved, even if its filter would now be refused.
7. A rename moves no money. Each objective has the same spending and budgets as before, and each view matches the same events, with or without `include_new`.
8. No rename makes a reader's pages skip or repeat anything without telling them.
9. No two of a team's objectives ever have the same name, and no request makes two newly alike, as README.md judges names. That holds even if requests arrive at once.
10. A request that's retried under the same idempotency key doesn't record the spending twice.
11. Once the admin has replaced a token or removed a member, nothing more is saved with that token.
12. No admin's or member's request is answered as though one of its query parameters hadn't been sent, on any route.
13. One team's slow searches don't hold up another team.
14. A new team's searches, views, totals and downloads are about as quick as an older team's of the same size, with no upkeep by hand.

## Other rules

### Members
- There's one kind of member, so finance staff and team leads have the same rights. Someone who works for two teams has two accounts.
- The admin's token reads no spending, but can issue any member's token. A new token ends the member's last one. A request that's still waiting with the old one gets 401, and a download is cut off within about 30 seconds.
- Another team's event or objective, or another member's view, gets 404. Another team's objective in a new event gets the same 400 as one that doesn't exist.

### Names
- A name or a category has 1 to 100 characters, with no space at either end. A category is any such text.
- Text is compared exactly as it was sent, so "Travel" isn't "travel". The exceptions are README.md's rule for objectives' names, and `contains`, `starts_with` and `like`, which ignore the case of ASCII letters.
- A team's name is unique among teams, and a view's among its member's views. One that's taken gets 409.

### Events
- An amount is at most 10^12 cents either side of zero, and may be zero. An event has 1 to 50 objectives, none listed twice, and each weight is from 1 to 10^12.
- A date may be in the future. Its year is from 1 to 9999.
- Each team's events are numbered from 1, in the order that they were recorded.
- An event isn't split across teams. Each team records its own part of a shared cost.
- An event can't be edited or deleted. To correct one, record its negative with the same shares, and then the right one.

### Searches and views
- A page shows and totals whole events, with all their shares, even under a filter on one objective.
- Events that tie in a sort are ordered by number, in the direction of the last sort key. A split event sorts by whichever of its objectives comes first in that order. Text sorts by the database's collation, but a filter's `<` and `>` compare its bytes.
- A view belongs to the member who saved it, and is deleted with them. It can't be edited. Its filter and its sort order each have at most 10,000 bytes, and one that isn't valid is refused when it's saved.
- A view sorts by the current names, and its `filter` reads back as it was written.

### Totals and budgets
- The keys in `by` are exact, with no spaces around them. A blank `from` or `to` isn't a month, and gets 400.
- Any member can replace or remove one of the team's budgets. A budget of 0 is a budget, and spending may go over a budget.
- Only the figures in a reply can get it refused as too large. So a page isn't refused for a line on another page, and a download isn't refused for a total that it doesn't have.

### Pages and downloads
- Each page has the names and figures of its own moment, so `all_pages_cents` can change between pages. A download has the names from the moment of its search, even if an objective is renamed while it's sent.
- A `next` from totals only works with the same `by`. A `next` that a rename has ended stays ended, even if the name is changed back.
- A spreadsheet's figures are always plain digits, though Excel rounds one that has 16. Text that a spreadsheet would run as a formula, or read as a number, gets a ' before it, and so does such a formula after a semicolon, a tab or a line break.
- A download has 30 minutes.

### Retries and load
- An idempotency key belongs to the member who sent it, and is remembered for a day. Another request under it gets 409, unless the first was refused. A request for a token ignores its key, so a retry issues a new one.
- Each copy of the server runs up to 4 of a team's reads and 4 of its writes at once. The rest wait, and get 429 after 20 seconds. It runs the searches for 2 of a team's downloads at once, and the rest wait for those. There's no other quota or rate limit, since members are trusted not to flood the service.
