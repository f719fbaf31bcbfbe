# Notes

## Open questions about the spec
1. **Does a saved view pick up events that are recorded later?** The spec says that it "matches the same events as when it was saved", so it doesn't. But leads reuse views every month, so `?include_new=true` runs the same filter over later events too. Should that be the default?
2. **What if more than one cent is left over?** The spec speaks of one. They all go to the objective listed first, so 101 cents split three ways is 35, 33 and 33.
3. **Can an event be split across several teams' objectives?** The spec has teams own events, so it can't. Each team records its own part of a shared cost.
4. **Under a filter on an objective, does a split event count in full?** It does. A page shows whole events, with all their shares, and its total is the sum of the amounts that it shows.
5. **May finance staff do more than team leads?** The spec gives them no different rights, and says that a caller sees only their own team's spending. So both are just members of one team. Someone who works for two teams has two accounts.

## Rules that must always hold
1. Nobody sees or changes another team's events or objectives, however they filter or sort.
2. The total under a page is the sum of the amounts on that page, to the cent.
3. An event's shares add up to its amount, and the leftover goes to the objective listed first.
4. A saved view matches the same events as when it was saved.
5. A view's spreadsheet has all of that view's spending, and counts none of it twice.
6. A request that's retried under the same idempotency key doesn't record the spending twice.

## Other rules
