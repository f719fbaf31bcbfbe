#!/usr/bin/env python3
"""Checks that one team's slow searches don't hold up another team. A scene's statements take no
time, so this needs the built server."""
import functools
import secrets
import select
import time

import service
from service import ADMIN_TOKEN, MAX_SHARES, Team, finish, longest_name, running, search_path, totals_path

CONNECTIONS = 16  # to the database
PROMPTLY = 15  # seconds, which is half of the time that a search may take

# Each of this script's requests fails unless it's answered promptly.
begin = functools.partial(service.begin, timeout=PROMPTLY)
send = functools.partial(service.send, timeout=PROMPTLY)
call = functools.partial(service.call, timeout=PROMPTLY)

# As a pattern, this category matches each objective's name, but only after 50 false starts. The
# filter tries that 400 times for each of an event's 50 objectives, and then rejects it. That takes
# about half a second for each event.
CATEGORY = "%" + "💶" * 49 + "__"
SLOW_FILTER = "objective.any(" + "name like ^category and " * 400 + "^category like name)"
SLOW_EVENTS = 100


def team_with(events):
    """Its events are each 100 cents, split 50 ways."""
    team = Team([longest_name(n, digits=2) for n in range(MAX_SHARES)])
    shares = [{"objective_id": id} for id in team.goals]
    event = {"amount_cents": 100, "category": CATEGORY, "date": "2027-01-01", "shares": shares}
    for _ in range(events):
        call(team.token, "/events", event)
    return team


def check():
    team = team_with(SLOW_EVENTS)
    slow_leads = [team.add_member() for _ in range(CONNECTIONS)]
    views = [call(lead, "/views", {"name": "Slow", "filter": SLOW_FILTER}) for lead in slow_leads]

    bo = team_with(1).token
    totals = [totals_path(SLOW_FILTER), "/views/ID/totals.csv"]
    for path in [search_path(SLOW_FILTER), "/views/ID/events", *totals, "/views/ID/events.csv"]:
        slow = [begin(lead, path.replace("ID", view["id"])) for lead, view in zip(slow_leads, views)]
        time.sleep(2)

        assert call(bo, "/events")["total_cents"] == 100
        view = call(bo, "/views", {"name": secrets.token_hex(8)})
        assert len(send(bo, f"/views/{view['id']}/events.csv").splitlines()) == 51
        for report in ["/totals.csv", "/budgets.csv?from=2027-01"] * 4:  # to reach each core
            assert len(send(bo, report).splitlines()) == 51
        assert len(call(ADMIN_TOKEN, "/teams")["items"]) == 2

        # The slow team can go on recording, and its downloads don't hold up its searches.
        call(slow_leads[0], "/objectives", {"name": secrets.token_hex(8)})
        if path.endswith(".csv"):
            assert call(slow_leads[0], "/events")["total_cents"] == 100 * SLOW_EVENTS

        # None of that shows anything unless the slow searches are all still waiting for an answer.
        answered, _, _ = select.select([connection.sock for connection in slow], [], [], 0)
        assert not answered

        # It isn't kept waiting for the searches that it has given up on.
        for connection in slow:
            connection.close()
        assert call(slow_leads[0], "/events")["total_cents"] == 100 * SLOW_EVENTS
        assert len(send(slow_leads[0], "/totals.csv").splitlines()) == 51

    # A team that sends many ordinary requests at once has them all answered.
    paths = ["/events", f"/views/{view['id']}/events.csv"]
    burst = [begin(bo, path) for path in paths * 50]
    burst += [begin(bo, "/objectives", {"name": f"New {n}"}) for n in range(50)]
    for connection in burst:
        finish(connection)


with running(autovacuum=True):
    check()
