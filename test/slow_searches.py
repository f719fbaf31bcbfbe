#!/usr/bin/env python3
"""Checks that one team's slow searches don't hold up another team. A scene's statements take no
time, so this needs the built server."""
import http.client
import json
import os
import secrets
import select
import subprocess
import time
import urllib.parse

ADMIN_TOKEN = secrets.token_hex(16)
CONNECTIONS = 16  # to the database
PROMPTLY = 15  # seconds, which is half of the time that a search may take

# As a pattern, this category matches each objective's name, but only after 50 false starts. The
# filter tries that 400 times for each of an event's 50 objectives, and then rejects it. That takes
# about half a second for each event.
CATEGORY = "%" + "💶" * 49 + "__"
SLOW_FILTER = "objective.any(" + "name like ^category and " * 400 + "^category like name)"
SLOW_EVENTS = 100


def begin(token, path, body=None):
    connection = http.client.HTTPConnection("127.0.0.1", int(os.environ["PORT"]), timeout=PROMPTLY)
    connection.request(
        "GET" if body is None else "POST",
        path,
        None if body is None else json.dumps(body),
        {"Authorization": f"Bearer {token}", "Content-Type": "application/json"},
    )
    return connection


def finish(connection):
    reply = connection.getresponse()
    assert reply.status in (200, 201), reply.status
    return reply.read()


def call(*args):
    return json.loads(finish(begin(*args)))


def wait_until_up():
    for _ in range(300):
        try:
            return finish(begin(ADMIN_TOKEN, "/healthz"))
        except OSError:
            time.sleep(0.1)
    raise SystemExit("the server didn't start")


def new_member(team):
    member = call(ADMIN_TOKEN, f"/teams/{team}/members", {"name": "Lead"})
    return call(ADMIN_TOKEN, f"/members/{member['id']}/token", {})["token"]


def new_team(name, events):
    """Returns the id of a team whose events are each 100 cents, split 50 ways."""
    team = call(ADMIN_TOKEN, "/teams", {"name": name})["id"]
    lead = new_member(team)
    names = [f"{n:02}".rjust(100, "💶") for n in range(50)]
    ids = [call(lead, "/objectives", {"name": name})["id"] for name in names]
    shares = [{"objective_id": id} for id in ids]
    event = {"amount_cents": 100, "category": CATEGORY, "date": "2027-01-01", "shares": shares}
    for _ in range(events):
        call(lead, "/events", event)
    return team


def check():
    team = new_team("Slow", SLOW_EVENTS)
    slow_leads = [new_member(team) for _ in range(CONNECTIONS)]
    views = [call(lead, "/views", {"name": "Slow", "filter": SLOW_FILTER}) for lead in slow_leads]
    search = "/events?" + urllib.parse.urlencode({"filter": SLOW_FILTER})

    bo = new_member(new_team("Other", 1))
    totals = [search.replace("/events", "/totals"), "/views/ID/totals.csv"]
    for path in [search, "/views/ID/events", *totals, "/views/ID/events.csv"]:
        slow = [begin(lead, path.replace("ID", view["id"])) for lead, view in zip(slow_leads, views)]
        time.sleep(2)

        assert call(bo, "/events")["total_cents"] == 100
        view = call(bo, "/views", {"name": secrets.token_hex(8)})
        assert len(finish(begin(bo, f"/views/{view['id']}/events.csv")).splitlines()) == 51
        for report in ["/totals.csv", "/budgets.csv?from=2027-01"] * 4:  # to reach each core
            assert len(finish(begin(bo, report)).splitlines()) == 51
        assert len(call(ADMIN_TOKEN, "/teams")["items"]) == 2

        # The slow team can go on recording, and its downloads don't hold up its searches.
        call(slow_leads[0], "/objectives", {"name": secrets.token_hex(8)})
        if path.endswith(".csv"):
            assert call(slow_leads[0], "/events")["total_cents"] == 100 * SLOW_EVENTS

        # None of that shows anything unless the slow searches are all still waiting for an answer.
        answered, _, _ = select.select([connection.sock for connection in slow], [], [], 0)
        assert not answered

        # It isn't kept waiting for the searches that it has given up on.
        for connection in slow:
            connection.close()
        assert call(slow_leads[0], "/events")["total_cents"] == 100 * SLOW_EVENTS
        assert len(finish(begin(slow_leads[0], "/totals.csv")).splitlines()) == 51

    # A team that sends many ordinary requests at once has them all answered.
    paths = ["/events", f"/views/{view['id']}/events.csv"]
    burst = [begin(bo, path) for path in paths * 50]
    burst += [begin(bo, "/objectives", {"name": f"New {n}"}) for n in range(50)]
    for connection in burst:
        finish(connection)


server = subprocess.Popen([os.environ["PROGRAM"]], env={**os.environ, "ADMIN_TOKEN": ADMIN_TOKEN})
try:
    wait_until_up()
    check()
finally:
    server.terminate()
    server.wait()
