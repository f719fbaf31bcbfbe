#!/usr/bin/env python3
"""Checks that ordinary searches of a large team are quick on a database with its default settings.
A scene's statements take no time, so this needs the built server, and psql to add the events."""
import json
import os
import secrets
import subprocess
import time
import urllib.parse
import urllib.request

ADMIN_TOKEN = secrets.token_hex(16)
DATABASE_URL = os.environ["DATABASE_URL"]
PORT = int(os.environ["PORT"])
TUNED_PORT = PORT + 1  # a second copy, whose operator has turned the JIT off
EVENTS, OBJECTIVES = 30_000, 50
TRIES = 5  # Other scripts run beside this one, so a request only has to be quick once.


def send(token, path, body=None, port=PORT):
    request = urllib.request.Request(
        f"http://127.0.0.1:{port}{path}",
        data=None if body is None else json.dumps(body).encode(),
        headers={"Authorization": f"Bearer {token}", "Content-Type": "application/json"},
    )
    with urllib.request.urlopen(request, timeout=60) as reply:
        return reply.read()


def call(*args):
    return json.loads(send(*args))


def wait_until_up(port):
    for _ in range(300):
        try:
            return send(ADMIN_TOKEN, "/healthz", port=port)
        except OSError:
            time.sleep(0.1)
    raise SystemExit("the server didn't start")


def new_large_team():
    """Returns a member's token. Each of the team's events has one to three objectives."""
    team = call(ADMIN_TOKEN, "/teams", {"name": "Large"})["id"]
    member = call(ADMIN_TOKEN, f"/teams/{team}/members", {"name": "Lead"})["id"]
    token = call(ADMIN_TOKEN, f"/members/{member}/token", {})["token"]
    for n in range(OBJECTIVES):
        call(token, "/objectives", {"name": f"Goal {n}"})

    statements = f"""
        with added as (
          insert into event (team_id, number, date, category, amount_cents)
          select team.id, n, date '2026-01-01' + n % 365, 'travel', 600
          from team, generate_series(1, {EVENTS}) n returning *)
        insert into share
        select added.team_id, added.id, position, objective.id, 600 / (1 + number % 3)
        from added cross join generate_series(0, number % 3) position
        join objective on name = 'Goal ' || (number + position * (1 + number / 50 % 24)) % {OBJECTIVES}"""
    subprocess.run(["psql", "--quiet", "--command", statements, DATABASE_URL], check=True)
    return token


def search_path(filter, sort):
    return "/events?" + urllib.parse.urlencode({"filter": filter, "sort": sort})


def goals(count):
    return [f'"Goal {n}"' for n in range(count)]


def any_of(count):
    return " or ".join(f"objective.name = {goal}" for goal in goals(count))


def timed(token, path, port=PORT):
    sent_at = time.monotonic()
    reply = send(token, path, port=port)
    return reply, time.monotonic() - sent_at


def check_ten_names(token):
    listed = f"objective.name in ({', '.join(goals(10))})"
    expected = send(token, search_path(listed, "objective.name"))
    assert len(json.loads(expected)["items"]) == 200

    for _ in range(TRIES):
        reply, seconds = timed(token, search_path(any_of(10), "objective.name"))
        assert reply == expected
        if seconds < 1:
            return
    raise SystemExit(f"a search for ten names took {seconds:.1f} s")


def check_as_quick_as_tuned(token, path):
    for _ in range(TRIES):
        expected, tuned_seconds = timed(token, path, TUNED_PORT)
        reply, seconds = timed(token, path)
        assert reply == expected
        if seconds < 1.5 * tuned_seconds + 0.25:
            return
    raise SystemExit(f"{path[:80]} took {seconds:.1f} s, and {tuned_seconds:.1f} s with no JIT")


def check_each_route(token):
    none_of = " and ".join(f"not objective.name = {goal}" for goal in goals(25))
    pairs = " or ".join(f"objective.any(name = {goal} and ^number > 9)" for goal in goals(12))
    for filter, sort in [
        (any_of(3), "objective.name"),
        (any_of(24), "objective.name"),
        (none_of, "category,-amount_cents"),
        (f"date >= 2026-12-01 and ({pairs})", "-objective.id"),
    ]:
        view = call(token, "/views", {"name": secrets.token_hex(8), "filter": filter, "sort": sort})
        events = f"/views/{view['id']}/events"
        search = search_path(filter, sort)
        for path in [
            search,
            f"{search}&after={call(token, search)['next']}",
            events,
            f"{events}?include_new=true",
            f"{events}.csv",
        ]:
            check_as_quick_as_tuned(token, path)


def start(port, database_url):
    settings = {"ADMIN_TOKEN": ADMIN_TOKEN, "PORT": str(port), "DATABASE_URL": database_url}
    return subprocess.Popen([os.environ["PROGRAM"]], env={**os.environ, **settings})


tuned_url = DATABASE_URL + ("&" if "?" in DATABASE_URL else "?") + "options=-c%20jit%3Doff"
servers = [start(PORT, DATABASE_URL), start(TUNED_PORT, tuned_url)]
try:
    wait_until_up(PORT)
    wait_until_up(TUNED_PORT)
    lead = new_large_team()
    check_each_route(lead)
    check_ten_names(lead)
finally:
    for server in servers:
        server.terminate()
    for server in servers:
        server.wait()
