#!/usr/bin/env python3
"""Checks that ordinary searches of a large team are quick on a database with its default settings.
A scene's statements take no time, so this needs the built server, and psql to add the events."""
import json

from service import (
    DATABASE_URL, PORT, Team, among_goals, any_of, call, goal_names, running, search_path, send, timed,
    within,
)

# A second copy, whose operator has turned the JIT off.
TUNED_URL = DATABASE_URL + ("&" if "?" in DATABASE_URL else "?") + "options=-c%20jit%3Doff"
TUNED_PORT = PORT + 1
TRIES = 5


def check_ten_names(team):
    expected = send(team.token, search_path(among_goals(10), "objective.name"))
    assert len(json.loads(expected)["items"]) == 200

    def search():
        assert send(team.token, search_path(any_of(10), "objective.name")) == expected

    within(1, "a search for ten names", search, TRIES)


def check_as_quick_as_tuned(team, path):
    for _ in range(TRIES):
        expected, tuned_seconds = timed(lambda: send(team.token, path, port=TUNED_PORT))
        reply, seconds = timed(lambda: send(team.token, path))
        assert reply == expected
        if seconds < 1.5 * tuned_seconds + 0.25:
            return
    raise SystemExit(f"{path[:80]} took {seconds:.1f} s, and {tuned_seconds:.1f} s with no JIT")


def check_each_route(team):
    none_of = " and ".join(f'not objective.name = "{name}"' for name in goal_names(25))
    pairs = " or ".join(f'objective.any(name = "{name}" and ^number > 9)' for name in goal_names(12))
    for filter, sort in [
        (any_of(3), "objective.name"),
        (any_of(24), "objective.name"),
        (none_of, "category,-amount_cents"),
        (f"date >= 2026-12-01 and ({pairs})", "-objective.id"),
    ]:
        events = f"{team.save_view(filter, sort)}/events"
        search = search_path(filter, sort)
        for path in [
            search,
            f"{search}&after={call(team.token, search)['next']}",
            events,
            f"{events}?include_new=true",
            f"{events}.csv",
        ]:
            check_as_quick_as_tuned(team, path)


with running([DATABASE_URL, TUNED_URL], autovacuum=True):
    large = Team(goal_names(50)).load_up_to(30_000)
    check_each_route(large)
    check_ten_names(large)
