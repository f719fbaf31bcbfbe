#!/usr/bin/env python3
"""Checks that a team which joins ten older ones can search by objective straight away, and gets
exactly the right events. It records them by requests, and the older teams have to stay as quick.
new_teams_of_each_size.py times many more requests, but doesn't check their answers."""
import json

from service import Team, analyze, running, search_path, send, timed, within

GOAL_0 = 'objective.name = "Goal 0"'
PROMPTLY = 0.5  # seconds


def get(team, path, limit=PROMPTLY):
    return within(limit, f"at {team.events} events, {path}", lambda: send(team.token, path))


def page_at(team, path):
    page = json.loads(get(team, path))
    return [event["number"] for event in page["items"]], page["total_cents"], "next" in page


def with_goal_0(events):
    return [n for n in range(events, 0, -1) if n % 20 in (0, 19)]


def check():
    older = [Team().load_up_to(10_000) for _ in range(10)][0]
    analyze()
    older_paths = [search_path(GOAL_0), search_path("", "objective.name")]
    before = [timed(lambda: send(older.token, path)) for path in older_paths]

    at_500 = (with_goal_0(500), 1297500, False)
    first = Team().record_up_to(500)
    assert page_at(first, search_path(GOAL_0)) == at_500

    at_2000 = (with_goal_0(2000), 20190000, False)
    first.record_up_to(2000)
    assert page_at(first, search_path(GOAL_0)) == at_2000
    assert page_at(first, search_path(f'objective.id = "{first.goals[0]}"')) == at_2000
    assert page_at(first, search_path("", "objective.name")) == (at_2000[0][::-1], 20190000, True)
    assert page_at(first, search_path(f"not {GOAL_0}", limit=3)) == ([1998, 1997, 1996], 599100, True)

    view = within(PROMPTLY, "saving a view", lambda: first.save_view(GOAL_0))
    assert page_at(first, f"{view}/events") == at_2000
    lines = get(first, f"{view}/events.csv").decode().splitlines()[1:]
    assert len(lines) == 400 and lines[0] == "2000,2027-01-05,travel,Goal 0,100000"
    assert sum(int(line.split(",")[-1]) for line in lines) == 20190000

    second = Team().record_up_to(500)
    assert page_at(second, search_path(GOAL_0)) == at_500
    assert page_at(first, search_path(GOAL_0)) == at_2000

    for path, (reply, seconds) in zip(older_paths, before):
        assert get(older, path, limit=1.5 * seconds + 0.1) == reply


with running():
    check()
