#!/usr/bin/env python3
"""Checks that a team with thousands of objectives can rename them quickly and often, and that its
saved views then give the same replies, and are still quick."""
from concurrent.futures import ThreadPoolExecutor

from service import GOALS, Refusal, Team, longest_name, psql, running, send, within

FILTERS = [
    'objective.name = "Goal 0"',
    'not objective.name in ("Goal 1", "Goal 2")',
    'objective.any(name < ^category and name = "Goal 3") or number = 3',
]


def status_of_rename(team, goal, name):
    try:
        team.rename(goal, name)
        return 200
    except Refusal as refusal:
        return refusal.status


def check(events):
    team = Team()
    psql(f"""
        insert into objective (team_id, name)
        select '{team.id}', 'Other ' || n from generate_series(1, 5000) n""")
    team.load_up_to(events)

    # These replies have no names, so a rename mustn't change them at all.
    views = [team.save_view(filter) for filter in FILTERS]
    totals = {view: send(team.token, f"{view}/totals?by=category,month") for view in views}

    with ThreadPoolExecutor(8) as pool:
        statuses = pool.map(lambda goal: status_of_rename(team, goal, "Same"), team.goals)
    assert sorted(statuses) == [200] + [409] * (GOALS - 1)

    for n in range(500):
        goal, name = team.goals[n % GOALS], longest_name(n)
        assert within(0.5, "a rename", lambda: team.rename(goal, name)) == {"id": goal, "name": name}

    limit = 1 + events / 5000
    for view in views:
        for path in ["events", "events?include_new=true", "events.csv", "totals"]:
            reply = within(limit, f"at {events} events, {path}", lambda: send(team.token, f"{view}/{path}"))
            assert "💶".encode() in reply and b"Goal" not in reply
        assert send(team.token, f"{view}/totals?by=category,month") == totals[view]


def check_many_long_names():
    """Each of these has to be read, to see whether it looks like a new name."""
    team = Team()
    psql(f"""
        insert into objective (team_id, name)
        select '{team.id}', repeat('e\u0301', 47) || n from generate_series(1, 5000) n""")
    for name, status in [("\u00e9" * 47 + "5000", 409), (longest_name(0), 200)]:
        assert within(1, "a rename", lambda: status_of_rename(team, team.goals[0], name)) == status


with running():
    for events in [7000, 10_000]:  # Only the second is enough for the team to be analyzed.
        check(events)
    check_many_long_names()
