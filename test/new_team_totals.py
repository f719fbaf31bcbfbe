#!/usr/bin/env python3
"""Checks that totals and budgets are quick by each route, from the moment that a team's events are
there. Like any_new_team.py, it never analyzes the database for the team that's asking."""
import urllib.parse

from service import Team, add_small_teams, analyze, psql, running, send, within

FILTERS = [
    "",
    'category = "ads" and date >= 2026-03-01 and date < 2026-04-01',
    'objective.name = "Goal 0"',
    'not (objective.name = "Goal 0" or objective.name = "Goal 1")',
]


def check_reports(team):
    psql(f"""
        insert into budget select team_id, id, '2026-0' || n, 5000 from objective, generate_series(1, 9) n
        where team_id = '{team.id}' on conflict do nothing""")

    paths = [
        f"{route}?{months}"
        for route in ["/budgets", "/budgets.csv"]
        for months in ["from=2026-03", "from=0001-01&to=9999-12"]
    ]
    for filter in FILTERS:
        chosen = urllib.parse.urlencode({"filter": filter})
        view = team.save_view(filter, "objective.name")
        paths += [
            f"/totals?{chosen}",
            f"/totals.csv?{chosen}&by=month,objective,category",
            f"{view}/totals?by=category,month",
            f"{view}/totals.csv",
        ]

    limit = 0.5 + team.events / 10_000
    for path in paths:
        within(limit, f"at {team.events} events, {path}", lambda: send(team.token, path))


with running():
    first = Team()
    for events in [5, 3000, 20_000]:
        check_reports(first.load_up_to(events))

    analyze()
    check_reports(Team().load_up_to(7900))

    add_small_teams(400)
    analyze()
    check_reports(Team().load_up_to(7999))
    check_reports(Team().load_up_to(9000))
