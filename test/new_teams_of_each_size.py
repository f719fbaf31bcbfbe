#!/usr/bin/env python3
"""Checks that searches, totals and budgets are quick by each route, from the moment that a team's
events are there. It tries teams of several sizes, with several kinds of neighbors, and never
analyzes the database for the team that's asking. As on a real server, connections outlive their old
plans."""
import statistics

from service import (
    Team, add_small_teams, analyze, any_of, call, psql, running, search_path, send, timed, totals_path,
    within,
)

SEARCHES = [
    ("", ""),
    ("", "objective.name"),
    ('category = "ads" and date >= 2026-03-01 and date < 2026-09-01', "-objective.id,number"),
    ('objective.name = "Goal 0"', ""),
    ('objective.id = "GOAL"', "objective.name"),
    ('objective.name = "Goal 0" and objective.name contains "1"', "-amount_cents"),
    (f"not ({any_of(2)})", "category"),
    (any_of(12), "objective.name"),
    ('objective.any(name = "Goal 3" and ^amount_cents > 30000)', "number"),
    ('objective.any(name < ^category and name = "Goal 3") or number = 3', "id"),
]

TOTALED_FILTERS = [
    "",
    'category = "ads" and date >= 2026-03-01 and date < 2026-04-01',
    'objective.name = "Goal 0"',
    'not (objective.name = "Goal 0" or objective.name = "Goal 1")',
]


def check_searches(team):
    def promptly(what, request, limit=0.5):
        return within(limit, f"at {team.events} events, {what}", request)

    for filter, sort in SEARCHES:
        filter = filter.replace("GOAL", team.goals[0])
        what = f"[{filter}] sorted by [{sort}]"
        search = search_path(filter, sort)
        first_page = promptly(what, lambda: call(team.token, f"{search}&limit=3"))
        after = first_page.get("next", "")
        promptly(f"a later page of {what}", lambda: send(team.token, f"{search}&after={after}"))

        view = promptly(f"saving {what}", lambda: team.save_view(filter, sort))
        for path in [f"{view}/events", f"{view}/events?include_new=true"]:
            promptly(f"a view of {what}", lambda: send(team.token, path))

        limit = 0.5 + team.events / 10_000
        promptly(f"downloading {what}", lambda: send(team.token, f"{view}/events.csv"), limit)


def check_reports(team):
    psql(f"""
        insert into budget select team_id, id, '2026-0' || n, 5000 from objective, generate_series(1, 9) n
        where team_id = '{team.id}' on conflict do nothing""")

    paths = [
        f"{route}?{months}"
        for route in ["/budgets", "/budgets.csv"]
        for months in ["from=2026-03", "from=0001-01&to=9999-12"]
    ]
    for filter in TOTALED_FILTERS:
        view = team.save_view(filter, "objective.name")
        paths += [
            totals_path(filter),
            totals_path(filter, "/totals.csv", by="month,objective,category"),
            f"{view}/totals?by=category,month",
            f"{view}/totals.csv",
        ]

    limit = 0.5 + team.events / 10_000
    for path in paths:
        within(limit, f"at {team.events} events, {path}", lambda: send(team.token, path))


def check_team(team):
    check_searches(team)
    check_reports(team)


def check_single_events(team, older):
    """Recording an event and reading one each take the team about as long as the older one."""

    def record(team):
        return lambda: team.record_up_to(team.events + 1)

    def read(team):
        id = call(team.token, "/events?limit=1")["items"][0]["id"]
        return lambda: send(team.token, f"/events/{id}")

    for kind in [record, read]:
        requests = [kind(team), kind(older)]
        times = [[timed(request)[1] for request in requests] for _ in range(40)]
        ours, theirs = map(statistics.median, zip(*times))
        assert ours < 1.5 * theirs + 0.001, (kind.__name__, ours, theirs)


def check():
    # The first team of all, which begins to search while the tables are nearly empty.
    first = Team()
    for events in [5, 3000, 20_000]:
        check_team(first.load_up_to(events))

    # Newcomers beside that one large team.
    analyze()
    check_team(Team().load_up_to(600))
    newcomer = Team().load_up_to(7900)
    check_team(newcomer)
    check_single_events(newcomer, first)
    check_team(Team().load_up_to(9000))

    # Newcomers that are far larger than the average team.
    add_small_teams(400)
    analyze()
    check_team(Team().load_up_to(7999))
    check_team(Team().load_up_to(9000))
    check_team(Team().load_up_to(16_000))


with running():
    check()
