#!/usr/bin/env python3
"""Checks that each kind of search is quick by each route, from the moment that a team's events are
there. It tries teams of several sizes, with several kinds of neighbors, and never analyzes the
database for the team that's asking. As on a real server, connections outlive their old plans."""
import statistics

from service import Team, add_small_teams, analyze, any_of, call, running, search_path, send, timed, within

SEARCHES = [
    ("", ""),
    ("", "objective.name"),
    ('category = "ads" and date >= 2026-03-01 and date < 2026-09-01', "-objective.id,number"),
    ('objective.name = "Goal 0"', ""),
    ('objective.id = "GOAL"', "objective.name"),
    ('objective.name = "Goal 0" and objective.name contains "1"', "-amount_cents"),
    (f"not ({any_of(2)})", "category"),
    (any_of(12), "objective.name"),
    ('objective.any(name = "Goal 3" and ^amount_cents > 30000)', "number"),
    ('objective.any(name < ^category and name = "Goal 3") or number = 3', "id"),
]


def check_searches(team):
    def promptly(what, request, limit=0.5):
        return within(limit, f"at {team.events} events, {what}", request)

    for filter, sort in SEARCHES:
        filter = filter.replace("GOAL", team.goals[0])
        what = f"[{filter}] sorted by [{sort}]"
        search = search_path(filter, sort)
        first_page = promptly(what, lambda: call(team.token, f"{search}&limit=3"))
        after = first_page.get("next", "")
        promptly(f"a later page of {what}", lambda: send(team.token, f"{search}&after={after}"))

        view = promptly(f"saving {what}", lambda: team.save_view(filter, sort))
        for path in [f"{view}/events", f"{view}/events?include_new=true"]:
            promptly(f"a view of {what}", lambda: send(team.token, path))

        limit = 0.5 + team.events / 10_000
        promptly(f"downloading {what}", lambda: send(team.token, f"{view}/events.csv"), limit)


def check_single_events(team, older):
    """Recording an event and reading one each take the team about as long as the older one."""

    def record(team):
        return lambda: team.record_up_to(team.events + 1)

    def read(team):
        id = call(team.token, "/events?limit=1")["items"][0]["id"]
        return lambda: send(team.token, f"/events/{id}")

    for kind in [record, read]:
        requests = [kind(team), kind(older)]
        times = [[timed(request)[1] for request in requests] for _ in range(40)]
        ours, theirs = map(statistics.median, zip(*times))
        assert ours < 1.5 * theirs + 0.001, (kind.__name__, ours, theirs)


def check():
    # The first team of all, which begins to search while the tables are nearly empty.
    first = Team()
    for events in [5, 3000, 20_000]:
        check_searches(first.load_up_to(events))

    # Newcomers beside that one large team.
    analyze()
    check_searches(Team().load_up_to(600))
    newcomer = Team().load_up_to(7900)
    check_searches(newcomer)
    check_single_events(newcomer, first)
    check_searches(Team().load_up_to(9000))

    # Newcomers that are far larger than the average team.
    add_small_teams(400)
    analyze()
    check_searches(Team().load_up_to(7999))
    check_searches(Team().load_up_to(16_000))


with running():
    check()
