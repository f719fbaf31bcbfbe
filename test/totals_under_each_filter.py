#!/usr/bin/env python3
"""Checks that a large team's totals are quick under each kind of test on objectives, by each route
and beside each kind of neighbor, and that the routes agree. slow/large_totals.py has a larger one."""
import csv
import io
import itertools
import json

from service import (
    Team, add_small_teams, add_teams_with_objectives, among_goals, analyze, running, send,
    totals_path, within,
)

ANY_GOAL = 'objective.name starts_with "Goal"'

# Whatever Postgres expects of them, these pass anything from none of the events to all.
FILTERS = [
    ANY_GOAL,
    f"not {ANY_GOAL}",
    among_goals(3),
    among_goals(12),
    'objective.name = "Goal 1"',
    'objective.name != "Goal 1"',
    'objective.name > "B"',
    'objective.name contains "Goal"',
    'objective.name like "Goal 1_"',
    "objective.id in (IDS)",
    "objective.name < category",
    'objective.any(name starts_with "Goal" and ^amount_cents > 55000)',
    f"{ANY_GOAL} and date >= 2026-02-01 and date < 2026-03-01",
    f"{ANY_GOAL} and date = 2026-02-01",
    'category like "%a%"',
]

GROUPINGS = itertools.cycle(["objective", "category,objective", "objective", "month"])


def check_each_filter(team):
    def get(path):
        limit = 1 + team.events / 200_000
        return within(limit, f"at {team.events} events, [{filter}] by {path}", lambda: send(team.token, path))

    for filter, by in zip(FILTERS, GROUPINGS):
        filter = filter.replace("IDS", json.dumps(team.goals)[1:-1])
        view = team.save_view(filter)
        page, sheet = json.loads(get(totals_path(filter, by=by))), get(totals_path(filter, "/totals.csv", by=by))
        assert json.loads(get(f"{view}/totals?by={by}")) == page
        assert get(f"{view}/totals.csv?by={by}&include_new=true") == sheet

        cents = [int(row["cents"]) for row in csv.DictReader(io.StringIO(sheet.decode()))]
        assert cents == [line["cents"] for line in page["items"]] and sum(cents) == page["all_pages_cents"]


if __name__ == "__main__":
    with running():
        large = Team().load_up_to(60_000)
        check_each_filter(large)

        add_teams_with_objectives(50)
        analyze()
        check_each_filter(large)

        add_small_teams(400)
        analyze()
        check_each_filter(large)
