#!/usr/bin/env python3
"""Checks that totals over 400,000 events are right and quick under one test on objectives, for a
database's only team, and again once other teams have objectives. It takes a few minutes:

    stet build && DATA=$(mktemp -d) PROGRAM=tmp/main PORT=8090 kit/bin/with-database slow/large_totals.py
"""
import pathlib
import sys

sys.path.append(str(pathlib.Path(__file__).resolve().parents[1] / "test"))
from service import Team, add_teams_with_objectives, among_goals, analyze, call, running, totals_path, within


def check_broad(team):
    view = team.save_view('objective.name != "Goal 1"').replace("/events", "/totals")
    for path, all_pages, goal_1, goal_19 in [
        (totals_path('objective.name starts_with "Goal"'), 11519461800, (490593300, 31110), (703936200, 53333)),
        (totals_path(among_goals(12)), 9087353400, (490593300, 31110), (383948900, 35553)),
        (view, 11327490000, (298621500, 24443), (703936200, 53333)),
    ]:
        page = within(3, path, lambda: call(team.token, path))
        lines = {line["objective"]["name"]: (line["cents"], line["events"]) for line in page["items"]}
        assert len(page["items"]) == 20 and page["all_pages_cents"] == all_pages
        assert (lines["Goal 1"], lines["Goal 19"]) == (goal_1, goal_19)


with running():
    large = Team()
    for events in range(1000, 400_001, 1000):
        large.load_up_to(events)
    check_broad(large)

    add_teams_with_objectives(50)
    analyze()
    check_broad(large)
