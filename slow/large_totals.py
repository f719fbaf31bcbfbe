#!/usr/bin/env python3
"""Checks that totals over 400,000 events are right and quick under one test on objectives, for a
database's only team, and again beside other teams. It takes a few minutes:

    stet build && DATA=$(mktemp -d) PROGRAM=tmp/main PORT=8090 kit/bin/with-database slow/large_totals.py
"""
import pathlib
import sys
import time
from concurrent.futures import ThreadPoolExecutor

sys.path.append(str(pathlib.Path(__file__).resolve().parents[1] / "test"))
from service import (
    Team, add_small_teams, add_teams_with_objectives, among_goals, analyze, call, running, send, timed,
    totals_path, within,
)
from totals_under_each_filter import ANY_GOAL, check_each_filter


def check_broad(team):
    view = team.save_view('objective.name != "Goal 1"')
    for path, all_pages, goal_1, goal_19 in [
        (totals_path(ANY_GOAL), 11519461800, (490593300, 31110), (703936200, 53333)),
        (totals_path(among_goals(12)), 9087353400, (490593300, 31110), (383948900, 35553)),
        (f"{view}/totals", 11327490000, (298621500, 24443), (703936200, 53333)),
    ]:
        page = within(3, path, lambda: call(team.token, path))
        lines = {line["objective"]["name"]: (line["cents"], line["events"]) for line in page["items"]}
        assert len(page["items"]) == 20 and page["all_pages_cents"] == all_pages
        assert (lines["Goal 1"], lines["Goal 19"]) == (goal_1, goal_19)


def check_narrow(team):
    """A few events mustn't be totaled by reading all of them, which takes several times this long."""
    for filter in ["number = 3", f"number = 3 and {ANY_GOAL}", 'objective.name = "Nothing"']:
        for path in [totals_path(filter), totals_path(filter, "/totals.csv")]:
            within(0.04, path, lambda: send(team.token, path))


def check_busy_teams():
    busy, idle = [Team().load_up_to(60_000) for _ in range(4)], Team()
    with ThreadPoolExecutor(16) as pool:
        pages = pool.map(lambda team: call(team.token, totals_path(among_goals(12))), busy * 4)
        time.sleep(0.1)
        _, seconds = timed(lambda: send(idle.token, "/events"))
        assert all(len(page["items"]) == 20 for page in pages)
    assert seconds < 2, f"a fifth team waited {seconds:.1f} s"


with running():
    large = Team()
    for events in range(1000, 400_001, 1000):
        large.load_up_to(events)
    for check in [check_broad, check_narrow, check_each_filter]:
        check(large)

    add_teams_with_objectives(50)
    analyze()
    for check in [check_broad, check_narrow, check_each_filter]:
        check(large)

    check_busy_teams()
    add_small_teams(400)
    analyze()
    check_each_filter(large)
