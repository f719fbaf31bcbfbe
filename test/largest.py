#!/usr/bin/env python3
"""Runs two copies of the built server on one database, with the largest inputs that they allow."""
import urllib.parse
from concurrent.futures import ThreadPoolExecutor

from service import DATABASE_URL, MAX_CENTS, MAX_SHARES, PORT, Team, call, longest_name, rows, running, send

MAX_PAGE, MAX_SAVED_FILTER = 200, 10_000
EVENTS = 2 * MAX_PAGE + 1


def all_pages(token, path, **query):
    events = []
    while True:
        page = call(token, f"{path}?{urllib.parse.urlencode(query)}")
        assert page["total_cents"] == sum(event["amount_cents"] for event in page["items"])
        events += page["items"]
        if "next" not in page:
            return events
        assert len(page["items"]) == MAX_PAGE
        query["after"] = page["next"]


def check():
    team = Team(map(longest_name, range(MAX_SHARES)), name=longest_name(0), lead=longest_name(0))
    token = team.token
    weights = [MAX_CENTS - 7**(n % 14) + 1 for n in range(MAX_SHARES)]

    def record(n):
        body = {
            "amount_cents": MAX_CENTS - n,
            "category": longest_name(n),
            "date": "9999-12-31",
            "shares": [{"objective_id": id, "weight": w} for id, w in zip(team.goals, weights)],
        }
        return call(token, "/events", body, port=PORT + n % 2)

    with ThreadPoolExecutor(8) as pool:
        recorded = sorted(pool.map(record, range(EVENTS)), key=lambda event: event["number"])
    assert [event["number"] for event in recorded] == list(range(1, EVENTS + 1))

    for event in recorded:
        rest = [event["amount_cents"] * weight // sum(weights) for weight in weights[1:]]
        cents = [share["cents"] for share in event["shares"]]
        assert cents == [event["amount_cents"] - sum(rest)] + rest

    # Every event has every objective, so this order is by number, with the longest cursors.
    sort = "objective.name,number"
    longest_filter = " or ".join(f"objective.name = '{longest_name(n)}'" for n in range(23))
    longest_filter += " " * (MAX_SAVED_FILTER - len(longest_filter.encode()))
    assert all_pages(token, "/events", filter=longest_filter, sort=sort) == recorded

    view = team.save_view(longest_filter, sort, name=longest_name(0))
    record(EVENTS)
    assert all_pages(token, f"{view}/events") == recorded

    assert rows(send(token, f"{view}/events.csv", port=PORT + 1)) == [
        [str(e["number"]), e["date"], e["category"], share["objective"]["name"], str(share["cents"])]
        for e in recorded
        for share in e["shares"]
    ]


with running([DATABASE_URL] * 2, autovacuum=True):
    check()
