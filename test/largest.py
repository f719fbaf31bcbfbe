#!/usr/bin/env python3
"""Runs two copies of the built server on one database, with the largest inputs that they allow."""
import csv
import io
import json
import os
import secrets
import subprocess
import time
import urllib.parse
import urllib.request
from concurrent.futures import ThreadPoolExecutor

ADMIN_TOKEN = secrets.token_hex(16)
PORTS = [int(os.environ["PORT"]), int(os.environ["PORT"]) + 1]
MAX_CENTS, MAX_SHARES, MAX_PAGE, MAX_SAVED_FILTER = 10**12, 50, 200, 10_000
EVENTS = 2 * MAX_PAGE + 1


def send(token, path, body=None, port=PORTS[0]):
    request = urllib.request.Request(
        f"http://127.0.0.1:{port}{path}",
        data=None if body is None else json.dumps(body).encode(),
        headers={"Authorization": f"Bearer {token}", "Content-Type": "application/json"},
    )
    with urllib.request.urlopen(request, timeout=60) as reply:
        return reply.read()


def call(*args, **options):
    return json.loads(send(*args, **options))


def wait_until_up(port):
    for _ in range(300):
        try:
            return send(ADMIN_TOKEN, "/healthz", port=port)
        except OSError:
            time.sleep(0.1)
    raise SystemExit("the server didn't start")


def longest_name(number):
    return f"{number:02}".rjust(100, "💶")


def all_pages(token, path, **query):
    events = []
    while True:
        page = call(token, f"{path}?{urllib.parse.urlencode(query)}")
        assert page["total_cents"] == sum(event["amount_cents"] for event in page["items"])
        events += page["items"]
        if "next" not in page:
            return events
        assert len(page["items"]) == MAX_PAGE
        query["after"] = page["next"]


def check():
    team = call(ADMIN_TOKEN, "/teams", {"name": longest_name(0)})
    member = call(ADMIN_TOKEN, f"/teams/{team['id']}/members", {"name": longest_name(0)})
    token = call(ADMIN_TOKEN, f"/members/{member['id']}/token", {})["token"]
    ids = [call(token, "/objectives", {"name": longest_name(n)})["id"] for n in range(MAX_SHARES)]
    weights = [MAX_CENTS - 7**(n % 14) + 1 for n in range(MAX_SHARES)]

    def record(n):
        body = {
            "amount_cents": MAX_CENTS - n,
            "category": longest_name(n),
            "date": "9999-12-31",
            "shares": [{"objective_id": id, "weight": w} for id, w in zip(ids, weights)],
        }
        return call(token, "/events", body, port=PORTS[n % 2])

    with ThreadPoolExecutor(8) as pool:
        recorded = sorted(pool.map(record, range(EVENTS)), key=lambda event: event["number"])
    assert [event["number"] for event in recorded] == list(range(1, EVENTS + 1))

    for event in recorded:
        rest = [event["amount_cents"] * weight // sum(weights) for weight in weights[1:]]
        cents = [share["cents"] for share in event["shares"]]
        assert cents == [event["amount_cents"] - sum(rest)] + rest

    # Every event has every objective, so this order is by number, with the longest cursors.
    sort = "objective.name,number"
    longest_filter = " or ".join(f"objective.name = '{longest_name(n)}'" for n in range(23))
    longest_filter += " " * (MAX_SAVED_FILTER - len(longest_filter.encode()))
    assert all_pages(token, "/events", filter=longest_filter, sort=sort) == recorded

    view = call(token, "/views", {"name": longest_name(0), "filter": longest_filter, "sort": sort})
    record(EVENTS)
    assert all_pages(token, f"/views/{view['id']}/events") == recorded

    sheet = send(token, f"/views/{view['id']}/events.csv", port=PORTS[1]).decode("utf-8-sig")
    assert list(csv.reader(io.StringIO(sheet)))[1:] == [
        [str(e["number"]), e["date"], e["category"], share["objective"]["name"], str(share["cents"])]
        for e in recorded
        for share in e["shares"]
    ]


servers = [
    subprocess.Popen(
        [os.environ["PROGRAM"]], env={**os.environ, "PORT": str(port), "ADMIN_TOKEN": ADMIN_TOKEN}
    )
    for port in PORTS
]
try:
    for port in PORTS:
        wait_until_up(port)
    check()
finally:
    for server in servers:
        server.terminate()
    for server in servers:
        server.wait()
