"""Helpers for scripts that time the built server. A scene's statements take no time."""
import contextlib
import json
import os
import secrets
import subprocess
import time
import urllib.parse
import urllib.request

ADMIN_TOKEN = secrets.token_hex(16)
GOALS = 20
TRIES = 3  # Other scripts run beside this one, so a request only has to be quick once.


def send(token, path, body=None, method=None):
    request = urllib.request.Request(
        f"http://127.0.0.1:{os.environ['PORT']}{path}",
        data=None if body is None else json.dumps(body).encode(),
        headers={"Authorization": f"Bearer {token}", "Content-Type": "application/json"},
        method=method,
    )
    with urllib.request.urlopen(request, timeout=60) as reply:
        return reply.read()


def call(*args):
    return json.loads(send(*args))


def psql(statements):
    command = ["psql", "-qAt", "--command", statements, os.environ["DATABASE_URL"]]
    return subprocess.run(command, check=True, stdout=subprocess.PIPE, text=True).stdout.strip()


def wait_until_up():
    for _ in range(300):
        try:
            return send(ADMIN_TOKEN, "/healthz")
        except OSError:
            time.sleep(0.1)
    raise SystemExit("the server didn't start")


@contextlib.contextmanager
def running():
    """Runs the server, with autovacuum off, so that it can't happen to come to the rescue."""
    server = subprocess.Popen([os.environ["PROGRAM"]], env={**os.environ, "ADMIN_TOKEN": ADMIN_TOKEN})
    try:
        wait_until_up()
        for table in ["event", "share", "objective", "objective_name"]:
            psql(f"alter table {table} set (autovacuum_enabled = off)")
        yield
    finally:
        server.terminate()
        server.wait()


def analyze():
    psql("analyze team, member, objective, objective_name, event, share")


def search_path(filter, sort="", **more):
    return "/events?" + urllib.parse.urlencode({"filter": filter, "sort": sort, **more})


def totals_path(filter, route="/totals", **more):
    return f"{route}?" + urllib.parse.urlencode({"filter": filter, **more})


def among_goals(count):
    return "objective.name in (" + ", ".join(f'"Goal {n}"' for n in range(count)) + ")"


class Team:
    """A team with one member, and the objectives Goal 0 to Goal 19."""

    def __init__(self):
        self.id = call(ADMIN_TOKEN, "/teams", {"name": secrets.token_hex(8)})["id"]
        member = call(ADMIN_TOKEN, f"/teams/{self.id}/members", {"name": "Lead"})["id"]
        self.token = call(ADMIN_TOKEN, f"/members/{member}/token", {})["token"]
        names = [f"Goal {n}" for n in range(GOALS)]
        self.goals = [call(self.token, "/objectives", {"name": name})["id"] for name in names]
        self.events = 0

    def record_up_to(self, last):
        """Event n is 100 * n cents, split between Goal n and the next."""
        for n in range(self.events + 1, last + 1):
            shares = [{"objective_id": self.goals[at % GOALS]} for at in [n, n + 1]]
            event = {"amount_cents": 100 * n, "category": "travel", "date": "2027-01-05"}
            send(self.token, "/events", {**event, "shares": shares})
        self.events = last
        return self

    def load_up_to(self, last):
        """Adds events much faster than requests would. Each has one to three objectives."""
        psql(f"""
            with added as (
              insert into event (team_id, number, date, category, amount_cents)
              select '{self.id}', n, date '2026-01-01' + n % 365,
                (array['travel', 'ads', 'rent'])[1 + n % 7 % 3], 600 * (n % 97)
              from generate_series({self.events + 1}, {last}) n returning *)
            insert into share
            select team_id, id, position,
              ('{{{",".join(self.goals)}}}'::uuid[])[1 + (number + position * (1 + number / 20 % 9)) % {GOALS}],
              amount_cents / (1 + number % 3)
            from added cross join generate_series(0, number % 3) position""")
        self.events = last
        return self

    def rename(self, goal, name):
        return call(self.token, f"/objectives/{goal}", {"name": name}, "PATCH")

    def save_view(self, filter, sort=""):
        """Returns the path of its events."""
        view = {"name": secrets.token_hex(8), "filter": filter, "sort": sort}
        return f"/views/{call(self.token, '/views', view)['id']}/events"


def add_small_teams(count):
    psql(f"""
        with teams as (
          insert into team (name) select gen_random_uuid() from generate_series(1, {count}) returning id),
        objectives as (insert into objective (team_id, name) select id, 'Goal 0' from teams returning *),
        events as (
          insert into event (team_id, number, date, category, amount_cents)
          select id, n, '2026-01-01', 'travel', 100 from teams, generate_series(1, 20) n returning *)
        insert into share
        select team_id, events.id, 0, objectives.id, 100 from events join objectives using (team_id)""")


def add_teams_with_objectives(count):
    """Each has 20 objectives and no events, and no name is used twice."""
    psql(f"""
        with teams as (
          insert into team (name) select gen_random_uuid() from generate_series(1, {count}) returning *)
        insert into objective (team_id, name)
        select id, 'Aim ' || name || ' ' || n from teams, generate_series(1, 20) n""")


def timed(request):
    sent_at = time.monotonic()
    reply = request()
    return reply, time.monotonic() - sent_at


def within(limit, what, request):
    """Returns the reply to a request that has to take under `limit` seconds."""
    for _ in range(TRIES):
        reply, seconds = timed(request)
        if seconds < limit:
            return reply
    raise SystemExit(f"{what} took {seconds:.2f} s, which is over {limit:.2f}")
