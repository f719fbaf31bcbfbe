"""Helpers for scripts that run the built server. A scene's statements take no time."""
import contextlib
import csv
import http.client
import io
import json
import os
import secrets
import subprocess
import time
import urllib.parse

ADMIN_TOKEN = secrets.token_hex(16)
DATABASE_URL = os.environ["DATABASE_URL"]
PORT = int(os.environ["PORT"])
MAX_CENTS, MAX_SHARES = 10**12, 50
GOALS = 20

# Calling the server


class Refusal(Exception):
    def __init__(self, status, body):
        super().__init__(status, body)
        self.status = status


def begin(token, path, body=None, method=None, port=PORT, timeout=60):
    """Sends a request, and returns its connection without waiting for the reply."""
    connection = http.client.HTTPConnection("127.0.0.1", port, timeout=timeout)
    connection.request(
        method or ("GET" if body is None else "POST"),
        path,
        None if body is None else json.dumps(body),
        {"Authorization": f"Bearer {token}", "Content-Type": "application/json"},
    )
    return connection


def finish(connection):
    with contextlib.closing(connection):
        reply = connection.getresponse()
        if reply.status not in (200, 201):
            raise Refusal(reply.status, reply.read())
        return reply.read()


def send(*args, **options):
    return finish(begin(*args, **options))


def call(*args, **options):
    return json.loads(send(*args, **options))


def rows(sheet):
    """Returns the cells below a download's header."""
    return list(csv.reader(io.StringIO(sheet.decode("utf-8-sig"))))[1:]


# Running the server and its database


def psql(statements):
    command = ["psql", "-qAt", "--command", statements, DATABASE_URL]
    return subprocess.run(command, check=True, stdout=subprocess.PIPE, text=True).stdout.strip()


def wait_until_up(port):
    for _ in range(300):
        try:
            return send(ADMIN_TOKEN, "/healthz", port=port)
        except (OSError, Refusal):
            time.sleep(0.1)
    raise SystemExit("the server didn't start")


@contextlib.contextmanager
def running(database_urls=(DATABASE_URL,), autovacuum=False, log=None):
    """Runs a copy of the server for each URL, on PORT and the ports after it. Unless it's asked for,
    autovacuum is off, so that it can't happen to come to the rescue of a slow plan."""
    servers = {}
    try:
        for port, url in enumerate(database_urls, PORT):
            settings = {"ADMIN_TOKEN": ADMIN_TOKEN, "PORT": str(port), "DATABASE_URL": url}
            servers[port] = subprocess.Popen([os.environ["PROGRAM"]], env={**os.environ, **settings}, stderr=log)
        for port in servers:
            wait_until_up(port)
        if not autovacuum:
            for table in ["event", "share", "objective", "objective_name"]:
                psql(f"alter table {table} set (autovacuum_enabled = off)")
        yield
    finally:
        for server in servers.values():
            server.terminate()
        for server in servers.values():
            server.wait()


def analyze():
    psql("analyze team, member, objective, objective_name, event, share")


# Names and filters


def goal_names(count):
    return [f"Goal {n}" for n in range(count)]


def longest_name(number, digits=1):
    return f"{number:0{digits}}".rjust(100, "💶")


def search_path(filter, sort="", **more):
    return "/events?" + urllib.parse.urlencode({"filter": filter, "sort": sort, **more})


def totals_path(filter, route="/totals", **more):
    return f"{route}?" + urllib.parse.urlencode({"filter": filter, **more})


def among_goals(count):
    return "objective.name in (" + ", ".join(f'"{name}"' for name in goal_names(count)) + ")"


def any_of(count):
    """Chooses the same events as `among_goals`, with a test for each name."""
    return " or ".join(f'objective.name = "{name}"' for name in goal_names(count))


# Teams


class Team:
    """A team with one member. By default, its objectives are Goal 0 to Goal 19."""

    def __init__(self, objectives=goal_names(GOALS), name=None, lead="Lead"):
        self.id = call(ADMIN_TOKEN, "/teams", {"name": name or secrets.token_hex(8)})["id"]
        self.token = self.add_member(lead)
        self.goals = [call(self.token, "/objectives", {"name": goal})["id"] for goal in objectives]
        self.events = 0

    def add_member(self, name="Lead"):
        """Returns their token."""
        member = call(ADMIN_TOKEN, f"/teams/{self.id}/members", {"name": name})["id"]
        return call(ADMIN_TOKEN, f"/members/{member}/token", {})["token"]

    def record_up_to(self, last):
        """Event n is 100 * n cents, split between Goal n and the next."""
        for n in range(self.events + 1, last + 1):
            shares = [{"objective_id": self.goals[at % len(self.goals)]} for at in [n, n + 1]]
            event = {"amount_cents": 100 * n, "category": "travel", "date": "2027-01-05"}
            send(self.token, "/events", {**event, "shares": shares})
        self.events = last
        return self

    def load_up_to(self, last):
        """Adds events much faster than requests would. Each has one to three objectives."""
        goals = len(self.goals)
        gap = f"1 + number / {goals} % {goals // 2 - 1}"  # between an event's objectives, so that none repeats
        psql(f"""
            with added as (
              insert into event (team_id, number, date, category, amount_cents)
              select '{self.id}', n, date '2026-01-01' + n % 365,
                (array['travel', 'ads', 'rent'])[1 + n % 7 % 3], 600 * (n % 97)
              from generate_series({self.events + 1}, {last}) n returning *)
            insert into share
            select team_id, id, position,
              ('{{{",".join(self.goals)}}}'::uuid[])[1 + (number + position * ({gap})) % {goals}],
              amount_cents / (1 + number % 3)
            from added cross join generate_series(0, number % 3) position""")
        self.events = last
        return self

    def rename(self, goal, name):
        return call(self.token, f"/objectives/{goal}", {"name": name}, "PATCH")

    def save_view(self, filter, sort="", name=None):
        """Returns its path."""
        view = {"name": name or secrets.token_hex(8), "filter": filter, "sort": sort}
        return f"/views/{call(self.token, '/views', view)['id']}"


def add_small_teams(count):
    psql(f"""
        with teams as (
          insert into team (name) select gen_random_uuid() from generate_series(1, {count}) returning id),
        objectives as (insert into objective (team_id, name) select id, 'Goal 0' from teams returning *),
        events as (
          insert into event (team_id, number, date, category, amount_cents)
          select id, n, '2026-01-01', 'travel', 100 from teams, generate_series(1, 20) n returning *)
        insert into share
        select team_id, events.id, 0, objectives.id, 100 from events join objectives using (team_id)""")


def add_teams_with_objectives(count):
    """Each has 20 objectives and no events, and no name is used twice."""
    psql(f"""
        with teams as (
          insert into team (name) select gen_random_uuid() from generate_series(1, {count}) returning *)
        insert into objective (team_id, name)
        select id, 'Aim ' || name || ' ' || n from teams, generate_series(1, 20) n""")


# Timing


def timed(request):
    sent_at = time.monotonic()
    reply = request()
    return reply, time.monotonic() - sent_at


def within(limit, what, request, tries=3):
    """Returns the reply to a request that has to take under `limit` seconds. Other scripts run
    beside this one, so it only has to be that quick once."""
    for _ in range(tries):
        reply, seconds = timed(request)
        if seconds < limit:
            return reply
    raise SystemExit(f"{what} took {seconds:.2f} s, which is over {limit:.2f}")
