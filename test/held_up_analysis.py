#!/usr/bin/env python3
"""Checks that a team can go on recording when the tables can't be analyzed for it, and that they
are later. Postgres's own timeouts don't follow a scene's clock, so this needs the built server."""
import subprocess

from service import DATABASE_URL, Refusal, Team, psql, running


def analyzed_events(team):
    return int(psql(f"select analyzed_events from team where id = '{team.id}'"))


def check_locked(team):
    """The lock is the one that a long vacuum holds."""
    command = ["psql", "-qAt", DATABASE_URL]
    with subprocess.Popen(command, stdin=subprocess.PIPE, stdout=subprocess.PIPE, text=True) as vacuum:
        vacuum.stdin.write("begin; lock share in share update exclusive mode; select 'locked';\n")
        vacuum.stdin.flush()
        assert vacuum.stdout.readline() == "locked\n"
        team.record_up_to(8000)


def check_cut_off(team):
    """The analysis loses its connection, as it would by outlasting its request."""
    psql("""
        create function cut_off(bigint) returns bool immutable language sql
          as 'select pg_terminate_backend(pg_backend_pid())';
        create statistics cut_off on (cut_off(number)) from event""")
    try:
        team.record_up_to(9000)
        raise SystemExit("the analysis wasn't cut off")
    except Refusal as refusal:
        assert refusal.status == 503
    team.record_up_to(9000)
    psql("drop statistics cut_off")


with running():
    team = Team()
    check_locked(team.load_up_to(7999))
    check_cut_off(team.load_up_to(8999))
    assert analyzed_events(team) == 0
    assert analyzed_events(team.load_up_to(9999).record_up_to(10_000)) == 10_000
