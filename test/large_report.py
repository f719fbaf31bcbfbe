#!/usr/bin/env python3
"""Totals a new team's largest events into 100,000 lines with the longest names, and compares
budgets for thousands of objectives and for every month. A scene has no limit on CPU time."""
from service import MAX_CENTS, MAX_SHARES, Team, call, longest_name, psql, rows, running, send, within

MONTHS = 9999 * 12
EVENTS = 2000  # With twice as many, the sort is over the test database's 256 MB of temporary files.
OBJECTIVES = 5000
ALL_MONTHS = "from=0001-01&to=9999-12"


def load(team):
    """Each event has a category of its own, and is split equally among the first 50 objectives."""
    psql(f"""
        insert into objective (team_id, name)
        select '{team.id}', lpad(to_char(n, 'FM0000'), 100, '💶') from generate_series(1, {OBJECTIVES}) n;
        with added as (
          insert into event (team_id, number, date, category, amount_cents)
          select '{team.id}', n, '9999-12-31', lpad(to_char(n, 'FM0000'), 100, '💶'), {MAX_CENTS}
          from generate_series(1, {EVENTS}) n returning *)
        insert into share
        select team_id, added.id, 0, objective.id, {MAX_CENTS // MAX_SHARES}
        from added join objective using (team_id)
        where name like '💶%' and right(name, 4) <= '{MAX_SHARES:04}';
        insert into budget select team_id, id, '9999-12', {MAX_CENTS} from objective where name like '💶%';
        insert into budget
        select team_id, id, to_char(timestamp '0001-01-01' + n * interval '1 month', 'YYYY-MM'), 1
        from objective, generate_series(0, {MONTHS - 1}) n where name = 'Goal 0'""")


def check_totals(team):
    share = MAX_CENTS // MAX_SHARES
    by = "by=category,objective,month"
    view = team.save_view("")
    assert rows(send(team.token, f"{view}/totals.csv?{by}")) == [
        [longest_name(event, digits=4), longest_name(objective, digits=4), "9999-12-01", str(share), "1"]
        for event in range(1, EVENTS + 1)
        for objective in range(1, MAX_SHARES + 1)
    ]

    # A page's `next` holds the longest keys.
    first = call(team.token, f"/totals?{by}")
    second = call(team.token, f"/totals?{by}&after={first['next']}")
    assert second["items"][0]["category"] == longest_name(1 + 200 // MAX_SHARES, digits=4)
    assert (second["total_cents"], second["all_pages_cents"]) == (200 * share, EVENTS * MAX_CENTS)


def check_budgets(team):
    sheet = within(5, "downloading budgets", lambda: send(team.token, f"/budgets.csv?{ALL_MONTHS}"))
    lines = {name: figures for name, *figures in rows(sheet)}
    assert len(lines) == OBJECTIVES + len(team.goals)
    assert lines["Goal 0"] == [str(MONTHS), "0", str(MONTHS)]
    for n in range(1, OBJECTIVES + 1):
        spent = EVENTS * MAX_CENTS // MAX_SHARES if n <= MAX_SHARES else 0
        assert lines[longest_name(n, digits=4)] == [str(MAX_CENTS), str(spent), str(MAX_CENTS - spent)]

    page = within(5, "a page of budgets", lambda: call(team.token, f"/budgets?{ALL_MONTHS}"))
    assert len(page["items"]) == 200 and page["all_pages_cents"] == EVENTS * MAX_CENTS

    listed = f"/objectives/{team.goals[0]}/budgets"
    later = call(team.token, f"{listed}?after={call(team.token, listed)['next']}")
    assert later["items"][0] == {"month": "0017-09", "cents": 1}


with running():
    large = Team()
    load(large)
    check_totals(large)
    check_budgets(large)
