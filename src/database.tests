import keys
import sql
import server/scenarios
import server/test_db
import ./main
import ./scenes { insert_events, new_lead, new_objective, send_sql, spend, with_server }

with scenarios
with Keys, keys.KeyChecks = scenes.test_keys()

// Returns a number for each team, in order of name.
fn analyzed_events() -> List<Int?> {
  test_db.rows("select analyzed_events from team order by name").map(row => row[0]?.to_int())
}

// Returns the tables whose statistics name the team, which takes at least two of its rows.
fn tables_that_know(team: Str) -> List<Text?> {
  test_db.rows("""
    select tablename from pg_stats, team
    where name = {team} and attname = 'team_id' and most_common_vals::text like '%' || id || '%'
    order by tablename
    """)
    .map(row => copy row[0])
}

test "the tables are analyzed with a team's 8,000th event, and again once it has twice as many" {
  set_time_limit(5m)
  with_server(() => {
    (ann, _) = (new_lead("ann"), new_lead("bo"))
    launch = new_objective(ann, "Launch")
    send_sql(insert_events("Launch", count: 7999))
    expect analyzed_events() == [0, 0]

    expect spend(ann, 100, [launch, new_objective(ann, "Hiring")]).status() == 201
    expect analyzed_events() == [8000, 0]
    expect tables_that_know("ann's team") == ["event", "objective", "objective_name", "share"]

    send_sql(insert_events("Launch", count: 7999))
    expect analyzed_events() == [8000, 0]

    send_sql(insert_events("Launch", count: 501))
    expect analyzed_events() == [16_500, 0]
  })
}

test "a team that was already large is analyzed when the server is upgraded" {
  set_time_limit(5m)
  stored: List<Sql> = [
    "insert into team (name) values ('Large'), ('Small')",
    "insert into objective (team_id, name) select id, name || ' launch' from team",
    insert_events("Large launch", count: 8100),
    insert_events("Small launch", count: 500),
  ]

  test_db.run(main.main, Migrations.steps[..20], inserts: stored, () => {
    expect analyzed_events() == [8100, 0]
    expect tables_that_know("Large") == ["event", "share"]
  })
}
