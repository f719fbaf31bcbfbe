import keys
import sql
import server/scenarios
import server/test_db
import ./scenes {
  admin, breaks_constraint, breaks_rule, insert_events, new_lead, new_member, new_objective,
  new_view, numbers_at, send_sql, spend, upgrading_from, with_server,
}

with scenarios
with Keys, keys.KeyChecks = scenes.test_keys()

// ## Keeping what a saved view reads

const changes_to_names: List<Sql> = [
  "insert into objective_name select team_id, id, 'Lanch', 0, 0 from objective",
  "update objective_name set name = 'Lanch'",
  "delete from objective_name",
]

test "the database refuses to change what a filter reads" {
  with_server(() => {
    ann = new_lead("ann")
    _ = spend(ann, 1, ["Launch", "Hiring"].map(name => new_objective(ann, name)))
    expect breaks_rule("event_never_changes", "update event set category = 'ads'")
    expect breaks_rule("share_never_changes", "update share set position = 1 - position")
    expect breaks_rule("share_stays", "delete from share where cents = 0")

    // A foreign key isn't enough, since the same statement can put another row in the old place.
    launch = ann.get("/objectives").text_at("items.1.id")
    expect breaks_rule(
      "only_objective_name_changes",
      """
        with moved as (update objective set id = gen_random_uuid() where name = 'Launch' returning *)
        insert into objective select {launch}::text::uuid, team_id, 'Merger' from moved
        """,
    )

    for statement in changes_to_names {
      expect breaks_constraint("name_comes_from_its_objective", statement)
    }
  })
}

test "the database refuses a new share of an old event, even if the shares would still add up" {
  with_server(() => {
    ann = new_lead("ann")
    ids = ["Launch", "Hiring", "Support"].map(name => new_objective(ann, name))
    _ = spend(ann, 100, ids[..1])
    view = new_view(ann, "Hiring", "objective.name = 'Hiring'").text_at("id")
    for cents in [0, 1] {
      expect breaks_constraint(
        "share_comes_with_its_event",
        """
          insert into share select event.team_id, event.id, 1, objective.id, {cents}
          from event, objective where objective.name = 'Hiring'
          """,
      )
    }

    expect breaks_constraint(
      "share_comes_with_its_event",
      """
        insert into share select event.team_id, event.id, position, objective.id, cents
        from event, objective
        join (values ('Hiring', 1, 5), ('Support', 2, -5)) added (name, position, cents) using (name)
        """,
    )
    expect numbers_at(ann, "/views/{view}/events") == []
  })
}

test "the database refuses to replace an event or an objective with another that has its id" {
  with_server(() => {
    ann = new_lead("ann")
    _ = spend(ann, 100, [new_objective(ann, "Launch")])
    expect breaks_rule(
      "event_stays",
      """
        with gone as (delete from event returning *)
        insert into event (id, team_id, number, date, category, amount_cents)
        select id, team_id, number, date, 'ads', amount_cents from gone
        """,
    )
    expect breaks_rule(
      "objective_stays",
      """
        with gone as (delete from objective returning *)
        insert into objective select id, team_id, 'Hiring' from gone
        """,
    )
  })
}

test "an event that was stored before the rule share_comes_with_its_event can't gain a share" {
  stored: List<Sql> = [
    "insert into team (name) values ('Growth')",
    "insert into objective (team_id, name) select id, 'Launch' from team",
    insert_events("Launch"),
    "insert into objective (team_id, name) select id, 'Hiring' from team",
  ]

  upgrading_from(:allowed_late_shares, stored, () => {
    expect breaks_constraint(
      "share_comes_with_its_event",
      """
        insert into share select event.team_id, event.id, 1, objective.id, 0
        from event, objective where objective.name = 'Hiring'
        """,
    )

    ann = new_member(admin().get("/teams").text_at("items.0.id"), "ann").client
    expect spend(ann, 100, [new_objective(ann, "Support")]).int_at("number") == 2
    expect numbers_at(ann, "/events") == [2, 1]
  })
}

test "the database refuses an event that a view already covers, or a gap where one could go" {
  with_server(() => {
    ann = new_lead("ann")
    _ = spend(ann, 100, [new_objective(ann, "Launch")])
    view = new_view(ann, "All", "").text_at("id")
    for number in [-1, 0, 3] {
      expect breaks_rule("event_follows_the_last", insert_events("Launch", first_number: number))
    }

    expect not breaks_rule("event_follows_the_last", insert_events("Launch", first_number: 2))
    expect numbers_at(ann, "/views/{view}/events") == [1]
  })
}

test "the database refuses to change a view, or to save one that covers events yet to come" {
  with_server(() => {
    ann = new_lead("ann")
    _ = new_view(ann, "Before anything", "")
    _ = spend(ann, 100, [new_objective(ann, "Launch")])
    expect breaks_rule("view_never_changes", "update saved_view set last_event_number = 1")
    expect breaks_rule("view_never_changes", "update saved_view set filter = 'false'")
    expect breaks_rule(
      "view_is_not_replaced",
      """
        with gone as (delete from saved_view returning *)
        insert into saved_view select id, team_id, member_id, name, filter, sort, 1 from gone
        """,
    )
    expect breaks_rule(
      "view_covers_only_the_past",
      """
        insert into saved_view (team_id, member_id, name, filter, sort, last_event_number)
        select team_id, id, 'Ahead', '', '', 2 from member
        """,
    )
  })
}

// ## Analyzing the tables

// Returns a number for each team, in order of name.
fn analyzed_events() -> List<Int?> {
  test_db.rows("select analyzed_events from team order by name").map(row => row[0]?.to_int())
}

// Returns the tables whose statistics name the team, which takes at least two of its rows.
fn tables_that_know(team: Str) -> List<Text?> {
  test_db.rows("""
    select tablename from pg_stats, team
    where name = {team} and attname = 'team_id' and most_common_vals::text like '%' || id || '%'
    order by tablename
    """)
    .map(row => copy row[0])
}

test "the tables are analyzed with a team's 8,000th event, and again once it has twice as many" {
  set_time_limit(5m)
  with_server(() => {
    (ann, _) = (new_lead("ann"), new_lead("bo"))
    launch = new_objective(ann, "Launch")
    send_sql(insert_events("Launch", count: 7999))
    expect analyzed_events() == [0, 0]

    expect spend(ann, 100, [launch, new_objective(ann, "Hiring")]).status() == 201
    expect analyzed_events() == [8000, 0]
    expect tables_that_know("ann's team") == ["event", "objective", "objective_name", "share"]

    send_sql(insert_events("Launch", count: 7999))
    expect analyzed_events() == [8000, 0]

    send_sql(insert_events("Launch", count: 501))
    expect analyzed_events() == [16_500, 0]
  })
}

test "a team that was already large is analyzed on an upgrade from a build that never did that" {
  set_time_limit(5m)
  stored: List<Sql> = [
    "insert into team (name) values ('Large'), ('Small')",
    "insert into objective (team_id, name) select id, name || ' launch' from team",
    insert_events("Large launch", count: 8100),
    insert_events("Small launch", count: 500),
  ]

  upgrading_from(:never_analyzed, stored, () => {
    expect analyzed_events() == [8100, 0]
    expect tables_that_know("Large") == ["event", "share"]
  })
}
