// src/database.tests has the database's rules that keep a view's events from changing.
import keys
import tasks
import server/scenarios { Reply, TestClient, kill, start }
import server/test_db
import ./scenes {
  admin, insert_events, items_in, new_lead, new_member, new_objective, new_team, new_view,
  numbers_at, search_path, send_sql, spend, spend_on_launch_and_hiring, spend_on_three, summary,
  upgrading_from, with_server,
}

with scenarios
with Keys, keys.KeyChecks = scenes.test_keys()

fn events_path(view: Reply) -> Text { "/views/{view.text_at("id")}/events" }

test "a view matches the same events as when it was saved, unless it's asked for new ones" {
  with_server(() => {
    ann = new_lead("ann")
    launch = new_objective(ann, "Launch")
    empty = new_view(ann, "Before anything", "").text_at("id")
    for (cents, category) in [(100, "travel"), (200, "ads"), (300, "travel")] {
      _ = spend(ann, cents, [launch], category)
    }

    id = new_view(ann, "Travel", "category = 'travel'", "-amount_cents").text_at("id")
    before = ann.get("/views/{id}/events")
    expect numbers_at(ann, "/views/{id}/events", limit: 1) == [3, 1]

    _ = spend(ann, 150, [launch], "travel", "2020-01-01")
    _ = spend(ann, 150, [launch], "ads")
    kill()
    start([])
    expect ann.get("/views/{id}/events").body == before.body
    expect numbers_at(ann, "/views/{id}/events?include_new=true", limit: 1) == [3, 4, 1]
    expect numbers_at(ann, "/views/{empty}/events") == []
  })
}

test "a filter with quotes and accents reads back as it was written" {
  with_server(() => {
    ann = new_lead("ann")
    _ = spend(ann, 100, [new_objective(ann, `Zoë's "big" \ 50%`)])
    _ = spend(ann, 100, [new_objective(ann, "Zoë")])
    filter = `objective.name = "Zoë's \"big\" \\ 50%"`
    id = new_view(ann, "Odd", filter).text_at("id")
    expect ann.get("/views/{id}").text_at("filter") == filter
    expect numbers_at(ann, "/views/{id}/events") == [1]
  })
}

test "a view that's saved while others record doesn't gain events afterward" {
  with_server(() => {
    team = new_team("Growth")
    (ann, bo) = (new_member(team, "ann").client, new_member(team, "bo").client)
    launch = new_objective(ann, "Launch")
    seen = tasks.map_index(6, at => {
      _ = spend(bo, 100, [launch])
      path = "/views/{new_view(ann, "View {at}", "").text_at("id")}/events"
      (path, numbers_at(ann, path))
    })

    for (path, numbers) in seen {
      expect not numbers.is_empty() and numbers_at(ann, path) == numbers
    }
  })
}

test "a view that couldn't be read back isn't saved" {
  with_server(() => {
    ann = new_lead("ann")
    for filter in ["amount >", "colour = 'red'", "date > 0000-01-01", "category = 'a\0b'"] {
      expect new_view(ann, "Bad", filter).status() == 400
    }

    expect new_view(ann, "Bad", "", "colour").status() == 400
    expect new_view(ann, "Bad", " ".repeat(10_001)).status() == 400
    expect ann.get("/views").int_at("items.size") == 0
  })
}

test "a view's sort order may have 10,000 bytes, and no more" {
  with_server(() => {
    ann = new_lead("ann")
    _ = spend_on_three(ann)
    longest = new_view(ann, "Longest", "", "amount_cents".pad_end(10_000))
    expect summary(ann.get(events_path(longest))) == ([3, 1, 2], 14901)

    refused = new_view(ann, "Too long", "", "amount_cents".pad_end(10_001))
    expect refused.status() == 400 and refused.text_at("field") == "sort"
  })
}

test "a view that's already saved keeps its events, though its filter would now be refused" {
  with_server(() => {
    ann = new_lead("ann")
    _ = spend_on_launch_and_hiring(ann)
    send_sql("""
      insert into saved_view (team_id, member_id, name, filter, sort, last_event_number)
      select team_id, id, 'Split', 'objective.name < objective.name', '', 3 from member
      """)

    path = "/views/{ann.get("/views").text_at("items.0.id")}"
    expect ann.get(path).text_at("filter") == "objective.name < objective.name"
    for query in ["", "?include_new=true"] {
      expect summary(ann.get("{path}/events{query}")) == ([1], 10001)
      expect ann.get("{path}/events.csv{query}").body.lines()[1..]
        == ["1,2027-01-05,travel,Launch,5001", "1,2027-01-05,travel,Hiring,5000"]
    }
  })
}

test "a view is only for the member who saved it" {
  with_server(() => {
    team = new_team("Growth")
    (ann, bo) = (new_member(team, "ann"), new_member(team, "bo").client)
    id = new_view(ann.client, "Travel", "").text_at("id")
    expect new_view(ann.client, "Travel", "").status() == 409
    expect bo.get("/views").int_at("items.size") == 0
    expect bo.get("/views/{id}").status() == 404
    expect bo.get("/views/{id}/events").status() == 404
    expect bo.delete("/views/{id}").status() == 404
    expect new_view(bo, "Travel", "").status() == 201

    expect ann.client.get("/views").text_at("items.0.id") == id
    expect ann.client.delete("/views/{id}").status() == 204
    expect ann.client.get("/views/{id}").status() == 404
  })
}

test "a view that takes a deleted one's name is a new view" {
  with_server(() => {
    ann = new_lead("ann")
    ids = spend_on_three(ann)
    deleted = "/views/{new_view(ann, "Review", "").text_at("id")}"
    _ = spend(ann, 99, ids[..1], date: "2027-01-08")
    expect ann.delete(deleted).status() == 204
    expect summary(ann.get(events_path(new_view(ann, "Review", "")))) == ([4, 3, 2, 1], 15000)
    for route in ["events", "events.csv", "totals", "totals.csv"] {
      expect ann.get("{deleted}/{route}").status() == 404
    }
  })
}

test "a member's views go when they're removed, and the events that they recorded stay" {
  with_server(() => {
    team = new_team("Growth")
    (ann, bo) = (new_member(team, "ann"), new_member(team, "bo").client)
    _ = spend(ann.client, 100, [new_objective(ann.client, "Launch")])
    _ = new_view(ann.client, "Travel", "")
    expect admin().delete("/members/{ann.id}").status() == 204
    expect test_db.rows("select id from saved_view").is_empty()
    expect numbers_at(bo, "/events") == [1]
  })
}

// ## Renamed objectives

fn rename_by_sql(old_name: Str, name: Str) {
  send_sql("update objective set name = {name} where name = {old_name}")
}

test "a view matches the same events after a rename, however its filter reads the name" {
  with_server(() => {
    ann = new_lead("ann")
    _ = spend_on_launch_and_hiring(ann)
    cases: List<(Text, List<Int>)> = [
      ("objective.name = 'Launch'", [2, 1]),
      ("objective.name = 'zebra'", []),
      ("not objective.name in ('Launch', 'Merger')", [3]),
      ("objective.name starts_with 'h' and amount_cents < 500", [3]),
      ("number = 3 or objective.name < 'I'", [3, 1]),
      ("objective.any(name > ^category)", []),
    ]

    views = cases.map(((filter, _)) => new_view(ann, filter, filter))

    // The two objectives end up with each other's names.
    for (old_name, name) in [("Launch", "zebra"), ("Hiring", "Launch"), ("zebra", "Hiring")] {
      rename_by_sql(old_name, name)
      for at, (_, numbers) in cases {
        path = events_path(views[at])
        expect numbers_at(ann, path, limit: 1) == numbers
        expect numbers_at(ann, "{path}?include_new=true") == numbers
        expect ann.get(path.trim_suffix("/events")).body == views[at].body
      }
    }
  })
}

test "each view goes by the names of its own time, though no event was recorded in between" {
  with_server(() => {
    ann = new_lead("ann")
    _ = spend_on_launch_and_hiring(ann)
    filter = "objective.name = 'Launch'"
    first = new_view(ann, "First", filter)
    rename_by_sql("Launch", "Party")
    second = new_view(ann, "Second", filter)
    rename_by_sql("Hiring", "Launch")
    third = new_view(ann, "Third", filter)
    rename_by_sql("Launch", "Staff")
    expect numbers_at(ann, events_path(first)) == [2, 1]
    expect numbers_at(ann, events_path(second)) == []
    expect numbers_at(ann, events_path(third)) == [3, 1]
    expect not third.contains("naming")
  })
}

test "a view shows, sorts and totals by the current names" {
  with_server(() => {
    ann = new_lead("ann")
    _ = spend_on_launch_and_hiring(ann)
    path =
      events_path(new_view(ann, "Both", "objective.name in ('Launch', 'Hiring')", "objective.name"))
    expect numbers_at(ann, path, limit: 1) == [1, 3, 2]

    rename_by_sql("Launch", "Big launch")
    expect numbers_at(ann, path, limit: 1) == [1, 2, 3]
    expect ann.get(path).text_at("items.1.shares.0.objective.name") == "Big launch"
    expect items_in(ann.get(path.replace("events", "totals")))
      == ["Big launch 9001 2", "Hiring 5250 2"]
  })
}

test "with new events, a view follows a renamed objective, and knows a later one by its first name" {
  with_server(() => {
    ann = new_lead("ann")
    lanch = new_objective(ann, "Lanch")
    _ = spend(ann, 100, [lanch])
    path = events_path(new_view(ann, "Lanch", "objective.name = 'Lanch'", "number"))
    rename_by_sql("Lanch", "Launch")
    for goal in [lanch, new_objective(ann, "Lunch"), new_objective(ann, "Lanch")] {
      _ = spend(ann, 100, [goal])
    }

    expect numbers_at(ann, "{path}?include_new=true") == [1, 2, 4]

    rename_by_sql("Lanch", "Party")
    rename_by_sql("Lunch", "Lanch")
    expect numbers_at(ann, "{path}?include_new=true") == [1, 2, 4]
    expect numbers_at(ann, path) == [1]
  })
}

test "a view that was saved before objectives could be renamed keeps its events after a rename" {
  stored: List<Sql> = [
    "insert into team (name) values ('Growth')",
    "insert into member (team_id, name) select id, 'Ann' from team",
    "insert into objective (team_id, name) select id, 'Lanch' from team",
    insert_events("Lanch"),
    """
      insert into saved_view (team_id, member_id, name, filter, sort, last_event_number)
      select team_id, id, 'Old', 'objective.name = "Lanch"', '', 1 from member
      """,
  ]

  upgrading_from(:had_no_renames, stored, () => {
    ann = scenes.stored_lead()
    rename_by_sql("Lanch", "Launch")
    expect numbers_at(ann, "/views/{ann.get("/views").text_at("items.0.id")}/events") == [1]
  })
}

// The team's views are "Ads" and "Not ads". Since it saved them, it has added Ads, spent 700 and 50
// on that, and renamed it twice.
fn check_views_of_ads(lead: TestClient) {
  [ads, others] = [0, 1].map(at => "/views/{lead.get("/views").text_at("items.{at}.id")}")
    else panic("there are two")
  page = lead.get("{ads}/events?include_new=true")
  expect summary(page) == ([2, 1], 750)
    and page.text_at("items.1.shares.0.objective.name") == "Promo"
  expect items_in(lead.get("{ads}/totals?include_new=true")) == ["Promo 750 2"]
  expect scenes.rows_in(lead.get("{ads}/events.csv?include_new=true"))[1..]
    == ["2,2027-02-01,travel,Promo,50", "1,2027-02-01,travel,Promo,700"]

  for path in ["{others}/events?include_new=true", "{others}/events", "{ads}/events"] {
    expect numbers_at(lead, path) == []
  }
}

test "a view keeps the spending of an objective that's added after it, and then renamed" {
  with_server(() => {
    ann = new_lead("ann")
    _ = new_view(ann, "Ads", `objective.name = "Ads"`)
    _ = new_view(ann, "Not ads", `not objective.name = "Ads"`)
    ads = new_objective(ann, "Ads")
    for (cents, name) in [(700, "Adverts"), (50, "Promo")] {
      _ = spend(ann, cents, [ads])
      _ = scenes.rename(ann, ads, name)
    }

    check_views_of_ads(ann)
  })
}

test "a view has a later objective's spending again, if an old build lost it in a rename" {
  stored: List<Sql> = [
    "insert into team (name) values ('Growth')",
    "insert into member (team_id, name) select id, 'Ann' from team",
    """
      insert into saved_view (team_id, member_id, name, filter, sort, last_event_number)
      select team_id, id, title, filter, '', 0 from member,
        (values ('Ads', 'objective.name = "Ads"'), ('Not ads', 'not objective.name = "Ads"')) saved (title, filter)
      """,
    "insert into objective (team_id, name) select id, 'Ads' from team",
    insert_events("Ads", cents: 700, date: "2027-02-01"),
    "update objective set name = 'Adverts'",
    insert_events("Adverts", cents: 50, date: "2027-02-01"),
    "update objective set name = 'Promo'",
  ]

  upgrading_from(:let_renames_change_views, stored, () => {
    check_views_of_ads(scenes.stored_lead())
  })
}

test "a view never finds an objective by a later name, but one that's saved again does" {
  with_server(() => {
    ann = new_lead("ann")
    filter = `objective.name in ("Launch", "Ads")`
    lanch = new_objective(ann, "Lanch")
    _ = spend(ann, 100, [lanch])
    path = events_path(new_view(ann, "First", filter))
    adz = new_objective(ann, "Adz")
    _ = spend(ann, 30, [adz])
    _ = (scenes.rename(ann, lanch, "Launch"), scenes.rename(ann, adz, "Ads"))
    expect numbers_at(ann, path) == [] and numbers_at(ann, "{path}?include_new=true") == []
    expect summary(ann.get(events_path(new_view(ann, "Again", filter)))) == ([2, 1], 130)
  })
}

test "neither a search nor a new view can use the relation that has a view's names" {
  with_server(() => {
    ann = new_lead("ann")
    expect ann.get(search_path("saved_objective.name = 'Launch'")).status() == 400
    expect new_view(ann, "Bad", "saved_objective.name = 'Launch'").status() == 400
    expect new_view(ann, "Bad", "", "saved_objective.name").status() == 400
  })
}
