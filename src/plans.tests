import keys
import server/scenarios
import ./scenes {
  insert_events, new_lead, new_objective, new_view, search_path, send_sql, spend, with_server,
}

with scenarios
with Keys, keys.KeyChecks = scenes.test_keys()

test "a team gets the same replies once it's been analyzed, and none of another team's spending" {
  with_server(() => {
    (ann, bo) = (new_lead("ann"), new_lead("bo"))
    _ = scenes.spend_on_launch_and_hiring(ann)
    _ = spend(bo, 9999, ["Launch", "Merger"].map(name => new_objective(bo, name)))

    var paths = List<Text>()
    for at, filter in [
      "objective.name in ('Launch', 'Merger')",
      "not objective.name = 'Hiring'",
      "objective.any(name < ^category) or amount_cents = 9999",
    ] {
      view = "/views/{new_view(ann, "View {at}", filter, "-objective.name").text_at("id")}/events"
      paths.append([search_path(filter, "objective.name"), view, "{view}.csv"])

      totals = "{view.trim_suffix("events")}totals"
      paths.append([
        "/totals?filter={filter.percent_encode()}",
        totals,
        "{totals}.csv?by=month,objective",
      ])
    }

    paths.append(["/budgets?from=2027-01", "/budgets.csv?from=2027-01&to=2027-02"])

    steady = paths.map(path => ann.get(path).body)
    expect steady.all(body => body.contains("Launch") and not body.contains("Merger"))

    send_sql("select analyze_for(array_agg(id)) from team")
    expect paths.map(path => ann.get(path).body) == steady
  })
}

test "an analyzed team gets the same totals, whether few of its events match or many" {
  with_server(() => {
    ann = scenes.spend_for_review().ann
    send_sql(insert_events("Merger", count: 145, cents: 7))  // Of 150 events, three are a few.

    var paths = List<Text>()
    for last in 0..=6 {
      filter = "number <= {last} and objective.name != 'Nothing'"
      view = "/views/{new_view(ann, "Up to {last}", filter).text_at("id")}"
      for by in ["objective", "month,category"] {
        chosen = "filter={filter.percent_encode()}&by={by}"
        paths.append([
          "/totals?{chosen}&limit=1",
          "/totals.csv?{chosen}",
          "{view}/totals?by={by}",
          "{view}/totals.csv?by={by}",
        ])
      }
    }

    steady = paths.map(path => ann.get(path))
    expect steady.all(reply => reply.status() == 200)

    send_sql("select analyze_for(array_agg(id)) from team")
    expect paths.map(path => ann.get(path).body) == steady.map(reply => copy reply.body)
  })
}
