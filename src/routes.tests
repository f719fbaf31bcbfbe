import json
import keys
import server/scenarios { Reply, TestClient, anonymous, fill_in_path, served_routes }
import server/test_db
import ./scenes {
  Part, admin, budget, named, new_lead, new_member, new_team, new_view, search_path,
  spend_on_launch_and_hiring, summary, with_server, with_token,
}

with scenarios
with Keys, keys.KeyChecks = scenes.test_keys()

// Returns the parameter that the request was refused for, or none if it got any other reply.
fn unknown_in(reply: Reply) -> Text? {
  if reply.status() != 400 { return none }
  refusal = json.parse(reply.body)
  if refusal.at("code").opt_text() != "unknown_name" { return none }
  refusal.at("field").opt_text()
}

fn new_event(objective_id: Str) -> Text {
  body = json.object().put("amount_cents", 700).put("category", "ads").put("date", "2027-02-02")
  body.put("shares", [Part { objective_id }].list()).finish()
}

test "a field that's sent as a parameter is refused, and doesn't get the whole team's total" {
  with_server(() => {
    ann = new_lead("ann")
    _ = spend_on_launch_and_hiring(ann)
    expect unknown_in(ann.get("/events?category=ads")) == "category"
    expect anonymous().get("/events?category=ads").status() == 401
    expect summary(ann.get(search_path(`category = "ads"`))) == ([2], 4000)
    expect summary(ann.get("/events?")) == ([3, 2, 1], 14251)
  })
}

test "a view takes no filter, and its spreadsheet has no pages" {
  with_server(() => {
    ann = new_lead("ann")
    _ = spend_on_launch_and_hiring(ann)
    path = "/views/{new_view(ann, "Travel", `category = "travel"`).text_at("id")}/events"
    filter = "date >= 2027-02-01".percent_encode()
    expect unknown_in(ann.get("{path}?filter={filter}")) == "filter"
    expect unknown_in(ann.get("{path}.csv?filter={filter}")) == "filter"
    expect unknown_in(ann.get("{path}.csv?limit=1")) == "limit"

    page = ann.get("{path}?include_new=true&limit=1")
    expect summary(page) == ([3], 250) and not page.text_at("next").is_empty()
  })
}

test "totals take no sort order, their spreadsheet has no pages, and a view's take no filter" {
  with_server(() => {
    ann = new_lead("ann")
    view = new_view(ann, "All", "").text_at("id")
    expect unknown_in(ann.get("/totals?sort=date")) == "sort"
    expect unknown_in(ann.get("/totals.csv?limit=5")) == "limit"
    expect unknown_in(ann.get("/views/{view}/totals?filter=true")) == "filter"
  })
}

test "a parameter's name is exact, and only the health check ignores its query" {
  with_server(() => {
    ann = new_lead("ann")
    expect unknown_in(ann.get("/events?include_new=true")) == "include_new"
    expect unknown_in(ann.get("/events?Filter=")) == "Filter"
    expect unknown_in(ann.get("/team?x")) == "x"
    expect unknown_in(admin().get("/teams?name=Growth")) == "name"
    expect anonymous().get("/healthz?x=1").status() == 200
  })
}

test "an event that's sent as a dry run isn't recorded, and doesn't use up its key" {
  with_server(() => {
    ann = new_lead("ann")
    event = new_event(spend_on_launch_and_hiring(ann))
    keyed = ann.with_header("idempotency-key", "invoice 7")
    expect unknown_in(keyed.post("/events?dry_run=true", event)) == "dry_run"
    expect summary(ann.get("/events")) == ([3, 2, 1], 14251)

    recorded = keyed.post("/events", event)
    expect recorded.status() == 201 and recorded.int_at("number") == 4

    // Nor is it taken for a repeat of the request that was saved.
    expect unknown_in(keyed.post("/events?dry_run=true", event)) == "dry_run"
  })
}

// ## Every route

// The parameters that README.md gives each route. One that isn't listed here takes none.
table taken_by(route: Str) -> [Str] {
  "GET /teams" or "GET /teams/:team_id/members" => ["after", "limit"]
  "GET /objectives" or "GET /views" => ["after", "limit"]
  "GET /events"                     => ["filter", "sort", "after", "limit"]
  "GET /views/:id/events"           => ["include_new", "after", "limit"]
  "GET /views/:id/events.csv"       => ["include_new"]
  "GET /objectives/:id/budgets"     => ["after", "limit"]
  "GET /totals"                     => ["filter", "by", "after", "limit"]
  "GET /views/:id/totals"           => ["include_new", "by", "after", "limit"]
  "GET /totals.csv"                 => ["filter", "by"]
  "GET /views/:id/totals.csv"       => ["include_new", "by"]
  "GET /budgets"                    => ["from", "to", "after", "limit"]
  "GET /budgets.csv"                => ["from", "to"]
  else                              => []
}

// Each of these would be valid on a route that took it.
const known_parameters: List<(Text, Text)> = [
  ("filter", "true"),
  ("sort", "number"),
  ("include_new", "true"),
  ("by", "month"),
  ("from", "2027-01"),
  ("to", "2027-02"),
  ("after", ""),
  ("limit", "1"),
]

// Queries that no route takes, each with the name that it's refused for. Some of those are names in
// a path or a body, and some nearly match a parameter's.
const unknown_queries: List<(Text, Text)> = [
  ("id=1", "id"),
  ("team_id=1", "team_id"),
  ("name=Growth", "name"),
  ("x", "x"),
  ("&&x=&", "x"),
  ("x=%ff", "x"),
  ("LIMIT=1", "LIMIT"),
  ("limits=1", "limits"),
  ("limi=1", "limi"),
  ("limit%5B%5D=1", "limit[]"),
  ("limit%3D1", "limit=1"),
  ("+limit=1", " limit"),
  ("?limit=1", "?limit"),
  ("include-new=true", "include-new"),
]

// A request that would succeed with no query, or just a `from` if it takes one.
data Example { sender: TestClient, method: Text, pattern: Text, path: Text, body: Text }

fn Example.send(self, query: Str) -> Reply { @sender.call(@method, "{@path}?{query}", @body) }

// Returns one for each route that the server has, including any that's added later.
fn examples() -> List<Example> {
  team = new_team("Growth")
  (ann, bo) = (new_member(team, "ann").client, new_member(team, "bo"))
  launch = spend_on_launch_and_hiring(ann)
  event = ann.get("/events").text_at("items.0.id")
  view = new_view(ann, "All", "").text_at("id")
  _ = budget(ann, launch, "2027-01", 5000)

  served_routes().filter(((_, pattern)) => pattern != "/healthz").map(((method, pattern)) => {
    (sender, id) = match pattern.split('/').get(1) else "" {
      "teams" => (admin(), team)
      "members" => (admin(), bo.id)
      "objectives" => (ann, launch)
      "views" => (ann, view)
      else => (ann, event)
    }

    body = if method == "PUT" {
      `{"cents":8000}`
    } else if method == "PATCH" {
      named("Renamed")
    } else if method != "POST" {
      ""
    } else if pattern == "/events" {
      new_event(launch)
    } else {
      named("New")
    }

    path = fill_in_path(pattern.replace(":month", "2027-01"), [id])[0]
    Example { sender, method, pattern, path, body }
  })
}

fn stored() -> List<List<Text?>> {
  test_db.rows("""
    select team::text from team union select member::text from member
    union select objective::text from objective union select event::text from event
    union select saved_view::text from saved_view union select budget::text from budget order by 1
    """)
}

test "every route refuses each parameter that it doesn't take, and saves nothing" {
  set_time_limit(5m)
  with_server(() => {
    all = examples()
    before = stored()
    for example in all {
      taken = taken_by("{example.method} {example.pattern}")
      (own, others) = (
        known_parameters.filter(((name, _)) => taken.has(name)),
        known_parameters.filter(((name, _)) => not taken.has(name)),
      )

      valid = own.map(((name, value)) => "{name}={value}").join("&")
      for (query, name) in unknown_queries
          + others.map(((name, value)) => ("{name}={value}", name)) {
        expect unknown_in(example.send(query)) == name
        expect unknown_in(example.send("{valid}&{query}")) == name
      }

      expect example.send("=1").status() == 400 and example.send("%ff").status() == 400
      for stranger in [anonymous(), with_token("cy", "a token that was never issued")] {
        expect Example { ..copy example, sender: stranger }.send("x=1").status() == 401
      }
    }

    expect stored() == before
  })
}

test "every route reads each parameter that it takes, and needs none but `from`" {
  with_server(() => {
    // Deleting comes last, since the other routes need what it deletes.
    for example in examples().sorted_by(example => example.method == "DELETE") {
      taken = taken_by("{example.method} {example.pattern}")
      needed = if taken.has("from") { "from=2027-01" } else { "" }
      for (name, value) in known_parameters.filter(((name, _)) => taken.has(name)) {
        once = if name == "from" { "{name}={value}" } else { "{needed}&{name}={value}" }
        expect example.send(once).status() == 200

        // Only a route that reads the parameter would notice that it has two values.
        twice = example.send("{once}&{name}=2")
        expect twice.status() == 400 and twice.text_at("field") == name
      }

      expect example.send(needed).status() is 200 | 201 | 204
    }
  })
}
