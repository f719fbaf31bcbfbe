import json
import keys
import server/scenarios { Reply, anonymous }
import ./scenes {
  Part, admin, new_lead, new_view, search_path, spend_on_launch_and_hiring, summary, with_server,
}

with scenarios
with Keys, keys.KeyChecks = scenes.test_keys()

// Returns the parameter that the request was refused for, or none if it got any other reply.
fn unknown_in(reply: Reply) -> Text? {
  if reply.status() != 400 { return none }
  refusal = json.parse(reply.body)
  if refusal.at("code").opt_text() != "unknown_name" { return none }
  refusal.at("field").opt_text()
}

fn new_event(objective_id: Str) -> Text {
  body = json.object().put("amount_cents", 700).put("category", "ads").put("date", "2027-02-02")
  body.put("shares", [Part { objective_id }].list()).finish()
}

test "a field that's sent as a parameter is refused, and doesn't get the whole team's total" {
  with_server(() => {
    ann = new_lead("ann")
    _ = spend_on_launch_and_hiring(ann)
    expect unknown_in(ann.get("/events?category=ads")) == "category"
    expect anonymous().get("/events?category=ads").status() == 401
    expect summary(ann.get(search_path(`category = "ads"`))) == ([2], 4000)
    expect summary(ann.get("/events?")) == ([3, 2, 1], 14251)
  })
}

test "a view takes no filter, and its spreadsheet has no pages" {
  with_server(() => {
    ann = new_lead("ann")
    _ = spend_on_launch_and_hiring(ann)
    path = "/views/{new_view(ann, "Travel", `category = "travel"`).text_at("id")}/events"
    filter = "date >= 2027-02-01".percent_encode()
    expect unknown_in(ann.get("{path}?filter={filter}")) == "filter"
    expect unknown_in(ann.get("{path}.csv?filter={filter}")) == "filter"
    expect unknown_in(ann.get("{path}.csv?limit=1")) == "limit"

    page = ann.get("{path}?include_new=true&limit=1")
    expect summary(page) == ([3], 250) and not page.text_at("next").is_empty()
  })
}

test "a parameter's name is exact, and only the health check ignores its query" {
  with_server(() => {
    ann = new_lead("ann")
    expect unknown_in(ann.get("/events?include_new=true")) == "include_new"
    expect unknown_in(ann.get("/events?Filter=")) == "Filter"
    expect unknown_in(ann.get("/team?x")) == "x"
    expect unknown_in(admin().get("/teams?name=Growth")) == "name"
    expect anonymous().get("/healthz?x=1").status() == 200
  })
}

test "an event that's sent as a dry run isn't recorded, and doesn't use up its key" {
  with_server(() => {
    ann = new_lead("ann")
    event = new_event(spend_on_launch_and_hiring(ann))
    keyed = ann.with_header("idempotency-key", "invoice 7")
    expect unknown_in(keyed.post("/events?dry_run=true", event)) == "dry_run"
    expect summary(ann.get("/events")) == ([3, 2, 1], 14251)

    recorded = keyed.post("/events", event)
    expect recorded.status() == 201 and recorded.int_at("number") == 4

    // Nor is it taken for a repeat of the request that was saved.
    expect unknown_in(keyed.post("/events?dry_run=true", event)) == "dry_run"
  })
}
