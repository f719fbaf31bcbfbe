// Helpers for tests that run the real server beside an empty database, on a simulated network.
import csv
import error
import json
import keys { FakeKeys }
import sql
import server/db { Schema }
import server/scenarios { Reply, TestClient, as_user }
import server/test_db
import ./database
import ./main

const admin_token: Str = "the admin's token for tests"

// The test database accepts any client, so its password is empty.
pub fn test_keys() -> FakeKeys {
  FakeKeys.with_keys([("DATABASE_URL", "".bytes), ("ADMIN_TOKEN", admin_token.bytes)])
}

pub fn with_server(scene: fn()) { test_db.run(main.main, database.Migrations.steps, scene) }

// The builds that a scene can upgrade from, and how many of the migrations each had.
pub table OldBuild         | migrations: Int {
  allowed_late_shares      | 13  // The next is event_stays.
  never_analyzed           | 20  // The next is add_analyzed_events.
  had_no_renames           | 24  // The next is record_namings.
  allowed_alike_names      | 29  // The next is index_renames.
  let_renames_change_views | 29
}

// Starts the server on a database that the old build left, after these statements.
pub fn upgrading_from(build: OldBuild, stored: [Sql], scene: fn()) {
  test_db.run(main.main, database.Migrations.steps[..build.migrations], inserts: stored, scene)
}

pub fn with_token(name: Str, token: Str) -> TestClient {
  as_user(name).with_header("authorization", "Bearer {token}")
}

pub fn admin() -> TestClient { with_token("admin", admin_token) }

pub fn named(name: Str) -> Text { json.object().put("name", name).finish() }

pub fn new_team(name: Str) -> Text { admin().post("/teams", named(name)).text_at("id") }

pub data Person { id: Text, client: TestClient }

pub fn new_member(team_id: Str, name: Str) -> Person {
  id = admin().post("/teams/{team_id}/members", named(name)).text_at("id")
  token = admin().post("/members/{id}/token", "").text_at("token")
  Person { id, client: with_token(name, token) }
}

// Returns the only member of a new team.
pub fn new_lead(name: Str) -> TestClient { new_member(new_team("{name}'s team"), name).client }

// Returns the only member of the only team, for a scene that begins with those already stored.
pub fn stored_lead() -> TestClient {
  members = admin().get("/teams/{admin().get("/teams").text_at("items.0.id")}/members")
  with_token(
    "ann",
    admin().post("/members/{members.text_at("items.0.id")}/token", "").text_at("token"),
  )
}

pub fn new_objective(lead: TestClient, name: Str) -> Text {
  lead.post("/objectives", named(name)).text_at("id")
}

pub fn rename(lead: TestClient, objective_id: Str, name: Str) -> Reply {
  lead.patch("/objectives/{objective_id}", named(name))
}

pub data Part is json.Json { objective_id: Text, weight: Int? = none }

pub fn spend_in_parts(
  lead: TestClient,
  cents: Int,
  parts: [Part],
  category: Str = "travel",
  date: Str = "2027-02-01",
) -> Reply {
  body = json.object().put("amount_cents", cents).put("category", category).put("date", date)
  lead.post("/events", body.put("shares", parts).finish())
}

// Records an event that's split evenly.
pub fn spend(
  lead: TestClient,
  cents: Int,
  objective_ids: [Text],
  category: Str = "travel",
  date: Str = "2027-02-01",
) -> Reply {
  spend_in_parts(lead, cents, objective_ids.map(id => Part { objective_id: id }), category, date)
}

// Gives the lead's team three events. Event 1 is split between Launch and Hiring, event 2 is for
// Launch, and event 3 is for Hiring. Returns Launch's id.
pub fn spend_on_launch_and_hiring(lead: TestClient) -> Text {
  (launch, hiring) = (new_objective(lead, "Launch"), new_objective(lead, "Hiring"))
  _ = spend(lead, 10001, [launch, hiring], "travel", "2027-01-05")
  _ = spend(lead, 4000, [launch], "ads", "2027-01-06")
  _ = spend(lead, 250, [hiring], "travel", "2027-02-01")
  launch
}

// Records an event for each of Hiring, Lanch and Merger, and returns their ids.
pub fn spend_on_three(lead: TestClient) -> List<Text> {
  ids = ["Hiring", "Lanch", "Merger"].map(name => new_objective(lead, name))
  _ = spend(lead, 5000, ids[0..1], "fees", "2027-01-05")
  _ = spend(lead, 9001, ids[1..2], "ads", "2027-01-06")
  _ = spend(lead, 900, ids[2..3], "travel", "2027-01-07")
  ids
}

// Ann and Cy are in one team, and the ids are its objectives'. Bo is in another.
pub data Review {
  ann: TestClient,
  cy: TestClient,
  bo: TestClient,
  launch: Text,
  hiring: Text,
  merger: Text,
}

// Nobody has spent anything yet.
pub fn Review.new(launch_name: Str) -> Review {
  team = new_team("Growth")
  (ann, cy, bo) = (new_member(team, "ann").client, new_member(team, "cy").client, new_lead("bo"))
  launch = new_objective(ann, launch_name)
  (hiring, merger) = (new_objective(ann, "Hiring"), new_objective(ann, "Merger"))
  Review { ann, cy, bo, launch, hiring, merger }
}

// Ann records five events over three months, and Bo records one for a Launch of his own.
pub fn spend_for_review() -> Review {
  review = Review("Launch")
  Review { ann, bo, launch, hiring, .. } = review
  unequal = [Part { objective_id: hiring, weight: 2 }, Part { objective_id: launch, weight: 1 }]
  _ = spend(ann, 10001, [launch, hiring], "travel", "2027-01-05")
  _ = spend(ann, 4000, [launch], "ads", "2027-01-31")
  _ = spend_in_parts(ann, 900, unequal, "travel", "2027-02-01")
  _ = spend(ann, -4000, [launch], "ads", "2027-01-31")
  _ = spend(ann, 2500, [hiring], "software", "2026-12-31")
  _ = spend(bo, 7777, [new_objective(bo, "Launch")], "travel", "2027-01-05")
  review
}

// A statement that records `count` events for the only objective with this name, much faster than
// requests would. The first has `cents`, and each of the rest has `rise` more than the last.
// They're numbered from `first_number`, or else from the team's next.
pub fn insert_events(
  objective: Str,
  count: Int = 1,
  cents: Int = 0,
  rise: Int = 0,
  category: Str = "travel",
  date: Str = "2027-01-05",
  first_number: Int? = none,
) -> Sql {
  """
    with goal as (
      select id, team_id,
        coalesce({first_number}::bigint, (select count(*) + 1 from event where team_id = objective.team_id)) as first
      from objective where id = (select id from objective where name = {objective})),
    added as (
      insert into event (team_id, number, date, category, amount_cents)
      select team_id, first + step, {date}::text::date, {category}, {cents}::bigint + step * {rise}::bigint
      from goal, generate_series(0, {count}::bigint - 1) step returning *)
    insert into share select added.team_id, added.id, 0, goal.id, amount_cents from added, goal
    """
}

pub fn budget(lead: TestClient, objective_id: Str, month: Str, cents: Int) -> Reply {
  lead.put("/objectives/{objective_id}/budgets/{month}", json.object().put("cents", cents).finish())
}

// These are written as they'd be in a URL.
pub const not_months: List<Text> = [
  "2027-13", "2027-00", "2027-1", "0000-01", "10000-01", "-001-01", "%2B027-01", "2027-01-01",
  "202701", "2027-01%20", "2027-01.csv",
]

// Returns each of a page's items as its values, in order, with an objective as its name.
pub fn items_in(page: Reply) -> List<Text> {
  expect page.status() == 200
  json.parse(page.body).at("items").items().map(item => {
    item.entries()
      .map(field => {
        if field.name == "objective" {
          field.value.at("name").text()
        } else {
          field.value.as_text() else "{field.value.int()}"
        }
      })
      .join(" ")
  })
}

// Returns the total of a page of totals or budgets, and that of all the pages.
pub fn totals_in(page: Reply) -> (Int, Int) {
  (page.int_at("total_cents"), page.int_at("all_pages_cents"))
}

// Returns a download's rows, from its header on, with no quotes around their cells.
pub fn rows_in(download: Reply) -> List<Text> {
  expect download.status() == 200 and download.header("content-type") == "text/csv; charset=utf-8"
  expect download.body.starts_with("\u{feff}")
  csv.rows(download.body.trim_prefix("\u{feff}"), ',').map(cells => cells.join(","))
}

pub fn is_too_large(reply: Reply) -> Bool {
  reply.status() == 400 and reply.text_at("code") == "total_too_large"
}

// Returns a page's events, by number, and its total.
pub fn summary(page: Reply) -> (List<Int>, Int) {
  (ints_in(page, "items", "number"), page.int_at("total_cents"))
}

// Returns the number at `path` in each item of a list in the reply.
pub fn ints_in(reply: Reply, list: Str, path: Str) -> List<Int> {
  List.filled_by(reply.int_at("{list}.size"), at => reply.int_at("{list}.{at}.{path}"))
}

// Sends a statement straight to the scene's database, as a faulty route or an operator might.
fn refusal_of(statement: Sql) -> error.Error? {
  with db.Pool = db.new_pool(), db.Db = test_db.of_scene() {
    db.transaction(tx => tx.execute(db.unchecked(statement))) catch e { return e }
  }

  none
}

pub fn send_sql(statement: Sql) { expect refusal_of(statement) is none }

pub fn breaks_rule(rule: Str, statement: Sql) -> Bool {
  refusal = refusal_of(statement) else return false
  expect refusal.cause is :rejected and refusal.operator_message().contains(rule)
  true
}

pub fn breaks_constraint(constraint: Str, statement: Sql) -> Bool {
  refusal = refusal_of(statement) else return false
  expect refusal.cause is :constraint(name) | :foreign_key(name) and name == constraint
  true
}

pub fn search_path(filter: Str, sort: Str = "") -> Text {
  "/events?filter={filter.percent_encode()}&sort={sort.percent_encode()}"
}

pub fn page_of(client: TestClient, path: Str, after: Str = "", limit: Int = 2) -> Reply {
  client.get("{path}{if path.contains("?") { "&" } else { "?" }}limit={limit}&after={after}")
}

// Follows `next` to the last page. Each page has to be full if more follow.
pub fn pages_at(client: TestClient, path: Str, limit: Int) -> List<Reply> {
  var pages = List<Reply>(), after = ""
  loop {
    page = page_of(client, path, after, limit)
    expect page.status() == 200
    (size, next) = (page.int_at("items.size"), json.parse(page.body).at("next").opt_text())
    expect size == limit or (size < limit and next is none)
    pages.push(page)
    after = next else return pages
  }
}

// Returns the numbers of the events on every page. It also checks each page's total.
pub fn numbers_at(lead: TestClient, path: Str, limit: Int = 200) -> List<Int> {
  pages_at(lead, path, limit).flat_map(page => {
    expect adds_up(page, "amount_cents")
    ints_in(page, "items", "number")
  })
}

// Whether a page's total is the sum of this field of its items.
pub fn adds_up(page: Reply, field: Str) -> Bool {
  page.int_at("total_cents") == ints_in(page, "items", field).sum()
}

pub fn new_view(lead: TestClient, name: Str, filter: Str, sort: Str = "") -> Reply {
  lead.post(
    "/views",
    json.object().put("name", name).put("filter", filter).put("sort", sort).finish(),
  )
}
