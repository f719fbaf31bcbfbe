import keys
import server/scenarios { Reply, TestClient }
import ./scenes {
  ints_in, new_lead, new_objective, new_view, numbers_at, search_path, spend,
  spend_on_launch_and_hiring, summary, with_server,
}

with scenarios
with Keys, keys.KeyChecks = scenes.test_keys()

// Returns a lead whose team has events 1 to 5. Another team has spent on the same things.
fn lead_with_events() -> TestClient {
  bo = new_lead("bo")
  _ = spend(bo, 9999, ["Launch", "Merger"].map(name => new_objective(bo, name)))

  ann = new_lead("ann")
  (launch, hiring) = (new_objective(ann, "Launch"), new_objective(ann, "Hiring"))
  _ = spend(ann, 1000, [launch], "travel", "2027-01-31")
  _ = spend(ann, 2501, [launch, hiring], "software", "2027-02-01")
  _ = spend(ann, 300, [hiring], "travel", "2027-02-28")
  _ = spend(ann, -300, [hiring], "travel", "2027-02-28")
  _ = spend(ann, 1000, [launch], "ads", "2027-01-15")
  ann
}

fn found(lead: TestClient, filter: Str, sort: Str = "number") -> List<Int> {
  numbers_at(lead, search_path(filter, sort), limit: 2)
}

test "each page has its own total, and the newest events come first" {
  with_server(() => {
    ann = lead_with_events()
    first = ann.get("/events?limit=3")
    expect ints_in(first, "items", "number") == [4, 3, 2] and first.int_at("total_cents") == 2501

    last = ann.get("/events?limit=3&after={first.text_at("next")}")
    expect ints_in(last, "items", "number") == [1, 5] and last.int_at("total_cents") == 2000
    expect ann.get(search_path("false")).body.trim() == `{"items":[],"total_cents":0}`
  })
}

test "events are filtered by objective, category, date range and amount" {
  with_server(() => {
    ann = lead_with_events()
    hiring = ann.get("/objectives").text_at("items.0.id")
    expect found(ann, "objective.name = 'Launch'") == [1, 2, 5]
    expect found(ann, "objective.id = '{hiring}'") == [2, 3, 4]
    expect found(ann, "not objective.name = 'Launch'") == [3, 4]
    expect found(ann, "category in ('ads', 'software')") == [2, 5]
    expect found(ann, "category contains 'TRAV'") == [1, 3, 4]
    expect found(ann, "date >= 2027-02-01 and date <= 2027-02-28") == [2, 3, 4]
    expect found(ann, "amount_cents >= 1000 and amount_cents < 2501") == [1, 5]
    expect found(ann, "amount_cents < 0 or category = 'ads'") == [4, 5]
  })
}

test "a split event is shown and counted once, however many of its objectives match" {
  with_server(() => {
    page = lead_with_events().get(search_path("objective.any() and category = 'software'"))
    expect page.int_at("items.size") == 1 and page.int_at("total_cents") == 2501
    expect ints_in(page, "items.0.shares", "cents") == [1251, 1250]
  })
}

test "ties are sorted by number, in the last key's direction, even across pages" {
  with_server(() => {
    ann = lead_with_events()
    expect found(ann, "", "amount_cents") == [4, 3, 1, 5, 2]
    expect found(ann, "", "-amount_cents") == [2, 5, 1, 3, 4]
    expect found(ann, "", "category,-date") == [5, 2, 4, 3, 1]

    // A split event sorts by whichever of its objectives comes first in that order.
    expect found(ann, "", "objective.name") == [2, 3, 4, 1, 5]
    expect found(ann, "", "-objective.name") == [5, 2, 1, 4, 3]
  })
}

test "no filter reaches another team's objective" {
  with_server(() => {
    ann = lead_with_events()
    expect found(ann, "objective.name = 'Merger' or amount_cents = 9999") == []
    expect found(ann, "objective.name = 'Merger' or true") == [1, 2, 3, 4, 5]
    for filter in ["team_id != null", "objective.team_id != null", "objectives.any()"] {
      expect ann.get(search_path(filter)).status() == 400
    }
  })
}

test "a filter, a sort order or a page that isn't valid gets 400" {
  with_server(() => {
    ann = lead_with_events()
    for filter in [
      "amount >",
      "colour = 'red'",
      "amount_cents = 'ten'",
      "category = $me",
      "objective.id = 'not an id'",
      "^number = 1",
      "date > 0000-01-01",
      "category = 'a\0b'",
      "'; drop table event; --",
      "(".repeat(5000),
    ] {
      expect ann.get(search_path(filter)).status() == 400
    }

    for query in ["sort=colour", "sort=objective", "after=nonsense", "limit=0", "limit=201"] {
      expect ann.get("/events?{query}").status() == 400
    }
  })
}

test "a filter's values may be beyond anything that's stored" {
  with_server(() => {
    ann = lead_with_events()
    expect found(ann, "amount_cents < 99999999999999999999999").size == 5
    expect found(ann, "amount_cents > 2500.5") == [2]
    expect found(ann, "date > 0001-01-01 and date < 9999-12-31").size == 5
  })
}

test "a search has room for 25 tests and sort keys on objectives, and a list counts as one" {
  with_server(() => {
    ann = lead_with_events()
    names = List.filled_by(99, at => if at == 0 { "'Launch'" } else { "'Goal {at}'" })
    tests = names.map(name => "objective.name = {name}")
    for (room, sort) in [
      (25, "number"),
      (24, "objective.name"),
      (23, "objective.name,objective.id"),
    ] {
      expect found(ann, tests[..room].join(" or "), sort).sorted() == [1, 2, 5]

      refused = ann.get(search_path(tests[..room + 1].join(" or "), sort))
      expect refused.status() == 400
      expect refused.text_at("error") == "the query follows too many relations"
    }

    expect found(ann, "objective.name in ({names.join(", ")})") == [1, 2, 5]
  })
}

// ## Nested tests on objectives

fn is_refused_as_nested(reply: Reply) -> Bool {
  reply.status() == 400 and reply.text_at("error").contains("inside a test on objective")
}

test "a filter that compares an event's objectives with each other isn't run or saved" {
  with_server(() => {
    ann = new_lead("ann")
    _ = spend_on_launch_and_hiring(ann)
    for filter in [
      "objective.any(^objective.any(name < ^name))",
      `objective.any(^objective.name = "Hiring")`,
      "objective.name < objective.name",
    ] {
      expect is_refused_as_nested(ann.get(search_path(filter)))
      expect is_refused_as_nested(new_view(ann, "Nested", filter))
    }

    expect ann.get("/views").int_at("items.size") == 0
  })
}

test "tests on objectives may stand side by side, and one may look at its event" {
  with_server(() => {
    ann = new_lead("ann")
    _ = spend_on_launch_and_hiring(ann)
    for filter in [
      `objective.name = "Launch" and objective.name = "Hiring"`,
      `objective.any(name = "Launch" and ^amount_cents > 5000)`,
    ] {
      expect summary(ann.get(search_path(filter))) == ([1], 10001)
    }
  })
}

// Each way to write one test on an event's objectives. Inside an `any`, `up` leads to the event.
fn objective_tests(up: Str) -> List<Text> {
  [
    "{up}objective.name = 'Launch'",
    "{up}objective.id != null",
    "{up}objective.name not in ('Hiring', 'objective.name < objective.name')",
    "{up}category < {up}objective.name",
    "{up}`objective`.name like 'l%'",
    "{up}objective.any()",
    "{up}objective.any(name <= name or ^{up}number = 1)",
  ]
}

// The test, alone and in each position in a larger filter.
fn placings(test: Str) -> List<Text> {
  [
    "{test}",
    "not {test}",
    "{test} and 1 < 2",
    "2 < 1 or {test}",
    "not (1 < 2 and ({test} or 2 < 1))",
  ]
}

test "a filter is refused just if it nests tests on objectives, wherever and however it does" {
  set_time_limit(5m)
  var nested = objective_tests("^").flat_map(placings).map(inner => "objective.any({inner})")
  for operator in ["=", "!=", "<", "<=", ">", ">=", "contains", "starts_with", "not like"] {
    nested.push("objective.name {operator} objective.name")
    nested.push("objective.any(name {operator} ^objective.name)")
  }

  nested.push("objective.id = objective.id")
  nested.push(
    "objective.any(^objective.any(^^objective.any(^^^objective.any(^^^^objective.any()))))"
  )
  nested.push("objective.any() and objective.any(^objective.any()) and objective.any()")

  flat = objective_tests("")
    .flat_map(placings)
    .flat_map(first => { objective_tests("").map(second => "({first}) and {second}") })

  with_server(() => {
    ann = new_lead("ann")
    _ = spend_on_launch_and_hiring(ann)
    for filter in nested.flat_map(placings) {
      expect is_refused_as_nested(ann.get(search_path(filter)))
      expect is_refused_as_nested(new_view(ann, "Nested", filter))
    }

    expect ann.get("/views").int_at("items.size") == 0
    for at, filter in flat {
      expect ann.get(search_path(filter)).status() == 200
      expect new_view(ann, "View {at}", filter).status() == 201
    }
  })
}
