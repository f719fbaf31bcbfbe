// These find each route by themselves, including any that's added later.
import keys
import server/access_test { Customer }
import server/request_search
import server/scenarios { TestClient }
import server/two_worlds
import ./scenes {
  Part, admin, breaks_constraint, budget, new_lead, new_member, new_objective, new_team, new_view,
  numbers_at, rename, search_path, spend, spend_in_parts, with_server,
}

with scenarios
with Keys, keys.KeyChecks = scenes.test_keys()

fn set_up_team(name: Str) -> Customer {
  team_id = new_team(name)
  (lead, leaver) = (new_member(team_id, name).client, new_member(team_id, "{name} the leaver"))
  goals = ["launch", "hiring"].map(goal => new_objective(lead, "{name} {goal}"))
  for cents in [101, 250] { _ = spend(lead, cents, goals, "{name} travel") }
  for month in ["2027-01", "2027-02"] { _ = budget(lead, goals[0], month, 5000) }
  _ = budget(lead, goals[1], "2027-01", 300)
  _ = lead.delete("/objectives/{goals[1]}/budgets/2027-01")
  views = ["all", "more"].map(view => new_view(lead, "{name} {view}", "").text_at("id"))
  _ = rename(lead, goals[1], "{name} staff")
  for list in [
    "/objectives",
    "/events",
    "/views",
    "/views/{views[0]}/events",
    "/totals",
    "/objectives/{goals[0]}/budgets",
    "/views/{views[0]}/totals",
  ] {
    _ = lead.get("{list}?after={lead.get("{list}?limit=1").text_at("next")}")
  }

  months = "from=2027-01&to=2027-02"
  _ = lead.get("/budgets?{months}&after={lead.get("/budgets?{months}&limit=1").text_at("next")}")
  _ = lead.get("/budgets.csv?{months}")
  _ = lead.get(search_path("objective.id = '{goals[0]}'", "objective.name"))

  Customer {
    people: [lead],
    staff: [admin()],
    staff_only: ["/teams/*", "/members/*"],
    leavers: [(leaver.client, admin().new_request("DELETE", "/members/{leaver.id}", ""))],
  }
}

test "each route keeps teams apart" {
  set_time_limit(5m)
  access_test.run(with_server, set_up_team)
}

test "no request gets a 500, or breaks one of the database's rules" (seed: request_search.Seed) {
  set_time_limit(5m)
  request_search.run(with_server, seed, set_up_team, requests: 250)
}

// two_worlds can't make up a month, so each outsider sends these in the scene.
fn try_budgets(outsider: TestClient, objective_id: Str) {
  for path in ["/budgets", "/budgets.csv"] { _ = outsider.get("{path}?from=0001-01&to=9999-12") }
  _ = outsider.delete("/objectives/{objective_id}/budgets/2027-01")
  _ = budget(outsider, objective_id, "2027-02", 1)
}

test "a team can't tell that another has set a budget" {
  set_time_limit(5m)
  two_worlds.run(with_server, worlds => {
    (anns_account, bo) = (new_member(new_team("Growth"), "ann"), new_lead("bo"))
    ann = anns_account.client
    (anns_goal, bos_goal) = (new_objective(ann, "Launch"), new_objective(bo, "Launch"))
    _ = worlds.secretly(owner: ann, outsiders: [bo], () => budget(ann, anns_goal, "2027-01", 501))
    for goal in [anns_goal, bos_goal] { try_budgets(bo, goal) }
    _ = bo.delete("/members/{anns_account.id}")
  })
}

test "a team can't tell that another has spent on a new objective" {
  set_time_limit(5m)
  two_worlds.run(with_server, worlds => {
    (anns_account, bo) = (new_member(new_team("Growth"), "ann"), new_lead("bo"))
    ann = anns_account.client
    (anns_goal, bos_goal) = (new_objective(ann, "Launch"), new_objective(bo, "Hiring"))
    _ = worlds.secretly(owner: ann, outsiders: [bo], () => {
      spend(ann, 501, [new_objective(ann, "Merger"), anns_goal], "lawyers")
    })

    _ = spend(bo, 100, [bos_goal])
    try_budgets(bo, anns_goal)
    _ = new_view(bo, "Guess", "objective.name = 'Merger' or amount_cents > 0")
    _ = bo.delete("/members/{anns_account.id}")
    worlds.also_get([
      search_path("objective.name = 'Merger'"),
      search_path("not objective.name = 'Merger'", "-objective.name"),
      search_path("objective.id = '{anns_goal}'", "objective.id"),
      search_path("objective.any(name starts_with 'm' or ^amount_cents = 501)"),
    ])
  })
}

test "a team can't tell that another has used a name, a number or an idempotency key" {
  set_time_limit(5m)
  two_worlds.run(with_server, worlds => {
    (anns_account, bo) = (new_member(new_team("Growth"), "ann"), new_lead("bo"))
    ann = anns_account.client
    secret = worlds.secretly(owner: ann, outsiders: [bo], () => {
      goal = new_objective(ann, "Merger")
      event = spend(ann.with_header("idempotency-key", "invoice 7"), 501, [goal])
      _ = new_view(ann, "Review", "")
      event
    })

    _ = new_view(bo, "Review", "")
    bos_goal = new_objective(bo, "Merger")
    _ = spend(bo.with_header("idempotency-key", "invoice 7"), 501, [bos_goal])

    anns_goal = secret.text_at("shares.0.objective.id")
    _ = spend(bo, 100, [anns_goal])
    _ = spend(bo, 100, [bos_goal, anns_goal])
    try_budgets(bo, anns_goal)
    _ = bo.get("/events/{secret.text_at("id")}")
    _ = bo.delete("/members/{anns_account.id}")
  })
}

test "a team can't tell what another has renamed an objective to, even by trying a rename" {
  set_time_limit(5m)
  two_worlds.run(with_server, worlds => {
    (anns_account, bo) = (new_member(new_team("Growth"), "ann"), new_lead("bo"))
    ann = anns_account.client
    (anns_goal, bos_goal) = (new_objective(ann, "Lanch"), new_objective(bo, "Lanch"))
    _ = spend(bo, 100, [bos_goal])
    view = new_view(bo, "Guess", "objective.name in ('Lanch', 'Merger')").text_at("id")
    _ = worlds.secretly(owner: ann, outsiders: [bo], () => rename(ann, anns_goal, "Merger"))
    for goal in [anns_goal, bos_goal] {
      for name in ["Merger", "Lanch"] { _ = rename(bo, goal, name) }
    }

    _ = bo.get("/views/{view}/events")
    try_budgets(bo, anns_goal)
    _ = bo.delete("/members/{anns_account.id}")
  })
}

const sorts: List<Text> = ["", "amount_cents", "-category", "objective.name", "-objective.name"]

// Searches that tell the two events below apart, if they can see them. A `like` pattern that ends
// in a backslash is an error in SQL, so the last two would fail if Postgres tried them on one.
const guesses: List<Text> = [
  "amount_cents > 500",
  "category = 'ads' or date < 2027-01-01",
  "not objective.name != 'Launch'",
  "objective.any(name = 'Hiring' and ^amount_cents < 0)",
  "category like category",
  "objective.any(name like ^category)",
]

test "neither another team nor the admin can tell how much was spent, when, or on what" {
  set_time_limit(5m)
  two_worlds.run(with_server, worlds => {
    (ann, bo) = (new_lead("ann"), new_lead("bo"))
    (launch, hiring) = (new_objective(ann, "Launch"), new_objective(ann, "Hiring"))
    bos_goals = ["Launch", "Hiring"].map(name => new_objective(bo, name))
    _ = spend(bo, 100, bos_goals, "hotels")
    _ = worlds.secretly_either(
      owner: ann,
      outsiders: [bo, admin()],
      () => spend(ann, 501, [launch], "ads", "2026-12-31"),
      () => {
        parts = [Part { objective_id: hiring, weight: 3 }, Part { objective_id: launch }]
        spend_in_parts(ann, -7, parts, `L\`, "2027-03-01")
      },
    )

    // Ann's event sorts before Bo's in one world, and after them in the other.
    _ = spend(bo, 200, bos_goals[..1], "hotels")
    for sort in sorts { _ = numbers_at(bo, search_path("", sort), limit: 1) }

    for outsider in [bo, admin()] { try_budgets(outsider, launch) }
    for at, guess in guesses {
      _ = numbers_at(bo, search_path(guess))
      _ = bo.get("/totals?by=objective,category,month&filter={guess.percent_encode()}")
      _ = bo.get("/views/{new_view(bo, "Guess {at}", guess).text_at("id")}/events.csv")
    }
  })
}

test "nobody can tell that a member has saved a view, even in the same team" {
  set_time_limit(5m)
  two_worlds.run(with_server, worlds => {
    team = new_team("Growth")
    (ann, cy) = (new_member(team, "ann").client, new_member(team, "cy").client)
    launch = new_objective(cy, "Launch")
    _ = spend(cy, 100, [launch])
    secret = worlds.secretly(owner: ann, outsiders: [cy, admin()], () => {
      new_view(ann.with_header("idempotency-key", "view 1"), "Review", "amount_cents > 0")
    })

    _ = new_view(cy.with_header("idempotency-key", "view 1"), "Review", "amount_cents > 0")
    _ = cy.delete("/views/{secret.text_at("id")}")
    for outsider in [cy, admin()] { try_budgets(outsider, launch) }
  })
}

test "the database refuses a share of another team's objective, or a view of its member" {
  with_server(() => {
    _ = (new_lead("ann"), new_objective(new_lead("bo"), "Merger"))
    expect breaks_constraint(
      "share_team_id_objective_id_fkey",
      """
        with added as (
          insert into event (team_id, number, date, category, amount_cents)
          select team_id, 1, '2027-01-01', 'lawyers', 100 from member where name = 'ann' returning *)
        insert into share select added.team_id, added.id, 0, objective.id, 100 from added, objective
        """,
    )
    expect breaks_constraint(
      "saved_view_team_id_member_id_fkey",
      """
        insert into saved_view (team_id, member_id, name, filter, sort, last_event_number)
        select team_id, (select id from member where name = 'bo'), 'All', '', '', 0
        from member where name = 'ann'
        """,
    )
  })
}
