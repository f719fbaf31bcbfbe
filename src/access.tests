// These find each route by themselves, including any that's added later.
import keys
import server/access_test { Customer }
import server/scenarios
import server/two_worlds
import ./scenes {
  admin, named, new_lead, new_member, new_objective, new_team, new_view, search_path, spend,
  with_server,
}

with scenarios
with Keys, keys.KeyChecks = scenes.test_keys()

fn set_up_team(name: Str) -> Customer {
  team_id = new_team(name)
  (lead, leaver) = (new_member(team_id, name).client, new_member(team_id, "{name} the leaver"))
  goals = ["launch", "hiring"].map(goal => new_objective(lead, "{name} {goal}"))
  for cents in [101, 250] { _ = spend(lead, cents, goals, "{name} travel") }
  views = ["all", "more"].map(view => new_view(lead, "{name} {view}", "").text_at("id"))
  for list in ["/objectives", "/events", "/views", "/views/{views[0]}/events"] {
    _ = lead.get("{list}?after={lead.get("{list}?limit=1").text_at("next")}")
  }

  _ = lead.get(search_path("objective.id = '{goals[0]}'", "objective.name"))

  Customer {
    people: [lead],
    staff: [admin()],
    staff_only: ["/teams/*", "/members/*"],
    leavers: [(leaver.client, admin().new_request("DELETE", "/members/{leaver.id}", ""))],
  }
}

test "each route keeps teams apart" {
  set_time_limit(5m)
  access_test.run(with_server, set_up_team)
}

test "a team can't tell that another has spent on a new objective" {
  set_time_limit(5m)
  two_worlds.run(with_server, worlds => {
    (anns_account, bo) = (new_member(new_team("Growth"), "ann"), new_lead("bo"))
    ann = anns_account.client
    (anns_goal, bos_goal) = (new_objective(ann, "Launch"), new_objective(bo, "Hiring"))
    _ = worlds.secretly(owner: ann, outsiders: [bo], () => {
      spend(ann, 501, [new_objective(ann, "Merger"), anns_goal], "lawyers")
    })

    _ = spend(bo, 100, [bos_goal])
    _ = new_view(bo, "Guess", "objective.name = 'Merger' or amount_cents > 0")
    _ = bo.delete("/members/{anns_account.id}")
    worlds.also_get([
      search_path("objective.name = 'Merger'"),
      search_path("not objective.name = 'Merger'", "-objective.name"),
      search_path("objective.id = '{anns_goal}'", "objective.id"),
      search_path("objective.any(name starts_with 'm' or ^amount_cents = 501)"),
    ])
  })
}
