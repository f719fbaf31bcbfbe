import keys
import server/scenarios
import ./scenes { named, new_lead, new_member, new_objective, new_team, with_server }

with scenarios
with Keys, keys.KeyChecks = scenes.test_keys()

test "a team's members share its objectives, and nobody else sees them" {
  with_server(() => {
    team = new_team("Growth")
    (ann, bo, cy) = (new_member(team, "ann").client, new_member(team, "bo").client, new_lead("cy"))
    id = new_objective(ann, "Launch")
    expect bo.get("/objectives").text_at("items.0.id") == id
    expect cy.get("/objectives").int_at("items.size") == 0
  })
}

test "an objective's name is only taken within its team" {
  with_server(() => {
    (ann, bo) = (new_lead("ann"), new_lead("bo"))
    expect ann.post("/objectives", named("Launch")).status() == 201
    expect ann.post("/objectives", named("Launch")).status() == 409
    expect bo.post("/objectives", named("Launch")).status() == 201
  })
}
