import keys
import tasks
import server/scenarios
import ./scenes {
  Review, breaks_constraint, budget, items_in, new_lead, new_objective, spend, spend_for_review,
  with_server,
}

with scenarios
with Keys, keys.KeyChecks = scenes.test_keys()

test "any member can set, replace and remove the team's budget for a month" {
  with_server(() => {
    Review { ann, cy, launch, hiring, merger, .. } = spend_for_review()
    path = "/objectives/{launch}/budgets"
    _ = (budget(ann, launch, "2027-02", 1000), budget(ann, merger, "2027-02", 0))
    first = budget(ann, launch, "2027-01", 6000)
    expect first.status() == 200 and first.body == `{"month":"2027-01","cents":6000}`
    expect budget(cy, launch, "2027-01", 5000).body == `{"month":"2027-01","cents":5000}`
    expect items_in(ann.get(path)) == ["2027-01 5000", "2027-02 1000"]
    expect items_in(ann.get("/objectives/{hiring}/budgets")).is_empty()

    expect cy.delete("{path}/2027-02").status() == 204
    expect ann.delete("{path}/2027-02").status() == 404
    expect items_in(ann.get(path)) == ["2027-01 5000"]
    expect items_in(ann.get("/objectives/{merger}/budgets")) == ["2027-02 0"]

    // Launch is already over its budget, and Merger's is 0.
    for date in ["2027-01-05", "2027-02-05"] {
      expect spend(ann, 100, [launch, merger], "ads", date).status() == 201
    }
  })
}

test "budgets are listed by month, in pages" {
  with_server(() => {
    ann = new_lead("ann")
    launch = new_objective(ann, "Launch")
    for month in ["9999-12", "2027-10", "0001-01", "2027-09"] {
      expect budget(ann, launch, month, max_cents).status() == 200
    }

    first = ann.get("/objectives/{launch}/budgets?limit=3")
    expect items_in(first)
      == ["0001-01", "2027-09", "2027-10"].map(month => "{month} 1000000000000")
    expect ann.get("/objectives/{launch}/budgets?after={first.text_at("next")}").body
      == `{"items":[{"month":"9999-12","cents":1000000000000}]}`
  })
}

test "another team's objective gets the same 404 as one that doesn't exist" {
  with_server(() => {
    Review { ann, bo, launch, .. } = spend_for_review()
    _ = budget(ann, launch, "2027-01", 5000)
    replies = [launch, "00000000-0000-4000-8000-000000000000"].map(id => {
      path = "/objectives/{id}/budgets"
      [
        bo.get(path),
        budget(bo, id, "2027-01", 1),
        budget(bo, id, "2027-02", 1),
        bo.delete("{path}/2027-01"),
      ].map(reply => (reply.status(), copy reply.body))
    })

    expect replies[0] == replies[1] and replies[0].all(((status, _)) => status == 404)
    expect items_in(ann.get("/objectives/{launch}/budgets")) == ["2027-01 5000"]
  })
}

test "a month or an amount that isn't valid gets 400, and changes nothing" {
  with_server(() => {
    ann = new_lead("ann")
    launch = new_objective(ann, "Launch")
    path = "/objectives/{launch}/budgets"
    _ = budget(ann, launch, "2027-01", 5000)
    for month in scenes.not_months {
      expect budget(ann, launch, month, 1).status() == 400
      expect ann.delete("{path}/{month}").status() == 400
    }

    for cents in ["-1", "1000000000001", "1.5", "null", `"1"`] {
      expect ann.put("{path}/2027-01", "\{\"cents\":{cents}}").status() == 400
    }

    expect ann.put("{path}/2027-01", "\{}").status() == 400
    expect items_in(ann.get(path)) == ["2027-01 5000"]
  })
}

test "members who set a budget at once each get their own reply, and one of them is kept" {
  with_server(() => {
    Review { ann, cy, launch, .. } = spend_for_review()
    given = tasks.map_index(8, at => {
      budget(if at % 2 == 0 { ann } else { cy }, launch, "2027-01", at).int_at("cents")
    })

    expect given == [0, 1, 2, 3, 4, 5, 6, 7]
    kept = ann.get("/objectives/{launch}/budgets")
    expect kept.int_at("items.size") == 1 and given.has(kept.int_at("items.0.cents"))
  })
}

test "a retry under the same key gets its first reply, and doesn't undo a later change" {
  with_server(() => {
    Review { ann, cy, launch, .. } = spend_for_review()
    path = "/objectives/{launch}/budgets"
    (setting, deleting) =
      (ann.with_header("idempotency-key", "a"), ann.with_header("idempotency-key", "b"))
    first = budget(setting, launch, "2027-01", 6000)
    expect deleting.delete("{path}/2027-01").status() == 204
    _ = budget(cy, launch, "2027-01", 5000)

    expect budget(setting, launch, "2027-01", 6000).body == first.body
    expect deleting.delete("{path}/2027-01").status() == 204
    expect budget(setting, launch, "2027-02", 6000).status() == 409
    expect items_in(ann.get(path)) == ["2027-01 5000"]
  })
}

test "the database refuses a budget for another team's objective" {
  with_server(() => {
    _ = (new_lead("ann"), new_objective(new_lead("bo"), "Merger"))
    expect breaks_constraint(
      "budget_team_id_objective_id_fkey",
      "insert into budget select member.team_id, objective.id, '2027-01', 1 from member, objective",
    )
  })
}
