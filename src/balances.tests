// src/model.tests compares these lines with a plain model, and with the totals.
import keys
import server/scenarios
import ./money { max_cents }
import ./scenes {
  Review, budget, insert_events, is_too_large, items_in, new_lead, new_objective, rows_in, send_sql,
  spend, spend_for_review, totals_in, with_server,
}

with scenarios
with Keys, keys.KeyChecks = scenes.test_keys()

fn budget_for_review() -> Review {
  review = spend_for_review()
  _ = budget(review.ann, review.launch, "2027-01", 6000)
  _ = budget(review.ann, review.launch, "2027-02", 1000)
  _ = budget(review.ann, review.merger, "2027-02", 0)
  _ = budget(review.cy, review.launch, "2027-01", 5000)
  review
}

test "every objective has a line, with a budget only if one of the months has one" {
  with_server(() => {
    Review { ann, bo, launch, hiring, .. } = budget_for_review()
    january = ann.get("/budgets?from=2027-01")
    expect items_in(january) == ["Hiring 5000", "Launch 5000 5001 -1", "Merger 0"]
    expect totals_in(january) == (10001, 10001)
    expect january.json_at("items.0").replace(hiring, "ID")
      == `{"objective":{"id":"ID","name":"Hiring"},"spent_cents":5000}`
    expect january.json_at("items.1").replace(launch, "ID")
      == `{"objective":{"id":"ID","name":"Launch"},"budget_cents":5000,"spent_cents":5001,"left_cents":-1}`

    expect items_in(bo.get("/budgets?from=2027-01")) == ["Launch 7777"]
    expect totals_in(new_lead("di").get("/budgets?from=2027-01")) == (0, 0)
  })
}

test "each page has its own total, and that of all the pages" {
  with_server(() => {
    ann = budget_for_review().ann
    path = "/budgets?from=0001-01&to=9999-12&limit=2"
    first = ann.get(path)
    expect items_in(first) == ["Hiring 8100", "Launch 6000 5301 699"]
    last = ann.get("{path}&after={first.text_at("next")}")
    expect items_in(last) == ["Merger 0 0 0"] and not last.contains("next")
    expect totals_in(first) == (13401, 13401) and totals_in(last) == (0, 13401)
  })
}

test "a spreadsheet has an empty cell for a missing figure, and follows the team's own changes" {
  with_server(() => {
    Review { ann, bo, launch, .. } = budget_for_review()
    (path, budgets) = ("/budgets.csv?from=2027-01&to=2027-02", "/objectives/{launch}/budgets")
    expect rows_in(ann.get(path)) == [
      "objective,budget_cents,spent_cents,left_cents",
      "Hiring,,5600,",
      "Launch,6000,5301,699",
      "Merger,0,0,0",
    ]

    without_february: List<Text> = ["Hiring,,5600,", "Launch,5000,5301,-301", "Merger,0,0,0"]
    expect ann.delete("{budgets}/2027-02").status() == 204
    expect rows_in(ann.get(path))[1..] == without_february
    expect ann.delete("{budgets}/2027-02").status() == 404

    expect bo.get(budgets).status() == 404 and bo.delete("{budgets}/2027-01").status() == 404
    expect budget(bo, launch, "2027-01", 1).status() == 404
    expect rows_in(ann.get(path))[1..] == without_february

    _ = new_objective(bo, "007")
    _ = new_objective(bo, "=1+1")
    expect rows_in(bo.get(path))[1..] == ["'007,,0,", "'=1+1,,0,", "Launch,,7777,"]
  })
}

test "months that are missing, out of order or not YYYY-MM get 400" {
  with_server(() => {
    ann = new_lead("ann")
    for path in ["/budgets", "/budgets.csv"] {
      for query in ["", "to=2027-01", "from=2027-02&to=2027-01", "from=2027-01&to=2026-12"] {
        expect ann.get("{path}?{query}").status() == 400
      }

      for month in scenes.not_months + [""] {
        expect ann.get("{path}?from={month}").text_at("field") == "from"
        expect ann.get("{path}?from=0001-01&to={month}").text_at("field") == "to"
      }
    }
  })
}

// ## Large figures

test "spending that's too large to be exact is refused" {
  set_time_limit(5m)
  with_server(() => {
    ann = new_lead("ann")
    _ = new_objective(ann, "Launch")
    send_sql(insert_events("Launch", count: 9008, cents: max_cents))
    expect is_too_large(ann.get("/budgets?from=2027-01"))
    expect is_too_large(ann.get("/budgets.csv?from=2027-01"))

    // The totals are now small enough, so only the page that has Launch's line is refused.
    _ = spend(ann, -max_cents, [new_objective(ann, "Hiring")], "ads", "2027-01-05")
    expect is_too_large(ann.get("/budgets?from=2027-01"))
    expect items_in(ann.get("/budgets?from=2027-01&limit=1")) == ["Hiring {-max_cents}"]
  })
}

test "a budget, or what's left of it, is refused just if it's too large to be exact" {
  set_time_limit(5m)
  with_server(() => {
    ann = new_lead("ann")
    launch = new_objective(ann, "Launch")
    send_sql("""
      insert into budget
      select team_id, id, to_char(date '2000-01-01' + n * interval '1 month', 'YYYY-MM'), {max_cents}
      from objective, generate_series(1, 9007) n
      """)

    (page, sheet) = ("/budgets?from=2000-01&to=9999-12", "/budgets.csv?from=2000-01&to=9999-12")
    largest = 9_007_199_254_740_991
    _ = budget(ann, launch, "2000-01", largest % max_cents)
    expect items_in(ann.get(page)) == ["Launch {largest} 0 {largest}"]
    expect rows_in(ann.get(sheet))[1] == "Launch,{largest},0,{largest}"

    // A refund makes what's left too large.
    _ = spend(ann, -1, [launch])
    expect is_too_large(ann.get(page)) and is_too_large(ann.get(sheet))

    // Only the budget is.
    _ = (spend(ann, 100, [launch]), budget(ann, launch, "9999-12", 1))
    expect is_too_large(ann.get(page)) and is_too_large(ann.get(sheet))
  })
}
