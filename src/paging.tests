import keys
import server/scenarios { Reply, TestClient }
import ./scenes {
  items_in, new_lead, new_objective, new_view, rename, spend, summary, totals_in, with_server,
}

with scenarios
with Keys, keys.KeyChecks = scenes.test_keys()

const all_three: Str = `objective.name in ("Hiring", "Lanch", "Merger")`

// Records an event for each of Hiring, Lanch and Merger, and returns their ids.
fn spend_on_three(lead: TestClient) -> List<Text> {
  ids = ["Hiring", "Lanch", "Merger"].map(name => new_objective(lead, name))
  _ = spend(lead, 5000, ids[0..1], "fees", "2027-01-05")
  _ = spend(lead, 9001, ids[1..2], "ads", "2027-01-06")
  _ = spend(lead, 900, ids[2..3], "travel", "2027-01-07")
  ids
}

fn page_of(lead: TestClient, path: Str, after: Str = "", limit: Int = 2) -> Reply {
  lead.get("{path}{if path.contains("?") { "&" } else { "?" }}limit={limit}&after={after}")
}

fn says_names_changed(reply: Reply) -> Bool {
  reply.status() == 409 and reply.text_at("code") == "names_changed"
}

test "a rename ends the pages of a list that goes by name, which can then be read again" {
  with_server(() => {
    ann = new_lead("ann")
    hiring = spend_on_three(ann)[0]
    view = "/views/{new_view(ann, "By name", "", "objective.name").text_at("id")}"
    paths: List<Text> = [
      "/objectives",
      "/budgets?from=2027-01",
      "/totals",
      "/totals?by=month,objective",
      "/events?sort=objective.name",
      "{view}/events",
      "{view}/totals",
      "/events?filter={all_three.percent_encode()}",
      "/totals?by=category&filter={all_three.percent_encode()}",
    ]

    nexts = paths.map(path => page_of(ann, path).text_at("next"))
    _ = rename(ann, hiring, "Staff")
    for at, path in paths { expect says_names_changed(page_of(ann, path, nexts[at])) }

    first = page_of(ann, "/totals")
    last = page_of(ann, "/totals", first.text_at("next"))
    expect items_in(first) == ["Lanch 9001 1", "Merger 900 1"] and totals_in(first) == (9901, 14901)
    expect items_in(last) == ["Staff 5000 1"] and totals_in(last) == (5000, 14901)
  })
}

test "a list that doesn't go by the current names goes on after a rename" {
  with_server(() => {
    ann = new_lead("ann")
    hiring = spend_on_three(ann)[0]
    view = "/views/{new_view(ann, "All", all_three).text_at("id")}/events"
    firsts = [view[..], "/events"].map(path => (path, page_of(ann, path)))
    totals = page_of(ann, "/totals?by=category")
    expect items_in(totals) == ["ads 9001 1", "fees 5000 1"] and totals_in(totals) == (14001, 14901)

    _ = rename(ann, hiring, "Staff")
    for (path, first) in firsts {
      last = page_of(ann, path, first.text_at("next"))
      expect summary(first) == ([3, 2], 9901) and summary(last) == ([1], 5000)
      expect last.text_at("items.0.shares.0.objective.name") == "Staff"
    }

    expect items_in(page_of(ann, "/totals?by=category", totals.text_at("next"))) == ["travel 900 1"]
  })
}

test "only a real rename in the reader's own team ends their pages" {
  with_server(() => {
    (ann, bo) = (new_lead("ann"), new_lead("bo"))
    hiring = spend_on_three(ann)[0]
    first = page_of(ann, "/totals")
    expect items_in(first) == ["Hiring 5000 1", "Lanch 9001 1"]

    expect rename(bo, new_objective(bo, "Hiring"), "Staff").status() == 200
    expect rename(ann, hiring, "Hiring").status() == 200
    expect rename(ann, hiring, "Merger").status() == 409
    _ = new_objective(ann, "Zoo")
    expect items_in(page_of(ann, "/totals", first.text_at("next"))) == ["Merger 900 1"]
  })
}
