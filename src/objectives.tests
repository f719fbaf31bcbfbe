import keys
import random
import tasks
import server/scenarios { Reply, TestClient }
import server/test_db
import ./scenes {
  Review, admin, budget, insert_events, items_in, new_view, rename, rows_in, search_path, spend,
  summary, totals_in, named, new_lead, new_member, new_objective, new_team, with_server,
}

with scenarios
with Keys, keys.KeyChecks = scenes.test_keys()

test "a team's members share its objectives, and nobody else sees them" {
  with_server(() => {
    team = new_team("Growth")
    (ann, bo, cy) = (new_member(team, "ann").client, new_member(team, "bo").client, new_lead("cy"))
    id = new_objective(ann, "Launch")
    expect bo.get("/objectives").text_at("items.0.id") == id
    expect cy.get("/objectives").int_at("items.size") == 0
  })
}

test "an objective's name is only taken within its team" {
  with_server(() => {
    (ann, bo) = (new_lead("ann"), new_lead("bo"))
    expect ann.post("/objectives", named("Launch")).status() == 201
    expect ann.post("/objectives", named("Launch")).status() == 409
    expect bo.post("/objectives", named("Launch")).status() == 201
  })
}

// ## Renaming

// Ann has misspelled Launch as Lanch. Bo has an objective with each spelling.
fn spend_on_lanch() -> Review {
  review = Review("Lanch")
  Review { ann, bo, launch, hiring, merger, .. } = review
  _ = budget(ann, launch, "2027-01", 8000)
  _ = spend(ann, 10001, [launch, hiring], "travel", "2027-01-05")
  _ = spend(ann, 4000, [launch], "ads", "2027-01-31")
  _ = spend(ann, 900, [merger], "travel", "2027-02-01")
  for name in ["Lanch", "Launch"] { _ = new_objective(bo, name) }
  review
}

fn names_of(lead: TestClient) -> List<Text> {
  page = lead.get("/objectives")
  List.filled_by(page.int_at("items.size"), at => page.text_at("items.{at}.name"))
}

fn is_taken(reply: Reply) -> Bool {
  reply.status() == 409 and reply.text_at("code") == "name_taken"
}

test "a renamed objective keeps its id and its shares, and searches go by its new name" {
  with_server(() => {
    Review { ann, cy, bo, launch, .. } = spend_on_lanch()
    renamed = rename(cy, launch, "Launch")
    expect renamed.status() == 200
    expect renamed.body == json.object().put("id", launch).put("name", "Launch").finish()
    expect names_of(ann) == ["Hiring", "Launch", "Merger"] and names_of(bo) == ["Lanch", "Launch"]

    event = ann.get("/events/{ann.get(search_path("number = 1")).text_at("items.0.id")}")
    expect [0, 1].map(at => event.text_at("shares.{at}.objective.name")) == ["Launch", "Hiring"]
    expect scenes.ints_in(event, "shares", "cents") == [5001, 5000]
    expect summary(ann.get(search_path(`objective.name = "Launch"`))) == ([2, 1], 14001)
    expect summary(ann.get(search_path(`objective.name = "Lanch"`))) == ([], 0)
  })
}

test "spreadsheets, totals and budgets show the new name, in its new place" {
  with_server(() => {
    Review { ann, cy, launch, .. } = spend_on_lanch()
    _ = rename(cy, launch, "Launch")
    view = new_view(ann, "Travel", `category = "travel"`).text_at("id")
    _ = rename(ann, launch, "Big launch")
    expect rows_in(ann.get("/views/{view}/events.csv"))[1..] == [
      "3,2027-02-01,travel,Merger,900",
      "1,2027-01-05,travel,Big launch,5001",
      "1,2027-01-05,travel,Hiring,5000",
    ]

    totals = ann.get("/totals")
    expect items_in(totals) == ["Big launch 9001 2", "Hiring 5000 1", "Merger 900 1"]
    expect totals_in(totals) == (14901, 14901)
    expect items_in(ann.get("/budgets?from=2027-01"))
      == ["Big launch 8000 9001 -1001", "Hiring 5000", "Merger 0"]
  })
}

// Each row's `ctid` changes whenever it's written.
fn stored() -> List<List<Text?>> {
  test_db.rows("""
    select ctid || objective::text from objective
    union select ctid || objective_name::text from objective_name order by 1
    """)
}

test "another objective's name is taken, its own changes nothing, and another case is a rename" {
  with_server(() => {
    Review { ann, launch, hiring, .. } = spend_on_lanch()
    _ = rename(ann, launch, "Big launch")
    before = stored()
    expect is_taken(rename(ann, hiring, "Merger"))
    same = rename(ann, hiring, "Hiring")
    expect same.status() == 200
      and same.text_at("id") == hiring
      and same.text_at("name") == "Hiring"
    expect stored() == before

    expect rename(ann, hiring, "HIRING").status() == 200
    expect names_of(ann) == ["Big launch", "HIRING", "Merger"]
  })
}

test "an old name is free at once, and brings no spending or budgets with it" {
  with_server(() => {
    Review { ann, launch, hiring, .. } = spend_on_lanch()
    for name in ["Launch", "Big launch"] { _ = rename(ann, launch, name) }
    added = ann.post("/objectives", named("Launch"))
    expect added.status() == 201 and added.text_at("id") != launch
    expect items_in(ann.get("/objectives/{added.text_at("id")}/budgets")).is_empty()
    expect summary(ann.get(search_path(`objective.name = "Launch"`))) == ([], 0)

    expect rename(ann, hiring, "Lanch").status() == 200
    expect summary(ann.get(search_path(`objective.name = "Lanch"`))) == ([1], 10001)
    expect items_in(ann.get("/objectives/{hiring}/budgets")).is_empty()
  })
}

test "a rename that isn't valid, or isn't the team's own, is refused and changes nothing" {
  with_server(() => {
    Review { ann, bo, hiring, merger, .. } = spend_on_lanch()
    _ = rename(ann, hiring, "HIRING")
    (path, before) = ("/objectives/{merger}", stored())
    for name in ["", " Deal", "a".repeat(101), "a\0b"] {
      expect rename(ann, merger, name).status() == 400
    }

    for body in [`{}`, `{"name": "Deal", "id": "x"}`, `{"name": null}`, `{"name": 7}`, ""] {
      expect ann.patch(path, body).status() == 400
    }

    expect ann.patch("{path}?dry_run=true", named("Deal")).status() == 400

    // Those are a free name, one of Ann's, the objective's own, and one of Bo's.
    for name in ["Deal", "HIRING", "Merger", "Launch"] {
      (theirs, missing) =
        (rename(bo, merger, name), rename(bo, "00000000-0000-4000-8000-000000000000", name))
      expect theirs.status() == 404 and missing.status() == 404 and theirs.body == missing.body
    }

    expect rename(admin(), merger, "Deal").status() == 403
    expect ann.delete(path).status() == 405
    expect stored() == before
  })
}

test "a retried rename gets its first reply, and doesn't undo a later one" {
  with_server(() => {
    Review { ann, cy, merger, .. } = spend_on_lanch()
    keyed = ann.with_header("idempotency-key", "k1")
    first = rename(keyed, merger, "Deal")
    _ = rename(cy, merger, "Takeover")
    retry = rename(keyed, merger, "Deal")
    expect retry.status() == 200 and retry.body == first.body and first.text_at("name") == "Deal"
    expect rename(keyed, merger, "Buyout").status() == 409
    expect names_of(ann) == ["Hiring", "Lanch", "Takeover"]
  })
}

test "of the renames and new objectives that want a name or alike ones at once, just one succeeds" {
  adders = each(0, 2)
  unseen: Str = each("", "\u{200b}")
  names = List.filled_by(3 + adders, at => "Deal{unseen.repeat(at)}")
  with_server(() => {
    Review { ann, cy, launch, hiring, merger, .. } = spend_on_lanch()
    replies = tasks.map_index(names.size, at => {
      lead = if at % 2 == 0 { ann } else { cy }
      if at < adders { return lead.post("/objectives", named(names[at])) }
      rename(lead, [launch, hiring, merger][at - adders], names[at])
    })

    expect replies.count(reply => reply.status() is 200 | 201) == 1
    expect replies.count(is_taken) == replies.size - 1
    deals = names_of(ann).filter(name => name.starts_with("Deal"))
    expect deals.size == 1 and names.has(deals[0])
  })
}

test "a view that's saved while others rename goes on matching what it first did" {
  with_server(() => {
    Review { ann, cy, launch, .. } = spend_on_lanch()
    seen = tasks.map_index(8, at => {
      expect rename(cy, launch, if at % 2 == 0 { "Launch" } else { "Lanch" }).status() == 200
      view = new_view(ann, "View {at}", `objective.name = "Lanch"`)
      path = "/views/{view.text_at("id")}/events"
      (path, summary(ann.get(path)))
    })

    for name in ["Lanch", "Launch"] {
      _ = rename(cy, launch, name)
      for (path, first) in seen { expect summary(ann.get(path)) == first }
    }
  })
}

// ## Names that look alike

test "a name can't be invisible or look just like another, and is kept as it was sent" {
  with_server(() => {
    (ann, bo) = (new_lead("ann"), new_lead("bo"))
    (ads, cafe) = (new_objective(ann, "Ads"), new_objective(ann, "Caf\u{e9}"))
    for name in ["\u{200b}", "\u{feff}", "\u{200b} \u{200b}"] {
      refusal = ann.post("/objectives", named(name))
      expect refusal.status() == 400 and refusal.text_at("field") == "name"
    }

    for name in ["Ads\u{200b}", "Ads \u{200b}", "Cafe\u{301}"] {
      expect is_taken(ann.post("/objectives", named(name)))
    }

    expect is_taken(rename(ann, ads, "Cafe\u{301}"))
    for name in ["ads", "Cafe"] { expect ann.post("/objectives", named(name)).status() == 201 }
    expect rename(ann, cafe, "Cafe\u{301}").status() == 200
    expect names_of(ann) == ["Ads", "Cafe", "Cafe\u{301}", "ads"]
    expect bo.post("/objectives", named("Caf\u{e9}")).status() == 201

    _ = spend(ann, 100, [cafe])
    expect summary(ann.get(search_path("objective.name = 'Cafe\u{301}'"))) == ([1], 100)
    expect summary(ann.get(search_path("objective.name = 'Caf\u{e9}'"))) == ([], 0)
  })
}

test "a category, a view or a team may have a name that's invisible, or looks like another" {
  with_server(() => {
    ann = new_lead("ann")
    launch = new_objective(ann, "Launch")
    for (name, cents) in [("Caf\u{e9}", 100), ("Cafe\u{301}", 20), ("\u{200b}", 3)] {
      expect spend(ann, cents, [launch], name).status() == 201
      expect new_view(ann, name, "").status() == 201
      expect admin().post("/teams", named(name)).status() == 201
    }

    expect items_in(ann.get("/totals?by=category"))
      == ["Cafe\u{301} 20 1", "Caf\u{e9} 100 1", "\u{200b} 3 1"]
    expect summary(ann.get(search_path("category = 'Cafe\u{301}'"))) == ([2], 20)
  })
}

test "objectives that got invisible or alike names while those were allowed go on working" {
  old_rows: List<Sql> = [
    "insert into team (name) values ('Growth')",
    "insert into member (team_id, name) select id, 'Ann' from team",
    """
      insert into objective (team_id, name)
      select id, unnest(array['Caf\u{e9}', 'Cafe\u{301}', '\u{200b}']) from team
      """,
    insert_events("Caf\u{e9}", cents: 100),
    insert_events("Cafe\u{301}", cents: 20),
    insert_events("\u{200b}", cents: 3),
  ]

  scenes.upgrading_from(:allowed_alike_names, old_rows, () => {
    ann = scenes.stored_lead()
    totals = ann.get("/totals")
    expect items_in(totals) == ["Cafe\u{301} 20 1", "Caf\u{e9} 100 1", "\u{200b} 3 1"]
    expect totals_in(totals) == (123, 123)

    ids = [0, 1, 2].map(at => totals.text_at("items.{at}.objective.id"))
    for at, name in names_of(ann) {
      expect spend(ann, 1, [ids[at]]).status() == 201 and rename(ann, ids[at], name).status() == 200
    }

    expect rename(ann, ids[0], "Bar").status() == 200
    expect is_taken(rename(ann, ids[0], "Cafe\u{301}"))
  })
}

// Each row has the ways to spell one name, and no two rows are alike. The first is invisible.
const spellings: List<List<Text>> = [
  ["\u{2060}", "\u{3164}"],
  ["Ads", "A\u{ad}ds"],
  ["ads"],
  ["\u{410}ds"],   // with a Cyrillic A
  ["\u{ff21}ds"],  // with a wide A, which only NFKC would change
  ["A ds", "A \u{200b}ds"],
  ["A  ds", "A \u{200b} ds"],
  ["Kit", "\u{212a}it"],
  ["Caf\u{e9}", "Cafe\u{301}", "Cafe\u{34f}\u{301}"],
  ["Vi\u{1ec7}t", "Vie\u{323}\u{302}t", "Vie\u{302}\u{200d}\u{323}t", "Vi\u{ea}\u{323}t"],
  ["\u{d55c}", "\u{1112}\u{1161}\u{11ab}"],
  ["\u{2764}", "\u{2764}\u{fe0f}"],
]

// What can go before and after a name without being seen.
const unseen_ends: List<(Text, Text)> = [
  ("\u{feff}", ""),
  ("", "\u{e0041}"),
  ("\u{200b} ", ""),
  ("", "\u{a0}\u{200e} \u{200c}"),
]

fn spell_at_random(edit rng: random.Rng, ways: [Text]) -> Text {
  name = ways[rng.below(ways.size)]
  if rng.below(2) == 0 { return name }
  (before, after) = unseen_ends[rng.below(unseen_ends.size)]
  "{before}{name}{after}"
}

// `row` is its name's place in `spellings`.
data Spelled { id: Text, name: Text, row: Int }

test "however a name is spelled, it's refused just if it's invisible or like another objective's" {
  var rng = random.new(each(1..=4))
  with_server(() => {
    ann = new_lead("ann")
    var goals: List<Spelled> = [Spelled { id: new_objective(ann, "Ads"), name: "Ads", row: 1 }]
    for _ in 0..100 {
      row = rng.below(spellings.size)
      name = spell_at_random(edit rng, spellings[row])
      renamed: Text? = if rng.below(8) == 0 { none } else { goals[rng.below(goals.size)].id }
      reply = if renamed is some(id) {
        rename(ann, id, name)
      } else {
        ann.post("/objectives", named(name))
      }

      others = goals.filter(goal => renamed != goal.id)
      if row == 0 {
        expect reply.status() == 400
      } else if others.any(goal => goal.row == row) {
        expect is_taken(reply)
      } else {
        expect reply.status() == if renamed is none { 201 } else { 200 }
        goals = others + [Spelled { id: reply.text_at("id"), name, row }]
      }

      expect names_of(ann) == goals.map(goal => copy goal.name).sorted()
    }
  })
}
