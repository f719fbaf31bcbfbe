import json
import keys
import random
import tasks
import server/scenarios { Reply, TestClient }
import ./scenes {
  items_in, new_lead, new_objective, new_view, page_of, rename, spend, spend_on_three, summary,
  totals_in, with_server,
}

with scenarios
with Keys, keys.KeyChecks = scenes.test_keys()

const all_three: Str = `objective.name in ("Hiring", "Lanch", "Merger")`

fn says_names_changed(reply: Reply) -> Bool {
  reply.status() == 409 and reply.text_at("code") == "names_changed"
}

test "a rename ends the pages of a list that goes by name, which can then be read again" {
  with_server(() => {
    ann = new_lead("ann")
    hiring = spend_on_three(ann)[0]
    view = "/views/{new_view(ann, "By name", "", "objective.name").text_at("id")}"
    paths: List<Text> = [
      "/objectives",
      "/budgets?from=2027-01",
      "/totals",
      "/totals?by=month,objective",
      "/events?sort=objective.name",
      "{view}/events",
      "{view}/totals",
      "/events?filter={all_three.percent_encode()}",
      "/totals?by=category&filter={all_three.percent_encode()}",
    ]

    nexts = paths.map(path => page_of(ann, path).text_at("next"))
    _ = rename(ann, hiring, "Staff")
    for at, path in paths { expect says_names_changed(page_of(ann, path, nexts[at])) }

    first = page_of(ann, "/totals")
    last = page_of(ann, "/totals", first.text_at("next"))
    expect items_in(first) == ["Lanch 9001 1", "Merger 900 1"] and totals_in(first) == (9901, 14901)
    expect items_in(last) == ["Staff 5000 1"] and totals_in(last) == (5000, 14901)
  })
}

test "a list that doesn't go by the current names goes on after a rename" {
  with_server(() => {
    ann = new_lead("ann")
    hiring = spend_on_three(ann)[0]
    view = "/views/{new_view(ann, "All", all_three).text_at("id")}/events"
    firsts = [view[..], "/events"].map(path => (path, page_of(ann, path)))
    totals = page_of(ann, "/totals?by=category")
    expect items_in(totals) == ["ads 9001 1", "fees 5000 1"] and totals_in(totals) == (14001, 14901)

    _ = rename(ann, hiring, "Staff")
    for (path, first) in firsts {
      last = page_of(ann, path, first.text_at("next"))
      expect summary(first) == ([3, 2], 9901) and summary(last) == ([1], 5000)
      expect last.text_at("items.0.shares.0.objective.name") == "Staff"
    }

    expect items_in(page_of(ann, "/totals?by=category", totals.text_at("next"))) == ["travel 900 1"]
  })
}

test "only a real rename in the reader's own team ends their pages" {
  with_server(() => {
    (ann, bo) = (new_lead("ann"), new_lead("bo"))
    hiring = spend_on_three(ann)[0]
    first = page_of(ann, "/totals")
    expect items_in(first) == ["Hiring 5000 1", "Lanch 9001 1"]

    expect rename(bo, new_objective(bo, "Hiring"), "Staff").status() == 200
    expect rename(ann, hiring, "Hiring").status() == 200
    expect rename(ann, hiring, "Merger").status() == 409
    _ = new_objective(ann, "Zoo")
    expect items_in(page_of(ann, "/totals", first.text_at("next"))) == ["Merger 900 1"]
  })
}

test "a `next` stays ended when the name is changed back, and a retried rename ends none" {
  with_server(() => {
    ann = new_lead("ann")
    hiring = spend_on_three(ann)[0]
    keyed = ann.with_header("idempotency-key", "k1")
    ended = page_of(ann, "/totals").text_at("next")
    renamed = rename(keyed, hiring, "Staff")
    expect rename(ann, hiring, "Hiring").status() == 200
    expect says_names_changed(page_of(ann, "/totals", ended))

    next = page_of(ann, "/totals").text_at("next")
    retry = rename(keyed, hiring, "Staff")
    expect retry.body == renamed.body and retry.text_at("name") == "Staff"
    expect items_in(page_of(ann, "/totals", next)) == ["Merger 900 1"]
  })
}

test "a later page of totals counts the spending that was recorded since the first" {
  with_server(() => {
    ann = new_lead("ann")
    ids = spend_on_three(ann)
    first = page_of(ann, "/totals")
    expect totals_in(first) == (14001, 14901)

    _ = spend(ann, 101, [ids[0], ids[2]], date: "2027-01-08")
    last = page_of(ann, "/totals", first.text_at("next"))
    expect items_in(last) == ["Merger 950 2"] and totals_in(last) == (950, 15002)
  })
}

// ## Any list, and any renames between its pages

// Each of these says whether it depends on the current names.
const tried_filters: List<(Text, Bool)> = [
  ("", false),
  ("category != 'objective.name'", false),
  ("objective.any(id != ^id and ^category != 'name')", false),
  ("objective.name < 'M'", true),
  ("number > 0 and not objective.name in ('Ads', 'Zoo')", true),
  ("number = 1 or category > objective.name", true),
  ("objective.any(^number < 3 or name contains 'r')", true),
]

const tried_sorts: List<(Text, Bool)> = [
  ("", false),
  ("objective.id", false),
  ("objective.name", true),
  ("category,-objective.name,date", true),
]

const tried_groupings: List<(Text, Bool)> = [
  ("month,category", false),
  ("", true),
  ("category,objective", true),
]

// Returns the path of each list, and whether it depends on the current names.
fn lists_of(lead: TestClient, objective_id: Str) -> List<(Text, Bool)> {
  for month in ["2027-01", "2027-02"] { _ = scenes.budget(lead, objective_id, month, 100) }
  var lists: List<(Text, Bool)> = [
    ("/objectives", true),
    ("/budgets?from=2027-01", true),
    ("/objectives/{objective_id}/budgets", false),
    ("/views", false),
  ]

  for (filter, tests_names) in tried_filters {
    chosen = "filter={filter.percent_encode()}"
    for (by, groups_by_name) in tried_groupings {
      lists.push(("/totals?{chosen}&by={by}", tests_names or groups_by_name))
    }

    for (sort, sorts_by_name) in tried_sorts {
      view = "/views/{new_view(lead, "View {lists.size}", filter, sort).text_at("id")}"
      lists.push(("/events?{chosen}&sort={sort}", tests_names or sorts_by_name))
      lists.push(("{view}/events", sorts_by_name))
      lists.push(("{view}/events?include_new=true", sorts_by_name))
      for (by, groups_by_name) in tried_groupings {
        lists.push(("{view}/totals?by={by}", groups_by_name))
      }
    }
  }

  lists
}

// There are few, so a rename is often refused, or is to the same name or a former one.
const tried_names: List<Text> = ["Ads", "Hiring", "Lanch", "Merger", "Staff", "Zoo"]

// Returns a page's items, with their objectives' names left out.
fn nameless_items(page: Reply) -> List<Text> {
  expect page.status() == 200
  List.filled_by(page.int_at("items.size"), at => {
    var item = page.json_at("items.{at}")
    for name in tried_names { item = item.replace(name, "") }
    item
  })
}

// Someone who is partway through a list. `unread` is the rest of it, as it was when they began.
data Reader { path: Text, goes_by_names: Bool, unread: List<Text>, after: Text = "" }

fn Reader.read_on(edit self, lead: TestClient) {
  page = page_of(lead, @path, @after, limit: 1)
  expect nameless_items(page) == [@unread.remove(0)]
  @after = json.parse(page.body).at("next").opt_text() else ""
  expect @after.is_empty() == @unread.is_empty()
}

test "each list's pages have each item once, or else say that a rename has changed the list" {
  set_time_limit(5m)
  quiet_pages = each(0, 1, 3)
  var rng = random.new(quiet_pages)
  with_server(() => {
    (ann, bo) = (new_lead("ann"), new_lead("bo"))
    (ids, bos_ids) = (spend_on_three(ann), spend_on_three(bo))
    _ = spend(ann, 301, ids, "rent", "2027-02-01")
    _ = spend(ann, 70, ids[1..], "ads", "2027-02-02")
    var names: List<Text> = ["Hiring", "Lanch", "Merger"]
    var readers = lists_of(ann, ids[0]).map(((path, goes_by_names)) => {
      Reader { unread: nameless_items(page_of(ann, path, limit: 200)), path, goes_by_names }
    })

    expect readers.all(reader => reader.unread.size > 1)
    var pages = 0
    while not readers.is_empty() {
      for edit reader in readers { reader.read_on(ann) }
      readers.retain(reader => not reader.unread.is_empty())
      pages += 1

      var is_renamed = false
      for _ in 0..3 {
        at = rng.below(ids.size)
        name = tried_names[rng.below(tried_names.size)]
        _ = rename(bo, bos_ids[at], name)
        if pages <= quiet_pages and not names.has(name) { continue }
        if rename(ann, ids[at], name).status() == 200 and name != names[at] {
          names[at] = name
          is_renamed = true
        }
      }

      if not is_renamed { continue }
      for reader in readers.filter(reader => reader.goes_by_names) {
        expect says_names_changed(page_of(ann, reader.path, reader.after))
      }

      readers.retain(reader => not reader.goes_by_names)
    }
  })
}

test "a page that's read during a rename has a `next` that fits the names on it" {
  with_server(() => {
    ann = new_lead("ann")
    hiring = spend_on_three(ann)[0]
    firsts = tasks.map_index(12, at => {
      if at == 0 { _ = rename(ann, hiring, "Staff") }
      page_of(ann, "/totals")
    })

    for first in firsts {
      last = page_of(ann, "/totals", first.text_at("next"))
      if first.contains("Hiring") {
        expect says_names_changed(last)
      } else {
        expect items_in(last) == ["Staff 5000 1"]
      }
    }
  })
}

test "a `next` that's been altered gets 400, and isn't blamed on a rename" {
  with_server(() => {
    ann = new_lead("ann")
    _ = spend_on_three(ann)
    next = page_of(ann, "/totals").text_at("next")
    for at in 0..next.size {
      altered = "{next[..at]}{if next[at] == '1' { "2" } else { "1" }}{next[at + 1..]}"
      expect page_of(ann, "/totals", altered).status() == 400
    }
  })
}
