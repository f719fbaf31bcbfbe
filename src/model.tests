// Compares random searches, views and spreadsheets with a plain model, written from the spec.
import csv
import json
import keys
import random
import server/scenarios { TestClient }
import ./scenes {
  Part, new_lead, new_objective, new_view, search_path, spend_in_parts, with_server,
}

with scenarios
with Keys, keys.KeyChecks = scenes.test_keys()

// There are few of each, so that filters match and sort keys tie.
const goals: List<Text> = ["Hiring", "Launch", "Merger", "Support"]
const categories: List<Text> = ["ads", "software", "travel"]
const dates: List<Text> = ["2026-12-31", "2027-01-01", "2027-01-31", "2027-02-01"]
const amounts: List<Int> = [-1_000_000_000_000, -101, 0, 1, 100, 101, 1_000_000_000_000]

// A weight that's left out is 1.
const weights: List<Int?> = [none, none, 1, 2, 3, 7, 1_000_000_000_000]

data Goal is json.Json { id: Text, name: Text }
data Share is json.Json { objective: Goal, cents: Int }

// An event, as a reply should show it.
data Spent is json.Json {
  id: Text,
  number: Int,
  date: Text,
  category: Text,
  amount_cents: Int,
  shares: List<Share>,
}

// Each part gets its proportion in whole cents, and the first gets whatever that leaves.
fn cents_for(amount: Int, parts: [Part]) -> List<Int> {
  whole = i128(parts.sum(part => part.weight else 1))
  others = parts[1..].map(part => Int(i128(amount) * i128(part.weight else 1) / whole))
  [amount - others.sum()] + others
}

type Team { lead: TestClient, goals: List<Goal>, spent: List<Spent> = [] }

fn Team.new(name: Str, owned: [Text]) -> Team {
  lead = new_lead(name)
  Team { goals: owned.map(goal => Goal { id: new_objective(lead, goal), name: goal }), lead }
}

fn pick<T: Copy + Owned>(edit rng: random.Rng, choices: [T]) -> T {
  choices[rng.below(choices.size)]
}

fn Team.spend_at_random(edit self, edit rng: random.Rng) {
  var listed = copy @goals
  rng.shuffle(edit listed)
  listed.truncate(1 + rng.below(listed.size))
  parts = listed.map(goal => Part { objective_id: goal.id, weight: pick(edit rng, weights) })
  amount_cents = pick(edit rng, amounts)
  (category, date) = (pick(edit rng, categories), pick(edit rng, dates))
  reply = spend_in_parts(@lead, amount_cents, parts, category, date)
  expect reply.status() == 201

  cents = cents_for(amount_cents, parts)
  shares = List.filled_by(listed.size, at => Share { objective: listed[at], cents: cents[at] })
  id = reply.text_at("id")
  event = Spent { id, number: @spent.size + 1, date, category, amount_cents, shares }
  expect json.decode<Spent>(reply.body) == event
  @spent.push(event)
}

type Condition =
  | for_goal(Text)
  | in_category(Text)
  | between(Text, Text)
  | at_least(Int)
  | unless(Condition)
  | both(Condition, Condition)
  | either(Condition, Condition)

fn random_condition(edit rng: random.Rng, depth: Int) -> Condition {
  match rng.below(if depth == 0 { 4 } else { 8 }) {
    0 => :for_goal(pick(edit rng, goals))
    1 => :in_category(pick(edit rng, categories))
    2 => :between(pick(edit rng, dates), pick(edit rng, dates))
    3 => :at_least(pick(edit rng, amounts))
    4 => :unless(random_condition(edit rng, depth - 1))
    5 => :both(random_condition(edit rng, depth - 1), random_condition(edit rng, depth - 1))
    else => :either(random_condition(edit rng, depth - 1), random_condition(edit rng, depth - 1))
  }
}

fn Condition.filter(self) -> Text {
  match self {
    :for_goal(goal) => "objective.name = '{goal}'"
    :in_category(category) => "category = '{category}'"
    :between(first, last) => "(date >= {first} and date <= {last})"
    :at_least(cents) => "amount_cents >= {cents}"
    :unless(inner) => "not ({inner.filter()})"
    :both(a, b) => "({a.filter()} and {b.filter()})"
    :either(a, b) => "({a.filter()} or {b.filter()})"
  }
}

fn Condition.holds(self, event: Spent) -> Bool {
  match self {
    :for_goal(goal) => event.shares.any(share => share.objective.name == goal)
    :in_category(category) => event.category == category
    :between(first, last) => first <= event.date <= last
    :at_least(cents) => event.amount_cents >= cents
    :unless(inner) => not inner.holds(event)
    :both(a, b) => a.holds(event) and b.holds(event)
    :either(a, b) => a.holds(event) or b.holds(event)
  }
}

table Order    | sort: Str {
  newest       | ""
  largest      | "-amount_cents,number"
  by_category  | "category,date,number"
  by_objective | "objective.name,number"
}

fn expected(spent: [Spent], condition: Condition, order: Order) -> List<Spent> {
  matching = spent.filter(event => condition.holds(event))
  match order {
    :newest => matching.sorted_by(event => event.date[..]).reversed()
    :largest => matching.sorted_by(event => -event.amount_cents)
    :by_category => matching.sorted_by(event => (event.category[..], event.date[..]))
    :by_objective => matching.sorted_by(
      event => copy event.shares.map(share => copy share.objective.name).sorted()[0]
    )
  }
}

data Page is json.Json { items: List<Spent>, total_cents: Int, next: Text? }

// Follows `next` to the last page. Each page has to have its own total, and be full if more follow.
fn events_at(lead: TestClient, path: Str, limit: Int = 200) -> List<Spent> {
  var events = List<Spent>(), after = ""
  loop {
    reply =
      lead.get("{path}{if path.contains("?") { "&" } else { "?" }}limit={limit}&after={after}")
    expect reply.status() == 200
    page = json.decode<Page>(reply.body)
    expect page.total_cents == page.items.sum(event => event.amount_cents)
    expect page.items.size == limit or (page.items.size < limit and page.next is none)
    events.append(page.items)
    after = page.next else return events
  }
}

fn sheet_lines(event: Spent) -> List<List<Text>> {
  event.shares.map(share => [
    "{event.number}",
    copy event.date,
    copy event.category,
    copy share.objective.name,
    "{share.cents}",
  ])
}

test "searches, views and spreadsheets agree with the model, as two teams go on spending" {
  set_time_limit(5m)
  var rng = random.new(each(1, 2, 3))
  with_server(() => {
    var ann = Team("ann", ["Launch", "Support", "Hiring"]), bo = Team("bo", ["Merger", "Launch"])
    var saved = List<(Text, Condition, Order, List<Spent>)>()
    for round in 0..20 {
      ann.spend_at_random(edit rng)
      bo.spend_at_random(edit rng)

      (condition, order) = (random_condition(edit rng, 2), pick(edit rng, Order.all))
      matching = expected(ann.spent, condition, order)
      path = search_path(condition.filter(), order.sort)
      expect events_at(ann.lead, path, limit: 1 + rng.below(5)) == matching

      view = new_view(ann.lead, "View {round}", condition.filter(), order.sort)
      saved.push(("/views/{view.text_at("id")}/events", condition, order, matching))
    }

    for (path, condition, order, matched) in saved {
      expect events_at(ann.lead, path, limit: 4) == matched
      expect csv.rows(ann.lead.get("{path}.csv").body, ',')[1..] == matched.flat_map(sheet_lines)
      expect events_at(ann.lead, "{path}?include_new=true") == expected(ann.spent, condition, order)
    }

    for team in [ann, bo] {
      for event in team.spent {
        expect json.decode<Spent>(team.lead.get("/events/{event.id}").body) == event
      }
    }
  })
}
