// Compares random searches, views and spreadsheets with a plain model, written from the spec.
import csv
import keys
import random
import server/scenarios { TestClient }
import ./scenes { new_lead, new_objective, new_view, numbers_at, search_path, spend, with_server }

with scenarios
with Keys, keys.KeyChecks = scenes.test_keys()

// There are few of each, so that filters match and sort keys tie.
const goals: List<Text> = ["Hiring", "Launch", "Merger", "Support"]
const categories: List<Text> = ["ads", "software", "travel"]
const dates: List<Text> = ["2026-12-31", "2027-01-01", "2027-01-31", "2027-02-01"]
const amounts: List<Int> = [-101, 0, 1, 100, 101, 1_000_000_000_000]

data Spent { number: Int, cents: Int, category: Text, date: Text, goals: List<Text> }

type Team { lead: TestClient, goal_ids: Map<Text, Text>, spent: List<Spent> = [] }

fn Team.new(name: Str, owned: [Text]) -> Team {
  lead = new_lead(name)
  Team { goal_ids: Map.of(owned, goal => (copy goal, new_objective(lead, goal))), lead }
}

fn pick<T: Copy + Owned>(edit rng: random.Rng, choices: [T]) -> T {
  choices[rng.below(choices.size)]
}

fn Team.spend_at_random(edit self, edit rng: random.Rng) {
  var names = @goal_ids.keys()
  rng.shuffle(edit names)
  names.truncate(1 + rng.below(names.size))
  event = Spent {
    number: @spent.size + 1,
    cents: pick(edit rng, amounts),
    category: pick(edit rng, categories),
    date: pick(edit rng, dates),
    goals: names,
  }

  ids = event.goals.map(goal => copy @goal_ids[goal])
  expect spend(@lead, event.cents, ids, event.category, event.date).status() == 201
  @spent.push(event)
}

type Condition =
  | for_goal(Text)
  | in_category(Text)
  | between(Text, Text)
  | at_least(Int)
  | unless(Condition)
  | both(Condition, Condition)
  | either(Condition, Condition)

fn random_condition(edit rng: random.Rng, depth: Int) -> Condition {
  match rng.below(if depth == 0 { 4 } else { 8 }) {
    0 => :for_goal(pick(edit rng, goals))
    1 => :in_category(pick(edit rng, categories))
    2 => :between(pick(edit rng, dates), pick(edit rng, dates))
    3 => :at_least(pick(edit rng, amounts))
    4 => :unless(random_condition(edit rng, depth - 1))
    5 => :both(random_condition(edit rng, depth - 1), random_condition(edit rng, depth - 1))
    else => :either(random_condition(edit rng, depth - 1), random_condition(edit rng, depth - 1))
  }
}

fn Condition.filter(self) -> Text {
  match self {
    :for_goal(goal) => "objective.name = '{goal}'"
    :in_category(category) => "category = '{category}'"
    :between(first, last) => "(date >= {first} and date <= {last})"
    :at_least(cents) => "amount_cents >= {cents}"
    :unless(inner) => "not ({inner.filter()})"
    :both(a, b) => "({a.filter()} and {b.filter()})"
    :either(a, b) => "({a.filter()} or {b.filter()})"
  }
}

fn Condition.holds(self, event: Spent) -> Bool {
  match self {
    :for_goal(goal) => event.goals.has(goal)
    :in_category(category) => event.category == category
    :between(first, last) => first <= event.date <= last
    :at_least(cents) => event.cents >= cents
    :unless(inner) => not inner.holds(event)
    :both(a, b) => a.holds(event) and b.holds(event)
    :either(a, b) => a.holds(event) or b.holds(event)
  }
}

table Order    | sort: Str {
  newest       | ""
  largest      | "-amount_cents,number"
  by_category  | "category,date,number"
  by_objective | "objective.name,number"
}

fn expected(spent: [Spent], condition: Condition, order: Order) -> List<Spent> {
  matching = spent.filter(event => condition.holds(event))
  match order {
    :newest => matching.sorted_by(event => event.date[..]).reversed()
    :largest => matching.sorted_by(event => -event.cents)
    :by_category => matching.sorted_by(event => (event.category[..], event.date[..]))
    :by_objective => matching.sorted_by(event => copy event.goals.sorted()[0])
  }
}

fn numbers(spent: [Spent]) -> List<Int> { spent.map(event => event.number) }

fn sheet_lines(event: Spent) -> List<List<Text>> {
  (even, leftover) = (event.cents / event.goals.size, event.cents % event.goals.size)
  List.filled_by(event.goals.size, at => {
    cents = if at == 0 { even + leftover } else { even }
    ["{event.number}", copy event.date, copy event.category, copy event.goals[at], "{cents}"]
  })
}

test "searches, views and spreadsheets agree with the model, as two teams go on spending" {
  set_time_limit(5m)
  var rng = random.new(each(1, 2, 3))
  with_server(() => {
    var ann = Team("ann", ["Launch", "Support", "Hiring"]), bo = Team("bo", ["Merger", "Launch"])
    var saved = List<(Text, Condition, Order, List<Spent>)>()
    for round in 0..20 {
      ann.spend_at_random(edit rng)
      bo.spend_at_random(edit rng)

      (condition, order) = (random_condition(edit rng, 2), pick(edit rng, Order.all))
      matching = expected(ann.spent, condition, order)
      path = search_path(condition.filter(), order.sort)
      expect numbers_at(ann.lead, path, limit: 1 + rng.below(5)) == numbers(matching)

      view = new_view(ann.lead, "View {round}", condition.filter(), order.sort)
      saved.push(("/views/{view.text_at("id")}/events", condition, order, matching))
    }

    for (path, condition, order, matched) in saved {
      expect numbers_at(ann.lead, path, limit: 4) == numbers(matched)
      expect csv.rows(ann.lead.get("{path}.csv").body, ',')[1..] == matched.flat_map(sheet_lines)
      expect numbers_at(ann.lead, "{path}?include_new=true")
        == numbers(expected(ann.spent, condition, order))
    }
  })
}
