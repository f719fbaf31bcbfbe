// Compares random searches, views, spreadsheets, totals, budgets and renames with a plain model,
// written from the spec.
import csv
import json
import keys
import random
import server/scenarios { Reply, TestClient }
import ./scenes {
  Part, budget, new_lead, new_objective, new_view, pages_at, rename, search_path, spend_in_parts,
  with_server,
}
import ./spreadsheet

with scenarios
with Keys, keys.KeyChecks = scenes.test_keys()

// There are few of each, so that filters match and sort keys tie. Some differ only in case, or have
// characters that mean something in a pattern or between quotes.
const goals: List<Text> = ["Hiring", "Launch", "launch 2", "Merger", "Support", "Zoë's 50%"]
const categories: List<Text> = ["ads", "software", "travel", "Travel", `a_s\`, "Été"]

const patterns: List<Text> = [
  "",
  "%",
  "_",
  "A_S",
  "%a%E%",
  "LAUNCH",
  "l%",
  "50%",
  `%\`,
  "été",
  "_T_",
]

const dates: List<Text> = ["2026-12-31", "2027-01-01", "2027-01-31", "2027-02-01"]
const amounts: List<Int> = [-1_000_000_000_000, -101, 0, 1, 100, 101, 1_000_000_000_000]

// A weight that's left out is 1.
const weights: List<Int?> = [none, none, 1, 2, 3, 7, 1_000_000_000_000]

// ## Spending

data Goal is json.Json { id: Text, name: Text }
data Share is json.Json { objective: Goal, cents: Int }

// An event, as a reply should show it.
data Spent is json.Json {
  id: Text,
  number: Int,
  date: Text,
  category: Text,
  amount_cents: Int,
  shares: List<Share>,
}

// Each part gets its proportion in whole cents, and the first gets whatever that leaves.
fn cents_for(amount: Int, parts: [Part]) -> List<Int> {
  whole = i128(parts.sum(part => part.weight else 1))
  others = parts[1..].map(part => Int(i128(amount) * i128(part.weight else 1) / whole))
  [amount - others.sum()] + others
}

type Team { lead: TestClient, goals: List<Goal>, spent: List<Spent> = [] }

fn Team.new(name: Str, owned: [Text]) -> Team {
  lead = new_lead(name)
  Team { goals: owned.map(goal => Goal { id: new_objective(lead, goal), name: goal }), lead }
}

fn pick<T: Copy + Owned>(edit rng: random.Rng, choices: [T]) -> T {
  choices[rng.below(choices.size)]
}

fn Team.spend_at_random(edit self, edit rng: random.Rng) {
  var listed = copy @goals
  rng.shuffle(edit listed)
  listed.truncate(1 + rng.below(listed.size))
  parts = listed.map(goal => Part { objective_id: goal.id, weight: pick(edit rng, weights) })
  amount_cents = pick(edit rng, amounts)
  (category, date) = (pick(edit rng, categories), pick(edit rng, dates))
  reply = spend_in_parts(@lead, amount_cents, parts, category, date)
  expect reply.status() == 201

  cents = cents_for(amount_cents, parts)
  shares = List.filled_by(listed.size, at => Share { objective: listed[at], cents: cents[at] })
  id = reply.text_at("id")
  event = Spent { id, number: @spent.size + 1, date, category, amount_cents, shares }
  expect json.decode<Spent>(reply.body) == event
  @spent.push(event)
}

// ## Filters

table Field      | path: Str {
  amount         | "amount_cents"
  category       | "category"
  date           | "date"
  number         | "number"
  id             | "id"
  objective_name | "objective.name"
  objective_id   | "objective.id"
}

// A field's values all have the same `text`, or the same `int`, so this orders them by the other.
data Value is Ordered { int: Int = 0, text: Text = "" }

// An event has several values of a field if it has several objectives.
fn Field.values_in(self, event: Spent) -> List<Value> {
  match self {
    :amount => [Value { int: event.amount_cents }]
    :category => [Value { text: event.category }]
    :date => [Value { text: event.date }]
    :number => [Value { int: event.number }]
    :id => [Value { text: event.id }]
    :objective_name => event.shares.map(share => Value { text: share.objective.name })
    :objective_id => event.shares.map(share => Value { text: share.objective.id })
  }
}

// What to compare the field with. `spent` supplies the ids.
fn Field.candidates(self, spent: [Spent]) -> List<Value> {
  match self {
    :amount => amounts.map(int => Value { int })
    :category => (categories + patterns).map(text => Value { text })
    :date => dates.map(text => Value { text })
    :number => [0, 1, 5, 12].map(int => Value { int })
    :id | :objective_id => spent.flat_map(event => @values_in(event))
    :objective_name => (goals + patterns).map(text => Value { text })
  }
}

fn Field.write(self, value: Value) -> Text {
  match self {
    :amount | :number => "{value.int}"
    :date => copy value.text
    else => "'{value.text.replace(`\`, `\\`).replace("'", `\'`)}'"
  }
}

table Operator | sign: Str {
  equal        | "="
  unequal      | "!="
  less         | "<"
  at_most      | "<="
  greater      | ">"
  at_least     | ">="
  contains     | "contains"
  starts_with  | "starts_with"
  like         | "like"
}

fn Field.operators(self) -> List<Operator> {
  is_text = self is :category | :objective_name
  Operator.all.filter(operator => is_text or operator is not :contains | :starts_with | :like)
}

fn Operator.holds(self, stored: Value, given: Value) -> Bool {
  (text, wanted) = (stored.text.lower_ascii(), given.text.lower_ascii())
  match self {
    :equal => stored == given
    :unequal => stored != given
    :less => stored < given
    :at_most => stored <= given
    :greater => stored > given
    :at_least => stored >= given
    :contains => text.contains(wanted)
    :starts_with => text.starts_with(wanted)
    :like => is_like(text.char_list(), wanted.char_list())
  }
}

fn is_like(text: [Char], pattern: [Char]) -> Bool {
  first = pattern.first() else return text.is_empty()
  if first == '%' {
    return is_like(text, pattern[1..]) or (not text.is_empty() and is_like(text[1..], pattern))
  }

  not text.is_empty() and (first == '_' or first == text[0]) and is_like(text[1..], pattern[1..])
}

type Condition =
  | compare(Field, Operator, Value)
  | one_of(Field, List<Value>)
  | unless(Condition)
  | both(Condition, Condition)
  | either(Condition, Condition)

fn random_condition(edit rng: random.Rng, spent: [Spent], depth: Int) -> Condition {
  field = pick(edit rng, Field.all)
  values = List.filled_by(1 + rng.below(3), _ => pick(edit rng, field.candidates(spent)))
  if depth == 0 or rng.below(2) == 0 {
    if rng.below(5) == 0 { return :one_of(field, values) }
    return :compare(field, pick(edit rng, field.operators()), values[0])
  }

  first = random_condition(edit rng, spent, depth - 1)
  match rng.below(4) {
    0 => :unless(first)
    1 => :both(first, random_condition(edit rng, spent, depth - 1))
    else => :either(first, random_condition(edit rng, spent, depth - 1))
  }
}

fn Condition.filter(self) -> Text {
  match self {
    :compare(field, operator, value) => "{field.path} {operator.sign} {field.write(value)}"
    :one_of(field, values) =>
      "{field.path} in ({values.map(value => field.write(value)).join(", ")})"
    :unless(inner) => "not ({inner.filter()})"
    :both(a, b) => "({a.filter()} and {b.filter()})"
    :either(a, b) => "({a.filter()} or {b.filter()})"
  }
}

fn Condition.holds(self, event: Spent) -> Bool {
  match self {
    :compare(field, operator, given) =>
      field.values_in(event).any(stored => operator.holds(stored, given))
    :one_of(field, given) => field.values_in(event).any(stored => given.has(stored))
    :unless(inner) => not inner.holds(event)
    :both(a, b) => a.holds(event) and b.holds(event)
    :either(a, b) => a.holds(event) or b.holds(event)
  }
}

// ## Sort orders

data SortKey { field: Field, is_descending: Bool }

fn all_keys() -> List<SortKey> {
  Field.all.flat_map(field => [false, true].map(is_descending => SortKey { field, is_descending }))
}

fn random_order(edit rng: random.Rng) -> List<SortKey> {
  List.filled_by(rng.below(4), _ => pick(edit rng, all_keys()))
}

fn sort_text(order: [SortKey]) -> Text {
  order.map(key => "{if key.is_descending { "-" } else { "" }}{key.field.path}").join(",")
}

// A split event sorts by whichever of its objectives comes first in the key's direction.
fn SortKey.value_in(self, event: Spent) -> Value {
  values = @field.values_in(event).sorted()
  if @is_descending { values[values.size - 1] } else { values[0] }
}

// With no keys, the newest come first. Ties go by number, in the last key's direction.
fn comes_first(a: Spent, b: Spent, order: [SortKey]) -> Bool {
  last = order.last() else return (a.date[..], a.number) > (b.date[..], b.number)
  for key in order {
    (ours, theirs) = (key.value_in(a), key.value_in(b))
    if ours != theirs {
      return if key.is_descending { ours > theirs } else { ours < theirs }
    }
  }

  if last.is_descending { a.number > b.number } else { a.number < b.number }
}

fn in_order(take events: List<Spent>, order: [SortKey]) -> List<Spent> {
  events.sort_with((a, b) => comes_first(a, b, order))
  events
}

fn expected(spent: [Spent], condition: Condition, order: [SortKey]) -> List<Spent> {
  in_order(spent.filter(event => condition.holds(event)), order)
}

// ## Comparing the server with the model

// Returns the events on every page. Each page has to have its own total.
fn events_at(lead: TestClient, path: Str, limit: Int = 200) -> List<Spent> {
  items_of<Spent>(pages_at(lead, path, limit), "amount_cents")
}

// Each page's total has to add up the field that's named.
fn items_of<T: json.Json + Owned>(pages: [Reply], field: Str) -> List<T> {
  pages.flat_map(page => {
    expect scenes.adds_up(page, field)
    json.decode<List<T>>(page.json_at("items"))
  })
}

// Returns a spreadsheet's lines, without its header.
fn lines_at(lead: TestClient, path: Str) -> List<List<Text>> {
  download = lead.get(path)
  expect download.status() == 200
  copy csv.rows(download.body, ',')[1..]
}

fn sheet_lines(event: Spent) -> List<List<Text>> {
  event.shares.map(share => [
    "{event.number}",
    copy event.date,
    copy event.category,
    copy share.objective.name,
    "{share.cents}",
  ])
}

// Ann's and Bo's teams each have an objective named Launch.
fn two_teams() -> (Team, Team) {
  (Team("ann", goals.filter(goal => goal != "Merger")), Team("bo", ["Merger", "Launch"]))
}

test "each comparison of each field agrees with the model" {
  set_time_limit(5m)
  var rng = random.new(1)
  with_server(() => {
    var (ann, bo) = two_teams()
    for _ in 0..12 { ann.spend_at_random(edit rng) }
    bo.spend_at_random(edit rng)

    for field in Field.all {
      for value in field.candidates(ann.spent[..1] + bo.spent) {
        comparisons = field.operators().map(operator => Condition.compare(field, operator, value))
        among = Condition.one_of(field, [field.values_in(ann.spent[1])[0], value])
        for condition in comparisons + [among] {
          expect events_at(ann.lead, search_path(condition.filter(), "number"))
            == ann.spent.filter(event => condition.holds(event))
        }
      }
    }
  })
}

test "each sort key, alone or followed by another, agrees with the model across pages" {
  set_time_limit(5m)
  var rng = random.new(2)
  with_server(() => {
    var (ann, bo) = two_teams()
    for _ in 0..12 { ann.spend_at_random(edit rng) }
    bo.spend_at_random(edit rng)

    for first in all_keys() {
      expect events_at(ann.lead, search_path("", sort_text([first])), limit: 1)
        == in_order(ann.spent, [first])
      for second in all_keys() {
        expect events_at(ann.lead, search_path("", sort_text([first, second])), limit: 5)
          == in_order(ann.spent, [first, second])
      }
    }
  })
}

test "searches, views and spreadsheets agree with the model, as two teams go on spending" {
  set_time_limit(5m)
  var rng = random.new(each(1, 2, 3))
  with_server(() => {
    var (ann, bo) = two_teams()
    var saved = List<(Text, Condition, List<SortKey>, List<Spent>)>()
    for round in 0..20 {
      ann.spend_at_random(edit rng)
      bo.spend_at_random(edit rng)

      (condition, order) =
        (random_condition(edit rng, ann.spent + bo.spent, 2), random_order(edit rng))
      matching = expected(ann.spent, condition, order)
      path = search_path(condition.filter(), sort_text(order))
      expect events_at(ann.lead, path, limit: 1 + rng.below(5)) == matching

      view = new_view(ann.lead, "View {round}", condition.filter(), sort_text(order))
      saved.push(("/views/{view.text_at("id")}/events", condition, order, matching))
    }

    for (path, condition, order, matched) in saved {
      expect events_at(ann.lead, path, limit: 4) == matched
      expect lines_at(ann.lead, "{path}.csv") == matched.flat_map(sheet_lines)

      with_new = expected(ann.spent, condition, order)
      expect events_at(ann.lead, "{path}?include_new=true") == with_new
      expect lines_at(ann.lead, "{path}.csv?include_new=true") == with_new.flat_map(sheet_lines)
    }

    for team in [ann, bo] {
      for event in team.spent {
        expect json.decode<Spent>(team.lead.get("/events/{event.id}").body) == event
      }
    }
  })
}

test "a view of several batches agrees with the model, wherever its last batch ends" {
  set_time_limit(5m)
  var rng = random.new(4)
  with_server(() => {
    var (ann, bo) = two_teams()
    var saved = List<(Text, List<Spent>)>()
    batch = spreadsheet.batch_size
    for size in [batch - 1, batch, batch + 1, 2 * batch, 2 * batch + 1] {
      while ann.spent.size < size { ann.spend_at_random(edit rng) }
      bo.spend_at_random(edit rng)

      // Sorting by objective leaves long runs of ties, which cross from one batch to the next.
      by_objective = SortKey { field: :objective_name, is_descending: true }
      for at, order in [[by_objective], random_order(edit rng)] {
        view = new_view(ann.lead, "View {size}.{at}", "", sort_text(order))
        saved.push(("/views/{view.text_at("id")}/events", in_order(ann.spent, order)))
      }
    }

    for (path, matched) in saved {
      expect events_at(ann.lead, path) == matched
      expect lines_at(ann.lead, "{path}.csv") == matched.flat_map(sheet_lines)
    }
  })
}

// ## Totals

// Every way to list one or more of the keys.
fn groupings() -> List<List<Text>> {
  keys: List<Text> = ["objective", "category", "month"]
  var all = keys.map(key => [copy key].list()), at = 0
  while at < all.size {
    all.append(keys.filter(key => not all[at].has(key)).map(key => all[at] + [key]))
    at += 1
  }

  all
}

data Total is json.Json { objective: Goal?, category: Text?, month: Text?, cents: Int, events: Int }

fn Total.key(self, name: Str) -> Text {
  key: Text? = match name {
    "objective" => @objective?.name
    "category" => @category
    else => @month
  }

  key else panic("a line has each of its keys")
}

fn Total.cells(self, by: [Text]) -> List<Text> {
  by.map(name => @key(name) + if name == "month" { "-01" } else { "" }) + ["{@cents}", "{@events}"]
}

fn expected_totals(matching: [Spent], by: [Text]) -> List<Total> {
  var lines = Map<List<Text>, Total>(), counted = Set<(List<Text>, Int)>()
  for event in matching {
    for share in event.shares {
      empty = Total {
        objective: if by.has("objective") { share.objective } else { none },
        category: if by.has("category") { event.category } else { none },
        month: if by.has("month") { copy event.date[..7] } else { none },
        cents: 0,
        events: 0,
      }

      keys = by.map(name => empty.key(name))
      edit line = lines.get_or_insert(keys, empty)
      line.cents += share.cents
      if counted.add((keys, event.number)) { line.events += 1 }
    }
  }

  lines.values().sorted_by(line => by.map(name => line.key(name)))
}

// Returns the lines on every page. Each page has to have its own total, and that of all the pages.
fn report_at<T: json.Json + Owned>(lead: TestClient, path: Str, field: Str, limit: Int) -> List<T> {
  pages = pages_at(lead, path, limit)
  total = pages.sum(page => page.int_at("total_cents"))
  expect pages.all(page => page.int_at("all_pages_cents") == total)
  items_of<T>(pages, field)
}

test "each grouping agrees with the model, and a view's totals add up to its spreadsheet" {
  set_time_limit(5m)
  var rng = random.new(each(5, 6))
  with_server(() => {
    var (ann, bo) = two_teams()
    for _ in 0..12 { ann.spend_at_random(edit rng) }
    expect groupings().size == 15

    for round, by in groupings() {
      bo.spend_at_random(edit rng)
      condition = random_condition(edit rng, ann.spent + bo.spent, 1)
      view =
        new_view(ann.lead, "View {round}", condition.filter(), sort_text(random_order(edit rng)))
      matched = expected(ann.spent, condition, [])
      ann.spend_at_random(edit rng)
      matching = expected(ann.spent, condition, [])

      view_path = "/views/{view.text_at("id")}"
      cases: List<(Text, Text, List<Spent>)> = [
        ("/totals", "", ann.spent),
        ("/totals", "filter={condition.filter().percent_encode()}", matching),
        ("{view_path}/totals", "", matched),
        ("{view_path}/totals", "include_new=true", matching),
      ]

      for (path, chosen, events) in cases {
        (query, lines) = ("{chosen}&by={by.join(",")}", expected_totals(events, by))
        expect report_at<Total>(ann.lead, "{path}?{query}", "cents", 2 + rng.below(12)) == lines
        expect lines_at(ann.lead, "{path}.csv?{query}") == lines.map(line => line.cells(by))
      }

      shares = lines_at(ann.lead, "{view_path}/events.csv")
      expect ann.lead.get("{view_path}/totals?by={by.join(",")}").int_at("all_pages_cents")
        == shares.sum(cells => cells[4].to_int() else panic("cents are a number"))
    }
  })
}

// ## Budgets

// There's a month with no spending on each side of the `dates`.
const months: List<Text> = ["2026-11", "2026-12", "2027-01", "2027-02", "2027-03"]

data Balance is json.Json {
  objective: Goal,
  budget_cents: Int?,
  spent_cents: Int,
  left_cents: Int?,
}

fn Balance.cells(self) -> List<Text> {
  figures: List<Int?> = [@budget_cents, @spent_cents, @left_cents]
  [copy @objective.name] + figures.map(figure => figure.map(cents => "{cents}") else "")
}

// `planned` has each budget, by its objective's id and its month.
fn Team.expected_balances(self, planned: Map<(Text, Text), Int>, period: [Text]) -> List<Balance> {
  shares = @spent.filter(event => period.has(event.date[..7])).flat_map(event => copy event.shares)
  @goals.sorted_by(goal => goal.name[..]).map(goal => {
    budgets = period.filter_map(month => planned.get((goal.id, month)))
    spent_cents = shares.filter(share => share.objective == goal).sum(share => share.cents)
    Balance {
      objective: goal,
      budget_cents: if budgets.is_empty() { none } else { budgets.sum() },
      spent_cents,
      left_cents: if budgets.is_empty() { none } else { budgets.sum() - spent_cents },
    }
  })
}

fn Team.budget_at_random(self, edit planned: Map<(Text, Text), Int>, edit rng: random.Rng) {
  (id, month) = (pick(edit rng, @goals).id, pick(edit rng, months))
  if rng.below(4) == 0 {
    status = if planned.swap_remove((id, month)) is none { 404 } else { 204 }
    expect @lead.delete("/objectives/{id}/budgets/{month}").status() == status
  } else {
    cents = pick(edit rng, amounts).abs()
    expect budget(@lead, id, month, cents).status() == 200
    planned[(id, month)] = cents
  }
}

test "each run of months agrees with the model, and what an objective spent is its own total" {
  set_time_limit(5m)
  var rng = random.new(each(7, 8))
  with_server(() => {
    var (ann, bo) = two_teams()
    var planned = Map<(Text, Text), Int>()
    for _ in 0..20 {
      ann.spend_at_random(edit rng)
      bo.spend_at_random(edit rng)
      for team in [ann, bo] { team.budget_at_random(edit planned, edit rng) }
    }

    for first, from in months {
      for last in first..months.size {
        query = "from={from}&to={months[last]}"
        lines = ann.expected_balances(planned, months[first..=last])
        expect report_at<Balance>(ann.lead, "/budgets?{query}", "spent_cents", 1 + rng.below(6))
          == lines
        expect lines_at(ann.lead, "/budgets.csv?{query}") == lines.map(line => line.cells())

        filter = "date >= {from}-01 and date < {months.get(last + 1) else "2027-04"}-01"
        totals =
          report_at<Total>(ann.lead, "/totals?filter={filter.percent_encode()}", "cents", 200)
        for line in lines {
          own = totals.filter(total => total.objective == line.objective)
          expect line.spent_cents == own.sum(total => total.cents)
        }
      }
    }
  })
}

// ## Renames

// Returns the event with its objectives named as they are in `known`, if they're there.
fn Spent.with_names(take self, known: [Goal]) -> Spent {
  for edit share in @shares {
    for goal in known {
      if goal.id == share.objective.id { share.objective.name = goal.name }
    }
  }

  self
}

// There are few names, so one is often taken, and often passes from one objective to another.
fn Team.rename_at_random(edit self, edit rng: random.Rng) {
  (at, name) = (rng.below(@goals.size), pick(edit rng, goals + ["Lanch", "HIRING"]))
  is_taken = @goals.any(goal => goal.name == name and goal.id != @goals[at].id)
  expect rename(@lead, @goals[at].id, name).status() == if is_taken { 409 } else { 200 }
  if is_taken { return }

  @goals[at].name = name
  @spent = @spent.map(event => event.with_names(@goals))
}

// `known` has each objective's name from when the view was saved, or its first if it came later.
// `matched` is the view's events' numbers.
data SavedView {
  path: Text,
  condition: Condition,
  order: List<SortKey>,
  known: List<Goal>,
  matched: List<Int>,
}

// Its filter tests an objective's name, and maybe something else too.
fn Team.save_at_random(self, name: Str, edit rng: random.Rng) -> SavedView {
  operator = pick(edit rng, Field.objective_name.operators())
  on_name = Condition.compare(:objective_name, operator, Value { text: pick(edit rng, goals) })
  condition: Condition = match rng.below(4) {
    0 => on_name
    1 => :unless(on_name)
    2 => :both(on_name, random_condition(edit rng, @spent, 1))
    else => :either(random_condition(edit rng, @spent, 1), on_name)
  }

  order = random_order(edit rng)
  view = new_view(@lead, name, condition.filter(), sort_text(order))
  matched = expected(@spent, condition, order)
  expect events_at(@lead, search_path(condition.filter(), sort_text(order))) == matched
  SavedView {
    path: "/views/{view.text_at("id")}",
    condition,
    order,
    known: @goals,
    matched: matched.map(event => event.number),
  }
}

// Returns its events' numbers, without `include_new` and then with it.
fn SavedView.matches(self, lead: TestClient) -> List<List<Int>> {
  [false, true].map(
    wanted => scenes.numbers_at(lead, "{@path}/events?include_new={wanted}").sorted()
  )
}

fn Team.check_view(self, view: SavedView) {
  by: List<Text> = ["objective"]
  cases: List<(Text, List<Spent>)> = [
    ("include_new=false", @spent.filter(event => view.matched.has(event.number))),
    (
      "include_new=true",
      @spent.filter(event => view.condition.holds(event.with_names(view.known))),
    ),
  ]

  for (query, events) in cases {
    (listed, totals) = (in_order(events, view.order), expected_totals(events, by))
    expect events_at(@lead, "{view.path}/events?{query}", limit: 7) == listed
    expect lines_at(@lead, "{view.path}/events.csv?{query}") == listed.flat_map(sheet_lines)
    expect report_at<Total>(@lead, "{view.path}/totals?{query}", "cents", 4) == totals
    expect lines_at(@lead, "{view.path}/totals.csv?{query}") == totals.map(line => line.cells(by))
  }
}

test "renames move no money, and each view keeps its events under their new names" {
  set_time_limit(5m)
  var rng = random.new(each(9, 10, 11))
  with_server(() => {
    var (ann, bo) = two_teams()
    var planned = Map<(Text, Text), Int>(), saved = List<SavedView>()
    for round in 0..15 {
      if round % 5 == 4 {
        name = "Launch {round}"
        added = Goal { id: new_objective(ann.lead, name), name }
        for edit view in saved { view.known.push(added) }
        ann.goals.push(added)
      }

      ann.spend_at_random(edit rng)
      ann.budget_at_random(edit planned, edit rng)
      saved.push(ann.save_at_random("View {round}", edit rng))

      // This doesn't ask the model, so it holds whichever names a view is meant to use.
      before = saved.map(view => view.matches(ann.lead))
      for _ in 0..3 { ann.rename_at_random(edit rng) }
      bo.rename_at_random(edit rng)
      expect saved.map(view => view.matches(ann.lead)) == before

      path = "/budgets?from={months[0]}&to={months[months.size - 1]}"
      expect report_at<Balance>(ann.lead, path, "spent_cents", 4)
        == ann.expected_balances(planned, months)
    }

    for view in saved { ann.check_view(view) }
  })
}
