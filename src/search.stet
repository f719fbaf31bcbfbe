// Filtering, sorting and paging through a team's events.
import error
import filters
import json { Json }
import sql
import server/db { Tx }
import server/db_query { column }
import server/http
import ./access { Bearer, Events, Member }
import ./events { Event, EventRow }
import ./objectives
import ./paging { Paging, find_place, max_page_size }
import ./plans
import ./routes

pub fn add_routes(edit router: http.Router<Bearer>) {
  routes.query(edit router, "GET /events", list_events)
}

// ## Building a query

// A filter and a sort order, as a caller wrote them. Either may be blank.
pub data Search is http.Query { filter: Text = "", sort: Text = "" }

const newest_first: Str = "-date,-number"

// When a view was saved, as the numbers of its team's latest event and naming.
pub data SavedAt { last_event: Int, last_naming: Int }

// What a search is run on.
type Basis =
  | present                                // every event, under its objectives' current names
  | trial                                  // no events
  | saved(at: SavedAt, include_new: Bool)  // a view's events, under the names of its time

// A search that's ready to run. Paging needs to know whether a rename can change it.
pub data Query { events: db_query.Query, rename_changes_matches: Bool, rename_changes_order: Bool }

// Fails with 400 if the filter or the sort order isn't valid.
pub fn Search.query(self, member: Member) -> Query { @build(member, :present) }

// Like `query`, but it looks at no events, so it's a quick way to see if Postgres accepts it.
pub fn Search.trial_query(self, member: Member) -> Query { @build(member, :trial) }

// Like `query`, for a view that's already saved.
pub fn Search.saved_query(self, member: Member, at: SavedAt, include_new: Bool) -> Query {
  @build(member, :saved(at, include_new))
}

const objective_name: List<Text> = ["objective", "name"]

fn Search.build(self, member: Member, basis: Basis) -> Query {
  var filter = @parsed_filter()
  match basis {
    :present | :trial => refuse_nesting(filter)
    // A view has to go on matching the same events, even if its filter would now be refused.
    :saved(_, _) => filter = on_saved_names(filter)
  }

  sort = filters.parse_sort(if @sort.is_blank() { newest_first } else { @sort })
  built = db_query.build("events", filter, sort, name => table_for(member, basis, name))
  tested = filter.paths() else panic("a filter that can be built has paths")

  // A view's filter reads the names from when it was saved, so even if it tests them, a rename
  // needn't end its pages. Its sort order reads the current names, as any other does.
  Query {
    events: built,
    rename_changes_matches: basis is not :saved(_, _) and tested.has(objective_name),
    rename_changes_order: sort.any(key => key.path == objective_name),
  }
}

fn Search.parsed_filter(self) -> filters.Filter {
  if @filter.is_blank() { filters.everything() } else { filters.parse(@filter) }
}

// Each level would multiply the work by the number of an event's objectives.
fn refuse_nesting(filter: filters.Filter) {
  error.check(
    objective_depth(filter) <= 1,
    "a filter can't name objective inside a test on objective, or on both sides of a comparison",
  )
}

// How deeply tests on `objective` are nested. The parser reads a comparison that names it on both
// sides as one test inside another.
fn objective_depth(filter: filters.Filter) -> Int {
  match filter {
    :all_of(parts) | :any_of(parts) | :none_of(parts) => parts.map(objective_depth).max() else 0
    :exists(relation, test) => objective_depth(test)
      + if relation.text == "objective" { 1 } else { 0 }
    :compare(_, _, _) | :one_of(_, _) | :is_null(_) => 0
  }
}

// The relation from an event to its objectives, as they were named when a view was saved. Only a
// saved view's query has it, so a caller can't name it.
const saved_objective: Str = "saved_objective"

// Turns each test on `objective`, the only relation that a caller can name, into one on
// `saved_objective`.
fn on_saved_names(filter: filters.Filter) -> filters.Filter {
  match filter {
    :all_of(parts) => :all_of(parts.map(on_saved_names))
    :any_of(parts) => :any_of(parts.map(on_saved_names))
    :none_of(parts) => :none_of(parts.map(on_saved_names))
    :exists(relation, test) =>
      :exists(filters.Name { ..relation, text: saved_objective }, on_saved_names(test))
    :compare(_, _, _) | :one_of(_, _) | :is_null(_) => filter
  }
}

// ## Its tables

// What a filter or a sort order can reach. Each table has only the team's own rows, so none needs a
// rule as well.
fn table_for(member: Member, basis: Basis, name: Str) -> db_query.Table {
  from constants

  match name {
    "events" => db_query.table(
      basis.events(member),
      fields: [
        column("id", :uuid),
        column("number", :int),
        column("date", :date),
        column("category", :text),
        column("amount_cents", :int),
      ],
      rule: filters.everything(),
      key: ["number"],
      relations: basis.relations(),
    )
    "shares" => db_query.table(
      access.shares(member).read_only(),
      fields: [column("event_id", :uuid), column("objective_id", :uuid)],
      rule: filters.everything(),
      key: ["event_id", "objective_id"],
    )
    "objectives" => db_query.table(
      access.objectives(member).read_only(),
      fields: [column("id", :uuid), column("name", :text)],
      rule: filters.everything(),
    )
    "saved_objectives" if basis is :saved(at, _) => db_query.table(
      objectives.as_named_after(member, at.last_naming),
      fields: [column("id", :uuid), column("name", :text)],
      rule: filters.everything(),
    )
    else => panic("a relation names one of the tables above")
  }
}

fn Basis.events(self, member: Member) -> sql.Rows<Events> {
  from constants

  all = access.events(member).read_only()
  last = match self {
    :present | :saved(_, true) => return all
    :trial => 0
    :saved(at, false) => at.last_event
  }

  all.where("number <= {last}")
}

fn Basis.relations(self) -> List<db_query.Relation> {
  current = to_objectives("objective", "objectives")
  match self {
    :present | :trial => [current]
    :saved(_, _) => [current, to_objectives(saved_objective, "saved_objectives")]
  }
}

fn to_objectives(relation: Str, table: Str) -> db_query.Relation {
  db_query.relation(relation, "id", "shares", "event_id").then("objective_id", table, "id")
}

// ## Pages

pub type EventPage { items: List<Event>, total_cents: Int, next: Text? }
  // The total under a page is the sum of the amounts on it.
  claim @total_cents == @items.sum(event => event.amount_cents)

pub EventPage is Json

fn EventPage.new(take items: List<Event>, take next: Text?) -> EventPage {
  require items.size <= max_page_size
  claim result.items == old items and result.next == old next

  // A client that reads JSON's numbers as floats still gets the exact total.
  claim result.total_cents.abs() < 1 << 53

  EventPage { total_cents: items.sum(event => event.amount_cents), items, next }
}

pub fn read_page(edit tx: Tx, member: Member, query: Query, paging: Paging) -> EventPage {
  // The page has just the events that this query found, and goes on from where it stopped.
  claim if succeeds {
    any db_query.Query.page_in<EventRow>(asked, _, _, _) returned found {
      identical(asked, query.events)
        and events.are_rows(result.items, found.items)
        and any find_place(_, _, _, _) returned place { result.next == place.next(found.next) }
    }
  }

  goes_by_names = query.rename_changes_matches or query.rename_changes_order
  place = find_place(edit tx, member, paging, goes_by_names)
  plans.choose(edit tx, member)
  page = query.events.page_in<EventRow>(edit tx, place.request)
  EventPage(events.with_shares(edit tx, member, page.items), place.next(page.next))
}

fn list_events(member: Member, edit tx: Tx, search: Search, paging: Paging) -> EventPage {
  read_page(edit tx, member, search.query(member), paging)
}
