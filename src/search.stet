// Filtering, sorting and paging through a team's events.
import error
import filters
import json { Json }
import server/db { Tx }
import server/db_query { column }
import server/http
import ./access { Bearer, Member }
import ./events { Event, EventRow }
import ./objectives
import ./paging { Paging, find_place, max_page_size }
import ./plans
import ./routes

pub fn add_routes(edit router: http.Router<Bearer>) {
  routes.query(edit router, "GET /events", list_events)
}

// A filter and a sort order, as a caller wrote them. Either may be blank.
pub data Search is http.Query { filter: Text = "", sort: Text = "" }

const newest_first: Str = "-date,-number"

// A search that's ready to run, and whether a rename can change its events or their order.
pub data Query { events: db_query.Query, filters_by_name: Bool, sorts_by_name: Bool }

const current_name: List<Text> = ["objective", "name"]

// Leaves out the events whose number is after `up_to`. Fails with 400 if the filter or the sort
// order isn't valid.
pub fn Search.query(self, member: Member, up_to: Int? = none) -> Query {
  // Each level would multiply the work by the number of an event's objectives.
  error.check(
    objective_depth(@parsed_filter()) <= 1,
    "a filter can't name objective inside a test on objective, or on both sides of a comparison",
  )

  @saved_query(member, up_to, last_naming: none)
}

// Like `query`, for a view that's already saved. It has to go on matching the same events, even if
// its filter would now be refused. So the filter doesn't see the renames after `last_naming`,
// though the sort order does.
pub fn Search.saved_query(self, member: Member, up_to: Int?, last_naming: Int?) -> Query {
  var filter = @parsed_filter()
  if last_naming is not none { filter = on_saved_names(filter) }
  sort = filters.parse_sort(if @sort.is_blank() { newest_first } else { @sort })
  built =
    db_query.build("events", filter, sort, name => table_for(member, up_to, last_naming, name))
  tested = filter.paths() else panic("a filter that can be built has paths")
  Query {
    events: built,
    filters_by_name: tested.has(current_name),
    sorts_by_name: sort.any(key => key.path == current_name),
  }
}

// Turns each test on `objective` into one on `saved_objective`.
fn on_saved_names(filter: filters.Filter) -> filters.Filter {
  match filter {
    :all_of(parts) => :all_of(parts.map(on_saved_names))
    :any_of(parts) => :any_of(parts.map(on_saved_names))
    :none_of(parts) => :none_of(parts.map(on_saved_names))
    :exists(relation, test) =>
      :exists(filters.Name { ..relation, text: "saved_{relation.text}" }, on_saved_names(test))
    :compare(_, _, _) | :one_of(_, _) | :is_null(_) => filter
  }
}

fn Search.parsed_filter(self) -> filters.Filter {
  if @filter.is_blank() { filters.everything() } else { filters.parse(@filter) }
}

// How deeply tests on `objective` are nested. The parser reads a comparison that names it on both
// sides as one test inside another.
fn objective_depth(filter: filters.Filter) -> Int {
  match filter {
    :all_of(parts) | :any_of(parts) | :none_of(parts) => parts.map(objective_depth).max() else 0
    :exists(relation, test) => objective_depth(test)
      + if relation.text == "objective" { 1 } else { 0 }
    :compare(_, _, _) | :one_of(_, _) | :is_null(_) => 0
  }
}

// What a filter or a sort order can reach. Each table has only the team's own rows, so none needs a
// rule as well.
fn table_for(member: Member, up_to: Int?, last_naming: Int?, name: Str) -> db_query.Table {
  from constants

  var team_events = access.events(member).read_only()
  if up_to is some(last) { team_events = team_events.where("number <= {last}") }

  var relations: List<db_query.Relation> = [to_objectives("objective", "objectives")]
  if last_naming is not none {
    relations.push(to_objectives("saved_objective", "saved_objectives"))
  }

  match name {
    "events" => db_query.table(
      team_events,
      fields: [
        column("id", :uuid),
        column("number", :int),
        column("date", :date),
        column("category", :text),
        column("amount_cents", :int),
      ],
      rule: filters.everything(),
      key: ["number"],
      relations,
    )
    "shares" => db_query.table(
      access.shares(member).read_only(),
      fields: [column("event_id", :uuid), column("objective_id", :uuid)],
      rule: filters.everything(),
      key: ["event_id", "objective_id"],
    )
    "objectives" => db_query.table(
      access.objectives(member).read_only(),
      fields: [column("id", :uuid), column("name", :text)],
      rule: filters.everything(),
    )
    "saved_objectives" => db_query.table(
      objectives.as_named_after(member, last_naming else panic("only a view has this relation")),
      fields: [column("id", :uuid), column("name", :text)],
      rule: filters.everything(),
    )
    else => panic("a relation names one of the tables above")
  }
}

fn to_objectives(relation: Str, table: Str) -> db_query.Relation {
  db_query.relation(relation, "id", "shares", "event_id").then("objective_id", table, "id")
}

pub type EventPage { items: List<Event>, total_cents: Int, next: Text? }
  // The total under a page is the sum of the amounts on it.
  claim @total_cents == @items.sum(event => event.amount_cents)

pub EventPage is Json

fn EventPage.new(take items: List<Event>, take next: Text?) -> EventPage {
  require items.size <= max_page_size
  claim result.items == old items and result.next == old next

  // A client that reads JSON's numbers as floats still gets the exact total.
  claim result.total_cents.abs() < 1 << 53

  EventPage { total_cents: items.sum(event => event.amount_cents), items, next }
}

pub fn read_page(edit tx: Tx, member: Member, query: Query, paging: Paging) -> EventPage {
  // The page has just the events that this query found, and goes on from where it stopped.
  claim if succeeds {
    any db_query.Query.page_in<EventRow>(asked, _, _, _) returned found {
      identical(asked, query.events)
        and events.are_rows(result.items, found.items)
        and any find_place(_, _, _, _) returned place { result.next == place.next(found.next) }
    }
  }

  place = find_place(edit tx, member, paging, query.filters_by_name or query.sorts_by_name)
  plans.choose(edit tx, member)
  page = query.events.page_in<EventRow>(edit tx, place.request)
  EventPage(events.with_shares(edit tx, member, page.items), place.next(page.next))
}

fn list_events(member: Member, edit tx: Tx, search: Search, paging: Paging) -> EventPage {
  read_page(edit tx, member, search.query(member), paging)
}
