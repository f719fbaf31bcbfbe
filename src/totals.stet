// Adding up the events that match a filter, by objective, category and month.
import error
import filters
import json { Json }
import sql { Row }
import time { Date, YearMonth }
import server/db { Tx }
import server/db_query { column }
import server/http
import server/row
import server/row_ids { Id }
import ./access { Bearer, Events, Member, Objectives, Shares, Views }
import ./events { EventRow }
import ./money { Figure }
import ./objectives { Objective }
import ./paging { Paging, find_place }
import ./plans
import ./routes
import ./search { Search }
import ./views { Scope }

pub fn add_routes(edit router: http.Router<Bearer>) {
  routes.query(edit router, "GET /totals", list_totals)
  routes.query(edit router, "GET /views/:id/totals", list_view_totals)
}

// ## What's asked for

// Totals have an order of their own, so this is a search with no sort order.
pub data Filter is http.Query { filter: Text = "" }

pub fn Filter.query(self, member: Member) -> search.Query {
  Search { filter: @filter }.query(member)
}

pub type Key = objective | category | month

pub data Grouping is http.Query { by: Text = "" }

pub fn Grouping.keys(self) -> List<Key> {
  if @by.is_blank() { return [:objective] }

  keys = @by.split(',').map(name => {
    error.check_field("by", Key.from_name(name), "can only list objective, category and month")
  })

  if keys.any(key => keys.count(other => other == key) > 1) {
    fail error.with_field(error.bad_request("lists a key twice"), "by")
  }

  keys
}

// ## Finding the spending

// The events that match a filter, and rows that include all of their shares.
data Spending { events: sql.Rows<EventRow>, shares: sql.Rows<Shares> }

// Returns the rows to add up, and chooses the plans for doing that.
//
// Even with statistics, Postgres can't tell how many events a test on objectives will pass, so
// totals always use hash joins. Those read all of the team's rows. So for a team that's large
// enough to have been analyzed, this runs the search first, to see if a few rows will do.
fn find_spending(edit tx: Tx, member: Member, query: search.Query) -> Spending {
  by_filter = Spending {
    events: query.events.rows<EventRow>(),
    shares: access.shares(member).read_only(),
  }

  team_events = plans.analyzed_events(edit tx, member) else {
    plans.use_steady(edit tx)
    return by_filter
  }

  // The search may use any kind of join, so that a narrow filter's is quick.
  plans.use_tailored(edit tx)
  few = ids_if_few(edit tx, by_filter.events, team_events)
  plans.use_hash_joins(edit tx)

  ids = few else return by_filter
  Spending {
    events: "select * from {access.events(member)} where id = any({ids})",
    shares: by_filter.shares.where("event_id = any({ids})"),
  }
}

// Looking up an event by its id costs as much as scanning this many or more, so lookups only pay
// for a small part of a team's events.
const scanned_per_lookup = 50

// The ids come to the server and go back in each statement, so even a huge team's list is kept to a
// few hundred kilobytes.
const max_lookups = 10_000

// Returns the ids of the `matching` events, or none if there are too many to look up one by one.
fn ids_if_few(edit tx: Tx, matching: sql.Rows<EventRow>, team_events: Int) -> List<Id<Events>>? {
  most = min(team_events / scanned_per_lookup, max_lookups)

  // Without `materialized`, the limit would favor plans that are only quick if many events match.
  ids = tx.all<Id<Events>>("""
    with found as materialized (select id from {matching} event) select id::uuid from found limit {most + 1}
    """)

  if ids.size <= most { ids } else { none }
}

// ## Adding up

// Some of an event's cents. A line has at most one part of each event, so it can count its parts.
data Part is Row {
  objective_id: Id<Objectives>?,
  objective: Text?,
  category: Text,
  date: Date,
  cents: Int,
}

// An event's shares add up to its amount, so they're only read to tell its objectives apart.
// The cast is for `stet test`, which takes the id of a filter's rows to be text.
fn parts_of(member: Member, spending: Spending, by: [Key]) -> sql.Rows<Part> {
  if by.has(:objective) {
    """
      select share.objective_id, objective.name as objective, event.category, event.date, share.cents
      from {spending.events} event
      join {spending.shares} on share.event_id = event.id::uuid
      join {access.objectives(member)} on objective.id = share.objective_id
      """
  } else {
    """
      select null::uuid as objective_id, null::text as objective, category, date, amount_cents as cents
      from {spending.events} event
      """
  }
}

// A line, as the database adds it up. It only has the keys that were asked for, and its month is
// the first day of that.
pub data TotalRow is Row {
  objective_id: Id<Objectives>?,
  objective: Text?,
  category: Text?,
  month: Date?,
  cents: i128,
  events: Int,
}

// A page's line also has the total of all the pages, so that the filter needn't be run again.
data PagedRow is Row { line: TotalRow, all_pages: i128 }

// The lines are a query of their own, so that they're sorted and paged just as events are.
fn lines_of(member: Member, spending: Spending, by: [Key]) -> db_query.Query {
  lines: sql.Rows<PagedRow> = """
    select objective_id, objective,
      case when {by.has(:category)} then category end as category,
      case when {by.has(:month)} then date_trunc('month', date::timestamp)::date end as month,
      sum(cents) as cents, count(*) as events, sum(sum(cents)) over () as all_pages
    from {parts_of(member, spending, by)} part group by 1, 2, 3, 4
    """

  order = by.map(key => filters.Sort { path: [key.name] })
  db_query.build(
    "sums",
    filters.everything(),
    order,
    _ => db_query.table(
      lines,
      fields: [
        column("objective_id", :uuid),
        column("objective", :text),
        column("category", :text),
        column("month", :date),
        column("cents", :decimal),
        column("events", :int),
        column("all_pages", :decimal),
      ],
      rule: filters.everything(),
      key: by.map(key => copy key.name),
    ),
  )
}

// Returns all of the lines, in order.
pub fn all_lines(edit tx: Tx, member: Member, query: search.Query, by: [Key]) -> List<TotalRow> {
  spending = find_spending(edit tx, member, query)
  tx.all(lines_of(member, spending, by).select<TotalRow>())
}

pub data Total is Json {
  objective: Objective?,
  category: Text?,
  month: YearMonth?,
  cents: Figure,
  events: Int,
}

spec fn has_figures_of(total: Total, line: TotalRow) -> Bool {
  total.cents == line.cents and total.events == line.events
}

pub fn TotalRow.total(self) -> Total {
  claim fails == money.is_too_large(@cents)
  claim if succeeds { has_figures_of(result, self) }

  Total {
    objective: if (@objective_id, @objective) is (some(id), some(name)) {
      Objective { id, name }
    } else {
      none
    },
    category: @category,
    month: @month?.year_month(),
    cents: money.figure(@cents),
    events: @events,
  }
}

// ## Pages

type TotalPage { items: List<Total>, total_cents: Figure, all_pages_cents: Figure, next: Text? }
  claim @total_cents == @items.sum(total => total.cents)

TotalPage is Json

fn read_page(
  edit tx: Tx,
  member: Member,
  query: search.Query,
  by: [Key],
  paging: Paging,
) -> TotalPage {
  // No line that the database returned is left out, repeated or changed by a cent.
  claim if succeeds {
    any db_query.Query.page_in<PagedRow>(_, _, _, _) returned found {
      result.items.size == found.items.size
        and any find_place(_, _, _, _) returned place { result.next == place.next(found.next) }
        and every at, total in result.items { has_figures_of(total, found.items[at].line) }
    }
  }

  place = find_place(edit tx, member, paging, query.rename_changes_matches or by.has(:objective))
  spending = find_spending(edit tx, member, query)
  page = lines_of(member, spending, by).page_in<PagedRow>(edit tx, place.request)
  all_pages = all_pages_cents(edit tx, page.items, spending)

  items = page.items.map(each => each.line.total())
  TotalPage {
    total_cents: money.figure(items.sum(total => total.cents)),
    all_pages_cents: money.figure(all_pages),
    items,
    next: place.next(page.next),
  }
}

// Each row comes with the total of all the pages. An empty page has no row to take it from, and may
// just be past the last line, so then the events are added up again.
fn all_pages_cents(edit tx: Tx, page: [PagedRow], spending: Spending) -> i128 {
  if page.first() is some(first) { return first.all_pages }
  row.required(tx.one<i128>("select coalesce(sum(amount_cents), 0) from {spending.events} event"))
}

fn list_totals(
  member: Member,
  edit tx: Tx,
  filter: Filter,
  grouping: Grouping,
  paging: Paging,
) -> TotalPage {
  read_page(edit tx, member, filter.query(member), grouping.keys(), paging)
}

fn list_view_totals(
  member: Member,
  edit tx: Tx,
  id: Id<Views>,
  scope: Scope,
  grouping: Grouping,
  paging: Paging,
) -> TotalPage {
  view = views.find_view(member, edit tx, id)
  read_page(edit tx, member, view.query(member, scope), grouping.keys(), paging)
}
