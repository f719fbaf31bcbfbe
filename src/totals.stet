// Adding up the events that match a filter, by objective, category and month.
import error
import filters
import json { Json }
import sql { Row }
import time { Date, YearMonth }
import server/db { Tx }
import server/db_query { column }
import server/http
import server/row
import server/row_ids { Id }
import ./access { Bearer, Member, Objectives, Shares, Views }
import ./events { EventRow }
import ./money { Figure }
import ./objectives { Objective }
import ./paging { Paging, find_place }
import ./plans
import ./routes
import ./search { Search }
import ./views { Scope }

pub fn add_routes(edit router: http.Router<Bearer>) {
  routes.query(edit router, "GET /totals", list_totals)
  routes.query(edit router, "GET /views/:id/totals", list_view_totals)
}

// ## What's asked for

// Totals have an order of their own, so this is a search with no sort order.
pub data Filter is http.Query { filter: Text = "" }

pub fn Filter.query(self, member: Member) -> search.Query {
  Search { filter: @filter }.query(member)
}

pub type Key = objective | category | month

pub data Grouping is http.Query { by: Text = "" }

pub fn Grouping.keys(self) -> List<Key> {
  if @by.is_blank() { return [:objective] }

  keys = @by.split(',').map(name => {
    error.check_field("by", Key.from_name(name), "can only list objective, category and month")
  })

  if keys.any(key => keys.count(other => other == key) > 1) {
    fail error.with_field(error.bad_request("lists a key twice"), "by")
  }

  keys
}

// ## Adding up

// The events that match a filter, and rows that include all of their shares.
data Spending { events: sql.Rows<EventRow>, shares: sql.Rows<Shares> }

// This also chooses the plans for adding them up.
fn find_spending(edit tx: Tx, member: Member, query: search.Query) -> Spending {
  (matching, shares) = (query.events.rows<EventRow>(), access.shares(member).read_only())
  ids = plans.choose_for_sums(edit tx, member, matching)
    else return Spending { events: matching, shares }
  Spending {
    events: "select * from {access.events(member)} where id = any({ids})",
    shares: shares.where("event_id = any({ids})"),
  }
}

// Some of an event's cents. A line has at most one part of each event, so it can count its parts.
data Part is Row {
  objective_id: Id<Objectives>?,
  objective: Text?,
  category: Text,
  date: Date,
  cents: Int,
}

// An event's shares add up to its amount, so they're only read to tell its objectives apart.
// The cast is for `stet test`, which takes the id of a filter's rows to be text.
fn parts_of(member: Member, spending: Spending, by: [Key]) -> sql.Rows<Part> {
  if by.has(:objective) {
    """
      select share.objective_id, objective.name as objective, event.category, event.date, share.cents
      from {spending.events} event
      join {spending.shares} on share.event_id = event.id::uuid
      join {access.objectives(member)} on objective.id = share.objective_id
      """
  } else {
    """
      select null::uuid as objective_id, null::text as objective, category, date, amount_cents as cents
      from {spending.events} event
      """
  }
}

// A line, as the database adds it up. It only has the keys that were asked for, and its month is
// the first day of that.
pub data Sum is Row {
  objective_id: Id<Objectives>?,
  objective: Text?,
  category: Text?,
  month: Date?,
  cents: i128,
  events: Int,
}

// A page's line also has the total of all the pages, so that the filter needn't be run again.
data PagedSum is Row { sum: Sum, all_pages: i128 }

// The lines are a query of their own, so that they're sorted and paged just as events are.
fn sums_of(member: Member, spending: Spending, by: [Key]) -> db_query.Query {
  sums: sql.Rows<PagedSum> = """
    select objective_id, objective,
      case when {by.has(:category)} then category end as category,
      case when {by.has(:month)} then date_trunc('month', date::timestamp)::date end as month,
      sum(cents) as cents, count(*) as events, sum(sum(cents)) over () as all_pages
    from {parts_of(member, spending, by)} part group by 1, 2, 3, 4
    """

  order = by.map(key => filters.Sort { path: [key.name] })
  db_query.build(
    "sums",
    filters.everything(),
    order,
    _ => db_query.table(
      sums,
      fields: [
        column("objective_id", :uuid),
        column("objective", :text),
        column("category", :text),
        column("month", :date),
        column("cents", :decimal),
        column("events", :int),
        column("all_pages", :decimal),
      ],
      rule: filters.everything(),
      key: by.map(key => copy key.name),
    ),
  )
}

// Returns all of the lines, in order.
pub fn all_sums(edit tx: Tx, member: Member, query: search.Query, by: [Key]) -> List<Sum> {
  spending = find_spending(edit tx, member, query)
  tx.all(sums_of(member, spending, by).select<Sum>())
}

pub data Total is Json {
  objective: Objective?,
  category: Text?,
  month: YearMonth?,
  cents: Figure,
  events: Int,
}

spec fn has_figures_of(total: Total, sum: Sum) -> Bool {
  total.cents == sum.cents and total.events == sum.events
}

pub fn Sum.total(self) -> Total {
  claim fails == money.is_too_large(@cents)
  claim if succeeds { has_figures_of(result, self) }

  Total {
    objective: if (@objective_id, @objective) is (some(id), some(name)) {
      Objective { id, name }
    } else {
      none
    },
    category: @category,
    month: @month?.year_month(),
    cents: money.figure(@cents),
    events: @events,
  }
}

// ## Pages

type TotalPage { items: List<Total>, total_cents: Figure, all_pages_cents: Figure, next: Text? }
  claim @total_cents == @items.sum(total => total.cents)

TotalPage is Json

fn read_page(
  edit tx: Tx,
  member: Member,
  query: search.Query,
  by: [Key],
  paging: Paging,
) -> TotalPage {
  // No line that the database returned is left out, repeated or changed by a cent.
  claim if succeeds {
    any db_query.Query.page_in<PagedSum>(_, _, _, _) returned found {
      result.items.size == found.items.size
        and any find_place(_, _, _, _) returned place { result.next == place.next(found.next) }
        and every at, total in result.items { has_figures_of(total, found.items[at].sum) }
    }
  }

  place = find_place(edit tx, member, paging, query.rename_changes_matches or by.has(:objective))
  spending = find_spending(edit tx, member, query)
  page = sums_of(member, spending, by).page_in<PagedSum>(edit tx, place.request)
  all_pages = page.items.first()?.all_pages else row.required(
    tx.one<i128>("select coalesce(sum(amount_cents), 0) from {spending.events} event")
  )

  items = page.items.map(line => line.sum.total())
  TotalPage {
    total_cents: money.figure(items.sum(total => total.cents)),
    all_pages_cents: money.figure(all_pages),
    items,
    next: place.next(page.next),
  }
}

fn list_totals(
  member: Member,
  edit tx: Tx,
  filter: Filter,
  grouping: Grouping,
  paging: Paging,
) -> TotalPage {
  read_page(edit tx, member, filter.query(member), grouping.keys(), paging)
}

fn list_view_totals(
  member: Member,
  edit tx: Tx,
  id: Id<Views>,
  scope: Scope,
  grouping: Grouping,
  paging: Paging,
) -> TotalPage {
  view = views.find_view(member, edit tx, id)
  read_page(edit tx, member, view.query(member, scope), grouping.keys(), paging)
}
