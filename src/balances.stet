// Setting each objective's spending against its budgets, over a run of months.
import error
import json { Json }
import sql { Row }
import time { YearMonth }
import server/db { Tx }
import server/http
import server/row
import ./access { Bearer, Events, Member }
import ./budgets { parse_month }
import ./money { Figure }
import ./objectives { Objective }
import ./paging { Paging }
import ./plans
import ./routes

pub fn add_routes(edit router: http.Router<Bearer>) {
  routes.query(edit router, "GET /budgets", list_balances)
}

// ## What's asked for

// A blank `to` isn't a month, so it's refused, and isn't taken to be missing.
pub data Months { from: Text, to: Text? }
pub Months is http.Query { null_is_none = false }

// Both months are included.
pub data Period { first: YearMonth, last: YearMonth }

pub fn Months.period(self) -> Period {
  first = parse_month("from", @from)
  last = parse_month("to", @to else @from)
  if last < first {
    fail error.with_field(error.bad_request("can't be earlier than from"), "to")
  }

  Period { first, last }
}

// ## Adding up

fn events_in(member: Member, period: Period) -> sql.Rows<Events> {
  access.events(member)
    .read_only()
    .where("date >= {period.first.first_day()} and date <= {period.last.last_day()}")
}

// A line, as the database adds it up. It has no budget if none of the months has one.
pub data Sums is Row { objective: Objective, budget: i128?, spent: i128 }

// This is a union, since Postgres may work out a joined sum again for each objective.
fn sums_in(member: Member, period: Period) -> sql.Rows<Sums> {
  """
    select id, max(name) as name, sum(budget) as budget, sum(spent) as spent from (
      select id, name, null::bigint as budget, 0 as spent from {access.objectives(member)}
      union all
      select objective_id, null, cents, 0 from {access.budgets(member)}
      where month >= {period.first} and month <= {period.last}
      union all
      select share.objective_id, null, null, share.cents
      from {events_in(member, period)} join {access.shares(member)} on share.event_id = event.id
    ) part group by id
    """
}

// Returns all of the lines, in order.
pub fn all_sums(edit tx: Tx, member: Member, period: Period) -> List<Sums> {
  plans.choose(edit tx, member)
  tx.all<Sums>("select * from {sums_in(member, period)} sums order by name")
}

pub data Balance is Json {
  objective: Objective,
  budget_cents: Figure?,
  spent_cents: Figure,
  left_cents: Figure?,
}

pub fn Sums.balance(self) -> Balance {
  budget_cents = @budget.map(cents => money.figure(cents))
  spent_cents = money.figure(@spent)
  left_cents = budget_cents.map(cents => money.figure(cents - spent_cents))
  Balance { objective: @objective, budget_cents, spent_cents, left_cents }
}

// ## Pages

data BalancePage is Json {
  items: List<Balance>,
  total_cents: Figure,
  all_pages_cents: Figure,
  next: Text?,
}

fn list_balances(member: Member, edit tx: Tx, months: Months, paging: Paging) -> BalancePage {
  period = months.period()
  plans.choose(edit tx, member)
  page = tx.page<Sums>(sums_in(member, period), "name", paging.page())
  all_pages = row.required(
    tx.one<i128>("select coalesce(sum(amount_cents), 0) from {events_in(member, period)}")
  )

  items = page.items.map(sums => sums.balance())
  BalancePage {
    total_cents: money.figure(items.sum(balance => balance.spent_cents)),
    all_pages_cents: money.figure(all_pages),
    items,
    next: page.next,
  }
}
