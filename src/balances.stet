// Setting each objective's spending against its budgets, over a run of months.
import error
import json { Json }
import sql { Row }
import time { YearMonth }
import server/db { Tx }
import server/http
import server/row
import ./access { Bearer, Events, Member }
import ./budgets { parse_month }
import ./money { Figure }
import ./objectives { Objective }
import ./paging { Paging, find_place }
import ./plans
import ./routes

pub fn add_routes(edit router: http.Router<Bearer>) {
  routes.query(edit router, "GET /budgets", list_balances)
}

// ## What's asked for

// A blank `to` isn't a month, so it's refused, and isn't taken to be missing.
pub data Months { from: Text, to: Text? }
pub Months is http.Query { null_is_none = false }

// Both months are included.
pub data Period { first: YearMonth, last: YearMonth }

pub fn Months.period(self) -> Period {
  first = parse_month("from", @from)
  last = parse_month("to", @to else @from)
  if last < first {
    fail error.with_field(error.bad_request("can't be earlier than from"), "to")
  }

  Period { first, last }
}

// ## Adding up

fn events_in(member: Member, period: Period) -> sql.Rows<Events> {
  access.events(member)
    .read_only()
    .where("date >= {period.first.first_day()} and date <= {period.last.last_day()}")
}

// A line, as the database adds it up. It has no budget if none of the months has one.
pub data BalanceRow is Row { objective: Objective, budget: i128?, spent: i128 }

// This is a union, since Postgres may work out a joined sum again for each objective.
fn lines_in(member: Member, period: Period) -> sql.Rows<BalanceRow> {
  """
    select id, max(name) as name, sum(budget) as budget, sum(spent) as spent from (
      select id, name, null::bigint as budget, 0 as spent from {access.objectives(member)}
      union all
      select objective_id, null, cents, 0 from {access.budgets(member)}
      where month >= {period.first} and month <= {period.last}
      union all
      select share.objective_id, null, null, share.cents
      from {events_in(member, period)} join {access.shares(member)} on share.event_id = event.id
    ) part group by id
    """
}

// Returns all of the lines, in order.
pub fn all_lines(edit tx: Tx, member: Member, period: Period) -> List<BalanceRow> {
  plans.choose(edit tx, member)
  tx.all<BalanceRow>("select * from {lines_in(member, period)} line order by name")
}

pub type Balance {
  pub readonly objective: Objective,
  pub readonly budget_cents: Figure?,
  pub readonly spent_cents: Figure,
  pub readonly left_cents: Figure?,
}
  // What's left is the budget less the spending, and is only given if there's a budget.
  claim if @budget_cents is some(budget) {
    @left_cents is some(left) and left + @spent_cents == budget
  } else {
    @left_cents is none
  }

pub Balance is Json

spec fn is_balance_of(balance: Balance, line: BalanceRow) -> Bool {
  balance.objective == line.objective
    and balance.spent_cents == line.spent
    and if line.budget is some(budget) {
      balance.budget_cents is some(cents) and cents == budget
    } else {
      balance.budget_cents is none
    }
}

pub fn BalanceRow.balance(self) -> Balance {
  claim if succeeds { is_balance_of(result, self) }
  claim fails
    == (money.is_too_large(@spent)
      or (@budget is some(budget)
        and (money.is_too_large(budget) or money.is_too_large(budget - @spent))))

  budget_cents = @budget.map(cents => money.figure(cents))
  spent_cents = money.figure(@spent)
  left_cents = budget_cents.map(cents => money.figure(cents - spent_cents))
  Balance { objective: @objective, budget_cents, spent_cents, left_cents }
}

// ## Pages

type BalancePage { items: List<Balance>, total_cents: Figure, all_pages_cents: Figure, next: Text? }
  claim @total_cents == @items.sum(balance => balance.spent_cents)

BalancePage is Json

fn list_balances(member: Member, edit tx: Tx, months: Months, paging: Paging) -> BalancePage {
  // No line that the database returned is left out, repeated or changed by a cent.
  claim if succeeds {
    any Tx.page<BalanceRow>(_, _, _, _) returned found {
      result.items.size == found.items.size
        and any find_place(_, _, _, _) returned place { result.next == place.next(found.next) }
        and every at, balance in result.items { is_balance_of(balance, found.items[at]) }
    }
  }

  period = months.period()
  place = find_place(edit tx, member, paging, goes_by_names: true)
  plans.choose(edit tx, member)
  page = tx.page<BalanceRow>(lines_in(member, period), "name", place.request)
  all_pages = row.required(
    tx.one<i128>("select coalesce(sum(amount_cents), 0) from {events_in(member, period)}")
  )

  items = page.items.map(line => line.balance())
  BalancePage {
    total_cents: money.figure(items.sum(balance => balance.spent_cents)),
    all_pages_cents: money.figure(all_pages),
    items,
    next: place.next(page.next),
  }
}
