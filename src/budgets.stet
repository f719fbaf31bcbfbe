// What a team plans to spend on each objective in each month.
import error
import json { Json }
import sql { Row }
import time { YearMonth }
import server/db { Page, Tx }
import server/http
import server/row
import server/row_ids { Id }
import ./access { Bearer, Member, Objectives }
import ./money { max_cents }
import ./objectives { find_objective }
import ./paging { Paging }
import ./routes

pub fn add_routes(edit router: http.Router<Bearer>) {
  routes.change(edit router, "PUT /objectives/:id/budgets/:month", set_budget)
  routes.change(edit router, "DELETE /objectives/:id/budgets/:month", delete_budget)
  routes.query(edit router, "GET /objectives/:id/budgets", list_budgets)
}

// A handler takes a month as text, since a path that doesn't fit its type would get 404.
pub fn parse_month(field: Str, text: Str) -> YearMonth {
  if YearMonth.parse(text) is some(month) and month.year >= 1 { return month }
  fail error.with_field(error.bad_request("must be YYYY-MM, from 0001-01 to 9999-12"), field)
}

type BudgetCents = Int where 0 <= it <= max_cents

data NewBudget is Json { cents: BudgetCents }
data Budget is Json, Row { month: YearMonth, cents: BudgetCents }

fn set_budget(
  member: Member,
  edit tx: Tx,
  id: Id<Objectives>,
  month: Str,
  new: NewBudget,
) -> Budget {
  planned_for = parse_month("month", month)
  objective = find_objective(edit tx, member, id)
  row.required(tx.execute_one<Budget>("""
    insert into {access.budgets(member)} (objective_id, month, cents)
    values ({objective.id}, {planned_for}, {new.cents})
    on conflict (team_id, objective_id, month) do update set cents = excluded.cents returning *
    """))
}

fn delete_budget(member: Member, edit tx: Tx, id: Id<Objectives>, month: Str) {
  tx.must_change("""
    delete from {access.budgets(member)} where objective_id = {id} and month = {parse_month("month", month)}
    """)
}

fn list_budgets(member: Member, edit tx: Tx, id: Id<Objectives>, paging: Paging) -> Page<Budget> {
  objective = find_objective(edit tx, member, id)
  tx.page<Budget>(
    access.budgets(member).where("objective_id = {objective.id}"),
    "month",
    paging.page(),
  )
}
