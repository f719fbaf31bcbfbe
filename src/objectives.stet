// What a team spends its budget on.
import error
import json { Json }
import sql { Row }
import server/db { Page, Tx }
import server/http { Created }
import server/row
import server/row_ids { Id }
import ./access { Bearer, Member, Objectives }
import ./name { Name }
import ./paging { Paging, find_place }
import ./routes

pub fn add_routes(edit router: http.Router<Bearer>) {
  routes.change(edit router, "POST /objectives", add_objective)
  routes.query(edit router, "GET /objectives", list_objectives)
  routes.change(edit router, "PATCH /objectives/:id", rename_objective)
}

data NewObjective is Json { name: Name }
pub data Objective is Json, Row { id: Id<Objectives>, name: Text }

// The team's objectives, each with the name that it had after the team's naming of this number
// (see src/database.stet). One that hadn't been added yet has its first name.
//
// The condition is a `case` so that Postgres doesn't judge it by the statistics of other teams'
// numbers.
pub fn as_named_after(member: Member, naming: Int) -> sql.Rows<Objective> {
  """
    select objective_id as id, name from {access.objective_names(member)}
    where case when {naming} < added then since = added
      else since <= {naming} and (until is null or {naming} < until) end
    """
}

fn add_objective(member: Member, edit tx: Tx, new: NewObjective) -> Created<Objective> {
  Created(
    tx.execute_one<Objective>("""
      insert into {access.objectives(member)} (name) values ({new.name})
      on conflict (team_id, name) do nothing returning *
      """)
      else fail name_taken()
  )
}

fn rename_objective(
  member: Member,
  edit tx: Tx,
  id: Id<Objectives>,
  new: NewObjective,
) -> Objective {
  objective = find_objective(edit tx, member, id)
  if objective.name == new.name { return objective }

  // The team is locked, so a name that's free now stays free until the commit.
  holder = tx.one<Objective>("select * from {access.objectives(member)} where name = {new.name}")
  if holder is not none { fail name_taken() }

  row.required(tx.execute_one<Objective>("""
    update {access.objectives(member)} set name = {new.name} where id = {id} returning *
    """))
}

fn name_taken() -> error.Error {
  error.conflict("your team has an objective with that name", code: "name_taken")
}

// Another team's objective gets 404, as if it didn't exist.
pub fn find_objective(edit tx: Tx, member: Member, id: Id<Objectives>) -> Objective {
  error.found(tx.find<Objective>(access.objectives(member), id))
}

fn list_objectives(member: Member, edit tx: Tx, paging: Paging) -> Page<Objective> {
  place = find_place(edit tx, member, paging, goes_by_names: true)
  page = tx.page<Objective>(access.objectives(member), "name", place.request)
  Page { items: page.items, next: place.next(page.next) }
}
