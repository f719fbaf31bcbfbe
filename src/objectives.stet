// What a team spends its budget on.
import error
import json { Json }
import sql { Row }
import server/db { Page, Tx }
import server/http { Created }
import server/row_ids { Id }
import ./access { Bearer, Member, Objectives }
import ./name { Name }
import ./paging { Paging }
import ./routes

pub fn add_routes(edit router: http.Router<Bearer>) {
  routes.change(edit router, "POST /objectives", add_objective)
  routes.query(edit router, "GET /objectives", list_objectives)
}

data NewObjective is Json { name: Name }
pub data Objective is Json, Row { id: Id<Objectives>, name: Text }

// The team's objectives, each with the name that it had after the team's naming of this number
// (see src/database.stet). One that hadn't been added yet has its current name.
//
// The condition is a `case` so that Postgres doesn't judge it by the statistics of other teams'
// numbers.
pub fn as_named_after(member: Member, naming: Int) -> sql.Rows<Objective> {
  """
    select objective_id as id, name from {access.objective_names(member)}
    where case when until is null then since <= {naming} or {naming} < added
      else since <= {naming} and {naming} < until end
    """
}

fn add_objective(member: Member, edit tx: Tx, new: NewObjective) -> Created<Objective> {
  Created(
    tx.execute_one<Objective>("""
      insert into {access.objectives(member)} (name) values ({new.name})
      on conflict (team_id, name) do nothing returning *
      """)
      else fail error.conflict("your team has an objective with that name", code: "name_taken")
  )
}

fn list_objectives(member: Member, edit tx: Tx, paging: Paging) -> Page<Objective> {
  tx.page<Objective>(access.objectives(member), "name", paging.page())
}
