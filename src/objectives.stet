// What a team spends its budget on.
import error
import json { Json }
import sql { Row }
import server/db { Page, Tx }
import server/http { Created }
import server/row
import server/row_ids { Id }
import ./access { Bearer, Member, Objectives }
import ./name { Name, appearance }
import ./paging { Paging, find_place }
import ./routes

pub fn add_routes(edit router: http.Router<Bearer>) {
  routes.change(edit router, "POST /objectives", add_objective)
  routes.query(edit router, "GET /objectives", list_objectives)
  routes.change(edit router, "PATCH /objectives/:id", rename_objective)
}

data NewObjective is Json { name: Name }
pub data Objective is Json, Row { id: Id<Objectives>, name: Text }

// The team's objectives, each with the name that it had after the team's naming of this number
// (see src/database.stet). One that hadn't been added yet has its first name.
//
// The condition is a `case` so that Postgres doesn't judge it by the statistics of other teams'
// numbers.
pub fn as_named_after(member: Member, naming: Int) -> sql.Rows<Objective> {
  """
    select objective_id as id, name from {access.objective_names(member)}
    where case when {naming} < added then since = added
      else since <= {naming} and (until is null or {naming} < until) end
    """
}

fn add_objective(member: Member, edit tx: Tx, new: NewObjective) -> Created<Objective> {
  check_name(edit tx, member, new.name, renamed: none)
  Created(row.required(tx.execute_one<Objective>("""
    insert into {access.objectives(member)} (name) values ({new.name}) returning *
    """)))
}

fn rename_objective(
  member: Member,
  edit tx: Tx,
  id: Id<Objectives>,
  new: NewObjective,
) -> Objective {
  objective = find_objective(edit tx, member, id)
  if objective.name == new.name { return objective }

  check_name(edit tx, member, new.name, renamed: id)
  row.required(tx.execute_one<Objective>("""
    update {access.objectives(member)} set name = {new.name} where id = {id} returning *
    """))
}

// Refuses a name that's invisible, or that looks like that of any objective but the `renamed` one.
// The team is locked, so a name that's free now stays free until the commit.
fn check_name(edit tx: Tx, member: Member, name: Str, renamed: Id<Objectives>?) {
  wanted = appearance(name)
  if wanted.is_empty() {
    fail error.with_field(error.bad_request("can't be invisible"), "name")
  }

  // Only a name that isn't all ASCII can differ from its appearance. Those are read a page at a
  // time, since a team may have more than one request could hold.
  candidates =
    access.objectives(member).where("name = {wanted} or octet_length(name) > length(name)")
  var request = db.PageRequest { limit: 1000 }
  loop {
    page = tx.page<Objective>(candidates, "name", request)
    if page.items.any(other => renamed != other.id and appearance(other.name) == wanted) {
      fail error.conflict("your team has an objective with that name", code: "name_taken")
    }

    request.after = page.next else return
  }
}

// Another team's objective gets 404, as if it didn't exist.
pub fn find_objective(edit tx: Tx, member: Member, id: Id<Objectives>) -> Objective {
  error.found(tx.find<Objective>(access.objectives(member), id))
}

fn list_objectives(member: Member, edit tx: Tx, paging: Paging) -> Page<Objective> {
  place = find_place(edit tx, member, paging, goes_by_names: true)
  page = tx.page<Objective>(access.objectives(member), "name", place.request)
  Page { items: page.items, next: place.next(page.next) }
}
