// The admin sets up teams, adds their members, and hands out the members' tokens.
import error
import json { Json }
import sql { Row }
import server/auth
import server/db { Page, Tx }
import server/http { Created }
import server/row
import server/row_ids { Id }
import ./access { Admin, Bearer, Member, Members, Teams }
import ./name { Name }
import ./paging { Paging }
import ./routes

pub fn add_routes(edit router: http.Router<Bearer>) {
  routes.change(edit router, "POST /teams", add_team)
  routes.read(edit router, "GET /teams", list_teams)
  routes.change(edit router, "POST /teams/:team_id/members", add_member)
  routes.query(edit router, "GET /teams/:team_id/members", list_members)
  routes.change(edit router, "DELETE /members/:id", remove_member)

  // A token is never stored, so a retry can't be sent the same one. It gets a new one.
  routes.change(edit router, "POST /members/:id/token", replace_token, key: :ignored)

  routes.query(edit router, "GET /team", show_own_team)
}

data NewTeam is Json { name: Name }
data Team is Json, Row { id: Id<Teams>, name: Text }

fn add_team(admin: Admin, edit tx: Tx, new: NewTeam) -> Created<Team> {
  Created(
    tx.execute_one<Team>("""
      insert into {access.all_teams(admin)} (name) values ({new.name})
      on conflict (name) do nothing returning *
      """)
      else fail error.conflict("there's already a team with that name", code: "name_taken")
  )
}

fn list_teams(admin: Admin, paging: Paging) -> Page<Team> {
  db.page<Team>(access.all_teams(admin), "name", paging.page())
}

data NewMember is Json { name: Name }
data Account is Json, Row { id: Id<Members>, name: Text }

fn add_member(admin: Admin, edit tx: Tx, team_id: Id<Teams>, new: NewMember) -> Created<Account> {
  team = error.found(tx.find<Team>(access.all_teams(admin), team_id))
  Created(row.required(tx.execute_one<Account>("""
    insert into {access.all_members(admin)} (team_id, name) values ({team.id}, {new.name})
    returning *
    """)))
}

fn list_members(admin: Admin, edit tx: Tx, team_id: Id<Teams>, paging: Paging) -> Page<Account> {
  team = error.found(tx.find<Team>(access.all_teams(admin), team_id))
  members = access.all_members(admin).where("team_id = {team.id}")
  tx.page<Account>(members, "name, id", paging.page())
}

fn remove_member(admin: Admin, edit tx: Tx, id: Id<Members>) {
  tx.must_change("delete from {access.all_members(admin)} where id = {id}")
}

// The member's last token stops working.
fn replace_token(admin: Admin, edit tx: Tx, id: Id<Members>) -> http.Response {
  token = auth.new_token()
  tx.must_change("update {access.all_members(admin)} set token_hash = {token.hash} where id = {id}")
  http.json_with_token(201, "token", token)
}

fn show_own_team(member: Member, edit tx: Tx) -> Team {
  row.required(tx.one<Team>("select * from {access.team(member)}"))
}
