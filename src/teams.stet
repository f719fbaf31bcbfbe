// The admin's routes, which set up teams.
import error
import json { Json }
import sql { Row }
import server/db { Tx }
import server/http { Created }
import server/row_ids { Id }
import server/verbs { Verbs }
import ./access { Admin, Teams }
import ./name { Name }

pub fn add_routes(edit router: http.Router<Text>) { router.change("POST /teams", add_team) }

data NewTeam is Json { name: Name }
data Team is Json, Row { id: Id<Teams>, name: Text }

fn add_team(admin: Admin, edit tx: Tx, new: NewTeam) -> Created<Team> {
  Created(
    tx.execute_one<Team>("""
      insert into {access.all_teams(admin)} (name) values ({new.name})
      on conflict (name) do nothing returning *
      """)
      else fail error.conflict("there's already a team with that name", code: "name_taken")
  )
}
