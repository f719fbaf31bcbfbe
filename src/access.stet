// Who is calling, and which rows they may reach. A statement takes each table from one of these
// functions, and the library adds the team's condition, so a handler can't forget it.

import keys
import sql
import uuid { Uuid }
import server/auth
import server/http { Staff }
import server/row_ids
import server/tables

// ## Callers

// In order of rank, since the library knows a role by its number.
pub type Role = member | admin

// The admin sets up teams and their members. The library calls that role staff.
pub type Admin = Staff<Text>

pub fn sign_in(request: http.SignInRequest, admin_token: keys.Key) -> auth.SignIn<Text> {
  proof = auth.verify_key("ADMIN_TOKEN", request.bearer(), admin_token) catch e {
    return auth.key_unavailable(e)
  }

  auth.by_proof_lookup(proof, _ => :found("admin", Int(Role.admin)))
}

// ## Tables
// Ids are random, so that one team's ids say nothing about what the others have recorded.

pub type Teams {}
pub Teams is auth.TenantKind { name = "team" }

Teams is tables.OfTenant {
  Tenant = Teams
  name = "team"
  tenant_column = "id"
}

pub Teams is row_ids.Table {
  Key = Uuid
  fn column() -> row_ids.Column { Teams.whole().ids_in("id") }
}

pub fn all_teams(admin: Admin) -> sql.Writable<Teams, sql.Everyone> {
  Teams.whole().for_staff(admin)
}
