// Who is calling, and which rows they may reach. A statement takes each table from one of these
// functions, and the library adds the team's condition, so a handler can't forget it.

import error
import keys
import sql
import uuid { Uuid }
import server/auth
import server/db { Tx }
import server/http { SignedIn, Staff }
import server/owned
import server/row_ids
import server/tables
import server/verbs

// ## Callers

// In order of rank, since the library knows a role by its number.
pub type Role = member | admin

// Who signed in, and with which token. The admin has no team, and no stored token.
pub type Bearer { id: Text, pub readonly team_id: Text? = none, token_hash: [u8; 32]? = none }

// The admin sets up teams and their members. The library calls that role staff.
pub type Admin = Staff<Bearer>

data TokenOwner is sql.Row { id: Uuid, team_id: Text }

// The admin's token is a setting. A member's is stored, as its hash.
pub fn sign_in(request: http.SignInRequest, admin_token: keys.Key) -> auth.SignIn<Bearer> {
  proof = auth.verify_key("ADMIN_TOKEN", request.bearer(), admin_token) catch e {
    return auth.key_unavailable(e)
  }

  if proof is not none {
    admin = Bearer { id: "admin" }
    return auth.by_proof_lookup_with_id(proof, _ => :found(admin, Int(Role.admin)), account_id)
  }

  auth.by_hash_with_id(request.bearer(), find_member, account_id)
}

fn find_member(take hash: [u8; 32]) -> auth.LookupResult<Bearer> {
  owner = Members.whole().find_by_token<TokenOwner>("token_hash", hash) else return :unknown
  :found(Bearer { id: "{owner.id}", team_id: owner.team_id, token_hash: hash }, Int(Role.member))
}

fn account_id(caller: Bearer) -> Text { copy caller.id }

data Membership is sql.Row { token_hash: [u8; 32]? }

// One of a team's finance staff or leads. The fields are private, so a handler can reach only what
// the functions below give it.
pub check Member { team: owned.TenantOf<Teams>, person: auth.Owner }

pub fn Member.team_id(self) -> Str { @team.id }

pub Member is verbs.Caller<Bearer> {
  checks = ["member"]

  // In a change, `admit_in` locks the team, so that each team's writes take turns.
  fn admit(take by: SignedIn<Bearer>, _given: (), edit tx: Tx) -> Member {
    // Only someone who signed in as a member is let in, and only as themselves.
    claim if succeeds { by.role == Int(Role.member) and is_caller(result.person, by) }

    // It's the caller's own membership that's looked up, and the team's lock isn't turned off.
    claim before tables.Admits.admit_in<Members>(_, member, _, lock) {
      is_caller(member, by) and lock != some(false)
    }

    claim if succeeds { tables.Admits.admit_in returned _ }

    // The token that they signed in with is still theirs, after any wait for that lock.
    claim if succeeds {
      any enter_team(_, _) returned (_, membership) {
        membership.token_hash is not none and membership.token_hash == by.id.token_hash
      }
    }

    if by.role != Int(Role.member) { fail error.forbidden("the admin isn't in any team") }

    person = by.owner()
    (team, membership) = enter_team(edit tx, person) catch error.Error { status: 404, .. } {
      fail token_ended()
    }

    current = membership.token_hash else fail token_ended()
    if by.id.token_hash != current { fail token_ended() }

    Member { team, person }
  }
}

// In a change, the membership stays as it's returned until the commit.
fn enter_team(edit tx: Tx, person: auth.Owner) -> (owned.TenantOf<Teams>, Membership) {
  team_id = error.found(tx.one<Text>("select team_id from {Members.rows_naming(person)}"))
  Members.admit_in(edit tx, person, team_id)
}

// The token was replaced, or its member removed, after the request signed in.
fn token_ended() -> error.Error { error.new(401, "your token no longer works") }

spec fn is_caller(person: auth.Owner, by: SignedIn<Bearer>) -> Bool {
  any http.SignedIn<Bearer>.owner(caller) returned owner {
    identical(caller, by) and identical(owner, person)
  }
}

// ## Tables
// Ids are random, so that one team's ids say nothing about what the others have recorded.

pub type Teams {}
pub Teams is auth.TenantKind { name = "team" }

Teams is tables.OfTenant {
  Tenant = Teams
  name = "team"
  tenant_column = "id"
}

pub Teams is row_ids.Table {
  Key = Uuid
  fn column() -> row_ids.Column { Teams.whole().ids_in("id") }
}

pub fn all_teams(admin: Admin) -> sql.Writable<Teams, sql.Everyone> {
  Teams.whole().for_staff(admin)
}

pub fn team(member: Member) -> sql.Rows<Teams> { Teams.readable(member.team) }

pub type Members {}

Members is tables.OfTenant {
  Tenant = Teams
  name = "member"
  tenant_column = "team_id"
}

Members is tables.Admits {
  Row = Membership
  member_column = "id"
}

pub Members is row_ids.Table {
  Key = Uuid
  fn column() -> row_ids.Column { Members.whole().ids_in("id") }
}

pub fn all_members(admin: Admin) -> sql.Writable<Members, sql.Everyone> {
  Members.whole().for_staff(admin)
}

pub type Objectives {}

Objectives is tables.OfTenant {
  Tenant = Teams
  name = "objective"
  tenant_column = "team_id"
}

pub Objectives is row_ids.Table {
  Key = Uuid
  fn column() -> row_ids.Column { Objectives.whole().ids_in("id") }
}

pub fn objectives(member: Member) -> sql.Writable<Objectives> { Objectives.writable(member.team) }

pub type ObjectiveNames {}

ObjectiveNames is tables.OfTenant {
  Tenant = Teams
  name = "objective_name"
  tenant_column = "team_id"
}

pub fn objective_names(member: Member) -> sql.Rows<ObjectiveNames> {
  ObjectiveNames.readable(member.team)
}

pub type Events {}

Events is tables.OfTenant {
  Tenant = Teams
  name = "event"
  tenant_column = "team_id"
}

pub Events is row_ids.Table {
  Key = Uuid
  fn column() -> row_ids.Column { Events.whole().ids_in("id") }
}

pub fn events(member: Member) -> sql.Writable<Events> { Events.writable(member.team) }

pub type Shares {}

Shares is tables.OfTenant {
  Tenant = Teams
  name = "share"
  tenant_column = "team_id"
}

pub fn shares(member: Member) -> sql.Writable<Shares> { Shares.writable(member.team) }

pub type Budgets {}

Budgets is tables.OfTenant {
  Tenant = Teams
  name = "budget"
  tenant_column = "team_id"
}

pub fn budgets(member: Member) -> sql.Writable<Budgets> { Budgets.writable(member.team) }

pub type Views {}

Views is tables.OfAuthor {
  Tenant = Teams
  name = "saved_view"
  tenant_column = "team_id"
  author_column = "member_id"
}

pub Views is row_ids.Table {
  Key = Uuid
  fn column() -> row_ids.Column { Views.whole().ids_in("id") }
}

pub fn own_views(member: Member) -> sql.Writable<Views> { Views.mine(member.team, member.person) }
