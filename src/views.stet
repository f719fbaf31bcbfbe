// Saved views. Each is a search, and the numbers of the team's latest event and naming when it
// was saved.
import error
import json { Json }
import sql { Row }
import server/db { Page, Tx }
import server/http { Created }
import server/row_ids { Id }
import ./access { Bearer, Member, Views }
import ./events { EventRow }
import ./name { Name }
import ./paging { Paging }
import ./plans
import ./routes
import ./search { EventPage, SavedAt, Search }

pub fn add_routes(edit router: http.Router<Bearer>) {
  routes.change(edit router, "POST /views", save_view)
  routes.query(edit router, "GET /views", list_views)
  routes.query(edit router, "GET /views/:id", find_view)
  routes.change(edit router, "DELETE /views/:id", delete_view)
  routes.query(edit router, "GET /views/:id/events", list_view_events)
}

pub data View is Row {
  id: Id<Views>,
  name: Text,
  filter: Text,
  sort: Text,
  last_event_number: Int,
  last_naming_number: Int = 0,  // The database fills this in, and replies leave it out.
}

pub View is Json { skip last_naming_number }
pub View is row_ids.Searchable

// Whether to look at the events that were recorded after the view was saved, too.
pub data Scope is http.Query { include_new: Bool = false }

pub fn View.query(self, member: Member, scope: Scope) -> search.Query {
  saved_at = SavedAt { last_event: @last_event_number, last_naming: @last_naming_number }
  Search { filter: @filter, sort: @sort }.saved_query(member, saved_at, scope.include_new)
}

type SearchText = Text where it.size <= 10_000

data NewView is Json { name: Name, filter: SearchText = "", sort: SearchText = "" }

fn save_view(member: Member, edit tx: Tx, new: NewView) -> Created<View> {
  // Only Postgres can refuse some filters, so try this one. It's tried on no events, since the
  // team's other writes are waiting.
  trial = Search { filter: new.filter, sort: new.sort }.trial_query(member)
  plans.choose(edit tx, member)
  _ = trial.events.page_in<EventRow>(edit tx, db.PageRequest { limit: 1 })

  // The team is locked, so every event that's committed after this view has a higher number.
  last_event_number = events.last_number(edit tx, member)
  view = tx.execute_one<View>("""
    insert into {access.own_views(member)} (name, filter, sort, last_event_number)
    values ({new.name}, {new.filter}, {new.sort}, {last_event_number})
    on conflict (team_id, member_id, name) do nothing returning *
    """)
    else fail error.conflict("you have a view with that name", code: "name_taken")

  Created(view)
}

fn list_views(member: Member, edit tx: Tx, paging: Paging) -> Page<View> {
  tx.page<View>(access.own_views(member), "name", paging.page())
}

// Someone else's view gets 404, as if it didn't exist.
pub fn find_view(member: Member, edit tx: Tx, id: Id<Views>) -> View {
  error.found(tx.find<View>(access.own_views(member), id))
}

fn delete_view(member: Member, edit tx: Tx, id: Id<Views>) {
  tx.must_change("delete from {access.own_views(member)} where id = {id}")
}

fn list_view_events(
  member: Member,
  edit tx: Tx,
  id: Id<Views>,
  scope: Scope,
  paging: Paging,
) -> EventPage {
  view = find_view(member, edit tx, id)
  search.read_page(edit tx, member, view.query(member, scope), paging)
}
