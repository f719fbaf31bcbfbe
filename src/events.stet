// Recording spending, and reading it back with its shares.
import error
import json { Json }
import sql { Row }
import time { Date }
import server/db { Tx }
import server/http { Created }
import server/row
import server/row_ids { Id }
import server/verbs { Verbs }
import ./access { Events, Member, Objectives }
import ./money { Cents, Weight, max_shares }
import ./name { Name }
import ./objectives { Objective }

pub fn add_routes(edit router: http.Router<Text>) {
  router.change("POST /events", record_event)
  router.query("GET /events/:id", show_event)
}

pub data Share is Json, Row { objective: Objective, cents: Cents }

// `number` counts a team's events from 1, in the order that they were recorded.
pub data Event is Json {
  id: Id<Events>,
  number: Int,
  date: Date,
  category: Text,
  amount_cents: Cents,
  shares: List<Share>,
} where shares.sum(share => share.cents) == amount_cents

// ## Recording

data Portion is Json { objective_id: Id<Objectives>, weight: Weight = 1 }

type Portions = List<Portion> where 1 <= it.size <= max_shares, "must list 1 to 50 objectives"

// Postgres has no year 0.
type SpendingDate = Date where it.year >= 1

data NewEvent is Json { amount_cents: Cents, category: Name, date: SpendingDate, shares: Portions }

data NewShare is Row {
  event_id: Id<Events>,
  position: Int,
  objective_id: Id<Objectives>,
  cents: Int,
}

fn record_event(member: Member, edit tx: Tx, new: NewEvent) -> Created<Event> {
  check_objectives(edit tx, member, new.shares.map(portion => portion.objective_id))

  // The team is locked, so its numbers are committed in order, with no gaps.
  number = last_number(edit tx, member) + 1
  stored = row.required(tx.execute_one<EventRow>("""
    insert into {access.events(member)} (number, date, category, amount_cents)
    values ({number}, {new.date}, {new.category}, {new.amount_cents}) returning *
    """))

  cents = money.split(new.amount_cents, new.shares.map(portion => portion.weight))
  shares = List.filled_by(cents.size, position => NewShare {
    event_id: stored.id,
    position,
    objective_id: new.shares[position].objective_id,
    cents: cents[position],
  })

  _ = tx.insert_all(access.shares(member), shares)

  Created(with_shares(edit tx, member, [stored])[0])
}

// Another team's objective gets the same answer as one that doesn't exist.
fn check_objectives(edit tx: Tx, member: Member, ids: [Id<Objectives>]) {
  error.check(Set.of(ids).size == ids.size, "an objective is listed twice", "repeated_objective")

  found = tx.all<Objective>("select * from {access.objectives(member)} where id = any({ids})")
  error.check(found.size == ids.size, "your team has no such objective", "unknown_objective")
}

// Returns the number of the team's latest event, or 0 if it has none.
pub fn last_number(edit tx: Tx, member: Member) -> Int {
  row.required(tx.one<Int>("select coalesce(max(number), 0) from {access.events(member)}"))
}

// ## Reading

pub data EventRow is Row {
  id: Id<Events>,
  number: Int,
  date: Date,
  category: Text,
  amount_cents: Cents,
}

data ShareRow is Row { event_id: Id<Events>, share: Share }

// Returns the events in the same order, each with its shares as they were listed.
pub fn with_shares(edit tx: Tx, member: Member, rows: [EventRow]) -> List<Event> {
  ids = rows.map(event => event.id)
  found = tx.all<ShareRow>("""
    select share.event_id, objective.id, objective.name, share.cents
    from {access.shares(member)} join {access.objectives(member)} on objective.id = share.objective_id
    where share.event_id = any({ids}) order by share.position
    """)

  var by_event = Map<Id<Events>, List<Share>>()
  for each in take found { by_event.get_or_insert(each.event_id, []).push(each.share) }

  rows.map(event => Event {
    id: event.id,
    number: event.number,
    date: event.date,
    category: event.category,
    amount_cents: event.amount_cents,
    shares: by_event.swap_remove(event.id) else panic("an event is saved with its shares"),
  })
}

// Returns the events that have these numbers, in that order.
pub fn numbered(edit tx: Tx, member: Member, numbers: [Int]) -> List<Event> {
  rows = tx.all<EventRow>("""
    select * from {access.events(member)} where number = any({numbers})
    order by array_position({numbers}::bigint[], number)
    """)
  with_shares(edit tx, member, rows)
}

fn show_event(member: Member, edit tx: Tx, id: Id<Events>) -> Event {
  stored = error.found(tx.find<EventRow>(access.events(member), id))
  with_shares(edit tx, member, [stored])[0]
}
