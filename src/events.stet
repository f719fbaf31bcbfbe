// Recording spending, and reading it back with its shares.
import error
import json { Json }
import sql { Row }
import time { Date }
import server/db { Tx }
import server/http { Created }
import server/row
import server/row_ids { Id }
import ./access { Bearer, Events, Member, Objectives, Shares }
import ./money { Cents, Weight, max_shares }
import ./name { Name }
import ./objectives { Objective }
import ./plans
import ./routes

pub fn add_routes(edit router: http.Router<Bearer>) {
  routes.change(edit router, "POST /events", record_event)
  routes.query(edit router, "GET /events/:id", show_event)
}

pub data Share is Json, Row { objective: Objective, cents: Cents }

// `number` counts a team's events from 1, in the order that they were recorded.
pub data Event is Json {
  id: Id<Events>,
  number: Int,
  date: Date,
  category: Text,
  amount_cents: Cents,
  shares: List<Share>,
} where shares.sum(share => share.cents) == amount_cents

// ## Recording

data Portion is Json { objective_id: Id<Objectives>, weight: Weight = 1 }

type Portions = List<Portion> where 1 <= it.size <= max_shares, "must list 1 to 50 objectives"

// Postgres has no year 0.
type SpendingDate = Date where it.year >= 1

data NewEvent is Json { amount_cents: Cents, category: Name, date: SpendingDate, shares: Portions }

data NewShare is Row {
  event_id: Id<Events>,
  position: Int,
  objective_id: Id<Objectives>,
  cents: Int,
}

// Each objective has its own share, in the order that they were listed. All but the first have just
// what their weight is due, so the first has the leftover.
spec fn is_split_of(shares: [NewShare], new: NewEvent) -> Bool {
  weights = new.shares.map(portion => portion.weight)
  shares.size == new.shares.size
    and shares.sum(share => share.cents) == new.amount_cents
    and every at, share in shares {
      share.position == at
        and share.objective_id == new.shares[at].objective_id
        and (at == 0 or share.cents == money.due(new.amount_cents, new.shares[at].weight, weights))
    }
}

fn record_event(member: Member, edit tx: Tx, new: NewEvent) -> Created<Event> {
  // The shares that are saved are the request's, and belong to the event that was just added.
  claim before Tx.insert_all<Shares, sql.OneOwner, NewShare>(_, _, shares, _) {
    is_split_of(shares, new)
      and any Tx.execute_one<EventRow>(_, _) returned some(added) {
        every share in shares { share.event_id == added.id }
      }
  }

  claim if succeeds {
    Tx.insert_all<Shares, sql.OneOwner, NewShare>.calls.size == 1
  }

  check_objectives(edit tx, member, new.shares.map(portion => portion.objective_id))

  // The team is locked, so its numbers are committed in order, with no gaps.
  number = last_number(edit tx, member) + 1
  stored = row.required(tx.execute_one<EventRow>("""
    insert into {access.events(member)} (number, date, category, amount_cents)
    values ({number}, {new.date}, {new.category}, {new.amount_cents}) returning *
    """))

  cents = money.split(new.amount_cents, new.shares.map(portion => portion.weight))
  shares = List.filled_by(cents.size, position => NewShare {
    event_id: stored.id,
    position,
    objective_id: new.shares[position].objective_id,
    cents: cents[position],
  })

  _ = tx.insert_all(access.shares(member), shares)

  Created(with_shares(edit tx, member, [stored])[0])
}

// Another team's objective gets the same answer as one that doesn't exist.
fn check_objectives(edit tx: Tx, member: Member, ids: [Id<Objectives>]) {
  error.check(Set.of(ids).size == ids.size, "an objective is listed twice", "repeated_objective")

  found = tx.all<Objective>("select * from {access.objectives(member)} where id = any({ids})")
  error.check(found.size == ids.size, "your team has no such objective", "unknown_objective")
}

// Returns the number of the team's latest event, or 0 if it has none.
pub fn last_number(edit tx: Tx, member: Member) -> Int {
  row.required(tx.one<Int>("select coalesce(max(number), 0) from {access.events(member)}"))
}

// ## Reading

pub data EventRow is Row {
  id: Id<Events>,
  number: Int,
  date: Date,
  category: Text,
  amount_cents: Cents,
}

data ShareRow is Row { event_id: Id<Events>, share: Share }

// These are the same events, in the same order.
pub spec fn are_rows(events: [Event], rows: [EventRow]) -> Bool {
  events.size == rows.size and every at, event in events {
    EventRow { id, number, date, category, amount_cents } = rows[at]
    event.id == id
      and event.number == number
      and event.date == date
      and event.category == category
      and event.amount_cents == amount_cents
  }
}

spec fn shares_in(found: [ShareRow], id: Id<Events>) -> [Share] {
  found.filter(each => each.event_id == id).map(each => each.share)
}

// Returns the events in the same order, each with its shares as they were listed.
pub fn with_shares(edit tx: Tx, member: Member, rows: [EventRow]) -> List<Event> {
  claim if succeeds { are_rows(result, rows) }

  // An event has all of its own shares and no other's, in the order that the database sent them.
  claim if succeeds {
    any Tx.all<ShareRow>(_, _) returned found {
      every event in result { event.shares == shares_in(found, event.id) }
    }
  }

  plans.use_steady(edit tx)
  ids = rows.map(event => event.id)
  found = tx.all<ShareRow>("""
    select share.event_id, objective.id, objective.name, share.cents
    from {access.shares(member)} join {access.objectives(member)} on objective.id = share.objective_id
    where share.event_id = any({ids}) order by share.position
    """)

  match_shares(rows, found)
}

fn match_shares(rows: [EventRow], take found: List<ShareRow>) -> List<Event> {
  claim are_rows(result, rows)
  claim every event in result { event.shares == shares_in(old found, event.id) }

  var by_event = Map<Id<Events>, List<Share>>()
  for at, each in take found {
    invariant every id: Id<Events> {
      (by_event.get(id) else []) == shares_in((old found)[..at], id)
    }

    by_event.get_or_insert(each.event_id, []).push(each.share)
  }

  rows.map(event => {
    invariant every id, shares in by_event { shares == shares_in(old found, id) }

    Event {
      id: event.id,
      number: event.number,
      date: event.date,
      category: event.category,
      amount_cents: event.amount_cents,
      shares: by_event.swap_remove(event.id) else panic("an event is saved with its shares"),
    }
  })
}

// Returns the events that have these numbers, in that order.
pub fn numbered(edit tx: Tx, member: Member, numbers: [Int]) -> List<Event> {
  plans.use_steady(edit tx)
  rows = tx.all<EventRow>("""
    select * from {access.events(member)} where number = any({numbers})
    order by array_position({numbers}::bigint[], number)
    """)
  with_shares(edit tx, member, rows)
}

fn show_event(member: Member, edit tx: Tx, id: Id<Events>) -> Event {
  stored = error.found(tx.find<EventRow>(access.events(member), id))
  with_shares(edit tx, member, [stored])[0]
}
