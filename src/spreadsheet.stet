// Downloading a saved view, totals or budgets as CSV.
import csv
import error
import serving
import sql { Row }
import tasks
import time { Date }
import server/db { Tx }
import server/http
import server/row_ids { Id }
import server/sheets
import ./access { Bearer, Member, Objectives, Views }
import ./balances { Balance, Months }
import ./events { Event }
import ./money { Cents }
import ./objectives { Objective }
import ./plans
import ./routes
import ./search
import ./totals { Filter, Grouping, Key, Total }
import ./turns { Work }
import ./views { Scope }

pub fn add_routes(edit router: http.Router<Bearer>) {
  // Listing a view's matches takes about 130 bytes for each, so this has room for 30 million.
  router.with(http.Options { time_limit: 30m, memory: 4 << 30 }, group => {
    routes.stream(edit group, "GET /views/:id/events.csv", download_view)

    // A report is worked out before any of it is sent, and gives way to other requests as it goes.
    group.with(http.Options { cpu: 60s }, reports => {
      routes.stream(edit reports, "GET /totals.csv", download_totals)
      routes.stream(edit reports, "GET /views/:id/totals.csv", download_view_totals)
      routes.stream(edit reports, "GET /budgets.csv", download_balances)
    })
  })
}

// ## What every download does

// How many events, or lines of a report, a download works on before it lets other requests run.
pub const batch_size = 200

// Runs a download's search on one snapshot, in one of the team's turns. Decoding a million rows
// takes long enough to hold up the core's other requests, unless it yields.
fn read_in_turn<R: Owned>(
  member: Member,
  find: concurrent fn(edit Tx) -> R fails error.Error,
) -> R {
  Work.downloading.in_turn(member.team_id(), () => {
    var no_output = ()
    db.long_snapshot(edit no_output, (tx, _) => serving.yielding(() => find(edit tx)))
  })
}

// Sends the text that `fill` adds, as a file called `name`.csv.
fn send_sheet(edit out: http.Stream, name: Str, fill: fn(edit http.BodyWriter) fails error.Error) {
  out.send_with(http.bytes(200, sheets.content_type, []).as_attachment("{name}.csv"), to => {
    to.add("\u{feff}")  // Without this byte order mark, Excel doesn't read it as UTF-8.
    fill(edit to)
  })
}

// ## A view's events

// A line is one share. It leaves out the event's whole amount, which a sum would count once for
// each share.
data Line is csv.Csv { event: Int, date: Date, category: Text, objective: Text, cents: Cents }

fn lines_of(event: Event, names: Map<Id<Objectives>, Text>) -> List<Line> {
  claim result.sum(line => line.cents) == event.amount_cents

  // Each share has one line, under its own objective's name.
  claim result.size == event.shares.size
  claim every at, line in result {
    names.get(event.shares[at].objective.id) is some(name)
      and line.objective == name
      and line.cents == event.shares[at].cents
  }

  claim every line in result {
    line.event == event.number and line.date == event.date and line.category == event.category
  }

  event.shares.map(share => Line {
    event: event.number,
    date: event.date,
    category: event.category,
    objective: names.get(share.objective.id) else panic("an objective is older than its shares"),
    cents: share.cents,
  })
}

data Match is Row { number: Int }

data Matches { numbers: List<Int>, names: Map<Id<Objectives>, Text> }

fn find_matches(edit tx: Tx, member: Member, query: search.Query) -> Matches {
  plans.choose(edit tx, member)
  numbers = tx.all(query.events.select<Match>()).map(each => each.number)
  named = tx.all<Objective>("select * from {access.objectives(member)}")
  Matches { numbers, names: Map.of(named, each => (each.id, copy each.name)) }
}

// This first lists the matches and the objectives' names, from one snapshot, and then reads and
// sends a batch of the events at a time. Nothing else about an event can change, so the batches
// agree, and a slow client holds no database connection.
fn download_view(member: Member, edit out: http.Stream, id: Id<Views>, scope: Scope) {
  view = db.snapshot(tx => views.find_view(member, edit tx, id))
  matches = read_in_turn(member, tx => find_matches(edit tx, member, view.query(member, scope)))
  send_sheet(edit out, view.name, to => {
    var sheet = csv.Writer.for_people(',')
    sheet.write_header<Line>()
    to.add(sheet.take_text())

    for batch in matches.numbers.chunks(batch_size) {
      for event in db.snapshot(tx => events.numbered(edit tx, member, batch)) {
        for line in lines_of(event, matches.names) {
          sheet.write_record(line) catch _ { panic("a line has the header's columns") }
        }
      }

      to.add(sheet.take_text())
    }
  })
}

// ## Totals

fn download_totals(member: Member, edit out: http.Stream, filter: Filter, grouping: Grouping) {
  send_totals(member, edit out, "totals", filter.query(member), grouping.keys())
}

fn download_view_totals(
  member: Member,
  edit out: http.Stream,
  id: Id<Views>,
  scope: Scope,
  grouping: Grouping,
) {
  view = db.snapshot(tx => views.find_view(member, edit tx, id))
  send_totals(member, edit out, "{view.name} totals", view.query(member, scope), grouping.keys())
}

fn send_totals(member: Member, edit out: http.Stream, name: Str, query: search.Query, by: [Key]) {
  lines = read_in_turn(member, tx => totals.all_lines(edit tx, member, query, by))
  keys =
    by.map(key => Column { name: key.name, format: if key is :month { :general } else { :words } })
  columns = keys + [Column { name: "cents" }, Column { name: "events" }]
  send_report(edit out, name, columns, lines, line => total_cells(line.total(), by))
}

fn total_cells(total: Total, by: [Key]) -> List<Text> {
  keys = by.map(key => {
    cell: Text? = match key {
      :objective => total.objective?.name
      :category => total.category
      :month => total.month.map(month => "{month.first_day()}")
    }

    cell else panic("a line has each key that was asked for")
  })

  keys + ["{total.cents}", "{total.events}"]
}

// ## Budgets

fn download_balances(member: Member, edit out: http.Stream, months: Months) {
  period = months.period()
  lines = read_in_turn(member, tx => balances.all_lines(edit tx, member, period))
  columns = [
    Column { name: "objective", format: :words },
    Column { name: "budget_cents" },
    Column { name: "spent_cents" },
    Column { name: "left_cents" },
  ]

  send_report(edit out, "budgets", columns, lines, line => balance_cells(line.balance()))
}

fn balance_cells(balance: Balance) -> List<Text> {
  [
    copy balance.objective.name,
    balance.budget_cents.map(cents => "{cents}") else "",
    "{balance.spent_cents}",
    balance.left_cents.map(cents => "{cents}") else "",
  ]
}

// ## Sending a report

// A figure's column is `:general`, so it's always plain digits. By default the library would put a
// ' before one that has 16, and a spreadsheet's sum would then leave it out.
data Column { name: Text, format: csv.ColumnFormat = :general }

// The whole sheet is written before any of it is sent, since its last row may get it refused.
fn send_report<R>(
  edit out: http.Stream,
  name: Str,
  columns: [Column],
  rows: [R],
  cells_of: fn(R) -> List<Text> fails error.Error,
) {
  var sheet = csv.Writer.for_people(',', columns.map(column => column.format))
  sheet.write_row(columns.map(column => copy column.name))
  var pieces: List<Text> = [sheet.take_text()]
  for batch in rows.chunks(batch_size) {
    if not tasks.yield_now() { fail error.stopped("the download was stopped") }
    for each in batch { sheet.write_row(cells_of(each)) }
    pieces.push(sheet.take_text())
  }

  send_sheet(edit out, name, to => {
    for piece in pieces { to.add(piece) }
  })
}
