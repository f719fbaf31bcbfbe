// Downloading a saved view as CSV.
import csv
import sql { Row }
import time { Date }
import server/db
import server/http
import server/row_ids { Id }
import server/sheets
import ./access { Bearer, Member, Views }
import ./events { Event }
import ./money { Cents }
import ./paging { max_page_size }
import ./plans
import ./routes
import ./turns { Work }
import ./views { Scope }

pub fn add_routes(edit router: http.Router<Bearer>) {
  // Listing a view's matches takes about 130 bytes for each, so this has room for 30 million.
  router.with(http.Options { time_limit: 30m, memory: 4 << 30 }, group => {
    routes.stream(edit group, "GET /views/:id/events.csv", download_view)
  })
}

// A line is one share. It leaves out the event's whole amount, which a sum would count once for
// each share.
data Line is csv.Csv { event: Int, date: Date, category: Text, objective: Text, cents: Cents }

fn lines_of(event: Event) -> List<Line> {
  claim result.sum(line => line.cents) == event.amount_cents

  // Each share has one line, under its own objective's name.
  claim result.size == event.shares.size
  claim every at, line in result {
    line.objective == event.shares[at].objective.name and line.cents == event.shares[at].cents
  }

  claim every line in result {
    line.event == event.number and line.date == event.date and line.category == event.category
  }

  event.shares.map(share => Line {
    event: event.number,
    date: event.date,
    category: event.category,
    objective: share.objective.name,
    cents: share.cents,
  })
}

data Match is Row { number: Int }

// This first lists the matches, from one snapshot, and then reads and sends a batch of them at a
// time. Events never change, so the batches agree, and a slow client holds no database connection.
fn download_view(member: Member, edit out: http.Stream, id: Id<Views>, scope: Scope) {
  view = db.snapshot(tx => views.find_view(member, edit tx, id))
  var numbers = List<Int>()
  Work.downloading.in_turn(member.team_id(), () => {
    db.long_snapshot(edit numbers, (tx, found) => {
      plans.choose(edit tx, member)
      for each in tx.all(view.query(member, scope).select<Match>()) { found.push(each.number) }
    })
  })

  out.send_with(http.bytes(200, sheets.content_type, []).as_attachment("{view.name}.csv"), to => {
    var sheet = csv.Writer.for_people(',')
    sheet.write_header<Line>()
    to.add("\u{feff}{sheet.take_text()}")  // Without this mark, Excel doesn't read it as UTF-8.

    for batch in numbers.chunks(max_page_size) {
      for event in db.snapshot(tx => events.numbered(edit tx, member, batch)) {
        for line in lines_of(event) {
          sheet.write_record(line) catch _ { panic("a line has the header's columns") }
        }
      }

      to.add(sheet.take_text())
    }
  })
}
