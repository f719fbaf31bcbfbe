// Keeps one team from taking all of the database's connections. A search can be slow however short
// its filter is, so each team has a few turns, and the rest of its requests wait for one.
import error
import server/http
import server/slots
import ./access { Bearer }

// By default there are 14 connections for transactions, and downloads' searches may have 4 of them.
// A wait counts toward a request's 30 seconds, so it has to leave some of those.
pub table Work | turns: Int | longest_wait: Duration {
  reading      | 4          | 20s
  writing      | 4          | 20s
  downloading  | 2          | 30m
}

pub const max_body = 65_536

pub fn Work.in_turn<R, E>(self, team_id: Str, f: fn() -> R fails E) -> R fails E | error.Error {
  slots.run_when_free("{@name} {team_id}", () => @turns, @longest_wait, f)
    else fail error.new(429, "your team has too many requests running", code: "team_busy")
}

// Has each member's request wait for a turn before it opens its transaction, so that it's admitted
// after the wait.
pub data ByTeam {}

pub ByTeam is http.Order<Bearer> {
  fn answer(
    self,
    edit arrived: http.Arrived<Bearer>,
    steps: http.OrderSteps<Bearer>,
  ) -> http.Response {
    arrived.require_path()
    route = arrived.require_route()
    team_id = arrived.caller()?.team_id else return arrived.run(steps, route)

    // A slow client mustn't keep a turn. So a download takes one just for its search, and a body is
    // read first.
    if arrived.pattern(route).ends_with(".csv") { return arrived.run(steps, route) }
    arrived.read_body(steps, max_body)

    work: Work = if arrived.request().method is "GET" | "HEAD" { :reading } else { :writing }
    work.in_turn(team_id, () => arrived.run(steps, route))
  }
}
