// Adds routes as server/verbs does, but each refuses a query parameter that its handler doesn't
// read. The library would ignore it, and the caller would take the reply for what they had asked.
import error
import format
import serving
import url
import server/db { Tx }
import server/http { Input }
import server/marks
import server/repeats
import server/row_ids
import server/verbs { Caller, Outcome, Route, Verbs }
import ./access { Bearer }

// ## The parameters that a handler reads

trait Parameters { const names: List<Str> }

every http.Query is Parameters {
  names = format.names_of<Self, http.InQuery>()
}

every other type is Parameters {
  names = []
}

const parameters_of<A: record of Input + Parameters>: List<Str> = {
  var names = List<Str>()
  for _<F> in A { names.extend(F.names) }
  names
}

fn refuse_unknown(request: http.Request, known: [Str]) {
  (_, sent) = request.target().cut('?')
  unknown = url.parse_query(sent else "").first_where(each => not known.has(each.name)) else return
  refusal = error.bad_request("isn't a known parameter", code: "unknown_name")
  fail error.with_field(refusal, unknown.name)
}

// The caller W, once it's known that the handler's inputs A read all of the request's parameters.
pub check Strict<W, A> { caller: W }

pub Strict<W: Caller<Bearer>, A: record of Input + Parameters> is Caller<Bearer> {
  By = W.By
  Given = W.Given
  Tx = W.Tx
  checks = W.checks
  role = W.role
  may_write = W.may_write
  never_refuses = W.never_refuses

  // This comes after signing in, and before a repeat of a change is given its first reply.
  fn enter(by: W.By, request: http.Request) {
    W.enter(by, request)
    refuse_unknown(request, parameters_of<A>)
  }

  fn admit(take by: W.By, given: W.Given, edit tx: W.Tx) -> Strict<W, A> {
    Strict { caller: W.admit(by, given, edit tx) }
  }

  fn rank(self) -> Int { @caller.rank() }
}

// ## The kinds of route

pub inline fn read<W: Caller<Bearer>, A: record of Input + Parameters, R: http.Reply>(
  edit router: http.Router<Bearer>,
  route: Route<http.Reads, Bearer, Strict<W, A>, A, R>,
  handler: exposed fn(W, ..A) -> R fails error.Error allowing marks.InRead,
) {
  from handler

  router.read<Strict<W, A>, A, R>(route, (strict, ..inputs) => handler(strict.caller, ..inputs))
}

pub inline fn query<W: Caller<Bearer>, A: record of Input + Parameters, R: http.Reply>(
  edit router: http.Router<Bearer>,
  route: Route<http.Reads, Bearer, Strict<W, A>, A, R>,
  handler: readonly fn(W, edit Tx, ..A) -> R fails error.Error allowing serving.Reads,
) {
  from handler

  router.query<Strict<W, A>, Tx, A, R>(route, (strict, tx, ..inputs) => {
    handler(strict.caller, edit tx, ..inputs)
  })
}

pub inline fn change<W: Caller<Bearer>, A: record of Input + Parameters, O: row_ids.Searchable + Outcome of db.Recorded>(
  edit router: http.Router<Bearer>,
  route: Route<http.Writes, Bearer, Strict<W, A>, A, O>,
  handler: pure fn(W, edit Tx, ..A) -> O fails error.Error allowing marks.InTx,
  key: repeats.Use = :optional,
) {
  from handler

  router.change<Strict<W, A>, Tx, A, O>(
    route,
    (strict, tx, ..inputs) => handler(strict.caller, edit tx, ..inputs),
    key,
  )
}

pub inline fn stream<W: Caller<Bearer>, A: record of Input + Parameters>(
  edit router: http.Router<Bearer>,
  route: Route<http.Reads, Bearer, Strict<W, A>, A>,
  handler: exposed fn(W, edit http.Stream, ..A) fails error.Error allowing marks.InRead,
) {
  from handler

  router.stream<Strict<W, A>, A>(route, (strict, out, ..inputs) => {
    handler(strict.caller, edit out, ..inputs)
  })
}
