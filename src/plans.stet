// Says how Postgres is to plan the rest of a transaction that reads a team's events.
//
// If it takes a team to be much smaller than it is, it may read all of the team's shares again for
// each event. It does that for a team that its statistics don't know of, and when it reuses a plan
// that was made for the average team.
import sql
import server/db { Tx }
import server/row
import ./access { Member }

// Chooses the plans that suit the member's team.
pub fn choose(edit tx: Tx, member: Member) {
  if analyzed_events(edit tx, member) is none { use_steady(edit tx) } else { use_tailored(edit tx) }
}

// Returns how many events the team had when it was last analyzed (see src/database.stet), or none
// if it hasn't been.
pub fn analyzed_events(edit tx: Tx, member: Member) -> Int? {
  count = row.required(tx.one<Int>("select analyzed_events from {access.team(member)}"))
  if count > 0 { count } else { none }
}

// Tailored plans are for a team that's been analyzed. Each statement is planned for that team, and
// can often find a page without reading all of its events.
pub fn use_tailored(edit tx: Tx) {
  _ = tx.one<Text>("select set_config('plan_cache_mode', 'force_custom_plan', true)")
}

// A hash join reads each of its sides once, however badly Postgres misjudges their sizes. A plan
// that can't avoid another kind gets a huge estimated cost, which would set off the JIT.
const only_hash_joins: Sql = """
  set_config('enable_nestloop', 'off', true)
    || set_config('enable_mergejoin', 'off', true)
    || set_config('jit', 'off', true)
  """

// Limits tailored plans to hash joins.
pub fn use_hash_joins(edit tx: Tx) { _ = tx.one<Text>("select {only_hash_joins}") }

// Steady plans are the same for every team. They only use indexes and hash joins, so their time
// grows in step with the team's own rows, whatever the statistics say.
//
// A connection keeps a statement's generic plan even if the settings change. So a statement that
// relies on this must never be sent without either this or `use_tailored`.
pub fn use_steady(edit tx: Tx) {
  _ = tx.one<Text>("""
    select set_config('plan_cache_mode', 'force_generic_plan', true)
      || set_config('enable_seqscan', 'off', true)
      || set_config('max_parallel_workers_per_gather', '0', true)
      || {only_hash_joins}
    """)
}
