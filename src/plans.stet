// Says how Postgres is to plan the rest of a transaction that reads a team's events.
//
// If it takes a team to be much smaller than it is, it may read all of the team's shares again for
// each event. It does that for a team that its statistics don't know of, and when it reuses a plan
// that was made for the average team.
import server/db { Tx }
import server/row
import ./access { Member }

// Once a team has been analyzed (see src/database.stet), each statement is planned for that team,
// and can often find a page without reading all of its events.
pub fn choose(edit tx: Tx, member: Member) {
  if row.required(tx.one<Bool>("select analyzed_events > 0 from {access.team(member)}")) {
    _ = tx.one<Text>("select set_config('plan_cache_mode', 'force_custom_plan', true)")
  } else {
    use_steady(edit tx)
  }
}

// Steady plans are the same for every team. They only use indexes and hash joins, so their time
// grows in step with the team's own rows, whatever the statistics say.
//
// A connection keeps a statement's generic plan even if the settings change. So a statement that
// relies on this must never be sent without either this or `choose`.
pub fn use_steady(edit tx: Tx) {
  _ = tx.one<Text>("""
    select set_config('plan_cache_mode', 'force_generic_plan', true)
      || set_config('enable_nestloop', 'off', true)
      || set_config('enable_mergejoin', 'off', true)
      || set_config('enable_seqscan', 'off', true)
      || set_config('max_parallel_workers_per_gather', '0', true)
      || set_config('jit', 'off', true)
    """)
}
