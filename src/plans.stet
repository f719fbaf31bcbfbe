// Says how Postgres is to plan the rest of a transaction that reads a team's events.
//
// If it takes a team to be much smaller than it is, it may read all of the team's shares again for
// each event. It does that for a team that its statistics don't know of, and when it reuses a plan
// that was made for the average team.
import sql
import server/db { Tx }
import server/row
import server/row_ids { Id }
import ./access { Events, Member }
import ./events { EventRow }

// Once a team has been analyzed (see src/database.stet), each statement is planned for that team,
// and can often find a page without reading all of its events. Returns how many events the team had
// when it was last analyzed, or else 0.
pub fn choose(edit tx: Tx, member: Member) -> ignorable Int {
  analyzed_events = row.required(tx.one<Int>("select analyzed_events from {access.team(member)}"))
  if analyzed_events > 0 {
    _ = tx.one<Text>("select set_config('plan_cache_mode', 'force_custom_plan', true)")
  } else {
    use_steady(edit tx)
  }

  analyzed_events
}

// Like `choose`, for adding up all of the `matching` events. Even with statistics, Postgres can't
// tell how many events a test on objectives will pass, so this only lets it use hash joins.
//
// Those read all of the team's rows. So if only a few events match, this returns their ids, for the
// caller to read just those.
pub fn choose_for_sums(
  edit tx: Tx,
  member: Member,
  matching: sql.Rows<EventRow>,
) -> List<Id<Events>>? {
  analyzed_events = choose(edit tx, member)
  if analyzed_events == 0 { return none }

  // Without `materialized`, the limit would favor plans that are only quick if many events match.
  few = min(analyzed_events / 50, 10_000)
  ids = tx.all<Id<Events>>("""
    with found as materialized (select id from {matching} event) select id::uuid from found limit {few + 1}
    """)

  _ = tx.one<Text>("""
    select set_config('enable_nestloop', 'off', true)
      || set_config('enable_mergejoin', 'off', true)
      || set_config('jit', 'off', true)
    """)

  if ids.size <= few { ids } else { none }
}

// Steady plans are the same for every team. They only use indexes and hash joins, so their time
// grows in step with the team's own rows, whatever the statistics say.
//
// A connection keeps a statement's generic plan even if the settings change. So a statement that
// relies on this must never be sent without either this or `choose`.
pub fn use_steady(edit tx: Tx) {
  _ = tx.one<Text>("""
    select set_config('plan_cache_mode', 'force_generic_plan', true)
      || set_config('enable_nestloop', 'off', true)
      || set_config('enable_mergejoin', 'off', true)
      || set_config('enable_seqscan', 'off', true)
      || set_config('max_parallel_workers_per_gather', '0', true)
      || set_config('jit', 'off', true)
    """)
}
