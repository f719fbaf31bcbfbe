// The tables, and the rules that the database keeps about them.
import server/db
import server/db_rules
import server/idempotency_sql

pub type Migrations {}

// At startup the server runs any of these that it hasn't run before. To change a table, add a step
// at the end, and never edit one that has run.
pub Migrations is db.Schema {
  steps = [
    // Another app has another id, so neither starts on the other's database. Only change it if you
    // copy this project to begin a new app.
    db.app_id("d4fb0524804447f2"),
    idempotency_sql.create_table,
    db.step(
      "create_team",
      "create table team (id uuid primary key default gen_random_uuid(), name text not null unique)",
    ),
    db.step(
      "create_member",
      """
        create table member (
          id uuid primary key default gen_random_uuid(),
          team_id uuid not null references team,
          name text not null,
          token_hash bytea unique,
          unique (team_id, id))
        """,
    ),
    db.step(
      "create_objective",
      """
        create table objective (
          id uuid primary key default gen_random_uuid(),
          team_id uuid not null references team,
          name text not null,
          unique (team_id, id),
          unique (team_id, name))
        """,
    ),
    db.step(
      "create_event_and_share",
      """
        create table event (
          id uuid primary key default gen_random_uuid(),
          team_id uuid not null references team,
          number bigint not null,
          date date not null,
          category text not null,
          amount_cents bigint not null,
          unique (team_id, id),
          unique (team_id, number));
        create table share (
          team_id uuid not null references team,
          event_id uuid not null,
          position int not null,
          objective_id uuid not null,
          cents bigint not null,
          primary key (team_id, event_id, objective_id),
          foreign key (team_id, event_id) references event (team_id, id),
          foreign key (team_id, objective_id) references objective (team_id, id))
        """,
    ),
    // The sum of no shares is null, so this also refuses an event that has none.
    db_rules.always(
      "shares_add_up",
      "event",
      """
        amount_cents = (select sum(cents) from share where team_id = event.team_id and event_id = event.id)
        """,
    ),
    db.step(
      "index_searches",
      """
        create index event_by_date on event (team_id, date, number);
        create index event_by_category on event (team_id, category, number);
        create index event_by_amount on event (team_id, amount_cents, number);
        create index share_by_objective on share (team_id, objective_id, event_id)
        """,
    ),
    db.step(
      "create_saved_view",
      """
        create table saved_view (
          id uuid primary key default gen_random_uuid(),
          team_id uuid not null references team,
          member_id uuid not null,
          name text not null,
          filter text not null,
          sort text not null,
          last_event_number bigint not null,
          unique (team_id, member_id, name),
          foreign key (team_id, member_id) references member (team_id, id) on delete cascade)
        """,
    ),
    // A saved view keeps matching the same events because nothing that its filter reads can change.
    // A later step lets an objective be renamed, and keeps its old name for the filter.
    db_rules.on_update("event_never_changes", "event", "false"),
    db_rules.on_update("share_never_changes", "share", "false"),
    db_rules.on_delete("share_stays", "share", "false"),
    db_rules.on_update("objective_never_changes", "objective", "false"),
    // A foreign key isn't enough, since one statement can delete a row and add another with its id.
    db_rules.on_delete("event_stays", "event", "false"),
    db_rules.on_delete("objective_stays", "objective", "false"),
    // Only the transaction that records an event can give it shares. This is a trigger, since a
    // rule can't ask which transaction it's in. Events that are already stored get this step's.
    db.step(
      "share_comes_with_its_event",
      """
        alter table event add column recorded_in xid8 not null default pg_current_xact_id();
        create function refuse_late_share() returns trigger language plpgsql as $$
        begin
          if not exists (
            select 1 from event
            where team_id = new.team_id and id = new.event_id and recorded_in = pg_current_xact_id()
          ) then
            raise integrity_constraint_violation using constraint = 'share_comes_with_its_event';
          end if;
          return null;
        end $$;
        create trigger share_comes_with_its_event after insert on share
        for each row execute function refuse_late_share()
        """,
    ),
    // A view covers the numbers from 1 to its last. These rules leave none of those free.
    db_rules.on_insert(
      "event_follows_the_last",
      "event",
      """
        new.number = 1 or exists (select 1 from event where team_id = new.team_id and number = new.number - 1)
        """,
    ),
    db_rules.on_insert(
      "view_covers_only_the_past",
      "saved_view",
      """
        new.last_event_number = 0
          or exists (select 1 from event where team_id = new.team_id and number = new.last_event_number)
        """,
    ),
    db_rules.on_update("view_never_changes", "saved_view", "false"),
    db_rules.on_delete(
      "view_is_not_replaced",
      "saved_view",
      "not exists (select 1 from saved_view where id = old.id)",
    ),
    // This is how many events a team had when the tables were last analyzed for it, if ever.
    db.step(
      "add_analyzed_events",
      """
        alter table team add column analyzed_events bigint not null default 0;
        create function analyze_for(teams uuid[]) returns void language sql as $$
          analyze event, share, objective;
          update team set analyzed_events = (select max(number) from event where team_id = team.id)
          where id = any(teams)
        $$
        """,
    ).ignorable(),
    // Autovacuum waits for a whole table to grow by a tenth, so this analyzes the tables once a
    // team has 8,000 events, and whenever those double. It runs at the commit, when the shares are
    // there too, and as the tables' owner, since nobody else may analyze them.
    //
    // It mustn't keep an event from being saved, so it gives up if it can't have its locks. If it
    // outlasts the request, the sequence isn't rolled back, so a retry skips it. Either way, the
    // team's next thousandth event tries again.
    db.step(
      "analyze_as_teams_grow",
      """
        create sequence last_analysis_tried as int minvalue -2147483648;
        select set_config('search_path', current_setting('search_path') || ', pg_temp', true);
        create function analyze_grown_team() returns trigger language plpgsql
        security definer set search_path from current set lock_timeout = '2s' as $$
        declare
          attempt int := hashtext(new.team_id || ' ' || new.number);
        begin
          if new.number >= 2 * (select analyzed_events from team where id = new.team_id)
            and attempt <> (select last_value from last_analysis_tried)
          then
            perform setval('last_analysis_tried', attempt);
            perform analyze_for(array[new.team_id]);
          end if;
          return null;
        exception when lock_not_available or deadlock_detected then
          return null;
        end $$;
        create constraint trigger analyze_as_teams_grow after insert on event initially deferred
        for each row when (new.number >= 8000 and new.number % 1000 = 0)
        execute function analyze_grown_team()
        """,
    ).ignorable(),
    db.step(
      "analyze_large_teams",
      """
        select analyze_for(array_agg(team_id)) from event where number = 8000 having count(*) > 0
        """,
    ).ignorable(),
    // A month is kept as YYYY-MM, whose bytes are in the order of the months.
    db.step(
      "create_budget",
      """
        create table budget (
          team_id uuid not null references team,
          objective_id uuid not null,
          month text collate "C" not null check (month ~ '^[0-9]\{4}-(0[1-9]|1[0-2])$'),
          cents bigint not null,
          primary key (team_id, objective_id, month),
          foreign key (team_id, objective_id) references objective (team_id, id))
        """,
    ).ignorable(),
    // A naming is the adding of an objective, or a rename. The team's row counts them, so they're
    // committed in order, and each view notes how many came before it. A row of objective_name says
    // from which naming until which an objective had that name, and which one added the objective.
    // Triggers do all this, so that it covers plain SQL, and an older build that's still serving.
    db.step(
      "record_namings",
      """
        alter table team add column last_naming_number bigint not null default 0;
        create table objective_name (
          team_id uuid not null references team,
          objective_id uuid not null,
          name text not null,
          added bigint not null,
          since bigint not null,
          until bigint,
          primary key (team_id, objective_id, since),
          foreign key (team_id, objective_id) references objective (team_id, id));
        create index objective_name_by_name on objective_name (team_id, name);
        create function record_naming() returns trigger language plpgsql as $$
        declare
          naming bigint;
          first_naming bigint;
        begin
          if new.name = old.name then return null; end if;
          update team set last_naming_number = last_naming_number + 1 where id = new.team_id
          returning last_naming_number into naming;
          if tg_op = 'UPDATE' then
            update objective_name set until = naming
            where team_id = new.team_id and objective_id = new.id and until is null
            returning added into first_naming;
          end if;
          insert into objective_name (team_id, objective_id, name, added, since)
          values (new.team_id, new.id, new.name, coalesce(first_naming, naming), naming);
          return null;
        end $$;
        create trigger record_naming after insert or update on objective
        for each row execute function record_naming();
        insert into objective_name select team_id, id, name, 0, 0 from objective;
        create function refuse_direct_naming() returns trigger language plpgsql as $$
        begin
          raise integrity_constraint_violation using constraint = 'name_comes_from_its_objective';
        end $$;
        create trigger name_comes_from_its_objective before insert or update or delete on objective_name
        for each row when (pg_trigger_depth() = 0) execute function refuse_direct_naming()
        """,
    ).ignorable(),
    // A view's filter reads this table in place of objective, so it needs statistics as much.
    db.step(
      "analyze_names_too",
      """
        create or replace function analyze_for(teams uuid[]) returns void language sql as $$
          analyze event, share, objective, objective_name;
          update team set analyzed_events = (select max(number) from event where team_id = team.id)
          where id = any(teams)
        $$;
        analyze objective_name
        """,
    ).ignorable(),
    db.step(
      "view_notes_last_naming",
      """
        alter table saved_view add column last_naming_number bigint not null default 0;
        create function note_last_naming() returns trigger language plpgsql as $$
        begin
          new.last_naming_number := (select last_naming_number from team where id = new.team_id);
          return new;
        end $$;
        create trigger note_last_naming before insert on saved_view
        for each row execute function note_last_naming()
        """,
    ).ignorable(),
    db_rules.on_update(
      "only_objective_name_changes",
      "objective",
      "new.id = old.id and new.team_id = old.team_id",
    ),
    // An older build would run a view's filter on the new names, so it must not start.
    db_rules.drop("objective_never_changes").block_rollback(),
    // Each page looks up the team's latest rename, which is the last naming to have ended a name.
    db.step(
      "index_renames",
      """
        create index concurrently if not exists objective_name_by_end on objective_name (team_id, until)
        where until is not null
        """,
    ),
  ]
}
