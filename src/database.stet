// The tables, and the rules that the database keeps for them.
import server/db
import server/db_rules
import server/idempotency_sql

pub type Migrations {}

// Only a ruling or a reinstatement undoes a result. Migrations have this text, so never edit it.
const is_undone_on_record: Literal = """
  new.undone_by is null
    or exists (
      select 1 from ruling where tournament_id = new.tournament_id and revision = new.undone_by)
    or exists (
      select 1 from withdrawal
      where tournament_id = new.tournament_id and revision = new.undone_by and action = 'reinstate')
  """

// At startup the server runs any of these that it hasn't run before. To change a table, add a step
// at the end, and never edit one that has run.
pub Migrations is db.Schema {
  steps = [
    // Another app has another id, so neither starts on the other's database. Only change it if you
    // copy this project to begin a new app.
    db.app_id("27d1b049cb1b56d4"),
    idempotency_sql.create_table,
    db.step(
      "create_account",
      """
        create table account (
          id bigserial primary key,
          name text not null,
          role text not null,
          token_hash bytea unique);
        insert into account (name, role) values ('admin', 'staff')
        """,
    ),
    db.step(
      "create_tournament",
      """
        create table tournament (
          id bigserial primary key,
          name text not null,
          organizer_id bigint not null references account)
        """,
    ),
    db.step(
      "create_bracket",
      """
        alter table tournament add column started_at timestamptz;
        create table bracket (
          tournament_id bigint primary key references tournament,
          plan jsonb not null)
        """,
    ),
    db_rules.on_update(
      "started_bracket_is_fixed",
      "bracket",
      "exists (select 1 from tournament where id = old.tournament_id and started_at is null)",
    ),
    db.step(
      "create_appointment",
      """
        create table appointment (
          tournament_id bigint not null references tournament,
          account_id bigint not null references account,
          primary key (tournament_id, account_id))
        """,
    ),
    db.step(
      "create_result",
      """
        alter table tournament add column revision bigint not null default 0;
        create table result (
          tournament_id bigint not null references tournament,
          revision bigint not null,
          match_code text not null,
          winner text not null,
          loser text not null check (loser <> winner),
          entered_by bigint not null references account,
          entered_at timestamptz not null default now(),
          primary key (tournament_id, revision));
        create unique index one_result_per_match on result (tournament_id, match_code)
        """,
    ),
    // A ruling marks each result that it undoes with its own revision.
    db.step(
      "create_ruling",
      """
        create table ruling (
          tournament_id bigint not null references tournament,
          revision bigint not null,
          match_code text not null,
          remedy text not null,
          reason text not null,
          voided text[] not null,
          ruled_by bigint not null references account,
          ruled_at timestamptz not null default now(),
          primary key (tournament_id, revision));
        alter table result add column undone_by bigint,
          add foreign key (tournament_id, undone_by) references ruling;
        drop index one_result_per_match;
        create unique index one_result_per_match on result (tournament_id, match_code)
          where undone_by is null
        """,
    ),
    db_rules.on_delete("result_is_kept", "result", "false"),
    db_rules.on_update(
      "result_is_only_undone",
      "result",
      """
        old.undone_by is null
          and (new.revision, new.match_code, new.winner, new.loser)
            = (old.revision, old.match_code, old.winner, old.loser)
        """,
    ),
    // Moving a row to another tournament would take it from this one, just as deleting it does.
    db_rules.on_update(
      "result_keeps_its_origin",
      "result",
      """
        (new.tournament_id, new.entered_by, new.entered_at)
          = (old.tournament_id, old.entered_by, old.entered_at)
        """,
    ),
    db_rules.on_delete("ruling_is_kept", "ruling", "false"),
    db_rules.on_update("ruling_is_final", "ruling", "false"),
    db_rules.on_delete("bracket_is_kept", "bracket", "false"),
    db_rules.on_delete("tournament_is_kept", "tournament", "false"),
    db_rules.on_delete("account_is_kept", "account", "false"),
    db_rules.on_update(
      "start_is_final",
      "tournament",
      "old.started_at is null or new.started_at is not distinct from old.started_at",
    ),
    // If a revision came round again, a stale preview would pass for a fresh one.
    db_rules.on_update("revision_never_falls", "tournament", "new.revision >= old.revision"),
    // The admin's one token is ADMIN_TOKEN, so changing that setting ends all use of the account.
    db.step(
      "admin_has_no_stored_token",
      """
        update account set token_hash = null where id = 1;
        alter table account
          add constraint admin_has_no_stored_token check (id <> 1 or token_hash is null)
        """,
    ),
    // A foreign key lets a row be renumbered if another takes its id, along with its record.
    db_rules.on_update("tournament_keeps_its_id", "tournament", "new.id = old.id"),
    db_rules.on_update("account_keeps_its_id", "account", "new.id = old.id"),
    // This has reinstatements too. A team is withdrawn if its latest row says so.
    db.step(
      "create_withdrawal",
      """
        create table withdrawal (
          tournament_id bigint not null references tournament,
          revision bigint not null,
          team text not null,
          action text not null check (action in ('withdraw', 'reinstate')),
          reason text not null,
          voided text[] not null,
          ruled_by bigint not null references account,
          ruled_at timestamptz not null default now(),
          primary key (tournament_id, revision))
        """,
    ),
    db_rules.on_delete("withdrawal_is_kept", "withdrawal", "false"),
    db_rules.on_update("withdrawal_is_final", "withdrawal", "false"),
    // These take the place of a foreign key, which could only name one of the two tables. Neither
    // table's rows change, so `always` isn't needed, and it would slow every result down.
    db_rules.on_insert("new_result_is_undone_on_record", "result", is_undone_on_record),
    db_rules.on_update("result_is_undone_on_record", "result", is_undone_on_record),
    db.step(
      "reinstatement_may_undo_a_result",
      "alter table result drop constraint result_tournament_id_undone_by_fkey",
    ),
  ]
}
