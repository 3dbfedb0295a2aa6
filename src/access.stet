// Who is calling, and which rows they may reach. A statement takes each table from one of these
// functions, so a handler can't forget the rule.

import error
import json { Json }
import keys
import sql { Row }
import server/auth
import server/db { Tx }
import server/http { SignedIn, Staff }
import server/row
import server/row_ids { Id }
import server/tables
import server/verbs

// ## Callers

// In order of rank, since the library knows a role by its number.
pub type Role = captain | referee | organizer | staff
pub Role is Json
pub Role is Row

// The first migration adds this account, which is staff.
pub const admin_id = 1

// Who sent a request, and with which token. The admin's has no hash.
pub type Bearer { account_id: Int, token_hash: [u8; 32]? }

data TokenOwner is Row { id: Int, role: Role }

// The admin's token is a setting. Every other is stored, as its hash.
pub fn sign_in(request: http.SignInRequest, admin_token: keys.Key) -> auth.SignIn<Bearer> {
  proof = auth.verify_key("ADMIN_TOKEN", request.bearer(), admin_token) catch e {
    return auth.key_unavailable(e)
  }

  if proof is not none {
    admin = Bearer { account_id: admin_id, token_hash: none }
    return auth.by_proof_lookup_with_id(proof, _ => :found(admin, Int(Role.staff)), id_as_text)
  }

  auth.by_hash_with_id(request.bearer(), hash => {
    owner = Accounts.whole().find_by_token<TokenOwner>("token_hash", hash) else return :unknown
    :found(Bearer { account_id: owner.id, token_hash: hash }, Int(owner.role))
  }, id_as_text)
}

fn id_as_text(bearer: Bearer) -> Text { "{bearer.account_id}" }

// A request may wait long after it's signed in, so every change checks its token again. The lock
// keeps the token from being replaced until the change commits. It isn't a shared lock, since a
// thief could hold one of those forever, with requests that overlap.
fn Bearer.hold_token(self, edit tx: Tx) {
  hash = @token_hash else return
  holders = Accounts.rows().where("token_hash = {hash}")
  if tx.find_for_update<TokenOwner>(holders, @account_id) is none {
    fail error.new(401, "That token has been replaced.")
  }
}

// Someone whose role lets them run tournaments of their own.
pub type AnyOrganizer = verbs.HasRole<Bearer, 2>
expect Int(Role.organizer) == 2

pub fn account_id(caller: SignedIn<Bearer>) -> Int { caller.id.account_id }

data InTournament { id: Int }

// Someone who may see the tournament in the path. Anyone else gets 404.
pub check Viewer { pub readonly tournament: Tournament, bearer: Bearer }

pub fn Viewer.account_id(self) -> Int { @bearer.account_id }

pub Viewer is verbs.Caller<Bearer> {
  checks = ["sees the tournament"]
  fn admit(take by: SignedIn<Bearer>, given: InTournament, edit tx: Tx) -> Viewer {
    tournament = error.found(tx.find<Tournament>(visible_tournaments(by), given.id))
    Viewer { tournament, bearer: by.id }
  }
}

// Every change to a tournament begins with this, so changes take turns, and what one of them has
// read is still true when it commits. It returns the tournament as it is after the wait.
fn Viewer.lock(self, edit tx: Tx) -> Viewer {
  tournament = error.found(tx.find_for_update<Tournament>(@row(), @tournament.id))
  @bearer.hold_token(edit tx)
  Viewer { tournament, bearer: @bearer }
}

// A tournament's organizer, who holds its lock.
pub check Organizer { pub readonly viewer: Viewer }

pub fn Viewer.lock_as_organizer(self, edit tx: Tx) -> Organizer {
  claim if succeeds {
    @account_id() == @tournament.organizer_id and Viewer.lock returned _
  }

  if @account_id() != @tournament.organizer_id { fail error.forbidden() }
  Organizer { viewer: @lock(edit tx) }
}

// Someone who may enter a tournament's results, and who holds its lock.
pub check Official { pub readonly viewer: Viewer }

// An outsider is refused before the wait, which ties up a connection. The appointment is read again
// under the lock, so a dismissal that has been answered has taken effect.
pub fn Viewer.lock_as_official(self, edit tx: Tx) -> Official {
  @check_is_official(edit tx)
  viewer = @lock(edit tx)
  viewer.check_is_official(edit tx)
  Official { viewer }
}

fn Viewer.check_is_official(self, edit tx: Tx) {
  is_appointed = tx.one<Int>(
    "select account_id from {@appointments()} where account_id = {@account_id()}"
  ) is not none
  if not is_appointed and @account_id() != @tournament.organizer_id { fail error.forbidden() }
}

pub fn Organizer.as_official(self) -> Official { Official { viewer: @viewer } }

// ## Tables

pub type Accounts {}
Accounts is tables.Shared { name = "account" }

pub fn accounts_for_staff(
  edit tx: Tx,
  staff: Staff<Bearer>,
) -> sql.Writable<Accounts, sql.Everyone> {
  staff.id.hold_token(edit tx)
  Accounts.whole().for_staff(staff)
}

pub data Referee is Json, Row { id: Int, name: Text }

// A captain can't referee.
pub fn possible_referees() -> sql.Rows<Referee> {
  "select id, name from {Accounts.rows()} where role in ('referee', 'organizer', 'staff')"
}

pub type Tournaments {}

Tournaments is tables.Shared {
  name = "tournament"
  fixed = ["organizer_id"]
}

// This allows an `Id<Tournaments>`, which a change needs if its reply has a tournament's text.
pub Tournaments is row_ids.Table {
  Key = Int
  fn column() -> row_ids.Column { Tournaments.whole().ids_in("id") }
}

pub data Tournament is Row {
  id: Id<Tournaments>,
  name: Text,
  organizer_id: Int,
  started_at: Moment?,
  revision: Int,  // Each result, ruling, withdrawal and reinstatement adds one.
}

pub Tournament is Json { writes_null = true }

// A draft is private, so that nobody learns the draw early.
pub fn visible_tournaments(caller: SignedIn<Bearer>) -> sql.Rows<Tournaments> {
  Tournaments.rows()
    .where("started_at is not null or organizer_id = {account_id(caller)}")
    .read_only()
}

// No other module is given tournaments' rows to write, so none can start a tournament except by
// `Organizer.start`.
pub fn add_draft(edit tx: Tx, organizer: AnyOrganizer, name: Str) -> Tournament {
  organizer.caller.id.hold_token(edit tx)
  row.required(tx.execute_one<Tournament>("""
    insert into {Tournaments.rows()} (name, organizer_id)
    values ({name}, {account_id(organizer.caller)})
    returning *
    """))
}

// The one tournament that the viewer was admitted to.
fn Viewer.row(self) -> sql.Writable<Tournaments, sql.Everyone> {
  Tournaments.rows().where("id = {@tournament.id}")
}

pub fn Organizer.start(self) -> sql.Statement { "update {@viewer.row()} set started_at = now()" }

pub fn Official.raise_revision(self) -> sql.Statement<sql.Returning<Int>> {
  "update {@viewer.row()} set revision = revision + 1 returning revision"
}

pub type Brackets {}

Brackets is tables.OfParent {
  Parent = Tournaments
  name = "bracket"
  parent_column = "tournament_id"
}

pub fn Viewer.bracket(self) -> sql.Rows<Brackets> { Brackets.under(@row().as_parents()).readable() }

pub fn Organizer.bracket(self) -> sql.Writable<Brackets> {
  Brackets.under(@viewer.row().as_parents()).writable().under_parent(@viewer.tournament.id)
}

pub type Appointments {}

Appointments is tables.OfParent {
  Parent = Tournaments
  name = "appointment"
  parent_column = "tournament_id"
}

pub fn Viewer.appointments(self) -> sql.Rows<Appointments> {
  Appointments.under(@row().as_parents()).readable()
}

pub fn Organizer.appointments(self) -> sql.Writable<Appointments> {
  Appointments.under(@viewer.row().as_parents()).writable().under_parent(@viewer.tournament.id)
}

pub type Results {}

Results is tables.OfParent {
  Parent = Tournaments
  name = "result"
  mentions = ["undone_by"]
  parent_column = "tournament_id"
}

pub fn Viewer.results(self) -> sql.Rows<Results> { Results.under(@row().as_parents()).readable() }

pub fn Official.results(self) -> sql.Writable<Results> {
  Results.under(@viewer.row().as_parents()).writable().under_parent(@viewer.tournament.id)
}

pub type Rulings {}

Rulings is tables.OfParent {
  Parent = Tournaments
  name = "ruling"
  parent_column = "tournament_id"
}

pub fn Viewer.rulings(self) -> sql.Rows<Rulings> { Rulings.under(@row().as_parents()).readable() }

pub fn Organizer.rulings(self) -> sql.Writable<Rulings> {
  Rulings.under(@viewer.row().as_parents()).writable().under_parent(@viewer.tournament.id)
}

pub type Withdrawals {}

Withdrawals is tables.OfParent {
  Parent = Tournaments
  name = "withdrawal"
  parent_column = "tournament_id"
}

pub fn Viewer.withdrawals(self) -> sql.Rows<Withdrawals> {
  Withdrawals.under(@row().as_parents()).readable()
}

pub fn Organizer.withdrawals(self) -> sql.Writable<Withdrawals> {
  Withdrawals.under(@viewer.row().as_parents()).writable().under_parent(@viewer.tournament.id)
}
