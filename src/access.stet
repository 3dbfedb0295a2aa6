// Who is calling, and which rows they may reach. A statement takes each table from one of these
// functions, so a handler can't forget the rule.

import json { Json }
import keys
import sql { Row }
import server/auth
import server/http { SignedIn, Staff }
import server/row_ids { Id }
import server/tables
import server/verbs

// ## Callers

// In order of rank, since the library knows a role by its number.
pub type Role = captain | referee | organizer | staff
pub Role is Json
pub Role is Row

// The first migration adds this account, which is staff.
const admin_id: Str = "1"

data TokenOwner is Row { id: Int, role: Role }

// The admin's token is a setting. Every other is stored, as its hash.
pub fn sign_in(request: http.SignInRequest, admin_token: keys.Key) -> auth.SignIn<Text> {
  proof = auth.verify_key("ADMIN_TOKEN", request.bearer(), admin_token) catch e {
    return auth.key_unavailable(e)
  }

  if proof is not none {
    return auth.by_proof_lookup(proof, _ => :found(copy admin_id, Int(Role.staff)))
  }

  auth.by_hash(request.bearer(), hash => {
    owner = Accounts.whole().find_by_token<TokenOwner>("token_hash", hash) else return :unknown
    :found("{owner.id}", Int(owner.role))
  })
}

// Someone whose role lets them run tournaments of their own.
pub type AnyOrganizer = verbs.HasRole<Text, 2>
expect Int(Role.organizer) == 2

pub fn account_id(caller: SignedIn<Text>) -> Int {
  caller.id.to_int() else panic("sign_in only gives the ids of accounts")
}

// ## Tables

pub type Accounts {}

Accounts is tables.OfMember {
  name = "account"
  member_column = "id"
}

pub fn accounts_for_staff(staff: Staff<Text>) -> sql.Writable<Accounts, sql.Everyone> {
  Accounts.whole().for_staff(staff)
}

pub type Tournaments {}

Tournaments is tables.Shared {
  name = "tournament"
  fixed = ["organizer_id"]
}

// This allows an `Id<Tournaments>`, which a change needs if its reply has a tournament's text.
pub Tournaments is row_ids.Table {
  Key = Int
  fn column() -> row_ids.Column { Tournaments.whole().ids_in("id") }
}

pub data Tournament is Json, Row { id: Id<Tournaments>, name: Text, organizer_id: Int }

pub fn own_tournaments(organizer: AnyOrganizer) -> sql.Writable<Tournaments, sql.Everyone> {
  Tournaments.rows().restrict_to("organizer_id = {account_id(organizer.caller)}")
}
