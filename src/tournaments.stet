// The routes that set a tournament up.
import json { Json }
import server/db { Tx }
import server/http { Created }
import server/row
import server/verbs { Verbs }
import ./access { AnyOrganizer, Tournament }
import ./names { Name }

pub fn add_routes(edit router: http.Router<Text>) { router.change("POST /tournaments", create) }

data NewTournament is Json { name: Name }

fn create(organizer: AnyOrganizer, edit tx: Tx, new: NewTournament) -> Created<Tournament> {
  Created(row.required(tx.execute_one<Tournament>("""
    insert into {access.own_tournaments(organizer)} (name, organizer_id)
    values ({new.name}, {access.account_id(organizer.caller)})
    returning *
    """)))
}
