// The routes with which an organizer chooses who may enter a tournament's results.
import error
import server/db { Page, Tx }
import server/http
import server/verbs { Verbs }
import ./access { Bearer, Referee, Viewer }
import ./tournaments { Paging }

pub fn add_routes(edit router: http.Router<Bearer>) {
  router.query("GET /tournaments/:id/referees", list)
  router.change("PUT /tournaments/:id/referees/:account_id", appoint)
  router.change("DELETE /tournaments/:id/referees/:account_id", dismiss)
}

fn list(viewer: Viewer, edit tx: Tx, paging: Paging) -> Page<Referee> {
  appointed =
    access.possible_referees().where("id in (select account_id from {viewer.appointments()})")
  tx.page<Referee>(appointed, "id", paging.page())
}

fn appoint(viewer: Viewer, edit tx: Tx, account_id: Int) {
  organizer = viewer.lock_as_organizer(edit tx)
  referee = error.found(tx.find<Referee>(access.possible_referees(), account_id))
  tx.execute("""
    insert into {organizer.appointments()} (account_id) values ({referee.id})
    on conflict (tournament_id, account_id) do nothing
    """)
}

fn dismiss(viewer: Viewer, edit tx: Tx, account_id: Int) {
  organizer = viewer.lock_as_organizer(edit tx)
  tx.must_change("delete from {organizer.appointments()} where account_id = {account_id}")
}
