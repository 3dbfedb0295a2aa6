// The routes that set a tournament up.
import error
import json { Json }
import server/db { Page, Tx }
import server/http { Created, SignedIn }
import server/owned
import server/row_ids
import server/verbs { Verbs }
import ./access { AnyOrganizer, Bearer, Tournament, Viewer }
import ./names { Name }
import ./plan { Plan, Problem }

pub fn add_routes(edit router: http.Router<Bearer>) {
  router.change("POST /tournaments", create)
  router.read("GET /tournaments", list)
  router.query("GET /tournaments/:id", show)
  router.query("GET /tournaments/:id/bracket", show_plan)
  router.change("POST /tournaments/:id/start", start)

  // This holds the largest plan, even if all of its names are escaped.
  router.with(http.Options { max_body: 4 << 20 }, group => {
    group.change("PUT /tournaments/:id/bracket", save_plan)
  })
}

pub type Paging = owned.Wanted<100>

data NewTournament is Json { name: Name }

fn create(organizer: AnyOrganizer, edit tx: Tx, new: NewTournament) -> Created<Tournament> {
  Created(access.add_draft(edit tx, organizer, new.name))
}

fn list(caller: SignedIn<Bearer>, paging: Paging) -> Page<Tournament> {
  db.page<Tournament>(access.visible_tournaments(caller), "id desc", paging.page())
}

fn show(viewer: Viewer, edit _tx: Tx) -> Tournament { viewer.tournament }

// A tournament's plan is empty until one is saved.
pub fn load_plan(edit tx: Tx, viewer: Viewer) -> Plan {
  saved = tx.one<json.AsText<Plan>>("select plan from {viewer.bracket()}")
  if saved is some(found) { found.value } else { Plan { teams: [], matches: [] } }
}

data PlanView is Json { bracket: Plan, problems: List<Problem> }

// Problems are what stops a start, so only a draft has any. An older tournament that started with
// reversed places plays as drawn.
fn show_plan(viewer: Viewer, edit tx: Tx) -> PlanView {
  drawn = load_plan(edit tx, viewer)
  is_draft = viewer.tournament.started_at is none
  PlanView { problems: if is_draft { drawn.problems() } else { [] }, bracket: drawn }
}

data Checked is Json { problems: List<Problem> }

// Its text all comes from the request, so a repeat may always show it.
Checked is row_ids.Searchable { skip problems }

// A plan with problems is saved too, so that it can be finished later.
fn save_plan(viewer: Viewer, edit tx: Tx, drawn: Plan) -> Checked {
  check_names_are_visible(drawn)
  organizer = viewer.lock_as_organizer(edit tx)
  check_is_draft(organizer.viewer.tournament)
  tx.execute("""
    insert into {organizer.bracket()} (plan) values ({json.AsText(copy drawn)})
    on conflict (tournament_id) do update set plan = excluded.plan
    """)
  Checked { problems: drawn.problems() }
}

fn check_names_are_visible(drawn: Plan) {
  if drawn.teams.find_where(team => names.has_invisible_char(team.name)) is some(seed) {
    refusal = error.bad_request("can't have an invisible character, such as a zero-width space")
    fail error.with_field(refusal, "teams[{seed}].name")
  }
}

data CannotStart is Json { error: Text, code: Text, problems: List<Problem> }

fn start(viewer: Viewer, edit tx: Tx) -> http.Response {
  organizer = viewer.lock_as_organizer(edit tx)
  check_is_draft(organizer.viewer.tournament)
  problems = load_plan(edit tx, organizer.viewer).problems()
  if not problems.is_empty() {
    refusal = CannotStart { error: "The bracket has problems.", code: "unplayable", problems }
    return http.json(409, json.encode(refusal))
  }

  tx.must_change(organizer.start())
  http.empty(204)
}

fn check_is_draft(tournament: Tournament) {
  if tournament.started_at is not none {
    fail error.conflict("The tournament has already started.", code: "already_started")
  }
}
