# Bracket Ripple Desk

A tournament service that follows winner and loser links through custom brackets. It shows where two
teams could next meet, and exactly what an overturned result undoes. It speaks JSON over HTTP, and
keeps its data in Postgres.

## Running it
Build it with `stet build`. It needs an empty database on Postgres 14 or later, and makes its own
tables. It listens on 127.0.0.1:8080, unless you set HOST or PORT.

    export ADMIN_TOKEN=$(openssl rand -hex 16)
    DATABASE_URL=postgres://desk@localhost/desk tmp/main

To try it on a development database, run `kit/bin/with-database tmp/main` in place of that last
line. Then, in a shell with the same ADMIN_TOKEN:

```sh
desk() { path=$1; shift; curl -s "127.0.0.1:8080$path" -H "Authorization: Bearer $ADMIN_TOKEN" "$@"; echo; }

desk /tournaments --json '{"name": "서울 오픈"}'
desk /tournaments/1/bracket -X PUT --json '{
  "teams": [{"name": "T1", "slot": "S1.a"}, {"name": "GEN", "slot": "S2.a"}, {"name": "DK", "slot": "S2.b"}],
  "byes": ["S1.b"],
  "matches": [
    {"code": "S1", "winner": {"slot": "F.a"}, "loser": {"place": 3}},
    {"code": "S2", "winner": {"slot": "F.b"}, "loser": {"place": 3}},
    {"code": "F", "winner": {"place": 1}, "loser": {"place": 2}}]}'
desk /tournaments/1/start -X POST
desk '/tournaments/1/meetings?team=T1&rival=DK'    # They could meet in F.
desk /tournaments/1/matches/S2/result --json '{"winner": "GEN", "loser": "DK"}'
desk /tournaments/1/matches/F/result --json '{"winner": "T1", "loser": "GEN"}'
desk /tournaments/1/matches/S2/ruling              # Overturning S2 would void F.
desk /tournaments/1/matches/S2/ruling --json '{"remedy": "award_to_loser", "reason": "Ineligible player", "revision": 2}'
desk /tournaments/1/board                          # F is live again, between T1 and DK.
```

A ruling names its preview's `revision`, and results elsewhere don't hold it up. A match is
elsewhere if that preview, for the same remedy, didn't have it as `overturned`, or in `voided` or
`changed`. The ruling is made on the board as it is now, which its reply and its record describe.
It gets 409 `stale_preview`, and has to be previewed again, if since that revision:
- there has been a ruling, a withdrawal or a reinstatement
- a result has been entered for a match that isn't elsewhere
- results elsewhere have started a game that the ruling would void, so that it would undo more than
  its preview showed. That happens when a `changed` match goes live, or its forfeit starts another.
- a team, withdrawn or not, has reached a final place that the ruling would move it out of, and the
  preview's `moves` didn't have it leaving that place

So does a `revision` that's negative or hasn't been reached, or an earlier one at which the match
had no result. A withdrawal or a reinstatement always needs the current revision.

A result may carry the `revision` of the board from which its referee took the game. Left out, that
counts as 0. If a later ruling, withdrawal or reinstatement has overturned or voided the match, the
result gets 409 `stale_result`, as it does if the board hasn't reached that revision. So a replay's
result needs one:

```sh
desk /tournaments/1/matches/S2/ruling --json '{"remedy": "replay", "reason": "Server crash", "revision": 3}'
desk /tournaments/1/matches/S2/result --json '{"winner": "GEN", "loser": "DK"}'    # stale_result
desk /tournaments/1/board                          # The referee sees S2 live, at revision 4.
desk /tournaments/1/matches/S2/result --json '{"winner": "DK", "loser": "GEN", "revision": 4}'
```

To disqualify a team, withdraw it. It keeps the results that it has played, so overturn any that
shouldn't stand with a ruling. From then on, it forfeits each match once its opponent is known:

```sh
desk '/tournaments/1/withdrawal?team=DK'           # Withdrawing DK would stop F, which is live.
desk /tournaments/1/withdrawal --json '{"team": "DK", "action": "withdraw", "reason": "Disqualified", "revision": 5}'
desk /tournaments/1/board                          # F is a forfeit that T1 won, and DK has place 2.
desk '/tournaments/1/withdrawal?team=DK&action=reinstate'
desk /tournaments/1/withdrawal --json '{"team": "DK", "action": "reinstate", "reason": "Appeal upheld", "revision": 6}'
desk /tournaments/1/withdrawals                    # Both are on record, and F is live again.
```

A build from before withdrawals doesn't see them, so stop every such copy before a team is
withdrawn. Nothing keeps an older build from running, so that has to be done by hand.

## Routes
Each takes a bearer token. ADMIN_TOKEN belongs to the first staff account. An account's role is
`captain`, `referee`, `organizer` or `staff`. Below, `…` is `/tournaments/:id`.

| Route | Who | What it does |
|-|-|-|
| `POST /accounts` | Staff | Adds an account, from its `name` and `role` |
| `POST /accounts/:id/token` | Staff | Returns a new token for it, and ends the last. For the first account, change ADMIN_TOKEN instead |
| `POST /tournaments` | An organizer, or staff | Creates a draft, from its `name`. The caller is its organizer |
| `PUT …/bracket` | Its organizer | Saves a draft's bracket, and returns its `problems` |
| `POST …/start` | Its organizer | Starts it, unless there are `problems` |
| `PUT` or `DELETE …/referees/:account_id` | Its organizer | Appoints or dismisses a referee |
| `POST …/matches/:code/result` | Its referees and organizer | Enters a live match's `winner` and `loser`, with the board's `revision` |
| `GET …/matches/:code/ruling` | Any account | Previews a ruling. `?remedy=` is `award_to_loser`, the default, or `replay` |
| `POST …/matches/:code/ruling` | Its organizer | Makes one, from a `remedy`, a `reason` and the preview's `revision` |
| `GET …/withdrawal?team=` | Any account | Previews a withdrawal. `&action=` is `withdraw`, the default, or `reinstate` |
| `POST …/withdrawal` | Its organizer | Withdraws or reinstates a team, from a `team`, an `action`, a `reason` and the preview's `revision` |
| `GET …/meetings?team=&rival=` | Any account | Lists the matches in which the two could next meet |
| `GET …/board` | Any account | Shows each match, and each team's `spot` and `is_withdrawn` |
| `GET /tournaments`, `…`, `…/bracket`, `…/referees`, `…/results`, `…/rulings`, `…/withdrawals` | Any account | Shows those. For a list's next page, pass its `next` as `?after=` |

Staff can issue a token for any account but the first, which lets them act as that account. With an
organizer's token, they can read that organizer's drafts and rule in their name. Replacing a staff
token doesn't end the accounts or the tokens that were made with it.

An organizer can learn the name of any account that can be appointed, which is any but a captain's,
by appointing it and reading `…/referees`.

Only its organizer can see a draft. A bracket has up to 1,024 teams and 4,096 matches.

A match whose links both go to places, the winner's with the higher number, is a problem of `kind`
`reversed_places`. An older draft that has one has to be corrected before it starts. A tournament
that had already started plays as drawn, and its `problems` are empty.

Saving a bracket gets 400 if a team's name has one of these invisible characters: U+00AD, U+115F,
U+1160, U+200B, U+2060, U+3164, U+FEFF or U+FFA0. Nothing else is done about names that look alike,
so "Ｔ１" and "T1" are different teams. A bracket that was already saved with such a character still
loads, starts and plays, and its team has to be named with that character.

A match's `status` is `waiting`, `live`, `played`, `bye` or `forfeit`. A forfeit has a `winner`, but
it isn't a result or a meeting. If both of its teams are withdrawn, the later to go wins.

The previews of a ruling and of a withdrawal get 400 for a query parameter that they don't take,
with its name in `field`. Other routes ignore such parameters.

A preview, and the reply to the change itself, has a `ripple`. A ruling's has the match that's
`overturned`, and each has:
- `voided`: live or played matches whose participants change or become unknown. A withdrawal voids
  just its team's live match, if it has one.
- `changed`: matches that hadn't begun, and get other participants. A forfeit counts as not begun,
  and is also here if its winner changes or it becomes live.
- `stands`: every other live or played match.
- `moves`: the teams whose spot changes, even if it's only between live and waiting in one slot.

A refusal has an `error`, and often a `code`: `unplayable`, `already_started`, `not_started`,
`not_live`, `wrong_teams`, `stale_result`, `not_played`, `stale_preview`, `already_withdrawn`,
`not_withdrawn`, `same_team`, `admin_token`, `key_reused` or `already_done`. A result only gets
`stale_result` if nothing else is wrong with it.

To retry a bracket's save, a result or any other change safely, send an `idempotency-key` header. A
repeat changes nothing, and gets the first reply, or 409 `already_done` if that was over 1 MiB.
Another request under that key gets 409 `key_reused`. A key belongs to its account, and is kept for
24 hours, after which a repeat counts as a new request. A refused request doesn't use its key up.
Only `POST /accounts/:id/token` ignores keys, so each try of it ends the last token.

## What's proved, and what isn't
These are proved, for every bracket, every set of results and any teams being withdrawn:
- The bracket that's played has just the teams, byes, matches and links of the plan that its
  organizer saved.
- No tournament is started with a match whose links place its loser above its winner.
- A match's winner takes its winner link, and its loser its loser link. A bye always loses.
- A withdrawn team is never in a live match. It forfeits each unplayed match against another team,
  and no other match is a forfeit. If both teams are withdrawn, the later to go wins.
- Every team is in exactly one spot: a slot of a waiting or live match, or a final placing.
- No result counts for a team that isn't in its match.
- A result is only taken for a live match between its two teams, and it disturbs no other. It's
  passed on to be saved with the match, the winner and the loser that its referee named.
- A result is refused if the board hasn't reached its `revision`, or if a later change is found that
  overturned or voided its match.
- Until the tournament is finished there's a live match, and once it is, every team has a place.
- The board shows each match as it is, and each team in its spot: live if its opponent is known,
  waiting if not, or in the place that its last link led to. It shows who is withdrawn.
- After a ruling, each other match keeps its result if it keeps its participants, and loses it if it
  doesn't. So does every match after a reinstatement.
- A withdrawal undoes no result and no forfeit, and stops no game but its team's own.
- The `ripple` of a ruling, a withdrawal or a reinstatement has just what that change does to the
  board. A preview's has just what the change would do if it were made at once.
- An award is passed on to be saved as its reply shows it, and a replay saves no result.
- A withdrawal or a reinstatement only goes through at the revision that it names.
- A ruling from an earlier revision only goes through if its match had a result then, and all that's
  found since is results elsewhere. It keeps those results, and voids the same matches as a preview
  of its remedy did then. It takes no final place from a team, unless that preview had the team
  leaving that place. Otherwise its `changed`, `stands` and `moves` may differ from that preview's.
- A match is listed as a meeting if some way of playing the rest, with no more rulings, withdrawals
  or reinstatements, has the two teams next play each other there, and only then.

Where those proofs stop:
- They begin once the plan, the revision, the results and the withdrawals have been loaded, and end
  before the reply is written as JSON. Loading and saving are only tested, and that includes which
  matches go on record as voided.
- Finding what has happened since a revision is only tested. So is the lock that makes a
  tournament's changes take turns, which those rules need when requests race.
- They don't rule out a panic, which would be a 500 that saves nothing, or a route's refusing a
  request that it should take.

Checked at run time:
- At each start and load, that every slot has exactly one source and no link leads backward. It's
  proved that a plan which passes has no loop or unfilled slot, and that a start follows that check.
- At each load, that every saved result fits its match.
- At each commit, by the database, whichever program is writing. It refuses:
  - to delete an account, a tournament, a bracket, a result, a ruling, a withdrawal or a
    reinstatement
  - to change any of the last three or a started bracket, or a result except by undoing it once
  - to mark a result as undone by anything but one of its tournament's rulings or reinstatements
  - to undo a start or change its time, or to lower a revision
  - to renumber an account or a tournament, or to store a token for the first account
  - a second standing result for a match

Only tested:
- That a plan with no problems does start, and which problems are reported.
- That the routes do take a good result, ruling, withdrawal or reinstatement, and which saved
  results are marked as undone.
- That all four are saved and loaded rightly, so that the next board is as the `ripple` showed it.
  Generated runs go through the routes, with byes, forfeits, rematches whose teams swap sides and
  rulings on rulings. Each reloaded board is compared with its preview, and with the plain model in
  src/model.tests. Fixed scenes add races, retries and crashes.
- That the search for later changes finds just those that overturned or voided the match. So a
  cancelled game's result never counts, and a live game's isn't stale if it names a board that
  showed that game. The generated runs send results from earlier boards, and a script races them
  against rulings and withdrawals through two copies of the server.
- That a ruling from an earlier preview finds every decision and result since, so that it's taken or
  stale just when it should be, and never made twice. The generated runs send rulings from earlier
  boards, and check that a stale one changes nothing. Scenes and that script race them.
- That a repeat under a key changes nothing, even a save that races another or comes after the
  start, and that keys are kept for 24 hours.
- That the two previews refuse unknown query parameters, and that no other route does.
- That invisible characters in teams' names are refused, and blank reasons too, and that older
  tournaments which have them can still be read and played.
- Who may do what, and that no reply to anyone but its organizer depends on a draft's draw.
- That no route makes a change for a token that was replaced while its request waited.
- All of the JSON and SQL.
