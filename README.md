# Bracket Ripple Desk

This service runs tournaments for an esports arena, where a ruling can overturn a match after later
rounds have begun. An organizer draws a bracket of any shape, and referees enter the results. The
service advances the teams, and tells a captain where they could next meet a rival. Before a
disputed result is overturned, it shows which later matches that would undo, and which can stand.

It speaks JSON over HTTP, and keeps its data in Postgres. This page says how to use it, and
[NOTES.md](NOTES.md) has the rules that must always hold, and the fine print.

## Terms
- A **match** has a code, such as `S1`, and two **slots**, `S1.a` and `S1.b`. Each slot is filled by
  exactly one thing: a team, a bye, or a link from another match.
- A **link** says where a match's winner or loser goes next. That's either a slot of another match,
  or a final **place**, such as 1 for the champion. Places may be shared or skipped.
- A **bye** stands in for a missing team, and loses every match that it's in.
- A tournament is a **draft** until its organizer starts it.
- The **board** shows a started tournament's matches and teams as they are now. A match is **live**
  when it's ready for a result: both of its teams are known, and neither is withdrawn.
- A **ruling** overturns a result, whether that was disputed or was a referee's slip. Rulings,
  withdrawals and reinstatements are together called **interventions**, and what one does to the
  board is its **ripple**.
- The **revision** counts a tournament's changes. It starts at 0, and each result or intervention
  adds one. A request names the revision that its sender saw, and is refused as **stale** if
  something that matters to it has changed since.

## Running it
Build it with `stet build`. It needs an empty database on Postgres 14 or later, and makes its own
tables. It listens on 127.0.0.1:8080, unless you set HOST or PORT.

    export ADMIN_TOKEN=$(openssl rand -hex 16)
    DATABASE_URL=postgres://desk@localhost/desk tmp/main

To try it on a development database, run `kit/bin/with-database tmp/main` in place of that last
line.

Several copies can share one database. A build from before withdrawals doesn't see them, and nothing
keeps it from running, so stop every such copy by hand before a team is withdrawn.

## Running a tournament
Run these commands in order, against a new database, in a shell that has the same ADMIN_TOKEN. To
keep them short, the admin plays every part.

First create a draft, save its bracket, appoint a referee and start it. This bracket has three
teams, so T1 gets a bye.

```sh
desk() { route=$1; shift; curl -s "127.0.0.1:8080$route" -H "Authorization: Bearer $ADMIN_TOKEN" "$@"; echo; }

desk /tournaments --json '{"name": "서울 오픈"}'
desk /tournaments/1/bracket -X PUT --json '{
  "teams": [{"name": "T1", "slot": "S1.a"}, {"name": "GEN", "slot": "S2.a"}, {"name": "DK", "slot": "S2.b"}],
  "byes": ["S1.b"],
  "matches": [
    {"code": "S1", "winner": {"slot": "F.a"}, "loser": {"place": 3}},
    {"code": "S2", "winner": {"slot": "F.b"}, "loser": {"place": 3}},
    {"code": "F", "winner": {"place": 1}, "loser": {"place": 2}}]}'
desk /accounts --json '{"name": "Ryu", "role": "referee"}'
desk /accounts/2/token -X POST                     # This is the token to give Ryu.
desk /tournaments/1/referees/2 -X PUT
desk /tournaments/1/start -X POST
```

Then enter each live match's result, with the revision of the board that showed that game.

```sh
desk '/tournaments/1/meetings?team=T1&rival=DK'    # They could meet in F.
desk /tournaments/1/matches/S2/result --json '{"winner": "GEN", "loser": "DK", "revision": 0}'
desk /tournaments/1/matches/F/result --json '{"winner": "T1", "loser": "GEN", "revision": 1}'
desk /tournaments/1/board                          # It's finished, and T1 has place 1.
```

To overturn a result, preview the ruling, and then make it with the preview's revision. If it gets
`stale_preview`, preview it again.

```sh
desk /tournaments/1/matches/S2/ruling              # Awarding S2 to DK would void F.
desk /tournaments/1/matches/S2/ruling --json '{"remedy": "award_to_loser", "reason": "Ineligible player", "revision": 2}'
desk /tournaments/1/board                          # F is live again, between T1 and DK.
```

A ruling can also have the match played again. A result that leaves its revision out counts as
naming 0, so it's taken for the old game's, and refused.

```sh
desk '/tournaments/1/matches/S2/ruling?remedy=replay'
desk /tournaments/1/matches/S2/ruling --json '{"remedy": "replay", "reason": "Server crash", "revision": 3}'
desk /tournaments/1/matches/S2/result --json '{"winner": "GEN", "loser": "DK"}'    # This is stale.
desk /tournaments/1/board                          # S2 is live, at revision 4.
desk /tournaments/1/matches/S2/result --json '{"winner": "DK", "loser": "GEN", "revision": 4}'
```

If a team leaves or is disqualified, withdraw it. It can be reinstated later.

```sh
desk '/tournaments/1/withdrawal?team=DK'           # Withdrawing DK would stop F, which is live.
desk /tournaments/1/withdrawal --json '{"team": "DK", "action": "withdraw", "reason": "Disqualified", "revision": 5}'
desk /tournaments/1/board                          # F is a forfeit that T1 won, and DK has place 2.
desk '/tournaments/1/withdrawal?team=DK&action=reinstate'
desk /tournaments/1/withdrawal --json '{"team": "DK", "action": "reinstate", "reason": "Appeal upheld", "revision": 6}'
desk /tournaments/1/withdrawals                    # Both are on record.
```

## Routes
Each route takes a bearer token. Below, `…` stands for `/tournaments/:id`.

| Route | Who | What it does |
|-|-|-|
| `POST /accounts` | Staff | Adds an account, from its `name` and `role` |
| `POST /accounts/:id/token` | Staff | Returns a new token for it, and ends the last |
| `POST /tournaments` | An organizer, or staff | Creates a draft, from its `name`. The caller is its organizer |
| `PUT …/bracket` | Its organizer | Saves a draft's bracket, and returns its `problems` |
| `POST …/start` | Its organizer | Starts it, unless there are `problems` |
| `PUT` or `DELETE …/referees/:account_id` | Its organizer | Appoints or dismisses a referee, who may have any role but `captain` |
| `POST …/matches/:code/result` | Its referees and organizer | Enters a live match's `winner` and `loser`, with the board's `revision` |
| `GET …/matches/:code/ruling` | Any account | Previews a ruling. `?remedy=` is `award_to_loser`, the default, or `replay` |
| `POST …/matches/:code/ruling` | Its organizer | Makes one, from a `remedy`, a `reason` and the preview's `revision` |
| `GET …/withdrawal?team=` | Any account | Previews a withdrawal. `&action=` is `withdraw`, the default, or `reinstate` |
| `POST …/withdrawal` | Its organizer | Withdraws or reinstates a team, from a `team`, an `action`, a `reason` and the preview's `revision` |
| `GET …/meetings?team=&rival=` | Any account | Shows each one's `name` and `spot`, and the matches in which they could next meet |
| `GET …/board` | Any account | Shows each match, and each team's `spot` and `is_withdrawn`. A match's `status` is `waiting`, `live`, `played`, `bye` or `forfeit` |
| `GET /tournaments`, `…`, `…/bracket`, `…/referees`, `…/results`, `…/rulings`, `…/withdrawals` | Any account | Shows those, though a draft only to its organizer. For a list's next page, pass its `next` as `?after=` |

### Accounts
An account's role is `captain`, `referee`, `organizer` or `staff`. The first account is the admin,
who is staff, and whose token is ADMIN_TOKEN.

Staff are trusted, since they can issue a token for any account but the admin's, and then act as
that account. With an organizer's token, they can read that organizer's drafts and rule in their
name. Replacing a staff token doesn't end the accounts or the tokens that were made with it.

### A bracket's problems
A bracket that has problems is saved, so that it can be finished later, but it can't start. Each
problem has one of these kinds.

| `kind` | What's wrong |
|-|-|
| `too_few_teams` | The bracket has fewer than two teams. |
| `duplicate_team` | This `team` has the same name as an earlier one. |
| `duplicate_match` | Two matches have this `code`. |
| `unknown_slot` | Something is sent to this `slot`, but its match doesn't exist. |
| `unfilled_slot` | Nothing is sent to this `slot`. |
| `crowded_slot` | More than one thing is sent to this `slot`. |
| `looping_links` | Each of these `matches` leads to the next, and the last leads to the first. |
| `reversed_places` | Both links of the match with this `code` go to places, and the loser's is the better one. |

Only a draft has problems. A tournament that an older build started with reversed places plays as
it was drawn.

### Withdrawals and forfeits
Any team may be withdrawn, even one that has its place. It keeps the results that it has played, so
overturn any that shouldn't stand with a ruling. An award to a withdrawn team counts, and a replay
of its match is a forfeit at once.

A withdrawn team waits in each match until its opponent is known, and then loses by forfeit. It
still beats a bye, and of two withdrawn teams, the one whose latest withdrawal came later wins. So
it gets whatever place its links lead to, and can even be champion. A forfeit has a `winner`, but it
isn't a result or a meeting.

A reinstatement works the team's forfeits out afresh, and voids matches as a ruling does.

### Reading a ripple
An intervention's preview has a `ripple`, and so does the reply when it's made.
- `overturned` is the disputed match. Only a ruling has one.
- `voided` lists the live or played matches whose participants change or become unknown. A
  withdrawal voids just its team's live match, if it has one.
- `changed` lists the matches that hadn't begun, and get other participants. A forfeit counts as not
  begun, and is also here if its winner changes or it becomes live.
- `stands` lists every other live or played match.
- `moves` lists the teams whose spot changes, even if it's only between live and waiting in one
  slot.

### Retrying a change
To retry a change safely, send an `idempotency-key` header. A repeat under that key changes nothing,
and gets the first reply. A key belongs to its account, and is kept for 24 hours, after which a
repeat counts as a new request. A refused request doesn't use its key up. Only
`POST /accounts/:id/token` ignores keys, so each try of it ends the last token.

### Refusals
A refusal has an `error` for people to read, and often a `code`. Each of these comes with status
409, except `same_team`, which comes with 400.

| `code` | Why it's refused |
|-|-|
| `unplayable` | The bracket has `problems`, so it can't start. |
| `already_started`, `not_started` | The request needs a draft, or needs a started tournament. |
| `not_live`, `wrong_teams` | The result's match isn't live, or isn't between those two teams. |
| `stale_result` | The match has been overturned or voided since the result's revision, or the board hasn't reached that revision. |
| `not_played` | The match has no result to overturn. A bye's match and a forfeit never do. |
| `stale_preview` | The intervention has to be previewed again. NOTES.md says just when. |
| `already_withdrawn`, `not_withdrawn` | The team is already as the request, or its preview, would leave it. |
| `same_team` | A team was named as its own rival. |
| `admin_token` | The admin's token can only be replaced by changing ADMIN_TOKEN. |
| `key_reused` | The key was used for another request. |
| `already_done` | The request is a repeat, but its first reply was over 1 MiB, and wasn't kept. |

### Limits
A bracket has up to 1,024 teams and 4,096 matches. A busy tournament may slow the others.

## What's proved, and what isn't

### Proved
`stet prove` proves these for every bracket, every set of results and any teams being withdrawn.

- The bracket that's played has just the teams, byes, matches and links of the plan that its
  organizer saved.
- No tournament is started with a match whose links place its loser above its winner.
- A match's winner takes its winner link, and its loser its loser link. A bye always loses.
- A withdrawn team is never in a live match. It forfeits each unplayed match against another team,
  and no other match is a forfeit. If both teams are withdrawn, the later to go wins.
- Every team is in exactly one spot: a slot of a waiting or live match, or a final placing.
- No result counts for a team that isn't in its match.
- A result is only taken for a live match between its two teams, and it disturbs no other. It's
  passed on to be saved with the match, the winner and the loser that its referee named.
- A result is refused if the board hasn't reached its `revision`, or if a later change is found that
  overturned or voided its match.
- Until the tournament is finished there's a live match, and once it is, every team has a place.
- The board shows each match as it is, and each team in its spot: live if its opponent is known,
  waiting if not, or in the place that its last link led to. It shows who is withdrawn.
- After a ruling, each other match keeps its result if it keeps its participants, and loses it if it
  doesn't. So does every match after a reinstatement.
- A withdrawal undoes no result and no forfeit, and stops no game but its team's own.
- The `ripple` of an intervention has just what it does to the board. A preview's has just what it
  would do if it were made at once.
- An award is passed on to be saved as its reply shows it, and a replay saves no result.
- A withdrawal or a reinstatement only goes through at the revision that it names.
- A ruling from an earlier revision only goes through if its match had a result then, and all that's
  found since is results for matches that its preview left alone. It keeps those results, voids the
  same matches as that preview, and takes no place from a team unless the preview showed that.
- A match is listed as a meeting if some way of playing the rest, with no more interventions, has
  the two teams next play each other there, and only then.

Those proofs begin once the plan, the revision, the results and the withdrawals have been loaded,
and end before the reply is written as JSON. They don't rule out a panic, which would be a 500 that
saves nothing, or a route's refusing a request that it should take.

### Checked as it runs
At each start and each load, the program checks that every slot has exactly one source, and that no
link leads backward. It's proved that a plan which passes has no loop or unfilled slot, and that a
start follows that check. At each load, it also checks that every saved result fits its match.

The database checks each commit, whichever program is writing. It refuses:
- to delete an account, a tournament, a bracket, a result or an intervention
- to change an intervention or a started bracket, or a result except by undoing it once
- to mark a result as undone by anything but one of its tournament's rulings or reinstatements
- to undo a start or change its time, or to lower a revision
- to renumber an account or a tournament, or to store a token for the admin
- to give a match a second standing result

### Only tested
- All of the JSON and SQL is only tested. That includes loading and saving, which matches go on
  record as voided, which results are marked as undone, and reading what an older build saved.
- Finding what has happened since a revision is only tested, and the rules on stale results and
  rulings rely on it.
- So is the lock that makes a tournament's changes take turns, which the proved rules need when
  requests race.
- Only tests show that a good request is taken, that a plan with no problems starts, and that the
  right problems are reported. The same goes for refusing a bad name, reason or query parameter.
- Who may do what is only tested. That includes keeping a draft's draw secret, and ending a token
  while its request waits.
- So is what a repeat under a key does, and how long keys are kept.

`stet test --scripts` runs the tests. Each module's own are beside it in src/. Those in src/scenes/
call the whole server, with races, retries and crashes. They include generated runs, which compare
each board with its preview, and with the plain model in src/model.tests. The scripts in test/ race
two copies of the built program, and send it the largest bracket. The one in slow/ plays that
bracket to its end, and is run by hand.
