# Notes
These use the terms that README.md explains.

## Open questions
None.

## What must always hold
1. My team is always in exactly one spot: a waiting slot, a live match or a final placing.
2. A bracket never starts with a loop, a slot that nothing fills, or a match whose links place its
   loser above its winner.
3. The bracket that we play is the one that was drawn: a winner takes the winner link, and a loser
   the loser link. Once started, it never changes, and the tournament is never a draft again.
4. A ruling never voids my match unless its teams change or become unknown.
5. No result ever counts for a team that is no longer in that match.
6. A result never counts if an intervention has overturned or voided its match since the board that
   it names, however late or often it arrives, and even if the two race. If none has, my result for
   my live match's two teams is never refused as stale.
7. A ruling undoes exactly what its preview showed. So it's stale, and like any refused ruling
   changes nothing, if one of these has happened since that preview, even in a race:
   - There has been another intervention. So a ruling that's sent twice overturns its match once.
   - A result has been entered for a match that the preview had as `overturned`, or in `voided` or
     `changed`. Any other result is said to be *elsewhere*.
   - Results elsewhere have started a game that the ruling would void. That happens when a `changed`
     match goes live, or its forfeit starts another.
   - A team, withdrawn or not, has reached a place that the ruling would take from it, and the
     preview's `moves` didn't have it leaving that place. A team that ends in the same place by
     another link hasn't left it.
8. A withdrawal or a reinstatement does exactly what its preview showed, so it's stale unless it
   names the current revision.
9. A withdrawal never undoes a played result, and stops no game but that team's own. A withdrawn
   team is never in a live match, and never holds a tournament up: until it's finished, some match
   is live.
10. If I'm told that we could next meet a rival in some match, we really could, and there's no
    other. That allows for the forfeits to come.
11. Only a tournament's own referees and organizer enter its results. Only its organizer sees its
    draft, saves its bracket or makes an intervention.
12. Once a token has been replaced, it changes nothing, even by a request that was already under
    way.
13. Repeating a saved bracket under its key never changes the draw, for as long as keys are kept,
    even if it races another save.
14. Nothing is ever deleted, apart from a referee's appointment. The record of an intervention never
    changes, and a result's only by being undone.
15. Every tournament that an older build saved can still be read, and played to its end.

## Other rules

### Brackets
- A bye follows its loser link at once, and two byes send a bye both ways. A place that a bye
  reaches stays empty.
- Places are only compared within a match, even one that has a bye.
- A bracket reset can't be drawn, since a link can't depend on which team won.
- Only one loop is reported at a time. If two matches share a code, no links are checked yet, even
  for reversed places.
- Matches are shown in the order drawn, except that each comes after those that feed it.

### Names and reasons
- A name has 1 to 100 characters, isn't all spaces, and has no control characters, line breaks or
  direction marks. A code has 1 to 32 ASCII letters, digits, `-` or `_`.
- Teams' names are compared without regard to case, outer spaces or how Hangul is composed. Those
  that only look alike, such as "Ｔ１" and "T1", are different. Codes are compared exactly.
- Saving a bracket gets 400 if a team's name has one of eight invisible characters: U+00AD, U+115F,
  U+1160, U+200B, U+2060, U+3164, U+FEFF or U+FFA0. It may have another, such as U+200C or a
  no-break space, and an account's or a tournament's name may have even those eight. An older
  bracket that has one starts and plays, and its team has to be named with that character, but it
  can't be saved again until that's taken out.
- A reason has 1 to 2,000 of any character but NUL, and is saved as it was sent. It can't be all
  spaces, tabs or line breaks, though an older ruling's may be. A zero-width character isn't a
  space.

### Results and interventions
- A result is taken whenever its match is live between its two teams, unless it's stale. It gets 400
  if its `revision` is negative, null, not a whole number or too large for 64 bits.
- A result only gets `stale_result` if nothing else is wrong with it, and its `error` is the same
  whichever kind of intervention undid its match.
- Only its `revision` ties an intervention to a preview. So "its preview" is what that revision
  shows for the same match and remedy, or the same team and action.
- A ruling is also stale if it can't have had a preview: its `revision` is negative, hasn't been
  reached, or is an earlier one at which the match had no result.
- A ruling that isn't stale is made on the board as it is now, which its reply and its record
  describe. So its `changed`, `stands` and `moves` may differ from its preview's.
- A match whose two teams only swap sides keeps its participants, so it stands. But a replay voids a
  later rematch of the same two teams, unless the replay is a forfeit.
- A voided result never returns, even if the same two teams come to that match again.
- A ruling's own award can be overturned in turn. A ruling or a reinstatement can reopen a finished
  tournament.

### Queries
- Two teams that are in the same live match can next meet only there.
- A preview gets 400 for a query parameter that it doesn't take, with its name in `field`, ahead of
  one that's missing or bad. One with no name, as in `?=replay`, gets 400 with no `field`. Other
  routes ignore such parameters.

### Accounts
- A captain's account isn't tied to a team, and may ask about any two.
- No route lists all accounts, or closes one. But an organizer can learn the name of any account but
  a captain's, by appointing it and reading the tournament's referees.
- Tournaments' ids count up, so a gap in them can show that someone has a draft.
