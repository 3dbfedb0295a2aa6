# Notes

## Open questions
None.

## What must always hold
1. My team is always in exactly one spot: a waiting slot, a live match or a final placing.
2. A ruling never voids my match unless its teams change or become unknown.
3. No result ever counts for a team that is no longer in that match.
4. A ruling undoes exactly what a preview of the same match and remedy showed. A withdrawal or a
   reinstatement does exactly what its preview showed.
5. A bracket never starts with a loop, a slot that nothing fills, or a match whose links place its
   loser above its winner.
6. If I'm told that we could next meet a rival in some match, we really could, and there's no other.
   That allows for the forfeits to come. A forfeit isn't a meeting.
7. Only a tournament's own referees and organizer enter its results, and only its organizer rules,
   withdraws a team or reinstates one.
8. The bracket that we play is the one that was drawn: a winner takes the winner link, and a loser
   the loser link.
9. Only its organizer saves a bracket or sees a draft's draw. Once started, a bracket never changes,
   and a tournament is never a draft again.
10. Nothing is ever deleted, apart from a referee's appointment. The record of a ruling, a
    withdrawal or a reinstatement never changes, and a result's only by being undone.
11. Once a token has been replaced, it changes nothing, even by a request that was already under
    way.
12. A result never counts if a ruling has overturned or voided its match since the board that it
    names, however late or often it arrives, and even if it races that ruling. Here and in 13, a
    match that a withdrawal or a reinstatement voids counts as voided by a ruling.
13. If no ruling has overturned or voided my live match since the board that I read, my result for
    its two teams is never refused as stale.
14. Every tournament that an older build saved can still be read, and played to its end.
15. A withdrawn team is never in a live match, and never holds a tournament up: until it's finished,
    some match is live.
16. A withdrawal never undoes a played result, and stops no game but that team's own.
17. A ruling never goes through if another ruling, a withdrawal or a reinstatement has been made
    since the revision that it names, even if they race. So sending it twice never overturns a match
    twice.
18. A refused ruling changes nothing.
19. Repeating a saved bracket under its key never changes the draw, for as long as keys are kept,
    even if it races another save.
20. A ruling never takes a final place from a team unless its preview showed that.

## Other rules
- A bye loses every match, and follows its loser link at once. Two byes send a bye both ways. A
  place that a bye reaches stays empty, and a bye's match can't be overturned.
- Places may be shared or skipped. They're only compared within a match, even one that has a bye.
- A bracket reset can't be drawn, since a link can't depend on which team won.
- A bracket needs two teams to start. Codes have to differ, and so do teams' names.
- Teams' names are compared without regard to case, outer spaces or how Hangul is composed. Codes
  are compared exactly.
- A name has 1 to 100 characters, isn't all spaces, and has no control characters, line breaks or
  direction marks. A code has 1 to 32 ASCII letters, digits, `-` or `_`.
- A reason has 1 to 2,000 of any character but NUL, and is saved as it was sent. It can't be all
  spaces, tabs or line breaks, though an older ruling's may be. A zero-width character isn't a
  space.
- Only teams' names are checked for invisible characters, and not accounts' or tournaments'. An
  older draft that has one can't be saved again until it's taken out. Just the eight that README.md
  lists are refused, so a name may have U+200C or a no-break space.
- Only one loop is reported at a time, and if two matches share a code, no links are checked yet,
  even for reversed places.
- Matches are shown in the order drawn, except that each comes after those that feed it.
- A match is live once both of its teams are known, unless either is withdrawn. Then it's a forfeit,
  which the withdrawn team loses. If both are, the one whose latest withdrawal came later wins.
- A withdrawn team keeps its played results, waits while its opponent is unknown, beats a bye, and
  gets whatever place its links lead to, so it can be champion. A team that has a place may be
  withdrawn too.
- A withdrawn team's played match can be overturned. An award to it counts, and a replay is a
  forfeit at once.
- A reinstatement works the team's forfeits out afresh, and voids matches as a ruling does. It can
  reopen a finished tournament.
- A preview's unknown query parameter is reported before a missing or bad one. One with no name, as
  in `?=replay`, gets 400 with no `field`.
- A preview gets `already_withdrawn` or `not_withdrawn`, just as the change itself would.
- Only the board has `is_withdrawn`. The `team` and `rival` of a reply about meetings don't.
- Only its `revision` ties a ruling, a withdrawal or a reinstatement to a preview. So "its preview" is
  what that revision shows for the same match and remedy, or the same team and action.
- A replay voids a later rematch of the same two teams, unless the replay is a forfeit.
- A match whose two teams only swap sides keeps its participants, so it stands.
- A voided result never returns, even if the same two teams come to that match again.
- A result is taken whenever its match is live between its two teams, unless it's stale. A
  `revision` that's negative, null, not a whole number or too large for 64 bits gets 400.
- A stale result's `error` is the same whether a ruling, a withdrawal or a reinstatement undid its
  match.
- A referee's slip is corrected by a ruling. A ruling's own award can be overturned in turn, and a
  ruling can reopen a finished tournament.
- A ruling may name an earlier revision if only results elsewhere have been entered since. It gets
  `stale_preview` if it would void a live or played match that its preview didn't, or break rule 20.
  Otherwise its `changed`, `stands` and `moves` may differ from the preview's.
- A team that a ruling sends to the same place by another link hasn't left that place.
- Any result, ruling, withdrawal or reinstatement makes an earlier preview of a withdrawal or a
  reinstatement stale.
- Two teams that are in the same live match can next meet only there.
- Staff are trusted to issue any account's token but the admin's.
- No route lists all accounts, or closes one.
- A captain can't be appointed as a referee. A captain's account isn't tied to a team, and may ask
  about any two.
- Tournaments' ids count up, so a gap in them can show that someone has a draft.
- A busy tournament may slow the others.
