# Reviews

## 2027-01-08, at a83dc2d
No bug found. The program knowingly departs from one rule of the last ticket, which is the first
question below.

### What I tried
It all went through the running server, on Postgres.
- 900 random brackets of 70 steps each, against a model written for this review. They had byes,
  rematches, forfeits, reinstatements, rulings on rulings, and results and rulings from earlier
  revisions. Boards, ripples, refusals and paged records agreed, but for 29 rulings of the kind in
  question 1. Some 10,000 answers about meetings agreed with playing out every future.
- Odd input: names and codes such as `NULL`, `bye` and `a,b`, Hangul typed as letters, NUL, half a
  surrogate pair, repeated fields, 64-bit revisions and places, bad cursors, and loops.
- Each role, a stranger and a wrong token, on a draft and on a started tournament.
- Races: a ruling against its twin, a withdrawal and results, a start against a save, twelve repeats
  of one key, and two staff replacing each other's tokens.
- Killing the server amid results. Nothing that it had answered was lost, and no retry counted twice.
- Deleting, truncating and rewriting the record in SQL, which the database refused.
- 1,024 teams and 4,096 matches with the longest names, as eight rounds and as one ladder, each
  played to its end. A result took 30 to 80 ms, and overturning the first match at most 0.6 s.

### For the owner to decide
I saw each of these. All but the last are gaps that README.md or NOTES.md names. The bracket is the
one in the ticket "Don't refuse a ruling over a result elsewhere", unless another is given.

1. **Should a result elsewhere still hold a ruling up, if it starts a game?** T1 beats HLE (1), the
   organizer previews awarding Q1 to HLE, and GEN beats DK (2). The preview had Q2 in `stands`, so
   by the ticket the ruling with `revision` 1 gets 201, and voids S1. It gets `stale_preview`. This
   is the open question in NOTES.md, and it will come up in ordinary play. I don't count it as a
   bug, since the ticket and rule 4 can't both hold, and following the ticket can lose a played
   result unseen. Say T1 beats HLE (1) and is withdrawn (2), and the rest is played out. Every
   result is elsewhere, yet an award of Q1 from revision 2 would void the final, which its preview
   didn't list. A middle way is to let a ruling stop a live game, but not undo a played one.
2. **Should a late ruling take a title that its preview didn't show?** Take two semifinals and a
   final. T1 beats HLE (1) and is withdrawn (2). The preview of an award to HLE moves only those two.
   GEN beats DK (3), and wins the final by forfeit. The award with `revision` 2 gets 201, reopens
   the finished tournament, and takes place 1 from GEN.
3. **Should a ruling be tied to the remedy that was previewed?** Match A sends both teams to B, and
   both are played. A's preview, with no `remedy`, has B in `stands`. A replay with that preview's
   revision gets 201, and voids B. An earlier ticket accepted this. But a misspelled parameter, as
   in `?remedi=replay`, also previews an award with no warning.
4. **Should a mistaken ruling be reversible?** T1 wins Q1, GEN wins Q2 and T1 wins S1. Award Q1 to
   HLE, and at once award it back. S1 is live between T1 and GEN, and its result has to be entered
   again.
5. **Should a stolen staff token's reach outlast it?** With one, I added a second staff account and
   took its token. After the first token was replaced, the second still issued an organizer's token,
   and that ruling is on record as the organizer's. An earlier ticket accepted that staff are
   trusted and accounts aren't listed, but together they leave no route to find the extra account.
6. **Should more names that nobody would type be refused?** A bracket starts with "T1" followed by
   U+200C, or with "Gen G" pasted with a no-break space. A result for the name as it looks gets 400,
   and the bracket can't be changed. Only the eight characters that the ticket listed are refused.
7. **May one busy tournament slow the others?** While 128 callers entered results on the largest
   bracket, a small tournament's board took 2.7 s. No request failed.
