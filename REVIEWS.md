# Reviews

## 2027-01-08, at a83dc2d
No bug found. The program knowingly departs from one rule of the last ticket, which is the first
question below.

### What I tried
It all went through the running server, on Postgres.
- 900 random brackets of 70 steps each, against a model written for this review. They had byes,
  rematches, forfeits, reinstatements, rulings on rulings, and results and rulings from earlier
  revisions. Boards, ripples, refusals and paged records agreed, but for 29 rulings of the kind in
  question 1. Some 10,000 answers about meetings agreed with playing out every future.
- Odd input: names and codes such as `NULL`, `bye` and `a,b`, Hangul typed as letters, NUL, half a
  surrogate pair, repeated fields, 64-bit revisions and places, bad cursors, and loops.
- Each role, a stranger and a wrong token, on a draft and on a started tournament.
- Races: a ruling against its twin, a withdrawal and results, a start against a save, twelve repeats
  of one key, and two staff replacing each other's tokens.
- Killing the server amid results. Nothing that it had answered was lost, and no retry counted twice.
- Deleting, truncating and rewriting the record in SQL, which the database refused.
- 1,024 teams and 4,096 matches with the longest names, as eight rounds and as one ladder, each
  played to its end. A result took 30 to 80 ms, and overturning the first match at most 0.6 s.

### For the owner to decide
I saw each of these. All but the last are gaps that README.md or NOTES.md names. The bracket is the
one in the ticket "Don't refuse a ruling over a result elsewhere", unless another is given.

1. **Should a result elsewhere still hold a ruling up, if it starts a game?** T1 beats HLE (1), the
   organizer previews awarding Q1 to HLE, and GEN beats DK (2). The preview had Q2 in `stands`, so
   by the ticket the ruling with `revision` 1 gets 201, and voids S1. It gets `stale_preview`. This
   is the open question in NOTES.md, and it will come up in ordinary play. I don't count it as a
   bug, since the ticket and rule 4 can't both hold, and following the ticket can lose a played
   result unseen. Say T1 beats HLE (1) and is withdrawn (2), and the rest is played out. Every
   result is elsewhere, yet an award of Q1 from revision 2 would void the final, which its preview
   didn't list. A middle way is to let a ruling stop a live game, but not undo a played one.
2. **Should a late ruling take a title that its preview didn't show?** Take two semifinals and a
   final. T1 beats HLE (1) and is withdrawn (2). The preview of an award to HLE moves only those two.
   GEN beats DK (3), and wins the final by forfeit. The award with `revision` 2 gets 201, reopens
   the finished tournament, and takes place 1 from GEN.
3. **Should a ruling be tied to the remedy that was previewed?** Match A sends both teams to B, and
   both are played. A's preview, with no `remedy`, has B in `stands`. A replay with that preview's
   revision gets 201, and voids B. An earlier ticket accepted this. But a misspelled parameter, as
   in `?remedi=replay`, also previews an award with no warning.
4. **Should a mistaken ruling be reversible?** T1 wins Q1, GEN wins Q2 and T1 wins S1. Award Q1 to
   HLE, and at once award it back. S1 is live between T1 and GEN, and its result has to be entered
   again.
5. **Should a stolen staff token's reach outlast it?** With one, I added a second staff account and
   took its token. After the first token was replaced, the second still issued an organizer's token,
   and that ruling is on record as the organizer's. An earlier ticket accepted that staff are
   trusted and accounts aren't listed, but together they leave no route to find the extra account.
6. **Should more names that nobody would type be refused?** A bracket starts with "T1" followed by
   U+200C, or with "Gen G" pasted with a no-break space. A result for the name as it looks gets 400,
   and the bracket can't be changed. Only the eight characters that the ticket listed are refused.
7. **May one busy tournament slow the others?** While 128 callers entered results on the largest
   bracket, a small tournament's board took 2.7 s. No request failed.

## 2027-01-08, a second review, at 0ddcae9
No bug found. I looked where the review above didn't, and its seven questions are still open.

### What I tried
It all went through running servers, on Postgres 15.
- Upgrades, through four older builds in turn and then this one, with play on each. All 100
  tournaments read as before and were played to their end, and old keys got their first replies.
  They also came through a dump and a restore.
- Eight callers reading and changing four tournaments through two copies, and again with one copy's
  database connections cut some 6,600 times. Retried under their keys, about 9,500 changes were each
  on record once. All 17,000 boards agreed with my own replay of the record at their revision, and
  so did each record's `voided` and `undone_by`.
- Freezing one copy amid changes, which held that tournament up for at most 6 s. Starting three
  copies at once with no tables, changing ADMIN_TOKEN, half-sent results and unread replies.
- One key from another account, tournament, body or token, and repeats of replies over 1 MiB.
- 4,000 random plans, over half of them broken, against a checker of my own. Their `problems`
  agreed, and just the sound ones started. A loop of 4,096 matches was reported in full.
- Malformed links, odd paths and queries, EUC-KR, and names such as `a&b=c`, `50%` and `Straße`.
- On the largest bracket: withdrawing all 1,024 teams, reinstatements with 8 MB replies, names that
  are slow to compare, and 100 reads at once. Twelve rulings at once, each voiding 4,095 results,
  took 0.9 s in all. For that I added the results in SQL, beside 500,000 others.

### For the owner to decide
I saw each of these, and no written rule forbids any. The bracket has T1 against HLE in S1, GEN
against DK in S2, and their winners in F.

8. **Should a repeated save undo a newer draw?** Save a bracket with an `idempotency-key`, and then
   a corrected one with T1 against GEN. Repeat the first request with its key, as a late retry
   would. It gets 200, and the correction is lost. A start then fixes the old draw for good, since
   it doesn't say which draw it means. README.md doesn't promise that saves honor a key, but nor
   does it say that they ignore it.
9. **Should a build from before withdrawals refuse to start on this database?** README.md says to
   stop such copies, but nothing enforces it. With HLE withdrawn, one took "HLE beats T1" in S1, a
   forfeit. This build then showed S1 as played, and T1 in place 3. Once a match that came of a
   forfeit had been played, the old build's board got 500.
10. **Should a slip in the places be caught before the start?** With F's winner sent to place 2 and
    its loser to place 1, `problems` is empty, and the final's loser is champion. With 11 typed for
    1, nobody is. NOTES.md allows any places, but a started tournament can't be mended or cancelled.
11. **Should a disqualified team be champion?** With F live, withdraw T1 and then GEN. GEN has place
    1, and F can't be overturned. The ticket on withdrawals asked for this.
12. **Should a withdrawal be tied to the team that was previewed?** Preview withdrawing HLE, which
    voids S1. Withdrawing DK with that `revision` goes through, and stops S2. It's like question 3.
13. **Should any organizer be able to list accounts?** NOTES.md says that they aren't listed. But by
    appointing ids 1, 2, 3 and so on to a draft, and reading its /referees, I got the id and name of
    every account but the captains'. That would find question 5's extra account, but not its role.
