# Notes

## Open questions
SPEC.md is silent on these. Each has the answer that the program gives today.

- **Does an overturned match go to the other team, or is it played again?** The ruling says which.
- **When does a match become live?** As soon as both of its teams are known. Nobody has to open it.
- **Is a grand final with a "bracket reset" needed?** It can't be drawn, since a link can't depend
  on which team won.

## What must always hold
1. My team is always in exactly one spot: a waiting slot, a live match or a final placing.
2. A ruling never voids my match unless its teams change or become unknown.
3. No result ever counts for a team that is no longer in that match.
4. A ruling undoes exactly what its preview showed.
5. A bracket with a loop, or with a slot that nothing fills, never starts.
6. If I'm told that we could next meet a rival in some match, we really could, and there's no other.
7. Only a tournament's own referees and organizer enter its results, and only its organizer rules.
