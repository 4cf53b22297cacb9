# Notes

## Open questions
SPEC.md is a brief, so these were decided here. The owner should confirm them.

1. **Which omissions can the rules permit?** Two kinds, each switched on or off by the rules: any
   games that the player won, and all the games after some round. They can be combined.
2. **Which rating adjustment is allowed?** The lowest rating in the set is raised to the norm's
   floor, if it's below it. Only one rating is raised, and it's chosen after the omissions.
3. **What about an opponent who is met twice?** Every count is of games, so that opponent counts
   twice, and the floor raises the rating in only one of the two games. No minimum number of
   different opponents is checked.
4. **Does a forfeit ever stand in for a game?** No. Some federations let eight games and a forfeit
   win count as nine, but SPEC.md says that an unplayed game never counts toward the minimum.

## Rules that must always hold
1. A norm is certified only if every condition holds on one and the same set of games.
2. A forfeit or a bye never counts: not as a game, a point or an opponent.
3. No game is left out unless the supplied rules allow it.
4. Scores are exact half points, and no figure is rounded except as the rules say.
5. Nobody is refused a norm that some permitted set of their games earns.
6. The result that a player is told they need in the last round really brings the norm, and no
   lesser result does.
