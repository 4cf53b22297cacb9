# Notes

## Open questions
SPEC.md is a brief, so these were decided here. The owner should confirm them.

1. **Which omissions can the rules permit?** Two kinds, each switched on or off by the rules: any
   games that the player won, and all the games after some round. They can be combined.
2. **Which rating adjustment is allowed?** The lowest rating in the set is raised to the norm's
   floor, if it's below it. Only one rating is raised, and it's chosen after the omissions.
3. **What about an opponent who is met twice?** Every count is of games, so that opponent counts
   twice, and the floor raises the rating in only one of the two games. No minimum number of
   different opponents is checked, so under the example rules, nine draws against the same two
   foreign GMs rated 2600 are a GM norm. The rules could be given such a minimum.
4. **Does a forfeit ever stand in for a game?** No. Some federations let eight games and a forfeit
   win count as nine, but SPEC.md says that an unplayed game never counts toward the minimum.
5. **Which set is the closest to a norm?** The one that fails the fewest conditions, and then by the
   smallest total. That total adds games, half points and rating points alike, so being one GM
   short is as close as being one rating point short. The conditions could be ranked instead. This
   only chooses what a shortfall shows, and never whether there's a norm.
6. **What if an option is given twice?** The last `--norm`, `--rating` or `--federation` is used,
   and the report shows which. So `--norm GM --norm IM` judges only IM, and exits with 0 if that's
   made. It could be refused instead, or both could be judged.
7. **Is a norm within reach if only an unplayed last round keeps it?** No: `last-round` says that no
   result is enough and exits with 1, and its "not played" row shows the norm. That can only happen
   if the rules permit no omissions. It could exit with 0 instead.
8. **How long can an event be?** Any length is accepted, though 100 rounds can take minutes. Longer
   events than the owner needs could be refused.

## Rules that must always hold
1. A norm is certified only if every condition holds on one and the same set of games.
2. A forfeit or a bye never counts: not as a game, a point or an opponent.
3. No game is left out unless the supplied rules allow it.
4. Scores are exact half points, and no figure is rounded except as the rules say.
5. Nobody is refused a norm that some permitted set of their games earns.
6. The result that a player is told they need in the last round really brings the norm. So does
   any better result, and no lesser one does.
7. Every count, limit, shortfall and raised rating that's shown for a set is that set's own.

## Other rules
- If two norms have the same number of games, the one with the higher performance is certified.
- A shortfall always shows all the games that were played. It also shows the closest permitted set
  that has enough games and the right mix of opponents, if that's closer (question 5). `last-round`
  sums up the closer of the two.
- A forfeit or a bye doesn't stop the rounds around it from counting, and needs no permission to be
  dropped.
- An unrated opponent gets `unrated_rating` first, and can then be the one raised to the floor.
- If several opponents share the lowest rating, the earliest round's is raised.
- An opponent with several titles counts once in each quota that any of them fills.
- Nobody's eligibility for a title is checked, such as for a women's title. The officer chooses the
  norm.
- Exceptions for a kind of event, such as a national championship or a round robin, are made by
  supplying other rules. A game that the regulations discount is entered as a forfeit or a bye.
- A rating is 1 to 9999, and 0 isn't taken to mean unrated. The titles are GM, IM, FM, CM, WGM,
  WIM, WFM and WCM.
