# Notes

## Open questions
1. **Is a letter other than `w` or `m` in a report's column 10 a bad value?** The ticket gives only
   `w`, so anything else is accepted and isn't a woman. A program that writes `W` or `f` would get no
   women's norms listed, with no warning.
2. **Should one player with no federation refuse the whole report?** It does, as a bad value, since
   any guess could make or spoil an opponent's norm.

## Rules that must always hold
1. A norm is certified only if every condition holds on one and the same set of games.
2. A forfeit or a bye never counts: not as a game, a point or an opponent.
3. No game is left out unless the supplied rules allow it.
4. Scores are exact half points, and no figure is rounded except as the rules say.
5. Nobody is refused a norm that some permitted set of their games earns, also when opponents
   repeat.
6. The result that a player is told they need in the last round really brings the norm. So does
   any better result, and no lesser one does.
7. Every count, limit, shortfall and raised rating that's shown for a set is that set's own.
8. No norm is certified on a set that has fewer different title holders than a quota's `min_count`.
9. A tournament's list gives each eligible player just what `check` or `last-round` gives on their
   own rounds. No norm is missed and none is invented.
10. No answer comes from a report in which two players' lines disagree about a game.
11. However a report writes an unplayed game, it never counts.

## Other rules
- The rules can permit two kinds of omission, alone or combined: any games that the player won, and
  all the games after some round.
- The lowest rating in a set is raised to the norm's floor, if it's below it. Only one game's rating
  is raised, and it's chosen after the omissions.
- A forfeit never stands in for a game, so eight games and a forfeit win aren't nine.
- If two norms have the same number of games, the one with the higher performance is certified.
- A shortfall always shows all the games that were played. It also shows the closest permitted set
  that has enough games and the right mix of opponents, if that's closer. `last-round` sums up the
  closer of the two.
- The closest set is the one that fails the fewest conditions, and then by the smallest total. That
  total adds games, half points and rating points alike, so being one GM short is as close as being
  one rating point short. This only chooses what a shortfall shows, and never whether there's a
  norm.
- A norm that only an unplayed last round keeps isn't within reach: `last-round` says that no result
  is enough and exits with 1, and its "not played" row shows the norm.
- An event of any length is accepted, though 100 rounds can take minutes.
- A forfeit or a bye doesn't stop the rounds around it from counting, and needs no permission to be
  dropped.
- An unrated opponent gets `unrated_rating` first, and can then be the one raised to the floor.
- If several opponents share the lowest rating, the earliest round's is raised.
- A row for different title holders counts in how close a set is only if the set has that row. It's
  part of the mix of opponents that a closest set must have.
- An opponent with several titles counts once in each quota that any of them fills.
- Only a tournament's list heeds who is eligible for a norm. Everywhere else, including `--player`,
  the officer chooses the norm.
- Exceptions for a kind of event, such as a national championship or a round robin, are made by
  supplying other rules. A game that the regulations discount is entered as a forfeit or a bye.
- A rating is 1 to 9999, and 0 isn't taken to mean unrated. The titles are GM, IM, FM, CM, WGM,
  WIM, WFM and WCM.
- A report may begin with a byte order mark. CR LF is one line end, and any other CR or LF is one too.
- A report's numbers are digits alone, with or without leading zeros, so an opponent of `0` is none.
  Its titles, federations and results are in capitals, and a name may be blank.
- A bad value refuses a report even in a round that's dropped.
- A game that a report writes as a bye against an opponent is shown as a bye, with that opponent.
