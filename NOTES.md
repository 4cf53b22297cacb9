# Notes

## Rules that must always hold
1. A norm is certified only if every condition holds on one and the same set of games. That includes
   having as many different title holders as each quota's `min_count`.
2. An unplayed game never counts as a game, a point or an opponent, however it's written.
3. No game is left out unless the supplied rules allow it, even with `--through`.
4. Scores are exact half points, and no figure is rounded except as the rules say.
5. Nobody is refused a norm that some permitted set of their games earns. With `--through`, that's a
   set of their games up to that round.
6. The result that a player is told they need in the last round really brings the norm. So does
   any better result, and no lesser one does.
7. Every count, limit, shortfall and raised rating that's shown for a set is that set's own.
8. A tournament's list gives each eligible player just what `check` or `last-round` gives on their
   own rounds, up to any `--through`. No norm is missed and none is invented.
9. No answer comes from a report that has any of these faults:
   - Two players' lines disagree about a game.
   - Nobody has an opponent.
   - A line after the first player's is neither blank nor begins with a code.
   - A gap in a player's line holds anything but a space.
   - A result of `1`, `=` or `0` has an opponent but no color, or a color but no opponent.
10. No game after the round that `--through` names counts toward a norm, or is awaited. Through the
    report's last round, the answer is the same as without `--through`.
11. A norm that's listed as made stays a norm, however a pending game ends.
12. Several norms that are judged together are refused only if one of them alone would be.

## Other rules

### Judging a set of games
- A forfeit or a bye doesn't stop the rounds around it from counting, and needs no permission to be
  dropped.
- The two kinds of omission can be combined, if the rules allow both.
- Only one game's rating is raised to the floor, even if that opponent was met twice. The game is
  chosen after the omissions.
- An unrated opponent gets `unrated_rating` first, and can then be the one raised to the floor.
- An opponent with several titles counts once in each quota that any of them fills.
- A flag in `not_foreign`, such as `FID`, still counts as one federation for `max_single_share`.
- Exceptions for a kind of event, such as a national championship or a round robin, are made by
  supplying other rules. A game that the regulations discount is entered as a forfeit or a bye.

### What's shown
- The total by which a set falls short adds games, half points and rating points alike, so being one
  GM short is as close as being one rating point short. This only chooses what a shortfall shows,
  and never whether there's a norm.
- A row for different title holders counts in how close a set is only if the set has that row. It's
  part of the mix of opponents that a closest set must have.
- Where `check` would show two sets for a shortfall, `last-round` sums up the closer one.
- A game that a report writes as a bye against an opponent is shown as a bye, with that opponent.

### Reading the files
- A rating is 1 to 9999, and only in a report does 0 mean unrated. The titles are GM, IM, FM, CM,
  WGM, WIM, WFM and WCM.
- A report may begin with a byte order mark. CR LF is one line end, and any other CR or LF is one too.
- In a report, a space is U+0020 alone, so a no-break space isn't one. The control characters are
  U+0000 to U+001F and U+007F to U+009F.
- A report's numbers are digits alone, with or without leading zeros, so an opponent of `0` is none.
  Its titles, federations and results are in capitals. A name may be blank, but a federation may not.
- A fault in a round refuses a report, even if that round comes after the last round.
- `--through` counts a round in which nobody has an opponent like any other.
