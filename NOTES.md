# Notes

## Open questions
1. **Should a line that begins like a round be refused?** A piece such as `1201 w 1` or `0008 w =`
   begins with three digits, so the ticket's rule ignores it. If a report is wrapped so that every
   piece is like that, it reads as a shorter event. That takes start numbers that are padded with
   zeros, or are all 100 or more.
2. **Should a title have to end in column 13?** There's no gap between the sex and the title. So a
   `WGM` that's one column to the left is read as a woman who is a GM, which can bring her
   opponents a norm. It's accepted, since the ticket names only the gaps.

## Rules that must always hold
1. A norm is certified only if every condition holds on one and the same set of games.
2. A forfeit or a bye never counts: not as a game, a point or an opponent.
3. No game is left out unless the supplied rules allow it, even with `--through`.
4. Scores are exact half points, and no figure is rounded except as the rules say.
5. Nobody is refused a norm that some permitted set of their games earns, also when opponents
   repeat. With `--through`, that's a set of their games up to that round.
6. The result that a player is told they need in the last round really brings the norm. So does
   any better result, and no lesser one does.
7. Every count, limit, shortfall and raised rating that's shown for a set is that set's own.
8. No norm is certified on a set that has fewer different title holders than a quota's `min_count`.
9. A tournament's list gives each eligible player just what `check` or `last-round` gives on their
   own rounds, up to any `--through`. No norm is missed and none is invented.
10. No answer comes from a report in which two players' lines disagree about a game.
11. However a report writes an unplayed game, it never counts.
12. No game after the round that `--through` names counts toward a norm, or is awaited.
13. Through the report's last round, the answer is the same as without `--through`.
14. No answer comes from a report in which nobody has an opponent, or in which a line after the
    first player's is neither blank nor begins with a code.
15. No answer comes from a report that has anything but a space in a gap of a player's line.
16. No answer comes from a report that has `1`, `=` or `0` with an opponent but no color, or with a
    color but no opponent.
17. A norm that's listed as made stays a norm, however a pending game ends.
18. Several norms that are judged together are refused only if one of them alone would be.

## Other rules
- The rules can permit two kinds of omission, alone or combined: any games that the player won, and
  all the games after some round.
- The lowest rating in a set is raised to the norm's floor, if it's below it. Only one game's rating
  is raised, and it's chosen after the omissions.
- A forfeit never stands in for a game, so eight games and a forfeit win aren't nine.
- If two norms have the same number of games, the one with the higher performance is certified.
- A shortfall always shows all the games that were played. It also shows the closest permitted set
  that has enough games and the right mix of opponents, if that's closer. `last-round` sums up the
  closer of the two.
- The closest set is the one that fails the fewest conditions, and then by the smallest total. That
  total adds games, half points and rating points alike, so being one GM short is as close as being
  one rating point short. This only chooses what a shortfall shows, and never whether there's a
  norm.
- A norm that only an unplayed last round keeps isn't within reach: `last-round` says that no result
  is enough and exits with 1, and its "not played" row shows the norm.
- An event of any length is accepted, though 100 rounds can take minutes.
- A forfeit or a bye doesn't stop the rounds around it from counting, and needs no permission to be
  dropped.
- An unrated opponent gets `unrated_rating` first, and can then be the one raised to the floor.
- If several opponents share the lowest rating, the earliest round's is raised.
- A row for different title holders counts in how close a set is only if the set has that row. It's
  part of the mix of opponents that a closest set must have.
- An opponent with several titles counts once in each quota that any of them fills.
- Only a tournament's list heeds who is eligible for a norm. Everywhere else, including `--player`,
  the officer chooses the norm.
- Exceptions for a kind of event, such as a national championship or a round robin, are made by
  supplying other rules. A game that the regulations discount is entered as a forfeit or a bye.
- A rating is 1 to 9999, and 0 isn't taken to mean unrated. The titles are GM, IM, FM, CM, WGM,
  WIM, WFM and WCM.
- A report may begin with a byte order mark. CR LF is one line end, and any other CR or LF is one too.
- In a report, a space is U+0020 alone, so a no-break space isn't one. The control characters are
  U+0000 to U+001F and U+007F to U+009F.
- A report's numbers are digits alone, with or without leading zeros, so an opponent of `0` is none.
  Its titles, federations and results are in capitals, and a name may be blank.
- In a report's column 10, `w` or `f` is a woman, and `m` or a blank isn't, and the capitals mean
  the same. Anything else is a bad value, and so is a blank federation.
- A fault in a round refuses a report even if that round is dropped, or is after `--through`.
- `--through` counts rounds as the report numbers them, even one in which nobody has an opponent.
- A game that a report writes as a bye against an opponent is shown as a bye, with that opponent.
