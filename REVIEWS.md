# Reviews

## 2027-01-07, at cad31b8

One minor bug was found in the library, and none in the command. Below, R is examples/report.trf, P
is R with round 9's results blank, and E is the example rules with `min_games` 8.

### Bug: a round is refused because of another rule book's norm of the same name

- **Input.** A caller judges R by two rule books at once, such as a national and an international
  one. `loose` is `all_rules()` of E. `strict` is `all_rules()` of the example rules with
  `later_rounds` false. The call is `norms.find_norms_through(loose + strict, R, 8)`.
- **Right answer.** Dahl's IM norm, and Sæther's WGM and WIM norms. Alone, `loose` lists three norms
  and `strict` lists none, and neither is refused. So no listed norm leaves out a later game against
  its rules, which README.md and norms.stet give as the only ground for refusing one of R's rounds.
- **What it did.** It failed with "the rules don't allow player 7's game in round 9 to be left out".
  The command can't show this, since one rules file can't repeat a name.

### For the owner to decide

Each of these follows README.md or NOTES.md, but could hurt a user.

1. **`--through` calls a norm made that a pending game can still take away.** With E and no
   omissions allowed, P with `--through 8` lists Sæther's WGM norm as made, with no warning. She
   needs a draw in round 9. If she loses, there's no norm, and the same command is refused. Should
   it warn, or refuse? This goes with the open question in NOTES.md.
2. **A difference that can't be seen turns two GMs into three.** Take nine draws against 2600s:
   Müller (GER GM) twice, Rao (IND GM) and six IMs. That's rightly no GM norm. If one Müller has a
   trailing space, or a combining diaeresis, it's certified, and the two rows look alike. Likewise,
   if the rematch is proposed without `--name`, "no result is enough" becomes "a draw is enough".
   Should names be trimmed and normalized, and `--name` be required if the event gives names?
3. **A loss that's read as a bye can bring a norm.** With E, write Sæther's loss in round 5 of R as
   `L` and `W`, or keep the `0` and `1` and put 0000 for both opponents. She gains an IM norm on 8
   games, and the list gives no hint. Should a played result with no opponent be refused?
4. **A value that's one column off loses norms silently.** In R, move player 1's rating one column
   right. It's read as 259, and three of the four norms go. If both results of a last-round game are
   one column right, it's pending. Should the columns between the fields have to be blank?
5. **`--through` can't be used if more than one round is paired ahead,** as a round robin's may be.
   R with rounds 10 and 11 paired but unplayed is refused with `--through 9`. The ticket says that
   "a game that's pending in a later round isn't awaited". Did it mean any later round?
6. **Smaller ones.** One Latin-1 byte in an ignored line of R makes all of it Latin-1, and Sæther's
   federation is blamed. A blank in her column 10 drops her two norms without a word. `last-round`
   exits with 1 if only an unplayed game keeps the norm. One norm on 100 rounds took 77 seconds.

### What was tried

- 3,000 random reports and rules, against a separate model that tries every permitted set. They had
  rematches, namesakes, ties, forfeits, byes, pending games and `--through`. Every list and exit code
  agreed, and so did the exit code for `--player`.
- R and P cut at every byte. Each was refused or gave the whole answer, except that a cut in the first
  player's line, before their rounds, gives "Players: 1" and no norm.
- 6,000 damaged reports, rules and events, with no panic. Also files given twice over, repeated JSON
  keys, deep nesting, the largest counts, other encodings and line ends, control characters in names,
  every Latin-1 character in column 10, odd option values, and output that can't be written.
- 9,999 players and 13 rounds, which took 2 seconds, and a line of 20 MB.
- The library from another project, with each round, no rules, repeated rules and a missing player.

The example rules weren't checked against FIDE's handbook.

## 2027-01-07, a second review, at 86d42b4

No new bug was found. The code hasn't changed, so the bug and the questions above are still open.
Below, R is examples/report.trf, and N is the example rules with `min_games` 8 and no omissions.

### For the owner to decide

Each of these follows README.md or NOTES.md, but could hurt a user.

1. **A report whose lines were wrapped, as mail may do, loses rounds without a warning.** R through
   `fold` (80 columns) gives "Players: 10. Norms made: 0" and exits with 1, though R has four norms.
   So do widths of 100, 120, 132, 160 and 170. It can also invent a norm. Make Sæther lose round 9,
   and with N she has no WGM norm. Wrap that report at 170 characters, and the norm is listed.
   Should a report with no rounds be refused, or one whose points (columns 81-84) don't fit its
   results? Should the list say how many rounds it read?
2. **A mistyped federation can bring a norm.** Take a player from NOR with nine draws against GMs
   rated 2600, six from NOR and three from GER. That rightly fails two conditions. With the player's
   own federation typed as `NRO`, the GM norm is certified. Likewise, four from NOR and five from GER
   are no norm, but are one if a German is typed as `DEU`. Should the rules list the valid codes?
3. **A game with no color counts as played.** In round 4 of R, put `-` in column 127 for players 4
   and 10, so that they read `10 - 1` and `4 - 0`. Solberg's GM norm is still listed, and it needs
   that game. If a report means an unplayed game by this, it breaks rule 11 of NOTES.md. Should it be
   refused? No pairing program was at hand, to see whether one writes it.
4. **One player's later game keeps `--through` from listing anyone,** even if that player has the norm
   anyway. With N, R with `--through 8` is refused over Dahl's round 9, though he and Sæther keep all
   three of those norms on nine games. This goes with the open question in NOTES.md.
5. **Smaller ones.** Opponents under the flag `FID` count as one federation for `max_single_share`,
   though it's in `not_foreign`, so seven of them in nine games cost a norm. `last-round --name` with
   no `--rating` takes someone whom the event rates 2600 as unrated, which turned "a draw is enough"
   into "no result is enough". In a Windows-1252 report, a name's `Š` is printed as U+FFFD.

### What was tried

- `--player` against `check` or `last-round` on the same rounds written as JSON, for 3,600 players in
  1,200 random reports of up to 26 rounds, some with `--through`. The output agreed byte for byte.
- Each of the 25,806 sets that `check` printed for those players was worked out again by separate
  code: every row, the raised rating and the rounds left out. All agreed, and so did each row of
  `last-round` with `check` on the finished event, as to whether there's a norm and its performance.
- Each kind of field in the rules and the event, left out or given 40 other values, such as null,
  fractions, quoted numbers and numbers past 64 bits. Nothing was accepted that shouldn't be.
- Files from pipes and through a link, a folder, a file name and a `--name` that aren't UTF-8, the
  program's own output as a report, and options that lack their value or are abbreviated.
- Reports with team, date and `XXR` lines, tabs, a form feed, a final Ctrl-Z, decomposed accents, and
  names padded by bytes. Each gave the whole answer or was refused.
- Events of realistic shapes, with the last round pending. 1,000 players from about 180 federations
  took 0.1 seconds, 400 players and 22 rounds took 1 second, and 26 players and 50 rounds took 6.
- The library from another project: rules built in code at the ends of their ranges, rules, events
  and scorecards' events written as JSON and read back, eight tasks at once, and the least and
  greatest round numbers. The compiler doesn't let a caller alter a certified set or a tournament's
  last round.
