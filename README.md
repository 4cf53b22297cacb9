# Chess title norm checker

A norm is a result in one tournament that's strong enough to count toward a chess title, such as
grandmaster (GM). The player needs enough games against strong opponents, with the right mix of
titles and federations, and a high enough performance. That's the opponents' average rating, plus or
minus an amount that depends on the score.

This program is for the federation officer who has to decide whether a result is a norm. You give it
the rules and the games, and it tries every way of leaving games out that the rules permit. It then
certifies a set of games that meets every condition, or explains what's missing. It's a command, and
also a [library](#the-library).

The judging is proved: no false norm is certified, and none that's earned is missed. Reading the
files and printing the answers are only tested. [The last section](#whats-proved-and-whats-only-tested)
has the details.

## Checking a player's result

Run `stet build` in this folder, which writes the command to tmp/main. Then give `check` the rules
and one player's rounds, which are called an event:

```console
$ tmp/main check examples/rules.json examples/event.json --norm GM
Ada Solberg (NOR)
   1  win          1890  NOR          Lind
   2  win          1950  NOR          Haugen
   3  draw         2562  BUL  GM      Petrov
   4  forfeit win  2590  FRA  GM      Moreau
   5  win          2410  SWE  IM WGM  Berg
   6  win          2335  NOR  FM      Dahl
   7  draw         2548  HUN  GM      Kovacs
   8  win          2455  DEN  IM      Nielsen
   9  loss         2620  IND  GM      Rao
  10  draw         2440  FIN  IM      Virtanen
  11  win          2505  GER  GM      Weber

GM norm: made
  Certified: rounds 2, 3, 5, 6, 7, 8, 9, 10, 11
    left out: round 1
    rating raised: round 2, from 1950 to 2200
    games                    9  at least 9
    score                  6.5  at least 3.5
    title holders            8  at least 5
    senior title holders     4  at least 3
    foreign federations      7  at least 2
    from own federation      2  at most 5
    from one federation      2  at most 6
    average rating        2453  at least 2380
    performance           2619  at least 2600
```

Solberg has a GM norm on nine games. Round 4 doesn't count, since it wasn't played. These rules let
her leave out the win in round 1, and raise the lowest rating that's left to 2200. Each row then
gives a condition beside its limit. For this norm, the senior title holders are the GMs.

If there's no norm, each row that fails says by how much, as in `43 short`. To see that, put
examples/ten-rounds.json in place of the event.

## Finding what the last round must bring

Give `last-round` the rounds so far and the proposed opponent. It lists those rounds, and ends with
its answer:

```console
$ tmp/main last-round examples/rules.json examples/ten-rounds.json --norm GM --federation GER --rating 2505 --title GM | tail -n 5
GM norm: a win is needed
  win         norm on 9 games, performance 2619
  draw        no norm: on 9 games, performance 22 short
  loss        no norm: on 9 games, performance 43 short
  not played  no norm: on 9 games, performance 43 short
```

If the last opponent was met before, give their `--name` as the event spells it. Without it, they're
taken to be a new person. **`--name` doesn't bring that opponent's rating or titles with it,** so
give `--rating` and `--title` too.

## Listing every norm in a tournament

Give `tournament` the report that a pairing program writes, in FIDE's Tournament Report File format
(TRF). It lists each eligible player's norms, by start number and then in the rules' order:

```console
$ tmp/main tournament examples/rules.json examples/report.trf
4 Solberg, Per (NOR): GM norm on 9 games, performance 2619
7 Dahl, Ola (NOR): IM norm on 9 games, performance 2518
8 Sæther, Åse (NOR): WGM norm on 9 games, performance 2440
8 Sæther, Åse (NOR): WIM norm on 9 games, performance 2423
Players: 10. Norms made: 4. Awaiting the last round: 0.
```

A player whose last game is pending is listed for each norm that some result brings. If round 9 had
no results yet, the first line would be:

    4 Solberg, Per (NOR): GM norm, a win is needed against 5 Nielsen, Bo; the game must be played

"The game must be played" means that there's no norm without it.

## Options and exit codes

`--norm NAME` judges just that norm. Without it, every norm in the rules is judged.

`tournament --player NUMBER` prints what `check` does for that player's rounds, or what `last-round`
does if their game is pending. Like those two, it doesn't ask whether the player is eligible.

`tournament --through ROUND` judges each player on their rounds from 1 to ROUND, as the report
numbers them. A game that's pending later isn't awaited. The whole report must still be good, and
ROUND must be one of its rounds.

If the rules don't allow leaving out `later_rounds`, ROUND is also refused when a norm in the list
would leave out a later game. So one player's later game can refuse the whole list. With `--player`,
it's refused if that player has a later game, even if they have no norm. A later win doesn't stand
in the way if `wins` may be left out, but a pending game does, just as a loss would.

Only `--title` may be repeated. Any other option that's given twice is refused, even with the same
value.

| Exit code | Meaning |
|-|-|
| 0 | `check` certifies a norm, some result in `last-round` brings one, or `tournament` lists one. |
| 1 | There's no such norm. |
| 2 | The input can't be used. |
| 3 | The output couldn't be written. |

The "not played" row of `last-round` isn't a result. If only that row has a norm, the command says
that no result is enough, and exits with 1.

## The files

The event and the rules are JSON. An unknown name or a value out of range is refused.
**Federation codes aren't checked against a list,** in any file or option. Any three capitals pass,
so a slip such as `NRO` for `NOR` makes another federation, and can bring a norm.

### The event

The event ([example](examples/event.json)) lists every round, in order from 1. A `result` is
`win`, `draw`, `loss`, `forfeit_win`, `forfeit_loss` or `bye`. An opponent has a three-letter
`federation`, and may have a `name`, `titles` and a `rating`. Leave the rating out if they're unrated.

Two games are against the same person if both give exactly the same name, which isn't empty, and the
same federation. Their ratings and titles may differ. An opponent with no name is always a different
person. So **spell a repeated opponent alike each time, and tell namesakes from one federation
apart.**

### The rules

The rules ([example](examples/rules.json)) hold all the numbers, and none is built in. The
example is modeled on FIDE's title regulations but hasn't been checked against the handbook, so
check it before you rely on it. A share is an exact fraction, such as `"3/5"`.

| In `general` | Meaning |
|-|-|
| `min_games`, `min_score` | The fewest games, and the lowest score as a share of them |
| `unrated_rating` | What an unrated opponent is taken to be rated |
| `title_holders` | At least `min_share` of the games are against holders of one of `titles`, and those are at least `min_count` different people |
| `federations` | At least `min_foreign` federations besides the player's and those in `not_foreign`; at most `max_own_share` of the opponents from the player's, and `max_single_share` from any one |
| `omissions` | Whether any `wins` may be left out, and whether all the `later_rounds` after some round may be |
| `rating_differences` | What's added to the average to give the performance, for each score from 0% to 100% |

| In each of `norms` | Meaning |
|-|-|
| `name` | What `--norm` and the output call it |
| `min_performance`, `min_average` | The lowest performance, and the lowest average rating of the opponents |
| `rating_floor` | The lowest rating in a set is raised to this. Leave it out for no adjustment |
| `senior_title_holders` | A second quota like `title_holders`, such as three GMs |
| `women_only`, `not_for` | Whether it's only for women, and the titles whose holders don't need it. Leave them out if it's for everyone. Only a tournament's list heeds them |

A person counts once toward `min_count` if any game against them in the set lists one of the quota's
titles. Every other count is of games. Where a set has more games that fill a quota than people who
do, that quota's row is followed by `different title holders` or `different senior title holders`,
and the library returns that check too.

The average and the percentage are rounded to the nearest whole number, and a half goes up.

### The report

The report ([example](examples/report.trf)) is TRF, in UTF-8 or else Latin-1, with lines that
end in LF, CR or both. Each line that begins with `001` is a player. The others are ignored,
but after the first player, each must hold only spaces and control characters, or begin with a code:
three characters that are each a digit, a capital from A to Z or `#`. That's how a report that was
wrapped, as by mail, is noticed. Columns count characters from 1, and only these are read:

| Columns | Meaning |
|-|-|
| 5-8 | The start number, from 1. It alone tells people apart, and is shown in front of each name |
| 10 | `w` or `f` for a woman, and otherwise `m` or blank. The capitals mean the same |
| 11-13 | One title, or blank |
| 15-47 | The name |
| 49-52 | The rating. Blank or 0 is unrated |
| 54-56 | The federation |
| 92-95 | Round 1's opponent. Blank or 0000 is none, and makes the round a bye |
| 97 | Its color: `w` or `b`, or their capitals. Anything else is no color |
| 99 | Its result. Each later round is ten columns on |

To catch a value that's one column off, a player's line may have nothing but a space in columns
4, 9, 14, 48, 53 and 57, and in each round's gaps: 90, 91, 96 and 98 for round 1. Anything else
there refuses the report, and the column is named. Columns past a line's end are blank. There's no
gap before the title, so a `WGM` that's one column to the left is still read as a woman who is a GM.

The results `1`, `=` and `0` were played, `+` and `-` are forfeits, and `W`, `D`, `L`, `H`, `F`, `U`
and `Z` count as byes. The last round is the latest in which anyone has an opponent. A blank result
against an opponent is pending, which only the last round may be. With `1`, `=` or `0`, a round must
have both an opponent and a color, or neither. With any other result, or none, the color doesn't
matter.

Two opponents must name each other. Their results must both be played, for one point at most
together, or both unplayed, or both pending. A report is refused if it breaks these rules, repeats a
start number, pairs a player with themself or someone missing, has a bad value or has nobody with an
opponent. The message names a line that's at fault, if one is.

**If the last rounds are cleanly cut from every line, the report reads as a shorter event.** So can
a wrapped one, if every broken-off piece happens to begin like a code, as `1201 w 1` does.

## The library

The library reads and prints nothing. [norms.stet](norms.stet) lists its types and its four
functions. In your own project, run `stet add THIS_FOLDER chess/norms`, and then:

```stet
import chess/norms { Event, Opponent, Outcome, RuleBook, Tournament }

pub fn advise(rules_json: Str, event_json: Str) -> (Bool, Outcome?) {
  gm = RuleBook.parse(rules_json).rules_for("GM") else panic("the rules have a GM norm")
  event = Event.parse(event_json)
  opponent = Opponent { rating: 2505, titles: [:gm], federation: "GER" }
  (norms.decide(gm, event).is_norm(), norms.outlook(gm, event, opponent).needed())
}

pub fn hopefuls(rules_json: Str, report: [u8]) -> List<Text> {
  found = norms.find_norms(RuleBook.parse(rules_json).all_rules(), Tournament.parse(report))
  found.map(finding => "{finding.player}: {finding.norm}")
}
```

For `--through`, call `norms.find_norms_through(all_rules, tournament, round)`, or for one player,
`tournament.scorecard_through(all_rules, number, round)`. Each fails with a `RoundError` if the round
is refused. `all_rules` may come from several rule books, and each listed norm answers to its own
rules alone. A norm whose rules are given twice is listed twice.

## How long it takes

The search doesn't try each combination of wins, but its time still grows steeply. Judging one norm
took milliseconds for 13 rounds, and in the slowest events that were tried, 0.2 seconds for 30, 6
seconds for 50 and 5 minutes for 100. Meeting everyone twice took up to twice as long as meeting
different people, and longer still with a high `min_count`. A last round is judged four times. No
length is refused, so limit it yourself if the events come from strangers. A report of 2,000 players
and eleven rounds, with the last one pending, is listed in about a second. With 30 rounds, it took
over two minutes.

## What's proved, and what's only tested

[src/regulations.stet](src/regulations.stet) says what a norm is, apart from the code that finds
one. Against that definition, for any rules and any event, it's **proved** of the library that:

- A certified set meets every condition on those same games.
- It has at least as many different title holders as each quota's `min_count`, however often any of
  them was met. People are told apart only by name and federation, as described above.
- Each game in it was played and is there once, so a forfeit or a bye never counts.
- Each win, draw or loss that's left out is one that the rules allow to be left out.
- If any permitted set is a norm, one is certified. None has more games, and none that has as many
  has a higher performance.
- For each set in a verdict, every count and limit is right, and so are the conditions that are
  marked as unmet and the size of each shortfall. Its score, adjusted average and performance are
  exact, with only the rounding described above. The checks of different title holders are there
  just when a holder fills the quota more than once.
- The rating that's said to be raised is the set's lowest, in the earliest round if several are as
  low. Its round and its values before and after are right, and a raise that's due is never missed.
- If there's no norm but a game was played, the shortfall is given on all the games. It's also given
  on the closest permitted set that has enough games and the right mix of opponents, just when that
  set is closer: it fails fewer conditions, or as many by a smaller total.
- The result that's needed in the last round brings the norm, and so does any better one, but no
  lesser one does. If none is given, none would.
- Looking a norm up by its name gives that norm's rules.
- Judging an event or a last round never goes on forever. That says nothing of how long it takes.

Of a tournament, from its players' lines as they were read, it's **proved** that:

- A report is accepted only if someone has an opponent, no start number is repeated, each two
  opponents' lines agree about their game, and only the last round is pending. That every good
  report is accepted is only tested.
- A player's rounds are those on their line, up to the last round. Each opponent has the rating,
  title and federation on their own line, and two start numbers are never taken for one person.
- The list has a norm for a player just when they're eligible and those rounds earn it, or, if their
  game is pending, when some result of it would. A norm that's made comes with its certified set.
  One that's awaited comes with the least result that's enough, and whether the game must be played.
- A norm that's listed as made rests only on games that both players' lines have as played. Only
  `1`, `=` or `0` against an opponent is read as played.
- Judging through a round drops the later rounds, and changes nothing else. No later game counts or
  is awaited. Through the last round, the answer is that of the whole report.
- A norm that's listed as made through a round is also one that its rules permit on all of that
  player's finished rounds. It stays one if a later game that's pending is won, drawn or lost.
- A round is refused if the report doesn't have it, or if stopping there leaves out a played or
  pending game against the rules, for a listed norm or for the one player who's asked for. No other
  round is refused. So several norms are refused together just when one of them alone would be.
- Making the list never goes on forever.

**Where the proofs stop.** They begin at the rules, the event and the lines as they were read, and
end at the values that the library returns. They can't show that src/regulations.stet or your rules
file says what your federation's handbook does, or that two spellings aren't one person. Even a
trailing space makes a second person, who can fill a quota. The last-round answer is about a game
that's played against the proposed opponent, so it promises nothing if that game is forfeited: see
the "not played" row.

**Only tested** are:

- Reading the files and the options. That includes finding a report's players, and the values in
  their columns, such as who is a woman and which result belongs to which round.
- Refusing a wrapped line, a value that's one column off, or a half-written game.
- That every norm in the rules is judged if none is named (`all_rules`), and that `--player` hands
  the player's rounds to `check` or `last-round`.
- The order of a tournament's list, and that it has a player's norm just once for each time that its
  rules are given.
- Which line, player or round a refusal names.
- The exit codes, and all that's printed, including the list of the rounds that were left out.

The tests compare the program with a model that tries every subset of the games. Verdicts, last-round
answers and the numbers that `check` prints are compared on thousands of random events and rules,
with and without repeated opponents, and the rows of `last-round` on hundreds. The printed list is
compared on thousands of random reports, whole and through a round. Random events also test that
names change no answer if nobody is met twice. The rest is tested on examples, including this
page's commands and the use of the library from another project.

**Checked at run time** are the ranges and the order of what's in the files, and a few indexes, sums
and preconditions, where a slip would stop the program. The proofs are about calls that return, and
it isn't proved that none of those checks can fail.
