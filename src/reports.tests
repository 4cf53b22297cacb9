import ./samples { bare_norm, event, sample_rules }
import ./verdicts { decide }

fn gm_report(lines: [Str]) -> Text {
  rules = sample_rules("GM")
  verdict_report(rules.norm, event(lines), decide(rules, event(lines)))
}

test "a shortfall says what's missing on all the games, and on the closest set" {
  var lines = ["win 1900 NOR"[..], "win 1950 NOR"] + bare_norm()
  lines[6] = "draw 2400 NOR FM"
  expect gm_report(lines) == """
    GM norm: not made, on any set of games that the rules permit
      Played: rounds 1, 2, 3, 4, 5, 6, 7, 8, 9, 10, 11
        rating raised: round 1, from 1900 to 2200
        games                   11  at least 9
        score                  8.5  at least 4
        title holders            5  at least 6     1 short
        senior title holders     3  at least 4     1 short
        foreign federations      2  at least 2
        from own federation      7  at most 6      1 too many
        from one federation      7  at most 7
        average rating        2325  at least 2380  55 short
        performance           2536  at least 2600  64 short
      Closest permitted set: rounds 3, 4, 5, 6, 7, 8, 9, 10, 11
        left out: rounds 1, 2
        games                    9  at least 9
        score                  6.5  at least 3.5
        title holders            5  at least 5
        senior title holders     3  at least 3
        foreign federations      2  at least 2
        from own federation      5  at most 5
        from one federation      5  at most 6
        average rating        2380  at least 2380
        performance           2546  at least 2600  54 short

    """
}

test "an event with no games is said to have none" {
  expect gm_report(["bye"]) == "GM norm: not made, since no games were played\n"
  expect event_report(event([])) == "Ada (NOR)\n"
}

test "byes and unrated opponents are listed" {
  expect event_report(event(["bye", "win unrated SWE"]))
    == "Ada (NOR)\n  1  bye\n  2  win  unrated  SWE\n"
}

test "a name can't add a line to the report" {
  var forged = event(["loss 2500 SWE"])
  forged.player = "Ada\nGM norm: made"
  forged.rounds[0].opponent = Opponent { ..samples.opponent("2500 SWE"), name: "\nGM norm: made" }
  expect event_report(forged).lines().size == 2
}
