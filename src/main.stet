// The command that drives the library. No other module reads or prints anything.
import cli
import io
import system
import ./events { Event, Federation, Opponent, Rating, Title }
import ./findings
import ./last_round
import ./wording
import ./rules { RuleBook, Rules }
import ./tournaments { RoundError, Tournament }
import ./trf { StartNumber }
import ./verdicts

// Decides whether a tournament performance is a chess title norm.
type Command =
  | check(Inputs)                 // certify a norm, or explain the shortfall
  | last_round(Inputs, Proposal)  // give the result that's needed in one more round
  | tournament(Listing)           // list every norm in a pairing program's report

data Inputs {
  rules: cli.File,  // the tables that define the norms, as JSON
  event: cli.File,  // the player's rounds, as JSON
  norm: Text?,      // judge only this norm
}

data Proposal {
  federation: Federation,  // the opponent's federation, such as GER
  rating: Rating?,         // the opponent's rating, unless they're unrated
  titles: List<Title>,     // a title that the opponent holds
  name: Text = "",         // the opponent's name, spelled as in the event if they were met before
}

data Listing {
  rules: cli.File,       // the tables that define the norms, as JSON
  report: cli.File,      // the tournament's report, as TRF
  norm: Text?,           // judge only this norm
  player: StartNumber?,  // give the whole verdict for this start number, in place of the list
  through: Int?,         // judge each player on their rounds from 1 to this one
}

Command is cli.Cli

Proposal is cli.Cli {
  federation as "--federation CODE", titles as "--title TITLE", name as "--name NAME"
}

Inputs is cli.Cli { rules as "RULES", event as "EVENT", norm as "--norm NAME" }

Listing is cli.Cli {
  rules as "RULES",
  report as "REPORT",
  norm as "--norm NAME",
  player as "--player NUMBER",
  through as "--through ROUND"
}

data BadInput { message: Text }

// `has_norm` says that a norm is made or within reach, and decides the exit code.
data Answer { text: Text, has_norm: Bool }

fn read_rules(file: cli.File, norm: Text?) -> List<Rules> {
  book = RuleBook.parse(io.read(file.path())) catch e {
    fail BadInput { message: "can't read the rules: {e}" }
  }

  name = norm else return book.all_rules()
  [book.rules_for(name) else fail BadInput { message: "the rules have no norm named {name}" }]
}

fn read_event(inputs: Inputs) -> Event {
  Event.parse(io.read(inputs.event.path())) catch e {
    fail BadInput { message: "can't read the event: {e}" }
  }
}

fn read_tournament(file: cli.File) -> Tournament {
  Tournament.parse(io.read(file.path())) catch e {
    fail BadInput { message: "can't read the report: {e}" }
  }
}

fn Proposal.opponent(self) -> Opponent {
  Opponent { name: @name, rating: @rating, titles: @titles, federation: @federation }
}

fn check(all_rules: [Rules], event: Event) -> Answer {
  var answer = Answer { text: wording.event_text(event), has_norm: false }
  for rules in all_rules {
    verdict = verdicts.decide(rules, event)
    answer.text.add("\n" + wording.verdict_text(rules.norm, event, verdict))
    if verdict.is_norm() { answer.has_norm = true }
  }

  answer
}

fn judge_last_round(all_rules: [Rules], event: Event, opponent: Opponent) -> Answer {
  var answer = Answer { text: wording.event_text(event), has_norm: false }
  answer.text.add(wording.proposal_text(event, opponent))
  for rules in all_rules {
    outlook = last_round.outlook(rules, event, opponent)
    answer.text.add("\n" + wording.outlook_text(rules.norm, outlook))
    if outlook.needed() is not none { answer.has_norm = true }
  }

  answer
}

fn list(all_rules: [Rules], tournament: Tournament, through: Int?) -> Answer {
  found = if through is some(round) {
    findings.find_norms_through(all_rules, tournament, round) catch e { fail bad_round(round, e) }
  } else {
    findings.find_norms(all_rules, tournament)
  }

  Answer { text: wording.list_text(tournament.players.size, found), has_norm: not found.is_empty() }
}

fn judge_player(
  all_rules: [Rules],
  tournament: Tournament,
  number: StartNumber,
  through: Int?,
) -> Answer {
  found = if through is some(round) {
    tournament.scorecard_through(all_rules, number, round) catch e { fail bad_round(round, e) }
  } else {
    tournament.scorecard(number)
  }

  card = found else fail BadInput { message: "the report has no player {number}" }
  opponent = card.pending else return check(all_rules, card.event)
  judge_last_round(all_rules, card.event, opponent)
}

fn bad_round(round: Int, error: RoundError) -> BadInput {
  BadInput { message: "can't judge through round {round}: {error}" }
}

fn run(command: Command) -> Answer {
  match command {
    :check(inputs) => check(read_rules(inputs.rules, inputs.norm), read_event(inputs))
    :last_round(inputs, proposal) => judge_last_round(
      read_rules(inputs.rules, inputs.norm),
      read_event(inputs),
      proposal.opponent(),
    )
    :tournament(listing) => {
      all_rules = read_rules(listing.rules, listing.norm)
      tournament = read_tournament(listing.report)
      number = listing.player else return list(all_rules, tournament, listing.through)
      judge_player(all_rules, tournament, number, listing.through)
    }
  }
}

fn main() -> u8 {
  command = cli.read<Command>("normcheck", reject_repeats: true) catch e { return cli.report(e) }
  answer = run(command) catch e {
    return io.report(2, "normcheck: {system.unquoted_line(e.message)}")
  }

  io.write_stdout(answer.text) catch e { return io.report(3, "normcheck: output was lost: {e}") }

  if answer.has_norm { 0 } else { 1 }
}
