// Finds every norm in a tournament that's made, or that a pending game can bring.
import ./assessments { Assessment }
import ./events { Federation, Opponent, Outcome }
import ./last_round
import ./rules { Rules }
import ./tournaments { Scorecard, Tournament }
import ./trf { StartNumber }
import ./verdicts

pub data Finding {
  number: StartNumber,
  player: Text,  // The name, after the start number.
  federation: Federation,
  norm: Text,
  standing: Standing,
}

pub type Standing = made(Assessment) | awaiting(Prospect)

pub data Prospect {
  opponent: Opponent,
  needed: Outcome,       // The least result that brings the norm.
  must_be_played: Bool,  // There's no norm without the game.
}

// The list goes by start number, and then in the order of `all_rules`.
pub fn find_norms(all_rules: [Rules], tournament: Tournament) -> List<Finding> {
  numbers = tournament.players.keys().sorted()
  numbers.flat_map(number => all_rules.filter_map(rules => find_norm(rules, tournament, number)))
}

fn find_norm(rules: Rules, tournament: Tournament, number: StartNumber) -> Finding? {
  player = try tournament.players.get(number)
  if not rules.norm.is_open_to(player.is_woman, player.title) { return none }

  card = try tournament.scorecard(number)
  Finding {
    number,
    player: card.event.player,
    federation: card.event.federation,
    norm: rules.norm.name,
    standing: try standing(rules, card),
  }
}

fn standing(rules: Rules, card: Scorecard) -> Standing? {
  if card.pending is some(opponent) {
    outlook = last_round.outlook(rules, card.event, opponent)
    needed = try outlook.needed()
    return :awaiting(Prospect { opponent, needed, must_be_played: not outlook.unplayed.is_norm() })
  }

  if verdicts.decide(rules, card.event) is :norm(set) { :made(set) } else { none }
}
