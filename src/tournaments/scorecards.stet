// Makes one player's event from their own line and those of their opponents.
part of tournaments

// One player's own rounds. A game that's pending isn't in the event, and comes just after it.
pub data Scorecard { event: Event, pending: Opponent? }

// Returns none if nobody has this start number.
pub fn Tournament.scorecard(self, number: StartNumber) -> Scorecard? {
  claim (result is not none) == @players.has(number)
  claim if result is some(card) and @players.get(number) is some(player) {
    card.event.federation == player.federation
      and card.event.rounds.size + Int(card.pending is not none) == @last_round
      and every entry in card.event.rounds { @is_reported(player, entry) }
  }

  claim if result is some(card) and @players.get(number) is some(player) {
    if player.pairing(@last_round) is :pending(other) {
      card.pending is some(opponent) and @is_player(other, opponent)
    } else {
      card.pending is none
    }
  }

  claim if result is some(card) {
    every game: Game {
      if card.event.has_played(game) { @both_report_as_played(number, game.round) }
    }
  }

  player = try @players.get(number)
  pending: Opponent? = if player.pairing(@last_round) is :pending(other) {
    @opponent(other)
  } else {
    none
  }

  finished = if pending is none { @last_round } else { @last_round - 1 }
  rounds = List.filled_by(finished, at => @finished_round(player, at + 1))
  Scorecard {
    event: Event { player: numbered_name(player), federation: player.federation, rounds },
    pending,
  }
}

fn Tournament.finished_round(self, player: Player, round: Int) -> Round {
  match player.pairing(round) {
    :unpaired => Round { round, result: :bye, opponent: none }
    :finished(other, ending) => Round { round, result: ending, opponent: @opponent(other) }
    :pending(_) => panic("only the last round may be pending")
  }
}

fn Tournament.opponent(self, number: StartNumber) -> Opponent {
  player = @players.get(number) else panic("every opponent has a line")
  Opponent {
    name: numbered_name(player),
    rating: player.rating,
    titles: if player.title is some(title) { [title] } else { [] },
    federation: player.federation,
  }
}

// An event tells people apart by name, so the number is also what keeps namesakes apart.
fn numbered_name(player: Player) -> Text { "{player.number} {player.name}" }

// Says that the round is what the player's line gives.
spec fn Tournament.is_reported(self, player: Player, entry: Round) -> Bool {
  match player.pairing(entry.round) {
    :unpaired => entry.result == :bye and entry.opponent is none
    :pending(_) => false
    :finished(other, ending) =>
      entry.result == ending and entry.opponent is some(opponent) and @is_player(other, opponent)
  }
}

// Says that the opponent has the name, rating, title and federation on this start number's line.
spec fn Tournament.is_player(self, number: StartNumber, opponent: Opponent) -> Bool {
  @players.get(number) is some(player)
    and opponent.name == numbered_name(player)
    and opponent.rating == player.rating
    and opponent.federation == player.federation
    and every title: Title { opponent.titles.has(title) == (player.title == title) }
}

// Says that the player's line and their opponent's both have this round as won, drawn or lost.
pub spec fn Tournament.both_report_as_played(self, number: StartNumber, round: Int) -> Bool {
  @players.get(number) is some(player)
    and player.pairing(round) is :finished(other, :win | :draw | :loss)
    and @players.get(other) is some(opponent)
    and opponent.pairing(round) is :finished(back, :win | :draw | :loss)
    and back == number
}

// A game counts for a player only if the opponent's line has it as played too, and two players
// never share more than a point.
pub proof fn both_played_each_game(tournament: Tournament, number: StartNumber, game: Game) {
  claim if tournament.scorecard(number) is some(card) and card.event.has_played(game) {
    any other, opponent in tournament.players {
      other != number
        and tournament.is_player(other, game.opponent)
        and opponent.pairing(game.round) is :finished(back, theirs)
        and back == number
        and theirs.outcome is some(outcome)
        and outcome.half_points + game.outcome.half_points <= 2
    }
  }
}

pub proof fn namesakes_are_different_people(one: Player, other: Player) {
  claim if one.number != other.number { numbered_name(one) != numbered_name(other) }
  claim not numbered_name(one).is_empty()
}
