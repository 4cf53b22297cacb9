// Decides whether a tournament performance is a chess title norm, and what the last round must
// bring. This is all that other projects see of the library, whose code is in src/.
pub module

import ./src/assessments
import ./src/events
import ./src/findings
import ./src/last_round
import ./src/ratings
import ./src/rules
import ./src/tournaments
import ./src/trf
import ./src/verdicts

// One player's rounds.
pub type Event = events.Event
pub type Rounds = events.Rounds
pub type Round = events.Round
pub type RoundResult = events.RoundResult
pub type Game = events.Game
pub type Outcome = events.Outcome
pub type Opponent = events.Opponent
pub type Federation = events.Federation
pub type Rating = events.Rating
pub type Title = events.Title

// A whole tournament, from a pairing program's report.
pub type Tournament = tournaments.Tournament
pub type Scorecard = tournaments.Scorecard
pub type RoundError = tournaments.RoundError
pub type Player = trf.Player
pub type Pairing = trf.Pairing
pub type StartNumber = trf.StartNumber
pub type ReportError = trf.ReportError

// The tables that define the norms.
pub type RuleBook = rules.RuleBook
pub type Rules = rules.Rules
pub type General = rules.General
pub type Norms = rules.Norms
pub type Norm = rules.Norm
pub type TitleQuota = rules.TitleQuota
pub type FederationRules = rules.FederationRules
pub type Omissions = rules.Omissions
pub type RatingDifferences = rules.RatingDifferences
pub type RatingDifference = rules.RatingDifference
pub type Share = rules.Share
pub type ShareTerm = rules.ShareTerm
pub type Count = rules.Count

// The answers.
pub type Verdict = verdicts.Verdict
pub type Shortfall = verdicts.Shortfall
pub type Assessment = assessments.Assessment
pub type Check = assessments.Check
pub type Condition = rules.Condition
pub type Figures = ratings.Figures
pub type Adjustment = ratings.Adjustment
pub type Percent = ratings.Percent
pub type Outlook = last_round.Outlook
pub type Finding = findings.Finding
pub type Standing = findings.Standing
pub type Prospect = findings.Prospect

// Certifies the longest qualifying set of games that the rules permit, or gives the shortfall.
pub fn decide(rules: Rules, event: Event) -> Verdict {
  claim terminates
  claim result == verdicts.decide(rules, event)  // So all that's proved there holds here.

  verdicts.decide(rules, event)
}

// Gives the verdict for each way that one more round can go. The event lists the rounds so far.
pub fn outlook(rules: Rules, event: Event, opponent: Opponent) -> Outlook {
  claim terminates
  claim result == last_round.outlook(rules, event, opponent)  // So all that's proved there holds.

  last_round.outlook(rules, event, opponent)
}

// Lists each eligible player's norms that are made, or that their pending game can bring. The list
// goes by start number, and then in the order of `all_rules`.
pub fn find_norms(all_rules: [Rules], tournament: Tournament) -> List<Finding> {
  claim terminates
  claim result == findings.find_norms(all_rules, tournament)  // So all that's proved there holds.

  findings.find_norms(all_rules, tournament)
}

// Gives that list with each player judged on their rounds from 1 to `round`. It fails if there's no
// such round, or if a norm in the list would leave out a later game, played or pending, against its
// own rules.
pub fn find_norms_through(all_rules: [Rules], tournament: Tournament, round: Int) -> List<Finding>
    fails RoundError {
  claim terminates
  claim same as findings.find_norms_through  // So all that's proved there holds.

  findings.find_norms_through(all_rules, tournament, round)
}
