// The tables that define a norm. The officer supplies all of them, and none is built in.
import json { Json }
import ./events { Federation, Game, Opponent, Rating, Title }
import ./regulations

pub type Count = Int where it >= 0

// An exact fraction of the games, written as "3/5".
pub data Share { parts: ShareTerm, whole: ShareTerm } where whole > 0 and parts <= whole

pub type ShareTerm = Int where 0 <= it <= 10_000

pub Share is Shown {
  fn text(self) -> Text { "{@parts}/{@whole}" }
}

pub Share is FromText {
  misfit = "must be a fraction from 0/1 to 1/1, such as 3/5, with terms up to 10000"

  fn read(text: Str) -> Share? {
    (top, bottom) = text.cut('/')
    parts = try ShareTerm.of(try top.parse_digits(10))
    whole = try ShareTerm.of(try (try bottom).parse_digits(10))
    if whole > 0 and parts <= whole { Share { parts, whole } } else { none }
  }
}

// Returns the smallest whole number that's at least this share of the total.
pub fn Share.rounded_up(self, total: Size) -> Int { (total * @parts).ceil_div(@whole) }

// Returns the largest whole number that's at most this share of the total.
pub fn Share.rounded_down(self, total: Size) -> Int { total * @parts / @whole }

// How many of the opponents have to hold one of some titles: a share of the games, and a count of
// different people.
pub data TitleQuota { titles: List<Title>, min_share: Share, min_count: Count }

pub fn TitleQuota.is_filled_by(self, opponent: Opponent) -> Bool {
  opponent.titles.any(title => @titles.has(title))
}

pub fn TitleQuota.needed(self, games: Size) -> Int { max(@min_count, @min_share.rounded_up(games)) }

pub data FederationRules {
  min_foreign: Count,             // Different federations, other than the player's.
  not_foreign: List<Federation>,  // Flags that don't count toward min_foreign, such as FID.
  max_own_share: Share,           // Opponents from the player's federation.
  max_single_share: Share,        // Opponents from any one federation, including the player's.
}

pub fn FederationRules.is_foreign(self, federation: Federation, own: Federation) -> Bool {
  federation != own and not @not_foreign.has(federation)
}

// Which games may be left out. These have no defaults, so the officer has to decide each.
pub data Omissions {
  wins: Bool,          // Any games that the player won.
  later_rounds: Bool,  // All the games after some round.
}

pub fn Omissions.may_omit_singly(self, game: Game) -> Bool { @wins and game.outcome == :win }

pub type RatingDifference = Int where -9999 <= it <= 9999

// What's added to the opponents' average rating for a score of 0%, 1% and so on.
pub type RatingDifferences = List<RatingDifference>
  where it.size == 101 and it.is_sorted(),
    "must have 101 entries, for scores of 0% to 100%, and never go down"

// The rules that all the norms in a rule book share.
pub data General {
  min_games: Count,
  min_score: Share,
  unrated_rating: Rating,  // What an unrated opponent is taken to be rated.
  title_holders: TitleQuota,
  federations: FederationRules,
  omissions: Omissions,
  rating_differences: RatingDifferences,
}

// The rules for one title.
pub data Norm {
  name: Text,
  min_performance: Rating,
  min_average: Rating,
  rating_floor: Rating?,  // The lowest rating in a set is raised to this, if there is one.
  senior_title_holders: TitleQuota,
  women_only: Bool = false,
  not_for: List<Title> = [],  // Whoever holds one of these doesn't need the norm.
}

// Only a tournament's list asks this. A verdict is the same whoever the player is.
pub fn Norm.is_open_to(self, is_woman: Bool, title: Title?) -> Bool {
  has_no_need = title is some(held) and @not_for.has(held)
  (is_woman or not @women_only) and not has_no_need
}

// All that defines one norm.
pub data Rules { general: General, norm: Norm }

pub fn Rules.rating_of(self, opponent: Opponent) -> Rating {
  opponent.rating else @general.unrated_rating
}

// What a set of games is judged on. Each condition sets either a minimum or a maximum.
pub table Condition              | is_maximum: Bool {
  games                          | false
  score                          | false
  title_holders                  | false
  different_title_holders        | false
  senior_title_holders           | false
  different_senior_title_holders | false
  foreign_federations            | false
  own_federation                 | true
  single_federation              | true
  average                        | false
  performance                    | false
}

// Returns a condition's minimum or maximum for a set of that many games. A score is in half points.
pub fn Rules.limit(self, condition: Condition, games: Size) -> Int {
  claim result == regulations.limit(condition, self, games)

  match condition {
    :games => @general.min_games
    :score => @general.min_score.rounded_up(2 * games)
    :title_holders => @general.title_holders.needed(games)
    :different_title_holders => @general.title_holders.min_count
    :senior_title_holders => @norm.senior_title_holders.needed(games)
    :different_senior_title_holders => @norm.senior_title_holders.min_count
    :foreign_federations => @general.federations.min_foreign
    :own_federation => @general.federations.max_own_share.rounded_down(games)
    :single_federation => @general.federations.max_single_share.rounded_down(games)
    :average => @norm.min_average
    :performance => @norm.min_performance
  }
}

pub type Norms = List<Norm>
  where not it.is_empty() and Set.of(it.map(norm => norm.name)).size == it.size,
    "must list at least one norm, and each name only once"

pub data RuleBook { general: General, norms: Norms }

pub RuleBook is Json

pub fn RuleBook.parse(source: [u8]) -> RuleBook fails json.Error {
  json.decode_strict<RuleBook>(source)
}

pub fn RuleBook.all_rules(self) -> List<Rules> {
  @norms.map(norm => Rules { general: @general, norm })
}

pub fn RuleBook.rules_for(self, name: Str) -> Rules? {
  claim (result is not none) == @norms.any(norm => norm.name == name)
  claim if result is some(rules) {
    rules.general == @general and @norms.has(rules.norm) and rules.norm.name == name
  }

  Rules { general: @general, norm: try @norms.first_where(norm => norm.name == name) }
}
