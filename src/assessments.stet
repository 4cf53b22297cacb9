// Judges one set of games on every condition of a norm.
import ./events { Federation, Game }
import ./ratings { Figures }
import ./regulations
import ./rules { Condition, Rules, TitleQuota }
import ./set_laws

pub data Check { condition: Condition, actual: Int, limit: Int }

// Returns how far the set is on the wrong side of the limit, or 0 if it isn't.
pub fn Check.shortfall(self) -> Int {
  max(0, if @condition.is_maximum { @actual - @limit } else { @limit - @actual })
}

pub fn Check.is_met(self) -> Bool {
  if @condition.is_maximum { @actual <= @limit } else { @actual >= @limit }
}

// Only `assess` makes one, so its figures and checks are always those of its games.
pub type Assessment {
  pub readonly games: List<Game>,
  pub readonly figures: Figures,
  pub readonly checks: List<Check>,
}

pub fn Assessment.is_norm(self) -> Bool { @checks.all(check => check.is_met()) }

pub fn Assessment.unmet(self) -> List<Check> { @checks.filter(check => not check.is_met()) }

// Says that the count, the limit, the answer and the shortfall are what the regulations give.
pub spec fn Check.is_accurate(self, rules: Rules, own: Federation, games: [Game]) -> Bool {
  @actual == regulations.actual(@condition, rules, own, games)
    and @limit == regulations.limit(@condition, rules, games.size)
    and @is_met() == regulations.holds(@condition, rules, own, games)
    and @shortfall() == regulations.shortfall(@condition, rules, own, games)
}

// Says that the figures, and the check of each listed condition, are what the regulations give.
pub spec fn Assessment.is_accurate(self, rules: Rules, own: Federation) -> Bool {
  opaque
  @figures.is_accurate(rules, @games)
    and @checks.map(check => check.condition) == regulations.listed_conditions(rules, @games)
    and every check in @checks { check.is_accurate(rules, own, @games) }
}

// Judges exactly these games, of a player from the federation `own`.
pub fn assess(rules: Rules, own: Federation, games: [Game]) -> Assessment {
  require not games.is_empty()
  claim result.games == games and result.is_accurate(rules, own)
  claim result.is_norm() == regulations.qualifies(rules, own, games)

  figures = ratings.figures(rules, games)
  listed = Condition.all.filter(condition => is_listed(condition, rules, games))
  checks = listed.map(condition => judge(condition, rules, own, games, figures))
  Assessment { games, figures, checks }
}

// Unless a title holder is met again, the check of a quota's games covers its people too.
fn is_listed(condition: Condition, rules: Rules, games: [Game]) -> Bool {
  claim result == regulations.is_listed(condition, rules, games)

  match condition {
    :different_title_holders => has_repeat(rules.general.title_holders, games)
    :different_senior_title_holders => has_repeat(rules.norm.senior_title_holders, games)
    else => true
  }
}

fn judge(
  condition: Condition,
  rules: Rules,
  own: Federation,
  games: [Game],
  figures: Figures,
) -> Check {
  proved require not games.is_empty() and figures.is_accurate(rules, games)
  claim result.condition == condition
  claim result.is_accurate(rules, own, games)

  general = rules.general
  actual = match condition {
    :games => games.size
    :score => figures.half_points
    :title_holders => holders(general.title_holders, games)
    :different_title_holders => different_holders(general.title_holders, games)
    :senior_title_holders => holders(rules.norm.senior_title_holders, games)
    :different_senior_title_holders => different_holders(rules.norm.senior_title_holders, games)
    :foreign_federations => foreign_federations(rules, own, games)
    :own_federation => games_against(own, games)
    :single_federation => most_from_one_federation(games)
    :average => figures.average
    :performance => figures.performance
  }

  Check { condition, actual, limit: rules.limit(condition, games.size) }
}

fn holders(quota: TitleQuota, games: [Game]) -> Int {
  games.count(game => quota.is_filled_by(game.opponent))
}

fn different_holders(quota: TitleQuota, games: [Game]) -> Int {
  claim result == regulations.different_holders(quota, games)

  var people = 0
  for at, game in games {
    invariant people == regulations.different_holders(quota, games[..at])

    is_counted = games[..at].any(earlier => {
      earlier.opponent.is_same_person(game.opponent) and quota.is_filled_by(earlier.opponent)
    })

    if quota.is_filled_by(game.opponent) and not is_counted { people += 1 }
  }

  people
}

fn has_repeat(quota: TitleQuota, games: [Game]) -> Bool {
  holders(quota, games) > different_holders(quota, games)
}

fn most_from_one_federation(games: [Game]) -> Int {
  claim result == regulations.most_from_one_federation(games)

  games.map(game => games_against(game.opponent.federation, games)).max() else 0
}

fn foreign_federations(rules: Rules, own: Federation, games: [Game]) -> Int {
  claim result == regulations.foreign_federations(rules, own, games).size

  met = Set.of(games.map(game => game.opponent.federation)).keys()
  foreign = met.filter(federation => rules.general.federations.is_foreign(federation, own))
  prove every game in games { met.has(game.opponent.federation) }
  prove every each: Federation {
    met.has(each) == (regulations.games_against(each, games) > 0)
  }

  proof set_laws.same_size(foreign, regulations.foreign_federations(rules, own, games))
  foreign.size
}

fn games_against(federation: Federation, games: [Game]) -> Int {
  games.count(game => game.opponent.federation == federation)
}
