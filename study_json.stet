// Writes a study as a list of its visitors, and checks such a list as it's read. The tally is added
// up again and isn't written, so it can't disagree with the visitors.

part of teamdraft

pub Study is Json

// The visitors aren't an object's keys, since other tools would silently drop one that's repeated.
pub data LoggedStudy { visitors: List<LoggedVisitor> }
pub data LoggedVisitor { name: Text, trials: History }

pub Study is StandIn {
  rejection = "must list each visitor once, with at least one trial, and total at most 2^56 wins, losses or ties"

  fn stand_in(self) -> LoggedStudy {
    claim lists(result.visitors, @histories)
    claim is_possible(result.visitors)

    LoggedStudy { visitors: @histories.map((name, trials) => LoggedVisitor { name, trials }) }
  }

  fn from_stand_in(take logged: LoggedStudy) -> Study? {
    claim (result is not none) == is_possible((old logged).visitors)
    claim if result is some(study) { lists((old logged).visitors, study.histories) }

    var total = Tally.new(), histories = Map<Text, History>()
    for at, visitor in logged.visitors {
      invariant lists(logged.visitors[..at], histories)

      if visitor.trials == no_trials or histories.has(visitor.name) { return none }

      total.merge(visitor.trials.tally()) catch _ { return none }
      histories[visitor.name] = visitor.trials
    }

    Study { tally: total, histories }
  }
}

// The claims above are written in these terms.

spec fn lists(visitors: [LoggedVisitor], histories: Map<Text, History>) -> Bool {
  histories.keys() == visitors.map(visitor => visitor.name)
    and histories.values() == visitors.map(visitor => visitor.trials)
}

// Whether some trials could have made these visitors.
spec fn is_possible(visitors: [LoggedVisitor]) -> Bool {
  visitors.all_distinct(visitor => visitor.name)
    and visitors.all(
      visitor => visitor.trials.wins + visitor.trials.losses + visitor.trials.ties() > 0
    )
    and Tally { wins: 0, losses: 0, ties: 0 }.has_room_for(
      visitors.sum(visitor => visitor.trials.wins),
      visitors.sum(visitor => visitor.trials.losses),
      visitors.sum(visitor => visitor.trials.ties()),
    )
}
