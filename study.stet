// Keeps trials by visitor, so that someone who searches often counts no more than anyone else.

part of teamdraft

// The trials of many visitors. It keeps a few counts for each visitor, and not the trials.
pub type Study { pub readonly tally: Tally, histories: Map<Text, History> }
  claim is_total_of(@tally, @histories.values())
  claim every _, history in @histories { history != no_trials }

pub Study is Equal

// How one visitor's trials went. In a credited tie, both rankings earned the same credit, and in an
// uncredited one, neither earned any.
pub data History { wins: Size, losses: Size, credited_ties: Size, uncredited_ties: Size }

const no_trials = History { wins: 0, losses: 0, credited_ties: 0, uncredited_ties: 0 }

fn History.of_one(credit: Credit) -> History {
  match credit.outcome() {
    :win => History { ..no_trials, wins: 1 }
    :loss => History { ..no_trials, losses: 1 }
    :tie if credit.a > 0 => History { ..no_trials, credited_ties: 1 }
    :tie => History { ..no_trials, uncredited_ties: 1 }
  }
}

fn History.tally(self) -> Tally fails TallyFull {
  Tally { wins: @wins, losses: @losses, ties: sum_of(@credited_ties, @uncredited_ties) }
}

// This has room whenever the study's tally had, as the claims of `record` and `merge` show. With a
// `proved require` in place of the failure, each user's `stet add` would have to prove those again.
fn History.add(edit self, other: History) fails TallyFull {
  self = History {
    wins: sum_of(@wins, other.wins),
    losses: sum_of(@losses, other.losses),
    credited_ties: sum_of(@credited_ties, other.credited_ties),
    uncredited_ties: sum_of(@uncredited_ties, other.uncredited_ties),
  }
}

pub fn Study.new() -> Study {
  claim result.tally == Tally { wins: 0, losses: 0, ties: 0 } and result.names().is_empty()

  Study { tally: Tally.new(), histories: Map() }
}

// Counts one more trial for this visitor. Any text is a name, and names match exactly. A trial
// that's refused changes nothing, and adds no visitor.
pub fn Study.record(edit self, visitor: Str, trial: Trial) fails NoSuchPosition | TallyFull {
  claim succeeds == (trial.is_valid() and (old @tally).has_room_for_trial(trial))
  claim (fails NoSuchPosition) == not trial.is_valid()
  claim if fails NoSuchPosition(problem) { trial.has_problem(problem) }
  claim if fails { identical(self, old self) }
  claim if succeeds {
    @history_of(visitor).is_sum_of((old self).history_of(visitor), trial.as_history())
  }

  claim every name: Text {
    name == visitor or @history_of(name) == (old self).history_of(name)
  }

  added = History.of_one(trial.credit())
  @tally.merge(added.tally())
  @histories.get_or_insert(visitor, no_trials).add(added)
}

// Adds the trials of a study from another server or another day. A visitor who's in both is one
// visitor. A merge that's refused changes nothing.
//
// A study that's merged twice counts twice, which can reverse the verdict. To total days in a way
// that's safe to retry, keep each day's study, and merge each once into a new, empty one.
pub fn Study.merge(edit self, other: Study) fails TallyFull {
  claim succeeds
    == (old @tally).has_room_for(other.tally.wins, other.tally.losses, other.tally.ties)
  claim if fails { identical(self, old self) }
  claim if succeeds {
    every name: Text {
      @history_of(name).is_sum_of((old self).history_of(name), other.history_of(name))
    }
  }

  // Only the tally can refuse, so it goes first.
  @tally.merge(other.tally)
  for name, history in other.histories {
    invariant is_total_of(
      @tally,
      @histories.values() + _rest.entry_list().map(entry => entry.value),
    )
    invariant every visitor: Text {
      added = if _rest.has(visitor) { no_trials } else { other.history_of(visitor) }
      (@histories.get(visitor) else no_trials).is_sum_of((old self).history_of(visitor), added)
    }

    // This visitor's counts have room, since the tally's had.
    spec before = @histories.get(name) else no_trials
    proof within_the_sums(@histories, name)
    prove before.wins + history.wins <= @tally.wins
    prove before.losses + history.losses <= @tally.losses
    prove before.ties() + history.ties() <= @tally.ties

    @histories.get_or_insert(name, no_trials).add(history)
  }
}

// How many visitors there are of each kind.
pub data VisitorCounts {
  for_a: Size,      // More of their trials were wins than losses.
  for_b: Size,      // More were losses than wins.
  undecided: Size,  // They had as many of each, and some trial earned credit.
  silent: Size,     // None of their trials earned either ranking any credit.
}

// Counts the visitors of each kind, in one pass over them.
pub fn Study.visitors(self) -> VisitorCounts {
  claim result.for_a == @names().count(name => @history_of(name).lead() > 0)
  claim result.for_b == @names().count(name => @history_of(name).lead() < 0)
  claim result.silent == @names().count(name => @history_of(name).credited_trials() == 0)

  // No visitor is dropped, or counted twice.
  claim result.for_a + result.for_b + result.undecided + result.silent == @names().size

  var counts = VisitorCounts { for_a: 0, for_b: 0, undecided: 0, silent: 0 }
  for _, history in @histories {
    if history.wins > history.losses {
      counts.for_a += 1
    } else if history.wins < history.losses {
      counts.for_b += 1
    } else if history.wins > 0 or history.credited_ties > 0 {
      counts.undecided += 1
    } else {
      counts.silent += 1
    }
  }

  counts
}

// The claims above are written in these terms.

pub spec fn Study.names(self) -> [Text] { @histories.keys() }

pub spec fn Study.history_of(self, name: Str) -> History { @histories.get(name) else no_trials }

pub spec fn History.ties(self) -> Int { @credited_ties + @uncredited_ties }

pub spec fn History.lead(self) -> Int { @wins - @losses }

pub spec fn History.credited_trials(self) -> Int { @wins + @losses + @credited_ties }

pub spec fn History.is_sum_of(self, one: History, other: History) -> Bool {
  @wins == one.wins + other.wins
    and @losses == one.losses + other.losses
    and @credited_ties == one.credited_ties + other.credited_ties
    and @uncredited_ties == one.uncredited_ties + other.uncredited_ties
}

// The history of someone who has had just this trial.
pub spec fn Trial.as_history(self) -> History {
  is_credited = @chosen_from(:a) > 0 or @chosen_from(:b) > 0
  History {
    wins: Int(@lead() > 0),
    losses: Int(@lead() < 0),
    credited_ties: Int(@lead() == 0 and is_credited),
    uncredited_ties: Int(not is_credited),
  }
}

spec fn is_total_of(total: Tally, histories: [History]) -> Bool {
  total.wins == histories.sum(history => history.wins)
    and total.losses == histories.sum(history => history.losses)
    and total.ties == histories.sum(history => history.ties())
}
