// Turns the positions that people chose into wins, losses and ties.

part of teamdraft

// One showing of a blended list. `chosen` has the positions that the person chose, counted from 0
// and in any order.
pub data Trial is Json { owners: List<Owner>, chosen: List<Int> }

// How many of a trial's chosen items each ranking owns.
pub data Credit { a: Size, b: Size }

// How a trial went for ranking `a`, so a loss is a win for `b`.
pub type Outcome = win | loss | tie

// A chosen position isn't in the list. The choices may then be from another list, or be counted
// from 1, so skipping just that one could credit the others to the wrong ranking.
pub data NoSuchPosition { position: Int, list_size: Size }

NoSuchPosition is Shown {
  fn text(self) -> Text {
    "a list of {@list_size.with_noun("item", "items")} has no position {@position}, counting from 0"
  }
}

// Credits each chosen item to its owner. An item counts once, however often it was chosen.
pub fn Trial.credit(self) -> Credit fails NoSuchPosition {
  claim succeeds == @is_valid()
  claim if succeeds {
    result.a == @chosen_from(:a) and result.b == @chosen_from(:b)
  }

  claim if fails NoSuchPosition(problem) { @has_problem(problem) }

  var is_chosen = List.filled(@owners.size, false)
  for index, position in @chosen {
    invariant every at in 0..@owners.size { is_chosen[at] == @chosen[..index].has(at) }

    if not 0 <= position < @owners.size {
      fail NoSuchPosition { position, list_size: @owners.size }
    }

    is_chosen[position] = true
  }

  var credit = Credit { a: 0, b: 0 }
  for position, owner in @owners {
    if not is_chosen[position] { continue }
    match owner {
      :a => credit.a += 1
      :b => credit.b += 1
      :neither => {}
    }
  }

  credit
}

// The ranking with more credit wins. A trial in which nothing was chosen is a tie.
pub fn Trial.outcome(self) -> Outcome fails NoSuchPosition {
  claim succeeds == @is_valid()
  claim if succeeds {
    (result == :win) == (@lead() > 0) and (result == :loss) == (@lead() < 0)
  }

  claim if fails NoSuchPosition(problem) { @has_problem(problem) }

  @credit().outcome()
}

fn Credit.outcome(self) -> Outcome {
  if @a > @b { :win } else if @a < @b { :loss } else { :tie }
}

// The outcomes of many trials, for ranking `a`.
pub data Tally is Json { wins: Size, losses: Size, ties: Size }

// A count would pass 2^56, which in practice means that a damaged tally was read from a log.
// Stopping at the limit would drop trials without saying so.
pub data TallyFull {}

TallyFull is Shown {
  fn text(self) -> Text { "a tally can't hold more than 2^56 wins, losses or ties" }
}

// Adds two counts of a tally or a study. Their limit is that of a Size.
fn sum_of(count: Size, more: Size) -> Size fails TallyFull {
  Size.of(count + more) else fail TallyFull {}
}

pub fn Tally.new() -> Tally { Tally { wins: 0, losses: 0, ties: 0 } }

// Counts one more trial. One that's refused changes nothing.
pub fn Tally.add(edit self, trial: Trial) fails NoSuchPosition | TallyFull {
  claim succeeds == (trial.is_valid() and (old self).has_room_for_trial(trial))
  claim (fails NoSuchPosition) == not trial.is_valid()
  claim if fails NoSuchPosition(problem) { trial.has_problem(problem) }
  claim @wins == old @wins + Int(succeeds and trial.lead() > 0)
  claim @losses == old @losses + Int(succeeds and trial.lead() < 0)
  claim @ties == old @ties + Int(succeeds and trial.lead() == 0)

  @merge(match trial.outcome() {
    :win => Tally { wins: 1, losses: 0, ties: 0 }
    :loss => Tally { wins: 0, losses: 1, ties: 0 }
    :tie => Tally { wins: 0, losses: 0, ties: 1 }
  })
}

// Adds the trials that were counted elsewhere, such as on another server or another day. A merge
// that's refused changes nothing.
pub fn Tally.merge(edit self, other: Tally) fails TallyFull {
  claim succeeds == (old self).has_room_for(other.wins, other.losses, other.ties)
  claim if succeeds {
    @wins == old @wins + other.wins
      and @losses == old @losses + other.losses
      and @ties == old @ties + other.ties
  }

  claim if fails { self == old self }

  self = Tally {
    wins: sum_of(@wins, other.wins),
    losses: sum_of(@losses, other.losses),
    ties: sum_of(@ties, other.ties),
  }
}

// The first trial of a batch that was refused, and why.
pub data BadTrial { index: Size, problem: NoSuchPosition }

BadTrial is Shown {
  fn text(self) -> Text { "trial {@index}: {@problem}" }
}

// Counts a batch of trials. No list is long enough to fill a tally.
pub fn tally(trials: [Trial]) -> Tally fails BadTrial {
  claim succeeds == every trial in trials { trial.is_valid() }
  claim if succeeds { result.wins == trials.count(trial => trial.lead() > 0) }
  claim if succeeds { result.losses == trials.count(trial => trial.lead() < 0) }

  // No trial is dropped, or counted twice.
  claim if succeeds { result.wins + result.losses + result.ties == trials.size }

  claim if fails BadTrial(bad) {
    bad.index < trials.size
      and trials[bad.index].has_problem(bad.problem)
      and every trial in trials[..bad.index] { trial.is_valid() }
  }

  var total = Tally.new()
  for index, trial in trials {
    outcome = trial.outcome() catch problem { fail BadTrial { index, problem } }
    match outcome {
      :win => total.wins += 1
      :loss => total.losses += 1
      :tie => total.ties += 1
    }
  }

  total
}

// The claims above are written in these terms.

pub spec fn Trial.is_valid(self) -> Bool {
  every position in @chosen { 0 <= position < @owners.size }
}

pub spec fn Trial.has_problem(self, problem: NoSuchPosition) -> Bool {
  problem.list_size == @owners.size
    and @chosen.has(problem.position)
    and not 0 <= problem.position < @owners.size
}

pub spec fn Trial.earns(self, owner: Owner, position: Int) -> Bool {
  @owners.get(position) == owner and @chosen.has(position)
}

// How many of this owner's items were chosen.
pub spec fn Trial.chosen_from(self, owner: Owner) -> Int {
  range_list(0, @owners.size).count(at => @earns(owner, at))
}

// How far ranking `a` is ahead.
pub spec fn Trial.lead(self) -> Int { @chosen_from(:a) - @chosen_from(:b) }

pub spec fn Tally.has_room_for(self, wins: Int, losses: Int, ties: Int) -> Bool {
  @wins + wins <= 1 << 56 and @losses + losses <= 1 << 56 and @ties + ties <= 1 << 56
}

pub spec fn Tally.has_room_for_trial(self, trial: Trial) -> Bool {
  @has_room_for(Int(trial.lead() > 0), Int(trial.lead() < 0), Int(trial.lead() == 0))
}
