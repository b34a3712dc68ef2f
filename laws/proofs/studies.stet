// Lemmas about the trials and visitors of a study.

part of studies

spec fn has_trials(history: History) -> Bool { history.wins + history.losses + history.ties() > 0 }

proof fn same_visitors(study: Study, other: Study) {
  require every name: Text {
    has_trials(study.history_of(name)) == has_trials(other.history_of(name))
  }

  claim is_permutation(study.names(), other.names())

  // Each study lists a name once if it has trials, and otherwise not at all.
  prove every name: Text { study.names().count_of(name) == other.names().count_of(name) } by {
    named_once(study, name)  // This study lists the name once just if it has trials.
    named_once(other, name)  // The same goes for the other study.
  }
}

proof fn named_once(study: Study, name: Text) {
  claim study.names().count_of(name) == Int(has_trials(study.history_of(name)))
}

proof fn endings_mirror(visits: [Visit], swapped: [Visit], name: Text) {
  require is_mirror_of(swapped, visits)

  claim trials_of(name, :win, swapped) == trials_of(name, :loss, visits)
  claim trials_of(name, :loss, swapped) == trials_of(name, :win, visits)
  claim trials_of(name, :credited_tie, swapped) == trials_of(name, :credited_tie, visits)
  claim trials_of(name, :uncredited_tie, swapped) == trials_of(name, :uncredited_tie, visits)

  prove every at, visit in visits {
    swapped[at].trial.chosen_from(:a) == visit.trial.chosen_from(:b)
      and swapped[at].trial.chosen_from(:b) == visit.trial.chosen_from(:a)
  }
}
