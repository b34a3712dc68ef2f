// Laws that follow a study from its trials to its verdict.

import ../teamdraft { History, Study, Trial }
import ./terms { mirrored }

part proofs/studies

pub data Visit { name: Text, trial: Trial }

// The study holds just these trials. The first three laws show that this is true however it's
// built, so the others cover any mix of recording and merging.
pub spec fn is_study_of(study: Study, visits: [Visit]) -> Bool {
  study.tally.wins == visits.count(visit => visit.trial.lead() > 0)
    and study.tally.losses == visits.count(visit => visit.trial.lead() < 0)
    and study.tally.ties == visits.count(visit => visit.trial.lead() == 0)
    and every name: Text { is_history_of(study.history_of(name), name, visits) }
}

pub spec fn is_history_of(history: History, name: Text, visits: [Visit]) -> Bool {
  history.wins == trials_of(name, :win, visits)
    and history.losses == trials_of(name, :loss, visits)
    and history.credited_ties == trials_of(name, :credited_tie, visits)
    and history.uncredited_ties == trials_of(name, :uncredited_tie, visits)
}

pub type Ending = win | loss | credited_tie | uncredited_tie

pub spec fn ending_of(trial: Trial) -> Ending {
  if trial.chosen_from(:a) == 0 and trial.chosen_from(:b) == 0 { return :uncredited_tie }
  if trial.lead() > 0 { :win } else if trial.lead() < 0 { :loss } else { :credited_tie }
}

pub spec fn trials_of(name: Text, ending: Ending, visits: [Visit]) -> Int {
  visits.count(visit => visit.name == name and ending_of(visit.trial) == ending)
}

pub proof fn a_new_study_has_no_trials() { claim is_study_of(Study.new(), []) }

pub fn recording_adds_the_trial(edit study: Study, visits: [Visit], visit: Visit) {
  proved require is_study_of(study, visits)

  claim is_study_of(study, if succeeds { visits + [visit] } else { visits })

  study.record(visit.name, visit.trial)
}

pub fn merging_joins_the_trials(edit study: Study, visits: [Visit], other: Study, more: [Visit]) {
  proved require is_study_of(study, visits) and is_study_of(other, more)

  claim is_study_of(study, if succeeds { visits + more } else { visits })

  study.merge(other)
}

// `visitors` claims that it counts each of these names as one of the four kinds.
pub proof fn each_visitor_is_named_once(study: Study, visits: [Visit], name: Text) {
  require is_study_of(study, visits)

  claim study.names().count_of(name) == Int(visits.any(visit => visit.name == name))

  named_once(study, name)
}

// The same trials, in any order, give the same tally, counts and verdict.
pub proof fn order_is_ignored(
  study: Study,
  visits: [Visit],
  other: Study,
  reordered: [Visit],
  risk: F64,
) {
  require is_study_of(study, visits) and is_study_of(other, reordered)
  require is_permutation(visits, reordered)

  claim other == study and other.tally == study.tally
  claim other.visitors() == study.visitors()
  claim if study.verdict(risk) returns verdict { identical(other.verdict(risk), verdict) }

  prove every name: Text { other.history_of(name) == study.history_of(name) }

  same_visitors(study, other)

  // The studies may have met their visitors in different orders, which changes no kind's count.
  permutation_filter(study.names(), other.names(), name => study.history_of(name).lead() > 0)
  permutation_filter(study.names(), other.names(), name => study.history_of(name).lead() < 0)
  permutation_filter(
    study.names(),
    other.names(),
    name => study.history_of(name).credited_trials() == 0,
  )
  prove other.visitors().for_a == study.visitors().for_a
  prove other.visitors().for_b == study.visitors().for_b
  prove other.visitors().silent == study.visitors().silent
}

// Mirroring every trial's owners exchanges the votes and the winner, and keeps the p-value.
pub proof fn mirroring_exchanges_the_sides(
  study: Study,
  visits: [Visit],
  other: Study,
  swapped: [Visit],
  risk: F64,
) {
  require is_study_of(study, visits) and is_study_of(other, swapped)
  require is_mirror_of(swapped, visits)

  claim if study.verdict(risk) returns verdict {
    other.verdict(risk).votes_for_a == verdict.votes_for_b
      and other.verdict(risk).votes_for_b == verdict.votes_for_a
      and (other.verdict(risk).winner == :a) == (verdict.winner == :b)
      and (other.verdict(risk).winner == :b) == (verdict.winner == :a)
      and identical(other.verdict(risk).p_value, verdict.p_value)
  }

  prove every name: Text {
    history = study.history_of(name)
    other.history_of(name) == History { ..history, wins: history.losses, losses: history.wins }
  } by {
    endings_mirror(visits, swapped, name)
  }

  same_visitors(study, other)
}

pub spec fn is_mirror_of(swapped: [Visit], visits: [Visit]) -> Bool {
  swapped.size == visits.size and every at, visit in visits {
    swapped[at].name == visit.name
      and swapped[at].trial.owners == visit.trial.owners.map(mirrored)
      and swapped[at].trial.chosen == visit.trial.chosen
  }
}
