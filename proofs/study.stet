// Lemmas about a study.

part of teamdraft

proof fn within_the_sums(histories: Map<Text, History>, name: Text) {
  claim if histories.get(name) is some(one) {
    one.wins <= histories.values().sum(history => history.wins)
      and one.losses <= histories.values().sum(history => history.losses)
      and one.ties() <= histories.values().sum(history => history.ties())
  }
}
