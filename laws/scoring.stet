// Laws about credit and tallies.

import ../teamdraft { Tally, Trial, tally }
import ./terms { mirrored }

// With the owners mirrored, the same choices earn each ranking what the other had.
pub proof fn mirrored_owners_mirror_the_credit(trial: Trial, swapped: Trial) {
  require swapped.owners == trial.owners.map(mirrored) and swapped.chosen == trial.chosen

  claim if trial.credit() returns credit {
    swapped.credit().a == credit.b and swapped.credit().b == credit.a
  }
}

// Wherever a batch is split, tallying the parts and merging them gives the tally of the whole.
pub fn tally_in_parts(trials: [Trial], split: Size) -> Tally {
  require split <= trials.size

  claim succeeds == (tally(trials) succeeds)
  claim if succeeds { result == tally(trials) }

  var total = tally(trials[..split])
  total.merge(tally(trials[split..]))
  total
}
