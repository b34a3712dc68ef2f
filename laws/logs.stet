// Laws about what's written as JSON.

import json
import ../teamdraft { Owner, Study, Tally, Trial }

// What's logged as JSON reads back unchanged.
pub proof fn logs_read_back(owners: List<Owner>, trial: Trial, total: Tally) {
  claim json.try_decode<List<Owner>>(json.encode(owners)) == owners
  claim json.try_decode<Trial>(json.encode(trial)) == trial
  claim json.try_decode<Tally>(json.encode(total)) == total
}

pub proof fn studies_read_back(study: Study) {
  claim json.try_decode<Study>(json.encode(study)) == study
}
