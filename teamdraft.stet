// Compares two rankings by showing people one list that's drawn from both. This is known as
// team-draft interleaving.

pub module

// Trials and tallies are read from logs, so no value of one may stop the caller's program.
must not panic

import json { Json }
import ./binomial

part drafting, draft_rules, scoring, study, study_json, verdict, proofs/drafting, proofs/study
