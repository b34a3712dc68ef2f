// Compares two rankings by showing people one list that's drawn from both. This is known as
// team-draft interleaving.

pub module

import json { Json }

part drafting, draft_rules, scoring, proofs/drafting
