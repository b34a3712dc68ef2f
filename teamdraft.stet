// Compares two rankings by showing people one list that's drawn from both. This is known as
// team-draft interleaving.

pub module

part drafting, scoring
