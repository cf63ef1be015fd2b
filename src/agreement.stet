// How well two records agree on a field.
pub type Agreement =
  // They're equal once they're normalized.
  | same
  // One given name is short for the other, or both are short for the same one.
  | nickname
  // They're a typing error apart.
  | typo
  // They may be the same, but too little is known: "R. Smith", a new family name, or just a town.
  | partial
  // The names are close, but in a way that two relatives' are: Mario and Maria, or Jr and Sr.
  | lookalike
  // They have nothing in common.
  | different
