// What a late change to a printed plan costs. These are all totals. Lower is better, and each field
// outranks all of those below it.
pub data Cost { harm: Harm, discomfort: Discomfort = Discomfort {} }

pub data Harm {
  lacks: Int = 0,           // Each need that isn't met, once for each round.
  spare_loss: Int = 0,      // The worth of the spare cards that are withdrawn.
  special_spares: Int = 0,  // How many of those were made for a need.
  early_lacks: Int = 0,     // The lacks again, weighing more for those who are listed first.
  moves: Int = 0,           // People whose route isn't the one that was printed.
  invitations: Int = 0,     // Interpreters at a table that they don't have in the baseline.
}

pub data Discomfort {
  wishes: Int = 0,     // The worth of the wishes that are granted, negated.
  neighbors: Int = 0,  // The different participants whom people meet, negated.
  meetings: Int = 0,   // All of their meetings, with the repeats.
}

pub Cost is Ordered
pub Harm is Ordered
pub Discomfort is Ordered

pub fn Cost.plus(self, other: Cost) -> Cost {
  Cost { harm: @harm.plus(other.harm), discomfort: @discomfort.plus(other.discomfort) }
}

pub fn Harm.plus(self, other: Harm) -> Harm {
  Harm {
    lacks: @lacks + other.lacks,
    spare_loss: @spare_loss + other.spare_loss,
    special_spares: @special_spares + other.special_spares,
    early_lacks: @early_lacks + other.early_lacks,
    moves: @moves + other.moves,
    invitations: @invitations + other.invitations,
  }
}

pub fn Discomfort.plus(self, other: Discomfort, times: Int = 1) -> Discomfort {
  Discomfort {
    wishes: @wishes + times * other.wishes,
    neighbors: @neighbors + times * other.neighbors,
    meetings: @meetings + times * other.meetings,
  }
}
