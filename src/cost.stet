// What a late change to a printed plan costs. Each field outranks all of those below it.
pub data Cost {
  lacks: Int = 0,           // Each need that isn't met, once for each round.
  spare_loss: Int = 0,      // The worth of the spare cards that are withdrawn.
  special_spares: Int = 0,  // How many of those were made for a need.
  early_lacks: Int = 0,     // The lacks again, weighing more for those who are listed first.
  moves: Int = 0,           // People whose route isn't the one that was printed.
  invitations: Int = 0,     // Interpreters at a table that they didn't have.
  wishes: Int = 0,          // The worth of the wishes that are granted, negated.
  neighbors: Int = 0,       // The different participants whom people meet, negated.
  meetings: Int = 0,        // All of their meetings, with the repeats.
}

pub Cost is Ordered

pub fn Cost.plus(self, other: Cost, times: Int = 1) -> Cost {
  Cost {
    lacks: @lacks + times * other.lacks,
    spare_loss: @spare_loss + times * other.spare_loss,
    special_spares: @special_spares + times * other.special_spares,
    early_lacks: @early_lacks + times * other.early_lacks,
    moves: @moves + times * other.moves,
    invitations: @invitations + times * other.invitations,
    wishes: @wishes + times * other.wishes,
    neighbors: @neighbors + times * other.neighbors,
    meetings: @meetings + times * other.meetings,
  }
}
