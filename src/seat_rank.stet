// Decides which seats the route search tries first. Lower is better, and each field outranks all of
// those below it. The ranks of a route's seats don't add up to its Cost, since one withdrawal or
// one interpreter may do for several rounds.
import ./cost { Discomfort }
import ./matching { Additive }

pub data SeatRank {
  lacks: Int = 0,
  // Zero just if no spare card has to go for the seat. Otherwise it's a guess at how many do.
  crowding: Int = 0,
  invited_rounds: Int = 0,  // Rounds that count on an interpreter away from their baseline table.
  discomfort: Discomfort = Discomfort {},
}

pub SeatRank is Ordered

pub SeatRank is Additive {
  fn plus(self, other: SeatRank, times: Int) -> SeatRank {
    SeatRank {
      lacks: @lacks + times * other.lacks,
      crowding: @crowding + times * other.crowding,
      invited_rounds: @invited_rounds + times * other.invited_rounds,
      discomfort: @discomfort.plus(other.discomfort, times),
    }
  }
}
