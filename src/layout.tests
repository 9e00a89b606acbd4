import ./consultation { Table }
import ./samples { crowd, one_round_event }

expect lay_out(one_round_event([Table { seats: 2 }], [], crowd(3))) is none
