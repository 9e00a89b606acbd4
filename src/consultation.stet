// What the organizers list: topics, tables, interpreters, participants and spare cards.
// Everything refers to a topic or a table by its index, which is one less than its printed number.

pub type Count = Int where 0 <= it <= 0xffff_ffff
pub type PositiveCount = Int where 1 <= it <= 0xffff_ffff

pub data Topic { name: Text, question: Text? = none }

// The seats are for participants, spare cards and interpreters. The facilitator's is extra.
pub data Table { seats: PositiveCount, is_accessible: Bool = false, facilitator: Text? = none }

// A language has one spelling throughout a consultation, so languages can be compared with `==`.
// Both it and an interpreter's name keep their spellings in a revision, so interpreters can be too.
pub data Interpreter { name: Text, language: Text }

pub type Need = access | interpreter
pub data Needs { access: Bool = false, language: Text? = none }

// The wishes are topics, with the favorite first.
pub data Participant { name: Text, wishes: List<Size> = [], needs: Needs = Needs {} }

// How much it matters that they get a topic, where meeting a neighbor again costs 1.
pub fn Participant.worth_of(self, topic: Size) -> Int {
  rank = @wishes.find(topic) else return 0
  match rank {
    0 => 5
    1 => 4
    else => 3
  }
}

// A request for spare cards whose routes meet these needs. It's no shortage if optional ones don't
// fit.
pub data SpareOrder { count: Count, needs: Needs = Needs {}, is_optional: Bool = false }

// The language of what's handed out.
pub type PrintLanguage = spanish | english

pub data Consultation {
  title: Text = "",
  print_in: PrintLanguage = :spanish,
  rounds: PositiveCount,
  topics: List<Topic>,
  tables: List<Table>,
  interpreters: List<Interpreter> = [],
  participants: List<Participant> = [],
  spare_orders: List<SpareOrder> = [],
}

pub fn Consultation.seat_count(self) -> Int { @tables.sum(table => Int(table.seats)) }

// An event that orders no spare cards gets one for every ten participants, as far as seats go.
pub fn Consultation.order_usual_spares(edit self) {
  if not @spare_orders.is_empty() { return }
  @spare_orders.push(SpareOrder { count: @participants.size.ceil_div(10), is_optional: true })
}
