// Consultations for the tests to share.
import ./consultation { Consultation, Interpreter, Needs, Participant, SpareOrder, Table, Topic }

pub fn numbered_topics(count: Size) -> List<Topic> {
  List.filled_by(count, at => Topic { name: "Topic {at + 1}" })
}

pub fn crowd(count: Size, needs: Needs = Needs {}) -> List<Participant> {
  List.filled_by(count, at => Participant { name: "Person {at + 1}", needs })
}

// With so few languages, seats and topics, generated people often compete for the same thing.
pub type Language = mapudungun | creole | sign
pub type Seats = Int where 1 <= it <= 6
pub type Few = Int where 0 <= it <= 3
pub type Wish = Int where 0 <= it <= 6

pub data SketchedNeeds { access: Bool, language: Language? }

fn SketchedNeeds.needs(self) -> Needs {
  Needs { access: @access, language: @language.map(language => "{language.name}") }
}

// A test can take a Sketch as a parameter, to be run on many small consultations.
pub data Sketch {
  extra_rounds: Few,
  extra_topics: Few,
  tables: List<(Seats, Bool)>,
  interpreters: List<Language>,
  participants: List<(SketchedNeeds, List<Wish>)>,
  spare_orders: List<(Few, SketchedNeeds)>,
}

pub fn Sketch.event(self) -> Consultation {
  rounds = 1 + @extra_rounds
  topics = numbered_topics(rounds + @extra_topics)
  var event = Consultation { rounds, topics, tables: [] }
  for (seats, is_accessible) in @tables { event.tables.push(Table { seats, is_accessible }) }
  for at, language in @interpreters {
    event.interpreters.push(Interpreter { name: "Interpreter {at + 1}", language: language.name })
  }

  for at, (sketched, drawn) in @participants {
    var wishes = List<Size>()
    for wish in drawn { wishes.push_unique(wish % topics.size) }
    event.participants.push(Participant {
      name: "Person {at + 1}",
      wishes,
      needs: sketched.needs(),
    })
  }

  for (count, sketched) in @spare_orders {
    event.spare_orders.push(SpareOrder { count, needs: sketched.needs() })
  }

  event
}
