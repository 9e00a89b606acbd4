// Consultations for the tests to share.
import ./consultation {
  Consultation, Interpreter, Needs, Participant, PrintLanguage, SpareOrder, Table, Topic,
}
import ./plan { Draft, Guest, Plan }

pub fn numbered_topics(count: Size) -> List<Topic> {
  List.filled_by(count, at => Topic { name: "Topic {at + 1}" })
}

pub fn crowd(count: Size, needs: Needs = Needs {}) -> List<Participant> {
  List.filled_by(count, at => Participant { name: "Person {at + 1}", needs })
}

// With so few languages, seats and topics, generated people often compete for the same thing.
pub type Language = mapudungun | creole | sign
pub type Seats = Int where 1 <= it <= 6
pub type Few = Int where 0 <= it <= 3
pub type Wish = Int where 0 <= it <= 6

pub data SketchedNeeds { access: Bool, language: Language? }

fn SketchedNeeds.needs(self) -> Needs {
  Needs { access: @access, language: @language.map(language => "{language.name}") }
}

// A test can take a Sketch as a parameter, to be run on many small consultations.
pub data Sketch {
  extra_rounds: Few,
  extra_topics: Few,
  tables: List<(Seats, Bool)>,
  interpreters: List<Language>,
  participants: List<(SketchedNeeds, List<Wish>)>,
  spare_orders: List<(Few, SketchedNeeds)>,
}

pub fn Sketch.event(self) -> Consultation {
  rounds = 1 + @extra_rounds
  topics = numbered_topics(rounds + @extra_topics)
  var event = Consultation { rounds, topics, tables: [] }
  for (seats, is_accessible) in @tables { event.tables.push(Table { seats, is_accessible }) }
  for at, language in @interpreters {
    event.interpreters.push(Interpreter { name: "Interpreter {at + 1}", language: language.name })
  }

  for at, (sketched, drawn) in @participants {
    var wishes = List<Size>()
    for wish in drawn { wishes.push_unique(wish % topics.size) }
    event.participants.push(Participant {
      name: "Person {at + 1}",
      wishes,
      needs: sketched.needs(),
    })
  }

  for (count, sketched) in @spare_orders {
    event.spare_orders.push(SpareOrder { count, needs: sketched.needs() })
  }

  event
}

// A plan that was made by hand. Beto has an interpreter, Dalia lacks one, and Ana lacks an
// accessible table in round 2. One of the two spare cards has a seat, and table 3 is closed.
pub fn handmade_plan(print_in: PrintLanguage = :english) -> Plan {
  event = Consultation {
    title: "Cabildo <1>",
    print_in,
    rounds: 2,
    topics: [
      Topic { name: "Agua", question: "¿De quién es?" },
      Topic { name: "Salud" },
      Topic { name: "Vivienda" },
    ],
    tables: [
      Table { seats: 4, is_accessible: true, facilitator: "Rosa" },
      Table { seats: 2 },
      Table { seats: 2 },
    ],
    interpreters: [
      Interpreter { name: "Elisa", language: "Kreyòl" },
      Interpreter { name: "Iván", language: "Aymara" },
    ],
    participants: [
      Participant { name: "Dalia", wishes: [2, 0], needs: Needs { language: "LSCh" } },
      Participant { name: "Ana", wishes: [1], needs: Needs { access: true } },
      Participant { name: "Beto", needs: Needs { language: "Kreyòl" } },
      Participant { name: "Cai" },
    ],
    spare_orders: [SpareOrder { count: 2, needs: Needs { access: true } }],
  }

  routes: List<List<Size>> = [[1, 1], [0, 1], [0, 0], [1, 0]]
  var guests =
    List.filled_by(4, at => Guest { needs: event.participants[at].needs, route: routes[at] })
  guests.push(Guest { needs: Needs { access: true }, route: [0, 0] })
  Plan.of(event, Draft { guests, agendas: [[0, 1], [0, 1], []], stations: [0, none] })
    else panic("the plan keeps the rules")
}

// The same plan at revision 3. Ana's card is from revision 2, and table 2's rosters are from
// revision 3. The spare card that's left is the second.
pub fn revised_handmade_plan(print_in: PrintLanguage = :english) -> Plan {
  plan = handmade_plan(print_in)
  var edition = plan.edition
  edition.revision = 3
  edition.cards[1].revision = 2
  edition.cards[4].serial = 1
  edition.rosters[1] = 3
  Plan.of_edition(plan.event, plan.draft, edition) else panic("the seating is the same")
}

// Returns the words on each card or sheet of a document.
pub fn sections_of(html: Str) -> List<Text> {
  html.split_text("<section").list()[1..].map(section => words_of(section))
}

// Returns the words on each roster, and none from the page around it.
pub fn rosters_of(html: Str) -> List<Text> {
  rosters = html.split_text("<div class=\"roster\"").list()[1..]
  rosters.map(roster => words_of(roster.cut_text("</div>").0))
}

// Puts a space in place of each tag.
fn words_of(html: Str) -> Text {
  texts = html.split('<').map(piece => piece.cut('>').1 else "")
  texts.join(" ").words().list().join(" ")
}
