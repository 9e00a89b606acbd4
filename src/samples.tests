// Needs, zones, consultations and plans for the tests to share.
import random
import ./allotment { Zone }
import ./consultation {
  Consultation, Interpreter, Needs, Participant, PrintLanguage, SpareOrder, Table, Topic,
}
import ./lists { indexes }
import ./plan { Draft, Guest, Plan }
import ./seats { Seat }

pub const needs_access = Needs { access: true }
pub const needs_kreyol = Needs { language: "Kreyòl" }
pub const needs_lsch = Needs { language: "LSCh" }

pub fn plain_zone(seats: Int) -> Zone { Zone { seats, is_accessible: false } }

pub fn accessible_zone(seats: Int) -> Zone { Zone { seats, is_accessible: true } }

pub fn kreyol_zone(seats: Int) -> Zone { Zone { ..plain_zone(seats), languages: ["Kreyòl"] } }

pub fn numbered_topics(count: Size) -> List<Topic> {
  List.filled_by(count, at => Topic { name: "Topic {at + 1}" })
}

pub fn crowd(count: Size, needs: Needs = Needs {}) -> List<Participant> {
  List.filled_by(count, at => Participant { name: "Person {at + 1}", needs })
}

// It has an interpreter for each of these languages.
pub fn one_round_event(
  tables: [Table],
  languages: [Str],
  participants: [Participant],
) -> Consultation {
  Consultation {
    rounds: 1,
    topics: numbered_topics(1),
    tables: copy tables,
    interpreters: languages.map(language => Interpreter { name: "Elisa", language }),
    participants: copy participants,
  }
}

pub fn seated_at(table: Size, count: Size, needs: Needs = Needs {}) -> List<Seat> {
  List.filled(count, Seat { needs, table })
}

// With so few languages, seats and topics, generated people often compete for the same thing.
pub type Language = mapudungun | creole | sign
pub type Seats = Int where 1 <= it <= 6
pub type Few = Int where 0 <= it <= 3
pub type Wish = Int where 0 <= it <= 6

pub data SketchedNeeds { access: Bool, language: Language? }

fn SketchedNeeds.needs(self) -> Needs {
  Needs { access: @access, language: @language.map(language => "{language.name}") }
}

// A test can take a Sketch as a parameter, to be run on many small consultations.
pub data Sketch {
  extra_rounds: Few,
  extra_topics: Few,
  tables: List<(Seats, Bool)>,
  interpreters: List<Language>,
  participants: List<(SketchedNeeds, List<Wish>)>,
  spare_orders: List<(Few, SketchedNeeds)>,
}

pub fn Sketch.event(self) -> Consultation {
  rounds = 1 + @extra_rounds
  topics = numbered_topics(rounds + @extra_topics)
  var event = Consultation { rounds, topics, tables: [] }
  for (seats, is_accessible) in @tables { event.tables.push(Table { seats, is_accessible }) }
  for at, language in @interpreters {
    event.interpreters.push(Interpreter { name: "Interpreter {at + 1}", language: language.name })
  }

  for at, (sketched, drawn) in @participants {
    var wishes = List<Size>()
    for wish in drawn { wishes.push_unique(wish % topics.size) }
    event.participants.push(Participant {
      name: "Person {at + 1}",
      wishes,
      needs: sketched.needs(),
    })
  }

  for (count, sketched) in @spare_orders {
    event.spare_orders.push(SpareOrder { count, needs: sketched.needs() })
  }

  event
}

// A plan that was made by hand. Beto has an interpreter, Dalia lacks one, and Ana lacks an
// accessible table in round 2. One of the two spare cards has a seat, and table 3 is closed.
pub fn handmade_plan(print_in: PrintLanguage = :english) -> Plan {
  event = Consultation {
    title: "Cabildo <1>",
    print_in,
    rounds: 2,
    topics: [
      Topic { name: "Agua", question: "¿De quién es?" },
      Topic { name: "Salud" },
      Topic { name: "Vivienda" },
    ],
    tables: [
      Table { seats: 4, is_accessible: true, facilitator: "Rosa" },
      Table { seats: 2 },
      Table { seats: 2 },
    ],
    interpreters: [
      Interpreter { name: "Elisa", language: "Kreyòl" },
      Interpreter { name: "Iván", language: "Aymara" },
    ],
    participants: [
      Participant { name: "Dalia", wishes: [2, 0], needs: needs_lsch },
      Participant { name: "Ana", wishes: [1], needs: needs_access },
      Participant { name: "Beto", needs: needs_kreyol },
      Participant { name: "Cai" },
    ],
    spare_orders: [SpareOrder { count: 2, needs: needs_access }],
  }

  routes: List<List<Size>> = [[1, 1], [0, 1], [0, 0], [1, 0]]
  var guests =
    List.filled_by(4, at => Guest { needs: event.participants[at].needs, route: routes[at] })
  guests.push(Guest { needs: needs_access, route: [0, 0] })
  Plan.of(event, Draft { guests, agendas: [[0, 1], [0, 1], []], stations: [0, none] })
    else panic("the plan keeps the rules")
}

// The same plan at revision 3. Ana's card is from revision 2, and table 2's rosters are from
// revision 3. The spare card that's left is the second.
pub fn revised_handmade_plan(print_in: PrintLanguage = :english) -> Plan {
  plan = handmade_plan(print_in)
  var edition = plan.edition
  edition.revision = 3
  edition.cards[1].revision = 2
  edition.cards[4].serial = 1
  edition.rosters[1] = 3
  Plan.of_edition(plan.event, plan.draft, edition) else panic("the seating is the same")
}

// Returns the words on each card or sheet of a document.
pub fn sections_of(html: Str) -> List<Text> {
  html.split_text("<section").list()[1..].map(section => words_of(section))
}

// Returns the words on each roster, and none from the page around it.
pub fn rosters_of(html: Str) -> List<Text> {
  rosters = html.split_text("<div class=\"roster\"").list()[1..]
  rosters.map(roster => words_of(roster.cut_text("</div>").0))
}

// Puts a space in place of each tag.
fn words_of(html: Str) -> Text {
  texts = html.split('<').map(piece => piece.cut('>').1 else "")
  texts.join(" ").words().list().join(" ")
}

const drawn_languages: List<Text> = ["Aymara", "Aymara", "LSCh"]

fn drawn_needs(edit rng: random.Rng, rate: F64) -> Needs {
  language = rng.choice(drawn_languages)
  Needs { access: rng.chance(rate), language: if rng.chance(rate) { language } else { none } }
}

pub fn drawn_person(edit rng: random.Rng, name: Str, topics: Size, need_rate: F64) -> Participant {
  wishes = rng.sample(indexes(topics), rng.below(3))
  Participant { name, wishes, needs: drawn_needs(edit rng, need_rate) }
}

// A room of a few sizes of table, from half empty to full, where few or most people have needs.
pub fn drawn_event(edit rng: random.Rng) -> Consultation {
  rounds = rng.between(1, 3)
  topics = numbered_topics(rounds * rng.between(1, 3))
  sizes = List.filled_by(rng.between(1, 3), _ => rng.between(2, 10))
  tables = List.filled_by(rng.between(2, 8), _ => Table {
    seats: sizes[rng.below(sizes.size)],
    is_accessible: rng.chance(0.4),
  })

  var event = Consultation { rounds, topics, tables }
  for at in 0..rng.below(2) * rng.between(1, 3) {
    event.interpreters.push(Interpreter {
      name: "Interpreter {at + 1}",
      language: drawn_languages[at],
    })
  }

  need_rate = rng.float() * 0.6
  for at in 0..rng.between(event.seat_count() / 2, event.seat_count()) {
    event.participants.push(drawn_person(edit rng, "Person {at + 1}", topics.size, need_rate))
  }

  event.spare_orders.push(SpareOrder { count: rng.below(6) })
  event.spare_orders.push(SpareOrder { count: rng.below(2), needs: drawn_needs(edit rng, 0.5) })
  event
}

// A small room that's all but full. It keeps the rules, but is odder than the planner's: people sit
// at random, so many lack something, and interpreters are often there just for a spare card.
pub fn drawn_plan(edit rng: random.Rng) -> Plan {
  rounds = rng.between(1, 3)
  topics = numbered_topics(rounds + rng.below(3))
  tables = List.filled_by(rng.between(2, 4), _ => Table {
    seats: rng.between(2, 5),
    is_accessible: rng.chance(0.5),
  })

  var event = Consultation { rounds, topics, tables }
  var draft = Draft {
    guests: [],
    agendas: tables.map(_ => rng.sample(indexes(topics.size), rounds)),
    stations: [],
  }

  for at in 0..rng.below(4) {
    language = drawn_languages[at]
    table: Size? = rng.below(tables.size)
    event.interpreters.push(Interpreter { name: "Interpreter {at + 1}", language })
    draft.stations.push(
      if rng.chance(0.6) and not draft.stations.has(table) { table } else { none }
    )
  }

  for at in 0..30 {
    var next_event = event, next_draft = draft
    person = drawn_person(edit rng, "Person {at + 1}", topics.size, need_rate: 0.3)
    route = List.filled_by(rounds, _ => Size(rng.below(tables.size)))
    if draft.guests.size < event.participants.size + 3 and rng.chance(0.4) {
      next_event.spare_orders.push(SpareOrder { count: 1, needs: person.needs })
      next_draft.guests.push(Guest { needs: person.needs, route })
    } else {
      next_draft.guests.insert(event.participants.size, Guest { needs: person.needs, route })
      next_event.participants.push(person)
    }

    if Plan.of(next_event, next_draft) is none { continue }
    event = next_event
    draft = next_draft
  }

  for at, edit station in draft.stations {
    if not has_listener(draft.guests, event.interpreters[at], station) { station = none }
  }

  Plan.of(event, draft) else panic("each guest was checked")
}

// Some of a plan's interpreters cancel or change their language, and others step in.
pub fn drawn_interpreters(edit rng: random.Rng, printed: Plan) -> List<Interpreter> {
  var interpreters = printed.event.interpreters.filter(_ => rng.chance(0.5))
  for edit interpreter in interpreters {
    if rng.chance(0.15) { interpreter.language = drawn_languages[rng.below(3)] }
  }

  for at in 0..rng.below(3) {
    interpreters.push(Interpreter {
      name: "Colleague {at + 1}",
      language: drawn_languages[rng.below(3)],
    })
  }

  rng.shuffle(edit interpreters)
  interpreters
}

pub fn has_listener(guests: [Guest], interpreter: Interpreter, station: Size?) -> Bool {
  station is some(table)
    and guests.any(guest => guest.needs.language == interpreter.language and guest.route.has(table))
}
