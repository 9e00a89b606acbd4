import random
import ./consultation { Needs, Table }
import ./late_model { after_handover }
import ./samples {
  crowd, drawn_interpreters, drawn_person, drawn_plan, needs_kreyol, numbered_topics,
}

fn speakers(names: [Str]) -> List<Interpreter> {
  names.map(name => Interpreter { name, language: "Kreyòl" })
}

// Luc, Paul and Rose are at tables 3, 2 and 1, and Yves has none. Everyone needs one of them.
fn room(people: [List<Size>], spares: [List<Size>] = []) -> Plan {
  event = Consultation {
    rounds: 2,
    topics: numbered_topics(2),
    tables: List.filled(3, Table { seats: 5 }),
    interpreters: speakers(["Luc", "Paul", "Rose", "Yves"]),
    participants: crowd(people.size, needs_kreyol),
  }

  guests = (people + spares).map(route => Guest { needs: needs_kreyol, route })
  Plan.of(event, Draft { guests, agendas: List.filled(3, [0, 1]), stations: [2, 1, 0, none] })
    else panic("the room keeps the rules")
}

fn with_speakers(printed: Plan, names: [Str]) -> Handover {
  hand_over(printed, Consultation { ..printed.event, interpreters: speakers(names) })
}

test "tables with more listeners come first, then lower numbers, and interpreters go as listed" {
  printed = room([[0, 0], [1, 2], [2, 2]])
  expect with_speakers(printed, ["Marie"]).baseline.draft.stations == [2]
  expect with_speakers(printed, ["Marie", "Yves"]).baseline.draft.stations == [2, 0]
  expect with_speakers(printed, ["Yves", "Marie", "B", "A"]).baseline.draft.stations
    == [2, 0, 1, none]

  // A listener counts once, however many rounds they stay.
  expect with_speakers(room([[0, 1], [2, 2]]), ["Marie"]).baseline.draft.stations == [0]
}

test "an interpreter whose listeners have left takes over, but not a table with no listener" {
  printed = room([[2, 2], [1, 1], [0, 0]])
  event = Consultation {
    ..printed.event,
    interpreters: speakers(["Paul", "Marie"]),
    participants: crowd(1, needs_kreyol),
  }

  expect hand_over(printed, event).baseline.draft.stations == [2, none]
}

test "one whose language changed is gone, and new" {
  printed = room([[2, 2], [1, 1], [0, 0]])
  var event = copy printed.event
  event.interpreters[0].language = "LSCh"
  expect hand_over(printed, event).baseline.draft.stations == [none, 1, 0, 2]
}

test "a spare card is a listener, and is withdrawn if nobody takes over" {
  printed = room([[0, 0]], spares: [[0, 1], [2, 2], [2, 2]])
  expect with_speakers(printed, ["Rose", "Marie", "Yves"]).spares == [1, 2, 3]

  short = with_speakers(printed, ["Rose", "Marie"])
  expect short.baseline.draft.stations == [0, 2] and short.spares == [2, 3]
  expect short.baseline.edition.cards.map(stamp => stamp.serial) == [0, 1, 2]
}

test "the handover is the model's, in 2,000 rooms" {
  set_time_limit(120s)
  for seed in 0..2000 {
    var rng = random.new(seed)
    printed = drawn_plan(edit rng)
    var event = copy printed.event
    event.interpreters = drawn_interpreters(edit rng, printed)
    event.participants.retain(_ => rng.chance(0.8))
    for edit person in event.participants {
      if rng.chance(0.3) {
        person = drawn_person(edit rng, person.name, 1, need_rate: 0.7)
      }
    }

    expect hand_over(printed, event).baseline.draft == after_handover(printed, event).draft
  }
}
