import ./consultation { Participant }
import ./samples { Language, Sketch, needs_access, numbered_topics }

// The participants sit in pairs, and only the last table is accessible.
fn agendas_for(
  rounds: Size,
  topic_count: Size,
  participants: [Participant],
  timing: Timing = :together,
) -> List<List<Size>> {
  topics = numbered_topics(topic_count)
  event = Consultation { rounds, topics, tables: [], participants: copy participants }
  table_count = participants.size / 2
  zones = List.filled_by(table_count, at => Zone { seats: 2, is_accessible: at == table_count - 1 })
  homes = List.filled_by(participants.size, at => {
    Seat { needs: participants[at].needs, table: at / 2 }
  })

  assign_topics(event, zones, homes, timing)
}

fn wishing(count: Size, wishes: [Size], needs: Needs = Needs {}) -> List<Participant> {
  List.filled(count, Participant { name: "Ana", wishes: copy wishes, needs })
}

test "a topic's tables have it together or one after another" {
  expect agendas_for(3, 3, wishing(6, [])) == [[0, 1, 2], [0, 1, 2], [0, 1, 2]]
  expect agendas_for(2, 2, wishing(4, []), :staggered) == [[0, 1], [1, 0]]
}

test "a popular topic gets more tables, but every topic gets one" {
  expect agendas_for(1, 2, wishing(6, [1]) + wishing(2, [0])) == [[1], [1], [0], [1]]
  expect agendas_for(1, 3, wishing(8, [2])) == [[2], [2], [0], [1]]
}

test "with too few tables for the topics, the least wanted are left out" {
  expect agendas_for(2, 4, wishing(2, [3, 1])) == [[1, 3]]
}

test "topics come to those who can't leave their table" {
  participants = wishing(4, [0]) + wishing(2, [2], needs_access)
  expect agendas_for(1, 3, participants) == [[0], [1], [2]]
}

test "a need that rules out no table changes no topic" (sketch: Sketch, is_met: Bool) {
  event = sketch.event()
  languages: List<Text> = if is_met { Language.all.map(language => "{language.name}") } else { [] }
  zones = List.filled(each(1..=3), Zone {
    seats: event.participants.size,
    is_accessible: is_met,
    languages,
  })

  homes = List.filled_by(event.participants.size, at => {
    Seat { needs: event.participants[at].needs, table: at % zones.size }
  })

  var needless = copy event
  for edit participant in needless.participants { participant.needs = Needs {} }
  expect assign_topics(event, zones, homes, :together)
    == assign_topics(needless, zones, homes, :together)
}
