// The organizers' report: what's short, how well the groups mix, and how to set up the room.
import ./consultation { Need, Needs, Participant }
import ./plan { Plan, Shortage, SpareShortage }

pub fn report(plan: Plan) -> Text {
  // Whoever goes without an interpreter or an accessible table is named, with what they lack.
  claim every guest in 0..plan.draft.guests.size {
    every need in Need.all {
      every round in 0..plan.event.rounds {
        if plan.goes_without(guest, need, round) { names_as_lacking(result, plan, guest, need) }
      }
    }
  }

  // So is whoever sits alone, with the round and the table.
  claim every guest in 0..plan.event.participants.size {
    every round in 0..plan.event.rounds {
      if plan.sits_alone(guest, round) { result.contains(alone_line(plan, guest, round)) }
    }
  }

  // No line about a shortage is left out.
  claim every line in shortage_lines(plan) { result.contains(line) }

  shortages = shortage_lines(plan)
  verdict: Text = if shortages.is_empty() { "No shortages." } else { "SHORTAGES" }
  above = heading_lines(plan) + ["", verdict]
  figures = mixing_lines(plan) + alone_lines(plan) + topic_lines(plan)
  below = [""] + figures + [""] + room_lines(plan)
  text_of(above + shortages + below)
}

spec fn names_as_lacking(text: [u8], plan: Plan, guest: Size, need: Need) -> Bool {
  plan.event.participants.get(guest) is some(person) and text.contains(lack_words(person, need))
}

spec fn lack_words(person: Participant, need: Need) -> [u8] {
  match need {
    :access => "- " + person.name + " has no accessible table in "
    :interpreter =>
      "- " + person.name + " has no " + (person.needs.language else "") + " interpreter in "
  }
}

fn text_of(lines: [Text]) -> Text {
  claim every line in lines { result.contains(line) }

  lines.join("\n") + "\n"
}

fn heading_lines(plan: Plan) -> List<Text> {
  counts = [
    plan.event.participants.size.with_noun("participant", "participants"),
    plan.spares().size.with_noun("spare card", "spare cards"),
    plan.open_tables().size.with_noun("table", "tables"),
    plan.event.rounds.with_noun("round", "rounds"),
  ]
  revision: Text = if plan.edition.revision == 1 {
    ""
  } else {
    ", revision {plan.edition.revision}"
  }

  ["{plan.event.title} (plan {plan.code()}{revision})", counts.join(", ")]
}

// Returns a line for each participant's need that isn't met, and each kind of spare card that's
// short.
pub fn shortage_lines(plan: Plan) -> List<Text> {
  claim result.is_empty() == not plan.has_shortage()
  claim every guest in 0..plan.draft.guests.size {
    every need in Need.all {
      every round in 0..plan.event.rounds {
        if plan.goes_without(guest, need, round) {
          any line in result { names_as_lacking(line, plan, guest, need) }
        }
      }
    }
  }

  plan.shortages().map(shortage => describe_shortage(plan, shortage))
    + plan.spare_shortages().map(shortage => describe_spare_shortage(shortage))
}

fn describe_spare_shortage(shortage: SpareShortage) -> Text {
  SpareShortage { needs, ordered, seated } = shortage
  "- Spare cards{describe_needs(needs)}: {ordered} asked for, {seated} seated."
}

fn describe_shortage(plan: Plan, shortage: Shortage) -> Text {
  claim names_as_lacking(result, plan, shortage.guest, shortage.need)

  participant = plan.event.participants[shortage.guest]
  rounds = "{if shortage.rounds.size == 1 { "round" } else { "rounds" }} {numbers(shortage.rounds)}"
  match shortage.need {
    :access => "- {participant.name} has no accessible table in {rounds}."
    :interpreter => {
      language = participant.needs.language else panic("only a need can go unmet")
      is_listed = plan.event.interpreters.any(interpreter => interpreter.language == language)
      reason = if is_listed { "There's no suitable seat beside one" } else { "None is listed" }
      "- {participant.name} has no {language} interpreter in {rounds}. {reason}."
    }
  }
}

fn describe_needs(needs: Needs) -> Text {
  var words = List<Text>()
  if needs.access { words.push("accessible") }
  if needs.language is some(language) { words.push(language) }
  if words.is_empty() { "" } else { " ({words.join(", ")})" }
}

fn numbers(indexes: [Size]) -> Text { indexes.map(at => "{at + 1}").join(", ") }

// These figures leave out the spare cards, which may never be used.
fn mixing_lines(plan: Plan) -> List<Text> {
  rosters = List.filled_by(plan.event.tables.size, table => {
    List.filled_by(plan.event.rounds, round => plan.roster(table, round))
  })

  var neighbor_counts = List<Int>(), repeat_pairs = 0
  for guest in 0..plan.event.participants.size {
    var meetings = Map<Size, Int>()
    for round, table in plan.draft.guests[guest].route {
      for other in rosters[table][round] {
        if other != guest and not plan.is_spare(other) { meetings.increment(other) }
      }
    }

    neighbor_counts.push(meetings.size)
    repeat_pairs += meetings.count((other, times) => other < guest and times > 1)
  }

  (some(fewest), some(most)) = (neighbor_counts.min(), neighbor_counts.max()) else return []
  average = F64(neighbor_counts.sum()) / F64(neighbor_counts.size)
  [
    "Different neighbors per person: {average.to_fixed(1)} on average, from {fewest} to {most}",
    "Pairs who meet more than once: {repeat_pairs}",
  ]
}

fn alone_lines(plan: Plan) -> List<Text> {
  claim every guest in 0..plan.event.participants.size {
    every round in 0..plan.event.rounds {
      if plan.sits_alone(guest, round) { result.has(alone_line(plan, guest, round)) }
    }
  }

  // It calls nobody else alone.
  claim every line in result {
    any round in 0..plan.event.rounds {
      any guest in 0..plan.event.participants.size {
        plan.sits_alone(guest, round) and line == alone_line(plan, guest, round)
      }
    }
  }

  var lines = List<Text>()
  for round in 0..plan.event.rounds {
    for guest in plan.lone_sitters(round) { lines.push(alone_line(plan, guest, round)) }
  }

  lines
}

fn alone_line(plan: Plan, guest: Size, round: Size) -> Text {
  table = plan.draft.guests[guest].route[round]
  "Alone in round {round + 1}: {plan.event.participants[guest].name}, at table {table + 1}"
}

fn topic_lines(plan: Plan) -> List<Text> {
  var discussed = Set<Size>(), wishers = 0, favorites = 0, possible = 0, granted = 0
  for guest, participant in plan.event.participants {
    route = plan.draft.guests[guest].route
    topics = List.filled_by(route.size, round => plan.draft.agendas[route[round]][round])
    discussed.extend(topics)
    favorite = participant.wishes.first() else continue
    wishers += 1
    if topics.has(favorite) { favorites += 1 }
    possible += min(participant.wishes.size, plan.event.rounds)
    granted += participant.wishes.count(wish => topics.has(wish))
  }

  var lines = List<Text>()
  if wishers > 0 {
    lines.push("First choices granted: {favorites} of {wishers}")
    lines.push("All choices granted: {granted} of {possible}")
  }

  for at, topic in plan.event.topics {
    if not discussed.has(at) { lines.push("Nobody discusses: {topic.name}") }
  }

  lines
}

fn room_lines(plan: Plan) -> List<Text> {
  var lines = List<Text>()
  for at, table in plan.event.tables {
    var facts: List<Text> = [table.seats.with_noun("seat", "seats")]
    if table.is_accessible { facts.push("accessible") }
    if table.facilitator is some(name) { facts.push("led by {name}") }
    for interpreter in plan.interpreters_at(at) {
      facts.push("{interpreter.name} interprets {interpreter.language}")
    }

    topics = plan.draft.agendas[at].map(topic => plan.event.topics[topic].name)
    lines.push("Table {at + 1}: {facts.join(", ")}")
    lines.push(if topics.is_empty() { "  not needed" } else { "  {topics.join(" > ")}" })
  }

  for at, interpreter in plan.event.interpreters {
    if plan.draft.stations[at] is none {
      lines.push("{interpreter.name} ({interpreter.language}) has no table.")
    }
  }

  lines
}
