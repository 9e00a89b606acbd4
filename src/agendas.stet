// Assigns topics to tables. No table has a topic twice, so someone who stayed at their home table
// would never repeat one. That's why there's always a plan, however full the room is.
import ./allotment { Zone }
import ./consultation { Consultation, Needs }
import ./lists { indexes }
import ./seats { Seat, headcounts }

// When the tables that share a topic discuss it.
pub type Timing =
  | together   // In the same round, which leaves people freest to move.
  | staggered  // In different rounds, which lets more people get all of their wishes.

// Returns each table's topic for each round. A table where nobody sits has none.
pub fn assign_topics(
  event: Consultation,
  zones: [Zone],
  homes: [Seat],
  timing: Timing,
) -> List<List<Size>> {
  require event.topics.size >= event.rounds

  // For each topic, how many tables have it in each round.
  var tallies = List.filled(event.topics.size, List.filled(event.rounds, 0))
  var agendas = List<List<Size>>()
  for topics in choose_topics(event, zones, homes) {
    agenda = put_in_order(topics, tallies, timing)
    for round, topic in agenda { tallies[topic][round] += 1 }
    agendas.push(agenda)
  }

  agendas
}

// Gives topics seats in proportion to the wishes for them, and each topic a table if there are
// enough to go around.
fn choose_topics(event: Consultation, zones: [Zone], homes: [Seat]) -> List<List<Size>> {
  var unseated_wishes = List.filled(event.topics.size, 0)
  for participant in event.participants {
    for topic in participant.wishes.first_items(event.rounds) { unseated_wishes[topic] += 1 }
  }

  counts = headcounts(homes, zones.size)
  votes = votes_of_the_tied(event, zones, homes)
  tables = indexes(zones.size).filter(table => counts[table] > 0)
  var chosen = List.filled(zones.size, List<Size>())
  var undiscussed = Set.of(indexes(event.topics.size)), sessions_left = tables.size * event.rounds
  for table in tables.sorted_by(table => (-votes[table].sum(), -counts[table])) {
    var choices = indexes(event.topics.size)
    for _ in 0..event.rounds {
      is_last_chance = undiscussed.size >= sessions_left
      best = choices.find_min_by(topic => {
        (
          is_last_chance and not undiscussed.has(topic),
          -votes[table][topic],
          -unseated_wishes[topic],
        )
      }) else panic("there's a topic for each round")

      topic = choices.remove(best)
      chosen[table].push(topic)
      unseated_wishes[topic] -= counts[table]
      _ = undiscussed.swap_remove(topic)
      sessions_left -= 1
    }
  }

  chosen
}

// Someone whose needs tie them to a few tables can't go to their topics, so the topics come to
// them. Returns how much each topic is worth to those who are tied to each table.
fn votes_of_the_tied(event: Consultation, zones: [Zone], homes: [Seat]) -> List<List<Int>> {
  var votes = List.filled(zones.size, List.filled(event.topics.size, 0))
  open_tables = zones.count(zone => zone.seats > 0)
  for at, participant in event.participants {
    if participant.needs == Needs {} { continue }
    home = homes[at].table
    choices = zones.count(zone => {
      zone.seats > 0 and zone.serves_as_well_as(zones[home], participant.needs)
    })

    if choices > event.rounds or choices == open_tables { continue }
    for topic in participant.wishes { votes[home][topic] += participant.worth_of(topic) }
  }

  votes
}

// Gives each of a table's topics a round, going by when the tables before it have them.
fn put_in_order(topics: [Size], tallies: [List<Int>], timing: Timing) -> List<Size> {
  var pairs = topics.flat_map(topic => indexes(topics.size).map(round => (topic, round)))
  pairs.sort_by(((topic, round)) => {
    tally = tallies[topic][round]
    (
      match timing {
        :together => -tally
        :staggered => tally
      },
      topic,
    )
  })

  var agenda: List<Size?> = List.filled(topics.size, none), placed = Set<Size>()
  for (topic, round) in pairs {
    if agenda[round] is none and placed.add(topic) { agenda[round] = topic }
  }

  agenda.map(topic => topic else panic("there are as many topics as rounds"))
}
