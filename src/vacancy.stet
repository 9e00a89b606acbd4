// The free seats of a room whose topics are settled, and how many more people they can take.
//
// That isn't just their number, since nobody may repeat a topic. By König's theorem, n people fit
// just if n free seats can be picked in every round, with no topic on more than n of them in all.
import graph
import ./matching { cheapest_topics }

pub data Vacancy {
  agendas: Frozen<List<List<Size>>>,
  topic_count: Size,
  free: List<List<Int>>,  // For each round and table. It's negative if the table is overfull.
}

pub fn Vacancy.has_seat_all_day(self, table: Size) -> Bool { @free.all(seats => seats[table] > 0) }

// Returns a round and a table.
pub fn Vacancy.overfull_table(self) -> (Size, Size)? {
  for round, seats in @free {
    if seats.find_where(count => count < 0) is some(table) { return (round, table) }
  }

  none
}

// Takes a seat at each table on a route.
pub fn Vacancy.fill(edit self, route: [Size]) {
  for round, table in route { @free[round][table] -= 1 }
}

// Returns how many of those who are waiting can be given a route.
pub fn Vacancy.room_for(self, waiting: Size) -> Size {
  if waiting == 0 { return 0 }
  seats = @seats_by_topic()
  if pick_seats(seats, waiting) is not none { return waiting }

  var enough: Size = 0, too_many = waiting
  while too_many - enough > 1 {
    count = (enough + too_many) / 2
    if pick_seats(seats, count) is none { too_many = count } else { enough = count }
  }

  enough
}

// Returns a topic for each round, such that someone who takes free seats with those topics leaves
// room for the rest of `count` people. Returns none if there's no room for that many.
pub fn Vacancy.safe_topics(self, count: Size) -> List<Size>? {
  picked = try pick_seats(@seats_by_topic(), count)

  // If everyone has to take a topic, then this person mustn't miss it. So the route takes as few
  // optional topics as it can.
  is_optional = List.filled_by(@topic_count, topic => picked.sum(seats => seats[topic]) < count)
  cheapest_topics(picked.map(seats => List.filled_by(@topic_count, topic => {
    optional_topics: Int? = if is_optional[topic] { 1 } else { 0 }
    if seats[topic] > 0 { optional_topics } else { none }
  })))
}

fn Vacancy.seats_by_topic(self) -> List<List<Int>> {
  var seats = List.filled(@free.size, List.filled(@topic_count, 0))
  for table, agenda in @agendas {
    for round, topic in agenda { seats[round][topic] += @free[round][table] }
  }

  seats
}

// Picks `count` of each round's seats, with at most that many for any topic. Both the argument and
// the result give a number for each round and topic.
fn pick_seats(seats: [List<Int>], count: Size) -> List<List<Int>>? {
  rounds = seats.size
  topics = seats[0].size
  source = rounds + topics
  sink = source + 1
  var edges = List<(Int, Int)>(), capacities = List<u32>()
  for round in 0..rounds {
    for topic in 0..topics {
      edges.push((round, rounds + topic))
      capacities.push(u32(min(seats[round][topic], count)))
    }
  }

  for round in 0..rounds { edges.push((source, round)) }
  for topic in 0..topics { edges.push((rounds + topic, sink)) }
  capacities.grow_to(edges.size, u32(count))

  network = graph.Network.from_edges(sink + 1, edges) else panic("every edge joins two nodes")
  flow = network.max_flow(source, sink, capacities)
  if flow.total < rounds * count { return none }
  List.filled_by(rounds, round => {
    List.filled_by(topics, topic => Int(flow.edge_flows[round * topics + topic]))
  })
}
