import random
import ./lists { indexes }
import ./samples { Few }

// Each table keeps one topic all day, which gives every round a seat count for every topic.
fn agendas_for(rounds: Size, topics: Size) -> Frozen<List<List<Size>>> {
  Frozen.of(List.filled_by(topics, topic => List.filled(rounds, Size(topic))))
}

// Tries every seat for one person after another. `route` is the last one's, so far.
fn can_seat(edit free: List<List<Int>>, people: Int, route: [Size]) -> Bool {
  if people == 0 { return true }
  round = route.size
  if round == free.size { return can_seat(edit free, people - 1, []) }
  for table in 0..free[round].size {
    if free[round][table] == 0 or route.has(table) { continue }
    free[round][table] -= 1
    fits = can_seat(edit free, people, route + [table])
    free[round][table] += 1
    if fits { return true }
  }

  false
}

test "there's room for just as many as any search can seat" (waiting: Few, seed: Int) {
  var rng = random.new(seed)
  rounds = rng.between(1, 3)
  topic_count = rounds + rng.below(2)
  agendas = agendas_for(rounds, topic_count)
  var free = List.filled_by(rounds, _ => List.filled_by(topic_count, _ => rng.below(3)))
  room = Vacancy { agendas, topic_count, free }.room_for(waiting + 1)
  expect room <= waiting + 1 and can_seat(edit free, room, [])
  expect room == waiting + 1 or not can_seat(edit free, room + 1, [])
}

test "safe topics lead everyone to a seat, where as many routes were freed" (seed: Int) {
  var rng = random.new(seed)
  rounds = rng.between(1, 5)
  topic_count = rounds + rng.below(3)
  agendas = agendas_for(rounds, topic_count)
  var free = List.filled(rounds, List.filled(topic_count, 0))
  for _ in 0..20 {
    route = rng.sample(indexes(topic_count), rounds)
    for round, table in route { free[round][table] += 1 }
  }

  var vacancy = Vacancy { agendas, topic_count, free }
  for count in reverse 1..21 {
    topics = vacancy.safe_topics(count) else panic("there's room")
    vacancy.fill(topics)
    expect Set.of(topics).size == rounds and vacancy.overfull_table() is none
  }

  expect vacancy.safe_topics(1) is none
}
