import ./agendas { Timing, assign_topics }
import ./floor { Start }
import ./homes { find_homes }
import ./layout { lay_out }
import ./samples { Sketch }

test "a swap's cost is the change in the total" (sketch: Sketch, timing: Timing, seed: Int) {
  var event = sketch.event()
  event.participants.truncate(event.seat_count())
  room = lay_out(event) else panic("the participants fit")
  zones = room.zones(event)
  homes = find_homes(event, zones)
  if homes.is_empty() { return }

  agendas = assign_topics(event, zones, homes, timing)
  start = Start { homes }
  var floor = Floor(event, zones, start, agendas), rng = random.new(seed), rounds = List<Size>()
  for _ in 0..20 {
    a = rng.below(homes.size)
    b = rng.below(homes.size)
    if not floor.find_swap(a, b, rng.below(event.rounds), edit rounds) { continue }
    for round in rounds {
      expected = total_cost(floor) + cost_of_swap(floor, a, b, round)
      floor.swap(a, b, round)
      expect total_cost(floor) == expected
    }
  }
}
