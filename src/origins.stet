// Recognizes the people of an earlier plan in a new attendance list.
import ./consultation { Participant }
import ./input { name_key }
import ./plan { Plan }

// Returns each person's place among the plan's participants, unless they're new.
pub fn find_origins(plan: Plan, people: [Participant]) -> List<Size?> {
  var places = Map<Text, Size>()
  for at, person in plan.event.participants { places[name_key(person.name)] = at }
  people.map(person => places.get(name_key(person.name)))
}
