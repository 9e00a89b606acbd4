// How many rounds a few tables can cover between them.

// Takes the rounds that each table covers. Returns the most that any `count` of the tables cover.
pub fn most_covered(tables: [List<Size>], count: Size) -> Size {
  var most: Size = 0
  extend_cover(tables, count, 0, edit most)
  most
}

// Raises `most` to the best that can be done by adding `count` of these tables to a cover. They
// list only the rounds that it doesn't have yet.
fn extend_cover(tables: [List<Size>], count: Size, covered: Size, edit most: Size) {
  most = max(most, covered)
  if count == 0 { return }

  choices = Set.of(tables).keys().sorted_by(rounds => -rounds.size)
  within_reach = Set.of(choices.flat_map(rounds => rounds)).size
  for at, taken in choices {
    hope = choices[at..].first_items(count).sum(rounds => rounds.size)
    if covered + min(hope, within_reach) <= most { return }
    rest = choices[at + 1..].map(rounds => rounds.filter(round => not taken.has(round)))
    extend_cover(rest, count - 1, covered + taken.size, edit most)
  }
}
