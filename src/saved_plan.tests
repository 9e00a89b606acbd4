import ./mixing { MixOptions }
import ./planner { make_plan }
import ./samples { Sketch, revised_handmade_plan }

test "a plan reads back as it was saved" (sketch: Sketch, title: Text) {
  var event = sketch.event()
  event.title = title
  event.participants.truncate(event.seat_count())
  plan = make_plan(event, MixOptions { tries_per_seat: 10 })
  expect decode(encode(plan)) == plan
}

expect decode(encode(revised_handmade_plan())) == revised_handmade_plan()

test "a file is damaged if it's cut short, or any one bit has changed" {
  file = encode(revised_handmade_plan()).into_bytes()
  for at in 0..file.size {
    expect decode(file[..at]) is none
    for bit in 0..8 {
      var damaged = copy file
      damaged[at] ^= u8(1 << bit)
      expect decode(damaged) is none
    }
  }
}

test "a plan that breaks a rule is damaged, whatever its checksum" {
  plan = revised_handmade_plan()
  var saved = Contents { event: plan.event, draft: plan.draft, edition: plan.edition }
  match each(0..3) {
    0 => saved.draft.guests[0].route = [0, 0]
    1 => saved.edition.cards.clear()
    else => saved.edition.rosters.clear()
  }

  expect decode(seal(saved)) is none
}
