import ./samples { Person, post, sample_chamber }

fn is_overtaken(other: Moves, by: Moves) -> Bool {
  overtakes(plans.plan(sample_chamber(), samples.published(), by), other)
}

fn appointing(post: Post) -> Moves { Moves { appointed: Set.of([post]) } }
fn releasing(person: Person) -> Moves { Moves { released: Map.of_pairs([(person.id(), none)]) } }

test "drafts conflict over a committee or a member, and not otherwise" {
  by = appointing(post(:bo, :health))
  expect is_overtaken(appointing(post(:cy, :health, :chair)), by)
  expect is_overtaken(appointing(post(:bo, :finance, :chair)), by)
  expect not is_overtaken(releasing(:ann), by)
  expect not is_overtaken(Moves {}, by)
}

test "an automatic removal counts, in either draft" {
  // Each of the first two ends a post on Tax, without naming it.
  leaving = each(releasing(:bo), Moves { removed: Set.of([post(:bo, :finance)]) })
  stepping_down = Moves { removed: Set.of([post(:ann, :tax, :chair)]) }
  expect is_overtaken(leaving, by: stepping_down) and is_overtaken(stepping_down, by: leaving)
}

test "a replaced chair counts as a member whom the draft touches" {
  expect is_overtaken(appointing(post(:bo, :finance, :chair)), by: Moves {
    removed: Set.of([post(:ann, :tax, :chair)]),
  })
}

test "a move that changes nothing overtakes no draft, though its own can be overtaken" {
  // Cy already sits on Health.
  idle = Moves { appointed: Set.of([post(:bo, :finance, :chair), post(:cy, :health)]) }
  expect not is_overtaken(releasing(:cy), by: idle) and is_overtaken(idle, by: releasing(:cy))
}
