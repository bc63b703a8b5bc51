import ./samples { post, published, sample_chamber }

fn problems_of(moves: Moves) -> List<Problem> {
  plan(sample_chamber(), published(), moves).problems
}

test "a move may break a rule until the rest are made" {
  appointed = Set.of([post(:cy, :finance)])
  expect problems_of(Moves { appointed }) is [:over_places(_)]
  expect problems_of(Moves { appointed, removed: Set.of([post(:bo, :finance)]) }).is_empty()
}

test "an automatic removal makes room in a workload" {
  expect problems_of(Moves { appointed: Set.of([post(:ann, :health)]) }) is [:over_workload(_)]
  appointed = Set.of([post(:ann, :health), post(:bo, :finance, :chair)])
  expect problems_of(Moves { appointed }).is_empty()
}

test "removing a post that isn't held is a problem" {
  expect problems_of(Moves { removed: Set.of([post(:bo, :tax)]) }) == [:not_held(post(:bo, :tax))]
}
