import ./rules
import ./samples { Person, post, published, sample_chamber }

fn lost_by(moves: Moves) -> List<(Post, Reason)> {
  moves.changes(sample_chamber(), published()).lost.map(loss => (loss.post, loss.reason))
}

test "leaving a committee ends its chair, and the place and chair on its subcommittee" {
  expect lost_by(Moves { removed: Set.of([post(:ann, :finance)]) }) == [
    (post(:ann, :finance), :removed),
    (post(:ann, :finance, :chair), :left_committee),
    (post(:ann, :tax), :left_committee),
    (post(:ann, :tax, :chair), :left_committee),
  ]
}

test "leaving a committee ends a substitute's place on its subcommittee" {
  expect lost_by(Moves { removed: Set.of([post(:bo, :finance)]) })
    == [(post(:bo, :finance), :removed), (post(:bo, :tax, :substitute), :left_committee)]
}

test "leaving a subcommittee leaves the parent alone" {
  expect lost_by(Moves { removed: Set.of([post(:ann, :tax)]) })
    == [(post(:ann, :tax), :removed), (post(:ann, :tax, :chair), :left_committee)]
}

test "a new chair replaces the old one, who stays a member" {
  expect lost_by(Moves { appointed: Set.of([post(:bo, :finance, :chair)]) })
    == [(post(:ann, :finance, :chair), :chair_replaced)]
}

test "a substitute who is made a member stops being a substitute" {
  expect lost_by(Moves { appointed: Set.of([post(:bo, :tax)]) })
    == [(post(:bo, :tax, :substitute), :made_member)]
}

test "a released member keeps only what the draft appoints them to" {
  moves = Moves {
    released: Map.of_pairs([(Person.ann.id(), none)]),
    appointed: Set.of([post(:ann, :finance)]),
  }

  expect moves.changes(sample_chamber(), published()).gained.is_empty()
  expect lost_by(moves) == [
    (post(:ann, :finance, :chair), :released),
    (post(:ann, :tax), :released),
    (post(:ann, :tax, :chair), :released),
  ]
}

test "where two reasons are true, what a move asked for comes first, and leaving comes last" {
  (chair, substitute) = (post(:ann, :finance, :chair), post(:bo, :tax, :substitute))
  appointed = Set.of([post(:bo, :finance, :chair), post(:bo, :tax)])
  released: Map<MemberId, WorkloadLimit?> = Map.of_pairs([(Person.ann.id(), none)])
  expect lost_by(Moves { appointed, released, removed: Set.of([chair]) }).has((chair, :removed))
  expect lost_by(Moves { appointed, released }).has((chair, :released))

  leaving =
    lost_by(Moves { appointed, removed: Set.of([post(:ann, :finance), post(:bo, :finance)]) })
  expect leaving.has((chair, :chair_replaced)) and leaving.has((substitute, :made_member))
}

test "an appointment that lacks its place stays, and is a problem" {
  moves = Moves { removed: Set.of([post(:bo, :finance)]), appointed: Set.of([post(:bo, :tax)]) }
  after = moves.changes(sample_chamber(), published()).applied_to(published())
  expect rules.problems(sample_chamber(), after) is [:missing_place(_)]
}

expect Moves {}.changes(sample_chamber(), published()) == Changes { gained: [], lost: [] }
