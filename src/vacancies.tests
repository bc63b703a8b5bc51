import ./samples { Panel, Person, post, published, sample_chamber }

fn wish(person: Person, panel: Panel, rank: Int) -> Preference {
  Preference { member_id: person.id(), committee_id: panel.id(), rank }
}

fn plan_of(moves: Moves) -> Plan { plans.plan(sample_chamber(), published(), moves) }

fn suggested_posts(moves: Moves, wishes: [Preference]) -> List<Post> {
  suggest(plan_of(moves), moves, wishes).flat_map(vacancy => vacancy.candidates.map(candidate => {
    Post { committee_id: vacancy.committee_id, member_id: candidate.member_id, kind: vacancy.kind }
  }))
}

test "the keener member comes first, then the less busy, and nobody who didn't ask" {
  // This leaves Ann with three posts, and Bo has two.
  moves = Moves { removed: Set.of([post(:ann, :tax, :chair)]) }
  expect suggested_posts(moves, [wish(:bo, :health, 2), wish(:ann, :health, 1)])[..2]
    == [post(:ann, :health), post(:bo, :health)]
  expect suggested_posts(moves, [wish(:ann, :health, 1), wish(:bo, :health, 1)])[..2]
    == [post(:bo, :health), post(:ann, :health)]
  expect suggested_posts(moves, []).is_empty()
}

test "a subcommittee's chair is only offered to those who sit on its parent" {
  appointed = Set.of([post(:cy, :tax)])
  removed = Set.of([post(:ann, :tax, :chair)])
  wishes = [wish(:cy, :tax, 1)]
  expect suggested_posts(Moves { appointed, removed }, wishes).is_empty()

  with_parent = appointed.union(Set.of([post(:cy, :finance)]))
  expect suggested_posts(Moves { appointed: with_parent, removed }, wishes)
    == [post(:cy, :tax, :chair)]
}

fn all_posts() -> List<Post> {
  Person.all.flat_map(person => {
    Panel.all.flat_map(panel => Kind.all.map(kind => post(person, panel, kind)))
  })
}

// Making a substitute a member can ease a surplus of substitutes, without ending it.
fn is_no_worse(problem: rules.Problem, earlier: [rules.Problem]) -> Bool {
  earlier.has(problem)
    or problem is :over_places(over)
      and earlier.has(:over_places(rules.OverPlaces { ..over, filled: over.filled + 1 }))
}

// Stages each appointment for real, to see whether it works.
fn check_suggestions(moves: Moves) {
  wishes = Person.all.flat_map(person => Panel.all.map(panel => wish(person, panel, 1)))
  (plan, suggested) = (plan_of(moves), suggested_posts(moves, wishes))
  for offer in all_posts() {
    next = plan_of(Moves { ..moves, appointed: moves.appointed.union(Set.of([offer])) })
    adds_no_problem = next.problems.all(problem => is_no_worse(problem, plan.problems))
    has_chair =
      plan.after.any(held => held.kind is :chair and held.committee_id == offer.committee_id)
    fills_a_vacancy = not plan.after.has(offer) and not (offer.kind is :chair and has_chair)
    was_taken_away = moves.released.has(offer.member_id) or moves.removed.any(gone => {
      gone.with_kind(offer.kind) == offer and (gone.kind is :chair) == (offer.kind is :chair)
    })

    is_wanted = adds_no_problem and fills_a_vacancy and not was_taken_away
    if plan.problems.is_empty() {
      expect suggested.has(offer) == is_wanted
    } else if suggested.has(offer) {
      expect is_wanted
    }
  }
}

test "after any two moves, the suggestions are the appointments that would work" {
  for first in all_posts() {
    for second in all_posts() {
      check_suggestions(Moves { appointed: Set.of([first, second]) })
      check_suggestions(Moves { removed: Set.of([first, second]) })
      check_suggestions(Moves {
        appointed: Set.of([first]),
        released: Map.of_pairs([(second.member_id, none)]),
      })

      if first != second {
        check_suggestions(Moves { appointed: Set.of([first]), removed: Set.of([second]) })
      }
    }
  }
}

data Seat { person: Person, panel: Panel, kind: Kind }
type Seats = List<Seat> where it.size <= 8

fn posts_at(seats: [Seat]) -> Set<Post> {
  Set.of(seats.map(seat => post(seat.person, seat.panel, seat.kind)))
}

// A draft has at most one move about each post.
test "in a longer draft, each suggestion works and adds no problem" (
  given: Seats,
  taken: Seats,
  released: Map<Person, chamber.WorkloadLimit?>,
) {
  check_suggestions(Moves {
    appointed: posts_at(given),
    removed: posts_at(taken).difference(posts_at(given)),
    released: Map.of_pairs(released.map((person, limit) => (person.id(), limit))),
  })
}
