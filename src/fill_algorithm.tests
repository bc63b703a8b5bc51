// Compares a fill with a slow model, which makes a new plan and asks for suggestions at each step.
import random { Rng }
import ./chamber { Committee, Preference }

data Case { chamber: Chamber, before: Arrangement, moves: Moves, terms: Terms }

data Fill { appointed: List<Appointment>, unfilled: List<Unfilled> }

fn Case.fill(self, moves: Moves) -> Fill {
  filled = fill(@plan(moves), moves, @terms)
  Fill { appointed: filled.appointed, unfilled: filled.unfilled() }
}

fn Case.plan(self, moves: Moves) -> Plan { plans.plan(@chamber, @before, moves) }

fn with_appointment(moves: Moves, post: Post) -> Moves {
  Moves { ..moves, appointed: moves.appointed.union(Set.of([post])) }
}

fn count_alike(posts: Arrangement, committee_id: CommitteeId, kind: Kind) -> Int {
  posts.count(post => post.committee_id == committee_id and post.kind == kind)
}

// The vacancies in scope, with all who would be suggested if they had listed the committee.
fn Case.vacancies(self, moves: Moves) -> List<vacancies.Vacancy> {
  plan = @plan(moves)
  wishes = @chamber.workload_limits.keys().flat_map(member_id => {
    @chamber.committees.map((committee_id, _) => Preference { member_id, committee_id, rank: 1 })
  })

  var found = vacancies.suggest(plan, moves, wishes)
  if @terms.scope is :opened {
    for edit vacancy in found {
      vacancy.open_places = count_alike(@before, vacancy.committee_id, vacancy.kind)
        - count_alike(plan.after, vacancy.committee_id, vacancy.kind)
    }
  }

  found.filter(vacancy => vacancy.open_places > 0)
}

fn Case.next_appointment(self, moves: Moves) -> Appointment? {
  var pairs = List<((Int, Int, Int, Int, Int), Appointment)>()
  for vacancies.Vacancy { committee_id, kind, candidates, .. } in @vacancies(moves) {
    is_full = @chamber.committee(committee_id).parent_id is none
    order = if kind is :chair {
      1
    } else if kind is :substitute {
      4
    } else if is_full {
      2
    } else {
      3
    }

    for vacancies.Candidate { member_id, workload, .. } in candidates {
      rank = @terms.ranks.get((member_id, committee_id))
      if @terms.passed_over.has(member_id) { continue }
      if rank is none and is_full and kind is not :chair { continue }

      key = (order, rank else 999, workload, Int(member_id), Int(committee_id))
      pairs.push((key, Appointment { member_id, committee_id, kind, rank }))
    }
  }

  pairs.min_by(pair => pair.0).map(pair => pair.1)
}

fn Case.slow_fill(self) -> Fill {
  var moves = copy @moves, appointed = List<Appointment>()
  while @next_appointment(moves) is some(next) {
    appointed.push(next)
    moves = with_appointment(moves, next.post())
  }

  unfilled = @vacancies(moves).map(vacancy => Unfilled {
    committee_id: vacancy.committee_id,
    kind: vacancy.kind,
    open_places: vacancy.open_places,
  })

  Fill { appointed, unfilled: unfilled.sorted_by(vacancy => Int(vacancy.committee_id)) }
}

// ## Random chambers

const people = 6
const panels = 6

// Ids are entered in any order. Committees 0 and 1 may have subcommittees.
fn random_chamber(edit rng: Rng) -> Chamber {
  var chamber = Chamber { committees: Map(), workload_limits: Map() }
  for id in shuffled(edit rng, panels) {
    chamber.committees[CommitteeId(id)] = Committee {
      id: CommitteeId(id),
      name: "",
      parent_id: if id > 1 and rng.below(3) > 0 { CommitteeId(rng.below(2)) } else { none },
      places: rng.below(5),
      substitute_places: rng.below(3),
    }
  }

  for id in shuffled(edit rng, people) { chamber.workload_limits[MemberId(id)] = rng.below(8) }
  chamber
}

fn shuffled(edit rng: Rng, size: Size) -> List<Int> {
  var ids = List.filled_by(size, at => at)
  rng.shuffle(edit ids)
  ids
}

fn random_post(edit rng: Rng) -> Post {
  Post {
    committee_id: CommitteeId(rng.below(panels)),
    member_id: MemberId(rng.below(people)),
    kind: Kind.all[rng.below(3)],
  }
}

fn random_terms(edit rng: Rng) -> Terms {
  scope: Scope = if rng.below(2) == 0 { :opened } else { :all }
  var terms = Terms { scope, passed_over: Set(), ranks: Map() }
  for id in 0..people {
    if rng.below(8) == 0 { terms.passed_over.add(MemberId(id)) }
    for at, listed in shuffled(edit rng, panels).first_items(rng.below(panels + 1)) {
      terms.ranks[(MemberId(id), CommitteeId(listed))] = at + 1
    }
  }

  terms
}

// Posts and then moves are tried one by one, and kept if they cause no problem.
fn random_case(edit rng: Rng) -> Case {
  var case = Case {
    chamber: random_chamber(edit rng),
    before: Set(),
    moves: Moves {},
    terms: random_terms(edit rng),
  }

  for _ in 0..rng.below(150) {
    more = case.before.union(Set.of([random_post(edit rng)]))
    if rules.problems(case.chamber, more).is_empty() { case.before = more }
  }

  for _ in 0..rng.below(30) {
    var more = copy case.moves
    post = random_post(edit rng)
    if more.appointed.has(post) or more.removed.has(post) { continue }
    match rng.below(12) {
      0 => more.released[post.member_id] = if rng.below(2) == 0 { none } else { rng.below(8) }
      1..=3 => more.appointed.add(post)
      else => more.removed.add(post)
    }

    if case.plan(more).problems.is_empty() { case.moves = more }
  }

  case
}

test "a fill makes the same appointments as the model, in the same order" (seed: u64) {
  var rng = random.new(seed)
  for _ in 0..20 {
    case = random_case(edit rng)
    expect case.fill(case.moves) == case.slow_fill()
  }
}

test "a fill harms nobody, and a second one finds nothing to do" (seed: u64) {
  var rng = random.new(seed)
  for _ in 0..20 {
    case = random_case(edit rng)
    first = case.plan(case.moves)
    result = case.fill(case.moves)

    var moves = copy case.moves
    for appointment in result.appointed {
      post = appointment.post()
      expect not moves.appointed.has(post) and not moves.removed.has(post)
      moves.appointed.add(post)
    }

    filled = case.plan(moves)
    expect filled.problems.is_empty()
    for lost in first.after.difference(filled.after) {
      expect lost.kind is :substitute and filled.after.has(lost.with_kind(:member))
    }

    for gained in filled.after.difference(first.after) {
      expect not case.terms.passed_over.has(gained.member_id)
      expect gained.kind is :chair
        or case.chamber.committee(gained.committee_id).parent_id is not none
        or case.terms.ranks.has((gained.member_id, gained.committee_id))
    }

    expect case.fill(moves) == Fill { appointed: [], unfilled: result.unfilled }
  }
}
