// Finds the posts that a draft would leave vacant, and the members who want them and could take
// them.
part proofs/vacancies

import json { Json }
import ./chamber { Arrangement, Chamber, CommitteeId, Kind, MemberId, Post, Preference }
import ./plans { Plan }
import ./reshuffle { Moves }
import ./rules

// `workload` is the number of posts that the draft leaves them with.
pub data Candidate is Json { member_id: MemberId, rank: Int, workload: Int }

pub data Vacancy is Json {
  committee_id: CommitteeId,
  kind: Kind,
  open_places: Int,
  candidates: List<Candidate>,
}

// Each candidate could take the post alone, so one member may be listed for more than they could
// take together.
pub fn suggest(plan: Plan, moves: Moves, preferences: [Preference]) -> List<Vacancy> {
  // The vacancies are just the places that the draft leaves open.
  claim every vacancy in result { is_open(plan, vacancy) }
  claim every id: CommitteeId, kind: Kind { is_covered(plan, result, id, kind) }
  claim has_no_repeats(result)

  claim every vacancy in result { has_its_candidates(vacancy, plan, moves, preferences) }

  // So `a_candidate_can_be_appointed` applies to each of them.
  claim every vacancy in result {
    every candidate in vacancy.candidates {
      is_offered(plan.chamber, plan.after, moves, Post {
        committee_id: vacancy.committee_id,
        member_id: candidate.member_id,
        kind: vacancy.kind,
      })
    }
  }

  filled = rules.count_filled(plan.after)
  workloads = rules.count_workloads(plan.after)
  by_committee = preferences.group_by(preference => preference.committee_id)

  var vacancies = List<Vacancy>()
  for committee_id, committee in plan.chamber.committees {
    invariant every vacancy in vacancies { is_open(plan, vacancy) }
    invariant every vacancy in vacancies { has_its_candidates(vacancy, plan, moves, preferences) }
    invariant every id: CommitteeId, kind: Kind {
      _rest.has(id) or is_covered(plan, vacancies, id, kind)
    }

    invariant has_no_repeats(vacancies)
    invariant every vacancy in vacancies { not _rest.has(vacancy.committee_id) }

    spec earlier = vacancies
    for done, kind in Kind.all {
      invariant every vacancy in vacancies { is_open(plan, vacancy) }
      invariant every vacancy in vacancies { has_its_candidates(vacancy, plan, moves, preferences) }
      invariant every vacancy in earlier { vacancies.has(vacancy) }
      invariant every seen in Kind.all[..done] { is_covered(plan, vacancies, committee_id, seen) }
      invariant has_no_repeats(vacancies)
      invariant every vacancy in vacancies {
        if vacancy.committee_id == committee_id {
          Int(vacancy.kind) < done
        } else {
          earlier.has(vacancy)
        }
      }

      open_places = committee.places_for(kind) - (filled.get((committee_id, kind)) else 0)
      if open_places <= 0 { continue }

      wishes = by_committee.get(committee_id) else []
      prove wishes == preferences.filter(wish => wish.committee_id == committee_id)
      candidates = find_candidates(plan, moves, workloads, wishes, kind)
      vacancies.push(Vacancy { committee_id, kind, open_places, candidates })
    }
  }

  vacancies
}

fn find_candidates(
  plan: Plan,
  moves: Moves,
  workloads: Map<MemberId, Int>,
  wishes: [Preference],
  kind: Kind,
) -> List<Candidate> {
  proved require every id: MemberId { (workloads.get(id) else 0) == workload_of(plan.after, id) }
  claim are_candidates(result, plan, moves, wishes, kind)

  var candidates = wishes.filter_map((Preference { member_id, committee_id, rank }) => {
    (post, workload) = (Post { committee_id, member_id, kind }, workloads.get(member_id) else 0)
    if not could_take(plan.chamber, plan.after, moves, post, workload) { return none }
    Candidate { member_id, rank, workload }
  })

  candidates.sort_by(candidate => (candidate.rank, candidate.workload, Int(candidate.member_id)))
  candidates
}

// Nobody is suggested for what the draft has just taken from them.
fn is_turned_away(moves: Moves, post: Post) -> Bool {
  moves.released.has(post.member_id) or match post.kind {
    :chair => moves.removed.has(post)
    :member | :substitute =>
      moves.removed.has(post.with_kind(:member)) or moves.removed.has(post.with_kind(:substitute))
  }
}

// Whether the member meets every condition for a suggestion, apart from listing the committee.
// `posts` is the arrangement that the moves lead to.
pub fn could_take(
  chamber: Chamber,
  posts: Arrangement,
  moves: Moves,
  post: Post,
  workload: Int,
) -> Bool {
  claim if workload == workload_of(posts, post.member_id) {
    result == is_eligible(chamber, posts, moves, post)
  }

  if is_turned_away(moves, post) or posts.has(post) { return false }

  // In an unfinished draft, a subcommittee's member may not sit on its parent yet.
  if lacks_place(chamber, posts, post) or lacks_place(chamber, posts, post.with_kind(:member)) {
    return false
  }

  limit = chamber.workload_limits.get(post.member_id)
    else panic("a foreign key keeps each stored id in the chamber")
  as_substitute = post.with_kind(:substitute)
  match post.kind {
    // Their place as a substitute would end, unless it's the draft that gives it to them.
    :member if posts.has(as_substitute) =>
      not moves.appointed.has(as_substitute) and workload <= limit
    :substitute if posts.has(post.with_kind(:member)) => false
    else => workload < limit
  }
}

fn lacks_place(chamber: Chamber, posts: Arrangement, post: Post) -> Bool {
  chamber.place_needed_for(post) is some(place) and not posts.has(place)
}

// Taking up a suggestion does no harm. If a draft has no problems, it still has none once it also
// appoints a candidate, who gets the post. Nobody loses one, apart from a substitute who moves up.
pub proof fn a_candidate_can_be_appointed(
  chamber: Chamber,
  before: Arrangement,
  moves: Moves,
  more: Moves,
  post: Post,
) {
  require adds_appointment(moves, more, post)

  claim if plans.plan(chamber, before, moves) returns plan
      and plans.plan(chamber, before, more) returns next
      and is_offered(plan.chamber, plan.after, moves, post) {
    is_taken_up(plan.after, next.after, post)
      and (next.problems.is_empty() or not plan.problems.is_empty())
  }

  if plans.plan(chamber, before, moves) returns plan
      and plans.plan(chamber, before, more) returns next
      and is_offered(plan.chamber, plan.after, moves, post) {
    reshuffle.the_same_releases_give_the_same_limits(
      moves, more, chamber, plan.chamber, next.chamber,
    )
    takes_it_up(plan.chamber, plan.before, plan.after, moves, more, next.after, post)
    if plan.problems.is_empty() {
      stays_allowed(plan.chamber, plan.after, moves, next.after, post)
    }
  }
}

// ## Terms for claims

// How many more posts of this kind the committee has places for, once the draft is published.
pub spec fn room(chamber: Chamber, posts: Arrangement, id: CommitteeId, kind: Kind) -> Int {
  committee = chamber.committees.get(id) else return 0
  filled = posts.count(post => post.committee_id == id and post.kind == kind)
  match kind {
    :member => committee.places - filled
    :substitute => committee.substitute_places - filled
    :chair => 1 - filled
  }
}

pub spec fn workload_of(posts: Arrangement, id: MemberId) -> Int {
  posts.count(post => post.member_id == id)
}

spec fn is_open(plan: Plan, vacancy: Vacancy) -> Bool {
  0 < vacancy.open_places
    and vacancy.open_places == room(plan.chamber, plan.after, vacancy.committee_id, vacancy.kind)
}

spec fn is_covered(plan: Plan, vacancies: [Vacancy], id: CommitteeId, kind: Kind) -> Bool {
  room(plan.chamber, plan.after, id, kind) <= 0
    or any vacancy in vacancies { vacancy.committee_id == id and vacancy.kind == kind }
}

spec fn has_no_repeats(vacancies: [Vacancy]) -> Bool {
  vacancies.all_distinct(vacancy => (vacancy.committee_id, vacancy.kind))
}

// The candidates are just those who listed the committee and are eligible, in order.
spec fn has_its_candidates(
  vacancy: Vacancy,
  plan: Plan,
  moves: Moves,
  preferences: [Preference],
) -> Bool {
  wishes = preferences.filter(wish => wish.committee_id == vacancy.committee_id)
  are_candidates(vacancy.candidates, plan, moves, wishes, vacancy.kind)
}

spec fn are_candidates(
  candidates: [Candidate],
  plan: Plan,
  moves: Moves,
  wishes: [Preference],
  kind: Kind,
) -> Bool {
  opaque
  is_in_order(candidates)
    and candidates.size
      == wishes.count(wish => is_eligible(plan.chamber, plan.after, moves, wished_post(wish, kind)))
    and (every candidate in candidates {
      any wish in wishes {
        is_eligible(plan.chamber, plan.after, moves, wished_post(wish, kind))
          and stands_for(candidate, plan, wish)
      }
    })
    and every wish in wishes {
      not is_eligible(plan.chamber, plan.after, moves, wished_post(wish, kind))
        or any candidate in candidates { stands_for(candidate, plan, wish) }
    }
}

spec fn wished_post(wish: Preference, kind: Kind) -> Post {
  Post { committee_id: wish.committee_id, member_id: wish.member_id, kind }
}

spec fn stands_for(candidate: Candidate, plan: Plan, wish: Preference) -> Bool {
  candidate.member_id == wish.member_id
    and candidate.rank == wish.rank
    and candidate.workload == workload_of(plan.after, wish.member_id)
}

// The keenest comes first, then the least busy, and then whoever was entered first.
spec fn is_in_order(candidates: [Candidate]) -> Bool {
  every later in 0..candidates.size {
    every earlier in 0..later { may_precede(candidates[earlier], candidates[later]) }
  }
}

spec fn may_precede(a: Candidate, b: Candidate) -> Bool {
  if a.rank != b.rank { return a.rank < b.rank }
  if a.workload != b.workload { return a.workload < b.workload }
  Int(a.member_id) <= Int(b.member_id)
}

// Whether the member could be given the post, if it had room. A substitute who is made a member
// gives up the one post for the other.
pub spec fn is_eligible(chamber: Chamber, posts: Arrangement, moves: Moves, post: Post) -> Bool {
  limit = chamber.workload_limits.get(post.member_id) else return false
  (place, substitute) = (Post { ..post, kind: :member }, Post { ..post, kind: :substitute })
  gives_one_up = post.kind == :member and posts.has(substitute)
  not posts.has(post)
    and not moves.asks_for_end_of(post)
    and rules.belongs(chamber, posts, post)
    and workload_of(posts, post.member_id) + 1 - Int(gives_one_up) <= limit
    and match post.kind {
      :member =>
        not moves.removed.has(substitute) and not (gives_one_up and moves.appointed.has(substitute))
      :substitute => not moves.removed.has(place) and not posts.has(place)
      :chair => true
    }
}

pub spec fn is_offered(chamber: Chamber, posts: Arrangement, moves: Moves, post: Post) -> Bool {
  room(chamber, posts, post.committee_id, post.kind) > 0
    and is_eligible(chamber, posts, moves, post)
}

pub spec fn is_taken_up(was: Arrangement, now: Arrangement, post: Post) -> Bool {
  every other: Post {
    now.has(other)
      == (other == post
        or was.has(other)
          and not (post.kind == :member and other == Post { ..post, kind: :substitute }))
  }
}

pub spec fn adds_appointment(moves: Moves, more: Moves, post: Post) -> Bool {
  identical(more.removed, moves.removed)
    and identical(more.released, moves.released)
    and every other: Post {
      more.appointed.has(other) == (moves.appointed.has(other) or other == post)
    }
}
