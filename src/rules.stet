// Judges a whole arrangement against the chamber's limits.
import json { Json }
import ./chamber { Arrangement, Chamber, CommitteeId, Kind, MemberId, Post }

// ## What an arrangement has to satisfy
// These use none of the code's helpers, so that a slip in one of those can't change them too.

pub spec fn fits_places(chamber: Chamber, posts: Arrangement) -> Bool {
  every id, committee in chamber.committees {
    posts.count(post => post.committee_id == id and post.kind == :member) <= committee.places
      and posts.count(post => post.committee_id == id and post.kind == :substitute)
        <= committee.substitute_places
      and posts.count(post => post.committee_id == id and post.kind == :chair) <= 1
  }
}

pub spec fn fits_workloads(chamber: Chamber, posts: Arrangement) -> Bool {
  every id, limit in chamber.workload_limits { posts.count(post => post.member_id == id) <= limit }
}

pub spec fn sits_on(posts: Arrangement, member_id: MemberId, committee_id: CommitteeId) -> Bool {
  posts.has(Post { committee_id, member_id, kind: :member })
}

// A chair sits on their committee, and anyone on a subcommittee sits on its parent.
pub spec fn belongs(chamber: Chamber, posts: Arrangement, post: Post) -> Bool {
  (post.kind != :chair or sits_on(posts, post.member_id, post.committee_id))
    and if chamber.committees.get(post.committee_id)?.parent_id is some(parent_id) {
      sits_on(posts, post.member_id, parent_id)
    }
}

pub spec fn everyone_belongs(chamber: Chamber, posts: Arrangement) -> Bool {
  every post in posts { belongs(chamber, posts, post) }
}

pub spec fn nobody_substitutes_for_themselves(posts: Arrangement) -> Bool {
  every post in posts {
    post.kind != :substitute or not sits_on(posts, post.member_id, post.committee_id)
  }
}

pub spec fn is_allowed(chamber: Chamber, posts: Arrangement) -> Bool {
  fits_places(chamber, posts)
    and fits_workloads(chamber, posts)
    and everyone_belongs(chamber, posts)
    and nobody_substitutes_for_themselves(posts)
}

// ## Finding what's wrong

pub type Problem =
  | over_places(OverPlaces)
  | over_workload(OverWorkload)
  | missing_place(MissingPlace)
  | member_and_substitute(Post)
  | not_held(Post)  // A draft removes a post that nobody holds.

pub Problem is Json { tag = :member("type") }

pub data OverPlaces { committee_id: CommitteeId, kind: Kind, filled: Int, places: Int }
pub data OverWorkload { member_id: MemberId, workload: Int, workload_limit: Int }
pub data MissingPlace { post: Post, needs: Post }

pub fn problems(chamber: Chamber, posts: Arrangement) -> List<Problem> {
  claim result.is_empty() == is_allowed(chamber, posts)

  overfull_committees(chamber, posts, :member)
    + overfull_committees(chamber, posts, :substitute)
    + overfull_committees(chamber, posts, :chair)
    + overworked_members(chamber, posts)
    + missing_places(chamber, posts)
    + double_places(posts)
}

// How many posts of each kind are filled on each committee. It leaves out those with none.
pub fn count_filled(posts: Arrangement) -> Map<(CommitteeId, Kind), Int> {
  claim every id: CommitteeId, kind: Kind {
    (result.get((id, kind)) else 0)
      == posts.count(post => post.committee_id == id and post.kind == kind)
  }

  var filled = Map<(CommitteeId, Kind), Int>()
  listed = posts.keys()
  for at, next in listed {
    invariant every id: CommitteeId, kind: Kind {
      (filled.get((id, kind)) else 0)
        == listed[..at].count(post => post.committee_id == id and post.kind == kind)
    }

    filled.increment((next.committee_id, next.kind))
  }

  filled
}

// How many posts each member holds. It leaves out those with none.
pub fn count_workloads(posts: Arrangement) -> Map<MemberId, Int> {
  claim every id: MemberId {
    (result.get(id) else 0) == posts.count(post => post.member_id == id)
  }

  var workloads = Map<MemberId, Int>()
  listed = posts.keys()
  for at, next in listed {
    invariant every id: MemberId {
      (workloads.get(id) else 0) == listed[..at].count(post => post.member_id == id)
    }

    workloads.increment(next.member_id)
  }

  workloads
}

fn overfull_committees(chamber: Chamber, posts: Arrangement, kind: Kind) -> List<Problem> {
  claim result.is_empty() == every id, committee in chamber.committees {
    posts.count(post => post.committee_id == id and post.kind == kind) <= committee.places_for(kind)
  }

  counts = count_filled(posts)
  chamber.committees.filter_map((committee_id, committee) => {
    (filled, places) = (counts.get((committee_id, kind)) else 0, committee.places_for(kind))
    if filled <= places { return none }
    Problem.over_places(OverPlaces { committee_id, kind, filled, places })
  })
}

fn overworked_members(chamber: Chamber, posts: Arrangement) -> List<Problem> {
  claim result.is_empty() == fits_workloads(chamber, posts)

  workloads = count_workloads(posts)
  chamber.workload_limits.filter_map((member_id, workload_limit) => {
    workload = workloads.get(member_id) else 0
    if workload <= workload_limit { return none }
    Problem.over_workload(OverWorkload { member_id, workload, workload_limit })
  })
}

fn missing_places(chamber: Chamber, posts: Arrangement) -> List<Problem> {
  claim result.is_empty() == everyone_belongs(chamber, posts)

  posts.filter_map(post => {
    needs = try chamber.place_needed_for(post)
    if posts.has(needs) { none } else { Problem.missing_place(MissingPlace { post, needs }) }
  })
}

fn double_places(posts: Arrangement) -> List<Problem> {
  claim result.is_empty() == nobody_substitutes_for_themselves(posts)

  posts.filter_map(post => {
    is_double = post.kind is :substitute and posts.has(post.with_kind(:member))
    if is_double { Problem.member_and_substitute(post) } else { none }
  })
}
