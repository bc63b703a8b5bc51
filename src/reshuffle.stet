// Works out what a draft's moves do to an arrangement, including the removals that follow from
// them. The moves take effect together, so their order doesn't matter.
part proofs/reshuffle

import json { Json }
import ./chamber { Arrangement, Chamber, CommitteeId, MemberId, Post, WorkloadLimit }

// A released member gives up every post, apart from those that the same draft appoints them to.
// Their release may also give them a workload limit.
pub data Moves {
  appointed: Set<Post> = Set(),
  removed: Set<Post> = Set(),
  released: Map<MemberId, WorkloadLimit?> = Map(),
}

pub fn Moves.count(self) -> Int { @appointed.size + @removed.size + @released.size }

// Why a post ends. The first two are what a move asked for, and the others follow automatically.
pub type Reason = removed | released | chair_replaced | made_member | left_committee
pub Reason is Json

pub data Loss is Json { post: Post, reason: Reason }
pub data NewLimit is Json { member_id: MemberId, workload_limit: WorkloadLimit }

// Older notices were saved without `new_limits`.
pub data Changes is Json { gained: List<Post>, lost: List<Loss>, new_limits: List<NewLimit> = [] }

pub fn Moves.changes(self, chamber: Chamber, before: Arrangement) -> Changes {
  claim every post: Post {
    result.gained.has(post) == (@appointed.has(post) and not before.has(post))
  }

  claim every post: Post {
    result.loses(post) == (before.has(post) and @ends(chamber, post))
  }

  claim every loss in result.lost { loss.reason == @reason_for(loss.post) }
  claim @are_new_limits(chamber, result.new_limits)

  new_chairs = Set.of(@appointed.filter_map(post => {
    if post.kind is :chair { post.committee_id } else { none }
  }))

  Changes {
    gained: @appointed.keys().filter(post => not before.has(post)),
    lost: before.filter_map(post => {
      Loss { post, reason: try @reason_to_end(chamber, new_chairs, post) }
    }),
    new_limits: @new_limits(chamber),
  }
}

// It leaves out a limit that the member already has.
fn Moves.new_limits(self, chamber: Chamber) -> List<NewLimit> {
  claim @are_new_limits(chamber, result)

  var limits = chamber.workload_limits.filter_map((member_id, current) => {
    workload_limit = try try @released.get(member_id)
    if workload_limit == current { none } else { NewLimit { member_id, workload_limit } }
  })

  limits.sort_by(limit => Int(limit.member_id))
  limits
}

// An appointment is never undone automatically. If it lacks the place that it needs, that's a
// problem for staff to see.
fn Moves.reason_to_end(
  self,
  chamber: Chamber,
  new_chairs: Set<CommitteeId>,
  post: Post,
) -> Reason? {
  proved require every id: CommitteeId { new_chairs.has(id) == @appoints_chair_of(id) }
  claim (result is not none) == @ends(chamber, post)
  claim if result is some(reason) { reason == @reason_for(post) }

  if @appointed.has(post) { return none }
  if @removed.has(post) { return :removed }
  if @released.has(post.member_id) { return :released }
  if post.kind is :chair and new_chairs.has(post.committee_id) { return :chair_replaced }
  if post.kind is :substitute and @appointed.has(post.with_kind(:member)) { return :made_member }
  if @ends_place(chamber, try chamber.place_needed_for(post)) { :left_committee } else { none }
}

// Subcommittees have none of their own, so a place depends on at most one other.
fn Moves.ends_place(self, chamber: Chamber, place: Post) -> Bool {
  if @appointed.has(place) { return false }
  @drops_post(place)
    or chamber.place_needed_for(place) is some(on_parent) and @drops_post(on_parent)
}

// The spec function `drops` says the same. It's written apart, so that one slip can't change both.
fn Moves.drops_post(self, post: Post) -> Bool {
  not @appointed.has(post) and (@removed.has(post) or @released.has(post.member_id))
}

pub fn Changes.is_empty(self) -> Bool {
  @gained.is_empty() and @lost.is_empty() and @new_limits.is_empty()
}

pub fn Changes.applied_to(self, before: Arrangement) -> Arrangement {
  claim every post: Post {
    result.has(post) == (@gained.has(post) or before.has(post) and not @loses(post))
  }

  before.difference(Set.of(@lost.map(loss => loss.post))).union(Set.of(@gained))
}

pub fn Changes.set_limits_in(self, edit limits: Map<MemberId, WorkloadLimit>) {
  proved require every limit in @new_limits { limits.has(limit.member_id) }
  claim are_set(@new_limits, old limits, limits)

  for limit in @new_limits { limits[limit.member_id] = limit.workload_limit }
}

// ## Terms for claims

pub spec fn Changes.loses(self, post: Post) -> Bool { @lost.any(loss => loss.post == post) }

pub spec fn Moves.asks_for_end_of(self, post: Post) -> Bool {
  @removed.has(post) or @released.has(post.member_id)
}

pub spec fn Moves.appoints_chair_of(self, id: CommitteeId) -> Bool {
  any post in @appointed { post.kind == :chair and post.committee_id == id }
}

spec fn place_on(committee_id: CommitteeId, member_id: MemberId) -> Post {
  Post { committee_id, member_id, kind: :member }
}

spec fn Moves.drops(self, post: Post) -> Bool {
  not @appointed.has(post) and @asks_for_end_of(post)
}

spec fn Moves.drops_from(self, chamber: Chamber, place: Post) -> Bool {
  not @appointed.has(place)
    and (@asks_for_end_of(place)
      or chamber.committees.get(place.committee_id)?.parent_id is some(parent_id)
        and @drops(place_on(parent_id, place.member_id)))
}

// Whether the moves end a post that's held.
pub spec fn Moves.ends(self, chamber: Chamber, post: Post) -> Bool {
  if @appointed.has(post) { return false }
  if @asks_for_end_of(post) { return true }

  place = place_on(post.committee_id, post.member_id)
  if post.kind == :chair {
    return @appoints_chair_of(post.committee_id) or @drops_from(chamber, place)
  }

  post.kind == :substitute and @appointed.has(place)
    or chamber.committees.get(post.committee_id)?.parent_id is some(parent_id)
      and @drops_from(chamber, place_on(parent_id, post.member_id))
}

pub spec fn Moves.lead_to(self, chamber: Chamber, before: Arrangement, after: Arrangement) -> Bool {
  every post: Post {
    after.has(post) == (@appointed.has(post) or before.has(post) and not @ends(chamber, post))
  }
}

pub spec fn Moves.gives(self, limit: NewLimit) -> Bool {
  @released.get(limit.member_id) is some(some(given)) and given == limit.workload_limit
}

// Whether they're just the limits that the releases give and the members don't have, by member id.
pub spec fn Moves.are_new_limits(self, chamber: Chamber, limits: [NewLimit]) -> Bool {
  (every limit: NewLimit {
    limits.has(limit)
      == (@gives(limit)
        and chamber.workload_limits.get(limit.member_id) is some(current)
        and current != limit.workload_limit)
  })
    and every later in 0..limits.size {
      every earlier in 0..later {
        Int(limits[earlier].member_id) < Int(limits[later].member_id)
      }
    }
}

// Whether `after` is the same chamber, except that it has the limits that the releases give.
pub spec fn Moves.lead_to_chamber(self, before: Chamber, after: Chamber) -> Bool {
  identical(after.committees, before.committees)
    and after.workload_limits.keys() == before.workload_limits.keys()
    and every id, limit in before.workload_limits {
      after.workload_limits.get(id)
        == if @released.get(id) is some(some(given)) { given } else { limit }
    }
}

// Why the moves end a post, if they do. Where several reasons are true, the first is given.
pub spec fn Moves.reason_for(self, post: Post) -> Reason {
  if @removed.has(post) { return :removed }
  if @released.has(post.member_id) { return :released }
  match post.kind {
    :chair if @appoints_chair_of(post.committee_id) => :chair_replaced
    :substitute if @appointed.has(place_on(post.committee_id, post.member_id)) => :made_member
    else => :left_committee
  }
}
