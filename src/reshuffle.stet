// Works out what a draft's moves do to an arrangement, including the removals that follow from
// them. The moves take effect together, so their order doesn't matter.
import json { Json }
import ./chamber { Arrangement, Chamber, CommitteeId, MemberId, Post }

// A released member gives up every post, apart from those that the same draft appoints them to.
pub data Moves {
  appointed: Set<Post> = Set(),
  removed: Set<Post> = Set(),
  released: Set<MemberId> = Set(),
}

// Why a post ends. The first two are what a move asked for, and the others follow automatically.
pub type Reason = removed | released | chair_replaced | made_member | left_committee
pub Reason is Json

pub data Loss is Json { post: Post, reason: Reason }
pub data Changes is Json { gained: List<Post>, lost: List<Loss> }

pub fn Moves.changes(self, chamber: Chamber, before: Arrangement) -> Changes {
  new_chairs = Set.of(@appointed.filter_map(post => {
    if post.kind is :chair { post.committee_id } else { none }
  }))

  Changes {
    gained: @appointed.keys().filter(post => not before.has(post)),
    lost: before.filter_map(post => {
      Loss { post, reason: try @reason_to_end(chamber, new_chairs, post) }
    }),
  }
}

// An appointment is never undone automatically. If it lacks the place that it needs, that's a
// problem for staff to see.
fn Moves.reason_to_end(
  self,
  chamber: Chamber,
  new_chairs: Set<CommitteeId>,
  post: Post,
) -> Reason? {
  if @appointed.has(post) { return none }
  if @removed.has(post) { return :removed }
  if @released.has(post.member_id) { return :released }
  if post.kind is :chair and new_chairs.has(post.committee_id) { return :chair_replaced }
  if post.kind is :substitute and @appointed.has(post.with_kind(:member)) { return :made_member }
  if @ends_place(chamber, try chamber.place_needed_for(post)) { :left_committee } else { none }
}

// Subcommittees have none of their own, so a place depends on at most one other.
fn Moves.ends_place(self, chamber: Chamber, place: Post) -> Bool {
  if @appointed.has(place) { return false }
  @asks_to_end(place)
    or chamber.place_needed_for(place) is some(on_parent) and @asks_to_end(on_parent)
}

fn Moves.asks_to_end(self, post: Post) -> Bool {
  not @appointed.has(post) and (@removed.has(post) or @released.has(post.member_id))
}

pub fn Changes.applied_to(self, before: Arrangement) -> Arrangement {
  before.difference(Set.of(@lost.map(loss => loss.post))).union(Set.of(@gained))
}
