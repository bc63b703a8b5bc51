// The chamber's members and committees, the limits that the office has entered for them, and the
// posts that members hold.
import json { Json }
import sql { Row }

// A member's id is also their account's.
pub type MemberId = distinct Int
pub MemberId is Json
pub MemberId is Row

// The most posts that a member may hold.
pub type WorkloadLimit = Int where 0 <= it <= 30

pub type CommitteeId = distinct Int
pub CommitteeId is Json
pub CommitteeId is Row

pub type Places = Int where 0 <= it <= 2_000

// One with a parent is a subcommittee. `places` counts its full members, including the chair.
pub data Committee {
  id: CommitteeId,
  name: Text,
  parent_id: CommitteeId?,
  places: Places,
  substitute_places: Places,
}

pub Committee is Json { writes_null = true }
pub Committee is Row

// A chair is a post of its own, which is held on top of a place as a member.
pub type Kind = member | substitute | chair
pub Kind is Json
pub Kind is Row

pub data Post is Json, Row { committee_id: CommitteeId, member_id: MemberId, kind: Kind }

// A member's first choice has rank 1.
pub data Preference is Row { member_id: MemberId, committee_id: CommitteeId, rank: Int }

// Who holds which posts, in the whole chamber.
pub type Arrangement = Set<Post>

pub data Chamber {
  committees: Map<CommitteeId, Committee>,
  workload_limits: Map<MemberId, WorkloadLimit>,
}

pub fn Chamber.committee(self, id: CommitteeId) -> read Committee {
  @committees.get(id) else panic("a foreign key keeps each stored id in the chamber")
}

pub fn Committee.places_for(self, kind: Kind) -> Int {
  match kind {
    :member => @places
    :substitute => @substitute_places
    :chair => 1
  }
}

// The same member's post of another kind, on the same committee.
pub fn Post.with_kind(self, kind: Kind) -> Post { Post { ..self, kind } }

// The place that a member has to hold in order to hold this post, if there is one.
pub fn Chamber.place_needed_for(self, post: Post) -> Post? {
  if post.kind is :chair { return post.with_kind(:member) }
  parent_id = try @committee(post.committee_id).parent_id
  Post { committee_id: parent_id, member_id: post.member_id, kind: :member }
}
