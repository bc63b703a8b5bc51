// The chamber's members and committees, and the limits that the office has entered for them.
import json { Json }
import sql { Row }

// A member's id is also their account's.
pub type MemberId = distinct Int
pub MemberId is Json
pub MemberId is Row

// The most posts that a member may hold.
pub type WorkloadLimit = Int where 0 <= it <= 30

pub type CommitteeId = distinct Int
pub CommitteeId is Json
pub CommitteeId is Row

pub type Places = Int where 0 <= it <= 2_000

// One with a parent is a subcommittee. `places` counts its full members, including the chair.
pub data Committee {
  id: CommitteeId,
  name: Text,
  parent_id: CommitteeId?,
  places: Places,
  substitute_places: Places,
}

pub Committee is Json { writes_null = true }
pub Committee is Row
