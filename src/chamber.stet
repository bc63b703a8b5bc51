// The chamber's members and committees, and the limits that the office has entered for them.
import json { Json }
import sql { Row }

// A member's id is also their account's.
pub type MemberId = distinct Int
pub MemberId is Json
pub MemberId is Row

// The most posts that a member may hold.
pub type WorkloadLimit = Int where 0 <= it <= 30
