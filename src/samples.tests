// A chamber as plain values, for the tests of the rules, which don't run the server. It's not one
// of those in scenes.tests: it has few enough posts to try every pair of moves.
import ./chamber { Arrangement, Chamber, Committee, CommitteeId, Kind, MemberId, Post }

pub type Person = ann | bo | cy
pub type Panel = finance | tax | health  // Tax is a subcommittee of Finance.

pub fn Person.id(self) -> MemberId { MemberId(Int(self)) }
pub fn Panel.id(self) -> CommitteeId { CommitteeId(Int(self)) }

pub fn post(person: Person, panel: Panel, kind: Kind = :member) -> Post {
  Post { committee_id: panel.id(), member_id: person.id(), kind }
}

// Each committee has two places and one for a substitute, and each member may hold four posts.
pub fn sample_chamber() -> Chamber {
  Chamber {
    committees: Map.of(
      Panel.all,
      panel => (
        panel.id(),
        Committee {
          id: panel.id(),
          name: panel.name,
          parent_id: if panel is :tax { Panel.finance.id() } else { none },
          places: 2,
          substitute_places: 1,
        },
      ),
    ),
    workload_limits: Map.of(Person.all, person => (person.id(), 4)),
  }
}

// Ann chairs Finance and Tax, Bo fills Finance's other place, and Cy sits on Health.
pub fn published() -> Arrangement {
  Set.of([
    post(:ann, :finance),
    post(:ann, :finance, :chair),
    post(:ann, :tax),
    post(:ann, :tax, :chair),
    post(:bo, :finance),
    post(:bo, :tax, :substitute),
    post(:cy, :health),
  ])
}
