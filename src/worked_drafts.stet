// Works out an open draft against the chamber and its posts, as the transaction sees them. A
// review, a suggestion, a fill and a publication all begin here.
import error
import sql { Row }
import server/db { Tx }
import server/http
import ./access { Staff }
import ./chamber { Chamber, Committee, MemberId, WorkloadLimit }
import ./drafts
import ./moves
import ./plans { Plan }
import ./posts
import ./reshuffle { Moves }

// For the routes that work out a draft, which is slow in the largest chamber.
pub const cpu_limit = http.Options { cpu: 2s }

pub data WorkedDraft { revision: Int, staged: Moves, plan: Plan }

// Fails unless the draft is open, and is at the `reviewed` revision if the caller names one.
pub fn work_out(staff: Staff, edit tx: Tx, id: Int, reviewed: Int? = none) -> WorkedDraft {
  draft = drafts.find_open(staff, edit tx, id)
  if reviewed is some(revision) and revision != draft.revision {
    fail error.conflict("The draft has been revised. Review it again.", code: "revised")
  }

  staged = moves.load(staff, edit tx, id)
  plan = plans.plan(load_chamber(edit tx), posts.load(edit tx), staged)
  WorkedDraft { revision: draft.revision, staged, plan }
}

// This isn't part of `work_out`, since a review lists the problems, and a fill has a refusal of its
// own that comes first.
pub fn require_no_problems(plan: Plan) {
  if not plan.problems.is_empty() {
    fail error.conflict("The draft has problems, which its review lists.", code: "has_problems")
  }
}

data MemberLimit is Row { id: MemberId, workload_limit: WorkloadLimit }

fn load_chamber(edit tx: Tx) -> Chamber {
  committees = tx.all<Committee>("select * from {access.committees()} order by id")
  members = tx.all<MemberLimit>("select * from {access.members()} order by id")
  Chamber {
    committees: Map.of(committees, committee => (committee.id, committee)),
    workload_limits: Map.of(members, member => (member.id, member.workload_limit)),
  }
}

// ## Terms for claims

// Whether the plan was made from the limits, the posts and that draft's moves, as they were loaded.
pub spec fn is_plan_for(draft_id: Int, plan: Plan) -> Bool {
  any plans.plan(chamber, before, staged) returned made {
    identical(made, plan)
      and (any load_chamber(_) returned loaded { identical(loaded, chamber) })
      and (any posts.load(_) returned loaded { identical(loaded, before) })
      and any moves.load(_, _, asked) returned loaded {
        asked == draft_id and identical(loaded, staged)
      }
  }
}
