// Works out an open draft against the chamber and its posts, as the transaction sees them. A
// review, a suggestion, a fill and a publication all begin here.
import error
import server/db { Tx }
import ./access { Staff }
import ./drafts
import ./moves
import ./plans { Plan }
import ./posts
import ./reshuffle { Moves }

pub data WorkedDraft { revision: Int, staged: Moves, plan: Plan }

// Fails unless the draft is open, and is at the `reviewed` revision if the caller names one.
pub fn work_out(staff: Staff, edit tx: Tx, id: Int, reviewed: Int? = none) -> WorkedDraft {
  draft = drafts.find_open(staff, edit tx, id)
  if reviewed is some(revision) and revision != draft.revision {
    fail error.conflict("The draft has been revised. Review it again.", code: "revised")
  }

  staged = moves.load(staff, edit tx, id)
  plan = plans.plan(posts.load_chamber(edit tx), posts.load(edit tx), staged)
  WorkedDraft { revision: draft.revision, staged, plan }
}

// This isn't part of `work_out`, since a review lists the problems, and a fill has a refusal of its
// own that comes first.
pub fn require_no_problems(plan: Plan) {
  if not plan.problems.is_empty() {
    fail error.conflict("The draft has problems, which its review lists.", code: "has_problems")
  }
}

// ## Terms for claims

// Whether the plan was made from the limits, the posts and that draft's moves, as they were loaded.
pub spec fn is_plan_for(draft_id: Int, plan: Plan) -> Bool {
  any plans.plan(chamber, before, staged) returned made {
    identical(made, plan)
      and (any posts.load_chamber(_) returned loaded { identical(loaded, chamber) })
      and (any posts.load(_) returned loaded { identical(loaded, before) })
      and any moves.load(_, _, asked) returned loaded {
        asked == draft_id and identical(loaded, staged)
      }
  }
}
