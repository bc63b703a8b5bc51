// Fills a draft's vacancies in one call, by adding ordinary moves to it. fill_algorithm.stet
// chooses them.
import error
import json { Json }
import server/db { Tx }
import server/http
import server/verbs { Verbs }
import ./access { Bearer, Staff }
import ./chamber { MemberId, Preference }
import ./drafts
import ./fill_algorithm { Appointment, Filling, Scope, Terms, Unfilled }
import ./moves
import ./preferences
import ./worked_drafts { WorkedDraft, is_plan_for }

pub fn add_routes(edit router: http.Router<Bearer>) {
  // The longest fill computes for over a second, which is too near `worked_drafts.cpu_limit`.
  router.with(http.Options { cpu: 10s }, group => group.change("POST /drafts/:id/fill", fill))
}

data Request is Json {
  revision: Int,
  scope: Scope = :opened,
  passed_over: List<MemberId> = [],
  preview: Bool = false,
}

data Filled is Json { revision: Int, appointed: List<Appointment>, unfilled: List<Unfilled> }

fn fill(staff: Staff, edit tx: Tx, id: Int, request: Request) -> Filled {
  // The reply is what `fill_algorithm.fill` made of this draft and these terms, whether or not it's
  // a preview.
  claim if succeeds {
    any fill_algorithm.fill(_, _, _) returned filled {
      is_for(filled, id, request)
        and result.appointed == filled.appointed
        and result.unfilled == filled.unfilled()
        and moves_in(filled) <= 10_000
    }
  }

  claim if succeeds {
    any drafts.find_open(_, _, asked) returned found {
      asked == id and found.revision == request.revision
    }
  }

  // Just the reply's appointments are saved, under one new revision. A preview saves nothing.
  claim if succeeds {
    if request.preview or result.appointed.is_empty() {
      drafts.revise never called and result.revision == request.revision
    } else {
      any moves.add_appointments(_, _, asked, saved) returned revision {
        asked == id
          and revision == result.revision
          and saved == result.appointed.map(appointment => appointment.post())
      }
    }
  }

  claim moves.add_appointments.calls.size <= 1 and drafts.revise.calls.size <= 1
  claim if request.preview { access.editable_moves never called }

  WorkedDraft { staged, plan, .. } =
    worked_drafts.work_out(staff, edit tx, id, reviewed: request.revision)
  if not request.passed_over.all(member_id => plan.chamber.workload_limits.has(member_id)) {
    fail error.bad_request("Someone who is passed over isn't a member.", code: "unknown_member")
  }

  worked_drafts.require_no_problems(plan)

  ranks = Map.of(
    preferences.load_all(staff, edit tx),
    wish => ((wish.member_id, wish.committee_id), wish.rank),
  )
  terms = Terms { scope: request.scope, passed_over: Set.of(request.passed_over), ranks }
  filled = fill_algorithm.fill(plan, staged, terms)
  appointed = filled.appointed
  moves.require_room(staged.count(), appointed.size)

  revision = if request.preview or appointed.is_empty() {
    request.revision
  } else {
    moves.add_appointments(staff, edit tx, id, appointed.map(appointment => appointment.post()))
  }

  Filled { revision, appointed, unfilled: filled.unfilled() }
}

// ## Terms for claims

// Whether it began from that draft and everyone's preferences as they were loaded, and from the
// request.
spec fn is_for(filled: Filling, draft_id: Int, request: Request) -> Bool {
  is_plan_for(draft_id, filled.plan)
    and (any moves.load(_, _, asked) returned loaded {
      asked == draft_id and identical(loaded, filled.staged)
    })
    and (any preferences.load_all(_, _) returned loaded { are_ranks(filled.terms.ranks, loaded) })
    and filled.terms.scope == request.scope
    and every id: MemberId {
      filled.terms.passed_over.has(id) == request.passed_over.has(id)
    }
}

spec fn moves_in(filled: Filling) -> Int {
  staged = filled.staged
  staged.appointed.size + staged.removed.size + staged.released.size + filled.appointed.size
}

spec fn are_ranks(ranks: fill_algorithm.Ranks, wishes: [Preference]) -> Bool {
  (every wish in wishes { ranks.has((wish.member_id, wish.committee_id)) })
    and every key, rank in ranks {
      wishes.has(Preference { member_id: key.0, committee_id: key.1, rank })
    }
}
