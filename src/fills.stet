// Fills a draft's vacancies in one call, by adding ordinary moves to it.
import error
import json { Json }
import server/db { Tx }
import server/http
import server/verbs { Verbs }
import ./access { Bearer, Staff }
import ./chamber { MemberId }
import ./drafts
import ./filling { Appointment, Scope, Terms, Unfilled }
import ./moves
import ./plans
import ./posts
import ./preferences

pub fn add_routes(edit router: http.Router<Bearer>) {
  // The longest fill computes for over a second, which is too near `posts.whole_chamber`'s limit.
  router.with(http.Options { cpu: 10s }, group => group.change("POST /drafts/:id/fill", fill))
}

data Request is Json {
  revision: Int,
  scope: Scope = :opened,
  passed_over: List<MemberId> = [],
  preview: Bool = false,
}

data Filled is Json { revision: Int, appointed: List<Appointment>, unfilled: List<Unfilled> }

fn fill(staff: Staff, edit tx: Tx, id: Int, request: Request) -> Filled {
  draft = drafts.find_open(staff, edit tx, id)
  if draft.revision != request.revision {
    fail error.conflict("The draft's moves have changed. Review it again.", code: "revised")
  }

  staged = moves.load(staff, edit tx, id)
  plan = plans.plan(posts.load_chamber(edit tx), posts.load(edit tx), staged)
  if not request.passed_over.all(member_id => plan.chamber.workload_limits.has(member_id)) {
    fail error.bad_request("Someone who is passed over isn't a member.", code: "unknown_member")
  }

  if not plan.problems.is_empty() {
    fail error.conflict("The draft has problems, which its review lists.", code: "has_problems")
  }

  ranks = Map.of(
    preferences.load_all(staff, edit tx),
    wish => ((wish.member_id, wish.committee_id), wish.rank),
  )
  terms = Terms { scope: request.scope, passed_over: Set.of(request.passed_over), ranks }
  filled = filling.fill(plan, staged, terms)
  appointed = filled.appointed
  moves.require_room(staged.count(), appointed.size)

  revision = if request.preview or appointed.is_empty() {
    draft.revision
  } else {
    moves.add_appointments(staff, edit tx, id, appointed.map(appointment => appointment.post()))
  }

  Filled { revision, appointed, unfilled: filled.unfilled() }
}
