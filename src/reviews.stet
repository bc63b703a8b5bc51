// Shows staff what a draft would do if it were published now, what stands in its way, and who could
// fill the posts that it leaves vacant.
import json { Json }
import server/db { Tx }
import server/http
import server/verbs { Verbs }
import ./access { Bearer, Staff }
import ./chamber { Post }
import ./drafts
import ./moves
import ./plans { Plan }
import ./preferences
import ./reshuffle { Loss, NewLimit }
import ./rules { Problem }
import ./vacancies { Vacancy }
import ./worked_drafts { WorkedDraft, is_plan_for }

pub fn add_routes(edit router: http.Router<Bearer>) {
  router.with(worked_drafts.cpu_limit, group => {
    group.query("GET /drafts/:id/review", review)
    group.query("GET /drafts/:id/suggestions", suggest)
  })
}

data Review is Json {
  revision: Int,
  can_publish: Bool,
  problems: List<Problem>,
  gained: List<Post>,
  lost: List<Loss>,
  new_limits: List<NewLimit>,
}

fn review(staff: Staff, edit tx: Tx, id: Int) -> Review {
  // It shows the plan that publishing would save, and the revision that was read with it.
  claim if succeeds {
    any plans.plan(_, _, _) returned plan { is_plan_for(id, plan) and shows(result, plan) }
  }

  claim if succeeds {
    any drafts.find_open(_, _, asked) returned found {
      asked == id and found.revision == result.revision
    }
  }

  WorkedDraft { revision, plan, .. } = worked_drafts.work_out(staff, edit tx, id)
  Review {
    revision,
    can_publish: plan.problems.is_empty() and not plan.changes.is_empty(),
    problems: plan.problems,
    gained: plan.changes.gained,
    lost: plan.changes.lost,
    new_limits: plan.changes.new_limits,
  }
}

spec fn shows(review: Review, plan: Plan) -> Bool {
  review.problems == plan.problems
    and review.gained == plan.changes.gained
    and review.lost == plan.changes.lost
    and review.new_limits == plan.changes.new_limits
    and review.can_publish
      == (plan.problems.size == 0
        and review.gained.size + review.lost.size + review.new_limits.size > 0)
}

data Suggestions is Json { revision: Int, vacancies: List<Vacancy> }

fn suggest(staff: Staff, edit tx: Tx, id: Int) -> Suggestions {
  // The reply is what `vacancies.suggest` made of this draft, and of everyone's preferences.
  claim if succeeds {
    any vacancies.suggest(plan, staged, wishes) returned found {
      found == result.vacancies
        and is_plan_for(id, plan)
        and (any preferences.load_all(_, _) returned loaded { loaded == wishes })
        and any moves.load(_, _, asked) returned loaded {
          asked == id and identical(loaded, staged)
        }
    }
  }

  claim if succeeds {
    any drafts.find_open(_, _, asked) returned found {
      asked == id and found.revision == result.revision
    }
  }

  WorkedDraft { revision, staged, plan } = worked_drafts.work_out(staff, edit tx, id)
  wishes = preferences.load_all(staff, edit tx)
  Suggestions { revision, vacancies: vacancies.suggest(plan, staged, wishes) }
}
