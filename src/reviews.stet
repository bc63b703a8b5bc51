// Shows staff what a draft would do if it were published now, and what stands in its way.
import json { Json }
import server/db { Tx }
import server/http { Staff }
import server/verbs { Verbs }
import ./drafts
import ./moves
import ./plans
import ./posts
import ./chamber { Post }
import ./reshuffle { Loss }
import ./rules { Problem }

pub fn add_routes(edit router: http.Router<Text>) { router.query("GET /drafts/:id/review", review) }

data Review is Json {
  revision: Int,
  can_publish: Bool,
  problems: List<Problem>,
  gained: List<Post>,
  lost: List<Loss>,
}

fn review(staff: Staff<Text>, edit tx: Tx, id: Int) -> Review {
  draft = drafts.find_open(staff, edit tx, id)
  plan =
    plans.plan(posts.load_chamber(edit tx), posts.load(edit tx), moves.load(staff, edit tx, id))
  Review {
    revision: draft.revision,
    can_publish: plan.problems.is_empty(),
    problems: plan.problems,
    gained: plan.changes.gained,
    lost: plan.changes.lost,
  }
}
