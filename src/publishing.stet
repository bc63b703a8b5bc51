// Publishes a draft, in one transaction. This is the only module that changes anyone's posts.
import error
import json { Json }
import server/db { Tx }
import server/http
import server/verbs { Verbs }
import ./access { Whip }
import ./conflicts
import ./drafts
import ./moves
import ./notices
import ./plans { Plan }
import ./posts
import ./rules

pub fn add_routes(edit router: http.Router<Text>) {
  router.with(posts.whole_chamber, group => group.change("POST /drafts/:id/publish", publish))
}

// The whip names the revision that they reviewed, so a move that's added later isn't published
// unseen.
data Approval is Json { revision: Int }
data Published is Json { gained: Int, lost: Int, overtaken: List<Int> }

fn publish(whip: Whip, edit tx: Tx, id: Int, approval: Approval) -> Published {
  // Posts change only for a draft that's still open, and is as the whip saw it.
  claim before save(_, _, _) {
    any drafts.find_open(_, _, asked) returned found {
      asked == id and found.revision == approval.revision
    }
  }

  draft = drafts.find_open(whip.staff, edit tx, id)
  if draft.revision != approval.revision {
    fail error.conflict("The draft's moves have changed. Review it again.", code: "revised")
  }

  staged = moves.load(whip.staff, edit tx, id)
  plan = plans.plan(posts.load_chamber(edit tx), posts.load(edit tx), staged)
  if not plan.problems.is_empty() {
    fail error.conflict("The draft has problems, which its review lists.", code: "has_problems")
  }

  if plan.changes.is_empty() {
    fail error.conflict("The draft would change nothing.", code: "no_changes")
  }

  save(whip, edit tx, plan)
  drafts.close_as_published(whip, edit tx, id)
  notices.send_all(whip, edit tx, id, plan)
  overtaken = mark_overtaken(whip, edit tx, id, plan)
  Published { gained: plan.changes.gained.size, lost: plan.changes.lost.size, overtaken }
}

fn save(whip: Whip, edit tx: Tx, plan: Plan) {
  proved require rules.is_allowed(plan.chamber, plan.after)

  // The removals go first, since the index that allows one chair is checked row by row.
  lost = plan.changes.lost.map(loss => loss.post)
  tx.execute("""
    delete from {access.editable_posts(whip)} where (committee_id, member_id, kind) in (
      select * from unnest(
        {lost.map(post => post.committee_id)}::bigint[],
        {lost.map(post => post.member_id)}::bigint[],
        {lost.map(post => post.kind)}::text[]))
    """)
  _ = tx.insert_all(access.editable_posts(whip), plan.changes.gained)
}

// Returns the ids of the drafts that it marked.
fn mark_overtaken(whip: Whip, edit tx: Tx, published_id: Int, plan: Plan) -> List<Int> {
  // Every open draft is compared with the publication, and is marked just if it conflicts.
  claim if succeeds {
    any drafts.open_ids(_, _) returned open {
      (every id in open { was_compared(plan, id, result.has(id)) })
        and every id in result { open.has(id) }
    }
  }

  claim if succeeds {
    drafts.close_as_overtaken(ids: result, by: published_id) called
  }

  open = drafts.open_ids(whip.staff, edit tx)
  var overtaken = List<Int>()
  for done, id in open {
    invariant every seen in open[..done] { was_compared(plan, seen, overtaken.has(seen)) }
    invariant every marked in overtaken { open[..done].has(marked) }

    if conflicts.overtakes(plan, moves.load(whip.staff, edit tx, id)) { overtaken.push(id) }
  }

  drafts.close_as_overtaken(whip, edit tx, overtaken, by: published_id)
  overtaken
}

// Whether that draft's own moves were loaded, and bear out the verdict.
spec fn was_compared(plan: Plan, draft_id: Int, is_overtaken: Bool) -> Bool {
  any moves.load(_, _, asked) returned staged {
    asked == draft_id and conflicts.is_in_conflict(plan, staged) == is_overtaken
  }
}
