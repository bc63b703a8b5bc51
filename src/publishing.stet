// Publishes a draft, in one transaction. This is the only module that changes anyone's posts.
import error
import json { Json }
import server/db { Tx }
import server/http
import server/verbs { Verbs }
import ./access { Whip }
import ./conflicts
import ./drafts
import ./moves
import ./notices
import ./plans { Plan }
import ./posts
import ./rules

pub fn add_routes(edit router: http.Router<Text>) {
  router.with(posts.whole_chamber, group => group.change("POST /drafts/:id/publish", publish))
}

// The whip names the revision that they reviewed, so a move that's added later isn't published
// unseen.
data Approval is Json { revision: Int }
data Published is Json { gained: Int, lost: Int, overtaken: List<Int> }

fn publish(whip: Whip, edit tx: Tx, id: Int, approval: Approval) -> Published {
  // Posts change only for a draft that's still open, and is as the whip saw it.
  claim before save(_, _, _) {
    any drafts.find_open(_, _, asked) returned found {
      asked == id and found.revision == approval.revision
    }
  }

  draft = drafts.find_open(whip.staff, edit tx, id)
  if draft.revision != approval.revision {
    fail error.conflict("The draft's moves have changed. Review it again.", code: "revised")
  }

  staged = moves.load(whip.staff, edit tx, id)
  plan = plans.plan(posts.load_chamber(edit tx), posts.load(edit tx), staged)
  if not plan.problems.is_empty() {
    fail error.conflict("The draft has problems, which its review lists.", code: "has_problems")
  }

  if plan.changes.is_empty() {
    fail error.conflict("The draft would change nothing.", code: "no_changes")
  }

  save(whip, edit tx, plan)
  tx.must_change("update {access.drafts(whip.staff)} set status = 'published' where id = {id}")
  notices.send_all(whip, edit tx, id, plan)
  overtaken = mark_overtaken(whip, edit tx, id, plan)
  Published { gained: plan.changes.gained.size, lost: plan.changes.lost.size, overtaken }
}

fn save(whip: Whip, edit tx: Tx, plan: Plan) {
  proved require rules.is_allowed(plan.chamber, plan.after)

  // The removals go first, since the index that allows one chair is checked row by row.
  lost = plan.changes.lost.map(loss => loss.post)
  tx.execute("""
    delete from {access.editable_posts(whip)} where (committee_id, member_id, kind) in (
      select * from unnest(
        {lost.map(post => post.committee_id)}::bigint[],
        {lost.map(post => post.member_id)}::bigint[],
        {lost.map(post => post.kind)}::text[]))
    """)
  _ = tx.insert_all(access.editable_posts(whip), plan.changes.gained)
}

// Returns the ids of the drafts that it marked.
fn mark_overtaken(whip: Whip, edit tx: Tx, published_id: Int, plan: Plan) -> List<Int> {
  all_drafts = access.drafts(whip.staff)
  open = tx.all<Int>("select id from {all_drafts} where status = 'open' order by id")
  overtaken = open.filter(id => conflicts.overtakes(plan, moves.load(whip.staff, edit tx, id)))
  tx.execute("""
    update {all_drafts} set status = 'overtaken', overtaken_by = {published_id}
    where id = any({overtaken})
    """)
  overtaken
}
