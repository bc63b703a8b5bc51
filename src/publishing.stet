// Publishes a draft, in one transaction. This is the only module that changes anyone's posts.
import error
import json { Json }
import sql
import server/db { Tx }
import server/http
import server/verbs { Verbs }
import ./access { Bearer, Whip }
import ./chamber { Post }
import ./conflicts
import ./drafts
import ./moves
import ./notices
import ./plans { Plan }
import ./posts
import ./reshuffle { NewLimit }
import ./rules
import ./worked_drafts { is_plan_for }

pub fn add_routes(edit router: http.Router<Bearer>) {
  router.with(worked_drafts.cpu_limit, group => group.change("POST /drafts/:id/publish", publish))
}

// The whip names the revision that they reviewed, so no move or change to a limit is published
// unseen.
data Approval is Json { revision: Int }
data Published is Json { gained: Int, lost: Int, overtaken: List<Int> }

fn publish(whip: Whip, edit tx: Tx, id: Int, approval: Approval) -> Published {
  // Posts change only for a draft that's still open, and is as the whip saw it.
  claim before save(_, _, _) {
    any drafts.find_open(_, _, asked) returned found {
      asked == id and found.revision == approval.revision
    }
  }

  // What's saved was worked out from this draft's moves, and from the limits and the posts that
  // this transaction read.
  claim before save(_, _, plan) { is_plan_for(id, plan) }

  // Nobody's limit is changed unless one of this draft's releases gives them that limit.
  claim never uses access.editable_members
  claim before set_limits(_, _, limits) {
    any moves.load(_, _, asked) returned staged {
      asked == id and every limit in limits { staged.gives(limit) }
    }
  }

  // It succeeds only by saving a plan, closing this draft, sending that plan's notices and marking
  // the drafts that it overtakes. If it fails, the transaction is rolled back.
  claim if succeeds {
    drafts.close_as_published(id: id) called and any save(_, _, saved) returned _ {
      (any notices.send_all(_, _, draft_id, told) returned _ {
        draft_id == id and identical(told, saved)
      })
        and any mark_overtaken(_, _, by, compared) returned marked {
          by == id and identical(compared, saved) and marked == result.overtaken
        }
    }
  }

  claim save.calls.size <= 1 and notices.send_all.calls.size <= 1
  claim drafts.close_as_published.calls.size <= 1

  // The drafts that stay open are revised once, for just the members whose limits it changes.
  claim if succeeds {
    any save(_, _, saved) returned _ {
      any drafts.revise_for_limits(_, _, member_ids) returned _ {
        member_ids == saved.changes.new_limits.map(limit => limit.member_id)
      }
    }
  }

  claim drafts.revise_for_limits.calls.size <= 1
  claim before drafts.revise_for_limits(_, _, _) {
    drafts.close_as_published called and mark_overtaken returned _
  }

  // Unless the database fails, an open draft at the right revision is judged, and isn't refused if
  // it has no problems and changes something.
  claim after drafts.find_open(_, _, _) returned found {
    found.revision != approval.revision
      or plans.plan called
      or moves.load failed _
      or worked_drafts.load_chamber failed _
      or posts.load failed _
  }

  claim after plans.plan(_, _, _) returned plan {
    not plan.problems.is_empty()
      or plan.changes.is_empty()
      or save called
      or notices.send_all failed _
  }

  plan = worked_drafts.work_out(whip.staff, edit tx, id, reviewed: approval.revision).plan
  worked_drafts.require_no_problems(plan)
  if plan.changes.is_empty() {
    fail error.conflict("The draft would change nothing.", code: "no_changes")
  }

  // Two publications at once want the same id for their first notice, so one waits here. Going
  // first means that it holds no lock that the other needs, and they don't deadlock.
  notices.send_all(whip, edit tx, id, plan)
  save(whip, edit tx, plan)
  drafts.close_as_published(whip, edit tx, id)
  overtaken = mark_overtaken(whip, edit tx, id, plan)
  limited = plan.changes.new_limits.map(limit => limit.member_id)
  drafts.revise_for_limits(whip.staff, edit tx, limited)
  Published { gained: plan.changes.gained.size, lost: plan.changes.lost.size, overtaken }
}

fn save(whip: Whip, edit tx: Tx, plan: Plan) {
  proved require rules.is_allowed(plan.chamber, plan.after)

  // If the rows were `plan.before`, then deleting and inserting these leaves `plan.after`.
  claim if succeeds {
    any delete_posts(_, _, deleted) returned _ {
      any db.Tx.insert_all<access.PostTable, sql.Everyone, Post>(_, _, inserted, _) returned _ {
        every post: Post {
          plan.after.has(post)
            == (inserted.has(post) or plan.before.has(post) and not deleted.has(post))
        }
      }
    }
  }

  claim delete_posts.calls.size <= 1 and db.Tx.insert_all.calls.size <= 1
  claim before delete_posts(_, _, _) { db.Tx.insert_all never called }

  // The plan's limits are saved with its posts, and no others are.
  claim if succeeds { set_limits(limits: plan.changes.new_limits) returned _ }
  claim before set_limits(_, _, limits) { limits == plan.changes.new_limits }

  // The removals go first, since the index that allows one chair is checked row by row.
  delete_posts(whip, edit tx, plan.changes.lost.map(loss => loss.post))
  _ = tx.insert_all(access.editable_posts(whip), plan.changes.gained)
  set_limits(whip, edit tx, plan.changes.new_limits)
}

fn delete_posts(whip: Whip, edit tx: Tx, lost: [Post]) {
  tx.execute("""
    delete from {access.editable_posts(whip)} where (committee_id, member_id, kind) in (
      select * from unnest(
        {lost.map(post => post.committee_id)}::bigint[],
        {lost.map(post => post.member_id)}::bigint[],
        {lost.map(post => post.kind)}::text[]))
    """)
}

fn set_limits(whip: Whip, edit tx: Tx, limits: [NewLimit]) {
  ids = limits.map(limit => limit.member_id)
  amounts = limits.map(limit => limit.workload_limit)
  tx.execute("""
    update {access.editable_limits(whip)}
    set workload_limit = ({amounts}::bigint[])[array_position({ids}::bigint[], id)]
    where id = any({ids})
    """)
}

// Returns the ids of the drafts that it marked.
fn mark_overtaken(whip: Whip, edit tx: Tx, published_id: Int, plan: Plan) -> List<Int> {
  // Every open draft is compared with the publication, and is marked just if it conflicts.
  claim if succeeds {
    any drafts.open_ids(_, _) returned open {
      (every id in open { was_compared(plan, id, result.has(id)) })
        and every id in result { open.has(id) }
    }
  }

  claim if succeeds {
    drafts.close_as_overtaken(ids: result, by: published_id) called
  }

  claim drafts.close_as_overtaken.calls.size <= 1

  open = drafts.open_ids(whip.staff, edit tx)
  var overtaken = List<Int>()
  for done, id in open {
    invariant every seen in open[..done] { was_compared(plan, seen, overtaken.has(seen)) }
    invariant every marked in overtaken { open[..done].has(marked) }

    if conflicts.overtakes(plan, moves.load(whip.staff, edit tx, id)) { overtaken.push(id) }
  }

  drafts.close_as_overtaken(whip, edit tx, overtaken, by: published_id)
  overtaken
}

// ## Terms for claims

// Whether that draft's own moves were loaded, and bear out the verdict.
spec fn was_compared(plan: Plan, draft_id: Int, is_overtaken: Bool) -> Bool {
  any moves.load(_, _, asked) returned staged {
    asked == draft_id and conflicts.is_in_conflict(plan, staged) == is_overtaken
  }
}
