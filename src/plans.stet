// A plan is a draft's moves, worked out against the published arrangement and judged as a whole.
import ./chamber { Arrangement, Chamber, Post }
import ./reshuffle { Changes, Loss, Moves }
import ./rules { Problem, belongs, everyone_belongs, is_allowed, sits_on }

// Only `plan` makes one, so its parts always agree. `chamber` has the limits that the draft would
// leave, since those are what its posts have to fit.
pub type Plan {
  pub readonly chamber: Chamber,
  pub readonly before: Arrangement,
  pub readonly changes: Changes,
  pub readonly after: Arrangement,
  pub readonly problems: List<Problem>,
}
  claim if @problems.is_empty() { is_allowed(@chamber, @after) }

  // The changes are what's saved, and they lead to the arrangement that was judged.
  claim every post: Post {
    @after.has(post)
      == (@changes.gained.has(post) or @before.has(post) and not @changes.loses(post))
  }

  claim every post: Post {
    (@changes.gained.has(post) or @changes.loses(post)) == (@before.has(post) != @after.has(post))
  }

pub fn plan(take chamber: Chamber, take before: Arrangement, moves: Moves) -> Plan {
  claim identical(result.before, old before)

  // It's judged by the limits that its releases give, and lists just those that are changes.
  claim moves.lead_to_chamber(old chamber, result.chamber)
  claim moves.are_new_limits(old chamber, result.changes.new_limits)

  // Only the final arrangement is judged, and a good one is never refused.
  claim result.problems.is_empty()
    == (is_allowed(result.chamber, result.after) and result.before.has_all(moves.removed))

  claim moves.lead_to(result.chamber, result.before, result.after)

  // Every move takes effect, and nobody gains a post in any other way.
  claim every post in moves.appointed { result.after.has(post) }
  claim every post in result.after {
    moves.appointed.has(post) or result.before.has(post) and not moves.asks_for_end_of(post)
  }

  // Nobody loses a post that they could have kept.
  claim every post in result.before {
    result.after.has(post)
      or moves.asks_for_end_of(post)
      or can_not_be_kept(result.chamber, result.after, post)
  }

  // Each lost post has the right reason, and nobody is given one that their posts don't bear out.
  claim every loss in result.changes.lost { loss.reason == moves.reason_for(loss.post) }
  claim every loss in result.changes.lost { is_borne_out(result, moves, loss) }

  // No removal is missed, so only an appointment can leave someone without a place that they need.
  claim if has_two_levels(result.chamber) and everyone_belongs(result.chamber, result.before) {
    everyone_belongs(result.chamber, result.after)
      or any post in moves.appointed { not belongs(result.chamber, result.after, post) }
  }

  changes = moves.changes(chamber, before)
  after = changes.applied_to(before)
  changes.set_limits_in(edit chamber.workload_limits)
  proof reshuffle.new_limits_lead_to_chamber(moves, changes.new_limits, old chamber, chamber)

  // Removing a post that isn't held is likely a slip, which would leave the real post in place.
  slips = moves.removed.filter_map(post => {
    if before.has(post) { none } else { Problem.not_held(post) }
  })

  problems = rules.problems(chamber, after) + slips
  Plan { chamber, before, changes, after, problems }
}

// Whether `post` would break a rule if it were held beside `others`.
spec fn can_not_be_kept(chamber: Chamber, others: Arrangement, post: Post) -> Bool {
  not belongs(chamber, others, post)
    or post.kind == :substitute and sits_on(others, post.member_id, post.committee_id)
    or post.kind == :chair and any other in others {
      other.kind == :chair and other.committee_id == post.committee_id
    }
}

// Whether a member who compares the two arrangements would find that the reason is true.
spec fn is_borne_out(plan: Plan, moves: Moves, loss: Loss) -> Bool {
  post = loss.post
  match loss.reason {
    :removed => moves.removed.has(post)
    :released => every kept in plan.after {
      kept.member_id != post.member_id or moves.appointed.has(kept)
    }
    :chair_replaced => post.kind == :chair and any other in plan.after {
      other.kind == :chair
        and other.committee_id == post.committee_id
        and other.member_id != post.member_id
    }
    :made_member =>
      post.kind == :substitute and sits_on(plan.after, post.member_id, post.committee_id)
    :left_committee => not belongs(plan.chamber, plan.after, post)
  }
}

pub spec fn has_two_levels(chamber: Chamber) -> Bool {
  every _, committee in chamber.committees {
    if committee.parent_id is some(id) { chamber.committees.get(id)?.parent_id is none }
  }
}
