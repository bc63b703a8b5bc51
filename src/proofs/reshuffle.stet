// The steps of the proof that a draft is judged by the limits that its releases give.
part of reshuffle

// Whether `after` is `before`, except that it has these limits.
pub spec fn are_set(
  limits: [NewLimit],
  before: Map<MemberId, WorkloadLimit>,
  after: Map<MemberId, WorkloadLimit>,
) -> Bool {
  after.keys() == before.keys() and every member_id, workload_limit in after {
    if any limit in limits { limit.member_id == member_id } {
      limits.has(NewLimit { member_id, workload_limit })
    } else {
      before.get(member_id) == workload_limit
    }
  }
}

pub proof fn new_limits_lead_to_chamber(
  moves: Moves,
  limits: [NewLimit],
  before: Chamber,
  after: Chamber,
) {
  require moves.are_new_limits(before, limits), identical(after.committees, before.committees)
  require are_set(limits, before.workload_limits, after.workload_limits)
  claim moves.lead_to_chamber(before, after)

  prove every member_id, current in before.workload_limits {
    if moves.released.get(member_id) is some(some(workload_limit)) {
      limits.has(NewLimit { member_id, workload_limit }) == (workload_limit != current)
    }
  }
}

// So adding appointments to a draft doesn't change the limits that it's judged by.
pub proof fn the_same_releases_give_the_same_limits(
  moves: Moves,
  more: Moves,
  before: Chamber,
  after: Chamber,
  same: Chamber,
) {
  require identical(more.released, moves.released)
  require moves.lead_to_chamber(before, after), more.lead_to_chamber(before, same)
  claim identical(same, after)

  maps_go_by_entries()
}
