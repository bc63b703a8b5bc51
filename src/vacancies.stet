// Finds the posts that a draft would leave vacant, and the members who want them and could take
// them.
import json { Json }
import ./chamber { CommitteeId, Kind, MemberId, Post, Preference }
import ./plans { Plan }
import ./reshuffle { Moves }
import ./rules

// `workload` is the number of posts that the draft leaves them with.
pub data Candidate is Json { member_id: MemberId, rank: Int, workload: Int }

pub data Vacancy is Json {
  committee_id: CommitteeId,
  kind: Kind,
  open_places: Int,
  candidates: List<Candidate>,
}

// Candidates are ordered by how highly they ranked the committee, and then by who has less to do.
// Each could take the post alone, so one member may be listed for more than they could take
// together.
pub fn suggest(plan: Plan, moves: Moves, preferences: [Preference]) -> List<Vacancy> {
  filled = rules.count_filled(plan.after)
  workloads = rules.count_workloads(plan.after)
  by_committee = preferences.group_by(preference => preference.committee_id)

  var vacancies = List<Vacancy>()
  for committee_id, committee in plan.chamber.committees {
    for kind in Kind.all {
      open_places = committee.places_for(kind) - (filled.get((committee_id, kind)) else 0)
      if open_places <= 0 { continue }

      var candidates = List<Candidate>()
      for Preference { member_id, rank, .. } in by_committee.get(committee_id) else [] {
        (post, workload) = (Post { committee_id, member_id, kind }, workloads.get(member_id) else 0)
        if not is_turned_away(moves, post) and could_take(plan, moves, post, workload) {
          candidates.push(Candidate { member_id, rank, workload })
        }
      }

      candidates.sort_by(
        candidate => (candidate.rank, candidate.workload, Int(candidate.member_id))
      )
      vacancies.push(Vacancy { committee_id, kind, open_places, candidates })
    }
  }

  vacancies
}

// Nobody is suggested for what the draft has just taken from them.
fn is_turned_away(moves: Moves, post: Post) -> Bool {
  moves.released.has(post.member_id) or match post.kind {
    :chair => moves.removed.has(post)
    :member | :substitute =>
      moves.removed.has(post.with_kind(:member)) or moves.removed.has(post.with_kind(:substitute))
  }
}

fn could_take(plan: Plan, moves: Moves, post: Post, workload: Int) -> Bool {
  if plan.after.has(post) { return false }
  if plan.chamber.place_needed_for(post) is some(place) and not plan.after.has(place) {
    return false
  }

  limit = plan.chamber.workload_limits.get(post.member_id)
    else panic("a foreign key keeps each stored id in the chamber")
  as_substitute = post.with_kind(:substitute)
  match post.kind {
    // Their place as a substitute would end, unless it's the draft that gives it to them.
    :member if plan.after.has(as_substitute) =>
      not moves.appointed.has(as_substitute) and workload <= limit
    :substitute if plan.after.has(post.with_kind(:member)) => false
    else => workload < limit
  }
}
