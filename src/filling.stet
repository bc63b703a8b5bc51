// Chooses the appointments that fill a draft's vacancies, one at a time and by a fixed order.
import json { Json }
import ./chamber { Arrangement, Chamber, CommitteeId, Kind, MemberId, Post }
import ./plans { Plan }
import ./reshuffle { Moves }
import ./rules
import ./vacancies

// `opened` goes back up to the published numbers, and `all` up to the chamber's places.
pub type Scope = opened | all
pub Scope is Json

// Each member's rank for each committee that they listed.
pub type Ranks = Map<(MemberId, CommitteeId), Int>

pub data Terms { scope: Scope, passed_over: Set<MemberId>, ranks: Ranks }

pub data Appointment { member_id: MemberId, committee_id: CommitteeId, kind: Kind, rank: Int? }
pub Appointment is Json { writes_null = true }

pub fn Appointment.post(self) -> Post {
  Post { committee_id: @committee_id, member_id: @member_id, kind: @kind }
}

pub data Unfilled is Json { committee_id: CommitteeId, kind: Kind, open_places: Int }
pub data Fill { appointed: List<Appointment>, unfilled: List<Unfilled> }

// `plan` is what `moves` lead to, and has no problems.
pub fn fill(plan: Plan, moves: Moves, terms: Terms) -> Fill {
  var draft = Filling {
    chamber: plan.chamber,
    terms,
    moves,
    posts: plan.after,
    open_places: count_open_places(plan, terms.scope),
    workloads: rules.count_workloads(plan.after),
    appointed: [],
  }

  for stage in Stage.all { draft.fill_stage(stage) }

  var unfilled = draft.open_places.filter_map(((committee_id, kind), open_places) => {
    if open_places > 0 { Unfilled { committee_id, kind, open_places } } else { none }
  })

  unfilled.sort_by(vacancy => (Int(vacancy.committee_id), Int(vacancy.kind)))
  Fill { appointed: draft.appointed, unfilled }
}

// A count is negative where the draft has gone past the published number.
fn count_open_places(plan: Plan, scope: Scope) -> Map<(CommitteeId, Kind), Int> {
  (published, filled) = (rules.count_filled(plan.before), rules.count_filled(plan.after))
  var open_places = Map<(CommitteeId, Kind), Int>()
  for id, committee in plan.chamber.committees {
    for kind in Kind.all {
      wanted = match scope {
        :opened => published.get((id, kind)) else 0
        :all => committee.places_for(kind)
      }

      open_places[(id, kind)] = wanted - (filled.get((id, kind)) else 0)
    }
  }

  open_places
}

// ## Who may be given a post

// A draft with the appointments that have been chosen so far.
type Filling {
  chamber: Chamber,
  terms: Terms,
  moves: Moves,
  posts: Arrangement,
  open_places: Map<(CommitteeId, Kind), Int>,
  workloads: Map<MemberId, Int>,
  appointed: List<Appointment>,
}

fn Filling.may_give(self, post: Post) -> Bool {
  (@open_places.get((post.committee_id, post.kind)) else 0) > 0
    and not @terms.passed_over.has(post.member_id)
    and (post.kind is :chair or @is_subcommittee(post.committee_id) or @rank_for(post) is not none)
    and vacancies.could_take(@chamber, @posts, @moves, post, @workload(post.member_id))
}

fn Filling.is_subcommittee(self, id: CommitteeId) -> Bool {
  @chamber.committee(id).parent_id is not none
}

fn Filling.rank_for(self, post: Post) -> Int? {
  @terms.ranks.get((post.member_id, post.committee_id))
}

fn Filling.workload(self, id: MemberId) -> Int { @workloads.get(id) else 0 }

fn Filling.appointment_to(self, post: Post) -> Appointment {
  Post { committee_id, member_id, kind } = post
  Appointment { member_id, committee_id, kind, rank: @rank_for(post) }
}

fn Filling.give(edit self, post: Post) {
  @appointed.push(@appointment_to(post))
  @moves.appointed.add(post)
  @posts.add(post)
  @open_places.get_or_insert((post.committee_id, post.kind), 0) -= 1

  as_substitute = post.with_kind(:substitute)
  if post.kind is :member and @posts.has(as_substitute) {
    _ = @posts.swap_remove(as_substitute)
    @open_places.increment((post.committee_id, :substitute))
  } else {
    @workloads.increment(post.member_id)
  }
}

// ## The order
// An appointment makes only one post of its own stage or an earlier one newly possible, which is
// the newcomer's chair. So each stage is gone through once, with that chair offered on the way.

table Stage           | kind: Kind {
  chairs              | :chair
  committee_places    | :member
  subcommittee_places | :member
  substitutes         | :substitute
}

fn Filling.stage_of(self, post: Post) -> Stage {
  match post.kind {
    :chair => :chairs
    :member if @is_subcommittee(post.committee_id) => :subcommittee_places
    :member => :committee_places
    :substitute => :substitutes
  }
}

// A member's bid for a post, which goes by their rank for it and how busy they are.
data Bid { offer: Appointment, workload: Int }

fn Bid.key(self) -> (Bool, Int, Int, Int, Int) {
  Appointment { member_id, committee_id, rank, .. } = @offer
  (rank is none, rank else 0, @workload, Int(member_id), Int(committee_id))
}

fn comes_first(a: Bid, b: Bid) -> Bool { a.key() < b.key() }

// The queue has each member's best bid, as it was when it was queued. It can only have got worse
// since, so the one at the front wins if it still stands, and otherwise is queued again.
fn Filling.fill_stage(edit self, stage: Stage) {
  members = @chamber.workload_limits.keys()
  offers = Map.of(members, id => (id, @offers_to(id, stage)))
  var queue = Heap.of(offers.filter_map((_, own) => @best_bid(own)), comes_first)
  while queue.pop(comes_first) is some(queued) {
    own = offers.get(queued.offer.member_id) else panic("every bid is one of the offers")
    bid = @best_bid(own) else continue
    if bid == queued { @accept(bid.offer.post()) }
    queue.push(bid, comes_first)
  }
}

// The posts of this stage that the member may be given now, best first.
fn Filling.offers_to(self, member_id: MemberId, stage: Stage) -> List<Appointment> {
  var offers = @chamber.committees.filter_map((committee_id, _) => {
    post = Post { committee_id, member_id, kind: stage.kind }
    if @stage_of(post) == stage and @may_give(post) { @appointment_to(post) } else { none }
  })

  offers.sort_by(offer => Bid { offer, workload: 0 }.key())
  offers
}

fn Filling.best_bid(self, offers: [Appointment]) -> Bid? {
  best = try offers.first_where(offer => @may_give(offer.post()))
  Bid { offer: best, workload: @workload(best.member_id) }
}

fn Filling.accept(edit self, post: Post) {
  @give(post)
  chair = post.with_kind(:chair)
  if @may_give(chair) { @give(chair) }
}
