// Chooses the appointments that fill a draft's vacancies, one at a time and by a fixed order.
part proofs/fill_algorithm

import json { Json }
import ./chamber { Arrangement, Chamber, CommitteeId, Kind, MemberId, Post }
import ./plans { Plan, has_two_levels }
import ./reshuffle { Moves }
import ./rules { sits_on }
import ./vacancies { is_eligible, room, workload_of }

// `opened` goes back up to the published numbers, and `all` up to the chamber's places.
pub type Scope = opened | all
pub Scope is Json

// Each member's rank for each committee that they listed.
pub type Ranks = Map<(MemberId, CommitteeId), Int>

pub data Terms { scope: Scope, passed_over: Set<MemberId>, ranks: Ranks }

pub data Appointment { member_id: MemberId, committee_id: CommitteeId, kind: Kind, rank: Int? }
pub Appointment is Json { writes_null = true }

pub fn Appointment.post(self) -> Post {
  Post { committee_id: @committee_id, member_id: @member_id, kind: @kind }
}

pub data Unfilled is Json { committee_id: CommitteeId, kind: Kind, open_places: Int }

// A draft with the appointments that have been chosen so far. `plan` and `staged` are the draft as
// it was, and `moves` and `posts` as it now stands.
pub type Filling {
  pub readonly plan: Plan,
  pub readonly staged: Moves,
  pub readonly terms: Terms,
  pub readonly appointed: List<Appointment>,
  moves: Moves,
  posts: Arrangement,
  open_places: Map<(CommitteeId, Kind), Int>,
  workloads: Map<MemberId, Int>,
}
  // It keeps its earlier moves, and adds these appointments. None is about the same post as another
  // move.
  claim adds_appointments(@staged, @moves, @appointed)
  claim @appointed.all_distinct(given => given.post())
  claim every given in @appointed {
    not @staged.appointed.has(given.post()) and not @staged.removed.has(given.post())
  }

  claim has_two_levels(@plan.chamber)
  claim @moves.lead_to(@plan.chamber, @plan.before, @posts)
  claim rules.is_allowed(@plan.chamber, @posts) and @plan.before.has_all(@staged.removed)

  // Nobody loses a post, except a substitute who moves up.
  claim every post in @plan.after {
    @posts.has(post)
      or post.kind == :substitute and sits_on(@posts, post.member_id, post.committee_id)
  }

  // Nobody is given a post if they're passed over, or put on a full committee that they didn't
  // list.
  claim every given in @appointed {
    is_permitted(@plan.chamber, @terms, given.post())
      and given.rank == @terms.ranks.get((given.member_id, given.committee_id))
  }

  claim every id: CommitteeId, kind: Kind {
    (@open_places.get((id, kind)) else 0) == room_in_scope(@plan, @terms.scope, @posts, id, kind)
  }

  claim every id: MemberId { (@workloads.get(id) else 0) == workload_of(@posts, id) }

pub fn fill(take plan: Plan, take staged: Moves, take terms: Terms) -> Filling {
  proved require staged.lead_to(plan.chamber, plan.before, plan.after)
  proved require plan.problems.is_empty() and plan.before.has_all(staged.removed)

  // Subcommittees have none of their own, which the database ensures.
  require plan.chamber.committees.all((_, committee) => {
    if committee.parent_id is some(id) {
      plan.chamber.committees.get(id)?.parent_id is none
    } else {
      true
    }
  })

  claim identical((result.plan, result.staged, result.terms), (old plan, old staged, old terms))

  // No vacancy in scope is left that someone could still be given.
  claim every post: Post { not result.is_available(post) }

  var draft = Filling {
    appointed: [],
    moves: staged,
    posts: plan.after,
    open_places: count_open_places(plan, terms.scope),
    workloads: rules.count_workloads(plan.after),
    plan,
    staged,
    terms,
  }

  for stage in Stage.all { draft.fill_stage(stage) }

  draft
}

// A filled draft's review lists no problems, and gives the posts that the claims above are about.
// `chamber` is as it was loaded, without the limits that the draft gives.
pub proof fn a_filled_draft_has_no_problems(draft: Filling, chamber: Chamber, moves: Moves) {
  require draft.staged.lead_to_chamber(chamber, draft.plan.chamber)
  require adds_appointments(draft.staged, moves, draft.appointed)
  claim if plans.plan(chamber, draft.plan.before, moves) returns filled {
    filled.problems.is_empty() and filled.after == draft.posts
  }

  if plans.plan(chamber, draft.plan.before, moves) returns filled {
    reshuffle.the_same_releases_give_the_same_limits(
      draft.staged, moves, chamber, draft.plan.chamber, filled.chamber,
    )
    prove every post: Post { moves.appointed.has(post) == draft.moves.appointed.has(post) }
    prove every id: CommitteeId {
      moves.appoints_chair_of(id) == draft.moves.appoints_chair_of(id)
    }

    prove every post: Post {
      moves.ends(draft.plan.chamber, post) == draft.moves.ends(draft.plan.chamber, post)
    }

    prove every post: Post { filled.after.has(post) == draft.posts.has(post) }
    vacancies.the_same_posts_are_allowed(draft.plan.chamber, draft.posts, filled.after)
  }
}

pub fn Filling.unfilled(self) -> List<Unfilled> {
  claim every left in result {
    0 < left.open_places and left.open_places == @room(left.committee_id, left.kind)
  }

  claim every id: CommitteeId, kind: Kind {
    @room(id, kind) <= 0 or any left in result { left.committee_id == id and left.kind == kind }
  }

  var unfilled = @open_places.filter_map(((committee_id, kind), open_places) => {
    if open_places > 0 { Unfilled { committee_id, kind, open_places } } else { none }
  })

  unfilled.sort_by(vacancy => (Int(vacancy.committee_id), Int(vacancy.kind)))
  unfilled
}

// A count is negative where the draft has gone past the published number.
fn count_open_places(plan: Plan, scope: Scope) -> Map<(CommitteeId, Kind), Int> {
  claim every id: CommitteeId, kind: Kind {
    (result.get((id, kind)) else 0) == room_in_scope(plan, scope, plan.after, id, kind)
  }

  (published, filled) = (rules.count_filled(plan.before), rules.count_filled(plan.after))
  var open_places = Map<(CommitteeId, Kind), Int>()
  for id, committee in plan.chamber.committees {
    invariant every seen: CommitteeId, kind: Kind {
      (open_places.get((seen, kind)) else 0)
        == if _rest.has(seen) { 0 } else { room_in_scope(plan, scope, plan.after, seen, kind) }
    }

    spec earlier = open_places
    for done, kind in Kind.all {
      invariant every seen: CommitteeId, of: Kind {
        (open_places.get((seen, of)) else 0)
          == if seen == id and Int(of) < done {
            room_in_scope(plan, scope, plan.after, seen, of)
          } else {
            earlier.get((seen, of)) else 0
          }
      }

      wanted = match scope {
        :opened => min(published.get((id, kind)) else 0, committee.places_for(kind))
        :all => committee.places_for(kind)
      }

      open_places[(id, kind)] = wanted - (filled.get((id, kind)) else 0)
    }
  }

  open_places
}

// ## Who may be given a post

fn Filling.may_give(self, post: Post) -> Bool {
  claim result == @is_available(post)

  (@open_places.get((post.committee_id, post.kind)) else 0) > 0
    and not @terms.passed_over.has(post.member_id)
    and (post.kind is :chair or @is_subcommittee(post.committee_id) or @rank_for(post) is not none)
    and vacancies.could_take(@plan.chamber, @posts, @moves, post, @workload(post.member_id))
}

fn Filling.is_subcommittee(self, id: CommitteeId) -> Bool {
  @plan.chamber.committee(id).parent_id is not none
}

fn Filling.rank_for(self, post: Post) -> Int? {
  @terms.ranks.get((post.member_id, post.committee_id))
}

fn Filling.workload(self, id: MemberId) -> Int { @workloads.get(id) else 0 }

fn Filling.appointment_to(self, post: Post) -> Appointment {
  Post { committee_id, member_id, kind } = post
  Appointment { member_id, committee_id, kind, rank: @rank_for(post) }
}

fn Filling.give(edit self, post: Post) {
  // Each appointment is the first of all the pairs that are left.
  proved require @is_next(post)

  claim @appointed.map(given => given.post())
    == (old @appointed).map(given => given.post()) + [post]
  claim @has_same_inputs(old self) and @is_no_less_busy(old self)
  claim every other: Post {
    if @is_available(other) and not (old self).is_available(other) {
      post.kind == :member
        and (other == Post { ..post, kind: :chair } or @step(other) > @step(post))
    }
  }

  spec was = self
  @appointed.push(@appointment_to(post))
  @moves.appointed.add(post)
  @posts.add(post)
  @open_places.get_or_insert((post.committee_id, post.kind), 0) -= 1

  as_substitute = post.with_kind(:substitute)
  if post.kind is :member and @posts.has(as_substitute) {
    _ = @posts.swap_remove(as_substitute)
    @open_places.increment((post.committee_id, :substitute))
  } else {
    @workloads.increment(post.member_id)
  }

  proof vacancies.taking_it_up_is_safe(
    @plan.chamber, @plan.before, was.posts, @posts, was.moves, @moves, post,
  )
}

// ## The order
// An appointment makes only one post of its own stage or an earlier one newly possible, which is
// the newcomer's chair. So each stage is gone through once, with that chair offered on the way.

table Stage           | kind: Kind {
  chairs              | :chair
  committee_places    | :member
  subcommittee_places | :member
  substitutes         | :substitute
}

fn Filling.stage_of(self, post: Post) -> Stage {
  claim Int(result) == @step(post)

  match post.kind {
    :chair => :chairs
    :member if @is_subcommittee(post.committee_id) => :subcommittee_places
    :member => :committee_places
    :substitute => :substitutes
  }
}

// A member's bid for a post, which goes by their rank for it and how busy they are.
data Bid { offer: Appointment, workload: Int }

fn Bid.key(self) -> (Bool, Int, Int, Int, Int) {
  Appointment { member_id, committee_id, rank, .. } = @offer
  (rank is none, rank else 0, @workload, Int(member_id), Int(committee_id))
}

fn comes_first(a: Bid, b: Bid) -> Bool { a.key() < b.key() }

// The queue has each member's best bid, as it was when it was queued. It can only have got worse
// since, so the one at the front wins if it still stands, and otherwise is queued again.
fn Filling.fill_stage(edit self, stage: Stage) {
  proved require @has_finished(Int(stage))
  claim @has_same_inputs(old self) and @has_finished(Int(stage) + 1)

  var offers = Map<MemberId, List<Appointment>>(), queue = Heap<Bid>()
  for id, _ in @plan.chamber.workload_limits {
    invariant every seen, own in offers { @are_offers(own, seen, stage) }
    invariant is_heap(queue.items(), comes_first)
    invariant every post: Post {
      if @is_pending(post, stage) and not _rest.has(post.member_id) {
        @is_queued(queue.items(), post)
      }
    }

    own = @offers_to(id, stage)
    if @best_bid(own) is some(bid) { queue.push(bid, comes_first) }
    offers[id] = own
  }

  while queue.pop(comes_first) is some(queued) {
    invariant @has_same_inputs(old self) and @has_finished(Int(stage))
    invariant every id, own in offers { @are_offers(own, id, stage) }
    invariant is_heap(queue.items(), comes_first)
    invariant every post: Post {
      if @is_pending(post, stage) { @is_queued(queue.items(), post) }
    }

    prove every post: Post {
      if @is_pending(post, stage) { not comes_first(@bid_for(post), queued) }
    }

    own = offers.get(queued.offer.member_id) else panic("every bid is one of the offers")
    prove @are_offers(own, queued.offer.member_id, stage)
    bid = @best_bid(own) else continue
    prove bid == @bid_for(bid.offer.post()) and @is_pending(bid.offer.post(), stage)
    prove every post: Post {
      if @is_pending(post, stage) { @is_queued(queue.items() + [bid], post) }
    }

    spec was = self
    if bid == queued {
      proof is_next_if_no_bid_is_better(self, bid.offer.post(), stage)
      @accept(bid.offer.post())
      proof bids_only_get_worse(was, self, queue.items() + [bid], stage)
      prove every id, listed in offers { @are_offers(listed, id, stage) }
    }

    queue.push(bid, comes_first)
  }
}

// The posts of this stage that the member may be given now, best first.
fn Filling.offers_to(self, member_id: MemberId, stage: Stage) -> List<Appointment> {
  claim @are_offers(result, member_id, stage)

  var offers = @plan.chamber.committees.filter_map((committee_id, _) => {
    post = Post { committee_id, member_id, kind: stage.kind }
    if @stage_of(post) == stage and @may_give(post) { @appointment_to(post) } else { none }
  })

  offers.sort_by(offer => Bid { offer, workload: 0 }.key())
  offers
}

fn Filling.best_bid(self, offers: [Appointment]) -> Bid? {
  claim every id: MemberId, stage: Stage {
    if @are_offers(offers, id, stage) { @is_best_bid(result, id, stage) }
  }

  best = try offers.first_where(offer => @may_give(offer.post()))
  Bid { offer: best, workload: @workload(best.member_id) }
}

fn Filling.accept(edit self, post: Post) {
  proved require @is_next(post)
  claim @has_same_inputs(old self) and @is_no_less_busy(old self)
  claim every other: Post {
    if @is_available(other) and @step(other) <= @step(post) { (old self).is_available(other) }
  }

  @give(post)
  chair = post.with_kind(:chair)
  if @may_give(chair) { @give(chair) }
}

// ## Terms for claims

pub spec fn adds_appointments(moves: Moves, more: Moves, appointed: [Appointment]) -> Bool {
  identical(more.removed, moves.removed)
    and identical(more.released, moves.released)
    and every post: Post {
      more.appointed.has(post)
        == (moves.appointed.has(post) or any given in appointed { given.post() == post })
    }
}

// How many more posts of this kind the committee is to be given, if `posts` are held.
spec fn room_in_scope(
  plan: Plan,
  scope: Scope,
  posts: Arrangement,
  id: CommitteeId,
  kind: Kind,
) -> Int {
  if scope == :all or not plan.chamber.committees.has(id) {
    return room(plan.chamber, posts, id, kind)
  }

  published = plan.before.count(post => post.committee_id == id and post.kind == kind)
  filled = posts.count(post => post.committee_id == id and post.kind == kind)
  min(published - filled, room(plan.chamber, posts, id, kind))
}

pub spec fn Filling.room(self, id: CommitteeId, kind: Kind) -> Int {
  room_in_scope(@plan, @terms.scope, @posts, id, kind)
}

spec fn is_permitted(chamber: Chamber, terms: Terms, post: Post) -> Bool {
  not terms.passed_over.has(post.member_id)
    and (terms.ranks.has((post.member_id, post.committee_id))
      or post.kind == :chair
      or chamber.committees.get(post.committee_id)?.parent_id is not none)
}

// Whether the post is a vacancy in scope, paired with a member who may be given it.
pub spec fn Filling.is_available(self, post: Post) -> Bool {
  opaque
  @room(post.committee_id, post.kind) > 0
    and is_permitted(@plan.chamber, @terms, post)
    and is_eligible(@plan.chamber, @posts, @moves, post)
}

// Chairs, then members' places on full committees, then those on subcommittees, then substitutes'.
spec fn Filling.step(self, post: Post) -> Int {
  if post.kind == :chair { return 0 }
  if post.kind == :substitute { return 3 }
  if @plan.chamber.committees.get(post.committee_id)?.parent_id is none { 1 } else { 2 }
}

spec fn Filling.may_precede(self, a: Post, b: Post) -> Bool {
  if @step(a) != @step(b) { return @step(a) < @step(b) }

  a_rank = @terms.ranks.get((a.member_id, a.committee_id))
  b_rank = @terms.ranks.get((b.member_id, b.committee_id))
  if a_rank != b_rank {
    return b_rank is none or a_rank is some(x) and b_rank is some(y) and x < y
  }

  (a_load, b_load) = (workload_of(@posts, a.member_id), workload_of(@posts, b.member_id))
  if a_load != b_load { return a_load < b_load }
  if a.member_id != b.member_id { return Int(a.member_id) < Int(b.member_id) }
  Int(a.committee_id) <= Int(b.committee_id)
}

spec fn Filling.is_next(self, post: Post) -> Bool {
  @is_available(post)
    and every other: Post { not @is_available(other) or @may_precede(post, other) }
}
