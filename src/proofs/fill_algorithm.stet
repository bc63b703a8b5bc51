// The terms and steps of the proof that a fill goes by its order, and leaves nothing that it could
// fill.
part of fill_algorithm

spec fn Filling.has_same_inputs(self, other: Filling) -> Bool {
  identical(@plan, other.plan)
    and identical(@staged, other.staged)
    and identical(@terms, other.terms)
}

spec fn Filling.has_finished(self, steps: Int) -> Bool {
  every post: Post { not @is_available(post) or @step(post) >= steps }
}

spec fn Filling.is_no_less_busy(self, earlier: Filling) -> Bool {
  every id: MemberId { @workload(id) >= earlier.workload(id) }
}

spec fn is_best_first(offers: [Appointment]) -> Bool {
  every later in 0..offers.size {
    every earlier in 0..later {
      not comes_first(
        Bid { offer: offers[later], workload: 0 },
        Bid { offer: offers[earlier], workload: 0 },
      )
    }
  }
}

// They're in order, and include all that the member may still be given at this stage.
spec fn Filling.are_offers(self, offers: [Appointment], id: MemberId, stage: Stage) -> Bool {
  is_best_first(offers)
    and (every offer in offers {
      offer.member_id == id
        and offer == @appointment_to(offer.post())
        and @step(offer.post()) == Int(stage)
    })
    and every post: Post {
      if post.member_id == id and @step(post) == Int(stage) and @is_available(post) {
        offers.has(@appointment_to(post))
      }
    }
}

spec fn Filling.bid_for(self, post: Post) -> Bid {
  Bid { offer: @appointment_to(post), workload: @workload(post.member_id) }
}

// The member has a bid in the queue that's at least as good as theirs for this post.
spec fn Filling.is_queued(self, queue: [Bid], post: Post) -> Bool {
  any bid in queue {
    bid.offer.member_id == post.member_id and not comes_first(@bid_for(post), bid)
  }
}

spec fn Filling.is_pending(self, post: Post, stage: Stage) -> Bool {
  @is_available(post) and @step(post) == Int(stage)
}

spec fn Filling.is_best_bid(self, best: Bid?, id: MemberId, stage: Stage) -> Bool {
  (if best is some(bid) {
    bid.offer.member_id == id
      and bid == @bid_for(bid.offer.post())
      and @is_pending(bid.offer.post(), stage)
  })
    and every post: Post {
      if post.member_id == id and @is_pending(post, stage) {
        best is some(bid) and not comes_first(@bid_for(post), bid)
      }
    }
}

proof fn is_next_if_no_bid_is_better(draft: Filling, post: Post, stage: Stage) {
  require draft.has_finished(Int(stage)), draft.is_pending(post, stage)
  require every other: Post {
    if draft.is_pending(other, stage) { not comes_first(draft.bid_for(other), draft.bid_for(post)) }
  }

  claim draft.is_next(post)
}

proof fn bids_only_get_worse(was: Filling, now: Filling, queue: [Bid], stage: Stage) {
  require now.has_same_inputs(was), now.is_no_less_busy(was)
  require every post: Post {
    if now.is_pending(post, stage) { was.is_queued(queue, post) }
  }

  claim every post: Post {
    if now.is_pending(post, stage) { now.is_queued(queue, post) }
  }
}
