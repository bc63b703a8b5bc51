// The steps of `a_candidate_can_be_appointed`, and the forms of it that a fill uses.
part of vacancies

// One more appointment changes which posts end only where it replaces one.
proof fn ends_the_same(chamber: Chamber, moves: Moves, more: Moves, post: Post, other: Post) {
  require adds_appointment(moves, more, post), other != post, not moves.asks_for_end_of(post)
  require if chamber.committees.get(post.committee_id)?.parent_id is some(parent_id) {
    place = Post { committee_id: parent_id, member_id: post.member_id, kind: :member }
    moves.appointed.has(place) or not moves.asks_for_end_of(place)
  }

  claim more.ends(chamber, other)
    == (moves.ends(chamber, other) or not moves.appointed.has(other) and replaces(post, other))
}

spec fn replaces(post: Post, other: Post) -> Bool {
  post.kind == :chair and other.kind == :chair and other.committee_id == post.committee_id
    or post.kind == :member and other == Post { ..post, kind: :substitute }
}

proof fn count_of_subset(some_posts: [Post], all: [Post], test: fn(Post) -> Bool) {
  require some_posts.all_distinct(post => post),
    every post in some_posts { not test(post) or all.has(post) }
  claim some_posts.count(test) <= all.count(test)

  pigeonhole(some_posts.filter(test), post => post, all.filter(test))
}

proof fn count_when_taken_up(
  was: Arrangement,
  now: Arrangement,
  post: Post,
  test: fn(Post) -> Bool,
) {
  require is_taken_up(was, now, post)

  spec substitute = Post { ..post, kind: :substitute }
  claim now.count(test) + Int(post.kind == :member and was.has(substitute) and test(substitute))
    <= was.count(test) + Int(test(post))

  if post.kind == :member and was.has(substitute) {
    count_of_subset(now.keys() + [substitute], was.keys() + [post], test)
  } else {
    count_of_subset(now.keys(), was.keys() + [post], test)
  }
}

proof fn stays_allowed(
  chamber: Chamber,
  was: Arrangement,
  moves: Moves,
  now: Arrangement,
  post: Post,
) {
  require rules.is_allowed(chamber, was), is_offered(chamber, was, moves, post)
  require is_taken_up(was, now, post)
  claim rules.is_allowed(chamber, now)

  prove every id, committee in chamber.committees {
    now.count(held => held.committee_id == id and held.kind == :member) <= committee.places
      and now.count(held => held.committee_id == id and held.kind == :substitute)
        <= committee.substitute_places
      and now.count(held => held.committee_id == id and held.kind == :chair) <= 1
  } by {
    count_when_taken_up(was, now, post, held => held.committee_id == id and held.kind == :member)
    count_when_taken_up(
      was,
      now,
      post,
      held => held.committee_id == id and held.kind == :substitute,
    )
    count_when_taken_up(was, now, post, held => held.committee_id == id and held.kind == :chair)
  }

  prove every id, limit in chamber.workload_limits {
    now.count(held => held.member_id == id) <= limit
  } by {
    count_when_taken_up(was, now, post, held => held.member_id == id)
  }

  prove rules.everyone_belongs(chamber, now)
  prove rules.nobody_substitutes_for_themselves(now)
}

proof fn takes_it_up(
  chamber: Chamber,
  before: Arrangement,
  was: Arrangement,
  moves: Moves,
  more: Moves,
  now: Arrangement,
  post: Post,
) {
  require adds_appointment(moves, more, post), is_offered(chamber, was, moves, post)
  require moves.lead_to(chamber, before, was), more.lead_to(chamber, before, now)
  claim is_taken_up(was, now, post)

  // A chair is only offered if the committee has none, so it replaces nobody.
  prove if post.kind == :chair {
    every held in was { not replaces(post, held) }
  }

  prove every other: Post {
    if other != post {
      now.has(other) == (was.has(other) and not replaces(post, other))
    }
  } by {
    ends_the_same(chamber, moves, more, post, other)
  }
}

// The same, for code that works out the new arrangement by itself.
pub proof fn taking_it_up_is_safe(
  chamber: Chamber,
  before: Arrangement,
  was: Arrangement,
  now: Arrangement,
  moves: Moves,
  more: Moves,
  post: Post,
) {
  require adds_appointment(moves, more, post), is_offered(chamber, was, moves, post)
  require moves.lead_to(chamber, before, was),
    rules.is_allowed(chamber, was),
    is_taken_up(was, now, post)
  claim more.lead_to(chamber, before, now) and rules.is_allowed(chamber, now)

  stays_allowed(chamber, was, moves, now, post)

  prove every other: Post {
    if other != post {
      now.has(other)
        == (more.appointed.has(other) or before.has(other) and not more.ends(chamber, other))
    }
  } by {
    ends_the_same(chamber, moves, more, post, other)
  }
}

// A set's order doesn't matter to the rules.
pub proof fn the_same_posts_are_allowed(chamber: Chamber, posts: Arrangement, same: Arrangement) {
  require rules.is_allowed(chamber, posts), every post: Post { same.has(post) == posts.has(post) }
  claim rules.is_allowed(chamber, same)

  prove rules.fits_places(chamber, same) by {
    prove every id, committee in chamber.committees {
      same.count(held => held.committee_id == id and held.kind == :member) <= committee.places
        and same.count(held => held.committee_id == id and held.kind == :substitute)
          <= committee.substitute_places
        and same.count(held => held.committee_id == id and held.kind == :chair) <= 1
    } by {
      count_of_subset(
        same.keys(),
        posts.keys(),
        held => held.committee_id == id and held.kind == :member,
      )
      count_of_subset(
        same.keys(),
        posts.keys(),
        held => held.committee_id == id and held.kind == :substitute,
      )
      count_of_subset(
        same.keys(),
        posts.keys(),
        held => held.committee_id == id and held.kind == :chair,
      )
    }
  }

  prove every id: MemberId {
    same.count(held => held.member_id == id) <= posts.count(held => held.member_id == id)
  } by {
    count_of_subset(same.keys(), posts.keys(), held => held.member_id == id)
  }
}
