// Decides which other drafts a publication overtakes.
import ./chamber { Post }
import ./plans { Plan }
import ./reshuffle { Moves }

// A draft is overtaken if the publication changes a post of a member or a committee that the draft
// touches, by one of its moves or by a removal that would have followed from them.
pub fn overtakes(published: Plan, other: Moves) -> Bool {
  claim result == is_in_conflict(published, other)

  // A draft that stays open gives and ends just the posts that it did before, so an earlier
  // review of it still has the right posts. Its problems, new limits and revision may have changed.
  claim if not result {
    every post: Post {
      if other.appointed.has(post) or other.ends(published.chamber, post) {
        published.before.has(post) == published.after.has(post)
      }
    }
  }

  changed = changed_posts(published)
  changed.any(post => other.released.has(post.member_id))
    or any_related(changed, touched_posts(other, published))
}

fn changed_posts(published: Plan) -> List<Post> {
  claim every post: Post {
    result.has(post) == (published.before.has(post) != published.after.has(post))
  }

  published.changes.gained + published.changes.lost.map(loss => loss.post)
}

fn touched_posts(moves: Moves, published: Plan) -> List<Post> {
  claim every post: Post { result.has(post) == touches(moves, published, post) }

  ended = moves.changes(published.chamber, published.before).lost.map(loss => loss.post)
  moves.appointed.keys() + moves.removed.keys() + ended
}

fn any_related(some_posts: [Post], others: [Post]) -> Bool {
  claim result == any post in some_posts {
    any other in others { are_related(post, other) }
  }

  members = Set.of(others.map(post => post.member_id))
  committees = Set.of(others.map(post => post.committee_id))
  some_posts.any(post => members.has(post.member_id) or committees.has(post.committee_id))
}

pub spec fn is_in_conflict(published: Plan, other: Moves) -> Bool {
  any post: Post {
    published.before.has(post) != published.after.has(post)
      and (other.released.has(post.member_id)
        or any own: Post { touches(other, published, own) and are_related(post, own) })
  }
}

// Whether the moves name the post, or would have ended it as things stood before `published`.
spec fn touches(moves: Moves, published: Plan, post: Post) -> Bool {
  moves.appointed.has(post)
    or moves.removed.has(post)
    or published.before.has(post) and moves.ends(published.chamber, post)
}

spec fn are_related(a: Post, b: Post) -> Bool {
  a.member_id == b.member_id or a.committee_id == b.committee_id
}
