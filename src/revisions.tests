// Publishing changes just the limits that a review at that revision showed.
import json
import tasks
import server/scenarios
import ./scenes {
  ann, bo, copy_of, cy, di, draft_of, finance, health, items_of, moves_of, posts_of, release,
  remove, review_of, revision_of, send_fill, send_publish, set_by_hand, whip, with_small_chamber,
  workload_limits,
}

with scenarios

test "a draft has to be reviewed again once a limit that it gives has been changed by hand" {
  with_small_chamber(() => {
    draft = draft_of([release(cy, limit: 3), remove(bo, health)])
    first = review_of(draft)
    expect first.int_at("revision") == 1 and first.json_at("new_limits") == "[]"

    expect set_by_hand(cy, 0).status() == 204
    for reply in [send_publish(draft), send_fill(draft)] {
      expect reply.status() == 409 and reply.text_at("code") == "revised"
    }

    expect posts_of(bo) == ["member of {health}"] and workload_limits() == [3, 3, 0, 3]

    second = review_of(draft)
    expect second.int_at("revision") == 2
    expect second.json_at("new_limits") == `[{"member_id":4,"workload_limit":3}]`
    expect send_publish(draft, revision: 2).status() == 200
    expect workload_limits() == [3, 3, 3, 3]
  })
}

test "a publication gives one new revision to each draft that has a limit for the same members" {
  with_small_chamber(() => {
    drafts = [
      draft_of([release(cy, limit: 0), release(di, limit: 0)]),
      draft_of([release(cy, limit: 5), release(di, limit: 2)]),
      draft_of([release(cy), remove(bo, health)]),
    ]
    expect send_publish(drafts[0]).json_at("overtaken") == "[]"
    expect drafts.map(draft => revision_of(draft)) == [1, 2, 1]

    stale = send_publish(drafts[1])
    expect stale.status() == 409 and stale.text_at("code") == "revised"
    expect send_publish(drafts[1], revision: 2).status() == 200
    expect workload_limits() == [3, 3, 5, 2]
  })
}

test "a draft keeps its revision while the limits that it gives are left as they are" {
  with_small_chamber(() => {
    draft = draft_of([release(ann, limit: 0)])
    expect whip().patch("/members/{ann}", `{"name":"Anne"}`).status() == 204
    expect set_by_hand(ann, 3).status() == 204
    expect set_by_hand(ann, 1).status() == 409
    expect set_by_hand(bo, 2).status() == 204

    expect revision_of(draft) == 1
    expect send_publish(draft).status() == 200
    expect workload_limits() == [0, 2, 3, 3]
  })
}

test "a draft that's overtaken or published keeps its revision" {
  with_small_chamber(() => {
    drafts = [draft_of([release(ann, limit: 0)]), draft_of([release(ann, limit: 1)])]
    expect send_publish(drafts[0]).json_at("overtaken") == "[{drafts[1]}]"
    expect set_by_hand(ann, 2).status() == 204
    expect drafts.map(draft => revision_of(draft)) == [1, 1]
  })
}

test "a change that's refused for its limit renames nothing, and revises no draft" {
  with_small_chamber(() => {
    draft = draft_of([release(ann, limit: 0)])
    expect whip().patch("/members/{ann}", `{"name":"Anne","workload_limit":1}`).status() == 409
    expect whip().patch("/committees/{finance}", `{"name":"Farming","places":0}`).status() == 409

    expect whip().get("/members").text_at("items.0.name") == "Ann"
    expect whip().get("/committees").text_at("items.0.name") == "Finance"
    expect revision_of(draft) == 1
  })
}

test "putting a limit back revises a draft again, until its release is withdrawn" {
  with_small_chamber(() => {
    draft = draft_of([release(cy, limit: 1)])
    for limit in [0, 3] { expect set_by_hand(cy, limit).status() == 204 }
    expect revision_of(draft) == 3

    move_id = moves_of(draft).int_at("items.0.id")
    expect whip().delete("/drafts/{draft}/moves/{move_id}").int_at("revision") == 4
    expect set_by_hand(cy, 2).status() == 204 and revision_of(draft) == 4
  })
}

// ## Races

test "limits that are changed at once each give a new revision" {
  with_small_chamber(() => {
    draft = draft_of([release(cy, limit: 1), release(di, limit: 1)])
    statuses =
      simulate(only: [], () => tasks.map_index(3, at => set_by_hand([cy, di, di][at], 0).status()))
    expect statuses == [204, 204, 204] and revision_of(draft) == 3
  })
}

test "a limit that changes while a release is staged or copied, and then reviewed, isn't missed" {
  is_copy = each(false, true)
  with_small_chamber(() => {
    closed = draft_of([release(cy, limit: 3), release(di, limit: 1)])
    expect send_publish(closed).status() == 200
    ((draft, review), status) = simulate(
      only: [],
      () => tasks.all(
        () => {
          id = if is_copy {
            copy_of(closed).int_at("id")
          } else {
            draft_of([release(cy, limit: 3)])
          }

          (id, review_of(id))
        },
        () => set_by_hand(cy, 0).status(),
      ),
    )
    is_shown = review.int_at("new_limits.size") == 1
    expect status == 204 and (revision_of(draft) == review.int_at("revision")) == is_shown
  })
}

// ## Any history

type Who = Int where 2 <= it <= 5
type Amount = Int where 0 <= it <= 4
type Releases = List<(Who, Amount?)> where 1 <= it.size <= 3
type Proposals = List<Releases> where 3 <= it.size <= 5
type Position = Int where 0 <= it <= 9

// A position is in the list of the drafts so far, or of the reviews.
type Event = duplicate(Position) | set(Who, Amount) | publish(Position)
type Events = List<Event> where 8 <= it.size <= 16

data Shown { draft: Int, revision: Int, new_limits: Text }

// Returns what the review of each open draft shows now.
fn review_all() -> List<Shown> {
  items_of(whip().get("/drafts?status=open")).map(listed => {
    draft = listed.int_at("id")
    review = review_of(draft)
    Shown { draft, revision: review.int_at("revision"), new_limits: review.json_at("new_limits") }
  })
}

// Returns the limits that differ, as a review lists them.
fn changes_between(before: [Int], after: [Int]) -> Text {
  changed = [ann, bo, cy, di].filter(id => before[id - ann] != after[id - ann])
  items = changed.map(id => {
    json.object().put("member_id", id).put("workload_limit", after[id - ann]).finish()
  })

  "[{items.join(",")}]"
}

fn publish_as_reviewed(review: Shown) {
  before = workload_limits()
  is_published = send_publish(review.draft, review.revision).status() == 200
  expect changes_between(before, workload_limits())
    == if is_published { review.new_limits } else { "[]" }
}

test "whatever has happened since a review, its revision stands for the limits that it showed" (
  given: Proposals,
  events: Events,
) {
  set_time_limit(5m)
  with_small_chamber(() => {
    var drafts = given.map(releases => {
      draft_of(Map.of_pairs(releases).map((who, limit) => release(who, limit)))
    })

    var reviews = review_all()
    for event in events {
      match event {
        :duplicate(at) => drafts.push(copy_of(drafts[at % drafts.size]).int_at("id"))
        :set(who, limit) => _ = set_by_hand(who, limit)
        :publish(at) => if reviews.get(at) is some(review) { publish_as_reviewed(review) }
      }

      for now in review_all() {
        match reviews.first_where(was => (was.draft, was.revision) == (now.draft, now.revision)) {
          some(was) => expect now == was
          none => reviews.push(now)
        }
      }
    }

    for review in reviews { publish_as_reviewed(review) }
  })
}
