// Publishing changes just the limits that a review at that revision showed.
import server/scenarios
import ./scenes {
  ann, bo, cy, di, draft_of, health, posts_of, release, remove, review_of, revision_of, send_fill,
  send_publish, set_by_hand, whip, with_small_chamber, workload_limits,
}

with scenarios

test "a draft has to be reviewed again once a limit that it gives has been changed by hand" {
  with_small_chamber(() => {
    draft = draft_of([release(cy, limit: 3), remove(bo, health)])
    first = review_of(draft)
    expect first.int_at("revision") == 1 and first.json_at("new_limits") == "[]"

    expect set_by_hand(cy, 0).status() == 204
    for reply in [send_publish(draft), send_fill(draft)] {
      expect reply.status() == 409 and reply.text_at("code") == "revised"
    }

    expect posts_of(bo) == ["member of {health}"] and workload_limits() == [3, 3, 0, 3]

    second = review_of(draft)
    expect second.int_at("revision") == 2
    expect second.json_at("new_limits") == `[{"member_id":4,"workload_limit":3}]`
    expect send_publish(draft, revision: 2).status() == 200
    expect workload_limits() == [3, 3, 3, 3]
  })
}

test "a publication gives one new revision to each draft that has a limit for the same members" {
  with_small_chamber(() => {
    drafts = [
      draft_of([release(cy, limit: 0), release(di, limit: 0)]),
      draft_of([release(cy, limit: 5), release(di, limit: 2)]),
      draft_of([release(cy), remove(bo, health)]),
    ]
    expect send_publish(drafts[0]).json_at("overtaken") == "[]"
    expect drafts.map(draft => revision_of(draft)) == [1, 2, 1]

    stale = send_publish(drafts[1])
    expect stale.status() == 409 and stale.text_at("code") == "revised"
    expect send_publish(drafts[1], revision: 2).status() == 200
    expect workload_limits() == [3, 3, 5, 2]
  })
}

test "a draft keeps its revision while the limits that it gives are left as they are" {
  with_small_chamber(() => {
    draft = draft_of([release(ann, limit: 0)])
    expect whip().patch("/members/{ann}", `{"name":"Anne"}`).status() == 204
    expect set_by_hand(ann, 3).status() == 204
    expect set_by_hand(ann, 1).status() == 409
    expect set_by_hand(bo, 2).status() == 204

    expect revision_of(draft) == 1
    expect send_publish(draft).status() == 200
    expect workload_limits() == [0, 2, 3, 3]
  })
}
