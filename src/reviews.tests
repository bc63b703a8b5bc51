import server/scenarios
import ./scenes {
  ann, appoint, bo, cy, di, draft_of, finance, health, new_draft, posts_of, prefer, release, remove,
  review_of, send_fill, send_publish, set_by_hand, stage, whip, with_chamber, with_small_chamber,
  workload_limits,
}

with scenarios

test "a review lists the problems until the moves add up, and changes nothing" {
  with_chamber(() => {
    draft = new_draft()
    expect review_of(draft).json_at("can_publish") == "false"

    _ = stage(draft, [appoint(cy, finance)])
    unfinished = review_of(draft)
    expect unfinished.json_at("can_publish") == "false"
    expect unfinished.json_at("problems")
      == `[{"type":"over_places","committee_id":1,"kind":"member","filled":3,"places":2}]`

    _ = stage(draft, [remove(ann, finance)])
    finished = review_of(draft)
    expect finished.json_at("can_publish") == "true" and finished.int_at("revision") == 2
    expect finished.json_at("gained") == `[{"committee_id":1,"member_id":4,"kind":"member"}]`
    expect finished.int_at("lost.size") == 3
    expect finished.json_at("lost.2")
      == `{"post":{"committee_id":2,"member_id":2,"kind":"member"},"reason":"left_committee"}`

    expect posts_of(cy) == ["member of {health}"]
  })
}

test "a review uses the limits as they are now" {
  with_chamber(() => {
    draft = new_draft()
    _ = stage(draft, [appoint(bo, health)])
    expect review_of(draft).int_at("problems.size") == 0

    _ = set_by_hand(bo, 1)
    expect review_of(draft).json_at("problems")
      == `[{"type":"over_workload","member_id":3,"workload":2,"workload_limit":1}]`
  })
}

test "a review gives each problem's details, and lists them by type" {
  with_small_chamber(() => {
    draft = draft_of([
      remove(di, finance),
      appoint(bo, health, "substitute"),
      appoint(cy, health, "chair"),
      release(cy, limit: 0),
    ])
    expect review_of(draft).json_at("problems")
      == `[{"type":"over_places","committee_id":3,"kind":"substitute","filled":1,"places":0},`
        + `{"type":"over_workload","member_id":4,"workload":1,"workload_limit":0},`
        + `{"type":"missing_place","post":{"committee_id":3,"member_id":4,"kind":"chair"},`
        + `"needs":{"committee_id":3,"member_id":4,"kind":"member"}},`
        + `{"type":"member_and_substitute","committee_id":3,"member_id":3,"kind":"substitute"},`
        + `{"type":"not_held","committee_id":1,"member_id":5,"kind":"member"}]`
  })
}

test "new limits are listed by member, and one goes when its release is withdrawn" {
  with_small_chamber(() => {
    draft = draft_of([release(cy, limit: 1), release(ann, limit: 0)])
    expect review_of(draft).json_at("new_limits")
      == `[{"member_id":2,"workload_limit":0},{"member_id":4,"workload_limit":1}]`

    expect whip().delete("/drafts/{draft}/moves/5").int_at("revision") == 2
    expect send_publish(draft, revision: 2).status() == 200
    expect posts_of(ann) == ["chair of {finance}", "member of {finance}"]
    expect workload_limits() == [3, 3, 1, 3]
  })
}

test "a draft's own appointments have to fit the limit that it gives" {
  with_small_chamber(() => {
    draft = draft_of([release(ann, limit: 0), appoint(ann, finance)])
    expect review_of(draft).json_at("problems")
      == `[{"type":"over_workload","member_id":2,"workload":1,"workload_limit":0}]`
    expect send_publish(draft).text_at("code") == "has_problems"
    expect send_fill(draft).text_at("code") == "has_problems"
    expect workload_limits() == [3, 3, 3, 3] and posts_of(ann).size == 2
  })
}

test "a promotion leaves vacancies, and the members who want them are suggested" {
  with_chamber(() => {
    for member in [ann, bo, di] { _ = prefer(member, [finance]) }
    _ = prefer(cy, [health, finance])

    reply = whip().get("/drafts/{draft_of([release(ann)])}/suggestions")
    expect reply.json_at("vacancies.0")
      == `{"committee_id":1,"kind":"member","open_places":1,"candidates":[`
        + `{"member_id":5,"rank":1,"workload":0},{"member_id":4,"rank":2,"workload":1}]}`
    expect reply.text_at("vacancies.2.kind") == "chair"
    expect reply.json_at("vacancies.2.candidates") == `[{"member_id":3,"rank":1,"workload":1}]`
  })
}
