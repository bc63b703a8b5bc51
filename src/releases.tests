// A release that sets its member's workload limit.
import tasks
import server/scenarios { Reply, set_peer }
import server/test_db
import ./scenes {
  ann, appoint, bo, copy_of, cy, draft_of, finance, health, moves_of, notices_of, posts_of, release,
  remove, review_of, revision_of, send_publish, set_by_hand, whip, with_small_chamber,
  workload_limits,
}

with scenarios

test "publishing a release sets that member's limit, and nobody else's" {
  with_small_chamber(() => {
    draft = draft_of([release(ann, limit: 0)])
    review = review_of(draft)
    expect review.json_at("problems") == "[]" and review.int_at("lost.size") == 2
    for at in 0..2 { expect review.text_at("lost.{at}.reason") == "released" }
    expect review.json_at("new_limits") == `[{"member_id":2,"workload_limit":0}]`
    expect workload_limits() == [3, 3, 3, 3]

    expect send_publish(draft).int_at("lost") == 2
    expect workload_limits() == [0, 3, 3, 3]
  })
}

test "a changed limit is enough to publish, and one that the member already has isn't" {
  with_small_chamber(() => {
    idle = draft_of([release(cy, limit: 3)])
    expect review_of(idle).json_at("new_limits") == "[]"
    expect review_of(idle).json_at("can_publish") == "false"
    refused = send_publish(idle)
    expect refused.status() == 409 and refused.text_at("code") == "no_changes"

    draft = draft_of([release(cy, limit: 1)])
    expect review_of(draft).json_at("can_publish") == "true"
    expect send_publish(draft).body == `{"gained":0,"lost":0,"overtaken":[]}`
    expect workload_limits() == [3, 3, 1, 3]

    // The first draft would now put the limit back.
    expect review_of(idle).json_at("new_limits") == `[{"member_id":4,"workload_limit":3}]`
  })
}

test "a changed limit overtakes nothing, and can be changed again by a draft or by hand" {
  with_small_chamber(() => {
    (first, second) = (draft_of([release(cy, limit: 0)]), draft_of([release(cy, limit: 2)]))
    rival = draft_of([remove(bo, health), appoint(cy, health)])
    expect send_publish(first).json_at("overtaken") == "[]"
    expect send_publish(rival).text_at("code") == "has_problems"
    expect send_publish(second, revision: 2).json_at("overtaken") == "[]"
    expect workload_limits() == [3, 3, 2, 3]

    expect set_by_hand(cy, 5).status() == 204
    expect workload_limits() == [3, 3, 5, 3]
  })
}

test "an overtaken draft sets no limit, and its copy does" {
  with_small_chamber(() => {
    draft = draft_of([release(ann, limit: 0)])
    expect send_publish(draft_of([remove(ann, finance, "chair")])).json_at("overtaken")
      == "[{draft}]"
    expect send_publish(draft).text_at("code") == "overtaken"
    expect workload_limits() == [3, 3, 3, 3]

    again = copy_of(draft).int_at("id")
    expect moves_of(again).json_at("items")
      == `[{"id":6,"action":"release","member_id":2,"workload_limit":0}]`
    expect send_publish(again, revision: 0).status() == 200
    expect workload_limits() == [0, 3, 3, 3]
  })
}

// The drafts' statuses, the limits, each post's holder and the number of notices. It's one
// statement, since a publication whose client was cut off goes on, and may commit between two.
fn saved_state() -> Text {
  rows = test_db.rows("""
    select concat_ws('; ',
      (select string_agg(status, ' ' order by id) from draft),
      (select string_agg(workload_limit::text, ' ' order by id) from member),
      (select string_agg(member_id || ' on ' || committee_id, ', ' order by member_id) from post),
      (select count(*) from notice))
    """)
  copy rows[0][0] else panic("concat_ws is never null")
}

const untouched: Str = "published open; 3 3 3 3; 2 on 1, 2 on 1, 3 on 3; 4"
const promoted: Str = "published published; 0 3 3 3; 3 on 3, 4 on 1; 8"

// Has `publish` try a draft, and then tries it again. Returns the second try's reply.
fn publish_and_retry(publish: fn(Int) -> Reply) -> Reply {
  draft = draft_of([release(ann, limit: 0), appoint(cy, finance)])
  reply = publish(draft)
  state = saved_state()
  expect state == promoted or state == untouched and reply.end is not :status(200)

  again = send_publish(draft)
  expect again.status() == 200 and state == untouched or again.text_at("code") == "published"
  expect saved_state() == promoted
  expect notices_of(ann).map(notice => notice.1) == [0, none]
  again
}

test "whatever fails, a limit takes effect with the rest of its draft, or not at all" {
  set_time_limit(5m)
  with_small_chamber(() => _ = publish_and_retry(draft => simulate(() => send_publish(draft))))
}

// The database is slowed so that the whip gives up partway through, when nothing has been saved.
// The server goes on and commits, so it's the retry that's refused.
test "a publication that outlasts its client's connection is still whole" {
  with_small_chamber(() => {
    again = publish_and_retry(draft => {
      set_peer("sql", :slow(200ms))
      reply = whip().with_timeout(500ms).post("/drafts/{draft}/publish", `{"revision":1}`)
      expect reply.end is :gave_up and saved_state() == untouched
      reply
    })

    expect again.status() == 409
  })
}

test "a limit that's set by hand during a publication comes before it or after it" {
  with_small_chamber(() => {
    draft = draft_of([release(bo, limit: 0), release(cy, limit: 1)])
    (published, for_ann, for_cy) = simulate(
      only: [],
      () => tasks.all(
        () => send_publish(draft),
        () => set_by_hand(ann, 7).status(),
        () => set_by_hand(cy, 5).status(),
      ),
    )
    expect (for_ann, for_cy) == (204, 204)
    if published.status() == 200 {
      expect workload_limits() == [7, 0, 5, 3] and revision_of(draft) == 1
    } else {
      expect published.text_at("code") == "revised" and workload_limits() == [7, 3, 5, 3]
      expect send_publish(draft, revision: 2).status() == 200 and workload_limits() == [7, 0, 1, 3]
    }
  })
}

// Whenever it's refused as revised, it's tried at the next revision.
fn publish_at_latest(draft: Int, revision: Int = 1) -> Reply {
  reply = send_publish(draft, revision)
  if revision == 3 or not reply.contains(`"code":"revised"`) { return reply }
  publish_at_latest(draft, revision + 1)
}

test "when several drafts set a limit at once, the member's latest notice has the one that stands" {
  with_small_chamber(() => {
    drafts = [0, 2, 3].map(limit => draft_of([release(cy, limit)]))
    replies = simulate(only: [], () => tasks.map_index(3, at => publish_at_latest(drafts[at])))
    expect replies[0].status() == 200 and replies[1].status() == 200

    // The last only changes anything if it comes after another.
    is_changed = replies[2].status() == 200
    expect is_changed or replies[2].text_at("code") == "no_changes"

    limits = notices_of(cy).filter_map(notice => notice.1)
    expect limits.sorted() == [0, 2, 3].first_items(if is_changed { 3 } else { 2 })
    expect limits.last() != 3 and workload_limits() == [3, 3, limits[0], 3]

    // Each was revised by all that came before it.
    published = drafts.first_items(limits.size).map(draft => revision_of(draft))
    expect published.sorted() == [1, 2, 3].first_items(limits.size)
  })
}

test "a member isn't both appointed and given a limit of 0 by drafts that are published at once" {
  with_small_chamber(() => {
    promotion = draft_of([release(cy, limit: 0)])
    rival = draft_of([remove(bo, health), appoint(cy, health)])
    (limited, appointed) =
      simulate(only: [], () => tasks.all(() => send_publish(promotion), () => send_publish(rival)))
    if limited.status() == 200 {
      expect appointed.text_at("code") == "has_problems"
      expect workload_limits() == [3, 3, 0, 3] and posts_of(cy).is_empty()
    } else {
      expect limited.text_at("code") == "overtaken" and appointed.status() == 200
      expect workload_limits() == [3, 3, 3, 3] and posts_of(cy) == ["member of {health}"]
    }
  })
}
