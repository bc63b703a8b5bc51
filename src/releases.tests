// A release that sets its member's workload limit.
import tasks
import server/scenarios { Reply, set_peer }
import server/test_db
import ./scenes {
  ann, appoint, bo, copy_of, cy, draft_of, finance, health, moves_of, new_draft, notices_of,
  posts_of, prefer, release, remove, review_of, revision_of, send_fill, send_publish, set_by_hand,
  stage, whip, with_small_chamber, workload_limits,
}

with scenarios

test "a release's limit is listed where it was given, and a copy keeps it" {
  with_small_chamber(() => {
    draft = draft_of([release(ann, limit: 0), release(bo), release(cy, limit: 30)])
    expect moves_of(draft).json_at("items")
      == `[{"id":4,"action":"release","member_id":2,"workload_limit":0},`
        + `{"id":5,"action":"release","member_id":3},`
        + `{"id":6,"action":"release","member_id":4,"workload_limit":30}]`
    expect moves_of(copy_of(draft).int_at("id")).json_at("items")
      == `[{"id":7,"action":"release","member_id":2,"workload_limit":0},`
        + `{"id":8,"action":"release","member_id":3},`
        + `{"id":9,"action":"release","member_id":4,"workload_limit":30}]`
  })
}

fn with_limit(move: Str, value: Str) -> Text {
  "{move.trim_suffix("}")},\"workload_limit\":{value}}"
}

test "a limit that isn't 0 to 30, or isn't on a release, is refused with its whole batch" {
  with_small_chamber(() => {
    draft = new_draft()
    for value in ["31", "-1", "null", "1.5", `"1"`, "true", "[]", "99999999999999999999"] {
      expect stage(draft, [release(bo), with_limit(release(ann), value)]).status() == 400
    }

    for move in [appoint(cy, finance), remove(ann, finance)] {
      for value in ["0", "null"] {
        expect stage(draft, [release(bo), with_limit(move, value)]).status() == 400
      }
    }

    expect moves_of(draft).json_at("items") == "[]"
    expect stage(draft, [with_limit(release(ann), "0")]).int_at("revision") == 1
  })
}

test "a draft releases a member only once, whatever the limits" {
  with_small_chamber(() => {
    draft = draft_of([release(ann, limit: 0)])
    for batch in [
      [release(bo), release(ann, limit: 1)],
      [release(bo), release(ann)],
      [release(cy, limit: 1), release(cy, limit: 2)],
    ] {
      reply = stage(draft, batch)
      expect reply.status() == 409 and reply.text_at("code") == "move_exists"
    }

    expect moves_of(draft).json_at("items")
      == `[{"id":4,"action":"release","member_id":2,"workload_limit":0}]`
  })
}

test "publishing a release sets that member's limit, and nobody else's" {
  with_small_chamber(() => {
    draft = draft_of([release(ann, limit: 0)])
    review = review_of(draft)
    expect review.json_at("problems") == "[]" and review.int_at("lost.size") == 2
    for at in 0..2 { expect review.text_at("lost.{at}.reason") == "released" }
    expect review.json_at("new_limits") == `[{"member_id":2,"workload_limit":0}]`
    expect workload_limits() == [3, 3, 3, 3]

    expect send_publish(draft).int_at("lost") == 2
    expect workload_limits() == [0, 3, 3, 3]
  })
}

test "a later fill passes a minister by, unless their release left their limit alone" {
  limit: Int? = each(0, none)
  with_small_chamber(() => {
    expect prefer(ann, [health]).status() == 204
    promotion = draft_of([release(ann, limit)])
    expect (review_of(promotion).json_at("new_limits") == "[]") == (limit is none)
    expect send_publish(promotion).status() == 200
    expect workload_limits() == [limit else 3, 3, 3, 3]

    filled = send_fill(draft_of([release(bo)]))
    expect (filled.json_at("appointed"), filled.json_at("unfilled"))
      == if limit is none {
        (`[{"member_id":2,"committee_id":3,"kind":"member","rank":1}]`, "[]")
      } else {
        ("[]", `[{"committee_id":3,"kind":"member","open_places":1}]`)
      }
  })
}

test "a changed limit is enough to publish, and one that the member already has isn't" {
  with_small_chamber(() => {
    idle = draft_of([release(cy, limit: 3)])
    expect review_of(idle).json_at("new_limits") == "[]"
    expect review_of(idle).json_at("can_publish") == "false"
    refused = send_publish(idle)
    expect refused.status() == 409 and refused.text_at("code") == "no_changes"

    draft = draft_of([release(cy, limit: 1)])
    expect review_of(draft).json_at("can_publish") == "true"
    expect send_publish(draft).body == `{"gained":0,"lost":0,"overtaken":[]}`
    expect workload_limits() == [3, 3, 1, 3]

    // The first draft would now put the limit back.
    expect review_of(idle).json_at("new_limits") == `[{"member_id":4,"workload_limit":3}]`
  })
}

test "a changed limit overtakes nothing, and can be changed again by a draft or by hand" {
  with_small_chamber(() => {
    (first, second) = (draft_of([release(cy, limit: 0)]), draft_of([release(cy, limit: 2)]))
    rival = draft_of([remove(bo, health), appoint(cy, health)])
    expect send_publish(first).json_at("overtaken") == "[]"
    expect send_publish(rival).text_at("code") == "has_problems"
    expect send_publish(second, revision: 2).json_at("overtaken") == "[]"
    expect workload_limits() == [3, 3, 2, 3]

    expect set_by_hand(cy, 5).status() == 204
    expect workload_limits() == [3, 3, 5, 3]
  })
}

test "an overtaken draft sets no limit, and its copy does" {
  with_small_chamber(() => {
    draft = draft_of([release(ann, limit: 0)])
    expect send_publish(draft_of([remove(ann, finance, "chair")])).json_at("overtaken")
      == "[{draft}]"
    expect send_publish(draft).text_at("code") == "overtaken"
    expect workload_limits() == [3, 3, 3, 3]

    again = copy_of(draft).int_at("id")
    expect moves_of(again).json_at("items")
      == `[{"id":6,"action":"release","member_id":2,"workload_limit":0}]`
    expect send_publish(again, revision: 0).status() == 200
    expect workload_limits() == [0, 3, 3, 3]
  })
}

test "new limits are listed by member, and one goes when its release is withdrawn" {
  with_small_chamber(() => {
    draft = draft_of([release(cy, limit: 1), release(ann, limit: 0)])
    expect review_of(draft).json_at("new_limits")
      == `[{"member_id":2,"workload_limit":0},{"member_id":4,"workload_limit":1}]`

    expect whip().delete("/drafts/{draft}/moves/5").int_at("revision") == 2
    expect send_publish(draft, revision: 2).status() == 200
    expect posts_of(ann) == ["chair of {finance}", "member of {finance}"]
    expect workload_limits() == [3, 3, 1, 3]
  })
}

test "a draft's own appointments have to fit the limit that it gives" {
  with_small_chamber(() => {
    draft = draft_of([release(ann, limit: 0), appoint(ann, finance)])
    expect review_of(draft).json_at("problems")
      == `[{"type":"over_workload","member_id":2,"workload":1,"workload_limit":0}]`
    expect send_publish(draft).text_at("code") == "has_problems"
    expect send_fill(draft).text_at("code") == "has_problems"
    expect workload_limits() == [3, 3, 3, 3] and posts_of(ann).size == 2
  })
}

test "a higher limit makes room for the same draft's appointments, and a fill keeps it" {
  with_small_chamber(() => {
    expect set_by_hand(cy, 0).status() == 204
    draft = draft_of([release(cy, limit: 2), release(ann, limit: 1), appoint(cy, finance)])
    expect review_of(draft).json_at("problems") == "[]"

    // Both have room, but a fill gives nothing to a member whom the draft releases.
    expect send_fill(draft, options: `"scope":"all"`).json_at("appointed")
      == `[{"member_id":3,"committee_id":3,"kind":"chair","rank":null}]`
    expect send_publish(draft, revision: 2).status() == 200
    expect workload_limits() == [1, 3, 2, 3] and posts_of(cy) == ["member of {finance}"]
  })
}

// A member's notices, without the one that `with_small_chamber` sent.
fn since_opening(member_id: Int) -> List<(Text, Int?)> {
  notices = notices_of(member_id)
  copy notices[..notices.size - 1]
}

const off_finance: Str =
  "You are no longer the chair of Finance. You are no longer a member of Finance."

test "a member is told of their new limit, and nobody else is" {
  with_small_chamber(() => {
    expect send_publish(draft_of([release(ann, limit: 0)])).status() == 200
    expect since_opening(ann) == [("{off_finance} Your workload limit is now 0.", 0)]
    expect since_opening(bo) == [("Your posts are unchanged.", none)]
  })
}

test "a notice doesn't mention a limit that stays as it was" {
  limit: Int? = each(3, none)
  with_small_chamber(() => {
    expect send_publish(draft_of([release(ann, limit), release(cy, limit: 1)])).status() == 200
    expect since_opening(ann) == [(off_finance, none)]
    expect since_opening(cy) == [("Your posts are unchanged. Your workload limit is now 1.", 1)]
  })
}

test "a notice keeps the limit that was published, whatever it becomes" {
  with_small_chamber(() => {
    drafts = [draft_of([release(cy, limit: 0)]), draft_of([release(cy, limit: 2)])]
    for at, draft in drafts { expect send_publish(draft, revision: at + 1).status() == 200 }
    expect set_by_hand(cy, 5).status() == 204
    expect since_opening(cy) == [
      ("Your posts are unchanged. Your workload limit is now 2.", 2),
      ("Your posts are unchanged. Your workload limit is now 0.", 0),
    ]
  })
}

// The drafts' statuses, the limits, each post's holder and the number of notices. It's one
// statement, since a publication whose client was cut off goes on, and may commit between two.
fn saved_state() -> Text {
  rows = test_db.rows("""
    select concat_ws('; ',
      (select string_agg(status, ' ' order by id) from draft),
      (select string_agg(workload_limit::text, ' ' order by id) from member),
      (select string_agg(member_id || ' on ' || committee_id, ', ' order by member_id) from post),
      (select count(*) from notice))
    """)
  copy rows[0][0] else panic("concat_ws is never null")
}

const untouched: Str = "published open; 3 3 3 3; 2 on 1, 2 on 1, 3 on 3; 4"
const promoted: Str = "published published; 0 3 3 3; 3 on 3, 4 on 1; 8"

// Has `publish` try a draft, and then tries it again. Returns the second try's reply.
fn publish_and_retry(publish: fn(Int) -> Reply) -> Reply {
  draft = draft_of([release(ann, limit: 0), appoint(cy, finance)])
  reply = publish(draft)
  state = saved_state()
  expect state == promoted or state == untouched and reply.end is not :status(200)

  again = send_publish(draft)
  expect again.status() == 200 and state == untouched or again.text_at("code") == "published"
  expect saved_state() == promoted
  expect notices_of(ann).map(notice => notice.1) == [0, none]
  again
}

test "whatever fails, a limit takes effect with the rest of its draft, or not at all" {
  set_time_limit(5m)
  with_small_chamber(() => _ = publish_and_retry(draft => simulate(() => send_publish(draft))))
}

// The database is slowed so that the whip gives up partway through, when nothing has been saved.
// The server goes on and commits, so it's the retry that's refused.
test "a publication that outlasts its client's connection is still whole" {
  with_small_chamber(() => {
    again = publish_and_retry(draft => {
      set_peer("sql", :slow(200ms))
      reply = whip().with_timeout(500ms).post("/drafts/{draft}/publish", `{"revision":1}`)
      expect reply.end is :gave_up and saved_state() == untouched
      reply
    })

    expect again.status() == 409
  })
}

test "a limit that's set by hand during a publication comes before it or after it" {
  with_small_chamber(() => {
    draft = draft_of([release(bo, limit: 0), release(cy, limit: 1)])
    (published, for_ann, for_cy) = simulate(
      only: [],
      () => tasks.all(
        () => send_publish(draft),
        () => set_by_hand(ann, 7).status(),
        () => set_by_hand(cy, 5).status(),
      ),
    )
    expect (for_ann, for_cy) == (204, 204)
    if published.status() == 200 {
      expect workload_limits() == [7, 0, 5, 3] and revision_of(draft) == 1
    } else {
      expect published.text_at("code") == "revised" and workload_limits() == [7, 3, 5, 3]
      expect send_publish(draft, revision: 2).status() == 200 and workload_limits() == [7, 0, 1, 3]
    }
  })
}

// Whenever it's refused as revised, it's tried at the next revision.
fn publish_at_latest(draft: Int, revision: Int = 1) -> Reply {
  reply = send_publish(draft, revision)
  if revision == 3 or not reply.contains(`"code":"revised"`) { return reply }
  publish_at_latest(draft, revision + 1)
}

test "when several drafts set a limit at once, the member's latest notice has the one that stands" {
  with_small_chamber(() => {
    drafts = [0, 2, 3].map(limit => draft_of([release(cy, limit)]))
    replies = simulate(only: [], () => tasks.map_index(3, at => publish_at_latest(drafts[at])))
    expect replies[0].status() == 200 and replies[1].status() == 200

    // The last only changes anything if it comes after another.
    is_changed = replies[2].status() == 200
    expect is_changed or replies[2].text_at("code") == "no_changes"

    limits = notices_of(cy).filter_map(notice => notice.1)
    expect limits.sorted() == [0, 2, 3].first_items(if is_changed { 3 } else { 2 })
    expect limits.last() != 3 and workload_limits() == [3, 3, limits[0], 3]

    // Each was revised by all that came before it.
    published = drafts.first_items(limits.size).map(draft => revision_of(draft))
    expect published.sorted() == [1, 2, 3].first_items(limits.size)
  })
}

test "a member isn't both appointed and given a limit of 0 by drafts that are published at once" {
  with_small_chamber(() => {
    promotion = draft_of([release(cy, limit: 0)])
    rival = draft_of([remove(bo, health), appoint(cy, health)])
    (limited, appointed) =
      simulate(only: [], () => tasks.all(() => send_publish(promotion), () => send_publish(rival)))
    if limited.status() == 200 {
      expect appointed.text_at("code") == "has_problems"
      expect workload_limits() == [3, 3, 0, 3] and posts_of(cy).is_empty()
    } else {
      expect limited.text_at("code") == "overtaken" and appointed.status() == 200
      expect workload_limits() == [3, 3, 3, 3] and posts_of(cy) == ["member of {health}"]
    }
  })
}
