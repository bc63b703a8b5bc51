import tasks
import server/scenarios { Reply, set_peer, wait }
import ./scenes {
  Effect, add_to_office, ann, appoint, bo, copy_of, cy, di, draft_of, finance, health, moves_of,
  new_member, notices_of, posts_of, release, remove, review_of, revision_of, send_publish,
  set_by_hand, stage, status_of, tax, whip, with_chamber, with_small_chamber, workload_limits,
}

with scenarios

fn promote_ann() -> Int {
  draft_of([release(ann), appoint(bo, finance, "chair"), appoint(di, tax), appoint(di, finance)])
}

test "a reshuffle is applied all at once, and only once" {
  with_chamber(() => {
    draft = promote_ann()
    expect send_publish(draft).int_at("lost") == 3
    expect posts_of(ann).is_empty()
    expect posts_of(bo) == ["chair of {finance}", "member of {finance}"]
    expect posts_of(cy) == ["member of {health}"]
    expect posts_of(di) == ["member of {finance}", "member of {tax}"]

    expect status_of(draft) == "published"
    for reply in [
      send_publish(draft),
      stage(draft, [release(cy)]),
      whip().delete("/drafts/{draft}/moves/1"),
      whip().delete("/drafts/{draft}"),
    ] {
      expect reply.status() == 409 and reply.text_at("code") == "published"
    }
  })
}

test "two members swap places between full committees" {
  with_chamber(() => {
    _ = whip().patch("/committees/{health}", `{"places":1}`)
    swap = [appoint(cy, finance), appoint(bo, health), remove(bo, finance), remove(cy, health)]
    expect send_publish(draft_of(swap)).status() == 200
    expect posts_of(bo) == ["member of {health}"] and posts_of(cy) == ["member of {finance}"]
  })
}

test "a draft with a problem, or with no effect, changes nothing" {
  with_chamber(() => {
    for bad in [appoint(cy, finance), appoint(cy, tax), appoint(ann, health), remove(cy, tax)] {
      expect send_publish(draft_of([appoint(di, health, "substitute"), bad])).text_at("code")
        == "has_problems"
    }

    expect send_publish(draft_of([appoint(cy, health)])).text_at("code") == "no_changes"
    expect posts_of(di).is_empty()
  })
}

test "only the whip publishes, and only the revision that they name" {
  with_chamber(() => {
    (draft, sam) = (promote_ann(), add_to_office("Sam", "staff"))
    expect sam.post("/drafts/{draft}/publish", `{"revision":1}`).status() == 403

    _ = stage(draft, [release(cy)])
    expect send_publish(draft, revision: 1).text_at("code") == "revised"
    expect send_publish(draft, revision: 2).status() == 200
  })
}

test "publishing marks the drafts that conflict, and leaves the others open" {
  with_chamber(() => {
    (rival, unrelated) = (draft_of([remove(bo, finance)]), draft_of([appoint(cy, health, "chair")]))
    winner = promote_ann()
    expect send_publish(winner).json_at("overtaken") == "[{rival}]"

    marked = whip().get("/drafts/{rival}")
    expect marked.text_at("status") == "overtaken" and marked.int_at("overtaken_by") == winner
    expect send_publish(rival).text_at("code") == "overtaken"
    expect stage(rival, [release(cy)]).text_at("code") == "overtaken"
    expect send_publish(unrelated).json_at("overtaken") == "[]"
    expect whip().delete("/drafts/{rival}").status() == 204
  })
}

test "a draft stays overtaken even if the change is undone" {
  with_chamber(() => {
    stale = draft_of([appoint(bo, health)])
    expect send_publish(draft_of([appoint(di, health)])).status() == 200
    expect send_publish(draft_of([remove(di, health)])).status() == 200
    expect send_publish(stale).text_at("code") == "overtaken"
  })
}

test "a copy of an overtaken draft is judged afresh" {
  with_chamber(() => {
    stale = draft_of([appoint(bo, health), release(cy)])
    expect send_publish(draft_of([appoint(di, health)])).status() == 200

    again = copy_of(stale).int_at("id")
    expect send_publish(again, revision: 0).status() == 200
    expect posts_of(bo).has("member of {health}") and posts_of(cy).is_empty()
    expect copy_of(4).text_at("code") == "unknown_draft"
  })
}

// ## A release's limit

test "publishing a release sets that member's limit, and nobody else's" {
  with_small_chamber(() => {
    draft = draft_of([release(ann, limit: 0)])
    review = review_of(draft)
    expect review.json_at("problems") == "[]" and review.int_at("lost.size") == 2
    for at in 0..2 { expect review.text_at("lost.{at}.reason") == "released" }
    expect review.json_at("new_limits") == `[{"member_id":2,"workload_limit":0}]`
    expect workload_limits() == [3, 3, 3, 3]

    expect send_publish(draft).int_at("lost") == 2
    expect workload_limits() == [0, 3, 3, 3]
  })
}

test "a changed limit is enough to publish, and one that the member already has isn't" {
  with_small_chamber(() => {
    idle = draft_of([release(cy, limit: 3)])
    expect review_of(idle).json_at("new_limits") == "[]"
    expect review_of(idle).json_at("can_publish") == "false"
    refused = send_publish(idle)
    expect refused.status() == 409 and refused.text_at("code") == "no_changes"

    draft = draft_of([release(cy, limit: 1)])
    expect review_of(draft).json_at("can_publish") == "true"
    expect send_publish(draft).body == `{"gained":0,"lost":0,"overtaken":[]}`
    expect workload_limits() == [3, 3, 1, 3]

    // The first draft would now put the limit back.
    expect review_of(idle).json_at("new_limits") == `[{"member_id":4,"workload_limit":3}]`
  })
}

test "a changed limit overtakes nothing, and can be changed again by a draft or by hand" {
  with_small_chamber(() => {
    (first, second) = (draft_of([release(cy, limit: 0)]), draft_of([release(cy, limit: 2)]))
    rival = draft_of([remove(bo, health), appoint(cy, health)])
    expect send_publish(first).json_at("overtaken") == "[]"
    expect send_publish(rival).text_at("code") == "has_problems"
    expect send_publish(second, revision: 2).json_at("overtaken") == "[]"
    expect workload_limits() == [3, 3, 2, 3]

    expect set_by_hand(cy, 5).status() == 204
    expect workload_limits() == [3, 3, 5, 3]
  })
}

test "an overtaken draft sets no limit, and its copy does" {
  with_small_chamber(() => {
    draft = draft_of([release(ann, limit: 0)])
    expect send_publish(draft_of([remove(ann, finance, "chair")])).json_at("overtaken")
      == "[{draft}]"
    expect send_publish(draft).text_at("code") == "overtaken"
    expect workload_limits() == [3, 3, 3, 3]

    again = copy_of(draft).int_at("id")
    expect moves_of(again).json_at("items")
      == `[{"id":6,"action":"release","member_id":2,"workload_limit":0}]`
    expect send_publish(again, revision: 0).status() == 200
    expect workload_limits() == [0, 3, 3, 3]
  })
}

// ## Races

test "a limit that's lowered during a publication is never exceeded" {
  with_chamber(() => {
    draft = draft_of([appoint(di, health)])
    (published, lowered) = simulate(
      only: [],
      () => tasks.all(
        () => send_publish(draft).status(),
        () => whip().patch("/committees/{health}", `{"places":1}`).status(),
      ),
    )
    expect (published, lowered) is (200, 409) | (409, 204)
    expect posts_of(di).is_empty() == (lowered == 204)
  })
}

test "a move that's added during a publication is never lost or published unseen" {
  with_chamber(() => {
    draft = draft_of([appoint(di, health)])
    (published, staged) = simulate(
      only: [],
      () => tasks.all(
        () => send_publish(draft).status(),
        () => stage(draft, [release(bo)]).status(),
      ),
    )
    expect (published, staged) is (200, 409) | (409, 200)
    expect posts_of(bo) == ["member of {finance}"]
  })
}

test "a member who is entered during a publication is told of it, or came after it" {
  with_chamber(() => {
    draft = draft_of([appoint(di, health)])
    (published, ed) = simulate(
      only: [],
      () => tasks.all(() => send_publish(draft).status(), () => new_member("Ed")),
    )
    expect published == 200
    told = whip().get("/notices?member_id={ed}").int_at("items.size")
    expect told <= 1 and whip().get("/notices").int_at("items.size") == 4 + told
  })
}

// Both would fit, so only the conflict can refuse one.
test "when two conflicting drafts are published at once, only one is" {
  with_chamber(() => {
    rivals = [draft_of([appoint(di, health)]), draft_of([appoint(di, finance, "substitute")])]
    replies = simulate(only: [], () => tasks.map_index(2, at => send_publish(rivals[at])))
    expect replies.count(reply => reply.status() == 200) == 1
    expect replies.any(reply => reply.status() == 409 and reply.text_at("code") == "overtaken")
    expect posts_of(di).size == 1
  })
}

test "a limit that's set by hand during a publication comes before it or after it" {
  // The publication is the longer call, so it seldom comes first without a head start.
  head_start = each(0ms, 1ms, 5ms)
  with_small_chamber(() => {
    draft = draft_of([release(bo, limit: 0), release(cy, limit: 1)])
    (published, for_ann, for_cy) = simulate(
      only: [],
      () => tasks.all(
        () => send_publish(draft),
        () => set_by_hand(ann, 7).status(),
        () => {
          wait(head_start)
          set_by_hand(cy, 5).status()
        },
      ),
    )
    expect (for_ann, for_cy) == (204, 204)
    if published.status() == 200 {
      expect workload_limits() == [7, 0, 5, 3] and revision_of(draft) == 1
    } else {
      expect published.text_at("code") == "revised" and workload_limits() == [7, 3, 5, 3]
      expect send_publish(draft, revision: 2).status() == 200 and workload_limits() == [7, 0, 1, 3]
    }
  })
}

// Whenever it's refused as revised, it's tried at the next revision.
fn publish_at_latest(draft: Int, revision: Int = 1) -> Reply {
  reply = send_publish(draft, revision)
  if revision == 3 or not reply.contains(`"code":"revised"`) { return reply }
  publish_at_latest(draft, revision + 1)
}

test "when several drafts set a limit at once, the member's latest notice has the one that stands" {
  with_small_chamber(() => {
    drafts = [0, 2, 3].map(limit => draft_of([release(cy, limit)]))
    replies = simulate(only: [], () => tasks.map_index(3, at => publish_at_latest(drafts[at])))
    expect replies[0].status() == 200 and replies[1].status() == 200

    // The last only changes anything if it comes after another.
    is_changed = replies[2].status() == 200
    expect is_changed or replies[2].text_at("code") == "no_changes"

    limits = notices_of(cy).filter_map(notice => notice.1)
    expect limits.sorted() == [0, 2, 3].first_items(if is_changed { 3 } else { 2 })
    expect limits.last() != 3 and workload_limits() == [3, 3, limits[0], 3]

    // Each was revised by all that came before it.
    published = drafts.first_items(limits.size).map(draft => revision_of(draft))
    expect published.sorted() == [1, 2, 3].first_items(limits.size)
  })
}

test "a member isn't both appointed and given a limit of 0 by drafts that are published at once" {
  with_small_chamber(() => {
    promotion = draft_of([release(cy, limit: 0)])
    rival = draft_of([remove(bo, health), appoint(cy, health)])
    (limited, appointed) =
      simulate(only: [], () => tasks.all(() => send_publish(promotion), () => send_publish(rival)))
    if limited.status() == 200 {
      expect appointed.text_at("code") == "has_problems"
      expect workload_limits() == [3, 3, 0, 3] and posts_of(cy).is_empty()
    } else {
      expect limited.text_at("code") == "overtaken" and appointed.status() == 200
      expect workload_limits() == [3, 3, 3, 3] and posts_of(cy) == ["member of {health}"]
    }
  })
}

// ## Failures and retries

// The drafts' statuses, the limits, each post's holder and the number of notices.
const published_state: Sql = """
  select concat_ws('; ',
    (select string_agg(status, ' ' order by id) from draft),
    (select string_agg(workload_limit::text, ' ' order by id) from member),
    (select string_agg(member_id || ' on ' || committee_id, ', ' order by member_id, committee_id)
      from post),
    (select count(*) from notice))
  """

test "whatever fails, a draft is published whole and once, or not at all" {
  set_time_limit(5m)
  swap = Effect {
    query: published_state,
    before: "open open; 3 3 3 3; 2 on 1, 2 on 1, 2 on 2, 3 on 1, 4 on 3; 0",
    after: "published overtaken; 3 3 3 3; 2 on 1, 2 on 1, 2 on 2, 3 on 1, 5 on 3; 4",
    refusal: "published",
  }

  with_chamber(() => {
    (draft, rival) =
      (draft_of([appoint(di, health), remove(cy, health)]), draft_of([appoint(bo, health)]))
    reply = simulate(() => send_publish(draft))
    _ = swap.check_whole_and_once(reply, retry: () => send_publish(draft))

    expect status_of(draft) == "published" and status_of(rival) == "overtaken"
    expect posts_of(cy).is_empty() and posts_of(di) == ["member of {health}"]
    expect whip().get("/notices").int_at("items.size") == 4
  })
}

const promoting_ann = Effect {
  query: published_state,
  before: "published open; 3 3 3 3; 2 on 1, 2 on 1, 3 on 3; 4",
  after: "published published; 0 3 3 3; 3 on 3, 4 on 1; 8",
  refusal: "published",
}

// Has `publish` try a draft that sets a limit, and then tries again. Returns the retry's reply.
fn promote_and_retry(publish: fn(Int) -> Reply) -> Reply {
  draft = draft_of([release(ann, limit: 0), appoint(cy, finance)])
  again = promoting_ann.check_whole_and_once(publish(draft), retry: () => send_publish(draft))
  expect notices_of(ann).map(notice => notice.1) == [0, none]
  again
}

test "whatever fails, a limit takes effect with the rest of its draft, or not at all" {
  set_time_limit(5m)
  with_small_chamber(() => _ = promote_and_retry(draft => simulate(() => send_publish(draft))))
}

// The database is slowed so that the whip gives up partway through, when nothing has been saved.
// The server goes on and commits, so it's the retry that's refused.
test "a publication that outlasts its client's connection is still whole" {
  with_small_chamber(() => {
    again = promote_and_retry(draft => {
      set_peer("sql", :slow(200ms))
      reply = whip().with_timeout(500ms).post("/drafts/{draft}/publish", `{"revision":1}`)
      expect reply.end is :gave_up and promoting_ann.saved_state() == promoting_ann.before
      reply
    })

    expect again.status() == 409
  })
}

test "a retry under the same key gets the first reply, and sends nothing more" {
  with_chamber(() => {
    path = "/drafts/{draft_of([appoint(di, health)])}/publish"
    client = whip().with_header("idempotency-key", "k")
    for _ in 0..2 {
      expect client.post(path, `{"revision":1}`).int_at("gained") == 1
    }

    expect whip().get("/notices").int_at("items.size") == 4
  })
}
