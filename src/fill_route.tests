import tasks
import server/scenarios { Reply }
import ./scenes {
  Effect, add_to_office, ann, appoint, bo, cy, di, draft_of, finance, health, moves_of, new_draft,
  posts_of, prefer, release, remove, review_of, revision_of, send_fill, send_publish, set_by_hand,
  sign_in, stage, status_of, tax, whip, with_changed_chamber, with_small_chamber, workload_limits,
}

with scenarios

const ed = 6

// Cy is Finance's substitute and has left Health, Ed has joined, Tax has one place, and only
// Finance has one for a substitute. The scene is given a draft that releases Ann.
fn with_promotion(scene: fn(Int)) {
  with_changed_chamber(
    """
      update post set committee_id = 1, kind = 'substitute' where member_id = 4;
      insert into account (name, role) values ('Ed', 'member');
      insert into member values (6, 3);
      update committee set places = 1 where id = 2;
      update committee set substitute_places = 0 where id <> 1;
      insert into preference values (2, 1, 1), (4, 1, 1), (5, 3, 1), (5, 1, 2), (6, 3, 1), (6, 1, 2)
      """,
    () => scene(draft_of([release(ann)])),
  )
}

fn given(member_id: Int, committee_id: Int, kind: Str, rank: Int?) -> Text {
  shown = if rank is some(number) { "{number}" } else { "null" }
  "\{\"member_id\":{member_id},\"committee_id\":{committee_id},\"kind\":\"{kind}\",\"rank\":{shown}}"
}

fn left_open(committee_id: Int, kind: Str, open_places: Int) -> Text {
  "\{\"committee_id\":{committee_id},\"kind\":\"{kind}\",\"open_places\":{open_places}}"
}

fn expect_fill(reply: Reply, revision: Int, appointed: [Text], unfilled: [Text] = []) {
  expect reply.status() == 200 and reply.int_at("revision") == revision
  expect reply.json_at("appointed") == "[{appointed.join(",")}]"
  expect reply.json_at("unfilled") == "[{unfilled.join(",")}]"
}

// The draft's revision, and how many moves it has.
fn state_of(draft: Int) -> (Int, Int) { (revision_of(draft), moves_of(draft).int_at("items.size")) }

fn successors() -> List<Text> {
  [
    given(bo, finance, "chair", none),
    given(cy, finance, "member", 1),
    given(cy, tax, "member", none),
    given(di, finance, "substitute", 2),
  ]
}

test "a fill finishes a promotion, and a second finds nothing to do" {
  with_promotion(draft => {
    expect_fill(send_fill(draft), revision: 2, successors())
    expect state_of(draft) == (2, 5)
    expect review_of(draft).json_at("problems") == "[]"

    expect_fill(send_fill(draft, revision: 2), revision: 2, [])
    expect state_of(draft) == (2, 5)
  })
}

test "a preview shows the same appointments, and saves nothing" {
  with_promotion(draft => {
    expect_fill(send_fill(draft, options: `"preview":true`), revision: 1, successors())
    expect state_of(draft) == (1, 1)
  })
}

test "those who are passed over get nothing, and keep what they have" {
  with_promotion(draft => {
    expect_fill(send_fill(draft, options: "\"passed_over\":[{bo},{cy}]"), revision: 2, [
      given(di, finance, "member", 2),
      given(di, finance, "chair", 2),
      given(di, tax, "member", none),
    ])
    expect send_publish(draft, revision: 2).status() == 200
    expect posts_of(cy) == ["substitute of {finance}"]
  })
}

test "the scope `all` fills every place and chair" {
  with_promotion(draft => {
    expect_fill(send_fill(draft, options: `"scope":"all"`), revision: 2, [
      given(bo, finance, "chair", none),
      given(di, health, "member", 1),
      given(di, health, "chair", 1),
      given(ed, health, "member", 1),
      given(cy, finance, "member", 1),
      given(cy, tax, "member", none),
      given(cy, tax, "chair", none),
      given(ed, finance, "substitute", 2),
    ])
  })
}

test "a substitute at their limit still moves up, and what nobody can take is listed" {
  with_promotion(draft => {
    for id in [bo, cy] { _ = set_by_hand(id, 1) }
    expect_fill(
      send_fill(draft),
      revision: 2,
      [given(cy, finance, "member", 1), given(di, finance, "substitute", 2)],
      [left_open(finance, "chair", 1), left_open(tax, "member", 1)],
    )
  })
}

test "a chair isn't given back to the member whom the draft removes from it" {
  with_promotion(_ => {
    draft = draft_of([remove(ann, finance, "chair")])
    expect_fill(send_fill(draft), revision: 2, [given(bo, finance, "chair", none)])
  })
}

test "a later fill passes a minister by, unless their release left their limit alone" {
  limit: Int? = each(0, none)
  with_small_chamber(() => {
    expect prefer(ann, [health]).status() == 204
    promotion = draft_of([release(ann, limit)])
    expect (review_of(promotion).json_at("new_limits") == "[]") == (limit is none)
    expect send_publish(promotion).status() == 200
    expect workload_limits() == [limit else 3, 3, 3, 3]

    filled = send_fill(draft_of([release(bo)]))
    expect (filled.json_at("appointed"), filled.json_at("unfilled"))
      == if limit is none {
        (`[{"member_id":2,"committee_id":3,"kind":"member","rank":1}]`, "[]")
      } else {
        ("[]", `[{"committee_id":3,"kind":"member","open_places":1}]`)
      }
  })
}

test "a higher limit makes room for the same draft's appointments, and a fill keeps it" {
  with_small_chamber(() => {
    expect set_by_hand(cy, 0).status() == 204
    draft = draft_of([release(cy, limit: 2), release(ann, limit: 1), appoint(cy, finance)])
    expect review_of(draft).json_at("problems") == "[]"

    // Both have room, but a fill gives nothing to a member whom the draft releases.
    expect send_fill(draft, options: `"scope":"all"`).json_at("appointed")
      == `[{"member_id":3,"committee_id":3,"kind":"chair","rank":null}]`
    expect send_publish(draft, revision: 2).status() == 200
    expect workload_limits() == [1, 3, 2, 3] and posts_of(cy) == ["member of {finance}"]
  })
}

test "a filled draft is published at its new revision, and its added moves overtake a rival" {
  with_promotion(draft => {
    rival = draft_of([appoint(di, health)])
    _ = send_fill(draft)
    expect send_publish(draft, revision: 1).text_at("code") == "revised"
    expect send_publish(draft, revision: 2).json_at("overtaken") == "[{rival}]"

    notice = whip().get("/notices?member_id={cy}")
    expect notice.int_at("items.0.gained.size") == 2
    expect notice.json_at("items.0.lost")
      == `[{"post":{"committee_id":1,"member_id":4,"kind":"substitute"},"reason":"made_member"}]`

    // These come before `revised`.
    for revision in [1, 2] {
      expect_refusal(draft, revision, 409, "published")
      expect_refusal(rival, revision, 409, "overtaken")
    }
  })
}

// A fill and its preview are both refused, and save nothing.
fn expect_refusal(
  draft: Int,
  revision: Int,
  status: Int,
  code: Str,
  options: Str = `"scope":"opened"`,
) {
  at_first = state_of(draft)
  for preview in [false, true] {
    reply = send_fill(draft, revision, "{options},\"preview\":{preview}")
    expect reply.status() == status and reply.text_at("code") == code
  }

  expect state_of(draft) == at_first
}

test "a fill is refused for an old revision, an unknown member or a problem" {
  with_promotion(draft => {
    expect_refusal(draft, 0, 409, "revised")
    expect_refusal(draft, 1, 400, "unknown_member", `"passed_over":[999]`)
    expect_refusal(draft, 1, 400, "unknown_member", `"passed_over":[2,1]`)  // 1 is the admin's.
    expect send_fill(draft, options: `"scope":"some"`).status() == 400
    expect whip().post("/drafts/{draft}/fill", "\{}").status() == 400
    expect send_fill(99).status() == 404

    _ = stage(draft, [appoint(di, health, "chair")])
    expect_refusal(draft, 2, 409, "has_problems")
    expect_refusal(draft, 1, 409, "revised")
    expect_refusal(draft, 1, 409, "revised", `"passed_over":[999]`)
    expect_refusal(draft, 2, 400, "unknown_member", `"passed_over":[999]`)
    expect state_of(draft) == (2, 2)
  })
}

test "staff may fill a draft, and a member may not" {
  with_promotion(draft => {
    (member, clerk) = (sign_in("Bo", bo), add_to_office("Clerk", "staff"))
    for id in [draft, 99] {
      expect member.post("/drafts/{id}/fill", `{"revision":1}`).status() == 403
    }

    expect_fill(clerk.post("/drafts/{draft}/fill", `{"revision":1}`), revision: 2, successors())
  })
}

test "an empty draft can be filled, and the added moves withdrawn" {
  with_promotion(_ => {
    draft = new_draft()
    expect_fill(send_fill(draft, revision: 0), revision: 0, [])
    expect_fill(
      send_fill(draft, revision: 0, "\"scope\":\"all\",\"passed_over\":[{di},{di}]"),
      revision: 1,
      [given(ed, health, "member", 1), given(ed, health, "chair", 1)],
      [left_open(tax, "chair", 1), left_open(health, "member", 1)],
    )

    listed = moves_of(draft)
    expect listed.json_at("items.1")
      == `{"id":3,"action":"appoint","member_id":6,"committee_id":3,"kind":"chair"}`
    expect whip().delete("/drafts/{draft}/moves/3").status() == 200
    expect state_of(draft) == (2, 1)
  })
}

test "whatever fails, a fill is saved whole under one revision, or not at all" {
  set_time_limit(5m)
  effect = Effect {
    query: "select concat_ws('; ', (select revision from draft), (select count(*) from move))",
    before: "1; 1",
    after: "2; 5",
    refusal: "revised",
  }

  with_promotion(draft => {
    reply = simulate(() => send_fill(draft))
    _ = effect.check_whole_and_once(reply, retry: () => send_fill(draft))
    expect state_of(draft) == (2, 5)
  })
}

test "when two fills are sent at once, only one is saved" {
  with_promotion(draft => {
    (opened, all) = simulate(
      only: [],
      () => tasks.all(() => send_fill(draft), () => send_fill(draft, options: `"scope":"all"`)),
    )
    (loser, moves) = if opened.status() == 200 { (all, 5) } else { (opened, 9) }
    expect loser.status() == 409 and loser.text_at("code") == "revised"
    expect state_of(draft) == (2, moves)
  })
}

test "a move that's added during a fill comes after it, or stops it" {
  with_promotion(draft => {
    (filled, staged) = simulate(
      only: [],
      () => tasks.all(
        () => send_fill(draft).status(),
        () => stage(draft, [appoint(ed, finance)]).int_at("revision"),
      ),
    )
    expect (filled, staged, state_of(draft)) is (200, 3, (3, 6)) | (409, 2, (2, 2))
  })
}

test "a fill during a publication is never lost or published unseen" {
  with_promotion(draft => {
    (filled, published) = simulate(
      only: [],
      () => tasks.all(() => send_fill(draft).status(), () => send_publish(draft).status()),
    )
    expect (filled, published, state_of(draft)) is (200, 409, (2, 5)) | (409, 200, (1, 1))
    expect posts_of(di).is_empty()
  })
}

// Only the fill's appointment of Di brings the two into conflict.
test "a rival's publication overtakes a fill that it missed by a moment, or is seen by it" {
  with_promotion(draft => {
    _ = set_by_hand(di, 1)
    rival = draft_of([appoint(di, health)])
    (filled, published) =
      simulate(only: [], () => tasks.all(() => send_fill(draft), () => send_publish(rival)))
    expect (filled.int_at("appointed.3.member_id"), published.int_at("overtaken.size"))
      == if status_of(draft) == "open" { (ed, 0) } else { (di, 1) }
  })
}

test "a fill that's retried under the same key gets the first reply" {
  with_promotion(draft => {
    client = whip().with_header("idempotency-key", "k")
    for _ in 0..2 {
      expect_fill(client.post("/drafts/{draft}/fill", `{"revision":1}`), revision: 2, successors())
    }

    expect state_of(draft) == (2, 5)
  })
}
