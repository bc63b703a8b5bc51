import tasks
import server/scenarios
import ./scenes {
  add_to_office, ann, appoint, bo, copy_of, cy, di, draft_of, finance, health, new_member, posts_of,
  release, remove, send_publish, stage, status_of, tax, whip, with_chamber,
}

with scenarios

fn promote_ann() -> Int {
  draft_of([release(ann), appoint(bo, finance, "chair"), appoint(di, tax), appoint(di, finance)])
}

test "a reshuffle is applied all at once, and only once" {
  with_chamber(() => {
    draft = promote_ann()
    expect send_publish(draft).int_at("lost") == 3
    expect posts_of(ann).is_empty()
    expect posts_of(bo) == ["chair of {finance}", "member of {finance}"]
    expect posts_of(cy) == ["member of {health}"]
    expect posts_of(di) == ["member of {finance}", "member of {tax}"]

    expect status_of(draft) == "published"
    for reply in [
      send_publish(draft),
      stage(draft, [release(cy)]),
      whip().delete("/drafts/{draft}/moves/1"),
      whip().delete("/drafts/{draft}"),
    ] {
      expect reply.status() == 409 and reply.text_at("code") == "published"
    }
  })
}

test "two members swap places between full committees" {
  with_chamber(() => {
    _ = whip().patch("/committees/{health}", `{"places":1}`)
    swap = [appoint(cy, finance), appoint(bo, health), remove(bo, finance), remove(cy, health)]
    expect send_publish(draft_of(swap)).status() == 200
    expect posts_of(bo) == ["member of {health}"] and posts_of(cy) == ["member of {finance}"]
  })
}

test "a draft with a problem, or with no effect, changes nothing" {
  with_chamber(() => {
    for bad in [appoint(cy, finance), appoint(cy, tax), appoint(ann, health), remove(cy, tax)] {
      expect send_publish(draft_of([appoint(di, health, "substitute"), bad])).text_at("code")
        == "has_problems"
    }

    expect send_publish(draft_of([appoint(cy, health)])).text_at("code") == "no_changes"
    expect posts_of(di).is_empty()
  })
}

test "only the whip publishes, and only the revision that they name" {
  with_chamber(() => {
    (draft, sam) = (promote_ann(), add_to_office("Sam", "staff"))
    expect sam.post("/drafts/{draft}/publish", `{"revision":1}`).status() == 403

    _ = stage(draft, [release(cy)])
    expect send_publish(draft, revision: 1).text_at("code") == "revised"
    expect send_publish(draft, revision: 2).status() == 200
  })
}

test "a limit that's lowered during a publication is never exceeded" {
  with_chamber(() => {
    draft = draft_of([appoint(di, health)])
    (published, lowered) = simulate(
      only: [],
      () => tasks.all(
        () => send_publish(draft).status(),
        () => whip().patch("/committees/{health}", `{"places":1}`).status(),
      ),
    )
    expect (published, lowered) is (200, 409) | (409, 204)
    expect posts_of(di).is_empty() == (lowered == 204)
  })
}

test "a move that's added during a publication is never lost or published unseen" {
  with_chamber(() => {
    draft = draft_of([appoint(di, health)])
    (published, staged) = simulate(
      only: [],
      () => tasks.all(
        () => send_publish(draft).status(),
        () => stage(draft, [release(bo)]).status(),
      ),
    )
    expect (published, staged) is (200, 409) | (409, 200)
    expect posts_of(bo) == ["member of {finance}"]
  })
}

test "a member who is entered during a publication is told of it, or came after it" {
  with_chamber(() => {
    draft = draft_of([appoint(di, health)])
    (published, ed) = simulate(
      only: [],
      () => tasks.all(() => send_publish(draft).status(), () => new_member("Ed")),
    )
    expect published == 200
    told = whip().get("/notices?member_id={ed}").int_at("items.size")
    expect told <= 1 and whip().get("/notices").int_at("items.size") == 4 + told
  })
}

test "publishing marks the drafts that conflict, and leaves the others open" {
  with_chamber(() => {
    (rival, unrelated) = (draft_of([remove(bo, finance)]), draft_of([appoint(cy, health, "chair")]))
    winner = promote_ann()
    expect send_publish(winner).json_at("overtaken") == "[{rival}]"

    marked = whip().get("/drafts/{rival}")
    expect marked.text_at("status") == "overtaken" and marked.int_at("overtaken_by") == winner
    expect send_publish(rival).text_at("code") == "overtaken"
    expect stage(rival, [release(cy)]).text_at("code") == "overtaken"
    expect send_publish(unrelated).json_at("overtaken") == "[]"
    expect whip().delete("/drafts/{rival}").status() == 204
  })
}

test "a draft stays overtaken even if the change is undone" {
  with_chamber(() => {
    stale = draft_of([appoint(bo, health)])
    expect send_publish(draft_of([appoint(di, health)])).status() == 200
    expect send_publish(draft_of([remove(di, health)])).status() == 200
    expect send_publish(stale).text_at("code") == "overtaken"
  })
}

// Both would fit, so only the conflict can refuse one.
test "when two conflicting drafts are published at once, only one is" {
  with_chamber(() => {
    rivals = [draft_of([appoint(di, health)]), draft_of([appoint(di, finance, "substitute")])]
    replies = simulate(only: [], () => tasks.map_index(2, at => send_publish(rivals[at])))
    expect replies.count(reply => reply.status() == 200) == 1
    expect replies.any(reply => reply.status() == 409 and reply.text_at("code") == "overtaken")
    expect posts_of(di).size == 1
  })
}

test "a copy of an overtaken draft is judged afresh" {
  with_chamber(() => {
    stale = draft_of([appoint(bo, health), release(cy)])
    expect send_publish(draft_of([appoint(di, health)])).status() == 200

    again = copy_of(stale).int_at("id")
    expect send_publish(again, revision: 0).status() == 200
    expect posts_of(bo).has("member of {health}") and posts_of(cy).is_empty()
    expect copy_of(4).text_at("code") == "unknown_draft"
  })
}
