// Members learn nothing of a draft until it's published, and then only its result.
import tasks
import server/scenarios { Reply, TestClient }
import server/two_worlds
import ./scenes {
  add_to_office, ann, appoint, bo, copy_of, cy, di, draft_of, finance, health, new_draft, prefer,
  release, remove, review_of, send_fill, send_publish, sign_in, stage, whip, with_chamber,
}

with scenarios

test "members can't tell that a draft exists, even one that's about them" {
  set_time_limit(5m)
  two_worlds.run(with_chamber, worlds => {
    members = [sign_in("Ann", ann), sign_in("Di", di)]
    _ = prefer(di, [finance])
    _ = worlds.secretly(
      owner: whip(),
      outsiders: members + [scenarios.anonymous()],
      () => stage(new_draft(), [
        release(ann, limit: 0),
        release(cy),
        appoint(di, finance),
        appoint(bo, health),
      ]),
    )
  })
}

fn outsiders() -> List<TestClient> {
  [sign_in("Ann", ann), sign_in("Di", di), scenarios.anonymous()]
}

type Work = copied | reviewed | filled | withdrawn | discarded | refused

// It has a problem, since Finance is full, and its first move has the id 1.
fn unfinished_draft() -> Int {
  draft_of([appoint(di, finance), release(cy, limit: 0), appoint(ann, health)])
}

// The whip has to be able to tell that it ran, so work that leaves no trace is done on a copy.
fn do_work(work: Work, draft: Int) -> Reply {
  match work {
    :copied => with_status(201, copy_of(draft))
    :withdrawn => with_status(200, whip().delete("/drafts/{draft}/moves/1"))
    :discarded => with_status(204, whip().delete("/drafts/{draft}"))
    :reviewed => {
      id = copy_of(draft).int_at("id")
      _ = with_status(200, whip().get("/drafts/{id}/suggestions"))
      with_status(200, review_of(id))
    }
    :filled => {
      id = draft_of([release(ann, limit: 0)])
      expect send_fill(id, options: `"preview":true`).int_at("appointed.size") == 3
      with_status(200, send_fill(id))
    }
    :refused => {
      (id, idle) = (copy_of(draft).int_at("id"), draft_of([appoint(cy, health)]))
      expect send_publish(id, revision: 0).text_at("code") == "has_problems"
      expect send_publish(id, revision: 7).text_at("code") == "revised"
      reply = send_publish(idle)
      expect reply.text_at("code") == "no_changes"
      reply
    }
  }
}

// two_worlds can't make these requests up by itself.
fn try_withdrawing(clients: [TestClient], draft: Int, move_id: Int) {
  for client in clients { _ = client.delete("/drafts/{draft}/moves/{move_id}") }
}

fn try_filling(clients: [TestClient], draft: Int, revision: Int) {
  for client in clients {
    _ = client.post("/drafts/{draft}/fill", "\{\"revision\":{revision}}")
  }
}

fn with_status(status: Int, take reply: Reply) -> Reply {
  expect reply.status() == status
  reply
}

test "members can't tell what the office does with a draft, even from later notices" {
  set_time_limit(5m)
  work = each(Work.all)
  two_worlds.run(with_chamber, worlds => {
    (draft, later) = (unfinished_draft(), draft_of([appoint(bo, finance, "chair")]))
    _ = prefer(di, [finance])
    members = outsiders()
    _ = worlds.secretly(owner: whip(), outsiders: members, () => do_work(work, draft))
    try_withdrawing(members, draft, 1)
    try_filling(members, draft, revision: 1)
    expect send_publish(later).status() == 200
  })
}

test "members can't tell that a publication overtook a rival, or that the whip then tried it" {
  set_time_limit(5m)
  two_worlds.run(with_chamber, worlds => {
    (winner, later) = (draft_of([appoint(di, health)]), draft_of([remove(bo, finance)]))
    members = outsiders()
    added = worlds.secretly(owner: whip(), outsiders: members, () => copy_of(winner))
    expect send_publish(winner).status() == 200
    _ = worlds.secretly(owner: whip(), outsiders: members, () => {
      reply = send_publish(added.int_at("id"), revision: 0)
      expect reply.text_at("code") == "overtaken"
      reply
    })

    try_withdrawing(members, added.int_at("id"), 3)
    try_filling(members, added.int_at("id"), revision: 0)

    expect send_publish(later).status() == 200
  })
}

test "members can't tell which of two drafts with the same result was published" {
  set_time_limit(5m)
  two_worlds.run(with_chamber, worlds => {
    plain = draft_of([appoint(di, health)])
    reworked =
      add_to_office("Sam", "staff").post("/drafts", `{"title":"Second thoughts"}`).int_at("id")
    _ = stage(reworked, [
      release(ann, limit: 0),
      appoint(cy, health),
      appoint(di, health),
      release(di, limit: 3),
    ])
    _ = with_status(200, whip().delete("/drafts/{reworked}/moves/2"))
    members = outsiders()
    _ = worlds.secretly_either(
      owner: whip(),
      outsiders: members,
      () => with_status(200, send_publish(plain)),
      () => with_status(200, send_publish(reworked, revision: 2)),
    )

    try_filling(members, plain, revision: 1)
  })
}

// A member sees their notices' ids, so a gap would tell them of a publication that was rolled back.
test "a draft that loses a race to be published leaves no gap in the notices' ids" {
  with_chamber(() => {
    rivals = [draft_of([appoint(di, health)]), draft_of([appoint(di, finance, "substitute")])]
    _ = simulate(only: [], () => tasks.map_index(2, at => send_publish(rivals[at])))
    expect send_publish(draft_of([remove(bo, finance)])).status() == 200

    own = sign_in("Di", di).get("/notices")
    expect (own.int_at("items.0.id"), own.int_at("items.1.id")) == (8, 4)
  })
}
