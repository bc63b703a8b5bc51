import server/scenarios
import ./scenes {
  add_to_office, bo, draft_of, health, moves_of, new_draft, new_member, release, remove, review_of,
  send_publish, sign_in, whip, with_rows, with_server, with_small_chamber,
}

with scenarios

test "the office shares its drafts" {
  with_server(() => {
    (sam, sue) = (add_to_office("Sam", "staff"), add_to_office("Sue", "staff"))
    id = sam.post("/drafts", `{"title":"Plan A"}`).int_at("id")
    expect sue.get("/drafts").json_at("items")
      == `[{"id":1,"title":"Plan A","author_id":2,"status":"open","revision":0}]`
    expect sue.get("/drafts?status=published").int_at("items.size") == 0

    expect sue.delete("/drafts/{id}").status() == 204
    expect sam.get("/drafts/{id}").status() == 404
  })
}

test "a draft that's published or overtaken is still listed with its moves, but isn't reviewed" {
  with_small_chamber(() => {
    (winner, rival) = (draft_of([remove(bo, health)]), draft_of([release(bo)]))
    expect send_publish(winner).status() == 200
    for (draft, code) in [(winner, "published"), (rival, "overtaken")] {
      for reply in [review_of(draft), whip().get("/drafts/{draft}/suggestions")] {
        expect reply.status() == 409 and reply.text_at("code") == code
      }

      expect moves_of(draft).int_at("items.size") == 1
    }

    listed = whip().get("/drafts?status=overtaken")
    expect listed.int_at("items.size") == 1 and listed.int_at("items.0.id") == rival
    expect listed.int_at("items.0.overtaken_by") == winner
  })
}

test "a member can't tell a draft from one that doesn't exist" {
  with_server(() => {
    ann = sign_in("Ann", new_member("Ann"))
    for id in [new_draft(), 99] {
      for reply in [
        ann.get("/drafts/{id}"),
        ann.get("/drafts/{id}/moves"),
        ann.get("/drafts/{id}/review"),
        ann.get("/drafts/{id}/suggestions"),
        ann.post("/drafts/{id}/moves", `{"moves":[{"action":"release","member_id":2}]}`),
        ann.post("/drafts/{id}/publish", `{"revision":0}`),
        ann.delete("/drafts/{id}/moves/1"),
        ann.delete("/drafts/{id}"),
      ] {
        expect reply.status() == 403
      }
    }

    expect ann.get("/drafts").status() == 403
    expect ann.post("/drafts", `{"title":"Mine"}`).status() == 403
  })
}

test "only so many drafts are open at once" {
  with_rows(
    ["insert into draft (title, author_id) select 'Old', 1 from generate_series(1, 99)"],
    () => {
      last = new_draft()
      expect whip().post("/drafts", `{"title":"More"}`).text_at("code") == "too_many_drafts"
      expect whip().delete("/drafts/{last}").status() == 204
      expect whip().post("/drafts", `{"title":"More"}`).status() == 201
    },
  )
}
