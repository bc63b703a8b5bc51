import server/scenarios { anonymous }
import ./scenes {
  ann, draft_of, finance, release, revision_of, send_fill, whip, with_small_chamber,
}

with scenarios

test "a preview that's asked for in the address is refused, and nothing is saved" {
  with_small_chamber(() => {
    draft = draft_of([release(ann)])
    for action in ["fill", "publish"] {
      reply = whip().post("/drafts/{draft}/{action}?preview=true", `{"revision":1}`)
      expect reply.status() == 400 and reply.text_at("error").contains("preview")
    }

    expect whip().get("/drafts/{draft}").text_at("status") == "open" and revision_of(draft) == 1
    expect whip().get("/drafts/{draft}/moves").int_at("items.size") == 1
    expect send_fill(draft, options: `"preview":true`).json_at("appointed")
      == `[{"member_id":4,"committee_id":1,"kind":"member","rank":1},`
        + `{"member_id":4,"committee_id":1,"kind":"chair","rank":1}]`
  })
}

test "a read refuses a name that isn't its own, and the health check ignores its query" {
  with_small_chamber(() => {
    for path in ["/posts?committee=1", "/members?member_id=2", "/drafts/1?limit=1"] {
      expect whip().get(path).status() == 400 and anonymous().get(path).status() == 401
    }

    path = "/posts?committee_id={finance}&limit=1"
    first = whip().get(path)
    expect first.json_at("items") == `[{"committee_id":1,"member_id":2,"kind":"chair"}]`
    expect whip().get("{path}&after={first.text_at("next")}").json_at("items")
      == `[{"committee_id":1,"member_id":2,"kind":"member"}]`
    expect anonymous().get("/healthz?x=1").status() == 200
  })
}
