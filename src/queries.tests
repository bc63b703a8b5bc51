import server/scenarios { anonymous }
import ./scenes {
  ann, draft_of, finance, moves_of, release, revision_of, send_fill, send_publish, sign_in,
  status_of, whip, with_small_chamber,
}

with scenarios

test "a preview that's asked for in the address is refused, and nothing is saved" {
  with_small_chamber(() => {
    draft = draft_of([release(ann)])
    for action in ["fill", "publish"] {
      reply = whip().post("/drafts/{draft}/{action}?preview=true", `{"revision":1}`)
      expect reply.status() == 400 and reply.text_at("error").contains("preview")
    }

    expect status_of(draft) == "open" and revision_of(draft) == 1
    expect moves_of(draft).int_at("items.size") == 1
    expect send_fill(draft, options: `"preview":true`).json_at("appointed")
      == `[{"member_id":4,"committee_id":1,"kind":"member","rank":1},`
        + `{"member_id":4,"committee_id":1,"kind":"chair","rank":1}]`
  })
}

test "a read refuses a name that isn't its own, and the health check ignores its query" {
  with_small_chamber(() => {
    for path in ["/posts?committee=1", "/members?member_id=2", "/drafts/1?limit=1"] {
      expect whip().get(path).status() == 400 and anonymous().get(path).status() == 401
    }

    path = "/posts?committee_id={finance}&limit=1"
    first = whip().get(path)
    expect first.json_at("items") == `[{"committee_id":1,"member_id":2,"kind":"chair"}]`
    expect whip().get("{path}&after={first.text_at("next")}").json_at("items")
      == `[{"committee_id":1,"member_id":2,"kind":"member"}]`
    expect anonymous().get("/healthz?x=1").status() == 200
  })
}

test "a name is judged once it's decoded, whatever its value or its place" {
  with_small_chamber(() => {
    for query in ["x", "x=", "%78=1", "limit=1&x=1", "&&x=1&limit=1"] {
      expect whip().get("/posts?{query}").text_at("field") == "x"
    }

    for query in ["", "&", "committee_id="] {
      expect whip().get("/posts?{query}").int_at("items.size") == 3
    }

    expect whip().get("/posts?%6cimit=1").int_at("items.size") == 1
  })
}

test "each list takes its own names, in a HEAD too, and a caller's role is looked at first" {
  with_small_chamber(() => {
    for list in [
      "/accounts?",
      "/members?",
      "/committees?",
      "/drafts/1/moves?",
      "/drafts?status=open&",
      "/notices?member_id=2&draft_id=1&",
      "/posts?member_id=2&committee_id=1&",
    ] {
      for method in ["GET", "HEAD"] {
        expect whip().call(method, "{list}limit=1&after=", "").status() == 200
        expect whip().call(method, "{list}x=1", "").status() == 400
      }
    }

    expect sign_in("Ann", ann).get("/drafts/1?x=1").status() == 403
  })
}

test "the first wrong name is refused before the path's id or the body is looked at" {
  with_small_chamber(() => {
    reply = whip().post("/drafts/99/publish?b=1&a=1", "\{}")
    expect reply.status() == 400 and reply.text_at("field") == "b"
    expect send_publish(99).status() == 404
  })
}

test "a repeat under the same key is refused for its query, and isn't shown the first reply" {
  with_small_chamber(() => {
    path = "/drafts/{draft_of([release(ann)])}/fill"
    client = whip().with_header("idempotency-key", "k")
    for _ in 0..2 {
      expect client.post("{path}?preview=true", `{"revision":1}`).text_at("field") == "preview"
      expect client.post(path, `{"revision":1}`).int_at("revision") == 2
    }
  })
}
