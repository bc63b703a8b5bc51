import tasks
import server/scenarios
import ./scenes {
  ann, appoint, bo, copy_of, cy, draft_of, finance, moves_of, new_committee, new_draft, new_member,
  release, remove, revision_of, stage, whip, with_server, with_small_chamber,
}

with scenarios

test "moves are staged, listed and withdrawn" {
  with_server(() => {
    (who, panel, draft) = (new_member("Ann"), new_committee("Finance", places: 0), new_draft())
    expect stage(draft, [appoint(who, panel, "chair"), release(who)]).int_at("revision") == 1

    listed = moves_of(draft)
    expect listed.json_at("items.0")
      == `{"id":1,"action":"appoint","member_id":2,"committee_id":1,"kind":"chair"}`
    expect listed.json_at("items.1") == `{"id":2,"action":"release","member_id":2}`

    expect whip().delete("/drafts/{new_draft()}/moves/1").status() == 404
    expect whip().delete("/drafts/{draft}/moves/1").int_at("revision") == 2
    expect moves_of(draft).int_at("items.size") == 1
    expect whip().delete("/drafts/{draft}").status() == 204
  })
}

test "a batch with one bad move adds nothing" {
  with_server(() => {
    (who, panel, draft) = (new_member("Ann"), new_committee("Finance", places: 1), new_draft())
    _ = stage(draft, [appoint(who, panel), release(who)])

    good = appoint(who, panel, "chair")
    expect stage(draft, [good, release(1)]).text_at("code") == "unknown_member"
    expect stage(draft, [good, appoint(who, 9)]).text_at("code") == "unknown_committee"
    for repeat in [good, remove(who, panel), release(who)] {
      expect stage(draft, [good, repeat]).text_at("code") == "move_exists"
    }

    expect stage(draft, []).status() == 400
    expect moves_of(draft).int_at("items.size") == 2
    expect revision_of(draft) == 1
  })
}

test "staff who add moves at once each get a revision of their own" {
  with_server(() => {
    (members, draft) = (["Ann", "Bo", "Cy"].map(name => new_member(name)), new_draft())
    revisions = tasks.map_index(3, at => stage(draft, [release(members[at])]).int_at("revision"))
    expect revisions.sorted() == [1, 2, 3]
  })
}

// ## A release's limit

test "a release's limit is listed where it was given, and a copy keeps it" {
  with_small_chamber(() => {
    draft = draft_of([release(ann, limit: 0), release(bo), release(cy, limit: 30)])
    expect moves_of(draft).json_at("items")
      == `[{"id":4,"action":"release","member_id":2,"workload_limit":0},`
        + `{"id":5,"action":"release","member_id":3},`
        + `{"id":6,"action":"release","member_id":4,"workload_limit":30}]`
    expect moves_of(copy_of(draft).int_at("id")).json_at("items")
      == `[{"id":7,"action":"release","member_id":2,"workload_limit":0},`
        + `{"id":8,"action":"release","member_id":3},`
        + `{"id":9,"action":"release","member_id":4,"workload_limit":30}]`
  })
}

fn with_limit(move: Str, value: Str) -> Text {
  "{move.trim_suffix("}")},\"workload_limit\":{value}}"
}

test "a limit that isn't 0 to 30, or isn't on a release, is refused with its whole batch" {
  with_small_chamber(() => {
    draft = new_draft()
    for value in ["31", "-1", "null", "1.5", `"1"`, "true", "[]", "99999999999999999999"] {
      expect stage(draft, [release(bo), with_limit(release(ann), value)]).status() == 400
    }

    for move in [appoint(cy, finance), remove(ann, finance)] {
      for value in ["0", "null"] {
        expect stage(draft, [release(bo), with_limit(move, value)]).status() == 400
      }
    }

    expect moves_of(draft).json_at("items") == "[]"
    expect stage(draft, [with_limit(release(ann), "0")]).int_at("revision") == 1
  })
}

test "a draft releases a member only once, whatever the limits" {
  with_small_chamber(() => {
    draft = draft_of([release(ann, limit: 0)])
    for batch in [
      [release(bo), release(ann, limit: 1)],
      [release(bo), release(ann)],
      [release(cy, limit: 1), release(cy, limit: 2)],
    ] {
      reply = stage(draft, batch)
      expect reply.status() == 409 and reply.text_at("code") == "move_exists"
    }

    expect moves_of(draft).json_at("items")
      == `[{"id":4,"action":"release","member_id":2,"workload_limit":0}]`
  })
}
