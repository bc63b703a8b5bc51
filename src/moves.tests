import tasks
import server/scenarios
import ./scenes {
  appoint, moves_of, new_committee, new_draft, new_member, release, remove, revision_of, stage,
  whip, with_server,
}

with scenarios

test "moves are staged, listed and withdrawn" {
  with_server(() => {
    (ann, finance, draft) = (new_member("Ann"), new_committee("Finance", places: 0), new_draft())
    expect stage(draft, [appoint(ann, finance, "chair"), release(ann)]).int_at("revision") == 1

    listed = moves_of(draft)
    expect listed.json_at("items.0")
      == `{"id":1,"action":"appoint","member_id":2,"committee_id":1,"kind":"chair"}`
    expect listed.json_at("items.1") == `{"id":2,"action":"release","member_id":2}`

    expect whip().delete("/drafts/{new_draft()}/moves/1").status() == 404
    expect whip().delete("/drafts/{draft}/moves/1").int_at("revision") == 2
    expect moves_of(draft).int_at("items.size") == 1
    expect whip().delete("/drafts/{draft}").status() == 204
  })
}

test "a batch with one bad move adds nothing" {
  with_server(() => {
    (ann, finance, draft) = (new_member("Ann"), new_committee("Finance", places: 1), new_draft())
    _ = stage(draft, [appoint(ann, finance), release(ann)])

    good = appoint(ann, finance, "chair")
    expect stage(draft, [good, release(1)]).text_at("code") == "unknown_member"
    expect stage(draft, [good, appoint(ann, 9)]).text_at("code") == "unknown_committee"
    for repeat in [good, remove(ann, finance), release(ann)] {
      expect stage(draft, [good, repeat]).text_at("code") == "move_exists"
    }

    expect stage(draft, []).status() == 400
    expect moves_of(draft).int_at("items.size") == 2
    expect revision_of(draft) == 1
  })
}

test "staff who add moves at once each get a revision of their own" {
  with_server(() => {
    (members, draft) = (["Ann", "Bo", "Cy"].map(name => new_member(name)), new_draft())
    revisions = tasks.map_index(3, at => stage(draft, [release(members[at])]).int_at("revision"))
    expect revisions.sorted() == [1, 2, 3]
  })
}
