// A release that sets its member's workload limit.
import server/scenarios
import ./scenes {
  ann, appoint, bo, copy_of, cy, draft_of, finance, new_draft, release, remove, stage, whip,
  with_rows,
}

with scenarios

// Ann chairs Finance and Bo sits on Health, which have one place each. Ann would like Health, and
// Cy would like Finance.
fn with_three(scene: fn()) {
  with_rows(
    """
      insert into account (name, role) select unnest(array['Ann', 'Bo', 'Cy']), 'member';
      insert into member values (2, 3), (3, 3), (4, 3);
      insert into committee (id, name, places, substitute_places)
      values (1, 'Finance', 1, 0), (3, 'Health', 1, 0);
      insert into post values (1, 2, 'member'), (1, 2, 'chair'), (3, 3, 'member');
      insert into preference values (2, 3, 1), (4, 1, 1)
      """,
    scene,
  )
}

fn moves_of(draft: Int) -> Text { whip().get("/drafts/{draft}/moves").json_at("items") }

test "a release's limit is listed where it was given, and a copy keeps it" {
  with_three(() => {
    draft = draft_of([release(ann, limit: 0), release(bo), release(cy, limit: 30)])
    expect moves_of(draft)
      == `[{"id":1,"action":"release","member_id":2,"workload_limit":0},`
        + `{"id":2,"action":"release","member_id":3},`
        + `{"id":3,"action":"release","member_id":4,"workload_limit":30}]`
    expect moves_of(copy_of(draft).int_at("id"))
      == `[{"id":4,"action":"release","member_id":2,"workload_limit":0},`
        + `{"id":5,"action":"release","member_id":3},`
        + `{"id":6,"action":"release","member_id":4,"workload_limit":30}]`
  })
}

fn with_limit(move: Str, value: Str) -> Text {
  "{move.trim_suffix("}")},\"workload_limit\":{value}}"
}

test "a limit that isn't 0 to 30, or isn't on a release, is refused with its whole batch" {
  with_three(() => {
    draft = new_draft()
    for value in ["31", "-1", "null", "1.5", `"1"`, "true", "[]", "99999999999999999999"] {
      expect stage(draft, [release(bo), with_limit(release(ann), value)]).status() == 400
    }

    for move in [appoint(cy, finance), remove(ann, finance)] {
      for value in ["0", "null"] {
        expect stage(draft, [release(bo), with_limit(move, value)]).status() == 400
      }
    }

    expect moves_of(draft) == "[]"
    expect stage(draft, [with_limit(release(ann), "0")]).int_at("revision") == 1
  })
}

test "a draft releases a member only once, whatever the limits" {
  with_three(() => {
    draft = draft_of([release(ann, limit: 0)])
    for batch in [
      [release(bo), release(ann, limit: 1)],
      [release(bo), release(ann)],
      [release(cy, limit: 1), release(cy, limit: 2)],
    ] {
      reply = stage(draft, batch)
      expect reply.status() == 409 and reply.text_at("code") == "move_exists"
    }

    expect moves_of(draft) == `[{"id":1,"action":"release","member_id":2,"workload_limit":0}]`
  })
}
