// Tests of the whole service, which find its routes by themselves.
import server/access_test { Customer }
import server/request_search
import server/scenarios
import server/test_db
import ./scenes {
  add_to_office, appoint, draft_of, finance, new_member, release, send_publish, sign_in, whip,
  with_rows,
}

with scenarios

// A committee is no one member's, so it's made before any of them.
fn with_finance(scene: fn()) {
  with_rows(
    "insert into committee (name, places, substitute_places) values ('Finance', 2, 1)",
    scene,
  )
}

// Gives a new member a post, a notice and a preference, and leaves a draft about them open.
fn set_up_member(name: Str) -> Customer {
  id = new_member(name)
  member = sign_in(name, id)
  _ = member.put("/members/{id}/preferences", "\{\"committee_ids\":[{finance}]}")
  _ = send_publish(draft_of([appoint(id, finance)]))

  draft = draft_of([release(id), appoint(id, finance, "chair")])
  move_id = whip().get("/drafts/{draft}/moves").int_at("items.0.id")
  _ = whip().delete("/drafts/{draft}/moves/{move_id}")

  clerk = add_to_office("Clerk", "staff")
  Customer {
    people: [member],
    staff: [whip(), clerk],
    staff_only: [
      "/drafts/*",
      "/accounts/*",
      "POST /members",
      "PATCH /members/:id",
      "POST /committees",
      "PATCH /committees/:id",
    ],
    never_sees: [([member], "select title from draft")],
    never_changes: [
      ([member, clerk], "select * from post"),
      (
        [member, clerk],
        "select id, role, token_hash::text from account where token_hash is not null",
      ),
      ([member], "select * from draft"),
      ([member], "select * from move"),
    ],
  }
}

test "each route keeps members apart, and out of the office's work" {
  set_time_limit(5m)
  access_test.run(with_finance, set_up_member, read_rows: test_db.rows, [
    :shared_reply("GET /members"),
    :shared_reply("GET /committees"),
    :shared("/posts"),
    // Any publication adds to everyone's notices. notices.tests checks whose a member can read.
    :shared_reply("GET /notices"),
  ])
}

fn set_up_office(name: Str) -> Customer {
  Customer { people: [whip()] + set_up_member(name).people }
}

test "no request panics, or gets as far as breaking a rule in the database" (
  seed: request_search.Seed,
) {
  set_time_limit(5m)
  request_search.run(with_finance, seed, set_up_office)
}
