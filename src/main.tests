// Tests of the whole service, which find its routes by themselves.
import json
import sql
import tasks
import server/access_test { Customer }
import server/request_search
import server/scenarios { TestClient, anonymous, fill_in_path, served_routes }
import server/test_db
import ./scenes {
  add_to_office, ann, appoint, di, draft_of, finance, health, moves_of, new_member, release,
  send_fill, send_publish, sign_in, tax, whip, with_chamber, with_rows, with_small_chamber,
}

with scenarios

// A committee is no one member's, so it's made before any of them.
fn with_finance(scene: fn()) {
  rows: Sql = """
    insert into committee (name, parent_id, places, substitute_places)
    values ('Finance', null, 2, 1), ('Tax', 1, 2, 1)
    """
  with_rows([rows], scene)
}

// Gives a new member two each of posts, notices and preferences, and leaves a draft about them
// open.
fn set_up_member(name: Str) -> Customer {
  id = new_member(name)
  member = sign_in(name, id)
  _ = member.put("/members/{id}/preferences", "\{\"committee_ids\":[{finance},{tax}]}")
  for committee in [finance, tax] { _ = send_publish(draft_of([appoint(id, committee)])) }
  for list in ["/posts", "/notices"] {
    _ = member.get("{list}?after={member.get("{list}?limit=1").text_at("next")}")
  }

  draft = draft_of([release(id), appoint(id, finance, "chair")])
  move_id = moves_of(draft).int_at("items.0.id")
  _ = whip().delete("/drafts/{draft}/moves/{move_id}")
  _ = send_fill(draft, revision: 2)

  clerk = add_to_office("Clerk", "staff")
  Customer {
    people: [member],
    staff: [whip(), clerk],
    staff_only: [
      "/drafts/*",
      "/accounts/*",
      "POST /members",
      "PATCH /members/:id",
      "POST /committees",
      "PATCH /committees/:id",
    ],
    never_sees: [([member], "select title from draft")],
    never_changes: [
      ([member, clerk], "select * from post"),
      (
        [member, clerk],
        "select id, role, token_hash::text from account where token_hash is not null",
      ),
      ([member], "select * from draft"),
      ([member], "select * from move"),
    ],
  }
}

test "each route keeps members apart, and out of the office's work" {
  set_time_limit(5m)
  access_test.run(with_finance, set_up_member, read_rows: test_db.rows, [
    :shared_reply("GET /members"),
    :shared_reply("GET /committees"),
    :shared("/posts"),
    // Any publication adds to everyone's notices. notices.tests checks whose a member can read.
    :shared_reply("GET /notices"),
  ])
}

const other_tables: [Sql] = [
  "select account::text from account order by 1",
  "select member::text from member order by 1",
  "select committee::text from committee order by 1",
  "select post::text from post order by 1",
  "select notice::text from notice order by 1",
  "select notice_name::text from notice_name order by 1",
  "select preference::text from preference order by 1",
]

const draft_tables: [Sql] = [
  "select draft::text from draft order by 1",
  "select move::text from move order by 1",
]

fn rows_of(tables: [Sql]) -> List<List<List<Text?>>> { tables.map(query => test_db.rows(query)) }

// Returns a path and a body that work for the whip in `with_chamber`, once there's a draft that
// appoints Di to Health.
fn working_request(method: Str, pattern: Str) -> (Text, Text) {
  is_about_ann = pattern.starts_with("/members") or pattern.starts_with("/accounts")
  path = fill_in_path(pattern, [if is_about_ann { "{ann}" } else { "1" }])[0]
  (path, body_for("{method} {pattern}"))
}

table body_for(route: Str) -> Text {
  "POST /accounts"                        => `{"name":"Sam","role":"staff"}`
  "POST /members" or "PATCH /members/:id" => `{"name":"Ed","workload_limit":4}`
  "POST /committees" or "PATCH /committees/:id" => `{"name":"Farming","places":3}`
  "PUT /members/:id/preferences"          => `{"committee_ids":[1,3]}`
  "POST /drafts"                          => `{"title":"Again","copy_of":1}`
  "POST /drafts/:id/moves"                => `{"moves":[{"action":"release","member_id":2}]}`
  "POST /drafts/:id/fill"                 => `{"revision":1,"scope":"all"}`
  "POST /drafts/:id/publish"              => `{"revision":1}`
  else                                    => ""
}

// Each of these routes works only once, so the access test can't run its queries around it.
test "a write to a draft changes no row for those who are refused, and only its own for staff" {
  (method, pattern) = each(
    ("POST", "/drafts/:id/moves"),
    ("DELETE", "/drafts/:id/moves/:move_id"),
    ("POST", "/drafts/:id/fill"),
    ("POST", "/drafts/:id/publish"),
  )
  is_publication = pattern.ends_with("/publish")
  with_chamber(() => {
    (clerk, leaver) = (add_to_office("Clerk", "staff"), add_to_office("Leaver", "whip"))
    expect whip().delete("/accounts/7/token").status() == 204
    var refused: List<(TestClient, Int)> = [
      (sign_in("Ann", ann), 403),
      (sign_in("Di", di), 403),
      (anonymous(), 401),
      (leaver, 401),
    ]
    if is_publication { refused.push((clerk, 403)) }

    _ = draft_of([appoint(di, health)])
    (path, body) = working_request(method, pattern)
    (others, drafts) = (rows_of(other_tables), rows_of(draft_tables))
    for (client, status) in refused {
      reply = client.call(method, path, body)
      expect reply.status() == status and not reply.contains("secret")
      expect reply.body == client.call(method, path.replace("/drafts/1", "/drafts/99"), body).body
      expect rows_of(other_tables) == others and rows_of(draft_tables) == drafts
    }

    // The same request works for someone who may send it.
    sender = if is_publication { whip() } else { clerk }
    expect sender.call(method, path, body).status() == 200
    expect rows_of(draft_tables) != drafts
    expect (rows_of(other_tables) != others) == is_publication
  })
}

fn set_up_office(name: Str) -> Customer {
  Customer { people: [whip()] + set_up_member(name).people }
}

test "no request panics, or gets as far as breaking a rule in the database" (
  seed: request_search.Seed,
) {
  set_time_limit(5m)
  request_search.run(with_finance, seed, set_up_office)
}

test "a name or a title has up to 200 characters, and isn't blank" {
  with_small_chamber(() => {
    for (name, status) in [("é".repeat(200), 201), ("é".repeat(201), 400), (" ", 400)] {
      for (path, body) in [
        ("/members", json.object().put("name", name).put("workload_limit", 3).finish()),
        ("/committees", json.object().put("name", name).put("places", 1).finish()),
        ("/drafts", json.object().put("title", name).finish()),
        ("/accounts", json.object().put("name", name).put("role", "staff").finish()),
      ] {
        expect whip().post(path, body).status() == status
      }
    }
  })
}

// It includes the library's tables.
fn rows_in_each_table() -> List<List<Text?>> {
  test_db.rows("""
    select tablename::text, (xpath('//count/text()', query_to_xml(
      format('select count(*) from %I', tablename), false, true, '')))[1]::text
    from pg_tables where schemaname = 'public' order by 1
    """)
}

// A route that's opened to members fails this until it's given a body that works.
fn send_every_write(client: TestClient, round: Int) {
  for at, (method, pattern) in served_routes().filter(route => route.0 != "GET") {
    keyed = client.with_header("idempotency-key", "{round}.{at}")
    reply = keyed.call(method, fill_in_path(pattern, ["{ann}"])[0], `{"committee_ids":[1,2]}`)
    expect reply.status() is 204 | 403
  }
}

test "a member who keeps writing takes up no more rows than they did at first" {
  with_chamber(() => {
    client = sign_in("Ann", ann)
    send_every_write(client, round: 0)
    at_first = rows_in_each_table()
    for round in 1..=3 { send_every_write(client, round) }
    expect rows_in_each_table() == at_first
  })
}

// Every name that some route takes, and a few that none does.
const query_names: [Str] = [
  "after", "limit", "committee_id", "member_id", "draft_id", "status", "preview", "id", "Limit",
]

// No route can use this value. So it's refused whether or not the route takes the name, unless the
// name is ignored.
test "no route ignores a name in its query, and a request that has a bad one changes nothing" {
  with_chamber(() => {
    _ = draft_of([appoint(di, health)])
    rows = rows_of(other_tables + draft_tables)
    var ignored = List<Text>()
    for (method, pattern) in served_routes().filter(route => route.1 != "/healthz") {
      (path, body) = working_request(method, pattern)
      for name in query_names {
        reply = whip().call(method, "{path}?{name}=!", body)
        if reply.status() != 400 or not reply.contains(name) {
          ignored.push("{method} {pattern}?{name}")
        }
      }

      expect anonymous().call(method, "{path}?preview=true", body).status() == 401
    }

    expect ignored == []
    expect rows_of(other_tables + draft_tables) == rows
  })
}

// Sends the route's working request twice, and returns each reply's status and code.
fn send_twice(route: (Text, Text), has_key: Bool, is_at_once: Bool) -> List<(Int, Text?)> {
  var outcomes = List<(Int, Text?)>()
  with_chamber(() => {
    _ = draft_of([appoint(di, health)])
    (path, body) = working_request(route.0, route.1)
    client = if has_key { whip().with_header("idempotency-key", "k") } else { whip() }
    replies = if is_at_once {
      simulate(only: [], () => tasks.map_index(2, _ => client.call(route.0, path, body)))
    } else {
      List.filled_by(2, _ => client.call(route.0, path, body))
    }

    outcomes = replies.map(reply => {
      (reply.status(), if reply.contains(`"code"`) { reply.text_at("code") } else { none })
    })
  })

  outcomes.sorted_by(outcome => outcome.0)
}

test "any write that's sent twice at once gets the answers that it would in turn" {
  set_time_limit(5m)
  var writes = List<(Text, Text)>()
  with_chamber(() => writes = served_routes().filter(route => route.0 != "GET"))
  (route, has_key) = (writes[each(0..writes.size)], each(false, true))

  in_turn = send_twice(route, has_key, is_at_once: false)
  expect in_turn[0].0 < 300
  expect send_twice(route, has_key, is_at_once: true) == in_turn
}
