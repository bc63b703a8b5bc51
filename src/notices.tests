import tasks
import server/scenarios { TestClient }
import ./scenes {
  ann, appoint, bo, cy, di, draft_of, finance, health, items_of, new_committee, notices_of, release,
  remove, rename_committee, send_publish, set_by_hand, sign_in, tax, whip, with_chamber,
  with_small_chamber,
}

with scenarios

test "each member is told of their own changes" {
  with_chamber(() => {
    draft = draft_of([
      remove(ann, finance),
      appoint(bo, finance, "chair"),
      appoint(di, health, "substitute"),
    ])
    expect send_publish(draft).status() == 200

    left = "You are no longer the chair of Finance. "
      + "You are no longer a member of Finance. "
      + "You are no longer a member of Tax, a subcommittee of Finance."
    expect notices_of(ann) == [(left, none)]
    expect notices_of(bo) == [("You are now the chair of Finance.", none)]
    expect notices_of(cy) == [("Your posts are unchanged.", none)]
    expect notices_of(di) == [("You are now a substitute on Health.", none)]

    expect send_publish(draft_of([appoint(di, health)])).status() == 200
    expect whip().get("/notices?member_id={di}").text_at("items.0.lost.0.reason") == "made_member"
    expect whip().get("/notices?draft_id={draft}").int_at("items.size") == 4
  })
}

test "a member sees only their own notices, and nothing of the draft" {
  with_chamber(() => {
    (draft, client) = (draft_of([appoint(di, health)]), sign_in("Di", di))
    expect client.get("/notices").int_at("items.size") == 0
    expect send_publish(draft).status() == 200

    own = client.get("/notices")
    expect own.int_at("items.size") == 1 and own.int_at("items.0.member_id") == di
    expect own.json_at("items.0.gained") == `[{"committee_id":3,"member_id":5,"kind":"member"}]`
    expect not own.contains("secret") and not own.contains("draft")
    expect client.get("/notices?member_id={ann}").int_at("items.size") == 0
    expect client.get("/notices?draft_id={draft}").status() == 403
  })
}

// Follows `next` to the end, and returns each notice's id and member.
fn read_pages(client: TestClient, query: Str, after: Str = "") -> List<(Int, Int)> {
  page = client.get("/notices?{query}&after={after}")
  found = items_of(page).map(notice => (notice.int_at("id"), notice.int_at("member_id")))
  if not page.contains(`"next"`) { return found }
  found + read_pages(client, query, page.text_at("next"))
}

// Each of the five publications sends four notices, to Ann first and Di last.
fn with_notices(scene: fn()) {
  with_chamber(() => {
    for turn in 0..5 {
      move = if turn % 2 == 0 { appoint(di, health) } else { remove(di, health) }
      expect send_publish(draft_of([move])).status() == 200
    }

    scene()
  })
}

test "a member's pages hold all of their own notices, newest first, and no others" {
  with_notices(() => {
    own = [(18, bo), (14, bo), (10, bo), (6, bo), (2, bo)]
    client = sign_in("Bo", bo)
    for limit in [1, 2, 5, 100] {
      expect read_pages(client, "limit={limit}") == own
      expect read_pages(whip(), "limit={limit}&member_id={bo}") == own
    }

    expect read_pages(whip(), "limit=3").map(notice => notice.0)
      == List.filled_by(20, at => 20 - at)
    expect read_pages(whip(), "limit=3&draft_id=2") == [(8, di), (7, cy), (6, bo), (5, ann)]
  })
}

test "someone else's cursor doesn't lead a member to their notices" {
  with_notices(() => {
    client = sign_in("Bo", bo)
    for page in [sign_in("Cy", cy).get("/notices?limit=2"), whip().get("/notices?limit=6")] {
      after = page.text_at("next")
      expect read_pages(client, "limit=2", after) == [(14, bo), (10, bo), (6, bo), (2, bo)]
      expect read_pages(client, "member_id={cy}", after).is_empty()
      expect client.get("/notices?draft_id=1&after={after}").status() == 403
    }
  })
}

// ## A release's limit

// A member's notices, without the one that `with_small_chamber` sent.
fn since_opening(member_id: Int) -> List<(Text, Int?)> {
  notices = notices_of(member_id)
  copy notices[..notices.size - 1]
}

const off_finance: Str =
  "You are no longer the chair of Finance. You are no longer a member of Finance."

test "a member is told of their new limit, and nobody else is" {
  with_small_chamber(() => {
    expect send_publish(draft_of([release(ann, limit: 0)])).status() == 200
    expect since_opening(ann) == [("{off_finance} Your workload limit is now 0.", 0)]
    expect since_opening(bo) == [("Your posts are unchanged.", none)]
  })
}

test "a notice doesn't mention a limit that stays as it was" {
  limit: Int? = each(3, none)
  with_small_chamber(() => {
    expect send_publish(draft_of([release(ann, limit), release(cy, limit: 1)])).status() == 200
    expect since_opening(ann) == [(off_finance, none)]
    expect since_opening(cy) == [("Your posts are unchanged. Your workload limit is now 1.", 1)]
  })
}

test "a notice keeps the limit that was published, whatever it becomes" {
  with_small_chamber(() => {
    drafts = [draft_of([release(cy, limit: 0)]), draft_of([release(cy, limit: 2)])]
    for at, draft in drafts { expect send_publish(draft, revision: at + 1).status() == 200 }
    expect set_by_hand(cy, 5).status() == 204
    expect since_opening(cy) == [
      ("Your posts are unchanged. Your workload limit is now 2.", 2),
      ("Your posts are unchanged. Your workload limit is now 0.", 0),
    ]
  })
}

// ## Renaming a committee

test "a notice keeps the names that its committees and their parents had when it was sent" {
  with_small_chamber(() => {
    audit = new_committee("Audit", places: 1, parent_id: finance)
    expect send_publish(draft_of([appoint(ann, audit)])).status() == 200
    rename_committee(finance, "Farming")
    rename_committee(audit, "Soil")
    expect send_publish(draft_of([remove(ann, audit)])).status() == 200
    expect notices_of(ann) == [
      ("You are no longer a member of Soil, a subcommittee of Farming.", none),
      ("You are now a member of Audit, a subcommittee of Finance.", none),
      ("You are now a member of Finance. You are now the chair of Finance.", none),
    ]
  })
}

test "a committee that's renamed or entered during a publication comes before it or after it" {
  with_chamber(() => {
    draft = draft_of([appoint(bo, tax)])
    (status, _, _) = simulate(
      only: [],
      () => tasks.all(
        () => send_publish(draft).status(),
        () => rename_committee(finance, "Farming"),
        () => new_committee("Audit", places: 1),
      ),
    )
    expect status == 200
    [(told, _)] = notices_of(bo) else panic("one draft has been published")
    expect told.trim_prefix("You are now a member of Tax, a subcommittee of ") is "Finance."
      | "Farming."

    rename_committee(finance, "Fisheries")
    expect notices_of(bo) == [(told, none)]
  })
}
