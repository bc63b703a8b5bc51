// What each member is told when a draft is published. A notice shows nothing of the draft itself.
import error
import json { Json }
import sql { Row }
import server/db { Page, Tx }
import server/http
import server/tables
import server/verbs { Verbs }
import ./access { Bearer, User, Whip }
import ./accounts { Paging }
import ./chamber { Chamber, CommitteeId, MemberId, Post, WorkloadLimit }
import ./plans { Plan }
import ./posts
import ./reshuffle { Changes, Loss }

pub fn add_routes(edit router: http.Router<Bearer>) { router.query("GET /notices", list_notices) }

// ## Sending

data NewNotice is Row { draft_id: Int, member_id: MemberId, changes: json.AsText<Changes> }

pub fn send_all(whip: Whip, edit tx: Tx, draft_id: Int, plan: Plan) {
  // The rows that it inserts are one for each member, with all of their own changes and no others.
  claim if succeeds {
    any db.Tx.insert_all<access.Notices, sql.Everyone, NewNotice>(_, _, sent, _) returned _ {
      sent.map(row => row.member_id) == plan.chamber.workload_limits.keys() and every row in sent {
        row.draft_id == draft_id and are_own(row.changes.value, row.member_id, plan.changes)
      }
    }
  }

  notices = by_member(plan.chamber, plan.changes).map(((member_id, changes)) => {
    NewNotice { draft_id, member_id, changes: json.AsText(changes) }
  })

  _ = tx.insert_all(access.notices_to_send(whip), notices)
}

fn by_member(chamber: Chamber, changes: Changes) -> List<(MemberId, Changes)> {
  // Each member gets one, with all of their own changes and nobody else's.
  claim result.map(pair => pair.0) == chamber.workload_limits.keys()
  claim every (id, own) in result { are_own(own, id, changes) }

  gained = changes.gained.group_by(post => post.member_id)
  lost = changes.lost.group_by(loss => loss.post.member_id)
  new_limits = changes.new_limits.group_by(limit => limit.member_id)
  chamber.workload_limits.keys().map(id => {
    own = Changes {
      gained: copy gained.get(id) else [],
      lost: copy lost.get(id) else [],
      new_limits: copy new_limits.get(id) else [],
    }

    (id, own)
  })
}

spec fn are_own(own: Changes, id: MemberId, changes: Changes) -> Bool {
  own.gained == changes.gained.filter(post => post.member_id == id)
    and own.lost == changes.lost.filter(loss => loss.post.member_id == id)
    and own.new_limits == changes.new_limits.filter(limit => limit.member_id == id)
}

// ## Reading

data StoredNotice is Row {
  id: Int,
  member_id: MemberId,
  sent_at: Moment,
  changes: json.AsText<Changes>,
}

data Notice is Json {
  id: Int,
  member_id: MemberId,
  sent_at: Moment,
  text: Text,
  gained: List<Post>,
  lost: List<Loss>,
  workload_limit: WorkloadLimit?,  // only if the publication changed it
}

data Filter is http.Query { member_id: Int? = none, draft_id: Int? = none }

fn list_notices(user: User, edit tx: Tx, filter: Filter, paging: Paging) -> Page<Notice> {
  // A notice always reads the same, so it's made only from what was saved when it was sent.
  claim never uses tables.Shared.rows except [access.visible_notices]

  var rows = access.visible_notices(user)
  if filter.member_id is some(id) { rows = rows.where("member_id = {id}") }
  if filter.draft_id is some(id) {
    if user.staff is none {
      fail error.forbidden("Only the office can ask about a draft.")
    }

    rows = rows.where("draft_id = {id}")
  }

  page = tx.page<StoredNotice>(rows, "id desc", paging.page())
  chamber = posts.load_chamber(edit tx)
  items = page.items.map(stored => Notice {
    id: stored.id,
    member_id: stored.member_id,
    sent_at: stored.sent_at,
    text: describe(chamber, stored.changes.value),
    gained: stored.changes.value.gained,
    lost: stored.changes.value.lost,
    workload_limit: stored.changes.value.new_limits.first()?.workload_limit,
  })

  Page { items, next: page.next }
}

fn describe(chamber: Chamber, changes: Changes) -> Text {
  var sentences = changes.gained.map(post => "You are now {title_of(chamber, post)}.")
    + changes.lost.map(loss => "You are no longer {title_of(chamber, loss.post)}.")
  if sentences.is_empty() { sentences.push("Your posts are unchanged.") }
  for limit in changes.new_limits {
    sentences.push("Your workload limit is now {limit.workload_limit}.")
  }

  sentences.join(" ")
}

fn title_of(chamber: Chamber, post: Post) -> Text {
  committee = chamber.committee(post.committee_id)
  name = if committee.parent_id is some(parent_id) {
    "{committee.name}, a subcommittee of {chamber.committee(parent_id).name}"
  } else {
    copy committee.name
  }

  match post.kind {
    :member => "a member of {name}"
    :substitute => "a substitute on {name}"
    :chair => "the chair of {name}"
  }
}
