// What each member is told when a draft is published. A notice shows nothing of the draft itself.
import error
import json { Json }
import sql { Row }
import server/db { Page, Tx }
import server/http
import server/tables
import server/verbs { Verbs }
import ./access { Bearer, User, Whip }
import ./api { Paging }
import ./chamber { Chamber, CommitteeId, MemberId, Post, WorkloadLimit }
import ./plans { Plan }
import ./queries
import ./reshuffle { Changes, Loss }

pub fn add_routes(edit router: http.Router<Bearer>) { router.query("GET /notices", list_notices) }

pub const list = queries.filtered_list<Filter>("GET /notices")

// ## Sending

data NewNotice is Row { draft_id: Int, member_id: MemberId, changes: json.AsText<Changes> }

pub fn send_all(whip: Whip, edit tx: Tx, draft_id: Int, plan: Plan) {
  // The rows that it inserts are one for each member, with all of their own changes and no others.
  claim if succeeds {
    any db.Tx.insert_all<access.NoticeTable, sql.Everyone, NewNotice>(_, _, sent, _) returned _ {
      sent.map(row => row.member_id) == plan.chamber.workload_limits.keys() and every row in sent {
        row.draft_id == draft_id and are_own(row.changes.value, row.member_id, plan.changes)
      }
    }
  }

  notices = by_member(plan.chamber, plan.changes).map(((member_id, changes)) => {
    NewNotice { draft_id, member_id, changes: json.AsText(changes) }
  })

  _ = tx.insert_all(access.notices_to_send(whip), notices)
  keep_names(whip, edit tx, draft_id)
}

fn keep_names(whip: Whip, edit tx: Tx, draft_id: Int) {
  tx.execute("""
    insert into {access.notice_names_to_keep(whip)} (draft_id, committee_id, name, parent_name)
    select {draft_id}, committee.id, committee.name, parent.name from {access.committees()}
    left join {access.committees()} parent on parent.id = committee.parent_id
    """)
}

fn by_member(chamber: Chamber, changes: Changes) -> List<(MemberId, Changes)> {
  // Each member gets one, with all of their own changes and nobody else's.
  claim result.map(pair => pair.0) == chamber.workload_limits.keys()
  claim every (id, own) in result { are_own(own, id, changes) }

  gained = changes.gained.group_by(post => post.member_id)
  lost = changes.lost.group_by(loss => loss.post.member_id)
  new_limits = changes.new_limits.group_by(limit => limit.member_id)
  chamber.workload_limits.keys().map(id => {
    own = Changes {
      gained: copy gained.get(id) else [],
      lost: copy lost.get(id) else [],
      new_limits: copy new_limits.get(id) else [],
    }

    (id, own)
  })
}

spec fn are_own(own: Changes, id: MemberId, changes: Changes) -> Bool {
  own.gained == changes.gained.filter(post => post.member_id == id)
    and own.lost == changes.lost.filter(loss => loss.post.member_id == id)
    and own.new_limits == changes.new_limits.filter(limit => limit.member_id == id)
}

// ## Reading

data StoredNotice is Row {
  id: Int,
  draft_id: Int,
  member_id: MemberId,
  sent_at: Moment,
  changes: json.AsText<Changes>,
}

data Notice is Json {
  id: Int,
  member_id: MemberId,
  sent_at: Moment,
  text: Text,
  gained: List<Post>,
  lost: List<Loss>,
  workload_limit: WorkloadLimit?,  // only if the publication changed it
}

data Filter is http.Query { member_id: Int? = none, draft_id: Int? = none }

fn list_notices(user: User, edit tx: Tx, filter: Filter, paging: Paging) -> Page<Notice> {
  // A notice always reads the same, so it's made only from what was saved when it was sent.
  claim never uses tables.Shared.rows except [access.visible_notices, access.notice_names]

  var rows = access.visible_notices(user)
  if filter.member_id is some(id) { rows = rows.where("member_id = {id}") }
  if filter.draft_id is some(id) {
    if user.staff is none {
      fail error.forbidden("Only the office can ask about a draft.")
    }

    rows = rows.where("draft_id = {id}")
  }

  page = tx.page<StoredNotice>(rows, "id desc", paging.page())
  names = load_names(edit tx, page.items)
  items = page.items.map(stored => Notice {
    id: stored.id,
    member_id: stored.member_id,
    sent_at: stored.sent_at,
    text: describe(stored, names),
    gained: stored.changes.value.gained,
    lost: stored.changes.value.lost,
    workload_limit: stored.changes.value.new_limits.first()?.workload_limit,
  })

  Page { items, next: page.next }
}

// What a committee and its parent were called when a draft was published.
data KeptName is Row { draft_id: Int, committee_id: CommitteeId, name: Text, parent_name: Text? }
type Names = Map<(Int, CommitteeId), KeptName>

// It has just the committees that these notices mention.
fn load_names(edit tx: Tx, notices: [StoredNotice]) -> Names {
  wanted = notices.flat_map(notice => {
    changes = notice.changes.value
    posts = changes.gained + changes.lost.map(loss => loss.post)
    posts.map(post => (notice.draft_id, post.committee_id))
  })

  rows = tx.all<KeptName>("""
    select * from {access.notice_names()} where (draft_id, committee_id) in (
      select * from unnest({wanted.map(key => key.0)}::bigint[], {wanted.map(key => key.1)}::bigint[]))
    """)
  Map.of(rows, kept => ((kept.draft_id, kept.committee_id), kept))
}

// This also words the notices that have already been sent, and those must never change.
fn describe(notice: StoredNotice, names: Names) -> Text {
  changes = notice.changes.value
  var sentences = changes.gained.map(post => "You are now {notice.title_of(post, names)}.")
    + changes.lost.map(loss => "You are no longer {notice.title_of(loss.post, names)}.")
  if sentences.is_empty() { sentences.push("Your posts are unchanged.") }
  for limit in changes.new_limits {
    sentences.push("Your workload limit is now {limit.workload_limit}.")
  }

  sentences.join(" ")
}

fn StoredNotice.title_of(self, post: Post, names: Names) -> Text {
  kept = names.get((@draft_id, post.committee_id))
    else panic("the database has each publication keep every committee's name")
  name = if kept.parent_name is some(parent_name) {
    "{kept.name}, a subcommittee of {parent_name}"
  } else {
    copy kept.name
  }

  match post.kind {
    :member => "a member of {name}"
    :substitute => "a substitute on {name}"
    :chair => "the chair of {name}"
  }
}
