// Drafts, which the whole office shares and no member can see.
import error
import json { Json }
import sql { Row }
import server/db { Page, Tx }
import server/http { Created }
import server/row
import server/verbs { Verbs }
import ./access { Bearer, Staff, Whip }
import ./api { Added, Name, Paging }
import ./chamber { MemberId }
import ./queries

pub fn add_routes(edit router: http.Router<Bearer>) {
  router.read("GET /drafts", list_drafts)
  router.change("POST /drafts", add_draft)
  router.read("GET /drafts/:id", show_draft)
  router.change("DELETE /drafts/:id", discard_draft)
}

pub const list = queries.filtered_list<Filter>("GET /drafts")

// Publishing one draft looks at all the others that are open.
const max_open_drafts = 100

// Only an open draft can change, and the other two are final.
pub type Status = open | published | overtaken
pub Status is Json
pub Status is Row

// `revision` goes up each time that the moves change, or the limit of a member whom they release
// with one.
pub data Draft is Json, Row {
  id: Int,
  title: Text,
  author_id: Int,
  status: Status,
  revision: Int,
  overtaken_by: Int?,
}

data Filter is http.Query { status: Status? = none }

fn list_drafts(staff: Staff, filter: Filter, paging: Paging) -> Page<Draft> {
  var rows = access.drafts(staff)
  if filter.status is some(status) { rows = rows.where("status = {status}") }
  db.page<Draft>(rows, "id desc", paging.page())
}

fn show_draft(staff: Staff, id: Int) -> Draft {
  error.found(db.find<Draft>(access.drafts(staff), id))
}

// `copy_of` starts it with another draft's moves, which is how an overtaken one is tried again.
data NewDraft is Json { title: Name, copy_of: Int? }

fn add_draft(staff: Staff, edit tx: Tx, new: NewDraft) -> Created<Added> {
  drafts = access.drafts(staff)
  open = row.required(tx.one<Int>("select count(*) from {drafts} where status = 'open'"))
  if open >= max_open_drafts {
    fail error.conflict("Too many drafts are open. Discard one first.", code: "too_many_drafts")
  }

  if new.copy_of is some(id) and tx.find<Draft>(drafts, id) is none {
    fail error.bad_request("There's no such draft to copy.", code: "unknown_draft")
  }

  added = insert_empty(staff, edit tx, new.title)
  if new.copy_of is some(id) {
    tx.execute("""
      insert into {access.editable_moves(staff, added.id)}
        (draft_id, action, member_id, committee_id, kind, workload_limit)
      select {added.id}, action, member_id, committee_id, kind, workload_limit
      from {access.moves(staff)} where draft_id = {id} order by id
      """)
  }

  Created(added)
}

fn insert_empty(staff: Staff, edit tx: Tx, title: Name) -> Added {
  row.required(tx.execute_one<Added>("""
    insert into {access.drafts(staff)} (title, author_id)
    values ({title}, {staff.id}) returning id
    """))
}

fn discard_draft(staff: Staff, edit tx: Tx, id: Int) {
  draft = error.found(tx.find<Draft>(access.drafts(staff), id))
  if draft.status is :published {
    fail error.conflict("A published draft is kept as a record.", code: "published")
  }

  tx.delete(access.drafts(staff), draft)
}

// Fails unless the draft can still be changed and published.
pub fn find_open(staff: Staff, edit tx: Tx, id: Int) -> Draft {
  claim if succeeds { result.status == :open }

  draft = error.found(tx.find<Draft>(access.drafts(staff), id))
  match draft.status {
    :open => draft
    :published => fail error.conflict("The draft has been published.", code: "published")
    :overtaken => fail error.conflict("A conflicting draft was published first.", code: "overtaken")
  }
}

// Gives an open draft a new revision, for a change to its moves, and returns it.
pub fn revise(staff: Staff, edit tx: Tx, id: Int) -> Int {
  claim if succeeds { find_open(id: id) returned _ }

  draft = find_open(staff, edit tx, id)
  row.required(tx.execute_one<Int>("""
    update {access.drafts(staff)} set revision = revision + 1 where id = {draft.id}
    returning revision
    """))
}

// A release's limit is only shown in a review if it differs from the member's. So once these
// members' limits have changed, the drafts that give them one have to be reviewed again.
pub fn revise_for_limits(staff: Staff, edit tx: Tx, member_ids: [MemberId]) {
  tx.execute("""
    update {access.drafts(staff)} set revision = revision + 1
    where status = 'open' and exists (
      select 1 from {access.moves(staff)}
      where move.draft_id = draft.id and move.action = 'release'
        and move.member_id = any({member_ids}) and move.workload_limit is not null)
    """)
}

pub fn open_ids(staff: Staff, edit tx: Tx) -> List<Int> {
  tx.all<Int>("select id from {access.drafts(staff)} where status = 'open' order by id")
}

pub fn close_as_published(whip: Whip, edit tx: Tx, id: Int) {
  tx.must_change("update {access.drafts(whip.staff)} set status = 'published' where id = {id}")
}

pub fn close_as_overtaken(whip: Whip, edit tx: Tx, ids: [Int], by: Int) {
  tx.execute("""
    update {access.drafts(whip.staff)} set status = 'overtaken', overtaken_by = {by}
    where id = any({ids})
    """)
}
