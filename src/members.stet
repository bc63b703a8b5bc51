// The chamber's members. Staff enter them, and everyone may list them.
import error
import json { Json }
import sql { Row }
import server/db { Page, Tx }
import server/http { Created }
import server/row
import server/verbs { Verbs }
import ./access { Bearer, Staff, User }
import ./api { Added, Name, Paging }
import ./chamber { MemberId, WorkloadLimit }
import ./drafts
import ./queries

pub fn add_routes(edit router: http.Router<Bearer>) {
  router.read("GET /members", list_members)
  router.change("POST /members", add_member)
  router.change("PATCH /members/:id", change_member)
}

pub const list = queries.list("GET /members")

const max_members = 2_000

data Member is Json, Row { id: MemberId, name: Text, workload_limit: Int }

fn list_members(_: User, paging: Paging) -> Page<Member> {
  rows: sql.Rows<Member> = """
    select id, name, workload_limit from {access.members()} join {access.member_names()} using (id)
    """
  db.page<Member>(rows, "id", paging.page())
}

data NewMember is Json { name: Name, workload_limit: WorkloadLimit }

fn add_member(staff: Staff, edit tx: Tx, new: NewMember) -> Created<Added> {
  if row.required(tx.one<Int>("select count(*) from {access.members()}")) >= max_members {
    fail error.conflict("The chamber has as many members as it can.", code: "too_many_members")
  }

  added = row.required(tx.execute_one<Added>("""
    insert into {access.member_accounts(staff)} (name, role) values ({new.name}, 'member')
    returning id
    """))
  tx.execute("""
    insert into {access.editable_members(staff)} (id, workload_limit)
    values ({added.id}, {new.workload_limit})
    """)
  Created(added)
}

data MemberChanges { name: Name?, workload_limit: WorkloadLimit? }
MemberChanges is Json { null_is_none = false }

fn change_member(staff: Staff, edit tx: Tx, id: Int, changes: MemberChanges) {
  tx.must_change("""
    update {access.member_accounts(staff)} set name = coalesce({changes.name}, name) where id = {id}
    """)

  limit = changes.workload_limit else return
  was = error.found(tx.one<Int>("select workload_limit from {access.members()} where id = {id}"))
  tx.must_change(
    "update {access.editable_members(staff)} set workload_limit = {limit} where id = {id}"
  )
  if limit != was { drafts.revise_for_limits(staff, edit tx, [MemberId(id)]) }
}

// For an id in a route's path. Looking up one id is faster than going through `require_known`.
pub fn find(edit tx: Tx, id: Int) -> MemberId {
  error.found(tx.one<MemberId>("select id from {access.members()} where id = {id}"))
}

// For the ids in a batch of moves.
pub fn require_known(edit tx: Tx, ids: [MemberId]) {
  known = Set.of(tx.all<MemberId>("select id from {access.members()}"))
  if not ids.all(id => known.has(id)) {
    fail error.bad_request("A move names someone who isn't a member.", code: "unknown_member")
  }
}
