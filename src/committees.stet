// The chamber's committees and subcommittees. Staff enter them, and everyone may list them.
import error
import json { Json }
import server/db { Page, Tx }
import server/http { Created }
import server/row
import server/verbs { Verbs }
import ./access { Bearer, Staff, User }
import ./api { Added, Name, Paging }
import ./chamber { Committee, CommitteeId, Places }
import ./queries

pub fn add_routes(edit router: http.Router<Bearer>) {
  router.read("GET /committees", list_committees)
  router.change("POST /committees", add_committee)
  router.change("PATCH /committees/:id", change_committee)
}

pub const list = queries.list("GET /committees")

const max_committees = 500

fn list_committees(_: User, paging: Paging) -> Page<Committee> {
  db.page<Committee>(access.committees(), "id", paging.page())
}

data NewCommittee is Json {
  name: Name,
  parent_id: CommitteeId?,
  places: Places,
  substitute_places: Places = 0,
}

fn add_committee(staff: Staff, edit tx: Tx, new: NewCommittee) -> Created<Added> {
  if new.parent_id is some(parent_id) {
    parent = tx.find<Committee>(access.committees(), parent_id)
      else fail error.bad_request("The parent isn't a committee.", code: "unknown_committee")
    if parent.parent_id is not none {
      fail error.bad_request("The parent is itself a subcommittee.", code: "nested_subcommittee")
    }
  }

  if row.required(tx.one<Int>("select count(*) from {access.committees()}")) >= max_committees {
    fail error.conflict(
      "The chamber has as many committees as it can.",
      code: "too_many_committees",
    )
  }

  Created(row.required(tx.execute_one<Added>("""
    insert into {access.editable_committees(staff)} (name, parent_id, places, substitute_places)
    values ({new.name}, {new.parent_id}, {new.places}, {new.substitute_places}) returning id
    """)))
}

data CommitteeChanges { name: Name?, places: Places?, substitute_places: Places? }
CommitteeChanges is Json { null_is_none = false }

fn change_committee(staff: Staff, edit tx: Tx, id: Int, changes: CommitteeChanges) {
  tx.must_change("""
    update {access.editable_committees(staff)} set
      name = coalesce({changes.name}, name),
      places = coalesce({changes.places}, places),
      substitute_places = coalesce({changes.substitute_places}, substitute_places)
    where id = {id}
    """)
}

pub fn require_known(edit tx: Tx, ids: [CommitteeId]) {
  known = Set.of(tx.all<CommitteeId>("select id from {access.committees()}"))
  if not ids.all(id => known.has(id)) {
    fail error.bad_request("There's no such committee.", code: "unknown_committee")
  }
}
