// The moves that a draft stages. None is judged as it's added, since it may break a rule until the
// rest are made.
import error
import format
import json { Json }
import sql { Row }
import server/db { Page, Tx }
import server/http
import server/row
import server/verbs { Verbs }
import ./access { Bearer, Staff }
import ./api { Paging }
import ./chamber { CommitteeId, Kind, MemberId, Post, WorkloadLimit }
import ./committees
import ./drafts { Draft }
import ./members
import ./queries
import ./reshuffle { Moves }

pub fn add_routes(edit router: http.Router<Bearer>) {
  router.query("GET /drafts/:id/moves", list_moves)
  router.change("DELETE /drafts/:id/moves/:move_id", withdraw_move)
  router.with(http.Options { max_body: 2_000_000 }, group => {
    group.change("POST /drafts/:id/moves", add_moves)
  })
}

pub const list = queries.list("GET /drafts/:id/moves")

const max_moves = 10_000

type Move = appoint(Post) | remove(Post) | release(Release)
Move is Json { tag = :member("action") }

data Release { member_id: MemberId, workload_limit: WorkloadLimit? }
Release is Json { null_is_none = false }

type Action = appoint | remove | release
Action is Row

// A move as it's stored. A release has no committee or kind, and only a release may have a limit.
data MoveRow is Json, Row {
  action: Action,
  member_id: MemberId,
  committee_id: CommitteeId?,
  kind: Kind?,
  workload_limit: WorkloadLimit?,
}

fn Move.to_row(self) -> MoveRow {
  match self {
    :appoint(post) => row_for(:appoint, post)
    :remove(post) => row_for(:remove, post)
    :release(who) => MoveRow {
      action: :release,
      member_id: who.member_id,
      committee_id: none,
      kind: none,
      workload_limit: who.workload_limit,
    }
  }
}

fn row_for(action: Action, post: Post) -> MoveRow {
  Post { committee_id, member_id, kind } = post
  MoveRow { action, member_id, committee_id, kind, workload_limit: none }
}

fn MoveRow.post(self) -> Post {
  Post {
    committee_id: @committee_id else panic("only a release has no committee"),
    member_id: @member_id,
    kind: @kind else panic("only a release has no kind"),
  }
}

// The move's fields are written beside its id.
data ListedMove is Json, Row { id: Int, move: format.Flat<MoveRow> }

fn list_moves(staff: Staff, edit tx: Tx, id: Int, paging: Paging) -> Page<ListedMove> {
  draft = error.found(tx.find<Draft>(access.drafts(staff), id))
  tx.page<ListedMove>(access.moves(staff).where("draft_id = {draft.id}"), "id", paging.page())
}

type Batch = List<Move> where 1 <= it.size <= max_moves
data NewMoves is Json { moves: Batch }
data NewRow is Row { draft_id: Int, move: MoveRow }
data Revised is Json { revision: Int }

fn add_moves(staff: Staff, edit tx: Tx, id: Int, new: NewMoves) -> Revised {
  revision = drafts.revise(staff, edit tx, id)
  rows = new.moves.map(move => NewRow { draft_id: id, move: move.to_row() })

  members.require_known(edit tx, rows.map(new_row => new_row.move.member_id))
  committees.require_known(edit tx, rows.filter_map(new_row => new_row.move.committee_id))

  moves = access.editable_moves(staff, id)
  require_room(row.required(tx.one<Int>("select count(*) from {moves}")), rows.size)
  if tx.insert_all(moves, rows, on_conflict: "do nothing") < rows.size {
    fail error.conflict("The draft would have two moves about the same thing.", code: "move_exists")
  }

  Revised { revision }
}

pub fn require_room(staged: Int, added: Size) {
  if staged > max_moves - added {
    fail error.conflict("The draft would have too many moves.", code: "too_many_moves")
  }
}

// Returns the new revision. The draft has to have room, and no move about any of these posts.
pub fn add_appointments(staff: Staff, edit tx: Tx, id: Int, posts: [Post]) -> Int {
  revision = drafts.revise(staff, edit tx, id)
  rows = posts.map(post => NewRow { draft_id: id, move: row_for(:appoint, post) })
  _ = tx.insert_all(access.editable_moves(staff, id), rows)
  revision
}

fn withdraw_move(staff: Staff, edit tx: Tx, id: Int, move_id: Int) -> Revised {
  revision = drafts.revise(staff, edit tx, id)
  tx.must_change("delete from {access.editable_moves(staff, id)} where id = {move_id}")
  Revised { revision }
}

pub fn load(staff: Staff, edit tx: Tx, draft_id: Int) -> Moves {
  rows = tx.all<MoveRow>("""
    select action, member_id, committee_id, kind, workload_limit from {access.moves(staff)}
    where draft_id = {draft_id} order by id
    """)
  var moves = Moves {}
  for move in rows {
    match move.action {
      :appoint => moves.appointed.add(move.post())
      :remove => moves.removed.add(move.post())
      :release => moves.released[move.member_id] = move.workload_limit
    }
  }

  moves
}
