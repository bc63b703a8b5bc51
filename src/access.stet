// Who is calling, and which rows they may reach. A statement can only name a table by one of these
// functions, which take the caller unless everyone may read those rows.

import error
import json { Json }
import keys
import sql { Row }
import server/auth
import server/db { Tx }
import server/http
import server/tables
import server/verbs

// ## Callers

// In order of rank, since the library knows a role by its number.
pub type Role = member | staff | whip
pub Role is Json
pub Role is Row

// Whose token a request came with. The admin's isn't stored, so it has no hash.
pub type Bearer { id: Int, token_hash: [u8; 32]? }

// A handler takes one of the next three. A token can end while its request is arriving or waiting,
// so each looks at it again, in the handler's own transaction if it has one.

// Anyone who has an account.
pub check User { id: Int, pub staff: Staff? }

pub User is verbs.Caller<Bearer> {
  checks = ["token"]
  fn admit(take by: http.MaybeStaff<Bearer>, _given: (), edit tx: Tx) -> User {
    id = confirm_token(edit tx, by.caller.id)
    User { id, staff: if by.staff is none { none } else { Staff { id } } }
  }
}

// Anyone in the office.
pub check Staff { pub id: Int }

pub Staff is verbs.Caller<Bearer> {
  checks = ["token"]
  fn admit(take by: http.Staff<Bearer>, _given: (), edit tx: Tx) -> Staff {
    Staff { id: confirm_token(edit tx, by.id) }
  }
}

// The whip may do all that staff may, and also publishes drafts and manages accounts.
pub check Whip { pub staff: Staff }

pub Whip is verbs.Caller<Bearer> {
  checks = ["token", "whip"]
  role = Int(Role.whip)
  fn admit(take by: http.Staff<Bearer>, _given: (), edit tx: Tx) -> Whip {
    Whip { staff: Staff { id: confirm_token(edit tx, by.id) } }
  }
}

// Returns the account's id, or fails if the token is no longer that account's.
fn confirm_token(edit tx: Tx, bearer: Bearer) -> Int {
  hash = bearer.token_hash else return bearer.id
  tx.one<Int>("select id from {AccountTable.rows()} where id = {bearer.id} and token_hash = {hash}")
    else fail error.new(401, code: "token_revoked")
}

// The first migration adds this account, which is a whip's.
pub const admin_id = 1

data TokenOwner is Row { id: Int, role: Role }

// The admin's token is a setting. Every other is stored, as its hash.
pub fn sign_in(request: http.SignInRequest, admin_token: keys.Key) -> auth.SignIn<Bearer> {
  proof = auth.verify_key("ADMIN_TOKEN", request.bearer(), admin_token) catch e {
    return auth.key_unavailable(e)
  }

  if proof is not none {
    admin = Bearer { id: admin_id, token_hash: none }
    return auth.by_proof_lookup_with_id(proof, _ => :found(admin, Int(Role.whip)), account_of)
  }

  auth.by_hash_with_id(request.bearer(), find_bearer, account_of)
}

fn find_bearer(take hash: [u8; 32]) -> auth.LookupResult<Bearer> {
  owner = AccountTable.whole().find_by_token<TokenOwner>("token_hash", hash) else return :unknown
  :found(Bearer { id: owner.id, token_hash: hash }, Int(owner.role))
}

fn account_of(bearer: Bearer) -> Text { "{bearer.id}" }

// ## Tables

pub type AllRows<T> = sql.Writable<T, sql.Everyone>

pub type AccountTable {}

AccountTable is tables.Shared {
  name = "account"
  fixed = ["role"]
}

pub fn accounts(_: Whip) -> AllRows<AccountTable> { AccountTable.rows() }

// Staff enter members, but can't make or change an account of the office's.
pub fn member_accounts(_: Staff) -> AllRows<AccountTable> {
  AccountTable.rows().restrict_to("role = 'member'")
}

pub data MemberName is Row { id: Int, name: Text }

pub fn member_names() -> sql.Rows<MemberName> {
  "select id, name from {AccountTable.rows()} where role = 'member'"
}

pub type MemberTable {}

MemberTable is tables.Shared {
  name = "member"
  fixed = ["id"]
}

pub fn members() -> sql.Rows<MemberTable> { MemberTable.rows().read_only() }
pub fn editable_members(_: Staff) -> AllRows<MemberTable> { MemberTable.rows() }
pub fn editable_limits(_: Whip) -> AllRows<MemberTable> { MemberTable.rows() }

pub type CommitteeTable {}

CommitteeTable is tables.Shared {
  name = "committee"
  fixed = ["parent_id"]
}

pub fn committees() -> sql.Rows<CommitteeTable> { CommitteeTable.rows().read_only() }
pub fn editable_committees(_: Staff) -> AllRows<CommitteeTable> { CommitteeTable.rows() }

pub type PostTable {}
PostTable is tables.Shared { name = "post" }

pub fn posts() -> sql.Rows<PostTable> { PostTable.rows().read_only() }
pub fn editable_posts(_: Whip) -> AllRows<PostTable> { PostTable.rows() }

pub type DraftTable {}

DraftTable is tables.Shared {
  name = "draft"
  fixed = ["author_id"]
}

pub fn drafts(_: Staff) -> AllRows<DraftTable> { DraftTable.rows() }

pub type MoveTable {}

MoveTable is tables.Shared {
  name = "move"
  fixed = ["draft_id"]
}

pub fn moves(_: Staff) -> sql.Rows<MoveTable> { MoveTable.rows().read_only() }

pub fn editable_moves(_: Staff, draft_id: Int) -> AllRows<MoveTable> {
  MoveTable.rows().restrict_to("draft_id = {draft_id}")
}

pub type NoticeTable {}
NoticeTable is tables.Shared { name = "notice" }

pub fn notices_to_send(_: Whip) -> AllRows<NoticeTable> { NoticeTable.rows() }

// The office sees everyone's notices, and a member only their own.
pub fn visible_notices(user: User) -> sql.Rows<NoticeTable> {
  if user.staff is not none { return NoticeTable.rows().read_only() }
  NoticeTable.rows().where("member_id = {user.id}").read_only()
}

pub type NoticeNameTable {}
NoticeNameTable is tables.Shared { name = "notice_name" }

pub fn notice_names() -> sql.Rows<NoticeNameTable> { NoticeNameTable.rows().read_only() }
pub fn notice_names_to_keep(_: Whip) -> AllRows<NoticeNameTable> { NoticeNameTable.rows() }

pub type PreferenceTable {}
PreferenceTable is tables.Shared { name = "preference" }

// The office may enter a member's preferences for them.
pub fn preferences_of(user: User, member_id: Int) -> AllRows<PreferenceTable> {
  if user.staff is none and user.id != member_id { fail error.forbidden() }
  PreferenceTable.rows().restrict_to("member_id = {member_id}")
}

pub fn all_preferences(_: Staff) -> sql.Rows<PreferenceTable> { PreferenceTable.rows().read_only() }
