// Who is calling, and which rows they may reach. A statement can only name a table by one of these
// functions, which take the caller unless everyone may read those rows.

import error
import json { Json }
import keys
import sql { Row }
import server/auth
import server/http { MaybeStaff, Staff }
import server/tables
import server/verbs

// ## Callers

// In order of rank, since the library knows a role by its number.
pub type Role = member | staff | whip
pub Role is Json
pub Role is Row

// The whip may do all that staff may, and also publishes drafts and manages accounts.
pub check Whip { pub staff: Staff<Text> }

pub Whip is verbs.Caller<Text> {
  checks = ["whip"]
  role = Int(Role.whip)
  fn admit(take by: Staff<Text>, _given: (), edit _tx: verbs.NoDatabase) -> Whip {
    Whip { staff: by }
  }
}

// The first migration adds this account, which is a whip's.
const admin_id: Str = "1"

data TokenOwner is Row { id: Int, role: Role }

// The admin's token is a setting. Every other is stored, as its hash.
pub fn sign_in(request: http.SignInRequest, admin_token: keys.Key) -> auth.SignIn<Text> {
  proof = auth.verify_key("ADMIN_TOKEN", request.bearer(), admin_token) catch e {
    return auth.key_unavailable(e)
  }

  if proof is not none {
    return auth.by_proof_lookup(proof, _ => :found(copy admin_id, Int(Role.whip)))
  }

  auth.by_hash(request.bearer(), hash => {
    owner = Accounts.whole().find_by_token<TokenOwner>("token_hash", hash) else return :unknown
    :found("{owner.id}", Int(owner.role))
  })
}

pub fn account_id(caller_id: Str) -> Int {
  caller_id.to_int() else panic("sign_in names each caller by their account's id")
}

// ## Tables

pub type AllRows<T> = sql.Writable<T, sql.Everyone>

pub type Accounts {}

Accounts is tables.Shared {
  name = "account"
  fixed = ["role"]
}

pub fn accounts(_: Whip) -> AllRows<Accounts> { Accounts.rows() }

// Staff enter members, but can't make or change an account of the office's.
pub fn member_accounts(_: Staff<Text>) -> AllRows<Accounts> {
  Accounts.rows().restrict_to("role = 'member'")
}

pub data MemberName is Row { id: Int, name: Text }

pub fn member_names() -> sql.Rows<MemberName> {
  "select id, name from {Accounts.rows()} where role = 'member'"
}

pub type Members {}

Members is tables.Shared {
  name = "member"
  fixed = ["id"]
}

pub fn members() -> sql.Rows<Members> { Members.rows().read_only() }
pub fn editable_members(_: Staff<Text>) -> AllRows<Members> { Members.rows() }

pub type Committees {}

Committees is tables.Shared {
  name = "committee"
  fixed = ["parent_id"]
}

pub fn committees() -> sql.Rows<Committees> { Committees.rows().read_only() }
pub fn editable_committees(_: Staff<Text>) -> AllRows<Committees> { Committees.rows() }

pub type Posts {}
Posts is tables.Shared { name = "post" }

pub fn posts() -> sql.Rows<Posts> { Posts.rows().read_only() }
pub fn editable_posts(_: Whip) -> AllRows<Posts> { Posts.rows() }

pub type Drafts {}

Drafts is tables.Shared {
  name = "draft"
  fixed = ["author_id"]
}

pub fn drafts(_: Staff<Text>) -> AllRows<Drafts> { Drafts.rows() }

pub type Moves {}

Moves is tables.Shared {
  name = "move"
  fixed = ["draft_id"]
}

pub fn moves(_: Staff<Text>) -> sql.Rows<Moves> { Moves.rows().read_only() }

pub fn editable_moves(_: Staff<Text>, draft_id: Int) -> AllRows<Moves> {
  Moves.rows().restrict_to("draft_id = {draft_id}")
}

pub type Notices {}
Notices is tables.Shared { name = "notice" }

pub fn notices_to_send(_: Whip) -> AllRows<Notices> { Notices.rows() }

// The office sees everyone's notices, and a member only their own.
pub fn visible_notices(user: MaybeStaff<Text>) -> sql.Rows<Notices> {
  if user.staff is not none { return Notices.rows().read_only() }
  Notices.rows().where("member_id = {account_id(user.caller.id)}").read_only()
}

pub type Preferences {}
Preferences is tables.Shared { name = "preference" }

// The office may enter a member's preferences for them.
pub fn preferences_of(user: MaybeStaff<Text>, member_id: Int) -> AllRows<Preferences> {
  if user.staff is none and account_id(user.caller.id) != member_id { fail error.forbidden() }
  Preferences.rows().restrict_to("member_id = {member_id}")
}

pub fn all_preferences(_: Staff<Text>) -> sql.Rows<Preferences> { Preferences.rows().read_only() }
