// The whip's office service. Any number of copies can share the database. NOTES.md lists what must
// always hold, and README.md says what keeps each of those rules.

import cores
import keys
import settings
import system
import server/config
import server/db { Db, Tx }
import server/http
import ./access { Bearer, Role }
import ./accounts
import ./committees
import ./database
import ./drafts
import ./fill_route
import ./members
import ./moves
import ./notices
import ./posts
import ./preferences
import ./publishing
import ./queries
import ./reviews

// Only a publication changes a post, sets the limits that releases give, sends a notice, keeps the
// committees' names for notices, or calls the functions that close a draft. So no other route goes
// round its claims.
claim never uses access.editable_posts except [publishing.save]
claim never uses access.editable_limits except [publishing.set_limits]
claim never uses publishing.set_limits except [publishing.save]
claim never uses access.notices_to_send except [notices.send_all]
claim never uses access.notice_names_to_keep except [notices.send_all]
claim never uses publishing.save except [publishing.publish]
claim never uses notices.send_all except [publishing.publish]
claim never uses drafts.close_as_published except [publishing.publish]
claim never uses drafts.close_as_overtaken except [publishing.mark_overtaken]
claim never uses publishing.mark_overtaken except [publishing.publish]

// Apart from a publication, only these two write a member's limit. Drafts are revised for a limit
// just where one can change, so a new way to change one has to be added to both lists.
claim never uses access.editable_members except [members.add_member, members.change_member]
claim never uses drafts.revise_for_limits except [publishing.publish, members.change_member]

// A draft's moves change only in a transaction that has created it, or has found it open and given
// it a new revision. So the revision that the whip names stands for one set of moves.
claim before access.editable_moves(_, draft_id) inside db.change {
  drafts.revise(id: draft_id) returned _
    or any drafts.insert_empty(_, _, _) returned added { added.id == draft_id }
}

// Every other route is for the office alone, including any that's added later.
spec fn is_for_members(route: Str) -> Bool {
  route == "GET /healthz"
    or route == "GET /members"
    or route == "GET /committees"
    or route == "GET /posts"
    or route == "GET /notices"
    or route == "GET /members/:id/preferences"
    or route == "PUT /members/:id/preferences"
}

fn add_routes(edit router: http.Router<Bearer>) {
  claim before http.Router.adds(_, route, _) { route.entry is :staff or is_for_members(route.text) }

  accounts.add_routes(edit router)
  members.add_routes(edit router)
  committees.add_routes(edit router)
  posts.add_routes(edit router)
  drafts.add_routes(edit router)
  moves.add_routes(edit router)
  reviews.add_routes(edit router)
  fill_route.add_routes(edit router)
  publishing.add_routes(edit router)
  notices.add_routes(edit router)
  preferences.add_routes(edit router)
  router.health("/healthz", () => true)
}

// The only routes that take names in their queries.
const lists: List<queries.ListRoute> = [
  accounts.list,
  members.list,
  committees.list,
  posts.list,
  drafts.list,
  moves.list,
  notices.list,
]

// A request's time has to cover a few tries at the largest publication.
const time_limit = 60s

// HOSTS lists the names that the server answers to, and DATABASE_URL names the database.
fn main() {
  system.private_file_modes()  // so that this machine's other users can't read what it saves
  host = settings.host("HOST") else "127.0.0.1"
  port = settings.port("PORT") else 8080
  admin_token = Keys.get("ADMIN_TOKEN") else fail config.invalid("ADMIN_TOKEN", "it isn't set")
  if not keys.has_min_size(admin_token, 16) {
    fail config.invalid("ADMIN_TOKEN", "it's under 16 bytes, so it could be guessed")
  }

  http_config = http.Config { max_body: 65_536, staff_role: Int(Role.staff), time_limit }

  // Check the settings first, since a migration can't be undone.
  http_config.validate(host)

  // Transactions behave as if they ran one at a time, across all copies of the server. So what a
  // handler has checked is still true when it commits.
  var opened = db.open_from_settings(db.all_serializable())

  // A transaction that keeps conflicting is run alone, but only if it takes less than this. The
  // largest publication takes about 5 s, and would otherwise lose to every edit of a rival draft.
  // The other writes only wait for half of their own time.
  opened.max_write_pause = time_limit / 2
  opened.migrate<database.Migrations>()

  // Up to four cores serve requests. They share what's created above, and the database's
  // connections. Each has its own copy of anything that's created inside this call.
  cores.each(config.core_count(port), _ => {
    with Db = opened {
      http.serve(
        host,
        port,
        http_config,
        request => access.sign_in(request, admin_token),
        http.json_errors,
        add_routes,
        order: queries.KnownNamesOnly { lists },
      )
    }
  })
}
