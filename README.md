# The Committee Reshuffle

This is an HTTP service for a party whip's office, and it keeps its data in Postgres. When one legislator is
promoted, many committee places have to change hands together. Staff stage those moves as one draft, which
may break the chamber's rules until it's finished. The service adds the removals that follow from the moves,
judges the final arrangement, and suggests members for the vacancies or fills them all in one call. When the
whip publishes the draft, it's applied all at once, and every member gets a notice.

## The words that it uses
- **The chamber** is the members and the committees that staff have entered. A committee may be a
  subcommittee of another, its parent. **The office** is the whip and their staff.
- **A post** is what one member holds on one committee. It's a place as a member, a place as a substitute,
  or the chair. A chair also needs a place as a member, and anyone on a subcommittee needs one on its parent.
- **A member's workload** is the number of posts that they hold, so chairing a committee counts as two. Each
  member has a workload limit, and each committee has a number of places for members and for substitutes.
- **A draft** is a set of moves that only the office can see, and that changes nothing until it's published.
  A move appoints a member to a post, removes them from one, or is a release.
- **A release** takes a member off all of their posts, as when they become a minister. It may also give them
  a new workload limit.
- **A review** shows what a draft would do if it were published now, and the problems that stand in its way.
  **A fill** adds appointments to a draft for its vacancies, going by the members' preferences.
- **A draft's revision** is a number that goes up when its moves change, or when a limit that it would
  replace does. The whip publishes a draft by naming the revision that they reviewed, and is refused if it has
  been revised since.
- **A draft is overtaken** when another is published that changes a post of a member or a committee that it
  touches, even if both would fit. It can then never be published, even if that change is undone, but it can
  be copied and tried again. A draft that's neither published nor overtaken is **open**.

## Running it
You need Postgres 14 or later, running on this machine, and curl 7.82 or later. Run all of this section in
one shell, from the project's top. These lines build the server, create its database, and start it in the
background. It creates its own tables.

    stet release
    createdb reshuffle
    export ADMIN_TOKEN=$(openssl rand -hex 16)    # the first whip's token
    DATABASE_URL=postgres://localhost/reshuffle out/main &
    curl --silent --retry 30 --retry-delay 1 --retry-connrefused 127.0.0.1:8080/healthz

If your Postgres asks for a user and a password, write them as `postgres://user:password@localhost/reshuffle`.
The server listens on 127.0.0.1:8080, unless you set `HOST` or `PORT`. Several copies can share one database.

In this example, Ann chairs Finance until she's promoted, and Bo takes over. Her release sets her workload
limit to 0, so that later fills leave her off committees.

    api() { route=$1; shift; curl -s "127.0.0.1:8080$route" -H "Authorization: Bearer $ADMIN_TOKEN" "$@"; echo; }
    api /members --json '{"name": "Ann", "workload_limit": 3}'    # {"id":2}
    api /members --json '{"name": "Bo", "workload_limit": 3}'     # {"id":3}
    api /committees --json '{"name": "Finance", "places": 1}'     # {"id":1}
    api /members/3/preferences -X PUT --json '{"committee_ids": [1]}'

    api /drafts --json '{"title": "Opening of the session"}'
    api /drafts/1/moves --json '{"moves": [
      {"action": "appoint", "member_id": 2, "committee_id": 1, "kind": "chair"},
      {"action": "appoint", "member_id": 2, "committee_id": 1, "kind": "member"}]}'
    api /drafts/1/publish --json '{"revision": 1}'

    api /drafts --json '{"title": "Ann becomes a minister"}'
    api /drafts/2/moves --json '{"moves": [{"action": "release", "member_id": 2, "workload_limit": 0}]}'
    api /drafts/2/suggestions    # Bo, for the place on Finance
    api /drafts/2/fill --json '{"revision": 1, "preview": true}'    # Bo, as a member and then the chair
    api /drafts/2/fill --json '{"revision": 1}'                     # The same, saved as revision 2
    api /drafts/2/review         # no problems, at revision 2, and Ann's 0 in new_limits
    api /drafts/2/publish --json '{"revision": 2}'
    api '/notices?member_id=3'   # "You are now a member of Finance. You are now the chair of Finance."
    api '/notices?member_id=2'   # "You are no longer the chair of Finance. … Your workload limit is now 0."

    kill $!    # Stops the server

## Upgrading
1. **Stop every older copy before you start a newer one.** Copies that share a database have to be the same
   version. An older one can lose what it doesn't know about, such as a release's limit, with no warning.
2. **Start the new version,** which brings the database up to date by itself. Don't go back afterward. An
   older version may still start, but the database may refuse its publications.
3. **Review the open drafts again before you publish them.** Early versions didn't revise a draft when a
   member's limit changed, and upgrading changes no revision. So a review from before the upgrade may be out
   of date, although its revision is still accepted.

Early versions didn't save the committees' names with a notice. Their notices keep the wording that they had
when the database was upgraded.

## The API
Every call but `GET /healthz` needs a bearer token. The whip may do all that staff may, and staff may do all
that a member may.

| Route | Who | What it takes or gives |
|-|-|-|
| `GET`, `POST /accounts` | whip | `name`, and a `role` of `staff` or `whip` |
| `POST`, `DELETE /accounts/:id/token` | whip | Replaces or revokes a token. A member's id is their account's |
| `GET /members`, `/committees` | member | |
| `POST /members`, `PATCH /members/:id` | staff | `name`, `workload_limit` |
| `POST /committees`, `PATCH /committees/:id` | staff | `name`, `places`, `substitute_places`, and a new subcommittee's `parent_id` |
| `GET`, `PUT /members/:id/preferences` | that member | `committee_ids`, first choice first |
| `GET /posts` | member | The published arrangement, by `?committee_id=` or `?member_id=` |
| `GET /notices` | member | Their own, newest first. Staff see all, by `?member_id=` or `?draft_id=` |
| `GET`, `POST /drafts` | staff | `title`, and optionally `copy_of`. `?status=` is `open`, `published` or `overtaken` |
| `GET`, `DELETE /drafts/:id` | staff | |
| `GET`, `POST /drafts/:id/moves` | staff | `moves`. Gives the draft's new `revision` |
| `DELETE /drafts/:id/moves/:move_id` | staff | Gives the draft's new `revision` |
| `GET /drafts/:id/review` | staff | `revision`, `can_publish`, `problems`, the posts `gained` and `lost`, and `new_limits` |
| `GET /drafts/:id/suggestions` | staff | `vacancies`, each with its `candidates`, keenest and then least busy first |
| `POST /drafts/:id/fill` | staff | `revision`, and optionally `scope`, `passed_over` and `preview`. Gives `revision`, `appointed` and `unfilled` |
| `POST /drafts/:id/publish` | whip | The `revision` that was reviewed. Gives the ids of the drafts `overtaken` |

### Moves
- A post is written as a `member_id`, a `committee_id` and a `kind`, which is `member`, `substitute` or
  `chair`.
- A move's `action` is `appoint` or `remove`, with a post's fields, or `release`, with a `member_id`. The
  order of a draft's moves doesn't matter.
- A release may have a `workload_limit` from 0 to 30, which becomes the member's when the draft is published.
  The draft's own appointments have to fit it.

### Reviews
- A problem's `type` is `over_places`, `over_workload`, `missing_place`, `member_and_substitute` or
  `not_held`. The last means that the draft removes a post that isn't held, which is likely a slip.
- A lost post's `reason` is `removed` or `released` if a move asked for it. If it followed automatically, it's
  `left_committee` (it needed a place that ended), `chair_replaced`, or `made_member` (for a substitute).
- `new_limits` has the `member_id` and `workload_limit` of each limit that would change, by member id.

### Revisions and publishing
- A draft's `revision` goes up when its moves change. It also goes up when a member's limit changes, by hand
  or by a publication, if the draft releases them with a limit and stays open.
- One call raises a revision by one, however many limits it changes. Setting a limit to what it already is
  changes no revision.
- Publishing is refused with 409 and a `code`, which is the first that applies of `published` or `overtaken`,
  `revised`, `has_problems` and `no_changes`. The last means that no post and no limit would change.

### Fills
- A fill adds `appoint` moves, in the order that NOTES.md gives. It gives nothing to the member ids in
  `passed_over`, and saves nothing if `preview` is true.
- The default `scope` is `opened`, which brings each committee's members, substitutes and chairs back up to the
  published numbers. The scope `all` fills every place and chair.
- Each post in `appointed` has the member's `rank` for the committee, which is null if they didn't list it.
  Each vacancy in `unfilled` has its `open_places` in that scope.
- A fill or its preview is refused with the first that applies of `published` or `overtaken`, `revised`,
  `unknown_member` (for an id in `passed_over`), `has_problems` and `too_many_moves`. The status is 400 for
  `unknown_member`, and 409 for the others.

### Notices
- Each publication sends every member a notice, which says so if their own posts haven't changed.
- If it changes a member's limit, their notice has `workload_limit`, and its `text` ends by saying so.
- A notice's `text` keeps the names that its committees and their parents had when it was sent.

### Lists, queries and repeats
- A list has up to 100 `items`. Pass its `next` as `?after=` for more, and `?limit=` for fewer.
- A list takes those two names and its filters in the table, and other routes take no names in their query.
  Any other name gives 400, with that name as its `field`, and nothing is done. `/healthz` ignores its query.
- A write that's repeated with the same `idempotency-key` header is done once. Setting preferences and
  replacing a token ignore that header, and are done each time.
- If several lists of preferences are sent for a member at once, each is accepted, and one of them stands.

### Sizes and speed
- The service holds up to 2,000 members, 500 committees, 30 posts and 50 preferences for each member, 100 open
  drafts, and 10,000 moves in each draft. A name or a title has up to 200 characters, and can't be blank.
- At those sizes, publishing takes about 5 seconds. If other writes keep getting in its way, it takes two or
  three times that, and they wait for its last try.
- A fill takes about a second, or about three if other writes keep getting in its way.

## What's proved and what's tested
SPEC.md's promises are kept by proofs, by the database and by tests. A proof covers every input, but not the
SQL that reads and saves it.
- **A published arrangement never exceeds a committee's places or a member's workload limit.** That's proved of
  every arrangement that a publication hands over to be saved, and the database checks it again at each
  commit. Only the database stops a limit from being lowered by hand past what's published.
- **Every chair sits on their committee, and everyone on a subcommittee sits on its parent.** That's proved,
  and checked by the database, in the same way.
- **Members can't see drafts.** It's proved that only the office may call the routes for drafts. That the
  members' own routes give nothing away is only tested.
- **An overtaken draft can't be published.** It's proved that a publication marks just the open drafts that
  conflict with it, and that only an open draft is published. The database never lets a draft be reopened.
- **A draft is applied all at once, with a notice for each member.** A publication is one transaction, and the
  database refuses it without its notices. That it stays whole through crashes and races is only tested.
- **The automatic removals and the suggestions are right.** Both are proved, as far as the lists below say.

### Proved
The rules below hold for any chamber, arrangement and moves. Their proofs start from what's been read from
the database, and end with what's handed over to be saved. For every rule, this much is only tested:
- That a request's moves are stored as they were sent, and that the reading and saving are right.
- That a good request succeeds, and which refusal a bad one gets.
- That the rules survive crashes, and requests that come at the same time.

These are the rules that are proved:
- **Limits.** A draft is only published if its final arrangement fits every committee's places and
  every workload limit, every chair sits on their committee, and everyone on a subcommittee sits on its
  parent. A review finds no problems exactly when that's so, nobody substitutes where they're a member,
  and each post that's removed is held. The details of each problem are only tested.
- **Releases' limits.** A member who is released with a limit is judged by it, and everyone else by their
  own. A review's `new_limits` has just those that differ from the member's own, by member id, and any of
  them counts as a change. Publishing works that list out afresh, and saves it with the posts. It saves
  no other limit.
- **Moves.** Every appointment takes effect, and nobody gains any other post. A post is lost only if a
  move asks for that or keeping it would break a rule. No automatic removal is missed: if the published
  arrangement keeps the rules, a review only has a `missing_place` if one of the draft's own appointments
  lacks the place that it needs.
- **Reasons.** Each lost post has the right `reason`, and the final arrangement bears it out. After
  `chair_replaced`, for instance, someone else really has the chair.
- **Publishing.** Only an open draft is published, and only at the revision that the whip named. It's judged
  by the limits and posts as they are then, and what's saved is just the arrangement that was judged. A
  publication only succeeds if it also closes its draft, sends its notices and marks the drafts that it
  overtakes. No other route changes a post or sends a notice.
- **Revisions.** Once a draft has been created, moves are only added or withdrawn while it's open, and
  along with a new revision. A publication also revises the other drafts once, going by just the members
  whose limits it changes. Finding the drafts that give those members a limit is only tested, and so is
  revising them when a limit is changed by hand.
- **Conflicts.** A publication overtakes an open draft exactly when it changes a post of a member or a
  committee that the draft touches, by a move or by a removal that follows from one. A draft that stays
  open would still give and end the same posts, though its problems, `new_limits` and revision may have
  changed.
- **Notices.** One is made for each member, with all of their own changes, including a new limit, and
  nobody else's. It's read from just the saved notices and the names kept with them. Its wording and
  fields, that the right names are kept, and who can read it, are only tested.
- **Suggestions.** The vacancies are just the places that a draft leaves open, each listed once, and
  come with the draft's revision.
  - A candidate listed the committee, doesn't hold the post, and has the places that it needs and room in
    their workload. Candidates come keenest and then least busy first.
  - Everyone like that is listed, unless they'd end up as both a member and a substitute, or the draft
    releases them or removes them from that post. A removal as a member or as a substitute rules out both.
  - Appointing any one candidate gives them the post and ends no other, except that a substitute who moves
    up gives that place up. A draft that had no problems still has none. For one that has problems, it's
    only tested that this adds no more.
- **Fills.** A filled draft keeps its earlier moves, has no problems, and has at most 10,000 moves.
  - Filling costs nobody a post, except a substitute who moves up. It gives nothing to those who are passed
    over, and puts nobody on a full committee that they didn't list.
  - Appointments are chosen in the order that NOTES.md gives, until no vacancy in scope is left that
    someone may be given. `unfilled` has just the vacancies in scope that remain. The order of the reply's
    two lists, and that `unfilled` has no repeats, are only tested.
  - Only an open draft is filled, and only at the revision that was named. Just the reply's appointments are
    saved, under at most one new revision. A preview is worked out in the same way, and saves no move or
    revision.
- **Routes.** Only the office may call a route, apart from the health check, the lists of members,
  committees, posts and notices, and the two for preferences. Signing in, which roles count as the
  office's, and which routes are for the whip alone, are only tested.

### Checked by the database at each commit
These aren't proved of the saved rows. The database refuses a commit that would break one, whichever
route or program sends it, and tests send it such writes directly.
- Places, workloads, chairs and subcommittees. This is all that stops a limit from being lowered by hand
  past what's published.
- A subcommittee has none of its own, which the proof about automatic removals takes for granted.
  The proofs about fills need that too, and each fill checks it.
- A draft begins open, and becomes published only with a notice for each member, and a name kept for each
  committee. A notice is only added for a published draft. Neither it nor those names can be updated or
  deleted.
- Only a release has a workload limit, and a draft becomes published only if each member whom it releases
  with one then has that limit.
- Only a published draft overtakes another, and a draft that's published or overtaken is never reopened.

### Only tested
- **The SQL.** Generated drafts and changes to limits run on the server and on a plain model, and the
  saved posts, the workload limits, the revisions and the notices are compared after each.
- **That publishing changes just the limits that a review at that revision showed,** after generated
  histories of copies, limits and publications, and in races.
- **That no route ignores a name in its query,** and that a request with a wrong one changes nothing.
- **That a write that's sent twice at once** is answered as it would be in turn, on every route.
- **That members can't see drafts.** Scenes run with and without a secret draft that's staged, copied,
  reviewed, filled, changed, discarded, refused or overtaken, and members have to get the same replies.
  Nothing checks how long a reply takes.
- **Roles,** and that each page of a member's notices has only their own.
- **That a member can't fill the database,** since repeating their writes adds no rows.
- **That a token stops working,** on every route, even if it's revoked while a request is arriving.
- **That a publication is whole and happens once,** with its limits, despite crashes and races, and that the
  largest gets through while the office goes on working.
- **That a fill is saved whole or not at all,** despite crashes and races, and that the largest answers
  within 10 seconds. Fills of random chambers are also compared with a slow model.
