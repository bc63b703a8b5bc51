# The Committee Reshuffle

An HTTP service on Postgres for a whip's office. Staff stage many committee moves as one draft. The
service adds the removals that follow from them, judges the final arrangement against the chamber's
limits, and suggests members for the vacancies. When the whip publishes a draft, it's applied all at
once, each member gets a notice, and the drafts that conflict with it are marked as overtaken.

## Running it
`stet release` builds out/main. It needs Postgres 14 or later, and creates its own tables.

    export ADMIN_TOKEN=$(openssl rand -hex 16)    # the first whip's token
    DATABASE_URL=postgres://localhost/reshuffle out/main

It listens on `HOST` and `PORT`, or 127.0.0.1:8080. Several copies can share one database.

Here Ann chairs Finance until she's promoted, and Bo takes over:

    api() { path=$1; shift; curl -s "127.0.0.1:8080$path" -H "Authorization: Bearer $ADMIN_TOKEN" "$@"; echo; }
    api /members --json '{"name": "Ann", "workload_limit": 3}'    # {"id":2}
    api /members --json '{"name": "Bo", "workload_limit": 3}'     # {"id":3}
    api /committees --json '{"name": "Finance", "places": 1}'     # {"id":1}
    api /members/3/preferences -X PUT --json '{"committee_ids": [1]}'

    api /drafts --json '{"title": "Opening of the session"}'
    api /drafts/1/moves --json '{"moves": [
      {"action": "appoint", "member_id": 2, "committee_id": 1, "kind": "chair"},
      {"action": "appoint", "member_id": 2, "committee_id": 1, "kind": "member"}]}'
    api /drafts/1/publish --json '{"revision": 1}'

    api /drafts --json '{"title": "Ann becomes a minister"}'
    api /drafts/2/moves --json '{"moves": [{"action": "release", "member_id": 2}]}'
    api /drafts/2/suggestions    # Bo, for the place on Finance
    api /drafts/2/moves --json '{"moves": [
      {"action": "appoint", "member_id": 3, "committee_id": 1, "kind": "member"},
      {"action": "appoint", "member_id": 3, "committee_id": 1, "kind": "chair"}]}'
    api /drafts/2/review         # no problems, at revision 2
    api /drafts/2/publish --json '{"revision": 2}'
    api '/notices?member_id=3'   # "You are now a member of Finance. You are now the chair of Finance."

## The API
Every call has a bearer token. The whip may do all that staff may, and staff all that a member may.

| Route | Who | What it takes or gives |
|-|-|-|
| `GET`, `POST /accounts` | whip | `name`, and a `role` of `staff` or `whip` |
| `POST`, `DELETE /accounts/:id/token` | whip | Replaces or revokes a token. A member's id is their account's |
| `GET /members`, `/committees` | member | |
| `POST /members`, `PATCH /members/:id` | staff | `name`, `workload_limit` |
| `POST /committees`, `PATCH /committees/:id` | staff | `name`, `places`, `substitute_places`, and a new subcommittee's `parent_id` |
| `GET`, `PUT /members/:id/preferences` | that member | `committee_ids`, first choice first |
| `GET /posts` | member | The published arrangement, by `?committee_id=` or `?member_id=` |
| `GET /notices` | member | Their own, newest first. Staff see all, by `?member_id=` or `?draft_id=` |
| `GET`, `POST /drafts` | staff | `title`, and optionally `copy_of`. `?status=` is `open`, `published` or `overtaken` |
| `GET`, `DELETE /drafts/:id` | staff | |
| `GET`, `POST /drafts/:id/moves` | staff | `moves`. Gives the draft's new `revision` |
| `DELETE /drafts/:id/moves/:move_id` | staff | Gives the draft's new `revision` |
| `GET /drafts/:id/review` | staff | `revision`, `can_publish`, `problems`, and the posts `gained` and `lost` |
| `GET /drafts/:id/suggestions` | staff | `vacancies`, each with its `candidates`, keenest and then least busy first |
| `POST /drafts/:id/publish` | whip | The `revision` that was reviewed. Gives the ids of the drafts `overtaken` |

- **A post** is a `member_id`, a `committee_id` and a `kind`: `member`, `substitute` or `chair`. A
  chair also needs a place as a member.
- **A move's** `action` is to `appoint` to a post, `remove` from one, or `release` a member from all
  of theirs. Their order doesn't matter.
- **A lost post's** `reason` is `removed` or `released`, or else it followed automatically:
  `left_committee` (it needed a place that ended), `chair_replaced`, or `made_member` (for a substitute).
- **A problem's** `type` is `over_places`, `over_workload`, `missing_place`, `member_and_substitute`
  or `not_held`.
- **Publishing is refused** with 409 and a `code` of `has_problems`, `no_changes`, `revised`,
  `overtaken` or `published`.
- **A list** has up to 100 `items`. Pass its `next` as `?after=` for more. A write that's repeated with
  the same `idempotency-key` header is done once.
- **The limits** are 2,000 members, 500 committees, 30 posts and 50 preferences for each member, 100
  open drafts, and 10,000 moves in each. With all of those reached, publishing takes about 5 seconds.

## What's proved and what's tested
These are proved, for any chamber, arrangement and moves. Loading those from the database, and the
SQL that saves the result, are only tested.
- A draft is only published if its final arrangement fits every committee's places and every workload
  limit, every chair sits on their committee, and everyone on a subcommittee sits on its parent. A
  review finds no problems exactly when that's so, nobody substitutes where they're a member, and each
  post that's removed is held. The details of each problem are only tested.
- Every appointment takes effect, and nobody gains any other post. A post is lost only if a move asks
  for that or keeping it would break a rule. No automatic removal is missed: a post can only be
  left without the place that it needs if one of the draft's own appointments is.
- Posts are only saved for a draft that was read as open, at the revision that the whip named.
- A draft counts as overtaken exactly when a publication changes a post of a member or a committee
  that it touches. One that doesn't would still give and end the same posts. Marking them is only tested.
- One notice is made for each member, with all of their own changes and nobody else's. Its wording,
  and who can read it, are only tested.

The database checks places, workloads, chairs and subcommittees again at every commit, which also
covers a limit that's lowered. It refuses to reopen a draft that's published or overtaken.

These are only tested: the suggestions, the roles, that members can't see drafts, and that a
publication is whole and happens once despite crashes and races.
