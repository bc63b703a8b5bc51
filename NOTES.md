# Notes

## Open questions about the spec
None.

## What must always hold
1. No committee has more members, substitutes or chairs than it has places for.
2. No member holds more posts than their workload limit.
3. Every chair sits on the committee that they chair, and everyone on a subcommittee sits on its
   parent.
4. A draft is published whole and once, with its releases' limits and its notices, or not at all.
5. Nobody gains a post that the draft didn't give them, or loses one unless that follows from its
   moves.
6. Publishing changes no limit but those that its releases give, and changes just those that a review at
   that revision showed.
7. A draft that a conflicting one has overtaken is never published.
8. Members learn nothing of a draft until it's published, and then only its result.
9. A member reads only their own notices. Each reason in a notice is true, and once it has been sent, it
   always reads the same.
10. A suggested member could take the post.
11. A filled draft has no problems, keeps all its earlier moves, and has no vacancy in the fill's scope that
    someone could still be given. Filling costs nobody a post, except a substitute who moves up, and puts
    nobody on a full committee that they didn't list.
12. A fill is saved whole, under one new revision, or not at all, and is just what a preview would have
    shown.
13. A token that's been revoked or replaced starts no more work, even for a request that had begun
    to arrive.
14. A member can store nothing but their one list of preferences.
15. A request with a name in its query that its route doesn't take changes nothing.

## Other rules

### The chamber
- Members and committees are never deleted, and a subcommittee's parent never changes.
- Members see a committee or a limit that staff enter at once, even one that's to make room for a draft.
- A substitute doesn't belong to the committee, so can't chair it or sit on its subcommittees.

### Drafts
- Anyone in the office may change or discard any draft that isn't published, whoever wrote it.
- A draft has at most one move about each post, and one release of each member. To change a move or a
  release's limit, withdraw it and add another.
- Appointing someone to a post that they hold keeps it, even if the same draft releases them.
- An appointment is never removed automatically. One that lacks the place it needs is a problem.
- If several reasons for a lost post are true, the first of these is given: `removed`, `released`,
  `chair_replaced` or `made_member`, `left_committee`.
- A release lasts for one draft, but its limit stays until a draft or staff change it. So a limit of 0 keeps
  a minister, or a member who has left, off committees afterward.
- Only a change to a post overtakes a draft, and a new limit doesn't. So releasing a new minister who held no
  post leaves open a rival that appoints them, which is then judged by their new limit.

### Suggestions and fills
- Candidates who are equally keen and equally busy are listed by their id.
- A candidate for a subcommittee's chair needs a place on both the subcommittee and its parent.
- A fill may give a post to anyone who would be suggested for it, unless they're passed over. A chair, or
  any post on a subcommittee, may also go to someone who meets every condition but listing that
  committee. Listing a parent isn't listing its subcommittee.
- A fill appoints one at a time, judging each with the earlier ones in the draft. Chairs come first, then
  members' places on full committees, then those on subcommittees, then substitutes' places. Within
  those it goes by the member's rank for the committee (unlisted last), the fewest posts held, the lowest
  member id and the lowest committee id.
- A fill is tied only to the draft's revision. It gives what a preview would show at that moment, which
  differs from an earlier one if a preference, the published posts or a limit that the draft doesn't give
  have changed since.
- A fill's scope `opened` also refills a place that the draft meant to leave empty. Under `all`, a committee
  with no places still has its chair listed as unfilled.

### Notices, requests and tokens
- Notices are numbered without gaps, so a member can't count the publications that were rolled back.
- A query's names are looked at after the caller's token and the route's role, and before the ids in the
  path or the body. If several are wrong, the error names the first.
- `/healthz` says that the process is serving, even while the database is down.
- The office has no quota on its idempotency keys or its overtaken drafts.
- Work that's already running when its token is revoked may finish, as though it had come first.
- The admin's account has no token but the one in `ADMIN_TOKEN`. The API refuses to revoke or replace
  that, with 409 and `admin_token`, so change the setting.
