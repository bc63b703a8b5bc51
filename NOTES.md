# Notes

## Open questions about the spec
None.

## What must always hold
1. No committee has more members, substitutes or chairs than it has places for.
2. No member holds more posts than their workload limit.
3. Every chair sits on the committee that they chair, and everyone on a subcommittee sits on its
   parent.
4. A draft is published whole and once, with its notices, or not at all.
5. Nobody gains a post that the draft didn't give them, or loses one unless that follows from its
   moves.
6. A draft that a conflicting one has overtaken is never published.
7. Members learn nothing of a draft until it's published, and then only its result.
8. A member reads only their own notices, and each reason in them is true.
9. A suggested member could take the post.
10. A token that's been revoked or replaced starts no more work, even for a request that had begun
    to arrive.
11. A member can store nothing but their one list of preferences.
12. A filled draft has no problems and keeps all its earlier moves. Filling costs nobody a post, except
    a substitute who moves up, and puts nobody on a full committee that they didn't list.
13. A fill leaves no vacancy in its scope that someone could still be given.
14. A fill is saved whole, under one new revision, or not at all, and is just what a preview would have
    shown.
15. A release's limit takes effect together with the rest of its draft, or not at all.
16. Publishing changes no limit but those that its releases give.
17. Publishing changes just the limits that a review at that revision showed.
18. A request with a name in its query that its route doesn't take changes nothing.
19. Once a notice has been sent, it always reads the same.

## Other rules
- Every member of the chamber gets a notice, which says so if their own posts haven't changed.
- Workload is the number of posts that a member holds. A place, a substitute's place and a chair count
  as one each, so chairing a committee counts as two. Committees have no weights.
- Drafts conflict when a publication changes a post of a member or a committee that the other draft
  touches, even if both would fit. An overtaken draft can be copied and tried again.
- A move that changes nothing overtakes nothing, so releasing a new minister who held no post leaves
  open a rival that appoints them.
- A new limit overtakes nothing, even if a release gave it. Each draft is judged by the limits when it's
  published, with those that its own releases give in their place.
- A release's limit binds the appointments in its own draft. So releasing someone with a limit of 0 while
  appointing them is an `over_workload` problem, and a higher limit makes room for the appointment.
- Members see new committees and limits at once, even one that's entered to make room for a draft. They
  see a release's limit only once it's published.
- Only the whip publishes. Staff prepare drafts and enter limits.
- A substitute doesn't belong to the committee, so can't chair it or sit on its subcommittees.
- A draft has at most one move about each post. To change your mind, withdraw the first.
- Appointing someone to a post that they hold keeps it, even if the same draft releases them.
- An appointment is never removed automatically. One that lacks the place it needs is a problem.
- Removing a post that isn't held is a problem, since it's likely a slip.
- A draft that would change no post and no limit can't be published.
- Overtaken is final, even if the conflicting change is later undone.
- A limit can't be lowered by hand past what's published. Publish the removals first.
- A release lasts for one draft. To keep a minister off committees afterward, or a member who has
  left, give the release a `workload_limit` of 0. Members and committees are never deleted.
- Staff can change a release's limit by hand once it's published, and the notice still says what was
  published.
- Upgrading changes no revision. A version from before rule 17 didn't revise a draft when a limit changed,
  so a review that such a version gave has to be repeated after the upgrade.
- A draft releases a member at most once. To change the release's limit, withdraw it and add another.
- A subcommittee has no subcommittees, and its parent never changes.
- Anyone in the office may change or discard any draft that isn't published, whoever wrote it.
- Nobody is suggested for a committee that they didn't list, for a place or a chair that the draft
  removes them from, or at all if the draft releases them.
- Nobody is suggested for a post until the draft leaves them with the places that it needs. For a
  subcommittee's chair, those are on both the subcommittee and its parent.
- Candidates who are equally keen and equally busy are listed by their id.
- A fill may give a post to anyone who would be suggested for it, unless they're passed over. A chair, or
  any post on a subcommittee, may also go to someone who meets every condition but listing that
  committee. Listing a parent isn't listing its subcommittee.
- A fill appoints one at a time, judging each with the earlier ones in the draft. Chairs come first, then
  members' places on full committees, then those on subcommittees, then substitutes' places. Within
  those it goes by the member's rank for the committee (unlisted last), the fewest posts held, the lowest
  member id and the lowest committee id.
- A fill is tied only to the draft's revision. It gives what a preview would show at that moment, which
  differs from an earlier one if a preference, the published posts or a limit that the draft doesn't give
  have changed since.
- A fill's scope `opened` goes by the published numbers, so it also refills a place that the draft meant
  to leave empty. Under `all`, a committee with no places still has its chair listed as unfilled.
- A fill looks at `passed_over` after the draft's status and revision, and before its problems. So
  `unknown_member` comes after `revised`, and before `has_problems`.
- If several reasons for a lost post are true, the first of these is given: `removed`, `released`,
  `chair_replaced` or `made_member`, `left_committee`.
- Notices are numbered without gaps, so a member can't count the publications that were rolled back.
- A notice from before names were kept has the wording that it had when the database was upgraded.
- A query's names are looked at after the caller's token and the route's role, and before the ids in the
  path or the body. If several are wrong, the error names the first.
- `/healthz` says that the process is serving, even while the database is down.
- The office has no quota on its idempotency keys or its overtaken drafts.
- Work that's already running when its token is revoked may finish, as though it had come first.
- The admin's account has no token but the one in `ADMIN_TOKEN`. The API refuses to revoke or replace
  that, with 409 and `admin_token`, so change the setting.
