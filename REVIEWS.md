# Reviews

## 2027-01-09, at 03cf68d
**No bug was found.** All of this was tried over HTTP, on the built server and Postgres.
- **A model of its own.** About 6,000 publications, 7,400 refusals and 4,400 fills of random competing
  drafts agreed with it on posts, limits, notices, overtaking and the order of a fill.
- **Odd input.** Limits that are out of range, null, quoted, fractional, repeated or on other moves. Names
  with NUL, half a surrogate pair or 201 characters. The largest ids, and bad cursors.
- **Strangers and repeats.** No token, a wrong one, a member's and a staffer's, on drafts, accounts, notices
  and preferences. Repeats with and without an idempotency key, and with someone else's.
- **Races, on two copies of the server.** 2,010 members and 120 drafts stopped at their limits. Of 16
  publications at once, one won if they were rivals or the same draft. If they only set one member's limit,
  all did, and the latest notice had the limit that stood.
- **Crashes.** The server was killed, or its database connections were cut, at 14 moments around a publication
  that changed 2,000 limits. Each was whole or absent, and its retry happened once.
- **Size.** With 2,000 members, 500 committees, 60,000 posts and 99 rivals of 10,000 moves, the slowest
  publication took 2.1 s.

### For the owner to decide
Each of these was seen. They're known gaps and not bugs, but could hurt a user.
1. **Publishing can change a limit that the review didn't show** (NOTES.md, "A release's limit replaces…").
   Cy's limit is 3. A draft releases Cy with 3 and removes Bo from Health, so its `new_limits` is empty.
   Staff then set Cy's limit to 0 by hand. Publishing at the reviewed revision succeeds, and puts it back to 3.
   Only Cy's notice says so. Should the whip have to review it again?
2. **An older draft can put a new minister back on a committee** (NOTES.md, "A new limit overtakes nothing").
   Cy holds no post. One draft releases Cy with 0, and another releases Cy with 5 and appoints them to Health.
   Publishing the first leaves the second open, and publishing that gives Cy the place and a limit of 5. The
   ticket asks for this. A rival that only appoints Cy is refused, with `has_problems`.
3. **A server from before releases had limits drops them when it copies a draft** (README.md, "Several copies
   can share one database"). With a build of 60281c8 still running beside this one, its copy of a draft that
   releases Ann with 0 had the release and no limit, and gave no warning. Publishing the original through it
   gave 500. Neither README.md nor NOTES.md says to stop older servers first.
4. **Renaming a committee rewrites old notices** (NOTES.md, "A notice's `text` uses…"). After Finance was
   renamed Farming, Ann's earlier notice read "You are now the chair of Farming." That matters if notices
   are the record of what members were told.

## 2027-01-09, at 0c7e520
**One small bug was found.** This review looked where the one above didn't, again over HTTP.

### The bug: saving a member's first preferences twice at once gives 409
- **Input.** Enter two committees and a member, Ann, who has no preferences. With her token in `$TOKEN`, send
  the same request twice at once, as a double click or an early retry would:

      put() { curl -s -w '%{http_code}\n' -X PUT 127.0.0.1:8080/members/2/preferences \
        -H "Authorization: Bearer $TOKEN" --json '{"committee_ids": [1, 2]}'; }
      put & put; wait

  It's a race. To try again, use a new member, or first set her list to `[]`.
- **The right answer.** 204 for both, as when they're sent in turn. The route replaces the list, and README.md
  says of a repeat that setting preferences is "done each time". No rule refuses a list because one exists.
- **What it did.** One got 204, and the other 409 `{"error":"it already exists"}`, with no `code`. That happened
  in 28 of 50 tries with curl. With two threads let go together it was 197 of 200, though both requests had the
  same `idempotency-key`. So Ann is told that a list was refused when it's been saved.
- **With different lists,** as when staff enter `[2, 1]` for her while she sends `[1, 2]`, one was refused in all
  200 tries, and wasn't saved. No lists were ever mixed, and sending it again works. It didn't happen in 400
  tries where she had a list already.

### What else was tried, and held
- **Suggestions and problems.** For 1,473 random drafts, most of them unfinished, every vacancy, candidate and
  detail of a problem agreed with a model of its own.
- **Lists and edits.** Posts, members, moves and notices at five page sizes. Bad filters, edits that are half
  allowed, and an idempotency key that's reused on another route, or on a fill after its preview.
- **Other races.** A publication against a discard, a new member, a new move, a lower limit or fewer places.
  Two fills, two new tokens, and two whips who revoke each other. 650 members saving their own preferences,
  200 at a time, and one member flooding that route during a fill and a publication.
- **Running it.** README.md's example as it's written, an upgrade of a database from 4f9d147, a dump and a
  restore, and the database going away and coming back.
- **Size.** 32 previews of over 9,000 appointments at once, a 10 MB page of notices, 608,000 notices in all, and
  large publications on stale statistics. With 59,970 posts and 99 rivals of 9,995 moves that all stay open,
  publishing took 1.6 s, or up to 9.1 s while the office kept writing.

### For the owner to decide
Each of these was seen, and isn't counted as a bug. The four above still stand, since the code hasn't changed.
1. **A preview that's asked for in the address is saved.** `POST /drafts/:id/fill?preview=true`, with only
   `revision` in its body, added the moves and gave a new revision. A name in the query that the route doesn't
   know is ignored, though one in the body gives 400. So `/posts?committee=1` lists every committee's posts.
2. **A fill undoes a committee's shrinking** (NOTES.md, "A fill's scope `opened` goes by…"). To cut Finance from
   two places to one, staff have to publish Bo's removal first. Filling that draft gave his place to Cy, and
   once it was published the cut was refused.
3. **Members who have left still count** (NOTES.md, "Members and committees are never deleted"). Ann was released
   with a limit of 0, and her token went on reading new posts and notices. With 2,000 entered and 1,998 of them
   released like that, a new member got `too_many_members`. A chamber that replaces 200 of its 650 at each
   election would reach that at the seventh.
4. **A discarded draft is gone for good** (NOTES.md, "Anyone in the office may change or discard…"). A staffer
   discarded the whip's draft, and it could then be neither read nor copied.
