# Reviews

## 2027-01-09, at 03cf68d
**No bug was found.** All of this was tried over HTTP, on the built server and Postgres.
- **A model of its own.** About 6,000 publications, 7,400 refusals and 4,400 fills of random competing
  drafts agreed with it on posts, limits, notices, overtaking and the order of a fill.
- **Odd input.** Limits that are out of range, null, quoted, fractional, repeated or on other moves. Names
  with NUL, half a surrogate pair or 201 characters. The largest ids, and bad cursors.
- **Strangers and repeats.** No token, a wrong one, a member's and a staffer's, on drafts, accounts, notices
  and preferences. Repeats with and without an idempotency key, and with someone else's.
- **Races, on two copies of the server.** 2,010 members and 120 drafts stopped at their limits. Of 16
  publications at once, one won if they were rivals or the same draft. If they only set one member's limit,
  all did, and the latest notice had the limit that stood.
- **Crashes.** The server was killed, or its database connections were cut, at 14 moments around a publication
  that changed 2,000 limits. Each was whole or absent, and its retry happened once.
- **Size.** With 2,000 members, 500 committees, 60,000 posts and 99 rivals of 10,000 moves, the slowest
  publication took 2.1 s.

### For the owner to decide
Each of these was seen. They're known gaps and not bugs, but could hurt a user.
1. **Publishing can change a limit that the review didn't show** (NOTES.md, "A release's limit replaces…").
   Cy's limit is 3. A draft releases Cy with 3 and removes Bo from Health, so its `new_limits` is empty.
   Staff then set Cy's limit to 0 by hand. Publishing at the reviewed revision succeeds, and puts it back to 3.
   Only Cy's notice says so. Should the whip have to review it again?
2. **An older draft can put a new minister back on a committee** (NOTES.md, "A new limit overtakes nothing").
   Cy holds no post. One draft releases Cy with 0, and another releases Cy with 5 and appoints them to Health.
   Publishing the first leaves the second open, and publishing that gives Cy the place and a limit of 5. The
   ticket asks for this. A rival that only appoints Cy is refused, with `has_problems`.
3. **A server from before releases had limits drops them when it copies a draft** (README.md, "Several copies
   can share one database"). With a build of 60281c8 still running beside this one, its copy of a draft that
   releases Ann with 0 had the release and no limit, and gave no warning. Publishing the original through it
   gave 500. Neither README.md nor NOTES.md says to stop older servers first.
4. **Renaming a committee rewrites old notices** (NOTES.md, "A notice's `text` uses…"). After Finance was
   renamed Farming, Ann's earlier notice read "You are now the chair of Farming." That matters if notices
   are the record of what members were told.
