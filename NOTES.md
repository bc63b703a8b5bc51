# Notes

## Open questions about the spec
- **Who gets a notice?** The spec says "each member". Every member of the chamber gets one, and it
  says so if their own posts haven't changed. The other reading is only the members who were moved.
- **What is workload?** The number of posts that a member holds. A place, a substitute's place and a
  chair count as one each, so chairing a committee counts as two. Committees have no weights.
- **When do drafts conflict?** When they touch the same member or the same committee, even if both
  would fit. That is the cautious reading, and an overtaken draft can be copied and tried again.
- **Who publishes?** Only the whip. Staff prepare drafts and enter limits.
- **Does a substitute belong to a committee?** No. A substitute can't chair it or sit on its
  subcommittees.

## What must always hold
1. No committee has more members, substitutes or chairs than it has places for.
2. No member holds more posts than their workload limit.
3. Every chair sits on the committee that they chair, and everyone on a subcommittee sits on its
   parent.
4. A draft is published whole and once, with its notices, or not at all.
5. Nobody gains a post that the draft didn't give them, or loses one unless that follows from its
   moves.
6. A draft that a conflicting one has overtaken is never published.
7. Members learn nothing of a draft until it's published, and then only its result.
