#!/usr/bin/env python3
# Two copies of the server share a database, and publish drafts or save preferences at the same moment.
import os
import sys
from concurrent.futures import ThreadPoolExecutor

sys.path.insert(0, os.path.join(os.path.dirname(os.path.abspath(__file__)), "lib"))
from service import WHIP, appoint, running

with running() as first, running(1) as second, ThreadPoolExecutor(12) as pool:
    def publish(numbered):
        at, draft = numbered
        return [first, second][at % 2].call("POST", f"/drafts/{draft}/publish", {"revision": 1})

    members = [first.add("/members", name=f"Member {n}", workload_limit=30) for n in range(12)]
    for turn in range(5):
        # Four drafts compete for the one place on each of three committees.
        committees = [first.add("/committees", name=f"Committee {turn}.{n}", places=1) for n in range(3)]
        drafts = [first.draft_of([appoint(member, committees[at % 3])]) for at, member in enumerate(members)]
        replies = list(pool.map(publish, enumerate(drafts)))

        outcomes = sorted((status, reply.get("code", "")) for status, reply in replies)
        assert outcomes == [(200, "")] * 3 + [(409, "overtaken")] * 9, replies
        for at, (status, reply) in enumerate(replies):
            if status == 200:
                holders = second.ok("GET", f"/posts?committee_id={committees[at % 3]}")["items"]
                assert [post["member_id"] for post in holders] == [members[at]], holders

    # The drafts that lost have left no gaps in the ids.
    notices = first.ok("GET", f"/notices?member_id={members[0]}")["items"]
    assert [notice["id"] for notice in reversed(notices)] == [1 + 12 * n for n in range(15)], notices

    # A member who has no preferences sends a list twice at once, and then while the office sends another.
    path, own = f"/members/{members[0]}/preferences", committees[:2]
    token = first.ok("POST", f"/accounts/{members[0]}/token")["token"]
    for other, sender in [(own, token), (own[::-1], WHIP)] * 50:
        first.ok("PUT", path, {"committee_ids": []})
        calls = [pool.submit(first.call, "PUT", path, {"committee_ids": own}, token),
                 pool.submit(second.call, "PUT", path, {"committee_ids": other}, sender)]
        replies = [call.result() for call in calls]
        assert replies == [(204, None)] * 2, replies
        assert first.ok("GET", path)["committee_ids"] in (own, other)
