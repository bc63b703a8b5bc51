#!/usr/bin/env python3
# Changes limits under the most open drafts, each of which has the most moves and gives everyone a limit.
import os
import sys
from concurrent.futures import ThreadPoolExecutor

sys.path.insert(0, os.path.join(os.path.dirname(os.path.abspath(__file__)), "lib"))
from limits import MEMBERS, MOVES, OPEN_DRAFTS, WORKLOAD
from service import appoint, release, running, timing

BY_HAND = 50


def open_revisions():
    return [draft["revision"] for draft in server.ok("GET", "/drafts?status=open")["items"]]


with running() as server:
    members = [server.add("/members", name="A member", workload_limit=WORKLOAD) for _ in range(MEMBERS)]
    committees = [server.add("/committees", name="A committee", places=MEMBERS) for _ in range(MOVES // MEMBERS - 1)]
    seats = [appoint(member, committee) for committee in committees for member in members]
    server.ok("POST", f"/drafts/{server.draft_of(seats)}/publish", {"revision": 1})

    # Everyone keeps their posts, so publishing this overtakes none of its copies.
    draft = server.draft_of([release(member, workload_limit=10) for member in members] + seats)
    for _ in range(OPEN_DRAFTS - 1):
        server.add("/drafts", title="A rival", copy_of=draft)

    with timing("publishing"):
        assert server.ok("POST", f"/drafts/{draft}/publish", {"revision": 1})["overtaken"] == []
    assert open_revisions() == [1] * (OPEN_DRAFTS - 1)

    # These all want the same drafts' rows, and none is refused or lost.
    with timing(f"{BY_HAND} limits by hand"), ThreadPoolExecutor(10) as pool:
        list(pool.map(lambda member: server.ok("PATCH", f"/members/{member}", {"workload_limit": 5}), members[-BY_HAND:]))
    assert open_revisions() == [1 + BY_HAND] * (OPEN_DRAFTS - 1)
