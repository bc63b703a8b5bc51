#!/usr/bin/env python3
# Fills drafts in the chamber that has the most pairs to choose among: everyone sits on one committee,
# all the others are its subcommittees, and everyone has the same preferences.
import os
import sys
from concurrent.futures import ThreadPoolExecutor

sys.path.insert(0, os.path.join(os.path.dirname(os.path.abspath(__file__)), "lib"))
from limits import CHOICES, COMMITTEES, MEMBERS, MOVES, WORKLOAD
from service import appoint, meanwhile, release, running, timing

SECONDS = 10


def fill(draft, revision, **options):
    """Returns the reply, whether or not it's a refusal."""
    path = f"/drafts/{draft}/fill"
    with timing(f"POST {path}", limit=SECONDS):
        status, reply = server.call("POST", path, {"revision": revision, "scope": "all", **options})
    assert status in (200, 409), (status, reply)
    return reply


def set_places(places):
    for committee in subcommittees:
        server.ok("PATCH", f"/committees/{committee}", {"places": places})


with running() as server:
    members = [server.add("/members", name="A member", workload_limit=WORKLOAD) for _ in range(MEMBERS)]
    parent = server.add("/committees", name="The parent", places=MEMBERS)
    subcommittees = [server.add("/committees", name="A subcommittee", parent_id=parent, places=116)
                     for _ in range(COMMITTEES - 1)]
    for member in members:
        server.ok("PUT", f"/members/{member}/preferences", {"committee_ids": subcommittees[-CHOICES:]})
    opening = server.draft_of([appoint(member, parent) for member in members])
    server.ok("POST", f"/drafts/{opening}/publish", {"revision": 1})

    # This would use up every workload, which takes nearly six times the moves that a draft may have.
    draft = server.add("/drafts", title="Too much")
    assert fill(draft, 0)["code"] == fill(draft, 0, preview=True)["code"] == "too_many_moves"
    assert fill(draft, 0, passed_over=members)["appointed"] == []

    # The fill leaves room for 19 moves of the draft's own, and one more is too many.
    set_places(19)
    room = MOVES - 19 * len(subcommittees) - COMMITTEES
    draft = server.draft_of([appoint(member, parent) for member in members[:room + 1]])
    assert fill(draft, 1)["code"] == fill(draft, 1, preview=True)["code"] == "too_many_moves"
    first_move = server.ok("GET", f"/drafts/{draft}/moves")["items"][0]
    assert server.ok("DELETE", f"/drafts/{draft}/moves/{first_move['id']}")["revision"] == 2
    with ThreadPoolExecutor(4) as pool:
        preview, *others = pool.map(lambda _: fill(draft, 2, preview=True), range(4))
    assert all(other == preview for other in others)
    assert len(preview["appointed"]) == MOVES - room and preview["unfilled"] == []
    assert fill(draft, 2) == {**preview, "revision": 3}
    server.ok("POST", f"/drafts/{draft}/publish", {"revision": 3})

    # The chamber grows to nearly 60,000 posts, while the office goes on working.
    rival = server.add("/drafts", title="A rival")
    for places in range(38, 115, 19):
        set_places(places)
        draft = server.add("/drafts", title="More places")
        with meanwhile(
            lambda n: server.call("POST", f"/drafts/{rival}/moves", {"moves": [release(members[n])]}),
            lambda n: server.call("PATCH", f"/members/{members[n]}", {"workload_limit": WORKLOAD}),
            lambda n: server.call("PATCH", f"/committees/{parent}", {"places": MEMBERS}),
            lambda n: server.call("PUT", f"/members/{members[n]}/preferences",
                                  {"committee_ids": subcommittees[-CHOICES:]}),
        ):
            assert len(fill(draft, 0)["appointed"]) == 19 * len(subcommittees)
        server.ok("POST", f"/drafts/{draft}/publish", {"revision": 1})
        server.ok("DELETE", f"/drafts/{rival}")
        rival = server.add("/drafts", title="A rival")
