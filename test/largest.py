#!/usr/bin/env python3
# Fills the chamber to its limits, and sends each route its largest request.
import os
import sys

sys.path.insert(0, os.path.join(os.path.dirname(os.path.abspath(__file__)), "lib"))
from limits import CHOICES, COMMITTEES, MEMBERS, MOVES, OPEN_DRAFTS, WORKLOAD
from service import appoint, meanwhile, release, running, timing


def timed(method, path, body=None):
    with timing(f"{method} {path}"):
        return server.ok(method, path, body)


def refusal(method, path, body):
    status, reply = server.call(method, path, body)
    assert status == 409, (status, reply)
    return reply["code"]


def set_limit_by_hand(n):
    set_by_hand.add(members[n])
    return server.call("PATCH", f"/members/{members[n]}", {"workload_limit": WORKLOAD})


with running() as server:
    name = "𝔑" * 200
    members = [server.add("/members", name=name, workload_limit=WORKLOAD) for _ in range(MEMBERS)]
    assert refusal("POST", "/members", {"name": name, "workload_limit": 1}) == "too_many_members"

    # The second half are subcommittees of the first.
    sizes = {"name": name, "places": MEMBERS, "substitute_places": MEMBERS}
    parents = [server.add("/committees", **sizes) for _ in range(COMMITTEES // 2)]
    subcommittees = [server.add("/committees", parent_id=parent, **sizes) for parent in parents]
    assert refusal("POST", "/committees", sizes) == "too_many_committees"

    # Everyone sits on the same committees, which is the most work for the database's rules.
    seats = [(member, committee) for pair in zip(parents[:WORKLOAD // 2], subcommittees)
             for committee in pair for member in members]
    for start in range(0, len(seats), MOVES):
        draft = server.draft_of([appoint(*seat) for seat in seats[start:start + MOVES]])
        assert timed("POST", f"/drafts/{draft}/publish", {"revision": 1})["gained"] == MOVES

    for member in members:
        server.ok("PUT", f"/members/{member}/preferences", {"committee_ids": parents[-CHOICES:]})

    # This one takes every post away, changes every limit, and hands out as many posts as the rest of its
    # moves can.
    limits = {member: 4 + member % (WORKLOAD - 4) for member in members}
    releases = [release(member, workload_limit=limits[member]) for member in reversed(members)]
    new_seats = [appoint(member, parent) for parent in parents[-4:] for member in members]
    sweeping = server.add("/drafts", title=name)
    timed("POST", f"/drafts/{sweeping}/moves", {"moves": releases + new_seats})
    assert refusal("POST", f"/drafts/{sweeping}/moves", {"moves": [appoint(members[0], parents[0])]}) == "too_many_moves"
    review = timed("GET", f"/drafts/{sweeping}/review")
    assert len(review["lost"]) == MEMBERS * WORKLOAD
    assert review["new_limits"] == [{"member_id": member, "workload_limit": limits[member]} for member in members]

    # This one frees a post in every workload, so everyone is a candidate for all of their choices.
    freeing = server.draft_of([{**appoint(member, parents[0]), "action": "remove"} for member in members])
    vacancies = timed("GET", f"/drafts/{freeing}/suggestions")["vacancies"]
    assert sum(len(vacancy["candidates"]) for vacancy in vacancies) == MEMBERS * CHOICES * 2

    # Each of them has lost a subcommittee's place too, so there's room for two posts.
    preview = timed("POST", f"/drafts/{freeing}/fill", {"revision": 1, "scope": "all", "preview": True})
    assert len(preview["appointed"]) == MEMBERS * 2

    with timing("copies"):
        for _ in range(OPEN_DRAFTS - 2):
            server.add("/drafts", title=name, copy_of=sweeping)

    # The office goes on working during the longest publication, and neither of them is refused.
    staged = server.ok("GET", f"/drafts/{freeing}/moves")["items"]
    set_by_hand = set()
    with meanwhile(
        lambda n: server.call("POST", f"/drafts/{freeing}/moves", {"moves": [release(members[n])]}),
        lambda n: server.call("DELETE", f"/drafts/{freeing}/moves/{staged[n]['id']}"),
        set_limit_by_hand,
        lambda n: server.call("PATCH", f"/committees/{parents[n]}", {"places": MEMBERS}),
        lambda n: server.call("PUT", f"/members/{members[n]}/preferences", {"committee_ids": parents[:1]}),
        lambda n: server.call("POST", f"/accounts/{members[n]}/token"),
    ):
        published = timed("POST", f"/drafts/{sweeping}/publish", {"revision": 1})
    assert published["lost"] == MEMBERS * WORKLOAD and len(published["overtaken"]) == OPEN_DRAFTS - 1

    notices = timed("GET", "/notices")["items"]
    assert len(notices) == 100 and all(len(notice["lost"]) == WORKLOAD for notice in notices)
    assert all(notice["workload_limit"] == limits[notice["member_id"]] for notice in notices)

    for committee in parents[0], subcommittees[0]:
        server.ok("PATCH", f"/committees/{committee}", {"name": "Renamed"})
    assert timed("GET", "/notices")["items"] == notices

    # The office set the first few members' limits by hand, which may have been after the publication.
    saved, page = {}, {"next": ""}
    while "next" in page:
        page = server.ok("GET", f"/members?after={page['next']}")
        saved.update((member["id"], member["workload_limit"]) for member in page["items"])
    assert all(saved[member] == limits[member] or member in set_by_hand and saved[member] == WORKLOAD
               for member in members)

    timed("DELETE", f"/drafts/{published['overtaken'][-1]}")
