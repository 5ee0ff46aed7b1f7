#!/usr/bin/env python3
"""Opens data that was saved before passes kept people, lives had `knew` and members had picks.

The build of commit 63cdd0e wrote the archive. Nora was born in 1900 and Rose in 1950. Rita said that
the one picture is from Cork, and that Rose looks about 10 in it. Ann didn't recognize it.
"""
from service import call, log_in, restart, restore, saved_family, serving

restore("saved_before_people.tar.gz")
with serving():
    ann, bob = log_in("ann"), log_in("bob")
    family = saved_family(ann)
    nora, rose = (person["id"] for person in call(ann, "GET", family + "/people")["people"])
    [picture] = call(ann, "GET", family + "/pictures")["pictures"]
    assert picture["years"] == {"earliest": 1958, "latest": 1963}
    assert picture["people"] == [{"id": rose, "name": "Rose"}]
    life = call(ann, "GET", family + "/life")
    assert life == {"born": 1945, "stays": [{"place": picture["places"][0]["id"], "from": 1945, "to": 1970}]}

    def bob_says(kind, **fields):
        body = {"says": {"kind": kind, "picture": picture["id"], **fields}}
        assert call(bob, "POST", family + "/clues", body)["clue"]["status"] == "accepted"

    def asks():
        shown = call(ann, "GET", family + "/asks")["asks"]
        return [(ask["picture"]["id"], ask["is_familiar"], ask["likelihood"]) for ask in shown]

    call(ann, "PUT", family + "/life", {**life, "knew": [nora, rose]})
    bob_says("shows", person=nora)
    assert asks() == []

    restart()
    assert asks() == []

    rita = log_in("rita")
    ann_id = next(member["id"] for member in call(ann, "GET", family + "/members")["members"] if member["name"] == "ann")
    pick, body = f"{family}/members/{ann_id}/pick", {"picture": picture["id"]}
    assert call(rita, "PUT", pick, body, refusal=409)["error"] == "cannot_ask"

    bob_says("taken", to=1962)
    assert asks() == [(picture["id"], False, 1)]
    call(rita, "PUT", pick, body)
    assert asks() == [(picture["id"], True, 1)]
