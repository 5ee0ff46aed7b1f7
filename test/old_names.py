#!/usr/bin/env python3
"""Opens data with names that earlier builds let in, or couldn't find again.

The build of commit 9202dc7 wrote the archive. Rita has one family, and dan@example.com has joined
but isn't in it. "Rose" and "rose" are its people. These are its places, each by its own name:

    Ireland
      Cork                    The second picture is from Ireland, and from here.
        Cobh
    Kerry, Ireland            The first picture is from here.
    cobh, cork
    Clare, Munster, Ireland
      Clare
        Quay, North
"""
from service import call, log_in, restore, saved_family, serving

restore("saved_before_namesakes.tar.gz")
with serving():
    rita, dan = log_in("rita"), log_in("dan@example.com")
    family = saved_family(rita)

    assert call(rita, "POST", family + "/invitations", {"name": "DAN@example.com"})["name"] == "dan@example.com"
    call(dan, "POST", family + "/acceptance")
    members = call(rita, "GET", family + "/members")["members"]
    assert {member["name"]: member["role"] for member in members} == {"rita": "restorer", "dan@example.com": "relative"}

    def places():
        return {place["name"]: place for place in call(rita, "GET", family + "/places")["places"]}

    def correct(place, refusal=None, **fields):
        return call(rita, "PUT", f"{family}/places/{place['id']}", fields, refusal=refusal)

    def places_of_lake():
        return call(rita, "GET", family + "/pictures")["pictures"][0]["places"]

    saved = places()
    ireland, kerry = saved["Ireland"]["id"], saved["Kerry, Ireland"]
    assert correct(kerry, 422, name="Kerry, Ireland")["error"] == "comma"
    assert kerry["within"] is None and places_of_lake() == [kerry]
    assert call(rita, "POST", family + "/places", {"name": "Kerry", "within": ireland}, refusal=409)["error"] == "taken"
    moved = correct(kerry, name="Kerry", within=ireland)
    assert moved == {**kerry, "within": ireland} and places_of_lake() == [moved]

    # Only Cobh's name is taken, and that comes before the contradiction.
    assert correct(saved["Cork, Ireland"], 409, name="Cork")["error"] == "taken"

    # The places within go along, commas and all, and one takes the full name that another gives up.
    munster = saved["Clare, Munster, Ireland"]
    correct(munster, name="Munster", within=ireland)
    clare, quay = places()["Clare, Munster, Ireland"], places()["Quay, North, Clare, Munster, Ireland"]
    assert clare["within"] == munster["id"] and quay["within"] == clare["id"]
    assert correct(quay, name="Quay") == {"id": quay["id"], "name": "Quay", "within": None}

    roses = call(dan, "GET", family + "/people")["people"]
    assert [person["name"] for person in roses] == ["Rose", "rose"]
    assert call(dan, "POST", family + "/people", {"name": "rose"}, refusal=409)["person"] == roses[0]["id"]
    assert call(dan, "GET", family + "/people")["people"] == roses
