#!/usr/bin/env python3
"""Times the built server on ten pictures that each show all of a family's people, whose members each
knew 500 of them, have passed on one and have another picked for them.

The argument is the share of the members and people to add. slow/full_family.sh passes 1, which also
fills the family's clues.
"""
import sys
from service import Family, call, join, restart, serving

SHARE = float(sys.argv[1]) if len(sys.argv) > 1 else 0.1
RELATIVES, PEOPLE = int(1000 * SHARE) - 1, int(2000 * SHARE)

with serving():
    rita = join("rita")
    byrnes = Family(rita)
    family, add, say = byrnes.path, byrnes.add, byrnes.say
    pictures = [add("pictures", description="é" * 4000) for _ in range(10)]
    people = [add("people", name="é" * 200, is_namesake=True) for _ in range(PEOPLE)]
    cork = add("places", name="Cork")
    for picture in pictures:
        for person in reversed(people[:-1]):
            say("shows", picture=picture, person=person)

    stays = [{"place": cork, "from": year, "to": year + 1} for year in range(1900, 2000)]
    life = {"stays": stays, "knew": (people * 500)[-500:]}
    members, answer = [], {"version": call(rita, "GET", f"{family}/pictures/{pictures[0]}")["version"]}
    for n in range(RELATIVES):
        if n == 500:  # One address may sign up 600 times an hour, and a restart forgets the count.
            restart()

        cousin, is_last = join(f"cousin{n}"), n == RELATIVES - 1
        members.append(add("invitations", name=f"cousin{n}"))
        call(cousin, "POST", family + "/acceptance")
        assert call(cousin, "PUT", family + "/life", life, "the longest life" if is_last else None) == life
        call(cousin, "POST", f"{family}/pictures/{pictures[0]}/unrecognized", answer, "unrecognized" if is_last else None)

    relatives = f"{family}/pictures/{pictures[0]}/relatives"
    assert call(rita, "GET", relatives, label="relatives who have all passed")["relatives"] == []
    for picture in pictures:
        say("shows", "naming the last person" if picture == pictures[-1] else None, picture=picture, person=people[-1])

    shown = call(rita, "GET", relatives, label="relatives who all knew someone")["relatives"]
    assert len(shown) == 10 and all(relative["is_familiar"] and relative["is_asked"] for relative in shown)
    asks = call(cousin, "GET", family + "/asks", label="asks")["asks"]
    assert [ask["picture"]["id"] for ask in asks] == pictures[:5]

    for member in members:
        byrnes.pick(member, pictures[-1], "the last pick" if member == members[-1] else None)
    shown = call(rita, "GET", f"{family}/pictures/{pictures[-1]}/relatives", label="relatives who are all picked")["relatives"]
    assert len(shown) == 10 and all(relative["is_picked"] and relative["is_asked"] for relative in shown)
    asks = call(cousin, "GET", family + "/asks", label="asks with a pick")["asks"]
    assert [ask["picture"]["id"] for ask in asks] == pictures[-1:] + pictures[:4]

    # A page ends early once it's large, so a full family has one of these pictures on each.
    listed, cursor = [], ""
    while cursor is not None:
        label = None if listed else "one person's pictures"
        page = call(rita, "GET", f"{family}/pictures?person={people[-1]}&from={cursor}", label=label)
        listed, cursor = listed + page["pictures"], page["next"]
    assert [picture["id"] for picture in listed] == pictures
    assert all([person["id"] for person in picture["people"]] == people for picture in listed)
