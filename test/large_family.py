#!/usr/bin/env python3
"""Fills one family in the built server, times each route on it, and kills and restarts the server.

The argument is the share of each quota to fill. slow/full_family.sh passes 1.
"""
import random, sys
from service import Family, call, join, restart, serving, stop_cleanly

SHARE = float(sys.argv[1]) if len(sys.argv) > 1 else 0.1
PICTURES, PEOPLE, PLACES, CLUES = (int(n * SHARE) for n in (5000, 2000, 2000, 20000))
DISPUTES = 200
rng = random.Random(1)

with serving():
    rita = join("rita")
    byrnes = Family(rita)
    family, add, say = byrnes.path, byrnes.add, byrnes.say
    pictures = [add("pictures", description="é" * 4000) for _ in range(PICTURES)]
    people = [add("people", name="é" * 200, is_namesake=True) for _ in range(PEOPLE - 1)]
    again = call(rita, "POST", family + "/people", {"name": "É" * 200}, "a name that's taken", refusal=409)
    assert again["person"] == people[0]
    people.append(call(rita, "POST", family + "/people", {"name": "ü" * 200}, "the last person")["id"])

    # The first five places are each inside the one before, and the rest are inside the fifth.
    places = []
    for n in range(PLACES):
        places.append(add("places", name=f"{n:é>200}", within=places[:5][-1] if places else None))
    towns = places[5:]

    relatives = [join(f"cousin{n}") for n in range(10)]
    ids = [add("invitations", name=f"cousin{n}") for n in range(10)]
    for token in relatives:
        call(token, "POST", family + "/acceptance")
        stays = [{"place": rng.choice(towns[:20]), "from": year, "to": year + 1} for year in range(1900, 2000)]
        call(token, "PUT", family + "/life", {"stays": stays})

    # All of the pictures make one chain, in an order that's unrelated to their posting.
    rng.shuffle(pictures)
    pairs = list(zip(pictures, pictures[1:]))
    for first, second in rng.sample(pairs, len(pairs)):
        say("before", picture=first, other=second, comment="é" * 200)
    for first, second in pairs[::2]:
        say("same_occasion", picture=first, other=second)
    for n in range(CLUES - len(pairs) - len(pairs[::2]) - DISPUTES - 1):
        if n % 2:
            say("age", picture=rng.choice(pictures), person=rng.choice(people), about=30)
        else:
            say("place", picture=rng.choice(pictures), one_of=towns[:9] + [rng.choice(towns)])

    circle = say("before", "a clue that closes a circle", picture=pictures[-1], other=pictures[0], at_least=1)
    assert len(circle["contradicts"]) == len(pairs)
    call(rita, "DELETE", f"{family}/clues/{circle['clue']['id']}")

    anchor = say("taken", "a clue that narrows every picture", picture=pictures[0], **{"from": 1950, "to": 1950})
    assert len(anchor["narrowed"]) == PICTURES
    for n in range(DISPUTES):
        disputed = say("taken", "a disputed clue" if n == DISPUTES - 1 else None, picture=pictures[-1], to=1949)
        assert disputed["clue"]["status"] == "disputed"

    last = f"{family}/pictures/{pictures[-1]}"
    for path in ["pictures?limit=100", "people", "places", "members", "clues", "contradictions?limit=100"]:
        assert call(rita, "GET", f"{family}/{path}", label=path)
    assert call(rita, "GET", f"{family}/contradictions?picture=none", label="no contradictions")["contradictions"] == []
    assert len(call(rita, "GET", last + "/relatives", label="relatives")["relatives"]) == 10
    asks = call(relatives[0], "GET", family + "/asks", label="asks")["asks"]
    passed = asks[0]["picture"]["id"]
    call(relatives[0], "POST", f"{family}/pictures/{passed}/unrecognized", {"version": asks[0]["picture"]["version"]}, "unrecognized")

    byrnes.pick(ids[0], passed, "a pick that's refused", refusal=409)
    for member in ids[1:]:
        byrnes.pick(member, pictures[-1], "a pick" if member == ids[-1] else None)
    shown = call(rita, "GET", last + "/relatives", label="relatives with picks")["relatives"]
    assert [relative["is_picked"] for relative in shown] == [True] * 9 + [False]
    call(rita, "DELETE", f"{family}/members/{ids[-1]}/pick", label="deleting a pick")

    # Each of these rewrites nearly every place, and none changes a picture's evidence.
    byrnes.correct(places[0], "renaming the widest place", name="É" * 200)
    byrnes.correct(places[1], "moving every town out", name="ü" * 200)
    byrnes.correct(places[1], "moving every town back", name="ü" * 200, within=places[0])
    town = byrnes.correct(towns[0], "moving one town", name="Cork", within=places[3])
    assert town["name"].endswith(f"{'ü' * 200}, {'É' * 200}")

    restart()
    later_asks = call(relatives[0], "GET", family + "/asks")["asks"]
    assert len(later_asks) == 5 and later_asks[:4] == asks[1:]
    first = call(relatives[1], "GET", family + "/asks", label="asks with a pick")["asks"][0]
    assert first["is_picked"] and first["picture"]["id"] == pictures[-1]
    assert call(rita, "GET", last, label="one picture")["years"]["earliest"] == 1950

    call(rita, "DELETE", f"{family}/clues/{anchor['clue']['id']}", label="reopening every dispute")
    assert call(rita, "GET", family + "/contradictions")["contradictions"] == []
    assert call(rita, "GET", last)["years"]["latest"] == 1949

    stop_cleanly()
