#!/usr/bin/env python3
"""Withdraws a clue that keeps out 200 others, in families where each of those is slow to weigh, and
lets as many in by moving a place.

That takes seconds, which is more than a change to the store may. The disputes are posted early,
while they're still quick.
"""
from service import Family, call, join, serving

DISPUTES = 200


def slow_years(family):
    """An album in order, whose first pages each move all of the later ones by another year."""
    pictures = [family.add("pictures", description="A page") for _ in range(3000)][::-1]
    wrong = family.say("taken", picture=pictures[-1], to=2025)
    for _ in range(DISPUTES):
        family.say("taken", picture=pictures[-1], **{"from": 2026})
    for first, second in zip(pictures, pictures[1:]):
        family.say("before", picture=first, other=second)
    for n in range(199):
        family.say("taken", picture=pictures[n], **{"from": 2025 - n})
    return wrong


def slow_places(family):
    return divided_field(family, [2, 2, 3, 3, 3])[0]


def divided_field(family, parts_by_level):
    """A picture that the clues leave in any of about a hundred small places."""
    picture = family.add("pictures", description="A field")
    west, east = (family.add("places", name=name) for name in ["West", "East"])
    wrong = family.say("place", picture=picture, one_of=[west])
    for _ in range(DISPUTES):
        family.say("place", picture=picture, one_of=[east])

    def divide(place, others, counts):
        parts = [family.add("places", name=f"Part {n}", within=place) for n in range(counts[0])]
        if len(counts) == 1:
            family.say("place", picture=picture, one_of=others + parts)
            return
        for part in parts:
            divide(part, others + [other for other in parts if other != part], counts[1:])

    divide(east, [family.add("places", name="Farm", within=west)], parts_by_level)
    for _ in range(400):
        family.say("place", picture=picture, one_of=[west, east])
    return wrong, west, east


with serving():
    rita = join("rita")
    for fill in [slow_years, slow_places]:
        family = Family(rita)
        wrong = fill(family)["clue"]["id"]
        contradictions = family.path + "/contradictions?limit=100"
        assert len(call(rita, "GET", contradictions)["contradictions"]) == 100
        call(rita, "DELETE", f"{family.path}/clues/{wrong}", label=fill.__name__)
        assert call(rita, "GET", contradictions)["contradictions"] == []

    family = Family(rita)
    _, west, east = divided_field(family, [3, 3, 3, 3])  # This leaves a level to move down to.
    family.correct(east, "slow_move", name="East", within=west)
    assert call(rita, "GET", family.path + "/contradictions")["contradictions"] == []
    assert family.correct(east, "slow_refusal", refusal=409, name="East")["error"] == "contradiction"
