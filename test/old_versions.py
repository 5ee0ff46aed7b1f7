#!/usr/bin/env python3
"""Checks that a version which a relative was shown by an earlier build is still the picture's.

The build of commit e927bee wrote the archive, and sent Ann these asks. She was born in 1945, and lived
in Cork from 1945 to 1970. Rita said that A is from Cork, 1955 to 1957, and shows Rose, and picked it
for Ann. Ann didn't recognize B, which has no clues.
"""
from service import call, log_in, restore, saved_family, serving

PICTURE = {
    "id": "06649f85499e620764eb5c7609574227",
    "description": "A",
    "years": {"earliest": 1955, "latest": 1957},
    "places": [{"id": "06649f85499e6001612e61410a146ee8", "name": "Cork", "within": None}],
    "people": [{"id": "06649f85499e61f01ddcf3f99dba2126", "name": "Rose"}],
    "version": "b0c257bb3923bbc8d41e4081cee0d93eaf59d7d93081aa3ab4f1c7402504e7ef",
    "is_contested": False,
}
ASKS = [{"picture": PICTURE, "is_picked": True, "is_familiar": True, "likelihood": 1}]

restore("saved_with_versions.tar.gz")
with serving():
    ann = log_in("ann")
    family = saved_family(ann)
    assert call(ann, "GET", family + "/asks")["asks"] == ASKS

    answer = {"version": PICTURE["version"]}
    assert call(ann, "POST", f"{family}/pictures/{PICTURE['id']}/unrecognized", answer) is None
    assert call(ann, "GET", family + "/asks")["asks"] == []
