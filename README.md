# Who Might Remember This Picture

An HTTP service that puts a restorer's undated family photographs before the relatives likeliest to recognize them. Relatives reply with clues, which it combines into each picture's possible years and places, and then it chooses again.

    stet build
    tmp/main

It serves http://127.0.0.1:8080 and keeps its data in data/. Set `HOST`, `PORT` or `DATA` to change those.

## A first session

```sh
api() { curl -s "127.0.0.1:8080$2" -H "Authorization: Bearer $1" ${3:+--json "$3"} ${4:+-X "$4"}; echo; }
field() { python3 -c "import json, sys; print(json.load(sys.stdin)['$1'])"; }
sign_up() { curl -s 127.0.0.1:8080/join --json '{"name": "'$1'", "password": "a long password"}' | field token; }

# Rita starts a family, invites Ann and posts two pictures.
rita=$(sign_up rita); ann=$(sign_up ann)
f=/families/$(api $rita /families '{"name": "Byrne"}' | field id)
api $rita $f/invitations '{"name": "ann"}'
api $ann $f/acceptance '' POST
pony=$(api $rita $f/pictures '{"description": "A girl on a pony"}' | field id)
porch=$(api $rita $f/pictures '{"description": "A new porch, half painted"}' | field id)

# Ann records her life.
cork=$(api $ann $f/places '{"name": "Cork"}' | field id)
api $ann $f/life '{"born": 1945, "stays": [{"place": "'$cork'", "from": 1945, "to": 1970}]}' PUT

# The girl is Rose, who was born in 1950. The porch came up to two years earlier.
rose=$(api $ann $f/people '{"name": "Rose"}' | field id)
api $ann $f/clues '{"says": {"kind": "age", "picture": "'$pony'", "person": "'$rose'", "about": 6}, "comment": "That is Rose!"}'
api $ann $f/clues '{"says": {"kind": "born", "person": "'$rose'", "from": 1950, "to": 1950}}'
api $rita $f/clues '{"says": {"kind": "before", "picture": "'$porch'", "other": "'$pony'", "at_most": 2}}'

# Ann is asked about the porch, now 1953 to 1958, until she says that she doesn't know it.
api $ann $f/asks
api $ann $f/pictures/$porch/unrecognized '' POST
api $ann $f/asks
```

## Routes

`POST /join` and `POST /login` take a `name` and a `password`, and return the `token` that the other routes need. `POST /logout` ends it. `POST /families` takes a `name` and makes the caller that family's restorer, and `GET /families` lists the caller's families and invitations. The rest are under `/families/:family`:

| Route | What it does |
|-|-|
| `POST /invitations` | The restorer invites an account, by its `name` |
| `POST /acceptance` | Accepts an invitation |
| `GET /members`, `DELETE /members/:id` | Lists members. One may leave, or be removed by the restorer |
| `POST /places`, `GET /places` | A place has a `name`, and may be `within` another |
| `POST /people`, `GET /people` | Those who appear in pictures, each with a `name` and the years they could have been born |
| `PUT /life`, `GET /life` | The caller's `stays` (`place`, `from`, and `to` unless they're still there), and optionally when they were `born` |
| `POST /pictures` | The restorer posts a `description` |
| `GET /pictures`, `GET /pictures/:id` | Possible `years` and `places` (null if anywhere), and whether it `is_contested` |
| `GET /asks` | Up to five pictures for the caller, likeliest first |
| `POST /pictures/:id/unrecognized` | The caller doesn't recognize it |
| `GET /pictures/:id/relatives` | The ten likeliest relatives who have yet to answer, and whether each `is_asked` now |
| `POST /clues` | Takes what a clue `says`, and optionally a `comment`. Returns its `status`, the clues it `contradicts` and the pictures it `narrowed` |
| `GET /clues`, `GET /contradictions` | Clues, or each disputed one beside those it contradicts. Add `?picture=ID` for one picture's |
| `DELETE /clues/:id` | Its author or the restorer withdraws a clue, which is how a contradiction is resolved |

A `likelihood` is the share of a picture's possible years and places in which the relative was there to see it. A list that has a `next` goes on at `?from=NEXT`, and takes a `limit` of up to 100.

| A clue's `kind` | Its other fields |
|-|-|
| `taken` | `picture`, and the years `from`, `to` or both |
| `before` | `picture` and a later `other`, optionally by `at_least` (0 if left out) or `at_most` so many years |
| `same_occasion` | `picture` and `other`, which share a year and a place |
| `age` | `picture`, `person` and `about`, optionally `give_or_take` (a fifth of the age if left out, and at least 1) |
| `born` | `person`, and the years `from`, `to` or both |
| `place` | `picture`, and `one_of` up to ten places |
| `remark` | `picture`. It narrows nothing |

A family may have 1,000 members, 5,000 pictures, 2,000 people, 2,000 places in six levels, and 20,000 clues, of which 200 may be disputed. A member may record 100 stays and pass 50,000 times, and a restorer may have 100 families. NOTES.md has the finer rules.

## What's proved, and what's tested

Proved, for calls that return:
- **Years.** Given a set of limits on years and gaps between them, the solver's ranges hold every dating that satisfies them all, and every year in a range belongs to such a dating. It reports a conflict exactly when there is no dating. Each clue becomes gaps that mean just what the clue says.
- **Places.** Combining a list of place clues leaves exactly the ground that all of them allow.
- **Asking.** Given each picture's evidence and a relative's stays and answers, at most five pictures are chosen. None has evidence that they've already passed on, or is from outside the years and places of their stays. A picture that they could be asked about is left out only for five that score at least as high.

Only tested:
- Gathering the stored clues, stays and answers that those functions are given, and building the replies.
- Finding the pictures of one occasion, disputing a clue about a place, choosing the clues shown in a contradiction, and reopening disputes. These, and the whole path from a clue to a range and an ask, are compared with a model that tries every year and place.
- The likelihood itself, the default margin of an age, and which place is inside which.
- That families are kept apart, and that an acknowledged clue survives a crash or a bad disk.

Checked on every write: who may change each kind of row, that no clue is rewritten, and that no pass is forgotten.
