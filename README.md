# Who Might Remember This Picture

An HTTP service that puts a restorer's undated family photographs before the relatives likeliest to recognize them. Relatives reply with clues, which it combines into each picture's possible years and places, and then it chooses again.

    stet build
    tmp/main

It serves http://127.0.0.1:8080 and keeps its data in data/. Set `HOST`, `PORT` or `DATA` to change those.

Copy data/ before you first run this version on it. An earlier one won't open it once a picture has been picked, and one from before `shows` and `knew` won't open it afterward at all.

**Set `JOIN_CODE` before strangers can reach the service.** Otherwise anyone can join, and fill the memory that every family needs. It has to have at least 16 characters, or the service won't start. Give it only to people you trust, and restart with another if it gets out. Accounts that exist need no code to log in.

## A first session

```sh
api() { curl -s "127.0.0.1:8080$2" -H "Authorization: Bearer $1" ${3:+--json "$3"} ${4:+-X "$4"}; echo; }
field() { python3 -c "import json, sys; print(json.load(sys.stdin)['$1'])"; }
sign_up() { curl -s 127.0.0.1:8080/join --json '{"name": "'$1'", "password": "a long password"}' | field token; }

# Rita starts a family, invites Ann and posts two pictures.
rita=$(sign_up rita); ann=$(sign_up ann)
f=/families/$(api $rita /families '{"name": "Byrne"}' | field id)
api $rita $f/invitations '{"name": "ann"}'
api $ann $f/acceptance '' POST
pony=$(api $rita $f/pictures '{"description": "A girl on a pony"}' | field id)
porch=$(api $rita $f/pictures '{"description": "A new porch, half painted"}' | field id)

# Ann records her life.
cork=$(api $ann $f/places '{"name": "Cork"}' | field id)
api $ann $f/life '{"born": 1945, "stays": [{"place": "'$cork'", "from": 1945, "to": 1970}]}' PUT

# The girl is Rose, who was born in 1950. The porch came up to two years earlier.
rose=$(api $ann $f/people '{"name": "Rose"}' | field id)
api $ann $f/clues '{"says": {"kind": "age", "picture": "'$pony'", "person": "'$rose'", "about": 6}, "comment": "That is Rose!"}'
api $ann $f/clues '{"says": {"kind": "born", "person": "'$rose'", "from": 1950, "to": 1950}}'
api $rita $f/clues '{"says": {"kind": "before", "picture": "'$porch'", "other": "'$pony'", "at_most": 2}}'

# Ann is asked about the porch, now 1953 to 1958, until she says that she doesn't know it.
api $ann $f/asks
api $ann $f/pictures/$porch/unrecognized '' POST
api $ann $f/asks
```

## Routes

`POST /join` and `POST /login` take a `name` and a `password`, and return the `token` that the other routes need. If `JOIN_CODE` is set, joining also takes that text as `code`, and gets 403 without it. `POST /logout` ends it. `POST /families` takes a `name` and makes the caller that family's restorer, and `GET /families` lists the caller's families and invitations. The rest are under `/families/:family`:

| Route | What it does |
|-|-|
| `POST /invitations` | The restorer invites an account, by its `name` |
| `POST /acceptance` | Accepts an invitation |
| `GET /members`, `DELETE /members/:id` | Lists members. One may leave, or be removed by the restorer |
| `POST /places`, `GET /places` | A place has a `name`, and may be `within` another |
| `PUT /places/:id` | The restorer corrects a place's `name`, and what it's `within` (the top level if left out). Those within it go along, and disputed clues are weighed again |
| `POST /people`, `GET /people` | Those who appear in pictures, each with a `name` and the years they could have been born |
| `PUT /life`, `GET /life` | The caller's `stays` (`place`, `from`, and `to` unless they're still there), and optionally when they were `born`, and the ids of the people they `knew`, whom they'd know in a photograph |
| `POST /pictures` | The restorer posts a `description` |
| `GET /pictures`, `GET /pictures/:id` | Possible `years` and `places` (null if anywhere), the `people` in it, and whether it `is_contested`. Add `?person=ID` to list only one person's pictures |
| `GET /asks` | Up to five pictures for the caller, each with whether it `is_picked` and `is_familiar`. A picked one comes first and then the familiar ones, and otherwise it goes by `likelihood` |
| `PUT /members/:id/pick`, `DELETE /members/:id/pick` | The restorer picks one `picture` for a member, in place of any other, or ends their pick. It also ends when they answer it or leave |
| `POST /pictures/:id/unrecognized` | The caller doesn't recognize it. It stays away until its years or places change, or someone they knew is newly named in it |
| `GET /pictures/:id/relatives` | Up to ten relatives who have yet to answer, in that same order, and whether each `is_asked` now |
| `POST /clues` | Takes what a clue `says`, and optionally a `comment`. Returns its `status`, the clues it `contradicts` and the pictures it `narrowed` |
| `GET /clues`, `GET /contradictions` | Clues, or each disputed one beside those it contradicts. Add `?picture=ID` for one picture's |
| `DELETE /clues/:id` | Its author or the restorer withdraws a clue, which is how a contradiction is resolved |

A correction gets the first of these refusals that applies, and then changes nothing: 403 for another relative, 404 for a place that isn't the family's, 422 for one put within itself, 409 `quota` if any would be below the sixth level, 409 `taken` if two would have the same full name, and 409 `contradiction`, with the accepted `clues` that couldn't all be true after the move.

A pick gets the first of these refusals that applies, and then changes nothing: 403 for another relative, 404 for a member or a picture that isn't the family's, and 409 `cannot_ask` if one of the member's own clues names the picture, or they didn't recognize it and it has yet to come back.

A picture `is_familiar` to a relative if it's picked for them, or if someone they knew is in it and it has more than five possible years. They're asked about it wherever and whenever they lived. A person is in a picture if an accepted `shows` or `age` clue names them both.

A `likelihood` is the share of a picture's possible years and places in which the relative was there to see it. A year counts in full toward a place if they had a stay in it or in one around it, and otherwise half if they had one within it. A list that has a `next` goes on at `?from=NEXT`, and takes a `limit` of up to 100.

| A clue's `kind` | Its other fields |
|-|-|
| `taken` | `picture`, and the years `from`, `to` or both |
| `before` | `picture` and a later `other`, optionally by `at_least` (0 if left out) or `at_most` so many years |
| `same_occasion` | `picture` and `other`, which share a year and a place |
| `age` | `picture`, `person` and `about`, optionally `give_or_take` (a fifth of the age if left out, and at least 1) |
| `shows` | `picture` and a `person` who is in it, so it isn't from before the year of their birth |
| `born` | `person`, and the years `from`, `to` or both |
| `place` | `picture`, and `one_of` up to ten places |
| `remark` | `picture`. It narrows nothing |

A family may have 1,000 members, 5,000 pictures, 2,000 people, 2,000 places in six levels, and 20,000 clues, of which 200 may be disputed. A member may record 100 stays and 500 people they knew, and pass 50,000 times, and a restorer may have 100 families. NOTES.md has the finer rules.

## What's proved, and what's tested

**Proved,** for calls that return. The first seven take a family's clues and places, or a relative's stays, answers, known faces and pick, as given.
- **Years.** A picture or a birth is given exactly the years in which all of the accepted clues could be true together.
- **Places.** A picture is given exactly the places at which all of the accepted clues could be true together, including those about other pictures of its occasion.
- **People.** A person is in a picture just when an accepted `shows` or `age` clue names them both. Neither the first nor the last of a picture's years is before that of the birth of someone in it.
- **Contradictions.** If the accepted clues agree, a new one is accepted just when it could be true along with them, so they go on agreeing. Otherwise it moves nothing, and the clues named against it are accepted ones that really rule it out.
- **Corrections.** With the places where a move would put them, a contradiction is found just when the accepted clues about places couldn't all be true, and the clues named are accepted ones that couldn't.
- **Asking.** At most five pictures are chosen, each once: a picked one, then the familiar ones and then the others, each group likeliest first, with ties in the order given. A picked one is first, even if it's settled, unless they've commented on it or one of their passes holds. A picture is familiar just when it's picked, or has someone they knew and more than five possible years. A likelihood is the share of years and places in which they lived in or around the place, with half for a year spent only in places within it, or a tenth of the share of years if the picture could be from anywhere, rounded up to a millionth. None has the years and places of one of their passes, unless that pass kept its people and lacks someone now in it whom they knew. None is from outside the years and places of their stays, unless it's familiar. Any other picture that isn't settled and that they haven't commented on is left out only for five that outrank it, so a familiar one never gives way to one that isn't. A picture is settled just when it has one year, and one place with no other within it.
- **Evidence.** Two pieces of evidence that the service works out are equal exactly when they allow the same years and the same ground. So a picture can't come back just because its places are written another way. A pass is read as the same years and the ground that its places now cover, and is compared as exactly.
- **Who changes what,** for every route. Only a family's members change its pictures, people, places and clues, and only its restorer posts pictures or corrects a place. No place is deleted. A clue, a pass or a life is saved only in its sender's name. No clue is rewritten, no pass is forgotten, and a clue names only its own family's pictures, people and places. These are also checked on every write.
- **Picks.** On every route, only the restorer picks a picture, which is one of the family's and for one of its members. Only the restorer or that member can end a pick. None outlasts the member's leaving, or a clue or a pass of theirs that's saved about that picture. These are also checked on every write. Making or deleting a pick changes nothing that's stored but that member's pick, and a picture's years, places and people come out the same whatever is picked.
- **Who reads.** A family's rows can be opened only through src/access.stet and the store's rules. A request is let in exactly when its caller is a member, and that refusal is the same whatever is stored. Someone who is invited can learn the family's name.
- **Joining.** Only `POST /join` signs anyone up, and only once a code has been accepted. If one is set, just that text is.
- **Waiting.** Every family's writes take turns, and no turn weighs more than one clue, however many disputes a withdrawal or a move reopens. How long a turn takes isn't proved. Correcting a place with 2,000 others within it took 30 ms with the longest names in ASCII, and 0.6 s with the slowest names that were tried.

The proofs take the store's word for what it holds, and sign-in's for who is calling.

**Checked on every change to a clue and every move of a place,** and not proved: that a family's accepted clues agree, and that each dispute names accepted clues that still stand. A change that would break either gets 500, and saves nothing.

**Only tested:**
- Reading the stored clues, places, stays, answers and picks that the proved functions are given, saving what they return, and building the replies. That includes the years of a relative's infancy, picking out those in a picture whom they knew, what a pass keeps, the order of a picture's `people`, `?person=`, reopening disputes, what a clue `narrowed`, `is_contested` and a picture's list of relatives.
- The default margin of an age.
- That one member's pick has no bearing on another's asks, when a pick gets `cannot_ask`, and that it ends only as it should, even with a pass that repeats an earlier one.
- That a correction takes along the places within it and their names, and that no clue stays disputed without cause after it.
- All of the above is compared, after every step, with a model that tries every year and place. Its family has nine pictures, nine people, four members and four places that move, but no chain of clues in it joins more than three pictures.
- That `knew` has only the family's people, and is given back as it was sent, only to its member.
- That data from before passes kept people still opens, and that those passes hold whoever is in the picture.
- That a place clue, or a move that's refused, is shown with no needless clue against it.
- A correction's or a pick's other refusals, and their order. That includes refusing a member who deletes their own pick.
- Reading `JOIN_CODE` and a request's `code`, refusing to start with a short one, and that it's never logged, saved or sent back.
- That every route asks for membership before it tells anything. One test tries each route as another family, and another compares what outsiders are sent with and without a family's data. Neither measures timing. The first can't make up a `born` clue, and prints a note about that, so a scene tries every kind of clue across families.
- That an outsider can't spoil a relative's retry, and that someone who has left isn't sent old replies again.
- That valid requests are accepted, that requests at the same time don't interfere, and that an acknowledged clue, correction or pick survives a crash or a bad disk.
