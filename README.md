# Who Might Remember This Picture

An HTTP service that puts a restorer's undated family photographs before the relatives likeliest to recognize them. Relatives reply with clues, which it combines into each picture's possible years and places, and then it chooses again.

    stet build
    tmp/main

It serves http://127.0.0.1:8080 and keeps its data in data/. Set `HOST`, `PORT` or `DATA` to change those.

Copy data/ before you first run this version on it. One from before picks won't open it once a picture has been picked, and one from before `shows` and `knew` won't open it afterward at all.

**Set `JOIN_CODE` before strangers can reach the service.** Otherwise anyone can join, and fill the memory that every family needs. It has to have at least 16 characters, or the service won't start. Give it only to people you trust, and restart with another if it gets out. Accounts that exist need no code to log in.

**Ask each relative which name they joined under, before you invite them.** A name doesn't prove who holds it, even if it's an email address, and whoever holds it gets into the family.

## A first session

```sh
api() { curl -s "127.0.0.1:8080$2" -H "Authorization: Bearer $1" ${3:+--json "$3"} ${4:+-X "$4"}; echo; }
field() { python3 -c "import json, sys; print(json.load(sys.stdin)['$1']$2)"; }
sign_up() { curl -s 127.0.0.1:8080/join --json '{"name": "'$1'", "password": "a long password"}' | field token; }

# Rita starts a family, invites Ann and posts two pictures.
rita=$(sign_up rita); ann=$(sign_up ann)
f=/families/$(api $rita /families '{"name": "Byrne"}' | field id)
api $rita $f/invitations '{"name": "ann"}'
api $ann $f/acceptance '' POST
pony=$(api $rita $f/pictures '{"description": "A girl on a pony"}' | field id)
porch=$(api $rita $f/pictures '{"description": "A new porch, half painted"}' | field id)

# Ann records her life.
cork=$(api $ann $f/places '{"name": "Cork"}' | field id)
api $ann $f/life '{"born": 1945, "stays": [{"place": "'$cork'", "from": 1945, "to": 1970}]}' PUT

# The girl is Rose, who was born in 1950. The porch came up to two years earlier.
rose=$(api $ann $f/people '{"name": "Rose"}' | field id)
api $ann $f/clues '{"says": {"kind": "age", "picture": "'$pony'", "person": "'$rose'", "about": 6}, "comment": "That is Rose!"}'
api $ann $f/clues '{"says": {"kind": "born", "person": "'$rose'", "from": 1950, "to": 1950}}'
api $rita $f/clues '{"says": {"kind": "before", "picture": "'$porch'", "other": "'$pony'", "at_most": 2}}'

# Ann is asked about the porch, now 1953 to 1958, until she says that she doesn't know it.
asks=$(api $ann $f/asks); echo "$asks"
version=$(echo "$asks" | field asks "[0]['picture']['version']")
api $ann $f/pictures/$porch/unrecognized '{"version": "'$version'"}'
api $ann $f/asks
```

## Routes

`POST /join` and `POST /login` take a `name` and a `password`, and return the `token` that the other routes need. If `JOIN_CODE` is set, joining also takes that text as `code`, and gets 403 without it. `POST /logout` ends it. `POST /families` takes a `name` and makes the caller that family's restorer, and `GET /families` lists the caller's families and invitations. The rest are under `/families/:family`:

| Route | What it does |
|-|-|
| `POST /invitations` | The restorer invites an account, by its `name` |
| `POST /acceptance` | Accepts an invitation |
| `GET /members`, `DELETE /members/:id` | Lists members. One may leave, or be removed by the restorer |
| `POST /places`, `GET /places` | A place is added with its own `name`, which can't have a comma, and may be `within` another. It's shown with its full `name`, as in "Cork, Ireland", and the id of the place that it's directly `within`, or null |
| `PUT /places/:id` | The restorer corrects a place's `name`, and what it's `within` (the top level if left out). Those within it go along, and disputed clues are weighed again |
| `POST /people`, `GET /people` | Those who appear in pictures, each with a `name` and the years they could have been born. A name that's taken needs `"is_namesake": true` |
| `PUT /life`, `GET /life` | The caller's `stays` (`place`, `from`, and `to` unless they're still there), and optionally when they were `born`, and the ids of the people they `knew`, whom they'd know in a photograph |
| `POST /pictures` | The restorer posts a `description` |
| `GET /pictures`, `GET /pictures/:id` | Possible `years` and `places` (null if anywhere), the `people` in it, its `version`, and whether it `is_contested`. Add `?person=ID` to list only one person's pictures |
| `GET /asks` | Up to five pictures for the caller, each with whether it `is_picked` and `is_familiar`. A picked one comes first and then the familiar ones, and otherwise it goes by `likelihood` |
| `PUT /members/:id/pick`, `DELETE /members/:id/pick` | The restorer picks one `picture` for a member, in place of any other, or ends their pick. It also ends when they answer it or leave |
| `POST /pictures/:id/unrecognized` | The caller doesn't recognize it, at the `version` that they were shown. It stays away until its years or places change, or someone they knew is newly named in it |
| `GET /pictures/:id/relatives` | For the restorer, up to ten relatives who have yet to answer, in that same order, and whether each `is_asked` now. Any other member gets 403 |
| `POST /clues` | Takes what a clue `says`, and optionally a `comment`. Returns its `status`, the clues it `contradicts` and the pictures it `narrowed` |
| `GET /clues`, `GET /contradictions` | Clues, or each disputed one beside those it contradicts. Add `?picture=ID` for one picture's |
| `DELETE /clues/:id` | Its author or the restorer withdraws a clue, which is how a contradiction is resolved |

A correction gets the first of these refusals that applies, and then changes nothing: 403 for another relative, 404 for a place that isn't the family's, 422 `comma` for a `name` that has one, 422 `impossible` for a place put within itself, 409 `quota` if any would be below the sixth level, 409 `taken` if two would have the same full name, and 409 `contradiction`, with the accepted `clues` that couldn't all be true after the move. So to correct Cork, send "Cork" and its `within`, and not its full name. Adding a place gets 422 `comma` too, after any 404. A place that was saved with a comma keeps working, but loses it when it's corrected.

Adding a person whose name one of the family's people already has gets 409 `taken`, with the id of the first who was added with it as `person`. Use that id, or if it's someone else, send `"is_namesake": true`. Names are compared as places' are, ignoring case and any spaces at either end, and 409 `quota` comes first.

A pick gets the first of these refusals that applies, and then changes nothing: 403 for another relative, 404 for a member or a picture that isn't the family's, and 409 `cannot_ask` if one of the member's own clues names the picture, or they didn't recognize it and it has yet to come back.

A picture's `version` is a text of up to 100 characters. It's the same whenever the picture has the same years, places and people, and otherwise differs. Renaming a place doesn't change it. An answer of `unrecognized` that sends any but the present version gets 409 `changed`, and changes nothing, so show the picture again. One with no body or no `version` applies to the picture as it is by then, which may not be what the relative saw.

A picture `is_familiar` to a relative if it's picked for them, or if someone they knew is in it and it has more than five possible years. They're asked about it wherever and whenever they lived. A person is in a picture if an accepted `shows` or `age` clue names them both.

**A member's life is hidden from the other relatives, but not from the restorer,** who can work out their stays, and whom they knew, by changing a picture's clues and listing its relatives.

A `likelihood` is the share of a picture's possible years and places in which the relative was there to see it. A year counts in full toward a place if they had a stay in it or in one around it, and otherwise half if they had one within it. A list that has a `next` goes on at `?from=NEXT`, and takes a `limit` of up to 100.

| A clue's `kind` | Its other fields |
|-|-|
| `taken` | `picture`, and the years `from`, `to` or both |
| `before` | `picture` and a later `other`, optionally by `at_least` (0 if left out) or `at_most` so many years |
| `same_occasion` | `picture` and `other`, which share a year and a place |
| `age` | `picture`, `person` and `about`, optionally `give_or_take` (a fifth of the age if left out, and at least 1) |
| `shows` | `picture` and a `person` who is in it, so it isn't from before the year of their birth |
| `born` | `person`, and the years `from`, `to` or both |
| `place` | `picture`, and `one_of` up to ten places |
| `remark` | `picture`. It narrows nothing |

A family may have 1,000 members, 5,000 pictures, 2,000 people, 2,000 places in six levels, and 20,000 clues, of which 200 may be disputed. A member may record 100 stays and 500 people they knew, and pass 50,000 times, and a restorer may have 100 families. NOTES.md has the finer rules.

## What's proved, and what's tested

The proofs cover calls that return, and don't say how long one takes. They take the store's word for what it holds, and sign-in's for who is calling.

**Proved of the reasoning.** These hold for the clues, places, lives, passes and picks that the reasoning is handed. Fetching those from the store, and turning its answers into replies, is only tested. A "pass" is a relative's answer that they don't recognize a picture.
- **Years.** A picture or a birth is given exactly the years in which all of the accepted clues could be true together. Pictures run from 1826 to the year of posting, and births from 1700 to the year the person was added.
- **Places.** A picture is given exactly the places at which all of the accepted clues could be true together, including those about other pictures of its occasion.
- **People.** A person is in a picture just when an accepted `shows` or `age` clue names them both. The picture's earliest year isn't before their earliest year of birth, nor its latest before their latest.
- **Contradictions.** If the accepted clues agree, a new one is accepted just when it could be true along with them, so they go on agreeing. Otherwise it changes no years, places or people, and the clues named against it are accepted ones that really rule it out.
- **Corrections.** A move is found to cause a contradiction just when the accepted clues about places couldn't all be true after it. The clues that are named are accepted ones that really conflict.
- **What a relative may be asked about.** Any picture that's familiar to them, or could be from a year and place in which they lived, except:
  - one that a clue of theirs names;
  - one for which a pass of theirs holds;
  - one that's down to one year and one place with no other within it, unless it's contested or picked for them.
- **What they are asked about.** The first five of those, each once: a picked one, then the familiar ones and then the others, each group likeliest first.
- **Familiar and likely.** `is_familiar` and `likelihood` are as described under Routes. A picture that could be from anywhere gets a tenth of the share of its years in which they had a stay. Likelihoods are rounded up to a millionth.
- **Passes.** A pass holds just while the picture has the years and places that the pass kept, and nobody they knew is in it who wasn't then. One from before passes kept people goes by years and places alone. A picture can't come back just because the same places are listed another way, and a pass is read with its places where they now are.

**Proved of the routes.**
- **Who changes what,** on every route, and also checked on every write. Only a family's members change its pictures, people, places and clues, and only its restorer posts pictures or corrects a place. A clue, a pass or a life is saved only in its sender's name. A clue is withdrawn only by its author or the restorer, is never reworded, and names only its own family's pictures, people and places. No place or pass is deleted.
- **Who picks,** on every route, and also checked on every write. Only the restorer picks a picture, which is one of the family's and for one of its members. Only the restorer or that member can end a pick. It ends when the member leaves, or when a new clue or pass of theirs about that picture is saved.
- **What a pick changes.** Making or deleting a pick changes nothing that's stored but that member's pick. A picture's years, places and people come out the same whatever is picked.
- **Who reads.** The membership check lets in just a family's members, and refuses an outsider in the same way whatever is stored. No route can open a family's records without passing it, except that someone who is invited can learn the family's name. It's only tested that no route tells an outsider whether an id or a place's name exists.
- **Whose life is read.** The function that reads a stored life is only called for that member, or for the family's restorer. It's only tested that no reply to another relative depends on it in some other way.
- **Joining.** Only `POST /join` signs anyone up. While a code is set, it does so only for someone who gives that code.
- **Waiting.** All families' writes take turns, and no turn weighs more than one clue, however many disputes a withdrawal or a move reopens. The withdrawal or move itself can still time out.

**Checked on every change to a clue and every move of a place,** and not proved: that a family's accepted clues agree, and that each dispute names accepted clues that still stand. A change that would break either gets 500, and saves nothing.

**Only tested:**
- Reading the stored clues, places, stays, answers and picks that the proved functions are given, saving what they return, and building the replies. That includes the years of a relative's infancy, picking out those in a picture whom they knew, what a pass keeps, the order of a picture's `people`, `?person=`, reopening disputes, what a clue `narrowed`, `is_contested` and a picture's list of relatives.
- The default margin of an age, and that equally likely pictures come in the order they were posted.
- That one member's pick has no bearing on another's asks, when a pick gets `cannot_ask`, and that it ends only as it should, even with a pass that repeats an earlier one.
- That a correction takes along the places within it and their names, and that no clue stays disputed without cause after it.
- That a picture's `version` changes just when its years, places or people do, and that an answer about another version changes nothing. A version is a SHA-256 hash, so two could only match by a collision.
- All of the above is compared, after every step, with a model that tries every year and place. Its family has nine pictures, nine people, four members and four places that move, but no chain of clues in it joins more than three pictures.
- That `knew` has only the family's people, and that a life is given back as it was sent, only to its member. A scene compares all that two relatives are sent as a third's life differs. It doesn't measure timing.
- That an account which can log in can be invited, over drawn names.
- That a refused name changes no place, and that each place's full name and `within` agree with where the clues find it.
- That a name is only added again as a namesake, however it's spelled, and even by two relatives at once.
- That email addresses, commas and shared names in older data still work.
- That data from before passes kept people still opens, and that those passes hold whoever is in the picture.
- That a place clue, or a move that's refused, is shown with no needless clue against it.
- A correction's or a pick's other refusals, and their order. That includes refusing a member who deletes their own pick.
- Reading `JOIN_CODE` and a request's `code`, refusing to start with a short one, and that it's never logged, saved or sent back.
- That every route asks for membership before it tells anything. One test tries each route as another family, and another compares what outsiders are sent with and without a family's data. Neither measures timing. The first can't make up a `born` clue, and prints a note about that, so a scene tries every kind of clue across families.
- That an outsider can't spoil a relative's retry, and that someone who has left isn't sent old replies again.
- That valid requests are accepted, that requests at the same time don't interfere, and that an acknowledged clue, correction or pick survives a crash or a bad disk.

**Measured by hand:** correcting a place with nearly 2,000 others within it held up all writes for 30 ms with the longest names in ASCII, and 0.6 s with the slowest names that were tried.
