# Who Might Remember This Picture

This HTTP service helps a family date its old photographs. A restorer posts a description of each picture, and the relatives record when and where they have lived. The service asks each relative about the few pictures that they're likeliest to recognize.

A relative can answer with a *clue*, such as "that's Rose, and she looks about six". The service combines all of the clues into each picture's possible years and places, and then chooses again whom to ask. Or they can answer that they don't recognize the picture, which is called a *pass*. They aren't asked about it again until more is known.

## Running it

    stet build
    tmp/main

It serves http://127.0.0.1:8080 and keeps its data in data/. Set `HOST`, `PORT` or `DATA` to change those.

### A first session

Paste this into another shell. It needs curl and Python, and a service that nobody has joined yet. Each line that begins with `#>` shows what the command above it prints.

```sh
api() { curl -s -X "$2" "127.0.0.1:8080$3" -H "Authorization: Bearer $1" ${4:+--json} ${4:+"$4"}; }
field() { python3 -c "import json, sys; print(json.load(sys.stdin)$1)"; }
add() { api "$1" POST "$2" "$3" | field "['id']"; }
sign_up() { api "" POST /join '{"name": "'$1'", "password": "a long password"}' | field "['token']"; }

# Rita starts a family, invites Ann and posts two pictures.
rita=$(sign_up rita); ann=$(sign_up ann)
f=/families/$(add $rita /families '{"name": "Byrne"}')
api $rita POST $f/invitations '{"name": "ann"}' | field "['role']"
#> invited
api $ann POST $f/acceptance
pony=$(add $rita $f/pictures '{"description": "A girl on a pony"}')
porch=$(add $rita $f/pictures '{"description": "A new porch, half painted"}')

# Ann records that she lived in Cork until 1970.
cork=$(add $ann $f/places '{"name": "Cork"}')
api $ann PUT $f/life '{"born": 1945, "stays": [{"place": "'$cork'", "from": 1945, "to": 1970}]}' > /dev/null

# Ann knows the girl, who is Rose. Rita can tell that the porch came up to two years earlier.
rose=$(add $ann $f/people '{"name": "Rose"}')
say() { api "$1" POST $f/clues '{"says": '"$2"'}' | field "['clue']['status']"; }
say $ann '{"kind": "age", "picture": "'$pony'", "person": "'$rose'", "about": 6}'
#> accepted
say $ann '{"kind": "born", "person": "'$rose'", "from": 1950, "to": 1950}'
#> accepted
say $rita '{"kind": "before", "picture": "'$porch'", "other": "'$pony'", "at_most": 2}'
#> accepted

# Together, those clues date both pictures. A clue that contradicts them is kept, and moves nothing.
say $rita '{"kind": "taken", "picture": "'$porch'", "from": 1965}'
#> disputed
api $rita GET $f/pictures/$pony | field "['years']"
#> {'earliest': 1955, 'latest': 1958}
api $rita GET $f/pictures/$porch | field "['years']"
#> {'earliest': 1953, 'latest': 1958}

# Ann is asked about the porch, until she passes on it.
asks=$(api $ann GET $f/asks)
echo "$asks" | field "['asks'][0]['picture']['description']"
#> A new porch, half painted
version=$(echo "$asks" | field "['asks'][0]['picture']['version']")
api $ann POST $f/pictures/$porch/unrecognized '{"version": "'$version'"}'
api $ann GET $f/asks | field "['asks']"
#> []
```

### Before a real family uses it

**Set `JOIN_CODE` before strangers can reach the service.** Otherwise anyone can join, and fill the memory that every family needs. It has to have at least 16 characters, or the service won't start. Give it only to people you trust, and restart with another if it gets out. Accounts that exist need no code to log in.

**Ask each relative which name they joined under, before you invite them.** A name doesn't prove who holds it, even if it's an email address, and whoever holds it gets into the family.

**A member's life is hidden from the other relatives, but not from the restorer,** who can work out their stays, and whom they knew, by changing a picture's clues and listing its relatives.

**Copy data/ before you upgrade from an earlier build,** in case you want to go back. A build from before picks won't open the data once a picture has been picked, and one from before `shows` and `knew` won't open it again at all.

## Routes

Requests and replies are JSON. A refusal has a code in `error` and a sentence in `message`. A request that can't be read, or has a value out of range, gets 400. Where a route has several refusals, it gives the first that applies, and changes nothing.

A list that has a `next` goes on at `?from=NEXT`, and takes a `limit` from 1 to 100. NOTES.md has the finer rules.

### Accounts and families

| Route | What it does | Refusals |
|-|-|-|
| `GET /healthz` | Answers "ok" while the service is up | |
| `POST /join` | Takes a `name` and a `password`, and returns a `token`. If `JOIN_CODE` is set, it also takes that text as `code` | 403 without the right code, and 409 if the name is taken |
| `POST /login` | Takes a `name` and a `password`, and returns another `token` | 401 if either is wrong |
| `POST /logout` | Ends the token that it's sent with | |
| `POST /families` | Takes a `name`, and makes the caller that family's restorer | 409 `quota` |
| `GET /families` | Lists the caller's families and invitations | |

Every route but the first three needs a token, sent as `Authorization: Bearer TOKEN`, and gets 401 without one. The routes below are all under `/families/:family`, and someone who isn't in that family gets 404.

### Members

| Route | What it does | Refusals |
|-|-|-|
| `POST /invitations` | The restorer invites an account, by its `name` | 403 for another relative, 404 if nobody has the name, 409 `already_invited`, and 409 `quota` |
| `POST /acceptance` | Someone who is invited joins the family | 404 without an invitation |
| `GET /members` | Lists the members, and those who are invited | |
| `DELETE /members/:id` | A relative leaves or turns down their invitation, or the restorer removes them | 403 for another relative, 404 for an unknown member, and 409 `restorer_stays` for the restorer's own id |
| `PUT /life` | Records the caller's life | Whichever is found first of these: 404 for an unknown place or person, and 400 for a birth or a stay that begins in the future, or a stay before the birth |
| `GET /life` | Returns the caller's own life | |

A life has a list of `stays`, which may be empty. Each has a `place`, a year `from`, and a year `to` unless they're still there. A life may also say when they were `born`, and list in `knew` the ids of the people whom they'd know in a photograph. It decides only who is asked, and never narrows a picture.

### Places and people

| Route | What it does | Refusals |
|-|-|-|
| `POST /places` | Adds a place with its own `name`, which may be `within` another | 404 for an unknown `within`, 422 `comma` for a name that has one, 409 `quota`, and 409 `taken` if another has the same full name |
| `GET /places` | Lists each place with its full `name`, as in "Cork, Ireland", and the id of the place that it's directly `within`, or null | |
| `PUT /places/:id` | The restorer corrects a place's `name`, and what it's `within` (the top level if left out). Those within it go along, and after a move, disputed clues are weighed again | 403 for another relative, 404 for an unknown place, 422 `comma`, 422 `impossible` for a place put within itself, 409 `quota` if any would be below the sixth level, 409 `taken` if two would have the same full name, and 409 `contradiction`, with the accepted `clues` that couldn't all be true after the move |
| `POST /people` | Adds someone who appears in pictures, by their `name` | 409 `quota`, and 409 `taken`, with the id of the first who was added with that name as `person` |
| `GET /people` | Lists them, each with the years they could have been `born` | |

To correct Cork, send "Cork" and its `within`, and not its full name. A place that an earlier build saved with a comma keeps working, but loses it when it's corrected.

If a person's name is taken, use the id that comes back, or if it's someone else, send `"is_namesake": true`. Names of people and places are compared ignoring case and any spaces at either end.

### Pictures

| Route | What it does | Refusals |
|-|-|-|
| `POST /pictures` | The restorer posts a `description`, and gets it back with an `id` | 403 for another relative, and 409 `quota` |
| `GET /pictures` | Lists the pictures. Add `?person=ID` for only one person's | |
| `GET /pictures/:id` | Returns one picture | 404 for an unknown picture |

A picture is shown with its possible `years` and `places` (null if anywhere), the `people` in it, its `version`, and whether it `is_contested`, which means that a contradiction names it. A person is in a picture if an accepted `shows` or `age` clue names them both.

The `version` is a text of up to 100 characters. It's the same whenever the picture has the same years, places and people, and otherwise differs. Renaming a place doesn't change it.

### Clues

| Route | What it does | Refusals |
|-|-|-|
| `POST /clues` | Takes what a clue `says`, and optionally a `comment`. Returns the `clue` with its `status`, the clues it `contradicts`, and the pictures whose years or places it `narrowed` | 404 for an unknown picture, person or place, 409 `quota` if the family's clues are full, 422 `impossible` for a clue that couldn't be true by itself, and 409 `quota` if its disputes are full |
| `GET /clues` | Lists the clues. Add `?picture=ID` for one picture's | |
| `GET /contradictions` | Lists each disputed clue beside those it contradicts. It also takes `?picture=ID` | |
| `DELETE /clues/:id` | Its author or the restorer withdraws a clue, which is how a contradiction is resolved | 404 for an unknown clue, and 403 for another relative |

A clue is `accepted` if it could be true along with those that already are. Otherwise it's `disputed`, and counts for nothing until that changes.

| A clue's `kind` | Its other fields |
|-|-|
| `taken` | `picture`, and the years `from`, `to` or both |
| `before` | `picture` and a later `other`, optionally by `at_least` (0 if left out) or `at_most` so many years |
| `same_occasion` | `picture` and `other`, which share a year and a place, but not their people |
| `age` | `picture`, `person` and `about`, optionally `give_or_take` (a fifth of the age if left out, and at least 1) |
| `shows` | `picture` and a `person` who is in it, so it isn't from before the year of their birth |
| `born` | `person`, and the years `from`, `to` or both |
| `place` | `picture`, and `one_of` up to ten places |
| `remark` | `picture`. It narrows nothing |

### Asks

An *ask* is a picture that's put before a relative. A *pick* is the one picture that the restorer has chosen to put first for a member.

| Route | What it does | Refusals |
|-|-|-|
| `GET /asks` | Lists up to five pictures for the caller, each with its `likelihood`, and whether it `is_picked` and `is_familiar` | |
| `POST /pictures/:id/unrecognized` | The caller passes on a picture, at the `version` that they were shown. It stays away until its years or places change, or someone they knew is newly named in it | 404 for an unknown picture, 409 `changed` for any but the present version, and 409 `quota` |
| `GET /pictures/:id/relatives` | Lists for the restorer up to ten relatives who have yet to answer, and whether each `is_asked` now | 403 for another relative, and 404 for an unknown picture |
| `PUT /members/:id/pick` | The restorer picks a `picture` for a member, in place of any other. The pick ends when they answer it or leave | 403 for another relative, 404 for an unknown member or picture, and 409 `cannot_ask` if one of the member's own clues names the picture, or a pass of theirs still keeps it away |
| `DELETE /members/:id/pick` | The restorer ends a member's pick | 403 for another relative, and 404 for an unknown member |

A relative is asked about a picture that could be from a year and a place in which they lived, or that's familiar to them. It `is_familiar` if it's picked for them, or if someone they knew is in it and it has more than five possible years. They aren't asked about one that a clue of theirs names, even a remark or a disputed clue. Nor are they asked about one that's down to one year and one place with no other within it, unless it's contested or picked for them.

Both lists put what's picked first, then what's familiar and then the rest, each group by `likelihood`. Equally likely pictures come in the order they were posted.

A `likelihood` is the share of a picture's possible years and places in which the relative was there to see it, so a familiar picture's may be 0. A year counts in full toward a place if they had a stay in it or in one around it, and otherwise half if they had any within it.

If a pass gets 409 `changed`, show the picture again. A pass with no body or no `version` applies to the picture as it is by then, which may not be what the relative saw.

### Limits

A family may have 1,000 members, 5,000 pictures, 2,000 people, 2,000 places in six levels, and 20,000 clues, of which 200 may be disputed. A member may pass 50,000 times, and a restorer may have 100 families. One more gets 409 `quota`.

A life may have 100 stays and 500 people they knew. A description may have 4,000 characters, a comment 2,000, and the name of a family, a person or a place 200. One more gets 400.

## What's proved, and what's tested

The proofs cover calls that return, and don't say how long one takes. They take the store's word for what it holds, and sign-in's for who is calling.

### Proved of the reasoning

These hold for the clues, places, lives, passes and picks that the reasoning is handed. Fetching those from the store, and turning its answers into replies, is only tested.

- **Years.** A picture or a birth is given exactly the years in which all of the accepted clues could be true together. Pictures run from 1826 to the year of posting, and births from 1700 to the year the person was added.
- **Places.** A picture is given exactly the places at which all of the accepted clues could be true together, including those about other pictures of its occasion.
- **People.** A person is in a picture just when an accepted `shows` or `age` clue names them both. The picture's earliest year isn't before their earliest year of birth, nor its latest before their latest.
- **Contradictions.** If the accepted clues agree, a new one is accepted just when it could be true along with them, so they go on agreeing. Otherwise it changes no years, places or people, and the clues named against it are accepted ones that really rule it out.
- **Corrections.** A move is found to cause a contradiction just when the accepted clues about places couldn't all be true after it. The clues that are named are accepted ones that really conflict.
- **What a relative may be asked about.** Any picture that's familiar to them, or could be from a year and place in which they lived, except:
  - one that a clue of theirs names;
  - one for which a pass of theirs holds;
  - one that's down to one year and one place with no other within it, unless it's contested or picked for them.
- **What they are asked about.** The first five of those, each once: a picked one, then the familiar ones and then the others, each group likeliest first.
- **Familiar and likely.** `is_familiar` and `likelihood` are as described under Asks. A picture that could be from anywhere gets a tenth of the share of its years in which they had a stay. Likelihoods are rounded up to a millionth.
- **Passes.** A pass holds just while the picture has the years and places that the pass kept, and nobody they knew is in it who wasn't then. One from before passes kept people goes by years and places alone. A picture can't come back just because the same places are listed another way, and a pass is read with its places where they now are.

### Proved of the routes

- **Who changes what,** on every route, and also checked on every write. Only a family's members change its pictures, people, places and clues, and only its restorer posts pictures or corrects a place. A clue, a pass or a life is saved only in its sender's name. A clue is withdrawn only by its author or the restorer, is never reworded, and names only its own family's pictures, people and places. No place or pass is deleted.
- **Who picks,** on every route, and also checked on every write. Only the restorer picks a picture, which is one of the family's and for one of its members. Only the restorer or that member can end a pick. It ends when the member leaves, or when a new clue or pass of theirs about that picture is saved.
- **What a pick changes.** Making or deleting a pick changes nothing that's stored but that member's pick. A picture's years, places and people come out the same whatever is picked.
- **Who reads.** The membership check lets in just a family's members, and refuses an outsider in the same way whatever is stored. No route can open a family's records without passing it, except that someone who is invited can learn the family's name. It's only tested that no route tells an outsider whether an id or a place's name exists.
- **Whose life is read.** The function that reads a stored life is only called for that member, or for the family's restorer. It's only tested that no reply to another relative depends on it in some other way.
- **Joining.** Only `POST /join` signs anyone up. While a code is set, it does so only for someone who gives that code.
- **Waiting.** All families' writes take turns, and no turn weighs more than one clue, however many disputes a withdrawal or a move reopens. The withdrawal or move itself can still time out.

### Checked, and not proved

Every change to a clue and every move of a place is checked for two things: that the family's accepted clues agree, and that each dispute names accepted clues that still stand. A change that would break either gets 500, and saves nothing.

### Only tested

**Everything around the proved reasoning** is only tested. That means reading the stored clues, places, lives, passes and picks, saving what the reasoning returns, and building the replies. The whole service is compared, after every step, with a slow model that tries every year and place. The model's family has nine pictures, nine people, four members and four places that move, but no chain of clues in it joins more than three pictures. The comparison covers these:

- **Clues.** It checks the default margin of an age, what a clue `narrowed`, and `is_contested`. No clue stays disputed without cause after a withdrawal or a move, and the places within a moved one go along, with their names.
- **Pictures.** It checks the order of a picture's `people`, and `?person=`. A `version` changes just when the years, places or people do, and a pass on another version changes nothing. A version is a SHA-256 hash, so two could only match by a collision.
- **Asks.** It checks the years of a relative's infancy, who in a picture they knew, what a pass keeps, the order of equally likely pictures, and a picture's list of relatives.
- **Picks.** One member's pick has no bearing on another's asks. A pick gets `cannot_ask` and ends just when it should, even with a pass that repeats an earlier one.

Other tests cover the rest:

- **Requests.** Valid requests are accepted, and lists come in pages. A correction's and a pick's refusals come in the order given above, and a member can't delete their own pick. A place clue, or a move that's refused, is shown with no needless clue against it.
- **Accounts.** `JOIN_CODE` and a request's `code` are read correctly, a short code stops the service from starting, and the code is never logged, saved or sent back. Logging out ends just that token. An account that can log in can be invited, over drawn names.
- **Names.** A refused name changes no place, and each place's full name and `within` agree with where the clues find it. A person's name is only added again as a namesake, however it's spelled, and even by two relatives at once.
- **Privacy.** Every route asks for membership before it tells anything. One test tries each route as another family, and another compares what outsiders are sent with and without a family's data. The first can't make up a `born` clue, and prints a note about that, so a third tries every kind of clue across families. A life names only the family's people, and is given back as it was sent, only to its member. A test compares all that two relatives are sent as a third's life differs. None of these measures timing.
- **Retries, races and crashes.** An outsider can't spoil a relative's retry, and someone who has left isn't sent old replies again. Requests at the same time don't interfere. An acknowledged clue, correction or pick survives a crash or a bad disk.
- **Older data.** It still opens, with its email addresses, commas, shared names and versions. A pass from before passes kept people holds whoever is in the picture.

It was measured by hand that correcting a place with nearly 2,000 others within it held up all writes for 30 ms with the longest names in ASCII, and 0.6 s with the slowest names that were tried.

## Working on it

`stet prove` proves the claims, and `stet test --scripts` runs the tests. src/scenes/ has the tests of the whole service, with a file for each subject, and src/model.tests has the slow model. The scripts in test/ try the built program on large families and on older data, and slow/full_family.sh fills a family to its limits.
