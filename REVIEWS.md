# Reviews

## 2027-01-09, of commit 69e3d01

**No bug was found.** Some gaps could still hurt a user, and are listed below for the owner.

### What was tried, on the built server

- A separate model, over 12,350 random steps: every kind of clue, withdrawals, moves, renames, lives, passes, picks, leaving and 30 kills. Chains had up to eight clues. Years, places, people, disputes, `narrowed`, asks, relatives and pages all agreed.
- Eight callers at once, sending 24,000 clues, withdrawals, moves, picks, removals and reads. None got a 5xx, nothing acknowledged was lost in a kill, and no clue stayed disputed without cause.
- Strangers, people who are only invited, repeats, a logout across a restart, and wrong, short and empty join codes.
- The edges of years and ages, misspelled fields, huge ids, bad cursors, odd Unicode names and README's first session.
- Data from the first build (d241cd0), which opened with its pass still holding. A data file cut short, and a second server on the same data, were both refused.
- 4,990 pictures with 18,000 clues that agree (about 30 ms for a clue, asks, relatives or a pick), 50,000 passes by one member, and a 41 MB contradiction.

### For the owner to decide, worst first

Each of these was seen. All but the third are named in README.md or NOTES.md, at least in part.

1. **A pass can land on evidence that the relative never saw.** Ann fetches her asks, and sees a picture that could be from any year and place. Rita then narrows it to Cork, 1955 to 1957, where Ann lived. Ann answers "I don't recognize it" from her old list, and isn't asked about the narrowed picture. Picking it for her gets 409 `cannot_ask`, and a pass can't be taken back. Should a pass say which evidence it answers?
2. **A pick can't undo a pass, and may wait unseen.** Bob passes on a picture from 1920 to 1930, and picking it for him gets 409 `cannot_ask`. Rita narrows it to 1925 or before, picks it (204), and withdraws that clue. Bob is asked nothing, and the picture lists no relatives, so nothing shows that the pick exists. It's first in his asks again at the next change of years. These are NOTES.md's two open questions on picks.
3. **Sending a place back as it was read moves it, and nothing shows that.** With Cork within Ireland, `GET /places` gives the name "Cork, Ireland" and no `within`. A `PUT` of that same name gets 200 and moves Cork to the top level, as README.md says, but the list of places reads just as before. A clue that a picture from Ireland is from "Cork, Ireland" is then disputed. Should a place's reply say what it's within?
4. **A steady stream of clues blocks moves and withdrawals.** In the family of 18,000 clues, one member posted remarks back to back, 30 to 40 a second. Moving a place that no clue names got 503 after 30 s. So did withdrawing a clue with one dispute, which took 44 ms once the remarks stopped. At five remarks a second both worked, in 0.6 s at most.
5. **One member can make a withdrawal time out even in a quiet family.** Rita says that a picture is from West, and Ann disputes that 200 times with East. Ann then gives 36 clues that leave it in West's one farm or any of 108 parts of East (`divided_field` in test/slow_withdrawal.py), and repeats "West or East" 19,000 times. Withdrawing Rita's clue got 503 after 30 s, on both tries. With 6,000 repeats it took 20 s. No real family would send this, but NOTES.md only warns of a timeout while clues keep arriving.
6. **One member can use up the family's 200 disputes.** Bob posts 200 disputed clues and is removed, and they stay. Ann's contradictory clue then gets 409 `quota`, so it's neither kept nor shown, until Rita withdraws some of Bob's, one at a time.

## 2027-01-09, a second review, of commit f341b05

**One bug was found.** This review looked where the one above didn't, and its six gaps are still open.

### The bug

1. **A relative who joins under their email address can never be invited.**
   - **Input.** Rita joins and starts a family. Ann sends `POST /join` with `{"name": "ann@example.com", "password": "a long password"}`, and gets 200 and a token. Rita sends `POST /families/:family/invitations` with `{"name": "ann@example.com"}`.
   - **The right answer** is 201, since README.md says that the restorer "invites an account, by its `name`", and puts no limit on names. If such a name isn't wanted, it's the join that should be refused.
   - **What it did.** Rita gets 404 `not_found`, "nobody has that name", though Ann can log in under it and start a family, and a second join gets 409 `taken`. Ann's acceptance gets 404. No route lets her into Rita's family or changes her name, so she needs a second account, and nothing tells either of them why.
   - It's the same with `JOIN_CODE` set and after a restart, and for "Bob.Byrne@example.org", "ann@home" and "Ann @ Cork". "ann.byrne" and "@ann" can be invited.

### What was tried, on the built server

- Account names with spaces, accents, other scripts and an `@`, through joining and being invited. Odd values of `JOIN_CODE` and `code`.
- 42,000 random clues about years in families of up to 30 pictures, against a separate solver. Every status agreed, and each of the 14,065 chains, of up to 15 clues, did rule its clue out.
- Eight copies at once of a clue, a withdrawal or a move, under one idempotency key. Each was done once, and all eight succeeded. A key was also repeated after a kill, by another caller, and with another body.
- One data folder taken through four earlier builds (97d4365, fb1376b, 63cdd0e, 6b6ac80) and this one, with writes in each. Nothing was lost, and passes and retries held. Going back a build went as README.md says.
- A data file that can't grow (507, and nothing acknowledged was lost), and a data folder that's copied while in use, replaced while in use (503), or reached through a link.
- 200 disputes that each name a chain of 5,000 clues, and outlast a move and a withdrawal (0.4 s each).
- Up to 300 relatives asking and answering without pause, in a family of 5,000 pictures. With 64, nothing failed. With 300, five of 1,727 asks got 503, and another family's writes waited up to 5 s.
- Repeated and foreign fields, ids of the wrong kind, another family's cursor, and odd paths. Four nested places, each named with 200 musical symbols, got 413, which no real name would.

### For the owner to decide, worst first

Each of these was seen.

1. **Any member can work out where and when another has lived.** Bob dates and places a picture, reads Ann's `likelihood` in its relatives, and withdraws his clues. Repeating that gave him her three stays, to the year, in under a second, and left no clue behind. README.md says that a life is given back only to its member, and NOTES.md only warns that `knew` can be inferred. Should only the restorer see a picture's relatives?
2. **One member can use up the family's places and people for good.** Bob adds places and people until there are 2,000 of each, which takes a second, and is removed. Rita then gets 409 `quota` for any new place or person. Neither can be deleted. A place can at least be renamed and used again, but a person can't.
3. **A person who is added twice stays two people, and nothing says so.** Two people are added as "Rose". One is born in 1950 and is known to Ann, and the other looks about six in a picture. The picture stays at 1826 to 2027, and Ann isn't asked about it. The only way out is to withdraw the clues about one Rose, and give them again about the other. Should the restorer be able to merge people?
4. **A chain can have a needless clue for a reason that NOTES.md doesn't give:** the rest already put a picture in the future. Post A, B, C and D. Say that A is from 1960 or later, B is from 2000 or later, A and B are of one occasion, and C is at least 40 years before D. "A is at least 30 years before C" is then disputed, and is shown against the last three of those, though it's ruled out without the one about D. That happened in 29 of the 14,065 chains. The dispute itself is right, so I didn't count it as a bug.
