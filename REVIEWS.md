# Reviews

## 2027-01-09, of commit 69e3d01

**No bug was found.** Some gaps could still hurt a user, and are listed below for the owner.

### What was tried, on the built server

- A separate model, over 12,350 random steps: every kind of clue, withdrawals, moves, renames, lives, passes, picks, leaving and 30 kills. Chains had up to eight clues. Years, places, people, disputes, `narrowed`, asks, relatives and pages all agreed.
- Eight callers at once, sending 24,000 clues, withdrawals, moves, picks, removals and reads. None got a 5xx, nothing acknowledged was lost in a kill, and no clue stayed disputed without cause.
- Strangers, people who are only invited, repeats, a logout across a restart, and wrong, short and empty join codes.
- The edges of years and ages, misspelled fields, huge ids, bad cursors, odd Unicode names and README's first session.
- Data from the first build (d241cd0), which opened with its pass still holding. A data file cut short, and a second server on the same data, were both refused.
- 4,990 pictures with 18,000 clues that agree (about 30 ms for a clue, asks, relatives or a pick), 50,000 passes by one member, and a 41 MB contradiction.

### For the owner to decide, worst first

Each of these was seen. All but the third are named in README.md or NOTES.md, at least in part.

1. **A pass can land on evidence that the relative never saw.** Ann fetches her asks, and sees a picture that could be from any year and place. Rita then narrows it to Cork, 1955 to 1957, where Ann lived. Ann answers "I don't recognize it" from her old list, and isn't asked about the narrowed picture. Picking it for her gets 409 `cannot_ask`, and a pass can't be taken back. Should a pass say which evidence it answers?
2. **A pick can't undo a pass, and may wait unseen.** Bob passes on a picture from 1920 to 1930, and picking it for him gets 409 `cannot_ask`. Rita narrows it to 1925 or before, picks it (204), and withdraws that clue. Bob is asked nothing, and the picture lists no relatives, so nothing shows that the pick exists. It's first in his asks again at the next change of years. These are NOTES.md's two open questions on picks.
3. **Sending a place back as it was read moves it, and nothing shows that.** With Cork within Ireland, `GET /places` gives the name "Cork, Ireland" and no `within`. A `PUT` of that same name gets 200 and moves Cork to the top level, as README.md says, but the list of places reads just as before. A clue that a picture from Ireland is from "Cork, Ireland" is then disputed. Should a place's reply say what it's within?
4. **A steady stream of clues blocks moves and withdrawals.** In the family of 18,000 clues, one member posted remarks back to back, 30 to 40 a second. Moving a place that no clue names got 503 after 30 s. So did withdrawing a clue with one dispute, which took 44 ms once the remarks stopped. At five remarks a second both worked, in 0.6 s at most.
5. **One member can make a withdrawal time out even in a quiet family.** Rita says that a picture is from West, and Ann disputes that 200 times with East. Ann then gives 36 clues that leave it in West's one farm or any of 108 parts of East (`divided_field` in test/slow_withdrawal.py), and repeats "West or East" 19,000 times. Withdrawing Rita's clue got 503 after 30 s, on both tries. With 6,000 repeats it took 20 s. No real family would send this, but NOTES.md only warns of a timeout while clues keep arriving.
6. **One member can use up the family's 200 disputes.** Bob posts 200 disputed clues and is removed, and they stay. Ann's contradictory clue then gets 409 `quota`, so it's neither kept nor shown, until Rita withdraws some of Bob's, one at a time.
