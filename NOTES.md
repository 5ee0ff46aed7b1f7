# Notes

## Open questions about the spec

- **Who accepts a clue?** The spec doesn't say. A clue is accepted as it arrives, unless it contradicts accepted ones. The earlier clue then stands until its author or the restorer withdraws it.
- **How are pictures sent?** Each relative fetches their own short list, which is chosen afresh every time. No mail is sent.
- **How is a comment understood?** The relative says what kind of clue it is, and gives its numbers. Their own words are kept and shown, but not interpreted.

## Rules that must always hold

1. A picture's years satisfy every accepted clue, including those inherited through other pictures, and no year that the clues allow is left out.
2. A picture's places satisfy every accepted clue about it, or about another picture of the same occasion, even after a place is corrected.
3. Clues that contradict each other are shown together, and are never averaged. No clue is disputed without cause, or stays so after a withdrawal or a correction.
4. No picture is from before the birth of someone in it, and only accepted clues put a person in a picture.
5. A picture that I didn't recognize comes back only if its years or places have changed, or someone I knew has since been named in it. Correcting a place is no exception.
6. When I say which version I didn't recognize, my answer is never saved against other years, places or people.
7. I'm asked about five pictures at most, each once. Any that's picked for me comes first, then the familiar ones and then the others, each by likelihood. So an unfamiliar picture never keeps out a familiar one that I could be asked about.
8. Only the restorer picks a picture for someone, and a pick never changes a picture's years, places or people, or anyone else's asks.
9. Nobody outside my family sees or changes its pictures, its clues, where I've lived or whom I knew, and nobody answers in my name.
10. Nothing that a member other than the restorer is sent depends on another member's life.
11. While a code is set, nobody joins without it.
12. Anyone who can log in can be invited by that name.

## Other rules

### Clues

- Someone who is six was born six or seven calendar years ago, so "about six" puts a picture five to eight years after the birth.
- A disputed clue is shown with one chain of clues that rules it out. If there are several, the next appears once that one is broken. Rarely, a chain of years has a clue that isn't needed, because the rest already put a picture before 1826 or in the future, or a birth before 1700.
- Disputed clues are weighed again, oldest first, when a clue that kept them out is withdrawn. So are those that bear on places, when a place is moved. An accepted clue stays accepted until it's withdrawn.
- In a large family that weighing can take some seconds. Nobody else waits for it, and it starts over if another of the family's clues comes or goes meanwhile, or another place is moved. So in a huge family whose clues keep arriving, it could time out, and change nothing. With thousands of contrived clues about places, a withdrawal can time out even in a quiet family.

### Asks

- A relative counts as remembering from the year they turn four, if they've given their year of birth.
- Any number of relatives may be asked about one picture, so one who never answers holds nobody up.
- Relatives who tie in a picture's list come in no promised order, and it stops at ten even if the picture is picked for more.

### Passes

- A pass keeps the years, the places and everyone that the picture was shown with. It holds whenever the picture has those years and places, even if a withdrawal has restored them, and nobody is in it whom the relative knew but the pass lacks. Two passes don't add up to one. One that was saved before passes kept people goes by years and places alone.
- Whom they knew is read from their life as it now is. So adding someone to `knew` brings a picture back if that person was named in it after the pass, and not if before.
- A pass is read with its places where they now are, so one on "Cork or Ireland" holds for "Ireland" while Cork is within it. A pass that's made while Cork is within Ireland is on "Ireland" alone, whatever the clue said. It holds for "Ireland" wherever Cork goes, but not for the "Cork or Ireland" that moving Cork out may leave.
- A `version` of null counts as left out, and one picture's version is never another's.

### Picks

- The restorer may pick for themselves.
- A pick ends for good when the member passes on that picture, or gives a clue that names it, as `picture` or as `other`. A clue or a pass that's refused ends nothing.
- If an earlier pass comes to hold after a pick, the pick waits. The member isn't asked about the picture or listed among its relatives, and it comes first again once the pass stops holding.

### Members and what they store

- Members are trusted. One can use up the family's disputes, places or people, and those stay when that member is removed. Anyone who has the join code is trusted too, so an account has no limit on its bytes or writes.
- When a member leaves or is removed, their life and their pick are deleted, and their clues and their passes are kept. A repeat of any write that they sent before, to any family, then gets 409 `already_done`. An invitation that's canceled or turned down has no such effect.
- `knew` is given back to its member as it was sent, with its order and its repeats, which count toward the 500. A life that was sent without it has none, which means nobody.
- Pictures and people can't be edited or deleted, and nor can a family or an account. Places can't be merged or deleted, and people can't be merged.

### Requests

- A wrong or missing join code gets the same 403 whatever name and password come with it.
- A pass, a pick or a place whose body can't be read gets 400 ahead of its other refusals, as does a place's name of over 200 characters.
- Only "," counts as a comma in a place's name.
- A page of pictures ends before its `limit` once it's large, as it may with crowded pictures, and its `next` goes on from there.
