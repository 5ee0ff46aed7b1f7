# Notes

## Open questions about the spec

- **Who accepts a clue?** The spec doesn't say. A clue is accepted as it arrives, unless it contradicts accepted ones. The earlier clue then stands until its author or the restorer withdraws it.
- **How are pictures sent?** Each relative fetches their own short list, which is chosen afresh every time. No mail is sent.
- **How is a comment understood?** The relative says what kind of clue it is, and gives its numbers. Their own words are kept and shown, but not interpreted.

## Rules that must always hold

1. A picture's years satisfy every accepted clue, including those inherited through other pictures, and no year that the clues allow is left out.
2. A picture's places satisfy every accepted clue about it, or about another picture of the same occasion.
3. Clues that contradict each other are shown together. They're never averaged, and a clue is never disputed without cause.
4. A picture that I didn't recognize comes back only if its evidence has changed: its years or places have, or someone I knew has since been named in it.
5. I'm asked about five pictures at most, each once. After any that's picked for me, they're the ones that I'm likeliest to remember: the familiar ones, and then the others, each by likelihood.
6. Nobody outside my family sees or changes its pictures, its clues, where I've lived or whom I knew, and nobody answers in my name.
7. After a place is corrected, every picture's places still satisfy every accepted clue, and no clue stays disputed without cause.
8. Correcting a place never brings back a picture that I didn't recognize, unless its evidence has changed.
9. While a code is set, nobody joins without it.
10. No picture is from before the birth of someone in it, and only accepted clues put a person in a picture.
11. I'm never asked about an unfamiliar picture while a familiar one that I could be asked about is left out.
12. Only the restorer picks a picture for someone.
13. A pick never changes a picture's years, places or people, or anyone else's asks.
14. Anyone who can log in can be invited by that name.
15. When I say which version I didn't recognize, my answer is never saved against other years, places or people.
16. Nothing that a member other than the restorer is sent depends on another member's life.

## Other rules

- No picture is from before 1826 or after the year it was posted, and no birth is from before 1700 or after the year that the person was added. A clue that's impossible by itself gets 422.
- Someone who is six was born six or seven calendar years ago, so "about six" puts a picture five to eight years after the birth.
- A person is in a picture just when an accepted `shows` or `age` clue names them both. Being in one picture of an occasion doesn't put them in the others, and `narrowed` speaks only of years and places.
- When a clue is withdrawn, those that it kept out are weighed again, oldest first. A clue that's accepted stays accepted until it's withdrawn.
- When a place is moved, the disputed clues that bear on places are weighed again, oldest first. Renaming a place changes no dispute.
- In a large family either weighing can take some seconds. Nobody else waits for it, and it starts over if another of the family's clues comes or goes meanwhile, or another place is moved. In a huge family whose clues keep arriving, it could then time out, and change nothing.
- Only "," counts as a comma in a place's name. A body that can't be read gets 400 first, as does a name of over 200 characters.
- A disputed clue is shown with one chain of clues that rules it out. If there are several, the next appears once that one is broken. Rarely, a chain of years has a clue that isn't needed, because the rest already put a picture before 1826 or a birth before 1700.
- A pass whose body can't be read gets 400, ahead of its other refusals. 409 `changed` comes after 404 and before `quota`. A `version` of null counts as left out, and one picture's version is never another's.
- If a withdrawal restores evidence that someone has already passed on, they aren't asked again.
- A pass keeps everyone who was in the picture. It holds while the picture has its years and places, and nobody in it whom the relative knew but the pass lacks. Two passes don't add up to one.
- Whom they knew is read from their life as it now is. So adding someone to `knew` brings a picture back if that person was named in it after the pass, and not if before.
- A pass from before passes kept people goes by years and places alone, whoever is in the picture.
- A pass is read with its places where they now are, so one on "Cork or Ireland" holds for "Ireland" while Cork is within it. Passing again on "Ireland" is a second pass, which still holds if Cork is moved out.
- A pass keeps the places that the picture was shown with. So if a clue said "Cork or Ireland" while Cork was within Ireland, the pass is on "Ireland", and moving Cork out brings the picture back.
- A relative isn't asked about a picture that one of their own clues names, even a disputed clue or a remark.
- Nobody is asked about a picture that's down to one year and one place that has no other within it, unless it's in a contradiction or is picked for them.
- A picture is familiar to a relative if it's picked for them, or if someone they knew is in it and it has more than five possible years. They're asked about it whenever and wherever it was taken, so its likelihood may be 0.
- A relative counts as remembering from the year they turn four, if they've given their year of birth. Someone who has recorded no stays is asked only about familiar pictures.
- A year's stay in Ireland or in Cork counts in full toward a picture from Cork. Stays in Cork and Dublin, however many, count half toward one from Ireland. A picture that could be from anywhere counts a tenth as much as one from a place where they lived.
- A picture lists ten relatives at most, even if it's picked for more: those for whom it's picked, then those to whom it's familiar, and then the others, each by likelihood. Those who tie come in no promised order.
- A member has one pick at most, and the restorer may pick for themselves. It ends for good when the member passes on that picture, or gives a clue that names it, as `picture` or as `other`. A clue or a pass that's refused ends nothing.
- If an earlier pass comes to hold after a pick, as when a withdrawal restores its evidence, the pick waits. The member isn't asked about the picture or listed among its relatives, and it comes first again once the pass stops holding.
- A pick whose body can't be read gets 400, ahead of its other refusals.
- Equally likely pictures are shown in the order they were posted. Any number of relatives may be asked about one picture, so one who never answers holds nobody up.
- Where people have lived and whom they knew decide only who is asked. Neither narrows a picture.
- `knew` is given back to its member as it was sent, with its order and its repeats, which count toward the 500. A life that was sent without it has none, which means nobody. `stays` is needed even if it's empty.
- A page of pictures ends before its `limit` once it's large, as it may with crowded pictures, and its `next` goes on from there.
- The reply to posting a picture has only its `id` and `description`, with no years, places or people.
- When a member leaves or is removed, their stays, whom they knew and their pick are deleted. Their clues and their passes are kept. The restorer can't leave.
- After a member leaves or is removed, a repeat of any write that they sent before, to any family, gets 409 `already_done`. An invitation that's canceled or turned down has no such effect.
- Pictures and people can't be edited or deleted, and nor can a family or an account. Places can't be merged or deleted, and people can't be merged.
- A wrong or missing code gets the same 403 whatever name and password come with it. Accounts that exist need no code to log in, and code holders are trusted, so an account has no limit on its bytes or writes.
