# Notes

## Open questions about the spec

- **Who accepts a clue?** The spec doesn't say. A clue is accepted as it arrives, unless it contradicts accepted ones. The earlier clue then stands until its author or the restorer withdraws it.
- **What is a picture's evidence?** It's taken to be the picture's possible years and places. A comment that changes neither doesn't bring the picture back to someone who didn't recognize it.
- **How are pictures sent?** Each relative fetches their own short list, which is chosen afresh every time. No mail is sent.
- **How is a comment understood?** The relative says what kind of clue it is, and gives its numbers. Their own words are kept and shown, but not interpreted.

## Rules that must always hold

1. A picture's years satisfy every accepted clue, including those inherited through other pictures, and no year that the clues allow is left out.
2. A picture's places satisfy every accepted clue about it, or about another picture of the same occasion.
3. Clues that contradict each other are shown together. They're never averaged, and a clue is never disputed without cause.
4. I'm not asked again about a picture that I didn't recognize, unless its evidence has changed.
5. I'm only asked about a few pictures at a time, and they're the ones that I'm likeliest to remember.
6. Nobody outside my family sees or changes its pictures, its clues or where I've lived, and nobody answers in my name.
