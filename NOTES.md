# Notes

## Rules that must always hold
1. Whichever part reaches me, it tells me the incident number and where to meet.
2. I get every coordinate and every hazard in full, each on one page.
3. I'm never sent an abbreviation that could mean two things. No trouble with a table lets one through, or stops a callout.
4. A callout that fitted before looks exactly as it did, byte for byte.
5. My pager never cuts a page off, and the station's display reads each page as it was meant.
6. No detail, and no word of one, is left out without the dispatcher being told.
7. A detail is never left out to make room for a less important one.
8. A negation or a spaced number that one part could hold is never divided between parts. Where the two clash, the negation comes first. If a callout runs out of room in nine parts, or 99 and so on, and packs into that many once room is left for a wider part number, then that layout is sent, and only there, "could hold" goes by the room beside the wider number. With `--trim`, from the first detail that can't be sent whole, it goes by the room beside the flag.
9. Whenever a negation is divided, the dispatcher is told. A detail that has its place on the parts is never withdrawn for that.
10. Reading the parts in order, I meet no other detail of the same kind between two pieces of one detail.
11. With `--trim`, each detail reaches me whole, or as its first whole clauses and `(+)`, or not at all.
12. With `--trim`, if a part shows me a detail while a more important one is trimmed or omitted, that part has the flag. A flag always names the kind of the most important detail that's incomplete.
13. `--trim` never makes a callout refused, and changes nothing if nothing would be omitted. The details that rank above the first one omitted without it still reach me whole.
14. A phrase that our own table lists never reaches me as an abbreviation that only the region gives for it, whatever its apostrophes or invisible characters.
15. A phrase with an abbreviation to use is passed over only for an overlapping one with at least as many words.

## Other rules
These are the ones that neither SPEC.md nor README.md gives.

### Pages and reports
- As in the old formatter, each run of spaces and control characters becomes one space, even in a hazard, and a blank coordinate, hazard or detail is dropped with no report.
- Only `coordinates` and `hazards` are always sent as typed. A grid reference or a danger inside a detail may be abbreviated, or omitted with that detail.
- A refusal says how many bytes to remove, from the longest coordinate or hazard or from the meeting point.
- Since coordinates and hazards keep their order, they may be refused for want of room beside a tenth part's number when another order would have fitted.
- Details of one kind rank in the order that they were given.
- Each field goes in the first part that has room and that rule 10 allows, so a short, minor detail may come before a long, important one, or be sent when that one can't be. The parts aren't always the fewest possible.
- A part number takes room, and more from the tenth part on. If that would squeeze out a coordinate, a hazard or a more important detail, there are fewer parts instead, and lesser details are omitted even without `--max-parts`.
- Every part is given the room of the one with the widest number. So a negation or a spaced number that would just fit beside `9/9` is divided if there's a tenth part. The four bytes for a flag have to be free in that room too.
- In a report on standard error, a mark that changes the direction of text is shown as U+FFFD.

### Cuts and trims
- A detail is cut up only if no part could hold it whole. It's cut after a clause where room allows, and never inside a word. Clauses end just where they do for `--trim`, though a cut between words may still fall after an abbreviation's own punctuation.
- A negating word is one even if no space sets it apart, as in "pulse:none", "cold,not" or "is--not". One that's joined on by a single hyphen or apostrophe isn't, as in "no-one" or "Pas-de-Calais".
- An abbreviation that stands for any word of a negation is wholly inside that negation. One that spans two negations makes them one.
- An abbreviation can make a negation begin or end inside a spaced number, as "0 resp" for "no response" does in "aged 45 0 resp". They go on one part if that could hold them all. Otherwise the number may be divided, with no warning.
- Around a spaced number, punctuation is whatever Unicode calls that, so `-`, `*` and `#` count, but `£` and `<` don't. Two capitals aren't part of the number if punctuation or `+` sets them apart from it, as in "NN: 166 712" or "UK +44 7700".
- With `--trim`, the reason for omitting the first incomplete detail goes by a part's whole room. For later ones it goes by the room beside the flag, so "a word is too long" can be said of a word that would fit without one.
- Flags don't count when layouts are compared. So a single page with no room for a flag is sent rather than two flagged parts that carry no more.

### Abbreviations
- A row of the table with a blank language is damage, unless all its cells are empty.
- A language's name is compared ignoring case, invisible characters and the spaces around it.
- A phrase matches whole words in any case, even in a name. Punctuation around it is kept, so a phrase in the table that begins or ends with punctuation never matches. A hyphenated word is one word.
- An invisible character in or beside a phrase goes when that's abbreviated, unless punctuation comes between them. A word that has nothing else doesn't count as one.
- As for second meanings, `ʼ` is an apostrophe but not punctuation. So at either end of a phrase it's part of that phrase, where `'`, `‘` and `’` aren't.
- Of a phrase's safe abbreviations, the shortest is used, and only if it's shorter than the phrase. One that isn't safe is passed over with no message.
- One word of a longer abbreviation is compared only with the table's other abbreviations. So "No gly" is sent for "north gully" beside a typed "no pulse", unless the table has `en,no,no`.
- Rule 3 comes before rule 7. If a note has "FX" in it, `fx` isn't used for "fracture" anywhere in the callout, even if that note is omitted, and even if a casualty is then too long to send.
- Rule 3 also comes before rule 15. A phrase that's spelled out in a detail, since its abbreviation would mislead there, has no abbreviation to use in that detail.
