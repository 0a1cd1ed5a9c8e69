# Notes

## Open questions
None.

## Rules that must always hold
1. Whichever part reaches me, it tells me the incident number and where to meet.
2. I get every coordinate and every hazard in full, each on one page.
3. I'm never sent an abbreviation that could mean two things.
4. A callout that fitted before looks exactly as it did, byte for byte.
5. My pager never cuts a page off, and the station's display reads each page as it was meant.
6. No detail, and no word of one, is left out without the dispatcher being told.
7. A detail is never left out to make room for a less important one.
8. A negation that one part could hold is never divided between parts. If a callout runs out of room in nine parts, or 99 and so on, and packs into that many once room is left for a wider part number, then "could hold" goes by the room beside that number. With `--trim`, from the first detail that can't be sent whole, it goes by the room beside the flag.
9. Whenever a negation is divided, the dispatcher is told.
10. No trouble with the abbreviations stops a callout, or lets an abbreviation with two meanings through.
11. A detail that has its place on the parts is never withdrawn because its negation was divided.
12. A spaced number that one part could hold reaches me on one part, if its detail is sent. "Could hold" is as in rule 8, and the rules for negations come first.
13. With `--trim`, if a part shows me a detail while a more important one is trimmed or omitted, that part has the flag. A flag always names the kind of the most important detail that's incomplete.
14. With `--trim`, each detail reaches me whole, or as its first whole clauses and `(+)`, or not at all.
15. With `--trim`, the details that rank above the first one omitted without it still reach me whole.
16. `--trim` never makes a callout refused, and changes nothing if nothing would be omitted.
17. A phrase that our own table lists never reaches me as an abbreviation that only the region gives for it, whatever its apostrophes or invisible characters.
18. Without `--local-abbreviations`, the pages, the reports and the exit code are as they were before that option. This gives way to rules 19 and 20, and to the rules on where a cut's clauses end, which phrases are the same, and how a long coordinate or hazard is shown.
19. Reading the parts in order, I meet no other detail of the same kind between two pieces of one detail.
20. A phrase with an abbreviation to use is passed over only for an overlapping one with at least as many words.

## Other rules
- As in the old formatter, each run of spaces and control characters becomes one space, even in a hazard, and a blank coordinate, hazard or detail is dropped with no report.
- A callout is refused if a coordinate or a hazard can't fit on one part beside the heading. The message says how many bytes to remove, from the longest one or from the meeting point.
- There's no limit on parts without `--max-parts`. Coordinates and hazards go past even that, with a warning.
- Coordinates and hazards are packed in the order given. So they may go past the limit, or be refused for want of room beside a tenth part's number, when another order would have fitted.
- The kinds rank as casualty, situation, access, equipment, weather, contact, note. Details of one kind rank in the order that they were given.
- Each field goes in the first part that has room and that rule 19 allows, so a short, minor detail may come before a long, important one, or be sent when that one can't be. The parts aren't always the fewest possible.
- A part number takes room, and more from the tenth part on. If that would squeeze out a coordinate, a hazard or a more important detail, there are fewer parts instead, and lesser details are omitted even without `--max-parts`.
- Every part is given the room of the one with the widest number. So a negation or a spaced number that would just fit beside `9/9` is divided if there's a tenth part. The four bytes for a flag have to be free in that room too.
- A detail is cut up only if no part could hold it whole. It goes on consecutive parts, is cut after a clause where room allows and never inside a word, and without `--trim` is sent in full or not at all.
- For a cut, clauses end just where they do for `--trim`. An abbreviation's own punctuation ends none, though a cut between words may still fall after it.
- With `--trim`, the reason for omitting the first incomplete detail goes by a part's whole room. For later ones it goes by the room beside the flag, so "a word is too long" can be said of a word that would fit without one.
- `+` is used as an abbreviation like any other, and a typed `(+)` is sent as typed. The trim mark follows a clause's punctuation with no space, on a part that has the flag.
- Flags don't count when layouts are compared. So a single page with no room for a flag is sent rather than two flagged parts that carry no more.
- A negating word is one even if no space sets it apart, as in "pulse:none", "cold,not" or "is--not". One that's joined on by a single hyphen or apostrophe isn't, as in "no-one" or "Pas-de-Calais".
- An abbreviation that stands for any word of a negation is wholly inside that negation. One that spans two negations makes them one.
- An abbreviation can make a negation begin or end inside a spaced number, as "0 resp" for "no response" does in "aged 45 0 resp". They go on one part if that could hold them all. Otherwise the number may be divided, with no warning.
- Around a spaced number, punctuation is whatever Unicode calls that, so `-`, `*` and `#` count, but `£` and `<` don't. Two capitals aren't part of the number if punctuation or `+` sets them apart from it, as in "NN: 166 712" or "UK +44 7700".
- Only `coordinates` and `hazards` are always sent as typed. A grid reference or a danger inside a detail may be abbreviated, or omitted with that detail.
- A phrase matches whole words in any case, even in a name. Punctuation around it is kept, so a phrase in the table that begins or ends with punctuation never matches. A hyphenated word is one word.
- An invisible character in or beside a phrase goes when that's abbreviated, unless punctuation comes between them. A word that has nothing else doesn't count as one.
- As for second meanings, `ʼ` is an apostrophe but not punctuation. So at either end of a phrase it's part of that phrase, where `'`, `‘` and `’` aren't.
- Of a phrase's safe abbreviations, the shortest is used, and only if it's shorter than the phrase. One that isn't safe is passed over with no message.
- A phrase that's spelled out in a detail, since its abbreviation would mislead there, has no abbreviation to use in that detail. So rule 3 comes before rule 20.
- One word of a longer abbreviation is compared only with the table's other abbreviations. So "No gly" is sent for "north gully" beside a typed "no pulse", unless the table has `en,no,no`.
- Rule 3 comes before rule 7. If a note has "FX" in it, `fx` isn't used for "fracture" anywhere in the callout, even if that note is omitted, and even if a casualty is then too long to send.
- A meaning in another language isn't a second meaning.
- A language's name is compared ignoring case, invisible characters and the spaces around it. One with no abbreviations gets a warning and unabbreviated pages.
- A second meaning may be in either table, even in a regional row that the local table overrides, since a reader may know that row.
- A longer regional phrase wins over a local one inside it or overlapping it. So with a local `en,fracture,fracture` and a regional `en,open fracture,open fx`, the team gets `open fx`.
- A local phrase that's spelled out may still have its words abbreviated. So with a local `en,north gully,north gully` and a regional `en,north,N`, the team gets `N gully`, unless that's the region's abbreviation for "north gully" (rule 17).
- If none of a phrase's local abbreviations is safe, the region's isn't used instead.
- Trouble with either table means that neither is used, by rules 10 and 17. The one warning is about the first trouble, and the regional table is read first.
- A callout waits for each table until the read ends, however long that takes.
- A row of the table with a blank language is damage, unless all its cells are empty.
- In a report on standard error, a mark that changes the direction of text is shown as U+FFFD.
