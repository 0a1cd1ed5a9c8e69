# Reviews

## 2027-01-08, of commit dccb098

### What was tried
All of it went through the built program.
- 2,000 random callouts, each with and without `--trim`, read back by the old parser: page sizes, hazards, every word sent or reported, the reasons given, and the flags. None failed.
- 2,000 random pairs of tables with overlapping phrases, looking for the region's abbreviation for a local phrase, or one for something else. None failed. About 45 more cases were made by hand.
- About 40 local tables that were damaged, cut short, or odd in their encoding, columns or spelling. Also a table that's a link, a loop of links, a folder or a pipe.
- Odd JSON, a callout cut short or given twice, the program piped into itself, closed and full outputs, an empty environment, and the largest and smallest limits.
- Size: 5,000 rows with a 300-word detail take 0.2 s, and 500 rows with 100,000 words take 9 s.

### Bugs
**1. A shorter phrase beats a longer one that overlaps it, if it starts first.** It's minor: nothing false is sent, and the dispatcher is told of any omission. But it can cost a detail that would have fitted.

Each table has the usual header and one row:

    region.csv: en,suspected fracture,susp fx
    local.csv:  en,fracture of the lower left leg,L tib fx

Run this callout with `--abbreviations region.csv --local-abbreviations local.csv --language en --max-parts 1`:

    {"incident": "7", "meeting_point": "car park", "details": [{"kind": "casualty",
     "text": "woman of 34, cold and wet, suspected fracture of the lower left leg, conscious"}]}

The right answer is this page, which the local table alone gives. The ticket, README.md and NOTES.md all say that the longest phrase wins, and the first two add "whichever table it's in". None makes an exception for phrases that overlap.

    #7|M:car park|C:woman of 34, cold and wet, suspected L tib fx, conscious

The program printed `#7|M:car park`, and reported `omitted casualty (no room)`. Without `--max-parts` it took two parts, and sent `susp fx of the lower left leg`. It does the same with both rows in the regional table alone, where rule 18 in NOTES.md says that the pages must stay as they were.

### For the owner to decide
Each of these was seen, and could hurt a user. They aren't counted as bugs, since README.md, NOTES.md or the ticket allows for them. Where a page size is given, the incident is `7` and the meeting point `hut`.

The local table:
1. **An overridden abbreviation still arrives inside a longer regional phrase.** A local `en,fracture,fracture` with a regional `en,open fracture,open fx` sends `open fx`. A new edition can add such a row unnoticed, and it strains the ticket's "never reaches me".
2. **Spelling out a local phrase doesn't protect its words.** A local `en,open fracture,open fracture` with a regional `en,fracture,fx` sends `open fx` too.
3. **A local row that only looks the same overrides nothing, with no warning.** With a zero-width space or a soft hyphen pasted into the local "fracture", the region's `fx` is sent. With a local `Hell's Lum` and a regional `Hell’s Lum,HL`, a typed "Hell’s Lum" is sent as `HL`. The ticket says to compare phrases as before, but second meanings and language names already ignore invisible characters.
4. **A table that's cut short can pass as sound.** One that ends `en,fracture,fr` sends `fr`, and one cut after its header lets `fx` through.
5. **If `--local-abbreviations` is given twice, the first table is ignored,** with no warning.
6. **A table can still hold a callout back.** A named pipe with no writer blocks even a callout that needs no abbreviation. An empty path, as from an unset variable in a script, ends with 2 and no page.

Parts that mislead when read alone:

7. **Trimming can keep the good news and drop the bad.** "conscious, not breathing normally" is sent as `conscious,(+)` (32 bytes, one part, `--trim`).
8. **Some negations are cut with no warning.** "the woman of 34 is unable to walk or stand up alone" gives a part `...walk or stand up alone` (48 bytes). "woman breathing normally: no pulse or response" gives `woman breathing normally:...` (48 bytes). "not above No. 4 Gully on the east side" gives `...4 Gully on the east...` (42 bytes).
9. **Coordinates typed in a detail can be halved.** "last seen at 56.79, -5.00 heading down" is sent as `last seen at 56.79,(+)` (40 bytes, one part, `--trim`).
10. **One word of an abbreviation can have a second meaning.** `en,north gully,No gly` sends `No gly, no pulse`.

What's left out:

11. **Without `--trim`, the team can get a note and no casualty, with no sign of it.** With "man with a suspected ankle fracture", the only page is `#7|M:hut|N:bring tea` (40 bytes, one part).
12. **A note can cost the casualty.** A note of "FX" rules out `fx`, so "man with ankle fracture" is omitted (30 bytes, one part).
13. **A long hazard stops the rest.** At 80 bytes, one of 66 has a casualty of "cold" omitted, even without `--max-parts`. With one of 70, nobody is paged.
