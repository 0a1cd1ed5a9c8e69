# Reviews
Each review describes the commit that it names. Since then, bugs 1 and 2 and gaps 3 and 15 have been fixed, and the owner has made gaps 1 and 2 rules (see NOTES.md).

## 2027-01-08, of commit dccb098

### What was tried
All of it went through the built program.
- 2,000 random callouts, each with and without `--trim`, read back by the old parser: page sizes, hazards, every word sent or reported, the reasons given, and the flags. None failed.
- 2,000 random pairs of tables with overlapping phrases, looking for the region's abbreviation for a local phrase, or one for something else. None failed. About 45 more cases were made by hand.
- About 40 local tables that were damaged, cut short, or odd in their encoding, columns or spelling. Also a table that's a link, a loop of links, a folder or a pipe.
- Odd JSON, a callout cut short or given twice, the program piped into itself, closed and full outputs, an empty environment, and the largest and smallest limits.
- Size: 5,000 rows with a 300-word detail take 0.2 s, and 500 rows with 100,000 words take 9 s.

### Bugs
**1. A shorter phrase beats a longer one that overlaps it, if it starts first.** It's minor: nothing false is sent, and the dispatcher is told of any omission. But it can cost a detail that would have fitted.

Each table has the usual header and one row:

    region.csv: en,suspected fracture,susp fx
    local.csv:  en,fracture of the lower left leg,L tib fx

Run this callout with `--abbreviations region.csv --local-abbreviations local.csv --language en --max-parts 1`:

    {"incident": "7", "meeting_point": "car park", "details": [{"kind": "casualty",
     "text": "woman of 34, cold and wet, suspected fracture of the lower left leg, conscious"}]}

The right answer is this page, which the local table alone gives. The ticket, README.md and NOTES.md all say that the longest phrase wins, and the first two add "whichever table it's in". None makes an exception for phrases that overlap.

    #7|M:car park|C:woman of 34, cold and wet, suspected L tib fx, conscious

The program printed `#7|M:car park`, and reported `omitted casualty (no room)`. Without `--max-parts` it took two parts, and sent `susp fx of the lower left leg`. It does the same with both rows in the regional table alone, where rule 18 in NOTES.md says that the pages must stay as they were.

### For the owner to decide
Each of these was seen, and could hurt a user. They aren't counted as bugs, since README.md, NOTES.md or the ticket allows for them. Where a page size is given, the incident is `7` and the meeting point `hut`.

The local table:
1. **An overridden abbreviation still arrives inside a longer regional phrase.** A local `en,fracture,fracture` with a regional `en,open fracture,open fx` sends `open fx`. A new edition can add such a row unnoticed, and it strains the ticket's "never reaches me".
2. **Spelling out a local phrase doesn't protect its words.** A local `en,open fracture,open fracture` with a regional `en,fracture,fx` sends `open fx` too.
3. **A local row that only looks the same overrides nothing, with no warning.** With a zero-width space or a soft hyphen pasted into the local "fracture", the region's `fx` is sent. With a local `Hell's Lum` and a regional `Hell’s Lum,HL`, a typed "Hell’s Lum" is sent as `HL`. The ticket says to compare phrases as before, but second meanings and language names already ignore invisible characters.
4. **A table that's cut short can pass as sound.** One that ends `en,fracture,fr` sends `fr`, and one cut after its header lets `fx` through.
5. **If `--local-abbreviations` is given twice, the first table is ignored,** with no warning.
6. **A table can still hold a callout back.** A named pipe with no writer blocks even a callout that needs no abbreviation. An empty path, as from an unset variable in a script, ends with 2 and no page.

Parts that mislead when read alone:

7. **Trimming can keep the good news and drop the bad.** "conscious, not breathing normally" is sent as `conscious,(+)` (32 bytes, one part, `--trim`).
8. **Some negations are cut with no warning.** "the woman of 34 is unable to walk or stand up alone" gives a part `...walk or stand up alone` (48 bytes). "woman breathing normally: no pulse or response" gives `woman breathing normally:...` (48 bytes). "not above No. 4 Gully on the east side" gives `...4 Gully on the east...` (42 bytes).
9. **Coordinates typed in a detail can be halved.** "last seen at 56.79, -5.00 heading down" is sent as `last seen at 56.79,(+)` (40 bytes, one part, `--trim`).
10. **One word of an abbreviation can have a second meaning.** `en,north gully,No gly` sends `No gly, no pulse`.

What's left out:

11. **Without `--trim`, the team can get a note and no casualty, with no sign of it.** With "man with a suspected ankle fracture", the only page is `#7|M:hut|N:bring tea` (40 bytes, one part).
12. **A note can cost the casualty.** A note of "FX" rules out `fx`, so "man with ankle fracture" is omitted (30 bytes, one part).
13. **A long hazard stops the rest.** At 80 bytes, one of 66 has a casualty of "cold" omitted, even without `--max-parts`. With one of 70, nobody is paged.

## 2027-01-08, second review, of commit 5d8371f
It looked where the first didn't, mainly at where details are cut. Its numbers go on from the first's.

### What was tried
All of it went through the built program.
- 5,000 random details, at 36 to 80 bytes and up to 12 parts or no limit, against a separate search for the fewest pieces. None was omitted that could have fitted, no trim could have kept another clause, a larger page never lost a detail, and `--trim` changed nothing if nothing was omitted. Some got a misleading reason (gap 18).
- 1,000 random German callouts with examples/abbreviations.csv, and again with `/` for the dots in its abbreviations (bug 2).
- About 90 cases by hand: two casualties, lists after a negation, links, text with no spaces, the bytes to remove in a refusal, rows that pass for another language's, and gaps in README.md and NOTES.md that the first review didn't list.
- Starting the Python parser through a link, from the PATH, from a deleted or oddly named folder, beside other files called pager.py and json.py, with bad `PYTHON…` variables, without main.foreign, and 40 times at once. None of that went wrong.

### Bugs
**2. An abbreviation's dot is taken for the end of a clause when a detail is cut.** It's minor: every word is sent or reported. But it draws the cut to just after `V.a.`, `ca.` or `env.`, which parts "suspected" or "about" from what it qualifies. It can also cost a part or a detail.

Run this callout with `--abbreviations examples/abbreviations.csv --language de --max-parts 2`:

    {"incident": "2417", "meeting_point": "Parkplatz am Eibsee", "details": [
     {"kind": "casualty", "text": "Frau 34 am Grat gestürzt, Verdacht auf Fraktur des linken Unterschenkels"},
     {"kind": "equipment", "text": "Vakuumtrage"}]}

The right answer is below. NOTES.md says that a detail "is cut after a clause where room allows". README.md says that clauses go by the dispatcher's own words, and that putting in `ca.` ends none. The only clause that ends here is at the comma, and the program does cut there if the table has `V.a/` for `V.a.`.

    #2417|P:1/2|M:Parkplatz am Eibsee|C:Frau 34 am Grat gestürzt,...|E:Vakuumtrage
    #2417|P:2/2|M:Parkplatz am Eibsee|C:...V.a. Fx des linken Unterschenkels

The program printed these, and reported `omitted equipment (no room): Vakuumtrage`. The second part gives a suspected fracture as a certain one, and the first has ten bytes to spare.

    #2417|P:1/2|M:Parkplatz am Eibsee|C:Frau 34 am Grat gestürzt, V.a....
    #2417|P:2/2|M:Parkplatz am Eibsee|C:...Fx des linken Unterschenkels

Of the 1,000 German callouts, the dots changed the pages of 173. They left one more detail incomplete in 14, and one fewer in 8.

### For the owner to decide
As before, each was seen, could hurt a user, and is allowed for by README.md or NOTES.md. Unless it says otherwise, a page is 80 bytes, the incident is `2417` and the meeting point `Torlundy car park`.

Parts that mislead:

14. **A negated list is cut at its comma, with no warning.** "man of 60 found at the foot with no pulse, breathing or response" gives a part `C:...breathing or response`. The comma ends the negation, and is also where a cut is preferred.
15. **One casualty's state can seem to be another's.** With "man of 60 below the ridge is not breathing normally or responding" and then "boy of 9", part 1 ends `C:man of 60 below the ridge is...|C:boy of 9`, and part 2 goes on `C:...not breathing normally or responding`.
16. **A phone number with its area code in brackets is halved.** The contact "ring the warden at the hut on (01397) 702361 before setting off" gives a part `T:...702361 before setting off`.

What's left out:

17. **A neater cut can cost a second casualty.** In two parts, "man of 60, fell from ridge, head injury and a broken ankle" is cut after "ridge,", and then "girl of 9 is unconscious" is omitted. With colons for the commas, both are sent.
18. **One long word costs the whole detail, and the reason given can be wrong.** Without `--trim`, the casualty "man of 60, not breathing, see https://example.org/incident/2417/photo.jpg now" is omitted, and the only page is the heading. The reason is "no room", even with no limit on parts, so nothing points to the link. A longer link gets "a word is too long", as does a sentence of Japanese.
19. **Even with `--trim`, the team may get no casualty and no flag.** With the hazard "rockfall and a large cornice above No 4 Gully, east", "man of 60, not breathing" is omitted, and only the dispatcher is told.
20. **The flag can take a detail's place.** In one part, with a casualty that can't be sent, the access "gate code is 4471 and the key is under a flat stone" is sent without `--trim`. With it, the page has just the heading and `X:C`.

Second meanings that get through, with no warning:

21. **A row with a mistyped language is skipped as another language's.** Beside `en,stretcher,str`, a row `en-GB,stream,str`, `eng,stream,str` or `stream,str,` lets `str` be sent. A local table with only `eng,fracture,fracture` lets the region's `fx` through.
22. **A typed word isn't noticed if it's joined to a number, or by a hyphen.** With `en,minutes,m`, a detail that has "fell 20m" also sends `found 30 m ago`, though "20 m" would prevent that. With `en,north,no`, "north side is open, ridge is a no-go area" is sent as `no side is open`.
23. **Names and other senses of a word are abbreviated.** With `en,north,N` and `en,left,L`, "Mrs North" is sent as `Mrs N`, and "her son left at 9" as `her son L at 9`.

Reading and refusing a callout:

24. **Some callouts that the old formatter sent now page nobody.** An extra name such as `"time"`, or a blank meeting point, ends with 2, even if the callout would fit. SPEC.md says that callouts that fit match the old formatter.
25. **An invisible meeting point passes.** With a zero-width space alone, the page shows `M:` and nothing else.
26. **A refusal can blame the wrong text.** With a meeting point of 72 bytes, it says that the hazard "ice" overfills a part, together with the meeting point, and to remove 9 bytes. The count also always allows for a part number: a lone hazard that's one byte over is told to lose 7 (both with the incident `7`).
