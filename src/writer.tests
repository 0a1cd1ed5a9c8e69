import random
import ./callout { Kind }
import ./dispatcher
import ./headings { Heading, hut, nine_or_ten_parts }
import ./layout { Refusal }
import ./old_pager { OldPager }
import ./page { Field }
import ./samples { Sample }
import ./table_rows { tables_of }

fn written(callout: Callout, page_bytes: Int, max_parts: layout.Count? = none) -> Message {
  write(callout, Tables {}, Limits { page_bytes, max_parts })
}

fn Message.lines(self) -> List<Text> { @pages.map(page => page.encoded()) }

fn Message.omitted(self) -> List<(Text, Reason)> {
  @omissions.map(omission => {
    :all(reason) = omission.extent else panic("it was trimmed")
    (copy omission.detail.text, reason)
  })
}

test "details are ranked only when the callout doesn't fit" {
  callout = hut.callout([(:note, "has a dog"), (:casualty, "very cold")], hazards: ["ice"])
  expect written(callout, 38).lines() == ["#7|M:hut|H:ice|N:has a dog|C:very cold"]
  expect written(callout, 37).lines()
    == ["#7|P:1/2|M:hut|H:ice|C:very cold", "#7|P:2/2|M:hut|N:has a dog"]
}

test "the least important detail is omitted, and of two alike the later" {
  callout = hut.callout([(:note, "dog"), (:access, "ski"), (:access, "4x4"), (:casualty, "leg")])
  message = written(callout, 20, max_parts: 1)
  expect message.lines() == ["#7|M:hut|C:leg|A:ski"]
  expect message.omitted() == [("4x4", :no_room), ("dog", :no_room)]
}

test "hazards go past the limit on parts, and details only fill the gaps" {
  callout = hut.callout([(:casualty, "very cold"), (:note, "dog")], hazards: ["avalanche", "ice"])
  message = written(callout, 26, max_parts: 1)
  expect message.lines() == ["#7|M:hut|H:avalanche|H:ice"]

  longer = written(Callout { ..callout, hazards: ["avalanche", "rockfall", "ice"] }, 26, 1)
  expect longer.lines()
    == ["#7|P:1/3|M:hut|H:avalanche", "#7|P:2/3|M:hut|H:rockfall", "#7|P:3/3|M:hut|H:ice|N:dog"]
  expect longer.omitted() == [("very cold", :no_room)]
}

test "notes don't spread the hazards past the limit by widening the part number" {
  // Two of these share a part beside "9/9", but not beside "10/10".
  hazards: List<Text> = List.filled(12, "rockfall in the northern gully")
  callout = hut.callout(List.filled(12, (Kind.note, "team two is on its way up")), hazards: hazards)
  expect written(hut.callout([], hazards: hazards), 80, max_parts: 10).pages.size == 6
  expect written(callout, 80, max_parts: 10).pages.size <= 10
}

test "a hazard or a heading that no part can hold is refused" {
  expect written(
    hut.callout([], hazards: ["ice", "avalanche"]),
    24,
  ) fails Refusal.essential_too_long(Overlong { field: Field { text: "avalanche", .. }, excess: 2 })
  expect written(hut.callout([]), 7) fails Refusal.heading_too_long(7)
}

type Length = Int where 1 <= it <= 120

test "a refused callout is sent once the bytes are removed from what the refusal names" (
  place: Length,
  hazard: Length,
) {
  var callout = Callout {
    incident: "7",
    meeting_point: "m".repeat(place),
    hazards: ["h".repeat(hazard)],
  }

  _ = written(callout, 80) catch e {
    (blamed, some(count)) =
      "{dispatcher.refusal_line(e)}".cut_text("Bytes to remove: ") else panic("it gave no count")
    var excess = count.to_int() else panic("its count isn't a number")
    if blamed.contains("meeting point") {
      callout.meeting_point.truncate(max(place - excess, 1))
      excess -= place - callout.meeting_point.size
    }

    expect excess == 0 or (blamed.contains(callout.hazards[0]) and excess < hazard)
    callout.hazards[0].truncate(hazard - excess)
    expect texts_tagged(written(callout, 80).pages, 'H') == callout.hazards
  }
}

test "a hazard that only fits without a part number is sent on one page" {
  message = written(hut.callout([(:note, "dog")], hazards: ["avalanche"]), 20)
  expect message.lines() == ["#7|M:hut|H:avalanche"]
  expect message.omitted() == [("dog", :no_room)]
}

test "the longest essential is blamed for the lack of a part number, but a heading isn't" {
  callout = hut.callout([(:note, "dog")], coordinates: ["N"], hazards: ["rock|fall"])
  expect written(callout, 25).overlong
    == Overlong { field: Field { tag: 'H', text: "rock|fall" }, excess: 2 }
  expect written(hut.callout([(:note, "dog")]), 10).overlong is none
}

test "a tenth part leaves room for its wider number" {
  callout = hut.callout(List.filled(10, (Kind.note, "dog")))
  expect written(callout, 22).lines().last() == "#7|P:10/10|M:hut|N:dog"
  expect written(callout, 21).lines().last() == "#7|P:9/9|M:hut|N:dog"
  expect written(callout, 21).omitted() == [("dog", :no_room)]
}

test "notes can't push out a casualty by widening the part number" {
  callout = hut.callout(List.filled(12, (Kind.note, "dog")) + [(:casualty, "ankle")])
  expect written(callout, 22).lines()[0] == "#7|P:1/9|M:hut|C:ankle"
}

test "a long detail is cut at a clause, or more tightly if parts are short" {
  callout = hut.callout([(:casualty, "man of 60, very cold, hip injury")], hazards: ["ice"])
  expect written(callout, 44).lines() == [
    "#7|P:1/3|M:hut|H:ice",
    "#7|P:2/3|M:hut|C:man of 60, very cold,...",
    "#7|P:3/3|M:hut|C:...hip injury",
  ]
  expect written(callout, 44, max_parts: 2).lines()
    == ["#7|P:1/2|M:hut|H:ice|C:man of 60, very...", "#7|P:2/2|M:hut|C:...cold, hip injury"]
}

test "a long detail is sent in full or not at all" {
  text = "man of 60, very cold, hip injury"
  message = written(hut.callout([(:casualty, text)]), 30, max_parts: 2)
  expect message.lines() == ["#7|M:hut"] and message.omitted() == [(text, :no_room)]
}

test "a word is never cut" {
  message =
    written(hut.callout([(:equipment, "Lawinenverschüttetensuchgerät"), (:note, "dog")]), 30)
  expect message.lines() == ["#7|M:hut|N:dog"]
  expect message.omitted() == [("Lawinenverschüttetensuchgerät", :word_too_long)]
}

test "a negation isn't divided to fill the end of a part" {
  text = "no head or neck injury, very cold"
  callout = hut.callout([(:casualty, text)], hazards: ["ice"])
  expect texts_tagged(written(callout, 44).pages, 'C')
    == ["no head or neck injury,...", "...very cold"]
  expect written(callout, 44, max_parts: 2).omitted() == [(text, :no_room)]
}

test "a negation that has to be divided begins a part, however short its first piece is" {
  callout = hut.callout([(:note, "no working Lawinensuchgerät")], hazards: ["ice"])
  expect written(callout, 40).lines() == [
    "#7|P:1/3|M:hut|H:ice",
    "#7|P:2/3|M:hut|N:no working...",
    "#7|P:3/3|M:hut|N:...Lawinensuchgerät",
  ]
}

test "a detail is reported once, however many of its negations are divided" {
  callout =
    hut.callout([(:note, "no map or torch or tent, no food or hot drink"), (:access, "no heli")])
  expect written(callout, 32).with_divided_negation == [callout.details[0]]
}

test "a negation that begins a piece isn't divided at an abbreviation's dot" {
  tables = tables_of(["en,about,ca.", "en,St. Anton,StA"])
  callout = hut.callout([(:access, "no way on for about 2km to St. Anton so take skis")])
  expect texts_tagged(write(callout, tables, Limits { page_bytes: 48 }).pages, 'A')
    == ["no way on for ca. 2km to StA...", "...so take skis"]
}

// The pieces of a note on parts that hold 24 bytes of it, with a slash between them.
fn cut_note(text: Str) -> Text {
  tables =
    tables_of(["en,no response,0 resp", "en,St. Anton,SA", "en,the summit shelter,NN 166 712"])
  callout = hut.callout([(:note, text)], hazards: ["rockfall in the gully"])
  texts_tagged(write(callout, tables, Limits { page_bytes: 41 }).pages, 'N').join("/")
}

test "a spaced number goes by the words as they're sent, and needs room for its marks" {
  expect cut_note("last seen at the summit shelter today") == "last seen at.../...NN 166 712 today"
  expect cut_note("ring 0044 7700 900123 4 today") == "ring.../...0044 7700 900123 4.../...today"
  expect cut_note("ring 0044 7700 900123 45 today") == "ring 0044 7700 900123.../...45 today"
}

test "a cut moves back before a spaced number in a negation only if that has to be divided" {
  expect cut_note("he is not at NN 166 712 now") == "he is.../...not at NN 166 712 now"
  expect cut_note("he is not seen at NN 166 712 now")
    == "he is.../...not seen at.../...NN 166 712 now"
  expect cut_note("not on the path or in the hut at St. Anton 166 712 now")
    == "not on the path or in.../...the hut at.../...SA 166 712 now"
}

test "a negation that overlaps a spaced number goes with it, or else comes first" {
  expect cut_note("woman aged 45 no response to pain") == "woman aged.../...45 0 resp to pain"
  expect cut_note("woman aged 45 no response to any voice")
    == "woman aged 45.../...0 resp to any voice"
  expect cut_note("he is not at St. Anton 166 712 now") == "he is.../...not at SA 166 712 now"
  expect cut_note("not seen today at St. Anton 166 712") == "not seen today at SA.../...166 712"
}

test "a detail is omitted rather than divide its spaced number to save a part" {
  first = hut.callout([(:contact, "07700 900123 456 is his son")], hazards: ["ice"])
  inner = hut.callout([(:contact, "ring him on 07700 900123 by noon today")])
  callout = each(first, inner)
  expect written(callout, 41, max_parts: 3).omissions.is_empty()
  expect written(callout, 41, max_parts: 2).omitted() == [(callout.details[0].text, :no_room)]
}

test "a negation is divided for a wider part number only if nine parts ran out of room" {
  var (callout, page_bytes) = nine_or_ten_parts()
  nine = written(callout, page_bytes)
  expect nine.pages.size == 9 and nine.omissions.is_empty()
  expect nine.with_divided_negation == [callout.details[3]]

  fewer = written(Callout { ..callout, details: copy callout.details[2..] }, page_bytes)
  expect fewer.omissions.is_empty() and fewer.with_divided_negation.is_empty()

  callout.details.push(Detail { kind: :note, text: "his friend is at the hut" })
  ten = written(callout, page_bytes)
  expect ten.pages.size == 10 and ten.omissions.is_empty()
  expect ten.with_divided_negation == [callout.details[3]]
}

test "a long note doesn't take the room of a casualty whose negation is divided" {
  var (callout, page_bytes) = nine_or_ten_parts()

  // Each word takes a part, so that there are about 99 in all.
  text = List.filled(each(89..=94), "Lawinensuchhund").join(" ")
  callout.details.push(Detail { kind: :note, text })
  expect written(callout, page_bytes).omitted() == []
}

test "with no limit on parts, no detail is omitted as the part number widens" {
  (filled_parts, wider) = each((0, 0), (90, 2), (990, 4))
  var (callout, page_bytes) = nine_or_ten_parts()
  callout.hazards = List.filled(filled_parts, "rockfall in the north gully")
  for spare in 0..12 {
    expect written(callout, page_bytes + wider + spare).omitted() == []
  }
}

const north = tables_of(["en,north,N"])

fn all_north() -> Callout {
  heading = Heading { incident: "7", meeting_point: "north" }
  heading.callout([(:access, "north")], coordinates: ["north"], hazards: ["north"])
}

test "only details are abbreviated, and only if the callout doesn't fit" {
  expect write(all_north(), north, Limits { page_bytes: 34 }).lines()
    == ["#7|M:north|G:north|H:north|A:north"]
  expect write(all_north(), north, Limits { page_bytes: 33 }).lines()
    == ["#7|M:north|G:north|H:north|A:N"]
}

test "an omission is reported in the dispatcher's own words" {
  expect write(all_north(), north, Limits { page_bytes: 26, max_parts: 1 }).omitted()
    == [("north", :no_room)]
}

test "an abbreviation isn't used if any field already has it" {
  var callout = all_north()
  match each(0..5) {
    0 => callout.incident = "N"
    1 => callout.meeting_point = "hut N"
    2 => callout.coordinates.push("N 12 34")
    3 => callout.hazards.push("gully N")
    else => callout.details.push(Detail { kind: :note, text: "team N" })
  }

  message = write(callout, north, Limits { page_bytes: 30 })
  expect texts_tagged(message.pages, 'A') == ["north"]
}

test "one meaning comes before rank, even if a casualty is then too long" {
  tables = tables_of(["en,fracture,fx"])
  limits = Limits { page_bytes: 17, max_parts: 1 }
  expect write(hut.callout([(:casualty, "leg fracture")]), tables, limits).lines()
    == ["#7|M:hut|C:leg fx"]

  message = write(hut.callout([(:casualty, "leg fracture"), (:note, "car FX")]), tables, limits)
  expect message.omitted() == [("leg fracture", :word_too_long)]
}

const sample_tables = tables_of(samples.regional_rows)

type PageBytes = Int where 1 <= it <= 240
type MaxParts = Int where 1 <= it <= 12

fn texts_tagged(pages: [Page], tag: Char) -> List<Text> {
  pages.flat_map(
    page => page.fields.filter(field => field.tag == tag).map(field => copy field.text)
  )
}

// The details that a reader of all the pages gets, by joining each piece to the one that continues
// it on the next page, and spelling out the abbreviations. None of its kind may come between them.
fn details_read(pages: [Page]) -> List<Detail> {
  var details = List<Detail>(), begun: Detail? = none
  for page in pages {
    var to_continue = begun.take()
    for field in page.fields {
      kind = Kind.all.first_where(each => each.tag == field.tag) else continue
      var text = copy field.text
      if text.starts_with("...") {
        earlier = to_continue.take() else panic("nothing leads to {text}")
        expect earlier.kind == kind
        text = "{earlier.text} {text.trim_prefix("...")}"
      }

      expect begun?.kind != kind and to_continue?.kind != kind
      if text.strip_suffix("...") is some(so_far) {
        expect begun is none
        begun = Detail { kind, text: so_far }
      } else {
        details.push(Detail { kind, text: samples.spelled_out(text) })
      }
    }

    expect to_continue is none
  }

  expect begun is none
  details
}

fn sorted_details(details: [Detail]) -> List<Detail> {
  details.sorted_by(detail => (Int(detail.kind), detail.text[..]))
}

fn escaped_size(text: Str) -> Int { text.size + text.count("|") + text.count("\\") }

// Works out from the format alone whether each essential would fit on a part of its own.
fn can_be_sent(callout: Callout, page_bytes: Int) -> Bool {
  essentials = callout.coordinates + callout.hazards
  heading = "#|P:{essentials.size}/{essentials.size}|M:".size
    + escaped_size(callout.incident + callout.meeting_point)
  heading <= page_bytes and essentials.all(text => heading + 3 + escaped_size(text) <= page_bytes)
}

test "what the display reads keeps the rules" (
  sample: Sample,
  page_bytes: PageBytes,
  max_parts: MaxParts?,
) {
  callout = Callout.parse(sample.source())
  tables = each(Tables {}, sample_tables)
  message = write(callout, tables, Limits { page_bytes, max_parts }) catch _ {
    expect not can_be_sent(callout, page_bytes)
    return
  }

  expect message.lines().all(line => line.size <= page_bytes)
  seen = message.lines().map(line => OldPager.parse(line))
  for at, page in seen {
    expect page.incident == callout.incident
    expect texts_tagged([page], 'M') == [callout.meeting_point]
    number = if seen.size == 1 { "" } else { "{at + 1}/{seen.size}" }
    expect texts_tagged([page], 'P').join(" ") == number
    if max_parts is some(limit) and at >= limit {
      expect page.fields.any(field => field.tag is 'G' | 'H')
    }
  }

  expect texts_tagged(seen, 'G').sorted() == callout.coordinates.sorted()
  expect texts_tagged(seen, 'H').sorted() == callout.hazards.sorted()

  // Each detail is either sent, word for word, or reported, and not both.
  reported = message.omissions.map(omission => omission.detail)
  expect sorted_details(details_read(seen) + reported) == sorted_details(callout.details)
}

test "less important details don't change which of the others are omitted" (
  sample: Sample,
  page_bytes: PageBytes,
  max_parts: MaxParts?,
  cutoff: Kind,
) {
  callout = Callout.parse(sample.source())
  if not can_be_sent(callout, page_bytes) { return }
  important = callout.details.filter(detail => Int(detail.kind) <= Int(cutoff))
  tables = each(Tables {}, sample_tables)
  limits = Limits { page_bytes, max_parts }
  alone = write(Callout { ..callout, details: important }, tables, limits)
  together = write(callout, tables, limits)
  expect alone.omissions.map(omission => omission.detail)
    == together.omissions.map(omission => omission.detail).filter(detail => important.has(detail))
}

fn with_trim(callout: Callout, page_bytes: Int, max_parts: layout.Count? = none) -> Message {
  write(callout, Tables {}, Limits { page_bytes, max_parts }, trims: true)
}

const too_long = "Lawinenverschüttetensuchgerätebatterie"

test "a flag takes four bytes, and displaces nothing" {
  callout = hut.callout([(:casualty, "leg"), (:equipment, too_long)])
  expect with_trim(callout, 18).lines() == ["#7|M:hut|C:leg|X:E"]
  expect with_trim(callout, 17).lines() == ["#7|M:hut|C:leg"]
  expect with_trim(callout, 17).lacks_flag and not with_trim(callout, 18).lacks_flag
}

test "no part is added just for a flag" {
  message = with_trim(hut.callout([(:equipment, too_long)], hazards: ["rockfall", "cornices"]), 26)
  expect message.lines() == ["#7|P:1/2|M:hut|H:rockfall", "#7|P:2/2|M:hut|H:cornices"]
  expect message.lacks_flag
}

test "the flag stays last, and names the most important detail that's missing" {
  callout = hut.callout([(:note, too_long), (:weather, "fog"), (:access, too_long)])
  expect with_trim(callout, 30).lines() == ["#7|M:hut|W:fog|X:A"]
}

test "what a part could hold goes by the room beside the flag" {
  (text, first, second) = each(
    ("no rope or axe here", "no rope or axe...", "...here"),
    ("0044 7700 900123 45", "0044 7700...", "...900123 45"),
  )
  callout = hut.callout([(:casualty, too_long), (:note, text)], hazards: ["rockfall in the gully"])
  expect texts_tagged(with_trim(callout, 40).pages, 'N') == [text]
  expect texts_tagged(with_trim(callout, 39).pages, 'N') == [first, second]
}

test "as many clauses are kept as fit beside the mark and the flag" {
  callout = hut.callout([(:casualty, "man, cold, wet, hip injury")])
  expect with_trim(callout, 33, max_parts: 1).lines() == ["#7|M:hut|C:man, cold, wet,(+)|X:C"]
  expect with_trim(callout, 32, max_parts: 1).lines() == ["#7|M:hut|C:man, cold,(+)|X:C"]
  expect with_trim(callout, 22, max_parts: 1).lines() == ["#7|M:hut|C:man,(+)|X:C"]
  expect with_trim(callout, 21, max_parts: 1).lines() == ["#7|M:hut|X:C"]
}

test "what's kept is placed before the next detail, which may be trimmed too" {
  callout =
    hut.callout([(:note, "dog"), (:access, "ski, {too_long}"), (:casualty, "man, {too_long}")])
  expect written(callout, 32, max_parts: 1).lines() == ["#7|M:hut|N:dog"]
  expect with_trim(callout, 32, max_parts: 1).lines() == ["#7|M:hut|C:man,(+)|A:ski,(+)|X:C"]
}

test "if no clause can be placed, the reason is the one for the whole detail" {
  text = "a b c d e f g h i j k l, {too_long}"
  expect with_trim(hut.callout([(:note, text)]), 30, max_parts: 1).omitted()
    == [(text, :word_too_long)]
}

test "the mark doesn't hide a spaced number that it follows" {
  callout = hut.callout([(:contact, "ring his son on 07700 900123, or else his wife at work")])
  expect texts_tagged(with_trim(callout, 45, max_parts: 2).pages, 'T')
    == ["ring his son on...", "...07700 900123,(+)"]
}

test "a trimmed detail has the abbreviations of the whole" {
  tables = tables_of(["en,north,N", "en,east,E", "en,no entry,NE"])
  callout = hut.callout([(:access, "go north, then north east to the dam")])
  expect write(callout, tables, Limits { page_bytes: 30, max_parts: 1 }, trims: true).lines()
    == ["#7|M:hut|A:go north,(+)|X:A"]
}

test "the layout with more of a detail is sent, and of two that tie the narrower" {
  callout = hut.callout([(:casualty, "man, very cold and wet, {too_long}")])
  expect with_trim(callout, 40).lines()
    == ["#7|P:1/2|M:hut|C:man, very cold...|X:C", "#7|P:2/2|M:hut|C:...and wet,(+)|X:C"]
  expect with_trim(callout, 41).lines() == ["#7|M:hut|C:man, very cold and wet,(+)|X:C"]
}

test "notes can't cost a casualty a clause by widening the part number" {
  notes: List<(Kind, Text)> = List.filled(12, (Kind.note, "has a dog"))
  message = with_trim(hut.callout(notes + [(:casualty, "man, hypothermic, {too_long}")]), 39)
  expect message.pages.size == 9
  expect texts_tagged(message.pages, 'C') == ["man,...", "...hypothermic,(+)"]
}

test "the search for a layout ends, however much room there is for a part number" {
  callout = hut.callout([(:note, "dog, {"x".repeat(2000)}")])
  expect with_trim(callout, 1000).lines() == ["#7|M:hut|N:dog,(+)|X:N"]
}

test "a hazard that leaves no room for a part number is still named if a flag fits" {
  // Such a hazard leaves under six bytes of its page, so nothing trimmed can go beside it.
  message = with_trim(hut.callout([(:note, "a, b")], hazards: ["avalanche"]), 25)
  expect message.lines() == ["#7|M:hut|H:avalanche|X:N"] and message.overlong?.excess == 1
}

test "with trimming, each word reaches the display or the dispatcher, and gaps are flagged" (
  sample: Sample,
  page_bytes: PageBytes,
  max_parts: MaxParts?,
) {
  // A sample's details seldom have a clause to trim after, so each is given some.
  var callout = Callout.parse(sample.source())
  for edit detail in callout.details {
    detail.text = List.filled(4, "not moving, {detail.text}").join(" ")
  }

  tables = each(Tables {}, sample_tables)
  limits = Limits { page_bytes, max_parts }
  _ = write(callout, tables, limits) catch _ { return }
  message = write(callout, tables, limits, trims: true)
  expect message.lines().all(line => line.size <= page_bytes)
  seen = message.lines().map(line => OldPager.parse(line))

  var expected = copy callout.details
  for Omission { detail, extent } in message.omissions {
    _ = expected.remove(expected.find(detail) else panic("it was reported twice"))
    :after_words(count) = extent else continue
    kept = detail.text.words().list()[..count].join(" ")
    expect kept.ends_with(",") and kept != detail.text
    expected.push(Detail { kind: detail.kind, text: "{kept}(+)" })
  }

  expect sorted_details(details_read(seen)) == sorted_details(expected)

  worst = message.omissions.map(omission => omission.detail.kind).min_by(kind => Int(kind)) else {
    expect texts_tagged(seen, 'X').is_empty()
    return
  }

  for page in seen {
    shows_lesser = Kind.all[Int(worst) + 1..].any(kind => texts_tagged([page], kind.tag).size > 0)
    if shows_lesser or texts_tagged([page], 'X').size > 0 {
      expect page.fields.last() == Field { tag: 'X', text: "{worst.tag}" }
    }
  }
}

// Generated callouts seldom have a cut detail and a short one of the same kind.
test "each kind's details are read one after another, whole or trimmed" {
  var rng = random.new(29)
  for _ in 0..300 {
    var details = List<(Kind, Text)>()
    for name in ["a", "b", "c", "d", "e", "f"] {
      words = List.filled_by(1 + rng.below(6), _ => name.repeat(1 + rng.below(12)))
      details.push((Kind.all[rng.below(2)], words.join(", ")))
    }

    limits = Limits { page_bytes: 35 + rng.below(20), max_parts: 2 + rng.below(10) }
    message = write(hut.callout(details), Tables {}, limits, trims: rng.below(2) == 0)
    for kind in Kind.all {
      var names = texts_tagged(message.pages, kind.tag).map(text => text.trim_prefix("...")[0])
      names.dedup()
      expect names.size == Set.of(names).size
    }
  }
}

// No term here negates or is a number, so nothing else moves a cut. The last two gain punctuation
// at their end and in their middle.
table PunctuatedTerm | typed: Str   | sent: Str | ends_clause: Bool {
  plain              | "ridge"      | "ridge"   | false
  comma              | "cold,"      | "cold,"   | true
  typed_dot          | "Mt."        | "Mt."     | true
  keeps_comma        | "roughly,"   | "ca.,"    | true
  keeps_dot          | "St. Anton"  | "St. A"   | false
  gains_mark         | "suspected"  | "susp?"   | false
  gains_dot          | "search dog" | "S. dog"  | false
}

const punctuated_rows = [
  "en,roughly,ca.",
  "en,St. Anton,St. A",
  "en,suspected,susp?",
  "en,search dog,S. dog",
]

// The pieces of those terms, with `closing` after the last. Each has the words that fit in `room`,
// as far as the last clause's end among them unless that would lose over half.
fn expected_pieces(terms: [PunctuatedTerm], closing: Str, room: Int) -> List<Text> {
  var words = List<Str>(), ends = Set<Int>()
  for term in terms {
    words.extend(term.sent.words().list())
    if term.ends_clause { ends.add(words.size) }
  }

  var pieces = List<Text>(), from = 0
  loop {
    opening = if from > 0 { "..." } else { "" }
    last = "{opening}{words[from..].join(" ")}{closing}"
    if last.size <= room { return pieces + [last] }

    var to = words.size - 1
    while "{opening}{words[from..to].join(" ")}...".size > room { to -= 1 }
    for end in reverse from + 1..=to {
      if not ends.has(end) or 2 * (end - from) < to - from { continue }
      to = end
      break
    }

    pieces.push("{opening}{words[from..to].join(" ")}...")
    from = to
  }
}

type PunctuatedTerms = List<PunctuatedTerm> where it.size <= 12
type PieceBytes = Int where 20 <= it <= 30

test "a cut prefers the end of the dispatcher's clause, in a whole detail and in a trim" (
  drawn: PunctuatedTerms,
  room: PieceBytes,
  trims: Bool,
) {
  // These are always too long for one page.
  terms = drawn + List.filled(7, PunctuatedTerm.plain) + [:comma]
  typed = terms.map(term => term.typed).join(" ")
  callout = hut.callout([(:note, if trims { "{typed} {too_long}s" } else { typed })])
  tables = tables_of(punctuated_rows)
  page_bytes = "#7|P:9/9|M:hut|N:".size + room + if trims { "|X:N".size } else { 0 }
  expected = expected_pieces(terms, if trims { "(+)" } else { "" }, room)

  // A tenth part would have less room, so the longest details are cut more tightly.
  if expected.size > 9 { return }
  expect texts_tagged(write(callout, tables, Limits { page_bytes }, trims).pages, 'N') == expected
}
