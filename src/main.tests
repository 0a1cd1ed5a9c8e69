// These tests run the real main, and the real Python, on a simulated machine.
import json
import server/scenarios { CommandResult, run_command, start_command, write_file }
import ./callout { Kind }
import ./headings { Heading, eibsee, grid, hut, nine_or_ten_parts, north_face, torlundy }
import ./old_pager { OldPager }
import ./page { Page }
import ./samples { Sample }
import ./sentences { Sentence }
import ./table_rows { csv_of }

const short = `{"incident":"7","meeting_point":"hut","hazards":["ice"]}`

// This is in region.csv, unless a test writes its own.
const regional_rows = ["en,helicopter,heli", "en,ridge,rdg"]

fn write_table(path: Str, rows: [Str]) { write_file(path, "{csv_of(rows)}\n") }

fn with_tool(scene: fn()) {
  scenarios.run(
    main,
    autostart: false,
    files: [("short.json", short), ("region.csv", "{csv_of(regional_rows)}\n")],
    scene,
  )
}

test "a callout comes from a file or from standard input" with scenarios {
  with_tool(() => {
    expect run_command("short.json") == CommandResult { stdout: "#7|M:hut|H:ice\n" }
    expect run_command("", input: short) == CommandResult { stdout: "#7|M:hut|H:ice\n" }
  })
}

test "a callout that fits matches the old formatter" (sample: Sample, spare: u8) with scenarios {
  page_bytes = OldPager.format(sample.source(), 1 << 40).size + spare
  expected = OldPager.format(sample.source(), page_bytes)
  with_tool(() => {
    expect run_command(
      "--abbreviations region.csv --language en --page-bytes {page_bytes}",
      input: sample.source(),
    ) == CommandResult { stdout: "{expected}\n" }
  })
}

test "bad input ends with 2" with scenarios {
  with_tool(() => {
    expect run_command("x")
      == CommandResult { exit_code: 2, stderr: "pager: callout: \"x\": no such file or folder\n" }
    expect run_command("", input: short.replace("hut", ""))
      == CommandResult { exit_code: 2, stderr: "pager: callout: the meeting point is blank\n" }
    expect run_command("short.json --page-bytes 0").exit_code == 2
    expect run_command("short.json --language en").exit_code == 2
  })
}

test "pages that can't be written end with 3" with scenarios {
  with_tool(() => {
    process = start_command("short.json")
    process.close_output()
    expect process.wait_for_exit(1m) == 3
  })
}

const long = `{"incident":"7","meeting_point":"hut","hazards":["avalanche","rockfall"],`
  + `"details":[{"kind":"access","text":"by helicopter"}]}`

test "omissions and extra parts are reported beside the pages" with scenarios {
  with_tool(() => {
    expect run_command("--page-bytes 30 --max-parts 1", input: long) == CommandResult {
      stdout: "#7|P:1/2|M:hut|H:avalanche\n#7|P:2/2|M:hut|H:rockfall\n",
      stderr: "omitted access (no room): by helicopter\n"
        + "warning: the coordinates and hazards took 2 parts\n",
    }
  })
}

test "a refused callout prints no page, and ends with 1" with scenarios {
  with_tool(() => {
    expect run_command("--page-bytes 25", input: long) == CommandResult {
      exit_code: 1,
      stderr: "pager: \"avalanche\" overfills a part, together with the meeting point. "
        + "Bytes to remove: 1\n",
    }
  })
}

test "a coordinate isn't blamed for a meeting point that's too long" with scenarios {
  callout = Heading { ..hut, meeting_point: "hut ".repeat(20) }.callout([], coordinates: grid)
  with_tool(() => {
    run = run_command("", input: json.encode(callout))
    expect run.exit_code == 1 and run.stderr.contains("meeting point")
  })
}

test "the dispatcher is told which hazard leaves no room for a part number" with scenarios {
  hazard = "ice on the path above the second footbridge"
  input = north_face.input([(:casualty, "woman 34, not breathing")], hazards: [hazard])
  with_tool(() => {
    expect run_command("", input: input) == CommandResult {
      stdout: "#2027-014|M:North Face car park|H:{hazard}\n",
      stderr: "omitted casualty (no room): woman 34, not breathing\n"
        + "warning: \"{hazard}\" leaves no room for a part number. Bytes to remove: 3\n",
    }
  })
}

test "whatever blocks a part number is named, and removing its excess sends the detail"
    with scenarios {
  // Beside "#7|M:hut" and its tag, an essential has 19 bytes, or 13 on a part numbered "1/2".
  (length, is_hazard) = (each(12..=19), each(true, false))
  options = "--page-bytes 30{each("", " --max-parts 1", " --max-parts 2")}"
  casualty = each("m", "very cold")
  text = "x".repeat(length)
  var callout = hut.callout([(:casualty, casualty)])
  if is_hazard { callout.hazards.push(text) } else { callout.coordinates.push(text) }

  with_tool(() => {
    run = run_command(options, input: json.encode(callout))
    var expected = ""
    if not run.stdout.contains("|C:") {
      expected.add("omitted casualty (no room): {casualty}\n")
      if not options.ends_with("--max-parts 1") {
        expected.add("warning: \"{text}\" leaves no room for a part number. ")
        expected.add("Bytes to remove: {length - 13}\n")
        mended = run_command(options, input: json.encode(callout).replace(text, text[..13]))
        expect mended.stdout.contains("|C:") and mended.stderr == ""
      }
    }

    expect run.exit_code == 0 and run.stderr == expected
  })
}

test "a page that the display would misread isn't printed, and ends with 1" with scenarios {
  with_tool(() => {
    OldPager.parse.answer_next(Page { incident: "8", fields: [] })
    expect run_command("short.json") == CommandResult {
      exit_code: 1,
      stderr: "pager: the station's display would misread \"#7|M:hut|H:ice\": "
        + "\"it reads as a different page\"\n",
    }
  })
}

test "a heading or a word that's too long is named as the cause" with scenarios {
  input = north_face.input([(:equipment, "Lawinensuchgerät")])
  with_tool(() => {
    expect run_command("--page-bytes 40", input: input) == CommandResult {
      stdout: "#2027-014|M:North Face car park\n",
      stderr: "omitted equipment (a word is too long): Lawinensuchgerät\n",
    }

    expect run_command("--page-bytes 30", input: input) == CommandResult {
      exit_code: 1,
      stderr: "pager: the incident number and meeting point overfill a part. Bytes to remove: 7\n",
    }
  })
}

test "the recipient's language chooses the abbreviations" with scenarios {
  options = "--page-bytes 41 --abbreviations region.csv --language"
  with_tool(() => {
    expect run_command("{options} en", input: long)
      == CommandResult { stdout: "#7|M:hut|H:avalanche|H:rockfall|A:by heli\n" }
    expect run_command("{options} cy", input: long) == CommandResult {
      stdout: "#7|P:1/2|M:hut|H:avalanche|H:rockfall\n#7|P:2/2|M:hut|A:by helicopter\n",
      stderr: "warning: there are no abbreviations for cy\n",
    }
  })
}

const in_english = "--abbreviations region.csv --language en"

const by_helicopter = `{"incident":"2027-014","meeting_point":"North Face car park","details":[`
  + `{"kind":"casualty","text":"man 45, broken ankle"},`
  + `{"kind":"access","text":"helicopter lands at the dam"}]}`

test "a blank cell in another language's row is ignored" with scenarios {
  with_tool(() => {
    write_table("region.csv", ["en,helicopter,heli", "de,Hubschrauber,"])
    expect run_command(in_english, input: by_helicopter) == CommandResult {
      stdout: "#2027-014|M:North Face car park|C:man 45, broken ankle|A:heli lands at the dam\n",
    }
  })
}

test "a damaged or missing table gets a warning and unabbreviated pages" with scenarios {
  with_tool(() => {
    write_table("region.csv", ["en,helicopter,heli", "en,,heli"])
    expect run_command(in_english, input: by_helicopter) == CommandResult {
      stdout: north_face.parts(["C:man 45, broken ankle", "A:helicopter lands at the dam"]),
      stderr: "warning: no abbreviations were used: \"phrase: can't be blank, on line 3\"\n",
    }

    input = north_face.input([(:casualty, "broken ankle")])
    expect run_command("--abbreviations lost.csv --language en", input: input) == CommandResult {
      stdout: "#2027-014|M:North Face car park|C:broken ankle\n",
      stderr: "warning: no abbreviations were used: \"lost.csv\": no such file or folder\n",
    }
  })
}

// Rows of a table that's read for English, and the trouble that each gives, if any.
table Row           | text: Str                | trouble: Str {
  sound             | "en,ridge,rdg"           | ""
  empty             | ",,"                     | ""
  foreign           | "de,Heliport,heli"       | ""
  foreign_no_phrase | "de,,heli"               | ""
  foreign_no_short  | "fr,hélicoptère, \u{ad}" | ""
  no_phrase         | " EN ,,heli"             | "phrase: can't be blank"
  no_short          | "en,heli,\u{200b}"       | "abbreviation: can't be blank"
  no_language       | ",heliport,heli"         | "language: can't be blank"
  unseen_language   | "\u{ad},,heli"           | "language: can't be blank"
  open_quote        | "de,\"Heliport,heli"     | "a quote isn't closed"
  too_short         | "de,Heliport"            | "a row has a different number of cells than the header"
}

test "no table stops a callout, and none of a damaged one is used" (rows: List<Row>)
    with scenarios {
  var source = "{csv_of(regional_rows)}\n"
  for row in rows {
    source.add("{row.text}\n")
    if row is :open_quote { break }  // A second one would close it.
  }

  with_tool(() => {
    var expected = run_command(in_english, input: by_helicopter)
    if rows.find_where(row => row.trouble != "") is some(at) {
      expected = run_command("", input: by_helicopter)
      expected.stderr =
        "warning: no abbreviations were used: \"{rows[at].trouble}, on line {at + 4}\"\n"
    }

    write_file("region.csv", source)
    expect run_command(in_english, input: by_helicopter) == expected
  })
}

test "a file that isn't a table gets one warning, with its cause" with scenarios {
  (source, cause) = each(
    (concat([""]), "\"language: there's no column with this name, on line 1\""),
    (
      concat(["language,phrase\nde,Grat"]),
      "\"abbreviation: there's no column with this name, on line 1\"",
    ),
    (
      concat([csv_of(regional_rows), "\nde,H", [0xfc], "tte,Htt"]),
      "\"region.csv\": it isn't UTF-8 text",
    ),
  )
  with_tool(() => {
    write_file("region.csv", source)
    expect run_command(in_english, input: by_helicopter) == CommandResult {
      stdout: run_command("", input: by_helicopter).stdout,
      stderr: "warning: no abbreviations were used: {cause}\n",
    }
  })
}

test "a cut moves back to just before a negation" with scenarios {
  (before, after) = each(
    ("woman of 34 found at the foot is", "not breathing normally"),
    ("woman of 34 at the foot", "is--not breathing normally"),
    ("man with a sore ankle and", "no head or neck injury"),
    ("climber hanging on a rope", "ISN’T conscious, wet"),
  )
  with_tool(() => {
    expect run_command("", input: north_face.input([(:casualty, "{before} {after}")]))
      == CommandResult { stdout: north_face.parts(["C:{before}...", "C:...{after}"]) }
  })
}

test "an abbreviation neither hides a negation nor ends it" with scenarios {
  with_tool(() => {
    write_table("region.csv", ["en,without,w/o", "de,ungefähr,ca."])
    lost = north_face.input([(:situation, "three walkers lost in cloud without torch or shelter")])
    expect run_command("--abbreviations region.csv --language en", input: lost) == CommandResult {
      stdout: north_face.parts(["S:three walkers lost in cloud...", "S:...w/o torch or shelter"]),
    }

    no_pulse = eibsee.input([(:casualty, "Frau 34 hat keinen Puls seit ungefähr zwanzig Minuten")])
    expect run_command("--abbreviations region.csv --language de", input: no_pulse)
      == CommandResult {
        stdout: "#2027-014|P:1/2|M:Parkplatz am Eibsee|C:Frau 34 hat...\n"
          + "#2027-014|P:2/2|M:Parkplatz am Eibsee|C:...keinen Puls seit ca. zwanzig Minuten\n",
      }
  })
}

test "a cut after a negation's clause stays where it is" with scenarios {
  text = "no heli, go by the north track past the notice board to the dam"
  fields = ["A:no heli, go by the north track past...", "A:...the notice board to the dam"]
  with_tool(() => {
    expect run_command("", input: north_face.input([(:access, text)]))
      == CommandResult { stdout: north_face.parts(fields) }
  })
}

test "a negation that no part could hold is cut, with a warning if it's sent" with scenarios {
  text = "he is not conscious and is hanging on the rope below the second pitch"
  with_tool(() => {
    expect run_command("", input: north_face.input([(:casualty, text)])) == CommandResult {
      stdout: north_face.parts([
        "C:he is...",
        "C:...not conscious and is hanging on...",
        "C:...the rope below the second pitch",
      ]),
      stderr: "warning: a negation was cut in casualty: {text}\n",
    }
  })
}

test "a detail is omitted if moving its cut takes too many parts" with scenarios {
  text = each(
    "man 61 with chest pain is not able to walk, very cold and wet since noon",
    "he is not conscious and is hanging on the rope below the second pitch",
  )
  with_tool(() => {
    expect run_command("--max-parts 2", input: north_face.input([(:casualty, text)]))
      == CommandResult {
        stdout: "#2027-014|M:North Face car park\n",
        stderr: "omitted casualty (no room): {text}\n",
      }
  })
}

test "a casualty isn't omitted because its negation was divided for a tenth part" with scenarios {
  (callout, page_bytes) = nine_or_ten_parts()
  with_tool(() => {
    expect run_command("--page-bytes {page_bytes}", input: json.encode(callout)) == CommandResult {
      stdout: "#7|P:1/9|M:hut|C:man|C:helmet leg,...\n"
        + "#7|P:2/9|M:hut|C:...helmet a ridge ice...\n"
        + "#7|P:3/9|M:hut|C:...breathing ice injury...\n"
        + "#7|P:4/9|M:hut|C:...cold,|C:wet, no leg,...\n"
        + "#7|P:5/9|M:hut|C:...never helmet cold,...\n"
        + "#7|P:6/9|M:hut|C:...by cold, never a cold,\n"
        + "#7|P:7/9|M:hut|C:breathing ice moving,...\n"
        + "#7|P:8/9|M:hut|C:...not ice not never...\n"
        + "#7|P:9/9|M:hut|C:...cold, ridge\n",
      stderr: "warning: a negation was cut in casualty: {callout.details[3].text}\n",
    }
  })
}

test "a cut moves back to just before a spaced number that one part could hold" with scenarios {
  (kind, before, after) = each(
    (Kind.contact, "informant is his brother on", "07700 900123 till noon"),
    (Kind.situation, "second walker was last seen at", "NN 166 712, heading down"),
    (Kind.equipment, "bring bags 101 102 103 104 105 106", "107 108 109 110 111"),
  )
  stdout = north_face.parts(["{kind.tag}:{before}...", "{kind.tag}:...{after}"])
  with_tool(() => {
    expect run_command("", input: north_face.input([(kind, "{before} {after}")]))
      == CommandResult { stdout }
  })
}

// Every word of a sentence fits on a page of this size, so none is omitted.
type PageBytes = Int where 63 <= it <= 100

fn marked_size(sent: Str, start: Int, end: Int) -> Int {
  (if start > 0 { 3 } else { 0 }) + end - start + (if end < sent.size { 3 } else { 0 })
}

// Checks that the pieces join up into the sentence, and that a negation which they divide begins a
// piece and is too long for `room`, as is a spaced number. Returns whether there's such a negation.
fn check_cuts(sentence: Sentence, pieces: [Str], room: Int) -> Bool {
  sent = sentences.sent(sentence)
  unmarked = pieces.map(piece => piece.trim_prefix("...").trim_suffix("..."))
  expect unmarked.join(" ") == sent
  cuts = List.filled_by(pieces.size - 1, at => unmarked[..at + 1].join(" ").size)

  var is_divided = false
  for (start, end) in sentences.negations(sentence) {
    if not cuts.any(cut => start < cut < end) { continue }
    expect marked_size(sent, start, end) > room
    expect start == 0 or cuts.has(start - 1)
    is_divided = true
  }

  for (start, end) in sentences.numbers(sentence) {
    if not cuts.any(cut => start < cut < end) { continue }

    // A negation that begins inside the number, as in "45 0 brth", would have to go with it.
    inner = sentences.negations(sentence).first_where(((from, _)) => start < from < end)
    expect marked_size(sent, start, inner?.1 else end) > room
  }

  is_divided
}

test "a negation or a number is divided only if no part could hold it, a negation with a warning" (
  sentence: Sentence,
  page_bytes: PageBytes,
) with scenarios {
  typed = sentences.typed(sentence)
  with_tool(() => {
    write_table("region.csv", sentences.regional_rows)
    run = run_command(
      "--abbreviations region.csv --language en --page-bytes {page_bytes}",
      input: north_face.input([(:casualty, typed)]),
    )
    pieces = run.stdout.lines().filter_map(line => line.cut_text("|C:").1)
    expect run.exit_code == 0
    if pieces.size == 1 {
      expect run.stderr == ""
      return
    }

    heading = "#2027-014|P:{pieces.size}/{pieces.size}|M:North Face car park|C:"
    is_divided = check_cuts(sentence, pieces, page_bytes - heading.size)
    expect run.stderr
      == if is_divided { "warning: a negation was cut in casualty: {typed}\n" } else { "" }
  })
}

// There's one detail of each kind, so its tag tells its pieces from the others.
type Report = List<Sentence> where 2 <= it.size <= 7
type MaxParts = Int where 1 <= it <= 16

test "standard error has a line for each detail that's missing or has a negation divided" (
  report: Report,
  page_bytes: PageBytes,
  max_parts: MaxParts?,
) with scenarios {
  details = List.filled_by(report.size, at => (Kind.all[at], sentences.typed(report[at])))

  // These hazards are too long for one page, so the details are always abbreviated.
  input = north_face.input(details.reversed(), hazards: [
    "rockfall in the gully",
    "cornice on the ridge",
    "river in full spate",
  ])

  limit = if max_parts is some(count) { " --max-parts {count}" } else { "" }
  with_tool(() => {
    write_table("region.csv", sentences.regional_rows)
    options = "{in_english} --page-bytes {page_bytes}"
    run = run_command("{options}{limit}", input: input)
    pages = run.stdout.lines()

    // The wider number counts only where nine parts had no room for what's now sent on them.
    in_nine = run_command("{options} --max-parts {min(max_parts else 9, 9)}", input: input)
    packs_better = in_nine.stdout != run.stdout and in_nine.stderr.contains("(no room)")
    widest = if packs_better { max(pages.size, 10) } else { pages.size }
    heading = "#2027-014|P:{widest}/{widest}|M:North Face car park|C:"

    var omissions = "", warnings = ""
    for at, (kind, text) in details {
      pieces = pages.filter_map(page => (try page.cut_text("|{kind.tag}:").1).cut('|').0)
      if pieces.is_empty() {
        omissions.add("omitted {kind.name} (no room): {text}\n")
      } else if check_cuts(report[at], pieces, page_bytes - heading.size) {
        warnings.add("warning: a negation was cut in {kind.name}: {text}\n")
      }
    }

    if max_parts is some(most) and pages.count(page => page.contains("|H:")) > most {
      warnings.add("warning: the coordinates and hazards took {pages.size} parts\n")
    }

    expect run.exit_code == 0 and run.stderr == omissions + warnings
  })
}

test "--trim changes nothing if nothing would be omitted" with scenarios {
  with_tool(() => {
    expect run_command("--trim --max-parts 2", input: by_helicopter) == CommandResult {
      stdout: north_face.parts(["C:man 45, broken ankle", "A:helicopter lands at the dam"]),
    }
  })
}

test "an omitted detail is flagged on the parts that have room" with scenarios {
  ledge = "both are on a ledge below the second pitch of the ridge"
  input = north_face.input([
    (:note, "bring tea"),
    (:casualty, "man 45, broken ankle, cold but talking"),
    (:situation, ledge),
  ])
  with_tool(() => {
    expect run_command("--trim --max-parts 2", input: input) == CommandResult {
      stdout: north_face.parts(["C:man 45, broken ankle, cold but talking", "N:bring tea|X:S"]),
      stderr: "omitted situation (no room): {ledge}\n",
    }
  })
}

test "the dispatcher is warned if no part has room for a flag" with scenarios {
  hazard = "ice on the path above the second footbridge"
  input = north_face.input([(:casualty, "woman 34, not breathing")], hazards: [hazard])
  with_tool(() => {
    expect run_command("--trim", input: input) == CommandResult {
      stdout: "#2027-014|M:North Face car park|H:{hazard}\n",
      stderr: "omitted casualty (no room): woman 34, not breathing\n"
        + "warning: no part has room to say that something is missing\n"
        + "warning: \"{hazard}\" leaves no room for a part number. Bytes to remove: 3\n",
    }
  })
}

test "the first clauses of a casualty are sent, and the dispatcher gets the rest" with scenarios {
  rest = "suspected pelvic fracture, conscious but not breathing normally"
  input = north_face.input(
    [
      (:casualty, "woman 34, fell 20 m, {rest}"),
      (:casualty, "man 40 is uninjured"),
      (:access, "gate 4471"),
    ],
    coordinates: ["NN 16210 71830"],
    hazards: ["rockfall", "cornice above No 4 Gully"],
  )
  with_tool(() => {
    expect run_command("--trim --max-parts 3", input: input) == CommandResult {
      stdout: north_face.parts([
        "G:NN 16210 71830|H:rockfall|X:C",
        "H:cornice above No 4 Gully|A:gate 4471|X:C",
        "C:woman 34, fell 20 m,(+)|X:C",
      ]),
      stderr: "trimmed casualty: woman 34, fell 20 m, [not sent: {rest}]\n"
        + "omitted casualty (no room): man 40 is uninjured\n",
    }
  })
}

test "what's kept may be cut over several parts" with scenarios {
  (kept, rest) = ("man 61 with chest pain is not able to walk,", "very cold and wet since noon")
  input = north_face.input([(:casualty, "{kept} {rest}")])
  with_tool(() => {
    expect run_command("--trim --max-parts 2", input: input) == CommandResult {
      stdout: north_face.parts([
        "C:man 61 with chest pain is...|X:C",
        "C:...not able to walk,(+)|X:C",
      ]),
      stderr: "trimmed casualty: {kept} [not sent: {rest}]\n",
    }
  })
}

test "a single page is trimmed and flagged" with scenarios {
  input = north_face.input([
    (:casualty, "man 45, broken left ankle"),
    (:equipment, "stretcher, oxygen, splints"),
    (:weather, "fog"),
  ])
  with_tool(() => {
    expect run_command("--trim --max-parts 1", input: input) == CommandResult {
      stdout: "#2027-014|M:North Face car park|C:man 45, broken left ankle|E:stretcher,(+)|X:E\n",
      stderr: "trimmed equipment: stretcher, [not sent: oxygen, splints]\n"
        + "omitted weather (no room): fog\n",
    }
  })
}

test "an abbreviation's dot is no place to trim, and the report spells it out" with scenarios {
  rest = "Sturz über ungefähr zwanzig Meter ins Geröll, ansprechbar"
  input = eibsee.input([(:casualty, "Frau 34, {rest}")])
  options = "--trim --max-parts 1 --abbreviations region.csv --language de"
  with_tool(() => {
    write_table("region.csv", ["de,ungefähr,ca."])
    expect run_command(options, input: input) == CommandResult {
      stdout: "#2027-014|M:Parkplatz am Eibsee|C:Frau 34,(+)|X:C\n",
      stderr: "trimmed casualty: Frau 34, [not sent: {rest}]\n",
    }
  })
}

test "a negation gets its warning only if it's among the clauses that are sent" with scenarios {
  negation = "not conscious and is hanging on the rope below,"
  rest = "his friend has gone down for help"
  input = north_face.input([(:casualty, "man 45, {negation} {rest}")])
  with_tool(() => {
    expect run_command("--trim --max-parts 2", input: input).stderr
      == "trimmed casualty: man 45, [not sent: {negation} {rest}]\n"
    expect run_command("--trim --max-parts 3", input: input).stderr
      == "trimmed casualty: man 45, {negation} [not sent: {rest}]\n"
        + "warning: a negation was cut in casualty: man 45, {negation} {rest}\n"
  })
}

test "a second part is added for the clauses before a word that's too long" with scenarios {
  kept = "ring his brother on 07700 900123,"
  rest = "map at example.org/maps/north-face/second-pitch/ledge"
  input = north_face.input([(:contact, "{kept} {rest}"), (:note, "bring tea")], coordinates: [
    "NN 16210 71830",
  ])
  with_tool(() => {
    expect run_command("--trim", input: input) == CommandResult {
      stdout: north_face.parts(["G:NN 16210 71830|N:bring tea|X:T", "T:{kept}(+)|X:T"]),
      stderr: "trimmed contact: {kept} [not sent: {rest}]\n",
    }
  })
}

const our_ridge = ["en,Observatory Ridge,Obs Rdg"]

const both_tables = "--abbreviations region.csv --local-abbreviations ours.csv --language en"

// Runs the scene with these rows in ours.csv, and a longer table in region.csv.
fn with_tables(local: [Str], scene: fn()) {
  with_tool(() => {
    write_table("region.csv", [
      "en,helicopter,heli",
      "en,fracture,fx",
      "en,suspected,susp",
      "en,north,N",
      "en,search dog,SAR dog",
      "en,visibility,vis",
      "de,Hubschrauber,Heli",
    ])
    write_table("ours.csv", local)
    scene()
  })
}

const on_the_ridge = torlundy.input(
  [(:casualty, "man, suspected ankle fracture"), (:situation, "helicopter to Observatory Ridge")],
  coordinates: grid,
)

test "the local abbreviations are used beside the region's" with scenarios {
  with_tables(our_ridge, () => {
    expect run_command(both_tables, input: on_the_ridge) == CommandResult {
      stdout: torlundy.page("G:NN 166 712|C:man, susp ankle fx|S:heli to Obs Rdg"),
    }
  })
}

test "a local abbreviation is used even if the region's is shorter" with scenarios {
  input = torlundy.input(
    [(:casualty, "man, suspected ankle fracture"), (:access, "Helicopter at 1400")],
    coordinates: grid,
  )
  with_tables(["en,HELICOPTER,chopper"], () => {
    expect run_command(both_tables, input: input) == CommandResult {
      stdout: torlundy.page("G:NN 166 712|C:man, susp ankle fx|A:chopper at 1400"),
    }
  })
}

test "a local row can have a word spelled out" with scenarios {
  input =
    torlundy.input([(:casualty, "man of 45, suspected left ankle fracture")], coordinates: grid)
  with_tables(["en,fracture,fracture"], () => {
    expect run_command(both_tables, input: input) == CommandResult {
      stdout: torlundy.page("G:NN 166 712|C:man of 45, susp left ankle fracture"),
    }
  })
}

test "the longest phrase of either table wins, and a hazard is still sent in full" with scenarios {
  input = torlundy.input(
    [(:situation, "search north gully, then north ridge"), (:equipment, "search dog")],
    coordinates: grid,
    hazards: ["ice in north gully"],
  )
  with_tables(["en,north gully,NG", "en,search,srch"], () => {
    expect run_command(both_tables, input: input) == CommandResult {
      stdout: "#2417|P:1/2|M:Torlundy car park|G:NN 166 712|H:ice in north gully|E:SAR dog\n"
        + "#2417|P:2/2|M:Torlundy car park|S:srch NG, then N ridge\n",
    }
  })
}

test "the local table may be the only one" with scenarios {
  input =
    torlundy.input([(:situation, "helicopter to the top of Observatory Ridge")], coordinates: grid)
  with_tables(our_ridge, () => {
    expect run_command("--local-abbreviations ours.csv --language en", input: input)
      == CommandResult { stdout: torlundy.page("G:NN 166 712|S:helicopter to the top of Obs Rdg") }
  })
}

test "a local row in another language overrides nothing" with scenarios {
  input =
    torlundy.input([(:access, "helicopter is waiting for better visibility")], coordinates: grid)
  with_tables(["fr,helicopter,hélico", "en,better,btr"], () => {
    expect run_command(both_tables, input: input)
      == CommandResult { stdout: torlundy.page("G:NN 166 712|A:heli is waiting for btr vis") }
  })
}

test "a trimmed detail has the local abbreviations" with scenarios {
  (kept, rest) =
    ("two on Observatory Ridge,", "leader has a suspected fracture, second is very cold")
  input = torlundy.input([(:situation, "{kept} {rest}")], coordinates: grid)
  with_tables(our_ridge, () => {
    expect run_command("{both_tables} --max-parts 1 --trim", input: input) == CommandResult {
      stdout: torlundy.page("G:NN 166 712|S:two on Obs Rdg,(+)|X:S"),
      stderr: "trimmed situation: {kept} [not sent: {rest}]\n",
    }
  })
}

test "a table needs a language, and a language needs a table" with scenarios {
  (options, problem) = each(
    ("--local-abbreviations ours.csv", "--local-abbreviations needs --language"),
    (both_tables.trim_suffix(" --language en"), "--local-abbreviations needs --language"),
    ("--abbreviations region.csv", "--abbreviations and --language go together"),
    ("--language en", "--abbreviations and --language go together"),
  )
  with_tables(our_ridge, () => {
    expect run_command(options, input: torlundy.input([(:casualty, "man 45")], coordinates: grid))
      == CommandResult { exit_code: 2, stderr: "pager: {problem} (see --help)\n" }
  })
}

test "there's one warning if neither table has the language, and otherwise none" with scenarios {
  (regional, local) = (each("en", "de"), each("en", "de"))
  with_tables(["{local},fracture,fracture"], () => {
    write_table("region.csv", ["{regional},helicopter,heli"])
    run = run_command(both_tables, input: on_the_ridge)
    has_english = regional == "en" or local == "en"
    expect run.exit_code == 0
    expect run.stderr
      == if has_english { "" } else { "warning: there are no abbreviations for en\n" }
  })
}

test "trouble with either table gets one warning, and neither is used" with scenarios {
  (damaged, lost) = (`"phrase: can't be blank, on line 3"`, `"lost.csv": no such file or folder`)
  (regional, local, cause) = each(
    ("damaged.csv", "ours.csv", "{damaged}"),
    ("lost.csv", "ours.csv", "{lost}"),
    ("region.csv", "damaged.csv", "{damaged} (the local table)"),
    ("region.csv", "lost.csv", "{lost} (the local table)"),
    ("damaged.csv", "lost.csv", "{damaged}"),
  )
  options = "--abbreviations {regional} --local-abbreviations {local} --language en"
  with_tables(our_ridge, () => {
    write_table("damaged.csv", ["en,ankle,ank", "en,,heli"])
    expect run_command(options, input: on_the_ridge) == CommandResult {
      stdout: run_command("", input: on_the_ridge).stdout,
      stderr: "warning: no abbreviations were used: {cause}\n",
    }
  })
}

const man_and_boy: List<(Kind, Text)> = [
  (:casualty, "man of 60 below the ridge is not breathing normally or responding"),
  (:casualty, "boy of 9"),
]

test "a second casualty doesn't come between the pieces of the first" with scenarios {
  with_tool(() => {
    expect run_command("", input: torlundy.input(man_and_boy)) == CommandResult {
      stdout: "#2417|P:1/3|M:Torlundy car park|C:man of 60 below the ridge is...\n"
        + "#2417|P:2/3|M:Torlundy car park|C:...not breathing normally or responding\n"
        + "#2417|P:3/3|M:Torlundy car park|C:boy of 9\n",
    }
  })
}

test "a lesser kind may use the room between a casualty's pieces" with scenarios {
  input = torlundy.input(man_and_boy + [(:equipment, "oxygen")])
  with_tool(() => {
    expect run_command("--max-parts 2", input: input) == CommandResult {
      stdout: "#2417|P:1/2|M:Torlundy car park|C:man of 60 below the ridge is...|E:oxygen\n"
        + "#2417|P:2/2|M:Torlundy car park|C:...not breathing normally or responding\n",
      stderr: "omitted casualty (no room): boy of 9\n",
    }
  })
}

test "a cut prefers the dispatcher's comma to an abbreviation's dot" with scenarios {
  heading = Heading { ..eibsee, incident: "2417" }
  input = heading.input([
    (:casualty, "Frau 34 am Grat gestürzt, Verdacht auf Fraktur des linken Unterschenkels"),
    (:equipment, "Vakuumtrage"),
  ])
  with_tool(() => {
    write_table("region.csv", ["de,Fraktur,Fx", "de,Verdacht auf,V.a."])
    expect run_command("--abbreviations region.csv --language de --max-parts 2", input: input)
      == CommandResult {
        stdout: "#2417|P:1/2|M:Parkplatz am Eibsee|C:Frau 34 am Grat gestürzt,...|E:Vakuumtrage\n"
          + "#2417|P:2/2|M:Parkplatz am Eibsee|C:...V.a. Fx des linken Unterschenkels\n",
      }
  })
}

test "a longer phrase beats a shorter one that starts before it" with scenarios {
  text = "woman of 34, cold and wet, suspected fracture of the lower left leg, conscious"
  input = Heading { incident: "7", meeting_point: "car park" }.input([(:casualty, text)])
  with_tables(["en,fracture of the lower left leg,L tib fx"], () => {
    write_table("region.csv", ["en,suspected fracture,susp fx"])
    expect run_command("{both_tables} --max-parts 1", input: input) == CommandResult {
      stdout: "#7|M:car park|C:woman of 34, cold and wet, suspected L tib fx, conscious\n",
    }
  })
}

test "what a longer phrase leaves is abbreviated, and of two as long the earlier" with scenarios {
  rows = [
    "en,suspected,susp",
    "en,suspected fracture,SF",
    "en,fracture of the lower leg,tib fx",
    "en,gully path,GP",
    "en,north gully,NG",
  ]
  input = torlundy.input([
    (:casualty, "man, suspected fracture of the lower leg"),
    (:access, "by north gully path"),
  ])
  with_tool(() => {
    write_table("region.csv", rows)
    expect run_command(in_english, input: input)
      == CommandResult { stdout: "#2417|M:Torlundy car park|C:man, susp tib fx|A:by NG path\n" }
  })
}

test "a local phrase overrides the region's despite an apostrophe or a soft hyphen" with scenarios {
  input =
    torlundy.input([(:situation, "two climbers are stuck in Hell’s Lum, one with a fracture")])
  with_tables(["en,Hell's Lum,HLum", "en,frac\u{ad}ture,fracture"], () => {
    write_table("region.csv", ["en,Hell’s Lum,HL", "en,fracture,fx"])
    expect run_command(both_tables, input: input) == CommandResult {
      stdout: "#2417|M:Torlundy car park|S:two climbers are stuck in HLum, one with a fracture\n",
    }
  })
}

test "the warning about a long hazard shows its quotes as they were typed" with scenarios {
  hazard = `ice in "Zero" gully and on the approach slopes too`
  input = torlundy.input([(:casualty, "man of 60")], hazards: [hazard])
  with_tool(() => {
    expect run_command("", input: input) == CommandResult {
      stdout: "#2417|M:Torlundy car park|H:{hazard}\n",
      stderr: "omitted casualty (no room): man of 60\n"
        + "warning: \"{hazard}\" leaves no room for a part number. Bytes to remove: 4\n",
    }
  })
}

test "the refusal of a long hazard shows its quotes and backslash as they were typed"
    with scenarios {
  hazard = `ice in "Zero" gully\Point Five and on the approach slopes`
  with_tool(() => {
    expect run_command("", input: torlundy.input([], hazards: [hazard])) == CommandResult {
      exit_code: 1,
      stderr: "pager: \"{hazard}\" overfills a part, together with the meeting point. "
        + "Bytes to remove: 12\n",
    }
  })
}

// Checks that the warning and the refusal show an essential as an omission shows the same words.
fn expect_shown_alike(typed: Str, is_hazard: Bool) {
  var callout = hut.callout([])
  if is_hazard { callout.hazards.push(typed) } else { callout.coordinates.push(typed) }
  page_bytes = Callout.parse(json.encode(callout)).uncut_page().encoded().size
  callout.details.push(Detail { kind: :note, text: typed })
  with_tool(() => {
    warned = run_command("--page-bytes {page_bytes}", input: json.encode(callout))
    [omission, warning] = warned.stderr.lines() else panic("it should report two lines")
    shown = omission.cut_text("): ").1 else panic("the note should be omitted")
    expect warning == "warning: \"{shown}\" leaves no room for a part number. Bytes to remove: 6"
    expect run_command("--page-bytes {page_bytes - 1}", input: json.encode(callout))
      == CommandResult {
        exit_code: 1,
        stderr: "pager: \"{shown}\" overfills a part, together with the meeting point. "
          + "Bytes to remove: 7\n",
      }
  })
}

test "an essential is shown as an omission would be, however it begins and ends" (
  drawn: Text,
  is_hazard: Bool,
) with scenarios {
  expect_shown_alike(each("{drawn}ice{drawn}", "\{\"{drawn}\\"), is_hazard)
}

test "an essential is shown as an omission would be, however long and in any characters"
    with scenarios {
  var typed = ""
  for code in 0..0x11000 {
    if Char.of(u32(code)) is some(char) { typed.push_char(char) }
  }

  expect_shown_alike(typed, each(true, false))
}

test "a callout that fits is tidied and escaped, but not ranked or abbreviated" with scenarios {
  details: List<(Kind, Text)> = [
    (:note, "gate a|b"),
    (:weather, " "),
    (:casualty, "ankle\n  fracture"),
  ]
  input = torlundy.input(details, hazards: [`ice\snow`])
  with_tool(() => {
    write_table("region.csv", ["en,fracture,fx"])
    expect run_command(in_english, input: input) == CommandResult {
      stdout: `#2417|M:Torlundy car park|H:ice\\snow|N:gate a\|b|C:ankle fracture` + "\n",
    }
  })
}

test "an abbreviation that looks like another, or like a typed word, isn't used" with scenarios {
  input = torlundy.input([
    (:access, "north bank of the stream, no helicopter"),
    (:equipment, "one stretcher"),
  ])
  with_tool(() => {
    write_table("region.csv", [
      "en,stretcher,str", "en,stream,Str.", "en,north,No", "en,helicopter,heli",
    ])
    expect run_command(in_english, input: input) == CommandResult {
      stdout: "#2417|M:Torlundy car park|A:north bank of the stream, no heli|E:one stretcher\n",
    }
  })
}

test "a phrase is spelled out only in the detail where it would mislead" with scenarios {
  input = torlundy.input([
    (:access, "north east ridge path"),
    (:weather, "wind north, approximately 40 mph"),
  ])
  with_tool(() => {
    write_table("region.csv", [
      "en,north,N", "en,east,E", "en,no entry,NE", "en,approximately,approx",
    ])
    expect run_command(in_english, input: input) == CommandResult {
      stdout: "#2417|M:Torlundy car park|A:north east ridge path|W:wind N, approx 40 mph\n",
    }
  })
}

test "an overridden regional row still gives a second meaning" with scenarios {
  input = torlundy.input([
    (:casualty, "man of 45, suspected ankle fracture"),
    (:equipment, "one long fixed rope"),
  ])
  with_tables(["en,fracture,frac", "en,fixed rope,fx"], () => {
    write_table("region.csv", ["en,fracture,fx", "en,suspected,susp"])
    expect run_command(both_tables, input: input) == CommandResult {
      stdout: "#2417|M:Torlundy car park|C:man of 45, susp ankle frac|E:one long fixed rope\n",
    }
  })
}

test "a blank local abbreviation rules out both tables" with scenarios {
  input = torlundy.input([
    (:casualty, "man of 45, suspected ankle fracture"),
    (:equipment, "stretcher and oxygen"),
  ])
  with_tables(["en,stretcher,strch", "en,fracture,"], () => {
    write_table("region.csv", ["en,fracture,fx", "en,suspected,susp"])
    expect run_command(both_tables, input: input) == CommandResult {
      stdout: "#2417|P:1/2|M:Torlundy car park|C:man of 45, suspected ankle fracture\n"
        + "#2417|P:2/2|M:Torlundy car park|E:stretcher and oxygen\n",
      stderr: "warning: no abbreviations were used: "
        + "\"abbreviation: can't be blank, on line 3\" (the local table)\n",
    }
  })
}

test "past the limit on parts, a detail may fill a gap that the hazards leave" with scenarios {
  input = torlundy.input(
    [(:casualty, "man of 45, very cold"), (:weather, "fog")],
    coordinates: ["NN 16210 71830"],
    hazards: ["rockfall in the north gully", "cornice on the summit ridge"],
  )
  with_tool(() => {
    expect run_command("--max-parts 1", input: input) == CommandResult {
      stdout: "#2417|P:1/2|M:Torlundy car park|G:NN 16210 71830|H:rockfall in the north gully\n"
        + "#2417|P:2/2|M:Torlundy car park|H:cornice on the summit ridge|W:fog\n",
      stderr: "omitted casualty (no room): man of 45, very cold\n"
        + "warning: the coordinates and hazards took 2 parts\n",
    }
  })
}

test "a link that no part can hold costs its detail, and no other" with scenarios {
  note = "see https://example.org/incident/2417/photos/north-gully.jpg"
  input = torlundy.input([(:casualty, "man of 60"), (:note, note), (:weather, "fog")])
  with_tool(() => {
    expect run_command("", input: input) == CommandResult {
      stdout: "#2417|M:Torlundy car park|C:man of 60|W:fog\n",
      stderr: "omitted note (a word is too long): {note}\n",
    }
  })
}

test "a misspelled name prints no page, and ends with 2" with scenarios {
  input = `{"incident": "2417", "meeting_point": "Torlundy car park", "hazard": ["rockfall"]}`
  with_tool(() => {
    expect run_command("", input: input) == CommandResult {
      exit_code: 2,
      stderr: "pager: callout: line 1: hazard isn't allowed here. Did you mean hazards?\n",
    }
  })
}
