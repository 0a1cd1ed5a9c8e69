// Where a long detail is cut, and what comes between its pieces.
import json
import server/scenarios { CommandResult, run_command }
import ../callout { Kind }
import ../headings { Heading, eibsee, nine_or_ten_parts, north_face, torlundy }
import ../main { in_english, with_tool, write_table }
import ../sentences { Sentence }

test "a cut prefers the dispatcher's comma to an abbreviation's dot" with scenarios {
  heading = Heading { ..eibsee, incident: "2417" }
  input = heading.input([
    (:casualty, "Frau 34 am Grat gestürzt, Verdacht auf Fraktur des linken Unterschenkels"),
    (:equipment, "Vakuumtrage"),
  ])
  with_tool(() => {
    write_table("region.csv", ["de,Fraktur,Fx", "de,Verdacht auf,V.a."])
    expect run_command("--abbreviations region.csv --language de --max-parts 2", input: input)
      == CommandResult {
        stdout: "#2417|P:1/2|M:Parkplatz am Eibsee|C:Frau 34 am Grat gestürzt,...|E:Vakuumtrage\n"
          + "#2417|P:2/2|M:Parkplatz am Eibsee|C:...V.a. Fx des linken Unterschenkels\n",
      }
  })
}

test "a cut moves back to just before a negation" with scenarios {
  (before, after) = each(
    ("woman of 34 found at the foot is", "not breathing normally"),
    ("woman of 34 at the foot", "is--not breathing normally"),
    ("man with a sore ankle and", "no head or neck injury"),
    ("climber hanging on a rope", "ISN’T conscious, wet"),
  )
  with_tool(() => {
    expect run_command("", input: north_face.input([(:casualty, "{before} {after}")]))
      == CommandResult { stdout: north_face.parts(["C:{before}...", "C:...{after}"]) }
  })
}

test "an abbreviation neither hides a negation nor ends it" with scenarios {
  with_tool(() => {
    write_table("region.csv", ["en,without,w/o", "de,ungefähr,ca."])
    lost = north_face.input([(:situation, "three walkers lost in cloud without torch or shelter")])
    expect run_command("--abbreviations region.csv --language en", input: lost) == CommandResult {
      stdout: north_face.parts(["S:three walkers lost in cloud...", "S:...w/o torch or shelter"]),
    }

    no_pulse = eibsee.input([(:casualty, "Frau 34 hat keinen Puls seit ungefähr zwanzig Minuten")])
    expect run_command("--abbreviations region.csv --language de", input: no_pulse)
      == CommandResult {
        stdout: "#2027-014|P:1/2|M:Parkplatz am Eibsee|C:Frau 34 hat...\n"
          + "#2027-014|P:2/2|M:Parkplatz am Eibsee|C:...keinen Puls seit ca. zwanzig Minuten\n",
      }
  })
}

test "a cut after a negation's clause stays where it is" with scenarios {
  text = "no heli, go by the north track past the notice board to the dam"
  fields = ["A:no heli, go by the north track past...", "A:...the notice board to the dam"]
  with_tool(() => {
    expect run_command("", input: north_face.input([(:access, text)]))
      == CommandResult { stdout: north_face.parts(fields) }
  })
}

test "a negation that no part could hold is cut, with a warning if it's sent" with scenarios {
  text = "he is not conscious and is hanging on the rope below the second pitch"
  with_tool(() => {
    expect run_command("", input: north_face.input([(:casualty, text)])) == CommandResult {
      stdout: north_face.parts([
        "C:he is...",
        "C:...not conscious and is hanging on...",
        "C:...the rope below the second pitch",
      ]),
      stderr: "warning: a negation was cut in casualty: {text}\n",
    }
  })
}

test "a detail is omitted if moving its cut takes too many parts" with scenarios {
  text = each(
    "man 61 with chest pain is not able to walk, very cold and wet since noon",
    "he is not conscious and is hanging on the rope below the second pitch",
  )
  with_tool(() => {
    expect run_command("--max-parts 2", input: north_face.input([(:casualty, text)]))
      == CommandResult {
        stdout: "#2027-014|M:North Face car park\n",
        stderr: "omitted casualty (no room): {text}\n",
      }
  })
}

test "a casualty isn't omitted because its negation was divided for a tenth part" with scenarios {
  (callout, page_bytes) = nine_or_ten_parts()
  with_tool(() => {
    expect run_command("--page-bytes {page_bytes}", input: json.encode(callout)) == CommandResult {
      stdout: "#7|P:1/9|M:hut|C:man|C:helmet leg,...\n"
        + "#7|P:2/9|M:hut|C:...helmet a ridge ice...\n"
        + "#7|P:3/9|M:hut|C:...breathing ice injury...\n"
        + "#7|P:4/9|M:hut|C:...cold,|C:wet, no leg,...\n"
        + "#7|P:5/9|M:hut|C:...never helmet cold,...\n"
        + "#7|P:6/9|M:hut|C:...by cold, never a cold,\n"
        + "#7|P:7/9|M:hut|C:breathing ice moving,...\n"
        + "#7|P:8/9|M:hut|C:...not ice not never...\n"
        + "#7|P:9/9|M:hut|C:...cold, ridge\n",
      stderr: "warning: a negation was cut in casualty: {callout.details[3].text}\n",
    }
  })
}

test "a cut moves back to just before a spaced number that one part could hold" with scenarios {
  (kind, before, after) = each(
    (Kind.contact, "informant is his brother on", "07700 900123 till noon"),
    (Kind.situation, "second walker was last seen at", "NN 166 712, heading down"),
    (Kind.equipment, "bring bags 101 102 103 104 105 106", "107 108 109 110 111"),
  )
  stdout = north_face.parts(["{kind.tag}:{before}...", "{kind.tag}:...{after}"])
  with_tool(() => {
    expect run_command("", input: north_face.input([(kind, "{before} {after}")]))
      == CommandResult { stdout }
  })
}

const man_and_boy: List<(Kind, Text)> = [
  (:casualty, "man of 60 below the ridge is not breathing normally or responding"),
  (:casualty, "boy of 9"),
]

test "a second casualty doesn't come between the pieces of the first" with scenarios {
  with_tool(() => {
    expect run_command("", input: torlundy.input(man_and_boy)) == CommandResult {
      stdout: "#2417|P:1/3|M:Torlundy car park|C:man of 60 below the ridge is...\n"
        + "#2417|P:2/3|M:Torlundy car park|C:...not breathing normally or responding\n"
        + "#2417|P:3/3|M:Torlundy car park|C:boy of 9\n",
    }
  })
}

test "a lesser kind may use the room between a casualty's pieces" with scenarios {
  input = torlundy.input(man_and_boy + [(:equipment, "oxygen")])
  with_tool(() => {
    expect run_command("--max-parts 2", input: input) == CommandResult {
      stdout: "#2417|P:1/2|M:Torlundy car park|C:man of 60 below the ridge is...|E:oxygen\n"
        + "#2417|P:2/2|M:Torlundy car park|C:...not breathing normally or responding\n",
      stderr: "omitted casualty (no room): boy of 9\n",
    }
  })
}

// Every word of a sentence fits on a page of this size, so none is omitted.
type PageBytes = Int where 63 <= it <= 100

fn marked_size(sent: Str, start: Int, end: Int) -> Int {
  (if start > 0 { 3 } else { 0 }) + end - start + (if end < sent.size { 3 } else { 0 })
}

// Checks that the pieces join up into the sentence, and that a negation which they divide begins a
// piece and is too long for `room`, as is a spaced number. Returns whether there's such a negation.
fn check_cuts(sentence: Sentence, pieces: [Str], room: Int) -> Bool {
  sent = sentences.sent(sentence)
  unmarked = pieces.map(piece => piece.trim_prefix("...").trim_suffix("..."))
  expect unmarked.join(" ") == sent
  cuts = List.filled_by(pieces.size - 1, at => unmarked[..at + 1].join(" ").size)

  var is_divided = false
  for (start, end) in sentences.negations(sentence) {
    if not cuts.any(cut => start < cut < end) { continue }
    expect marked_size(sent, start, end) > room
    expect start == 0 or cuts.has(start - 1)
    is_divided = true
  }

  for (start, end) in sentences.numbers(sentence) {
    if not cuts.any(cut => start < cut < end) { continue }

    // A negation that begins inside the number, as in "45 0 brth", would have to go with it.
    inner = sentences.negations(sentence).first_where(((from, _)) => start < from < end)
    expect marked_size(sent, start, inner?.1 else end) > room
  }

  is_divided
}

test "a negation or a number is divided only if no part could hold it, a negation with a warning" (
  sentence: Sentence,
  page_bytes: PageBytes,
) with scenarios {
  typed = sentences.typed(sentence)
  with_tool(() => {
    write_table("region.csv", sentences.regional_rows)
    run = run_command(
      "--abbreviations region.csv --language en --page-bytes {page_bytes}",
      input: north_face.input([(:casualty, typed)]),
    )
    pieces = run.stdout.lines().filter_map(line => line.cut_text("|C:").1)
    expect run.exit_code == 0
    if pieces.size == 1 {
      expect run.stderr == ""
      return
    }

    heading = "#2027-014|P:{pieces.size}/{pieces.size}|M:North Face car park|C:"
    is_divided = check_cuts(sentence, pieces, page_bytes - heading.size)
    expect run.stderr
      == if is_divided { "warning: a negation was cut in casualty: {typed}\n" } else { "" }
  })
}

// There's one detail of each kind, so its tag tells its pieces from the others.
type Report = List<Sentence> where 2 <= it.size <= 7
type MaxParts = Int where 1 <= it <= 16

test "standard error has a line for each detail that's missing or has a negation divided" (
  report: Report,
  page_bytes: PageBytes,
  max_parts: MaxParts?,
) with scenarios {
  details = List.filled_by(report.size, at => (Kind.all[at], sentences.typed(report[at])))

  // These hazards are too long for one page, so the details are always abbreviated.
  input = north_face.input(details.reversed(), hazards: [
    "rockfall in the gully",
    "cornice on the ridge",
    "river in full spate",
  ])

  limit = if max_parts is some(count) { " --max-parts {count}" } else { "" }
  with_tool(() => {
    write_table("region.csv", sentences.regional_rows)
    options = "{in_english} --page-bytes {page_bytes}"
    run = run_command("{options}{limit}", input: input)
    pages = run.stdout.lines()

    // The wider number counts only where nine parts had no room for what's now sent on them.
    in_nine = run_command("{options} --max-parts {min(max_parts else 9, 9)}", input: input)
    packs_better = in_nine.stdout != run.stdout and in_nine.stderr.contains("(no room)")
    widest = if packs_better { max(pages.size, 10) } else { pages.size }
    heading = "#2027-014|P:{widest}/{widest}|M:North Face car park|C:"

    var omissions = "", warnings = ""
    for at, (kind, text) in details {
      pieces = pages.filter_map(page => (try page.cut_text("|{kind.tag}:").1).cut('|').0)
      if pieces.is_empty() {
        omissions.add("omitted {kind.name} (no room): {text}\n")
      } else if check_cuts(report[at], pieces, page_bytes - heading.size) {
        warnings.add("warning: a negation was cut in {kind.name}: {text}\n")
      }
    }

    if max_parts is some(most) and pages.count(page => page.contains("|H:")) > most {
      warnings.add("warning: the coordinates and hazards took {pages.size} parts\n")
    }

    expect run.exit_code == 0 and run.stderr == omissions + warnings
  })
}
