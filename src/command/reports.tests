// What the dispatcher is told of a callout that's too long.
import json
import server/scenarios { CommandResult, run_command }
import ../callout { Callout, Detail }
import ../headings { Heading, grid, hut, north_face, torlundy }
import ../main { long, with_tool }

test "omissions and extra parts are reported beside the pages" with scenarios {
  with_tool(() => {
    expect run_command("--page-bytes 30 --max-parts 1", input: long) == CommandResult {
      stdout: "#7|P:1/2|M:hut|H:avalanche\n#7|P:2/2|M:hut|H:rockfall\n",
      stderr: "omitted access (no room): by helicopter\n"
        + "warning: the coordinates and hazards took 2 parts\n",
    }
  })
}

test "past the limit on parts, a detail may fill a gap that the hazards leave" with scenarios {
  input = torlundy.input(
    [(:casualty, "man of 45, very cold"), (:weather, "fog")],
    coordinates: ["NN 16210 71830"],
    hazards: ["rockfall in the north gully", "cornice on the summit ridge"],
  )
  with_tool(() => {
    expect run_command("--max-parts 1", input: input) == CommandResult {
      stdout: "#2417|P:1/2|M:Torlundy car park|G:NN 16210 71830|H:rockfall in the north gully\n"
        + "#2417|P:2/2|M:Torlundy car park|H:cornice on the summit ridge|W:fog\n",
      stderr: "omitted casualty (no room): man of 45, very cold\n"
        + "warning: the coordinates and hazards took 2 parts\n",
    }
  })
}

test "a heading or a word that's too long is named as the cause" with scenarios {
  input = north_face.input([(:equipment, "Lawinensuchgerät")])
  with_tool(() => {
    expect run_command("--page-bytes 40", input: input) == CommandResult {
      stdout: "#2027-014|M:North Face car park\n",
      stderr: "omitted equipment (a word is too long): Lawinensuchgerät\n",
    }

    expect run_command("--page-bytes 30", input: input) == CommandResult {
      exit_code: 1,
      stderr: "pager: the incident number and meeting point overfill a part. Bytes to remove: 7\n",
    }
  })
}

test "a link that no part can hold costs its detail, and no other" with scenarios {
  note = "see https://example.org/incident/2417/photos/north-gully.jpg"
  input = torlundy.input([(:casualty, "man of 60"), (:note, note), (:weather, "fog")])
  with_tool(() => {
    expect run_command("", input: input) == CommandResult {
      stdout: "#2417|M:Torlundy car park|C:man of 60|W:fog\n",
      stderr: "omitted note (a word is too long): {note}\n",
    }
  })
}

test "a refused callout prints no page, and ends with 1" with scenarios {
  with_tool(() => {
    expect run_command("--page-bytes 25", input: long) == CommandResult {
      exit_code: 1,
      stderr: "pager: \"avalanche\" overfills a part, together with the meeting point. "
        + "Bytes to remove: 1\n",
    }
  })
}

test "a coordinate isn't blamed for a meeting point that's too long" with scenarios {
  callout = Heading { ..hut, meeting_point: "hut ".repeat(20) }.callout([], coordinates: grid)
  with_tool(() => {
    run = run_command("", input: json.encode(callout))
    expect run.exit_code == 1 and run.stderr.contains("meeting point")
  })
}

test "the refusal of a long hazard shows its quotes and backslash as they were typed"
    with scenarios {
  hazard = `ice in "Zero" gully\Point Five and on the approach slopes`
  with_tool(() => {
    expect run_command("", input: torlundy.input([], hazards: [hazard])) == CommandResult {
      exit_code: 1,
      stderr: "pager: \"{hazard}\" overfills a part, together with the meeting point. "
        + "Bytes to remove: 12\n",
    }
  })
}

test "the dispatcher is told which hazard leaves no room for a part number" with scenarios {
  hazard = "ice on the path above the second footbridge"
  input = north_face.input([(:casualty, "woman 34, not breathing")], hazards: [hazard])
  with_tool(() => {
    expect run_command("", input: input) == CommandResult {
      stdout: "#2027-014|M:North Face car park|H:{hazard}\n",
      stderr: "omitted casualty (no room): woman 34, not breathing\n"
        + "warning: \"{hazard}\" leaves no room for a part number. Bytes to remove: 3\n",
    }
  })
}

test "whatever blocks a part number is named, and removing its excess sends the detail"
    with scenarios {
  // Beside "#7|M:hut" and its tag, an essential has 19 bytes, or 13 on a part numbered "1/2".
  (length, is_hazard) = (each(12..=19), each(true, false))
  options = "--page-bytes 30{each("", " --max-parts 1", " --max-parts 2")}"
  casualty = each("m", "very cold")
  text = "x".repeat(length)
  var callout = hut.callout([(:casualty, casualty)])
  if is_hazard { callout.hazards.push(text) } else { callout.coordinates.push(text) }

  with_tool(() => {
    run = run_command(options, input: json.encode(callout))
    var expected = ""
    if not run.stdout.contains("|C:") {
      expected.add("omitted casualty (no room): {casualty}\n")
      if not options.ends_with("--max-parts 1") {
        expected.add("warning: \"{text}\" leaves no room for a part number. ")
        expected.add("Bytes to remove: {length - 13}\n")
        mended = run_command(options, input: json.encode(callout).replace(text, text[..13]))
        expect mended.stdout.contains("|C:") and mended.stderr == ""
      }
    }

    expect run.exit_code == 0 and run.stderr == expected
  })
}

test "the warning about a long hazard shows its quotes as they were typed" with scenarios {
  hazard = `ice in "Zero" gully and on the approach slopes too`
  input = torlundy.input([(:casualty, "man of 60")], hazards: [hazard])
  with_tool(() => {
    expect run_command("", input: input) == CommandResult {
      stdout: "#2417|M:Torlundy car park|H:{hazard}\n",
      stderr: "omitted casualty (no room): man of 60\n"
        + "warning: \"{hazard}\" leaves no room for a part number. Bytes to remove: 4\n",
    }
  })
}

// Checks that the warning and the refusal show an essential as an omission shows the same words.
fn expect_shown_alike(typed: Str, is_hazard: Bool) {
  var callout = hut.callout([])
  if is_hazard { callout.hazards.push(typed) } else { callout.coordinates.push(typed) }
  page_bytes = Callout.parse(json.encode(callout)).uncut_page().encoded().size
  callout.details.push(Detail { kind: :note, text: typed })
  with_tool(() => {
    warned = run_command("--page-bytes {page_bytes}", input: json.encode(callout))
    [omission, warning] = warned.stderr.lines() else panic("it should report two lines")
    shown = omission.cut_text("): ").1 else panic("the note should be omitted")
    expect warning == "warning: \"{shown}\" leaves no room for a part number. Bytes to remove: 6"
    expect run_command("--page-bytes {page_bytes - 1}", input: json.encode(callout))
      == CommandResult {
        exit_code: 1,
        stderr: "pager: \"{shown}\" overfills a part, together with the meeting point. "
          + "Bytes to remove: 7\n",
      }
  })
}

test "an essential is shown as an omission would be, however it begins and ends" (
  drawn: Text,
  is_hazard: Bool,
) with scenarios {
  expect_shown_alike(each("{drawn}ice{drawn}", "\{\"{drawn}\\"), is_hazard)
}

test "an essential is shown as an omission would be, however long and in any characters"
    with scenarios {
  var typed = ""
  for code in 0..0x11000 {
    if Char.of(u32(code)) is some(char) { typed.push_char(char) }
  }

  expect_shown_alike(typed, each(true, false))
}
