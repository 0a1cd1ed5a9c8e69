// These tests run the real main, and the real Python, on a simulated machine. This file has the
// helpers for that, and tests the input, the options and the exit codes. command/ has a file for
// each other subject.
import server/scenarios { CommandResult, run_command, start_command, write_file }
import ./callout { Kind }
import ./headings { grid, hut, north_face, torlundy }
import ./old_pager { OldPager }
import ./page { Page }
import ./samples { Sample }
import ./table_rows { csv_of }

const short = `{"incident":"7","meeting_point":"hut","hazards":["ice"]}`

pub const long = hut.input([(:access, "by helicopter")], hazards: ["avalanche", "rockfall"])

pub const by_helicopter =
  north_face.input([(:casualty, "man 45, broken ankle"), (:access, "helicopter lands at the dam")])

pub const on_the_ridge = torlundy.input(
  [(:casualty, "man, suspected ankle fracture"), (:situation, "helicopter to Observatory Ridge")],
  coordinates: grid,
)

// This is in region.csv, unless a test writes its own.
pub const regional_rows = ["en,helicopter,heli", "en,ridge,rdg"]

pub const our_ridge = ["en,Observatory Ridge,Obs Rdg"]

pub const in_english = "--abbreviations region.csv --language en"
pub const both_tables = "--abbreviations region.csv --local-abbreviations ours.csv --language en"

pub fn write_table(path: Str, rows: [Str]) { write_file(path, "{csv_of(rows)}\n") }

pub fn with_tool(scene: fn()) {
  scenarios.run(
    main,
    autostart: false,
    files: [("short.json", short), ("region.csv", "{csv_of(regional_rows)}\n")],
    scene,
  )
}

// Runs the scene with these rows in ours.csv, and a longer table in region.csv.
pub fn with_tables(local: [Str], scene: fn()) {
  with_tool(() => {
    write_table("region.csv", [
      "en,helicopter,heli",
      "en,fracture,fx",
      "en,suspected,susp",
      "en,north,N",
      "en,search dog,SAR dog",
      "en,visibility,vis",
      "de,Hubschrauber,Heli",
    ])
    write_table("ours.csv", local)
    scene()
  })
}

test "a callout comes from a file or from standard input" with scenarios {
  with_tool(() => {
    expect run_command("short.json") == CommandResult { stdout: "#7|M:hut|H:ice\n" }
    expect run_command("", input: short) == CommandResult { stdout: "#7|M:hut|H:ice\n" }
  })
}

test "a callout that fits matches the old formatter" (sample: Sample, spare: u8) with scenarios {
  page_bytes = OldPager.format(sample.source(), 1 << 40).size + spare
  expected = OldPager.format(sample.source(), page_bytes)
  with_tool(() => {
    expect run_command(
      "--abbreviations region.csv --language en --page-bytes {page_bytes}",
      input: sample.source(),
    ) == CommandResult { stdout: "{expected}\n" }
  })
}

test "a callout that fits is tidied and escaped, but not ranked or abbreviated" with scenarios {
  details: List<(Kind, Text)> = [
    (:note, "gate a|b"),
    (:weather, " "),
    (:casualty, "ankle\n  fracture"),
  ]
  input = torlundy.input(details, hazards: [`ice\snow`])
  with_tool(() => {
    write_table("region.csv", ["en,fracture,fx"])
    expect run_command(in_english, input: input) == CommandResult {
      stdout: `#2417|M:Torlundy car park|H:ice\\snow|N:gate a\|b|C:ankle fracture` + "\n",
    }
  })
}

test "bad input ends with 2" with scenarios {
  with_tool(() => {
    expect run_command("x")
      == CommandResult { exit_code: 2, stderr: "pager: callout: \"x\": no such file or folder\n" }
    expect run_command("", input: short.replace("hut", ""))
      == CommandResult { exit_code: 2, stderr: "pager: callout: the meeting point is blank\n" }
    expect run_command("short.json --page-bytes 0").exit_code == 2
    expect run_command("short.json --language en").exit_code == 2
  })
}

test "a misspelled name prints no page, and ends with 2" with scenarios {
  input = `{"incident": "2417", "meeting_point": "Torlundy car park", "hazard": ["rockfall"]}`
  with_tool(() => {
    expect run_command("", input: input) == CommandResult {
      exit_code: 2,
      stderr: "pager: callout: line 1: hazard isn't allowed here. Did you mean hazards?\n",
    }
  })
}

test "a table needs a language, and a language needs a table" with scenarios {
  (options, problem) = each(
    ("--local-abbreviations ours.csv", "--local-abbreviations needs --language"),
    (both_tables.trim_suffix(" --language en"), "--local-abbreviations needs --language"),
    ("--abbreviations region.csv", "--abbreviations and --language go together"),
    ("--language en", "--abbreviations and --language go together"),
  )
  with_tables(our_ridge, () => {
    expect run_command(options, input: torlundy.input([(:casualty, "man 45")], coordinates: grid))
      == CommandResult { exit_code: 2, stderr: "pager: {problem} (see --help)\n" }
  })
}

test "a page that the display would misread isn't printed, and ends with 1" with scenarios {
  with_tool(() => {
    OldPager.parse.answer_next(Page { incident: "8", fields: [] })
    expect run_command("short.json") == CommandResult {
      exit_code: 1,
      stderr: "pager: the station's display would misread \"#7|M:hut|H:ice\": "
        + "\"it reads as a different page\"\n",
    }
  })
}

test "pages that can't be written end with 3" with scenarios {
  with_tool(() => {
    process = start_command("short.json")
    process.close_output()
    expect process.wait_for_exit(1m) == 3
  })
}
