// The option --trim.
import server/scenarios { CommandResult, run_command }
import ../headings { eibsee, north_face }
import ../main { by_helicopter, with_tool, write_table }

test "--trim changes nothing if nothing would be omitted" with scenarios {
  with_tool(() => {
    expect run_command("--trim --max-parts 2", input: by_helicopter) == CommandResult {
      stdout: north_face.parts(["C:man 45, broken ankle", "A:helicopter lands at the dam"]),
    }
  })
}

test "an omitted detail is flagged on the parts that have room" with scenarios {
  ledge = "both are on a ledge below the second pitch of the ridge"
  input = north_face.input([
    (:note, "bring tea"),
    (:casualty, "man 45, broken ankle, cold but talking"),
    (:situation, ledge),
  ])
  with_tool(() => {
    expect run_command("--trim --max-parts 2", input: input) == CommandResult {
      stdout: north_face.parts(["C:man 45, broken ankle, cold but talking", "N:bring tea|X:S"]),
      stderr: "omitted situation (no room): {ledge}\n",
    }
  })
}

test "the dispatcher is warned if no part has room for a flag" with scenarios {
  hazard = "ice on the path above the second footbridge"
  input = north_face.input([(:casualty, "woman 34, not breathing")], hazards: [hazard])
  with_tool(() => {
    expect run_command("--trim", input: input) == CommandResult {
      stdout: "#2027-014|M:North Face car park|H:{hazard}\n",
      stderr: "omitted casualty (no room): woman 34, not breathing\n"
        + "warning: no part has room to say that something is missing\n"
        + "warning: \"{hazard}\" leaves no room for a part number. Bytes to remove: 3\n",
    }
  })
}

test "the first clauses of a casualty are sent, and the dispatcher gets the rest" with scenarios {
  rest = "suspected pelvic fracture, conscious but not breathing normally"
  input = north_face.input(
    [
      (:casualty, "woman 34, fell 20 m, {rest}"),
      (:casualty, "man 40 is uninjured"),
      (:access, "gate 4471"),
    ],
    coordinates: ["NN 16210 71830"],
    hazards: ["rockfall", "cornice above No 4 Gully"],
  )
  with_tool(() => {
    expect run_command("--trim --max-parts 3", input: input) == CommandResult {
      stdout: north_face.parts([
        "G:NN 16210 71830|H:rockfall|X:C",
        "H:cornice above No 4 Gully|A:gate 4471|X:C",
        "C:woman 34, fell 20 m,(+)|X:C",
      ]),
      stderr: "trimmed casualty: woman 34, fell 20 m, [not sent: {rest}]\n"
        + "omitted casualty (no room): man 40 is uninjured\n",
    }
  })
}

test "what's kept may be cut over several parts" with scenarios {
  (kept, rest) = ("man 61 with chest pain is not able to walk,", "very cold and wet since noon")
  input = north_face.input([(:casualty, "{kept} {rest}")])
  with_tool(() => {
    expect run_command("--trim --max-parts 2", input: input) == CommandResult {
      stdout: north_face.parts([
        "C:man 61 with chest pain is...|X:C",
        "C:...not able to walk,(+)|X:C",
      ]),
      stderr: "trimmed casualty: {kept} [not sent: {rest}]\n",
    }
  })
}

test "a single page is trimmed and flagged" with scenarios {
  input = north_face.input([
    (:casualty, "man 45, broken left ankle"),
    (:equipment, "stretcher, oxygen, splints"),
    (:weather, "fog"),
  ])
  with_tool(() => {
    expect run_command("--trim --max-parts 1", input: input) == CommandResult {
      stdout: "#2027-014|M:North Face car park|C:man 45, broken left ankle|E:stretcher,(+)|X:E\n",
      stderr: "trimmed equipment: stretcher, [not sent: oxygen, splints]\n"
        + "omitted weather (no room): fog\n",
    }
  })
}

test "an abbreviation's dot is no place to trim, and the report spells it out" with scenarios {
  rest = "Sturz über ungefähr zwanzig Meter ins Geröll, ansprechbar"
  input = eibsee.input([(:casualty, "Frau 34, {rest}")])
  options = "--trim --max-parts 1 --abbreviations region.csv --language de"
  with_tool(() => {
    write_table("region.csv", ["de,ungefähr,ca."])
    expect run_command(options, input: input) == CommandResult {
      stdout: "#2027-014|M:Parkplatz am Eibsee|C:Frau 34,(+)|X:C\n",
      stderr: "trimmed casualty: Frau 34, [not sent: {rest}]\n",
    }
  })
}

test "a negation gets its warning only if it's among the clauses that are sent" with scenarios {
  negation = "not conscious and is hanging on the rope below,"
  rest = "his friend has gone down for help"
  input = north_face.input([(:casualty, "man 45, {negation} {rest}")])
  with_tool(() => {
    expect run_command("--trim --max-parts 2", input: input).stderr
      == "trimmed casualty: man 45, [not sent: {negation} {rest}]\n"
    expect run_command("--trim --max-parts 3", input: input).stderr
      == "trimmed casualty: man 45, {negation} [not sent: {rest}]\n"
        + "warning: a negation was cut in casualty: man 45, {negation} {rest}\n"
  })
}

test "a second part is added for the clauses before a word that's too long" with scenarios {
  kept = "ring his brother on 07700 900123,"
  rest = "map at example.org/maps/north-face/second-pitch/ledge"
  input = north_face.input([(:contact, "{kept} {rest}"), (:note, "bring tea")], coordinates: [
    "NN 16210 71830",
  ])
  with_tool(() => {
    expect run_command("--trim", input: input) == CommandResult {
      stdout: north_face.parts(["G:NN 16210 71830|N:bring tea|X:T", "T:{kept}(+)|X:T"]),
      stderr: "trimmed contact: {kept} [not sent: {rest}]\n",
    }
  })
}
