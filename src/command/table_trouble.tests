// Tables that are damaged or missing, or lack the language.
import server/scenarios { CommandResult, run_command, write_file }
import ../headings { north_face, torlundy }
import ../main {
  both_tables, by_helicopter, in_english, on_the_ridge, our_ridge, regional_rows, with_tables,
  with_tool, write_table,
}
import ../table_rows { csv_of }

test "a blank cell in another language's row is ignored" with scenarios {
  with_tool(() => {
    write_table("region.csv", ["en,helicopter,heli", "de,Hubschrauber,"])
    expect run_command(in_english, input: by_helicopter) == CommandResult {
      stdout: "#2027-014|M:North Face car park|C:man 45, broken ankle|A:heli lands at the dam\n",
    }
  })
}

test "a damaged or missing table gets a warning and unabbreviated pages" with scenarios {
  with_tool(() => {
    write_table("region.csv", ["en,helicopter,heli", "en,,heli"])
    expect run_command(in_english, input: by_helicopter) == CommandResult {
      stdout: north_face.parts(["C:man 45, broken ankle", "A:helicopter lands at the dam"]),
      stderr: "warning: no abbreviations were used: \"phrase: can't be blank, on line 3\"\n",
    }

    input = north_face.input([(:casualty, "broken ankle")])
    expect run_command("--abbreviations lost.csv --language en", input: input) == CommandResult {
      stdout: "#2027-014|M:North Face car park|C:broken ankle\n",
      stderr: "warning: no abbreviations were used: \"lost.csv\": no such file or folder\n",
    }
  })
}

// Rows of a table that's read for English, and the trouble that each gives, if any.
table Row           | text: Str                | trouble: Str {
  sound             | "en,ridge,rdg"           | ""
  empty             | ",,"                     | ""
  foreign           | "de,Heliport,heli"       | ""
  foreign_no_phrase | "de,,heli"               | ""
  foreign_no_short  | "fr,hélicoptère, \u{ad}" | ""
  no_phrase         | " EN ,,heli"             | "phrase: can't be blank"
  no_short          | "en,heli,\u{200b}"       | "abbreviation: can't be blank"
  no_language       | ",heliport,heli"         | "language: can't be blank"
  unseen_language   | "\u{ad},,heli"           | "language: can't be blank"
  open_quote        | "de,\"Heliport,heli"     | "a quote isn't closed"
  too_short         | "de,Heliport"            | "a row has a different number of cells than the header"
}

test "no table stops a callout, and none of a damaged one is used" (rows: List<Row>)
    with scenarios {
  var source = "{csv_of(regional_rows)}\n"
  for row in rows {
    source.add("{row.text}\n")
    if row is :open_quote { break }  // A second one would close it.
  }

  with_tool(() => {
    var expected = run_command(in_english, input: by_helicopter)
    if rows.find_where(row => row.trouble != "") is some(at) {
      expected = run_command("", input: by_helicopter)
      expected.stderr =
        "warning: no abbreviations were used: \"{rows[at].trouble}, on line {at + 4}\"\n"
    }

    write_file("region.csv", source)
    expect run_command(in_english, input: by_helicopter) == expected
  })
}

test "a file that isn't a table gets one warning, with its cause" with scenarios {
  (source, cause) = each(
    (concat([""]), "\"language: there's no column with this name, on line 1\""),
    (
      concat(["language,phrase\nde,Grat"]),
      "\"abbreviation: there's no column with this name, on line 1\"",
    ),
    (
      concat([csv_of(regional_rows), "\nde,H", [0xfc], "tte,Htt"]),
      "\"region.csv\": it isn't UTF-8 text",
    ),
  )
  with_tool(() => {
    write_file("region.csv", source)
    expect run_command(in_english, input: by_helicopter) == CommandResult {
      stdout: run_command("", input: by_helicopter).stdout,
      stderr: "warning: no abbreviations were used: {cause}\n",
    }
  })
}

test "trouble with either table gets one warning, and neither is used" with scenarios {
  (damaged, lost) = (`"phrase: can't be blank, on line 3"`, `"lost.csv": no such file or folder`)
  (regional, local, cause) = each(
    ("damaged.csv", "ours.csv", "{damaged}"),
    ("lost.csv", "ours.csv", "{lost}"),
    ("region.csv", "damaged.csv", "{damaged} (the local table)"),
    ("region.csv", "lost.csv", "{lost} (the local table)"),
    ("damaged.csv", "lost.csv", "{damaged}"),
  )
  options = "--abbreviations {regional} --local-abbreviations {local} --language en"
  with_tables(our_ridge, () => {
    write_table("damaged.csv", ["en,ankle,ank", "en,,heli"])
    expect run_command(options, input: on_the_ridge) == CommandResult {
      stdout: run_command("", input: on_the_ridge).stdout,
      stderr: "warning: no abbreviations were used: {cause}\n",
    }
  })
}

test "a blank local abbreviation rules out both tables" with scenarios {
  input = torlundy.input([
    (:casualty, "man of 45, suspected ankle fracture"),
    (:equipment, "stretcher and oxygen"),
  ])
  with_tables(["en,stretcher,strch", "en,fracture,"], () => {
    write_table("region.csv", ["en,fracture,fx", "en,suspected,susp"])
    expect run_command(both_tables, input: input) == CommandResult {
      stdout: "#2417|P:1/2|M:Torlundy car park|C:man of 45, suspected ankle fracture\n"
        + "#2417|P:2/2|M:Torlundy car park|E:stretcher and oxygen\n",
      stderr: "warning: no abbreviations were used: "
        + "\"abbreviation: can't be blank, on line 3\" (the local table)\n",
    }
  })
}

test "there's one warning if neither table has the language, and otherwise none" with scenarios {
  (regional, local) = (each("en", "de"), each("en", "de"))
  with_tables(["{local},fracture,fracture"], () => {
    write_table("region.csv", ["{regional},helicopter,heli"])
    run = run_command(both_tables, input: on_the_ridge)
    has_english = regional == "en" or local == "en"
    expect run.exit_code == 0
    expect run.stderr
      == if has_english { "" } else { "warning: there are no abbreviations for en\n" }
  })
}
