// How the team's own table works beside the region's.
import server/scenarios { CommandResult, run_command }
import ../headings { grid, torlundy }
import ../main { both_tables, on_the_ridge, our_ridge, with_tables, write_table }

test "the local abbreviations are used beside the region's" with scenarios {
  with_tables(our_ridge, () => {
    expect run_command(both_tables, input: on_the_ridge) == CommandResult {
      stdout: torlundy.page("G:NN 166 712|C:man, susp ankle fx|S:heli to Obs Rdg"),
    }
  })
}

test "the local table may be the only one" with scenarios {
  input =
    torlundy.input([(:situation, "helicopter to the top of Observatory Ridge")], coordinates: grid)
  with_tables(our_ridge, () => {
    expect run_command("--local-abbreviations ours.csv --language en", input: input)
      == CommandResult { stdout: torlundy.page("G:NN 166 712|S:helicopter to the top of Obs Rdg") }
  })
}

test "a local abbreviation is used even if the region's is shorter" with scenarios {
  input = torlundy.input(
    [(:casualty, "man, suspected ankle fracture"), (:access, "Helicopter at 1400")],
    coordinates: grid,
  )
  with_tables(["en,HELICOPTER,chopper"], () => {
    expect run_command(both_tables, input: input) == CommandResult {
      stdout: torlundy.page("G:NN 166 712|C:man, susp ankle fx|A:chopper at 1400"),
    }
  })
}

test "a local row can have a word spelled out" with scenarios {
  input =
    torlundy.input([(:casualty, "man of 45, suspected left ankle fracture")], coordinates: grid)
  with_tables(["en,fracture,fracture"], () => {
    expect run_command(both_tables, input: input) == CommandResult {
      stdout: torlundy.page("G:NN 166 712|C:man of 45, susp left ankle fracture"),
    }
  })
}

test "a local phrase overrides the region's despite an apostrophe or a soft hyphen" with scenarios {
  input =
    torlundy.input([(:situation, "two climbers are stuck in Hell’s Lum, one with a fracture")])
  with_tables(["en,Hell's Lum,HLum", "en,frac\u{ad}ture,fracture"], () => {
    write_table("region.csv", ["en,Hell’s Lum,HL", "en,fracture,fx"])
    expect run_command(both_tables, input: input) == CommandResult {
      stdout: "#2417|M:Torlundy car park|S:two climbers are stuck in HLum, one with a fracture\n",
    }
  })
}

test "a local row in another language overrides nothing" with scenarios {
  input =
    torlundy.input([(:access, "helicopter is waiting for better visibility")], coordinates: grid)
  with_tables(["fr,helicopter,hélico", "en,better,btr"], () => {
    expect run_command(both_tables, input: input)
      == CommandResult { stdout: torlundy.page("G:NN 166 712|A:heli is waiting for btr vis") }
  })
}

test "the longest phrase of either table wins, and a hazard is still sent in full" with scenarios {
  input = torlundy.input(
    [(:situation, "search north gully, then north ridge"), (:equipment, "search dog")],
    coordinates: grid,
    hazards: ["ice in north gully"],
  )
  with_tables(["en,north gully,NG", "en,search,srch"], () => {
    expect run_command(both_tables, input: input) == CommandResult {
      stdout: "#2417|P:1/2|M:Torlundy car park|G:NN 166 712|H:ice in north gully|E:SAR dog\n"
        + "#2417|P:2/2|M:Torlundy car park|S:srch NG, then N ridge\n",
    }
  })
}

test "an overridden regional row still gives a second meaning" with scenarios {
  input = torlundy.input([
    (:casualty, "man of 45, suspected ankle fracture"),
    (:equipment, "one long fixed rope"),
  ])
  with_tables(["en,fracture,frac", "en,fixed rope,fx"], () => {
    write_table("region.csv", ["en,fracture,fx", "en,suspected,susp"])
    expect run_command(both_tables, input: input) == CommandResult {
      stdout: "#2417|M:Torlundy car park|C:man of 45, susp ankle frac|E:one long fixed rope\n",
    }
  })
}

test "a trimmed detail has the local abbreviations" with scenarios {
  (kept, rest) =
    ("two on Observatory Ridge,", "leader has a suspected fracture, second is very cold")
  input = torlundy.input([(:situation, "{kept} {rest}")], coordinates: grid)
  with_tables(our_ridge, () => {
    expect run_command("{both_tables} --max-parts 1 --trim", input: input) == CommandResult {
      stdout: torlundy.page("G:NN 166 712|S:two on Obs Rdg,(+)|X:S"),
      stderr: "trimmed situation: {kept} [not sent: {rest}]\n",
    }
  })
}
