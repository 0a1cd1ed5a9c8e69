// Which abbreviations reach the pages.
import server/scenarios { CommandResult, run_command }
import ../headings { Heading, torlundy }
import ../main { both_tables, in_english, long, with_tables, with_tool, write_table }

test "the recipient's language chooses the abbreviations" with scenarios {
  options = "--page-bytes 41 --abbreviations region.csv --language"
  with_tool(() => {
    expect run_command("{options} en", input: long)
      == CommandResult { stdout: "#7|M:hut|H:avalanche|H:rockfall|A:by heli\n" }
    expect run_command("{options} cy", input: long) == CommandResult {
      stdout: "#7|P:1/2|M:hut|H:avalanche|H:rockfall\n#7|P:2/2|M:hut|A:by helicopter\n",
      stderr: "warning: there are no abbreviations for cy\n",
    }
  })
}

test "an abbreviation that looks like another, or like a typed word, isn't used" with scenarios {
  input = torlundy.input([
    (:access, "north bank of the stream, no helicopter"),
    (:equipment, "one stretcher"),
  ])
  with_tool(() => {
    write_table("region.csv", [
      "en,stretcher,str", "en,stream,Str.", "en,north,No", "en,helicopter,heli",
    ])
    expect run_command(in_english, input: input) == CommandResult {
      stdout: "#2417|M:Torlundy car park|A:north bank of the stream, no heli|E:one stretcher\n",
    }
  })
}

test "a phrase is spelled out only in the detail where it would mislead" with scenarios {
  input = torlundy.input([
    (:access, "north east ridge path"),
    (:weather, "wind north, approximately 40 mph"),
  ])
  with_tool(() => {
    write_table("region.csv", [
      "en,north,N", "en,east,E", "en,no entry,NE", "en,approximately,approx",
    ])
    expect run_command(in_english, input: input) == CommandResult {
      stdout: "#2417|M:Torlundy car park|A:north east ridge path|W:wind N, approx 40 mph\n",
    }
  })
}

test "what a longer phrase leaves is abbreviated, and of two as long the earlier" with scenarios {
  rows = [
    "en,suspected,susp",
    "en,suspected fracture,SF",
    "en,fracture of the lower leg,tib fx",
    "en,gully path,GP",
    "en,north gully,NG",
  ]
  input = torlundy.input([
    (:casualty, "man, suspected fracture of the lower leg"),
    (:access, "by north gully path"),
  ])
  with_tool(() => {
    write_table("region.csv", rows)
    expect run_command(in_english, input: input)
      == CommandResult { stdout: "#2417|M:Torlundy car park|C:man, susp tib fx|A:by NG path\n" }
  })
}

test "a longer phrase beats a shorter one that starts before it" with scenarios {
  text = "woman of 34, cold and wet, suspected fracture of the lower left leg, conscious"
  input = Heading { incident: "7", meeting_point: "car park" }.input([(:casualty, text)])
  with_tables(["en,fracture of the lower left leg,L tib fx"], () => {
    write_table("region.csv", ["en,suspected fracture,susp fx"])
    expect run_command("{both_tables} --max-parts 1", input: input) == CommandResult {
      stdout: "#7|M:car park|C:woman of 34, cold and wet, suspected L tib fx, conscious\n",
    }
  })
}
