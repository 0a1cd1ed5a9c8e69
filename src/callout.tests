// These tests call the real Python.
import ./old_pager { OldPager, Unreadable }
import ./samples { Sample }

const never_cut = 1 << 40

test "a callout is written as the old formatter wrote it" (sample: Sample) {
  page = Callout.parse(sample.source()).uncut_page()
  expect page.encoded() == OldPager.format(sample.source(), never_cut)
  expect OldPager.parse(page.encoded()) == page
}

test "every character is written as the old formatter wrote it" {
  plane = each(0..=16)
  var text = ""
  for code in plane * 0x10000..(plane + 1) * 0x10000 {
    if Char.of(u32(code)) is some(char) { text.add("a{char}") }
  }

  source = json.encode(Callout { incident: "7", meeting_point: text })
  page = Callout.parse(source).uncut_page()
  expect page.encoded() == OldPager.format(source, never_cut)
  expect OldPager.parse(page.encoded()) == page
}

test "a page that the old formatter cut off may be unreadable" {
  line = OldPager.format(`{"incident":"7","meeting_point":"hut","hazards":["ice"]}`, 10)
  expect line == "#7|M:hut|H"
  expect OldPager.parse(line) fails Unreadable { reason: "broken field at character 9" }
}

test "a callout needs an incident number and a meeting point" {
  expect Callout.parse(`{"incident":" ","meeting_point":"hut"}`) fails Blank.incident
  expect Callout.parse(`{"incident":"7","meeting_point":"\n"}`) fails Blank.meeting_point
  expect Callout.parse(`{"incident":"7"}`) fails json.Error { .. }
}

test "hazards aren't lost to a misspelled or repeated name" {
  source = each(
    `{"incident":"7","meeting_point":"hut","hazard":["ice"]}`,
    `{"incident":"7","meeting_point":"hut","hazards":["ice"],"hazards":[]}`,
    `{"incident":"7","meeting_point":"hut","details":[{"kind":"hazard","text":"ice"}]}`,
  )
  expect Callout.parse(source) fails json.Error { .. }
}
