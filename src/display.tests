import ./old_pager { Unreadable }
import ./page { Field }

fn meet_at(place: Str) -> Page {
  Page { incident: "7", fields: [Field { tag: 'M', text: place }] }
}

test "pages that read back are given a line each" {
  expect checked_lines([meet_at("hut"), meet_at("a|b")]) == "#7|M:hut\n#7|M:a\\|b\n"
}

test "one unreadable page stops them all" {
  expect checked_lines([meet_at("hut"), meet_at("a\nb")]) fails Misread {
    line: "#7|M:a\nb",
    reason: "control character",
  }
}

test "a page that reads as another is refused" {
  OldPager.parse.answer_next(meet_at("pub"))
  expect checked_lines([meet_at("hut")]) fails Misread { line: "#7|M:hut", .. }
}
