import ./old_pager { Unreadable }
import ./page { Field }

fn meet_at(place: Str) -> Page {
  Page { incident: "7", fields: [Field { tag: 'M', text: place }] }
}

test "pages that read back are given a line each" {
  expect checked_lines([meet_at("hut"), meet_at("a|b")], 80) == "#7|M:hut\n#7|M:a\\|b\n"
}

test "one unreadable page stops them all" {
  expect checked_lines([meet_at("hut"), meet_at("a\nb")], 80) fails Misread {
    line: "#7|M:a\nb",
    reason: "control character",
  }
}

test "a page that reads as another is refused" {
  OldPager.parse.answer_next(meet_at("pub"))
  expect checked_lines([meet_at("hut")], 80) fails Misread { line: "#7|M:hut", .. }
}

test "a page that would be cut off is refused" {
  expect checked_lines([meet_at("Hütte")], 11) == "#7|M:Hütte\n"
  expect checked_lines([meet_at("Hütte")], 10) fails Misread { reason: "it would be cut off", .. }
}
