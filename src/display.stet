// Checks pages through the old parser, which the station's display uses.
import ./old_pager { OldPager }
import ./page { Page }

pub data Misread { line: Text, reason: Text }

pub Misread is Shown {
  fn text(self) -> LogLine { "the station's display would misread {@line}: {@reason}" }
}

fn checked_line(page: Page, page_bytes: Int) -> Text {
  claim if succeeds { result == page.encoded() and result.size <= page_bytes }
  claim if succeeds {
    any OldPager.parse(line) returned seen { line == result and seen == page }
  }

  // If the page fits, only the old parser can stop it.
  claim if fails and page.size() <= page_bytes {
    OldPager.parse failed _ or any OldPager.parse(_) returned seen { seen != page }
  }

  line = page.encoded()
  if line.size > page_bytes { fail Misread { line, reason: "it would be cut off" } }
  seen = OldPager.parse(line) catch e { fail Misread { line, reason: e.reason } }
  if seen != page {
    fail Misread { line, reason: "it reads as a different page" }
  }

  line
}

// Returns a line for each page, or fails if the display would misread any of them.
pub fn checked_lines(pages: [Page], page_bytes: Int) -> Text {
  claim if succeeds {
    result.bytes == pages.flat_map(page => page.encoded().bytes + ['\n'])
  }

  claim if succeeds {
    every page in pages { checked_line(page: page) returned _ }
  }

  claim if fails { checked_line failed _ }
  claim before checked_line(page, limit) { pages.has(page) and limit == page_bytes }

  var lines = ""
  for page in pages { lines.add("{checked_line(page, page_bytes)}\n") }
  lines
}
