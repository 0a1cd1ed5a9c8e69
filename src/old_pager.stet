// The Python code in legacy/pager.py. old_pager.py answers the port.
import ./page { Page }

pub data Unreadable { reason: Text }

pub port OldPager {
  // Reads a page as the station's display does.
  parse(line: Str) readonly -> Page fails Unreadable

  // Only the tests call the old formatter, to compare its pages with ours.
  format(callout_json: Str, page_bytes: Int) readonly -> Text
}
