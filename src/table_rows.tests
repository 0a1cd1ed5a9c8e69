// Tests write a table of abbreviations as a list of its rows, such as ["en,north,N"].
import ./glossary { Glossary, Tables }
import ./phrases { Rewrite }
import ./table_file { entries_in }

// The table's file, with no line break after its last row.
pub fn csv_of(rows: [Str]) -> Text {
  var source = "language,phrase,abbreviation"
  for row in rows { source.add("\n{row}") }
  source
}

pub fn tables_of(regional: [Str], local: [Str] = [], language: Str = "en") -> Tables {
  Tables {
    regional: entries_in(csv_of(regional), language),
    local: entries_in(csv_of(local), language),
  }
}

// What the line becomes, if it's the callout's only text.
pub fn rewrites_of(line: Str, tables: Tables) -> List<Rewrite> {
  Glossary(tables, [line]).shorten(line)
}
