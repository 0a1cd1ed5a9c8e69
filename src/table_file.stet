// Reads a table of abbreviations, whether it's the region's or the team's own.
import csv
import ./sameness { language_key, phrase_key, tidied }

pub type Cell = Text where not tidied(it).is_empty(), "can't be blank"

// A row of either table.
pub data Entry { language: Cell, phrase: Cell, abbreviation: Cell }

Entry is csv.Csv

// Rows with one meaning are for the same phrase. The key would drop invisible characters by itself,
// but not the space that one at either end of the cell had kept from being trimmed.
pub fn Entry.meaning(self) -> Text { phrase_key(tidied(@phrase)) }

// A row whose cells may be blank.
data Columns { language: Text, phrase: Text, abbreviation: Text }

Columns is csv.Csv

// Fails if the header lacks a column, whatever the rows have.
fn check_columns(source: Str) {
  _ = csv.decode<Columns>(source, ',') catch csv.ParseError(_) { return }
}

// Reads a table, and returns its entries in one language. A row that names another may
// have blank cells. It fails at the first trouble of any other kind.
pub fn entries_in(source: Str, language: Str) -> List<Entry> {
  check_columns(source)
  wanted = language_key(language)
  var rows = csv.named_reader(source, ','), entries = List<Entry>()
  while rows.next() {
    if rows.row.all(cell => cell.is_empty()) { continue }  // A spreadsheet's blank row is ",,".
    named = language_key(rows.get("language") else panic("the columns were checked"))
    if not named.is_empty() and named != wanted { continue }
    entries.push(rows.decode<Entry>())
  }

  entries
}
