const header = "language,phrase,abbreviation\n"

fn Glossary.shown(self, line: Str) -> Text {
  @shorten(line).map(rewrite => copy rewrite.sent).join(" ")
}

fn shortened(line: Str, rows: [Str], language: Str = "en") -> Text {
  Glossary(entries_in(header + rows.join("\n"), language), [line]).shown(line)
}

test "whole words are abbreviated, whatever their case and the punctuation around them" {
  expect shortened("«North», northern north-east (north)", ["en,north,N"])
    == "«N», northern north-east (N)"
  expect shortened("HU\u{308}TTE", ["de,Hütte,Htt"], "de") == "Htt"
  expect shortened("Masse", ["de,Maße,Ma"], "de") == "Masse"
}

test "only the recipient's language counts" {
  rows = ["en,helicopter,heli", "de,Hubschrauber,heli"]
  expect shortened("helicopter Hubschrauber", rows) == "heli Hubschrauber"
  expect shortened("helicopter Hubschrauber", rows, "DE") == "helicopter heli"
}

test "the longest phrase wins, but not across punctuation" {
  rows = ["en,search,srch", "en,search dog,SD"]
  expect shortened("search dog; search, dog", rows) == "SD; srch, dog"
}

test "the shortest safe abbreviation wins, if it saves anything" {
  rows = ["en,stretcher,stretch", "en,stretcher,strch", "en,stretcher,str", "en,stream,str"]
  expect shortened("stretcher at stream", rows) == "strch at stream"
  expect shortened("ice", ["en,ice,frozen"]) == "ice"
}

test "an abbreviation that looks like another, or like another phrase, isn't used" {
  other = each("en,no entry,NE", "en,no entry,n.e.", " EN , no entry , N E ", "en,ne,ne")
  expect shortened("northeast", ["en,northeast,NE", other]) == "northeast"
  expect shortened("northeast", [other, "en,northeast,NE"]) == "northeast"
}

test "a repeated row isn't a second meaning" {
  expect shortened("north", ["en,north,N", "en,North,N"]) == "N"
}

test "an abbreviation that's already in the callout isn't used" {
  expect shortened("north top, (no pulse)", ["en,north,No."]) == "north top, (no pulse)"
  expect shortened("car park C PK", ["en,car park,c pk"]) == "car park C PK"
  expect shortened("northeast of N E gate", ["en,northeast,NE"]) == "northeast of N E gate"
  expect shortened("female at gate (f)", ["en,female,(f)"]) == "female at gate (f)"
}

test "a blank abbreviation, which would erase its phrase, is refused" {
  expect entries_in(header + each("en,not,", "en,not,\u{a0}"), "en") fails csv.RecordError { .. }
}

type Word = stream | street | stretcher | st | str | s

test "a reader can tell what each abbreviation stands for" (
  rows: List<(Word, Word)>,
  words: List<Word>,
) {
  source = header + rows.map(((phrase, short)) => "en,{phrase.name},{short.name}\n").join("")
  line = words.map(word => word.name).join(" ")
  shown = Glossary(entries_in(source, "en"), [line]).shown(line)
  expect shown.words().count() == words.size

  for at, word in shown.words().list() {
    if word == words[at].name { continue }
    readings = rows.filter(((phrase, short)) => short.name == word or phrase.name == word)
    expect not readings.is_empty() and readings.all(((phrase, _)) => phrase == words[at])
    expect not line.words().has(word)
  }
}
