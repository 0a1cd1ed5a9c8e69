import csv
import random
import unicode
import ./table_file { entries_in }
import ./table_rows { csv_of, rewrites_of, tables_of }

// The line as it's sent.
fn shortened(line: Str, regional: [Str], local: [Str] = [], language: Str = "en") -> Text {
  rewrites_of(line, tables_of(regional, local, language))
    .map(rewrite => copy rewrite.sent)
    .join(" ")
}

test "whole words are abbreviated, whatever their case and the punctuation around them" {
  expect shortened("«North», northern north-east (north)", ["en,north,N"])
    == "«N», northern north-east (N)"
  expect shortened("north ! ( north ) ...", ["en,north,N"]) == "N ! ( N ) ..."
  expect shortened("HU\u{308}TTE", ["de,Hütte,Htt"], language: "de") == "Htt"
  expect shortened("Masse", ["de,Maße,Ma"], language: "de") == "Masse"
}

test "only the recipient's language counts" {
  rows = ["en,helicopter,heli", "de,Hubschrauber,heli"]
  expect shortened("helicopter Hubschrauber", rows) == "heli Hubschrauber"
  expect shortened("helicopter Hubschrauber", rows, language: "DE") == "helicopter heli"
}

test "the longest phrase wins, but not across punctuation" {
  rows = ["en,search,srch", "en,search dog,SD"]
  expect shortened("search dog; search, dog", rows) == "SD; srch, dog"
}

test "the shortest safe abbreviation wins, if it saves anything" {
  rows = ["en,stretcher,stretch", "en,stretcher,strch", "en,stretcher,str", "en,stream,str"]
  expect shortened("stretcher at stream", rows) == "strch at stream"
  expect shortened("ice", ["en,ice,frozen"]) == "ice"
}

test "an abbreviation that looks like another, or like another phrase, isn't used" {
  other = each("en,no entry,NE", "en,no entry,n.e.", " EN , no entry , N E ", "en,ne,ne")
  expect shortened("northeast", ["en,northeast,NE", other]) == "northeast"
  expect shortened("northeast", [other, "en,northeast,NE"]) == "northeast"
}

test "a character that can't be seen doesn't tell two abbreviations apart" {
  rows = ["en,stream,s\u{ad}tr", "en,stretcher,str"]
  expect shortened("stretcher at stream", rows) == "stretcher at stream"
}

test "a character that can't be seen doesn't put a row in another language" {
  rows = ["en,stretcher,str", "\u{feff}en,stream,str"]
  expect shortened("stretcher", rows) == "stretcher"
}

test "a row is in the language that a reader sees, whether it's sound or damaged" {
  for code in 0..=0x10ffff {
    char = Char.of(u32(code)) else continue
    is_unseen =
      unicode.is_default_ignorable(char) or char.is_space() or unicode.category(char) is :control
    if not is_unseen { continue }
    row = "\"{char}en{char}\",stream,"
    expect shortened("stretcher", ["en,stretcher,str", "{row}str"]) == "stretcher"
    expect entries_in(csv_of([row]), "en") fails csv.RecordError { .. }
  }
}

// Checks that `twin` rules `short` out, in either column of the table or in the callout.
fn expect_alike(short: Str, twin: Str) {
  row = "en,continued,{short}"
  expect shortened("continued", [row]) == short
  expect shortened("continued", [row, "en,contained,{twin}"]) == "continued"
  expect shortened("continued", [row, "en,{twin},x"]) == "continued"
  expect shortened("continued {twin}", [row]) == "continued {twin}"
}

test "spellings that a reader can't tell apart are one abbreviation" {
  for code in 0..=0x10ffff {
    char = Char.of(u32(code)) else continue
    if unicode.is_default_ignorable(char) { expect_alike("ctd", "{char}(c{char}td){char}") }
  }

  for marks in ["'’‘ʼ", "-\u{2010}\u{2011}\u{2013}\u{2212}"] {
    for one in marks.chars {
      for other in marks.chars { expect_alike("ct{one}d", "ct{other}d") }
    }
  }
}

test "a repeated row isn't a second meaning" {
  expect shortened("north", ["en,north,N", "en,North,N"]) == "N"
}

test "an abbreviation that's already in the callout isn't used" {
  expect shortened("north top, (no pulse)", ["en,north,No."]) == "north top, (no pulse)"
  expect shortened("car park C PK", ["en,car park,c pk"]) == "car park C PK"
  expect shortened("northeast of N E gate", ["en,northeast,NE"]) == "northeast of N E gate"
  expect shortened("female at gate (f)", ["en,female,(f)"]) == "female at gate (f)"
}

test "an abbreviation is found in the callout with no space beside it" {
  expect shortened("north path, breathing:no", ["en,north,No"]) == "north path, breathing:no"
}

test "no punctuation or symbol hides a word that the dispatcher wrote" {
  for code in 0..0x3100 {
    mark = Char.of(u32(code)) else continue
    if not unicode.is_punctuation_or_symbol(mark) { continue }

    // One hyphen or apostrophe makes one word of two.
    gap = if "-‐‑'’".chars.has(mark) { "{mark}{mark}" } else { "{mark}" }
    for typed in ["{mark}no{mark}", "pulse{gap}no", "no{gap}pulse", "(wet{gap}N.O{gap}pulse)"] {
      expect shortened("north gate {typed}", ["en,north,No", "en,gate,gt"]) == "north gt {typed}"
    }

    for line in ["gate{gap}N east", "north E{gap}gate"] {
      expect shortened(line, ["en,north,N", "en,east,E", "en,no entry,NE"]) == line
    }
  }
}

test "an abbreviation isn't ruled out by a piece of a word, or by ordinary punctuation" {
  typed = each("man's", "man’s", "S-bend", "skis", "(cold),")
  expect shortened("suspected south {typed}", ["en,south,S", "en,suspected,?"]) == "? S {typed}"
}

test "abbreviations don't spell another one with the words beside them" {
  rows = ["en,north,N", "en,east,E", "en,no entry,NE", "en,gate,gt"]
  expect shortened("top gate north east, low gate no entry", rows) == "top gt north east, low gt NE"
  expect shortened("north E gate", rows) == "north E gt"
  expect shortened("north, east", rows) == "N, E"
  expect shortened("north east", ["en,north,N", "en,east,E", "en,northeast,NE"]) == "N E"
}

test "a phrase that's spelled out doesn't make an abbreviation with its neighbour either" {
  rows = ["en,north,N", "en,east,E", "en,no entry,NE", "en,gate,gt", "en,Easter Gully,east gt"]
  expect shortened("north east gate", rows) == "north east gate"
}

test "an abbreviation isn't used if some of its words are short for something else" {
  expect shortened("no entry", ["en,no entry,N E", "en,east,E"]) == "no entry"
  expect shortened("north buttress", ["en,north buttress,N btr", "en,north,N"]) == "N btr"
}

test "an unconscious casualty isn't sent with the abbreviation for conscious" {
  expect shortened("unconscious", ["en,unconscious,un con", "en,conscious,con"]) == "unconscious"
}

test "a blank abbreviation, which would erase its phrase, is refused" {
  row = each("en,not,", "en,not,\u{a0}", "en,not,\u{ad}", "en,without,\u{200b} \u{feff}")
  expect entries_in(csv_of([row]), "en") fails csv.RecordError { .. }
}

type Word = stream | street | stretcher | st | str | s

fn in_english(rows: [(Word, Word)]) -> Text {
  rows.map(((phrase, short)) => "en,{phrase.name},{short.name}\n").join("")
}

test "a reader can tell what each abbreviation stands for" (
  rows: List<(Word, Word)>,
  words: List<Word>,
) {
  line = words.map(word => word.name).join(" ")
  shown = shortened(line, [in_english(rows)])
  expect shown.words().count() == words.size

  for at, word in shown.words().list() {
    if word == words[at].name { continue }
    readings = rows.filter(((phrase, short)) => short.name == word or phrase.name == word)
    expect not readings.is_empty() and readings.all(((phrase, _)) => phrase == words[at])
    expect not line.words().has(word)
  }
}

type Place = north | east | gully | dam

table Letters | text: Str {
  n           | "N"
  e           | "E"
  ne          | "NE"
  n_e         | "N E"
  e_x         | "E X"
  nex         | "N.E.X."
}

// Every phrase of one word or more in the line.
fn runs_of(line: Str) -> List<Text> {
  words = line.words().list()
  var runs = List<Text>()
  for from in 0..words.size {
    for to in from + 1..=words.size { runs.push(words[from..to].join(" ")) }
  }

  runs
}

fn squeezed(text: Str) -> Text { text.replace(" ", "").replace(".", "") }

test "no words on a page are short for a place that the dispatcher didn't name" (
  rows: List<(Place, Letters)>,
  places: List<Place>,
) {
  source = rows.map(((place, letters)) => "en,{place.name},{letters.text}\n").join("")
  shown = shortened(places.map(place => place.name).join(" "), [source])
  seen = runs_of(shown).map(run => squeezed(run))
  expect rows.all(((place, letters)) => places.has(place) or not seen.has(squeezed(letters.text)))
}

test "a phrase doesn't count as written because its letters are inside other words" {
  typed = each("unconscious", "female walker", "least exposed side")
  letters = squeezed(typed)
  written = runs_of(typed).map(run => squeezed(run))
  for from in 0..letters.size {
    for to in from + 1..=letters.size {
      inner = letters[from..to]
      shortest = if inner == typed { "Z" } else { "Q Z" }
      expect shortened(typed, ["en,{typed},Q Z", "en,{inner},Z"])
        == if written.has(inner) { shortest } else { typed }
    }
  }
}

test "a local row overrides the region's, however its phrase was typed" {
  local = each("en,Hütte path,Hütte pth", "en, HU\u{308}TTE\u{a0} Path ,Hütte pth")
  expect shortened("hütte path", ["en,Hütte path,HP"], [local]) == "Hütte pth"
}

test "the region's abbreviation doesn't stand in for a local one that can't be used" {
  regional: List<Str> = ["en,fracture,fx", "en,frost,fr"]
  unusable = each("fracture", "broken bone", "fr", "frost", "leg")
  expect shortened("leg fracture", regional, ["en,fracture,{unusable}"]) == "leg fracture"
}

test "a second meaning in the other table rules out both, even if its row is overridden" {
  line = "fixed rope, fracture"
  expect shortened(line, ["en,fracture,fx"], ["en,fixed rope,FX"]) == line
  expect shortened(line, ["en,fracture,fx"], ["en,fixed rope,FX", "en,fracture,frac"])
    == "fixed rope, frac"
  expect shortened(line, ["en,fracture,fx", "en,fixed rope,FX"], ["en,fracture,frac"])
    == "fixed rope, frac"
}

test "local abbreviations don't spell a regional one for something else, even if it's overridden" {
  local: List<Str> = ["en,north,N", "en,east,E", "en,no entry,shut"]
  expect shortened("north east", ["en,no entry,NE"], local[..each(2, 3)]) == "north east"
}

test "the longest phrase wins, whichever table it's in" {
  (regional, local) = each(("en,north,N", "en,north gully,NG"), ("en,north gully,NG", "en,north,N"))
  expect shortened("north gully, north ridge", [regional], [local]) == "NG, N ridge"
}

// Longer tables would give nearly every abbreviation a second meaning.
type FewRows = List<(Word, Word)> where it.size <= 3

test "a word gets the shortest safe abbreviation in the local table, or else in the region's" (
  regional: FewRows,
  local: FewRows,
) {
  for word in Word.all {
    others = (regional + local).filter(((phrase, _)) => phrase != word)
    own = if local.any(((phrase, _)) => phrase == word) { local } else { regional }
    var expected = word
    for (phrase, short) in own {
      is_safe = others.all(other => other.0 != short and other.1 != short)
      if phrase == word and is_safe and short.name.size < expected.name.size { expected = short }
    }

    expect shortened(word.name, [in_english(regional)], [in_english(local)]) == expected.name
  }
}

test "shorter phrases don't add up to the region's abbreviation for a local phrase" {
  regional: List<Str> = ["en,north,N", "en,north gully,N gully", "en,no go,NG"]
  unusable = each("north gully", "NG")
  expect shortened("north gully", regional, ["en,north gully,{unusable}"]) == "north gully"
  expect shortened("north ridge", regional, ["en,north gully,{unusable}"]) == "N ridge"
}

test "shorter phrases may add up to an abbreviation that both tables give" {
  regional: List<Str> = ["en,north,N", "en,east,E", "en,northeast,NE"]
  expect shortened("north east", regional, ["en,northeast,NE"]) == "N E"
}

test "a longer phrase's abbreviation may have an overridden one among its words" {
  regional: List<Str> = ["en,fracture,fx", "en,open fracture,open fx"]
  expect shortened("fracture, open fracture !", regional, ["en,fracture,fracture"])
    == "fracture, open fx !"
}

test "a phrase is passed over only for one that overlaps it, and is longer or as long and earlier" {
  var rng = random.new(4)
  for _ in 0..300 {
    words = List.filled_by(1 + rng.below(10), _ => Place.all[rng.below(3)].name)

    // Each phrase is somewhere in the line, is in either table, and has a safe abbreviation.
    var listed = Set<Text>(), rows = [List<Text>(), List<Text>()]
    for _ in 0..5 {
      phrase = words[rng.below(words.size)..].first_items(1 + rng.below(4)).join(" ")
      if listed.add(phrase) { rows[rng.below(2)].push("en,{phrase},Q{listed.size}\n") }
    }

    line = words.join(" ")
    tables = tables_of([rows[0].join("")], [rows[1].join("")])
    var taken = List<(Int, Int)>(), at = 0
    for rewrite in rewrites_of(line, tables) {
      count = rewrite.typed.words().count()
      if rewrite.is_replaced() { taken.push((at, count)) }
      at += count
    }

    for from in 0..words.size {
      for count in 1..=words.size - from {
        if not listed.has(words[from..from + count].join(" ")) { continue }
        expect taken.any(
          ((start, size)) => start < from + count
            and from < start + size
            and (size > count or (size == count and start <= from))
        )
      }
    }
  }
}

// Checks that two spellings are one phrase: within a table, between the tables, and in a callout.
fn expect_same_phrase(one: Str, other: Str) {
  expect shortened(other, ["en,{one},HL"]) == "HL"
  expect shortened(other, ["en,{one},HL", "en,{other},HL"]) == "HL"
  for typed in [one, other] {
    expect shortened(typed, ["en,{one},HL"], ["en,{other},HLm"]) == "HLm"
    expect shortened(typed, ["en,{one},HL"], ["en,{other},{other}"]) == typed
  }
}

test "the style of an apostrophe doesn't make another phrase, but that of a dash does" {
  for one in "'’‘ʼ".chars {
    for other in "'’‘ʼ".chars { expect_same_phrase("Hell{one}s Lum", "Hell{other}s Lum") }
  }

  for dash in "\u{2010}\u{2011}\u{2013}\u{2212}".chars {
    expect shortened("S{dash}bend", ["en,S-bend,SB"]) == "S{dash}bend"
    expect shortened("S-bend", ["en,S-bend,SB"], ["en,S{dash}bend,Sbd"]) == "SB"
  }
}

test "no invisible character makes another phrase" {
  set_time_limit(120s)
  for code in 0..=0x10ffff {
    char = Char.of(u32(code)) else continue
    if unicode.is_default_ignorable(char) { expect_same_phrase("hell", "{char}he{char}ll{char}") }
  }
}

test "an invisible character makes no other phrase, wherever it is" {
  unseen = each("\u{ad}", "\u{200b}", " \u{2060} ")
  chars = "hu\u{308}tte path".char_list()
  for at in 1..chars.size {
    if unseen.starts_with(" ") and chars[at] != ' ' { continue }
    texts = chars.map(char => "{char}")
    hidden = one_line(texts[..at].join("") + unseen + texts[at..].join(""))
    expect_same_phrase("hütte path", hidden)
    expect_same_phrase(hidden, "hütte path")
  }

  expect shortened("hut", ["en,hut,H"], ["en,{unseen}hut{unseen},ht"]) == "ht"
}

test "what's invisible neither hides the punctuation around a phrase, nor counts as a word" {
  unseen = "\u{200b}"
  rows = ["en,north gully,NG", "en,gully path,GP", "en,north,N"]
  expect shortened("{unseen}({unseen}north{unseen}),{unseen}", rows) == "{unseen}(N),{unseen}"
  expect shortened("{unseen} north {unseen}", rows) == "{unseen} N {unseen}"
  expect shortened("north gully {unseen} path", rows) == "NG {unseen} path"
}

test "an invisible word doesn't let shorter phrases add up to the region's abbreviation" {
  line = "north \u{200b} gully"
  regional: List<Str> = ["en,north,N", "en,gully,G", "en,north gully,NG"]
  expect shortened(line, regional, ["en,north gully,X", "en,exit,X"]) == line
}
