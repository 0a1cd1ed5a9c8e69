// Callouts for the generated tests.
import json
import ./callout { Callout, Detail, Kind }

// Generated text rarely has the characters that matter to the format, so it's built from these.
pub table Fragment | text: Str {
  word             | "ridge "
  clause           | "not moving, "
  long_word        | "Lawinenverschüttetensuchgerät"
  grid             | "NN 166 712"
  emoji            | "🚁"
  bar              | "|"
  backslash        | "\\"
  false_field      | "|H:"
  space            | " "
  line_end         | "\r\n"
  controls         | "\0\x1b\x1f\x7f\u{9f}"
  wide_spaces      | "\u{a0}\u{2028}\u{3000}"
}

pub type Phrase = List<Fragment> where it.size <= 8
pub type ShortPhrase = List<Fragment> where it.size <= 2

pub data Sample {
  incident: Fragment?,
  meeting_point: ShortPhrase,
  coordinates: List<ShortPhrase>,
  hazards: List<ShortPhrase>,
  details: List<(Kind, Phrase)>,
}

pub fn spelled(fragments: [Fragment]) -> Text { fragments.map(fragment => fragment.text).join("") }

// The callout's JSON, with its text as untidy as it was generated.
pub fn Sample.source(self) -> Text {
  json.encode(Callout {
    incident: "7{@incident?.text else ""}",
    meeting_point: "hut{spelled(@meeting_point)}",
    coordinates: @coordinates.map(phrase => spelled(phrase)),
    hazards: @hazards.map(phrase => spelled(phrase)),
    details: @details.map(((kind, phrase)) => Detail { kind, text: spelled(phrase) }),
  })
}

// No fragment has any of these abbreviations, so a test can spell them out again.
pub const regional_rows = [
  "en,ridge,rdg",
  "en,not moving,0 mvg",
  "en,Lawinenverschüttetensuchgerät,LVS",
  "en,NN 166 712,top",
  "en,hut,Q",
]

pub fn spelled_out(sent: Str) -> Text {
  var text: Text = sent
  for row in regional_rows {
    [_, phrase, abbreviation] = row.split(',').list() else panic("a row has three cells")
    text = text.replace(abbreviation, phrase)
  }

  text
}
