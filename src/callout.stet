// What the dispatcher wants to tell the team.
import json { Json }
import ./page { Field, Page }

// The kinds of detail, from the most important to the least.
pub table Kind | tag: Char {
  casualty     | 'C'
  situation    | 'S'
  access       | 'A'
  equipment    | 'E'
  weather      | 'W'
  contact      | 'T'
  note         | 'N'
}

pub data Detail { kind: Kind, text: Text }

pub data Callout {
  incident: Text,
  meeting_point: Text,
  coordinates: List<Text> = [],
  hazards: List<Text> = [],
  details: List<Detail> = [],
}

pub Callout is Json

pub type Blank = incident | meeting_point

pub Blank is Shown {
  fn text(self) -> LogLine {
    match self {
      :incident => "the incident number is blank"
      :meeting_point => "the meeting point is blank"
    }
  }
}

// Trims the text, and makes one space of each run of spaces and control characters.
pub fn one_line(text: Str) -> Text {
  var spaced = ""
  for char in text.chars {
    is_gap = char.is_space() or Int(char) is 0..=0x1f | 0x7f..=0x9f
    spaced.push_char(if is_gap { ' ' } else { char })
  }

  spaced.words().list().join(" ")
}

fn nonblank_lines(texts: [Text]) -> List<Text> {
  texts.map(text => one_line(text)).filter(line => not line.is_empty())
}

// Reads a callout from JSON, and tidies its text as the old formatter did.
pub fn Callout.parse(source: [u8]) -> Callout {
  // Skipping an unknown field could lose hazards that were listed under a misspelled name.
  typed = json.decode_strict<Callout>(source)
  incident = one_line(typed.incident)
  meeting_point = one_line(typed.meeting_point)
  if incident.is_empty() { fail Blank.incident }
  if meeting_point.is_empty() { fail Blank.meeting_point }

  Callout {
    incident,
    meeting_point,
    coordinates: nonblank_lines(typed.coordinates),
    hazards: nonblank_lines(typed.hazards),
    details: typed.details
      .map(detail => Detail { kind: detail.kind, text: one_line(detail.text) })
      .filter(detail => not detail.text.is_empty()),
  }
}

pub fn Callout.texts(self) -> List<Text> {
  var texts: List<Text> = [@incident, @meeting_point]
  texts += @coordinates + @hazards + @details.map(detail => copy detail.text)
  texts
}

pub fn Detail.field(self) -> Field { Field { tag: @kind.tag, text: @text } }

pub fn Callout.meeting_field(self) -> Field { Field { tag: 'M', text: @meeting_point } }

// The fields that may never be shortened or omitted.
pub fn Callout.essentials(self) -> List<Field> {
  claim every text in @coordinates { result.has(Field { tag: 'G', text }) }
  claim every text in @hazards { result.has(Field { tag: 'H', text }) }

  @coordinates.map(text => Field { tag: 'G', text })
    + @hazards.map(text => Field { tag: 'H', text })
}

// The page that the old formatter would write if it cut nothing off.
pub fn Callout.uncut_page(self) -> Page {
  var fields: List<Field> = [@meeting_field()]
  fields += @essentials()
  fields += @details.map(detail => detail.field())
  Page { incident: @incident, fields }
}
