// What the dispatcher wants to tell the team.
part proofs/callout

import json { Json }
import ./page { Field, Page }

// The kinds of detail, from the most important to the least.
pub table Kind | tag: Char {
  casualty     | 'C'
  situation    | 'S'
  access       | 'A'
  equipment    | 'E'
  weather      | 'W'
  contact      | 'T'
  note         | 'N'
}

pub data Detail { kind: Kind, text: Text }

pub data Callout {
  incident: Text,
  meeting_point: Text,
  coordinates: List<Text> = [],
  hazards: List<Text> = [],
  details: List<Detail> = [],
}

pub Callout is Json

pub type Blank = incident | meeting_point

pub Blank is Shown {
  fn text(self) -> LogLine {
    match self {
      :incident => "the incident number is blank"
      :meeting_point => "the meeting point is blank"
    }
  }
}

// These are what tidying a callout may change. It keeps invisible characters, such as a soft
// hyphen.
spec fn is_space_or_control(code: Int) -> Bool {
  code is 0..=0x20 | 0x7f..=0xa0 | 0x1680 | 0x2000..=0x200a | 0x2028 | 0x2029 | 0x202f | 0x205f
    | 0x3000
}

// All of the other characters, in order.
pub spec fn content(text: [u8]) -> [Int] {
  utf8_chars(text).filter(code => not is_space_or_control(code))
}

// Trims the text, and makes one space of each run of spaces and control characters.
pub fn one_line(text: Str) -> Text {
  claim content(result) == content(text)

  var spaced = ""
  for char in text.chars {
    invariant content(spaced) + content(_rest) == content(text)

    is_gap = char.is_space() or Int(char) is 0..=0x1f | 0x7f..=0x9f
    spaced.push_char(if is_gap { ' ' } else { char })
  }

  proof words_keep_content(spaced)
  spaced.words().list().join(" ")
}

// The content of each text that isn't blank.
pub spec fn content_of_texts(texts: [Text]) -> [List<Int>] {
  texts.flat_map(text => if content(text).size == 0 { [] } else { [content(text)] })
}

pub spec fn content_of_details(details: [Detail]) -> [(Kind, List<Int>)] {
  details.flat_map(detail => if content(detail.text).size == 0 {
    []
  } else {
    [(detail.kind, content(detail.text))]
  })
}

// The two differ only in spaces and control characters, and in entries that have nothing else.
pub spec fn Callout.reads_as(self, typed: Callout) -> Bool {
  content(@incident) == content(typed.incident)
    and content(@meeting_point) == content(typed.meeting_point)
    and content_of_texts(@coordinates) == content_of_texts(typed.coordinates)
    and content_of_texts(@hazards) == content_of_texts(typed.hazards)
    and content_of_details(@details) == content_of_details(typed.details)
}

fn nonblank_lines(texts: [Text]) -> List<Text> {
  claim content_of_texts(result) == content_of_texts(texts)

  texts.map(text => one_line(text)).filter(line => not line.is_empty())
}

fn nonblank_details(details: [Detail]) -> List<Detail> {
  claim content_of_details(result) == content_of_details(details)

  details
    .map(detail => Detail { kind: detail.kind, text: one_line(detail.text) })
    .filter(detail => not detail.text.is_empty())
}

// Reads a callout from JSON, and tidies its text as the old formatter did.
pub fn Callout.parse(source: [u8]) -> Callout {
  // Reading loses no coordinate, hazard or detail, and none of their content.
  claim if succeeds { result.reads_as(json.decode_strict<Callout>(source)) }

  // Of the callouts in valid JSON, only one with no incident number or meeting point is rejected.
  claim if json.decode_strict<Callout>(source) returns typed {
    succeeds or content(typed.incident).size == 0 or content(typed.meeting_point).size == 0
  }

  // Skipping an unknown field could lose hazards that were listed under a misspelled name.
  typed = json.decode_strict<Callout>(source)
  incident = one_line(typed.incident)
  meeting_point = one_line(typed.meeting_point)
  if incident.is_empty() { fail Blank.incident }
  if meeting_point.is_empty() { fail Blank.meeting_point }

  Callout {
    incident,
    meeting_point,
    coordinates: nonblank_lines(typed.coordinates),
    hazards: nonblank_lines(typed.hazards),
    details: nonblank_details(typed.details),
  }
}

pub fn Callout.texts(self) -> List<Text> {
  claim result.has(@incident) and result.has(@meeting_point)
  claim every text in @coordinates + @hazards { result.has(text) }
  claim every detail in @details { result.has(detail.text) }

  var texts: List<Text> = [@incident, @meeting_point]
  texts += @coordinates + @hazards + @details.map(detail => copy detail.text)
  texts
}

pub fn Detail.field(self) -> Field { Field { tag: @kind.tag, text: @text } }

pub fn Callout.meeting_field(self) -> Field { Field { tag: 'M', text: @meeting_point } }

pub spec fn Callout.essential_fields(self) -> [Field] {
  @coordinates.map(text => Field { tag: 'G', text })
    + @hazards.map(text => Field { tag: 'H', text })
}

// The fields that may never be shortened or omitted.
pub fn Callout.essentials(self) -> List<Field> {
  claim result == @essential_fields()
  claim every text in @coordinates { result.has(Field { tag: 'G', text }) }
  claim every text in @hazards { result.has(Field { tag: 'H', text }) }

  @coordinates.map(text => Field { tag: 'G', text })
    + @hazards.map(text => Field { tag: 'H', text })
}

// The page that the old formatter would write if it cut nothing off.
pub fn Callout.uncut_page(self) -> Page {
  claim result.fields
    == [Field { tag: 'M', text: @meeting_point }]
      + @essential_fields()
      + @details.map(detail => Field { tag: detail.kind.tag, text: detail.text })

  var fields: List<Field> = [@meeting_field()]
  fields += @essentials()
  fields += @details.map(detail => detail.field())
  Page { incident: @incident, fields }
}
