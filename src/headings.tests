// Builds the callouts that tests write out by hand, and the output that they expect.
import json
import ./callout { Callout, Detail, Kind }

// What's on every part. Its length sets how much room the rest has.
pub data Heading { incident: Text, meeting_point: Text }

pub const hut = Heading { incident: "7", meeting_point: "hut" }
pub const torlundy = Heading { incident: "2417", meeting_point: "Torlundy car park" }
pub const north_face = Heading { incident: "2027-014", meeting_point: "North Face car park" }
pub const eibsee = Heading { incident: "2027-014", meeting_point: "Parkplatz am Eibsee" }

pub const grid: List<Text> = ["NN 166 712"]

pub fn Heading.callout(
  self,
  details: [(Kind, Text)],
  coordinates: [Text] = [],
  hazards: [Text] = [],
) -> Callout {
  Callout {
    incident: @incident,
    meeting_point: @meeting_point,
    coordinates: copy coordinates,
    hazards: copy hazards,
    details: details.map(((kind, text)) => Detail { kind, text }),
  }
}

// That callout in JSON, as the command reads it.
pub fn Heading.input(
  self,
  details: [(Kind, Text)],
  coordinates: [Text] = [],
  hazards: [Text] = [],
) -> Text {
  json.encode(@callout(details, coordinates, hazards))
}

// The output that has these fields on a single page.
pub fn Heading.page(self, fields: Str) -> Text { "#{@incident}|M:{@meeting_point}|{fields}\n" }

// The output that has these fields on each part.
pub fn Heading.parts(self, parts: [Str]) -> Text {
  var lines = ""
  for at, fields in parts {
    lines.add("#{@incident}|P:{at + 1}/{parts.size}|M:{@meeting_point}|{fields}\n")
  }

  lines
}

// These take ten parts if "9/9" is allowed for, but happen to pack into nine if "99/99" is. Returns
// them with the size of page at which that happens.
pub fn nine_or_ten_parts() -> (Callout, Int) {
  callout = hut.callout([
    (:casualty, "man"),
    (:casualty, "helmet leg, helmet a ridge ice breathing ice injury cold,"),
    (:casualty, "wet, no leg, never helmet cold, by cold, never a cold,"),
    (:casualty, "breathing ice moving, not ice not never cold, ridge"),
  ])
  (callout, "#7|P:9/9|M:hut|C:...not ice not never cold,...".size)
}
