// What everyone knows of the mill: how it's laid out, and how its frames fail.

pub const shaft_count = 3
pub const frames_per_shaft = 4

// `jam_percent` is the chance that one snapped thread stops every frame on the shaft.
pub table Shaft | letter: Str | jam_percent: Int {
  a             | "A"         | 30
  b             | "B"         | 50
  c             | "C"         | 70
}

// A frame's position along its shaft.
pub type Place = Int where 0 <= it < frames_per_shaft

pub data Frame { shaft: Shaft, place: Place }

pub fn Frame.label(self) -> Text { "{@shaft.letter}{@place + 1}" }

// `snap_percent` is the chance of a snapped thread in each shift, and `dealt_percent` is the chance
// that a frame is in this condition. A frame stays as it is all week.
pub table Condition | snap_percent: Int | dealt_percent: Int {
  sound             | 4                 | 50
  worn              | 15                | 30
  rickety           | 40                | 20
}

pub data Inspection { frame: Frame, condition: Condition }

// What one shaft did in one shift.
pub data Outcome { snapped: [Bool; frames_per_shaft], is_jammed: Bool = false }

pub fn Outcome.stops(self, place: Place) -> Bool { @is_jammed or @snapped[place] }

pub fn Outcome.is_breakdown(self) -> Bool { @is_jammed or @snapped.has(true) }
