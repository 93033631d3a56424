// All that's hidden: each frame's condition, who has inspected which, and the luck still to come.
import random { Rng }
import ./insurers { Seat, seat_count }
import ./mill { Condition, Frame, Inspection, Outcome, Shaft, frames_per_shaft, shaft_count }

type Conditions = [[Condition; frames_per_shaft]; shaft_count]

pub type Secrets { conditions: Conditions, inspections: [List<Inspection>; seat_count], luck: Rng }
  // Whatever anyone has been shown is true.
  claim every seat in 0..seat_count {
    every seen in @inspections[seat] {
      seen.condition == @conditions[Int(seen.frame.shaft)][seen.frame.place]
    }
  }

pub fn Secrets.new(take luck: Rng) -> Secrets {
  var conditions: Conditions = [[:sound; frames_per_shaft]; shaft_count]
  for edit row in conditions {
    for edit condition in row { condition = deal_condition(edit luck) }
  }

  var inspections: [List<Inspection>; seat_count] = [[], [], [], []]
  for edit seen in inspections { seen = deal_free_looks(conditions, edit luck) }
  Secrets { conditions, inspections, luck }
}

fn deal_condition(edit luck: Rng) -> Condition {
  weights = Condition.all.map(condition => F64(condition.dealt_percent))
  Condition.all[luck.weighted(weights) else panic("the conditions' chances are positive")]
}

// An insurer starts by seeing one frame of each shaft. Two insurers may have seen the same one.
fn deal_free_looks(conditions: Conditions, edit luck: Rng) -> List<Inspection> {
  Shaft.all.map(shaft => {
    place = luck.below(frames_per_shaft)
    Inspection { frame: Frame { shaft, place }, condition: conditions[Int(shaft)][place] }
  })
}

pub fn Secrets.inspected_by(self, seat: Seat) -> List<Inspection> { @inspections[seat] }

pub spec fn have_same_inspections(one: Secrets, other: Secrets, seat: Seat) -> Bool {
  one.inspections[seat] == other.inspections[seat]
}

pub spec fn have_same_luck(one: Secrets, other: Secrets) -> Bool {
  one.conditions == other.conditions and identical(one.luck, other.luck)
}

// Shows an insurer one more frame.
pub fn Secrets.show(edit self, seat: Seat, frame: Frame) -> Inspection {
  claim result.frame == frame and result.condition == @conditions[Int(frame.shaft)][frame.place]
  claim @inspections[seat] == (old @inspections)[seat] + [result]

  // Nobody else learns of it, and the mill and its luck stay as they were dealt.
  claim every other in 0..seat_count {
    other == seat or @inspections[other] == (old @inspections)[other]
  }

  claim have_same_luck(self, old self)

  seen = Inspection { frame, condition: @conditions[Int(frame.shaft)][frame.place] }
  @inspections[seat].push(seen)
  seen
}

// Runs a shaft for one shift.
pub fn Secrets.spin(edit self, shaft: Shaft) -> Outcome {
  claim @conditions == old @conditions and @inspections == old @inspections

  var outcome = Outcome { snapped: [false; frames_per_shaft] }
  for place, condition in @conditions[Int(shaft)] {
    if @luck.below(100) < condition.snap_percent {
      outcome.snapped[place] = true
      if @luck.below(100) < shaft.jam_percent { outcome.is_jammed = true }
    }
  }

  outcome
}
