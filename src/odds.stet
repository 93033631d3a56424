// Estimates how a shaft may fail next shift, from its public record and some inspections.
import ./book { Book }
import ./mill { Condition, Frame, Inspection, Outcome, Shaft, frames_per_shaft }

pub data Scenario { outcome: Outcome, chance: F64 }

fn fraction(percent: Int) -> F64 { F64(percent) / 100.0 }

// For a frame that hasn't been inspected, this weighs each condition by how well it explains the
// frame's record, by Bayes' rule.
pub fn snap_chance(book: Book, frame: Frame, inspections: [Inspection]) -> F64 {
  if inspections.first_where(seen => seen.frame == frame) is some(seen) {
    return fraction(seen.condition.snap_percent)
  }

  snaps = book.frames[frame.place].snaps
  var total_weight = 0.0, total_chance = 0.0
  for condition in Condition.all {
    chance = fraction(condition.snap_percent)
    likelihood = chance.powi(snaps) * (1.0 - chance).powi(book.shifts_run - snaps)
    weight = fraction(condition.dealt_percent) * likelihood
    total_weight += weight
    total_chance += weight * chance
  }

  total_chance / total_weight
}

// Returns every way that the shift can go. All jams cost the same, so they count as one, which is
// last. They're what links the frames: a rickety one is a danger to all of its neighbors.
pub fn forecast(book: Book, shaft: Shaft, inspections: [Inspection]) -> List<Scenario> {
  quiet = Outcome { snapped: [false; frames_per_shaft] }
  var scenarios: List<Scenario> = [Scenario { outcome: quiet, chance: 1.0 }]
  for place in 0..frames_per_shaft {
    snaps = snap_chance(book, Frame { shaft, place }, inspections)
    var with_snap = scenarios
    for edit scenario in with_snap {
      scenario.outcome.snapped[place] = true
      scenario.chance *= snaps * (1.0 - fraction(shaft.jam_percent))
    }

    for edit scenario in scenarios { scenario.chance *= 1.0 - snaps }
    scenarios.append(with_snap)
  }

  chance = 1.0 - scenarios.sum(scenario => scenario.chance)
  scenarios.push(Scenario { outcome: Outcome { ..quiet, is_jammed: true }, chance })
  scenarios
}

pub fn chance_that(scenarios: [Scenario], happens: fn(Outcome) -> Bool) -> F64 {
  scenarios.sum(scenario => if happens(scenario.outcome) { scenario.chance } else { 0.0 })
}
