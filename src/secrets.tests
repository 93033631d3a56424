test "each insurer has seen the true condition of one frame on each shaft" (seed: u32, seat: Seat) {
  secrets = Secrets(random.new(seed))
  expect secrets.inspected_by(seat).map(seen => seen.frame.shaft) == [:a, :b, :c]
  for seen in secrets.inspected_by(seat) {
    expect seen.condition == secrets.conditions[Int(seen.frame.shaft)][seen.frame.place]
  }
}

test "threads snap and shafts jam as often as the tables say" {
  var secrets = Secrets(random.new(1))
  secrets.conditions[Int(Shaft.c)] = [:sound, :worn, :rickety, :sound]
  outcomes = List.filled_by(20_000, _ => secrets.spin(:c))
  for place, expected in [800, 3000, 8000, 800] {
    expect (outcomes.count(outcome => outcome.snapped[place]) - expected).abs() < 150
  }

  // 1 - 0.972 * 0.895 * 0.72 * 0.972 is 39.1%.
  expect (outcomes.count(outcome => outcome.is_jammed) - 7824).abs() < 150
  expect outcomes.all(outcome => outcome.snapped.has(true) or not outcome.is_jammed)
}

test "conditions are dealt as often as the table says, and each insurer looks where it likes" {
  mills = List.filled_by(2000, seed => Secrets(random.new(seed)))
  for (condition, expected) in [(Condition.sound, 1000), (:worn, 600), (:rickety, 400)] {
    expect (mills.count(mill => mill.conditions[1][2] == condition) - expected).abs() < 80
  }

  // By chance alone, an opponent has seen the same frame of a shaft as you one time in four.
  for seat in 1..seat_count {
    shared = mills.count(mill => mill.inspected_by(seat)[0] == mill.inspected_by(0)[0])
    expect (shared - 500).abs() < 80
  }
}

test "a frame that's shown later is true too, and uses up no luck" (seed: u32, frame: Frame) {
  var secrets = Secrets(random.new(seed)), untouched = Secrets(random.new(seed))
  seen = secrets.show(0, frame)
  expect seen
    == Inspection { frame, condition: untouched.conditions[Int(frame.shaft)][frame.place] }
  expect secrets.inspected_by(0) == untouched.inspected_by(0) + [seen]
  expect List.filled_by(20, _ => secrets.spin(:c)) == List.filled_by(20, _ => untouched.spin(:c))
}
