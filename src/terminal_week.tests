// Whole weeks, through to ruin or the reckoning. The auditor checks the figures.
import random
import server/scenarios
import ./auditor { audit }
import ./main { all_week, transcript }

test "a player who always passes ends the week with the cash they began with" with scenarios {
  printed = transcript(1, all_week([each("pass", "")]))
  expect (try printed.cut_text("=== The reckoning ===").1).contains("Cash: You £600,")
}

test "if you're ruined, the reckoning follows at once" with scenarios {
  printed = transcript(1, ["1 1 1 1", "pass"])
  expect not printed.contains("Tuesday")
  expect printed.contains("""
    You are RUINED. The bailiffs take the desk, the ledger and the clerk's stool.

    === The reckoning ===
    """)
  expect printed.ends_with("\nHorrocks, Murray and Strutt share the win.\n")
}

// If a change to the opponents moves one of these events, find another seed that has it.
test "the figures add up in games with the rarer events" with scenarios {
  set_time_limit(300s)
  (answer, seed, event) = each(
    ("clerk", 9, "...and round those"),
    ("clerk", 16, "You are RUINED"),
    ("clerk", 8, "so that cover lapses"),
    ("clerk", 158, "You can't pay for"),
    ("clerk", 128, " of a £"),
    ("clerk", 218, "nobody wins"),
    ("clerk", 1003, "share the win"),
    ("pass", 51, "Horrocks ruined, Murray ruined, Strutt ruined"),
    ("pass", 117, "not insured"),
  )
  printed = transcript(seed, all_week(["{answer}"]))
  expect printed.contains(event)
  audit(printed)
}

// If a change to the opponents moves one of these events, find another seed that has it.
test "the figures add up if you inspect whenever you can" with scenarios {
  set_time_limit(300s)
  (seed, event, sequel) = each(
    (44, "Murray is RUINED", "You pay £18"),
    (390, "An inspection costs £18, and you have £17.\n> ", "=== The reckoning"),
  )
  labels = ["A", "B", "C"].flat_map(letter => [1, 2, 3, 4].map(number => "{letter}{number}"))
  round = labels.map(label => "inspect {label}") + ["mill", "contracts", "clerk"]
  printed = transcript(seed, all_week(round))
  expect (try printed.cut_text(event).1).contains(sequel)
  audit(printed)
}

const babble = [
  "clerk",
  "pass",
  "",
  "1",
  "50",
  "1 1 1 1",
  "100 - 100 -",
  "- -",
  "a 0 400",
  "b 0 50",
  "c 100 400",
  "a 50 100",
  "h",
  "m",
  "s",
  "£",
  "a 0 9223372036854775800",
]

test "a game reaches its reckoning, with figures that add up, whatever is typed" with scenarios {
  set_time_limit(300s)
  seed = each(0..6)
  var luck = random.new(seed)
  typed = List.filled_by(2000, _ => copy babble[luck.below(babble.size)])
  printed = transcript(seed, typed)
  expect printed.contains("=== The reckoning ===")
  audit(printed)
}

test "the figures add up with inspections among whatever else is typed" with scenarios {
  set_time_limit(300s)
  seed = each(0..4)
  var luck = random.new(seed)
  typed = List.filled_by(2000, _ => {
    if luck.below(3) > 0 { return copy babble[luck.below(babble.size)] }
    "inspect {["a", "B", "c", "d"][luck.below(4)]}{luck.below(6)}"
  })

  printed = transcript(seed, typed)
  expect printed.contains("You pay £18")
  audit(printed)
}
