// These tests play the real program on a simulated machine.
import random
import server/scenarios { run_command }
import ./auditor { audit }

// Types each answer on a line of its own, and returns all that the game printed.
pub fn transcript(seed: Int, typed: [Text]) -> Text {
  input = typed.map(answer => "{answer}\n").join("")
  var printed = ""
  scenarios.run(main, autostart: false, () => {
    finished = run_command("--seed {seed}", input: input)
    expect finished.exit_code == 0 and finished.stderr == ""
    printed = finished.stdout
  })

  printed
}

// Returns the lines that follow each answer, up to the next question.
pub fn replies(seed: Int, typed: [Text]) -> List<Text> {
  parts = transcript(seed, typed).split_text(" or pass?\n").map(part => "{part}")
  parts[1..].map(part => "{part.cut_text("\n> ").0}")
}

pub fn repeated(count: Size, typed: [Text]) -> List<Text> {
  List.filled(count, copy typed).flat_map(round => round)
}

// Repeats these answers often enough to finish any game.
pub fn all_week(typed: [Text]) -> List<Text> { repeated(100, typed) }

test "a player who always passes ends the week with the cash they began with" with scenarios {
  printed = transcript(1, all_week([each("pass", "")]))
  expect (try printed.cut_text("=== The reckoning ===").1).contains("Cash: You £600,")
}

test "a mistake is explained, and the question is asked again" with scenarios {
  printed = transcript(1, ["1 2", "1 - - -"])
  expect printed.contains("for each frame: A1, A2, A3 and A4.\n> Your premiums")
  expect printed.contains("A1  You win at £1 ")
}

test "quit or the end of the input ends the game" with scenarios {
  typed: List<Text> = each(["QUIT", "pass"], [])
  expect transcript(1, typed).ends_with("pass?\n\nYou close your ledger and go home.\n")
}

test "you can buy a layer and sell one, and each premium changes hands" with scenarios {
  printed =
    transcript(3, ["77 77 43 42", "A 500 800", "horrocks", "pass", "1"] + repeated(3, ["pass"]))
  expect printed.contains("You sign with Horrocks at £65 a shift.")
  expect printed.contains("Horrocks signs with you at £1 a shift.")

  // 600 + 77 + 77 + 43 + 42 - 65 + 1, less a levy of 125 on the 550 that you keep
  expect printed.contains("hums all shift.\n\n=== Tuesday: shift 2 of 6 ===\nCash: You £650,")
}

test "you get three calls for quotes a day, even if you take none of them" with scenarios {
  printed = transcript(3, ["pass"] + repeated(4, ["A 0 50", "pass"]) + repeated(9, ["pass"]))
  monday = printed.cut_text("=== Tuesday").0.lines()
  turns = monday.filter_map(line => line.strip_prefix("Your turn to buy cover, with "))
  expect turns.map(rest => rest.cut_text(" for quotes left").0) == ["3 calls", "2 calls", "1 call"]
  expect monday.count(line => line == "You keep the risk.") == 3
}

test "looking things up shows only your own inspections, and doesn't use up a turn" with scenarios {
  printed = transcript(3, ["help", "contracts", "clerk", "A 500 800", "h", "contracts", "mill"])
  expect printed.contains("THE WEEK") and printed.contains("No cover is in force.")
  looked_up = try printed.cut_text("Cover in force:").1
  expect looked_up.contains("  A      You    £500-£800  Horrocks      £65\n")
  expect looked_up.count("  ?  ") == 9
}

const babble = [
  "clerk",
  "pass",
  "",
  "1",
  "50",
  "1 1 1 1",
  "100 - 100 -",
  "- -",
  "a 0 400",
  "b 0 50",
  "c 100 400",
  "a 50 100",
  "h",
  "m",
  "s",
  "£",
  "a 0 9223372036854775800",
]

test "a game reaches its reckoning, with figures that add up, whatever is typed" with scenarios {
  set_time_limit(300s)
  seed = each(0..6)
  var luck = random.new(seed)
  typed = List.filled_by(2000, _ => copy babble[luck.below(babble.size)])
  printed = transcript(seed, typed)
  expect printed.contains("=== The reckoning ===")
  audit(printed)
}

// If a change to the opponents moves one of these events, find another seed that has it.
test "the figures add up in games with the rarer events" with scenarios {
  set_time_limit(300s)
  (answer, seed, event) = each(
    ("clerk", 9, "...and round those"),
    ("clerk", 16, "You are RUINED"),
    ("clerk", 8, "so that cover lapses"),
    ("clerk", 158, "You can't pay for"),
    ("clerk", 128, " of a £"),
    ("clerk", 218, "nobody wins"),
    ("clerk", 1003, "share the win"),
    ("pass", 51, "Horrocks ruined, Murray ruined, Strutt ruined"),
    ("pass", 117, "not insured"),
  )
  printed = transcript(seed, all_week(["{answer}"]))
  expect printed.contains(event)
  audit(printed)
}

test "an opponent keeps a risk if it can't pay for any of the quotes" with scenarios {
  thursday = try transcript(107, all_week(["clerk"])).cut_text("=== Thursday").1
  call = try thursday.cut_text("Strutt wants cover for £0-£150 of its bills from shaft B.\n").1
  expect call.lines()[3..5]
    == ["Quotes: You £94, Horrocks £148, Murray £102", "Strutt keeps the risk."]
}

test "a seller that you can't afford is refused, and you choose again on that call" with scenarios {
  printed = transcript(684, repeated(21, ["clerk"]) + ["horrocks", "strutt"])
  thursday = try printed.cut_text("=== Thursday").1
  call = try thursday.cut_text("Quotes for £0-£300 of your bills from shaft A:\n").1
  expect call.lines().first_items(11).join("\n") == """
      Seller    Its cash  Premium  Your average loss  Your worst  Your levy
      Strutt        £716     £119                £67        £300         £0
      Horrocks      £286     £245                £67        £300         £0
      Murray        £363     £209                £67        £300         £0
      (nobody)                                  £211        £600         £0
    > A seller's name, clerk (takes Strutt) or pass?
    You can't afford £245 a shift: you have £200 to spare.
    > A seller's name, clerk (takes Strutt) or pass?
    You sign with Strutt at £119 a shift.

    Your turn to buy cover, with 2 calls for quotes left today.
    """
}

// If a change to the opponents moves one of these events, find another seed that has it.
test "the figures add up if you inspect whenever you can" with scenarios {
  set_time_limit(300s)
  (seed, event, sequel) = each(
    (44, "Murray is RUINED", "You pay £18"),
    (390, "An inspection costs £18, and you have £17.\n> ", "=== The reckoning"),
  )
  labels = ["A", "B", "C"].flat_map(letter => [1, 2, 3, 4].map(number => "{letter}{number}"))
  round = labels.map(label => "inspect {label}") + ["mill", "contracts", "clerk"]
  printed = transcript(seed, all_week(round))
  expect (try printed.cut_text(event).1).contains(sequel)
  audit(printed)
}

test "the figures add up with inspections among whatever else is typed" with scenarios {
  set_time_limit(300s)
  seed = each(0..4)
  var luck = random.new(seed)
  typed = List.filled_by(2000, _ => {
    if luck.below(3) > 0 { return copy babble[luck.below(babble.size)] }
    "inspect {["a", "B", "c", "d"][luck.below(4)]}{luck.below(6)}"
  })

  printed = transcript(seed, typed)
  expect printed.contains("You pay £18")
  audit(printed)
}

test "the clerk bids at least each frame's average loss, though you may bid less" with scenarios {
  printed = transcript(46, repeated(11, ["clerk"]) + ["1 1 1 1"])
  advice = printed.lines().filter_map(line => line.cut_text("clerk (bids ").1)
  expect advice[0] == "103 103 58 151) or pass?"
  expect advice[2] == "116 80 48 125) or pass?"
  expect printed.count("You win at £1 ") == 4
}
