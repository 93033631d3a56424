// What holds at any question: mistakes, looking things up and quitting.
import server/scenarios
import ./main { transcript }

test "a mistake is explained, and the question is asked again" with scenarios {
  printed = transcript(1, ["1 2", "1 - - -"])
  expect printed.contains("for each frame: A1, A2, A3 and A4.\n> Your premiums")
  expect printed.contains("A1  You win at £1 ")
}

test "looking things up shows only your own inspections, and doesn't use up a turn" with scenarios {
  printed = transcript(3, ["help", "contracts", "clerk", "A 500 800", "h", "contracts", "mill"])
  expect printed.contains("THE WEEK") and printed.contains("No cover is in force.")
  looked_up = try printed.cut_text("Cover in force:").1
  expect looked_up.contains("  A      You    £500-£800  Horrocks      £65\n")
  expect looked_up.count("  ?  ") == 9
}

test "quit or the end of the input ends the game" with scenarios {
  typed: List<Text> = each(["QUIT", "pass"], [])
  expect transcript(1, typed).ends_with("pass?\n\nYou close your ledger and go home.\n")
}
