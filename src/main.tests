// These tests play the real program on a simulated machine.
import server/scenarios { run_command }

fn transcript(arguments: Str, input: Str) -> Text {
  var printed = ""
  scenarios.run(main, autostart: false, () => {
    finished = run_command(arguments, input: input)
    expect finished.exit_code == 0 and finished.stderr == ""
    printed = finished.stdout
  })

  printed
}

test "a player who always passes ends the week with the cash they began with" with scenarios {
  printed = transcript("--seed 1", each("pass\n", "\n").repeat(100))
  expect (try printed.cut_text("=== The reckoning ===").1).contains("Cash: You £600,")
}

test "a mistake is explained, and the question is asked again" with scenarios {
  printed = transcript("--seed 1", "1 2\n1 - - -\n")
  expect printed.contains("for each frame: A1, A2, A3 and A4.\n> Your premiums")
  expect printed.contains("A1  You win at £1 ")
}

test "quit or the end of the input ends the game" with scenarios {
  expect transcript("--seed 1", each("QUIT\npass\n", ""))
    .ends_with("pass?\n\nYou close your ledger and go home.\n")
}
