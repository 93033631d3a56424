// Bidding for frames.
import server/scenarios
import ../main { repeated, transcript }

test "the clerk bids at least each frame's average loss, though you may bid less" with scenarios {
  printed = transcript(46, repeated(11, ["clerk"]) + ["1 1 1 1"])
  advice = printed.lines().filter_map(line => line.cut_text("clerk (bids ").1)
  expect advice[0] == "103 103 58 151) or pass?"
  expect advice[2] == "116 80 48 125) or pass?"
  expect printed.count("You win at £1 ") == 4
}
