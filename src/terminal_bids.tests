// Bidding for frames.
import server/scenarios
import ./main { all_week, repeated, replies, transcript }

test "the clerk bids at least each frame's average loss, though you may bid less" with scenarios {
  printed = transcript(46, repeated(11, ["clerk"]) + ["1 1 1 1"])
  advice = printed.lines().filter_map(line => line.cut_text("clerk (bids ").1)
  expect advice[0] == "103 103 58 151) or pass?"
  expect advice[2] == "116 80 48 125) or pass?"
  expect printed.count("You win at £1 ") == 4
}

test "wrong bids are explained one at a time, and just the question is repeated" with scenarios {
  typed: List<Text> = ["251 - - -", "- 0 999 -", "quit now"]
  expect replies(1, typed)[..3] == [
    "A premium for A1 is a whole number of pounds, from 1 to 250.",
    "A premium for A2 is a whole number of pounds, from 1 to 200.",
    "Give a number or a dash for each frame: A1, A2, A3 and A4.",
  ]

  printed = transcript(1, typed)
  expect printed.count("> Your premiums") == 4 and printed.count("the mill levies half") == 1
}

// Returns the frames that are named in each invitation to bid.
fn invitations(printed: Str) -> List<Text> {
  printed.lines().filter_map(line => {
    "{(try line.strip_prefix("The mill invites sealed bids to insure ")).cut('.').0}"
  })
}

test "a ruined insurer's frames are put up again each morning, until they're insured"
    with scenarios {
  days = transcript(46, all_week(["pass"])).split_text("\n=== ").map(day => "{day}")
  (tuesday, wednesday, thursday) = (days[2], days[3], days[4])
  expect tuesday.ends_with("\nStrutt is RUINED. Its policies and contracts are void.\n")
  expect invitations(wednesday) == ["A1, A2, A3 and A4", "B4", "C1, C2, C3 and C4"]
  expect wednesday.contains("\n  B4  Not insured\n") and wednesday.contains("Murray is RUINED.")
  expect invitations(thursday)[1] == "B1, B3 and B4"
}
