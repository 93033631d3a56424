// The clerk's figures and advice, and the opponents' decisions.
import server/scenarios
import ./game { Game }
import ./main { all_week, repeated, transcript }
import ./mornings { trade }
import ./screens

test "at the terminal, every insurer decides as it would from its own view alone" with scenarios {
  set_time_limit(300s)
  seed = each(1..5)
  var game = Game(seed), expected = List<Text>()
  while not game.is_over() {
    expected.append(trade(edit game, :follow_the_clerk))
    _ = game.work_shift()
  }

  expected.append(screens.reckoning(game.market))
  var found = 0
  for line in transcript(seed, all_week(["clerk"])).lines() {
    if expected.get(found) == line { found += 1 }
  }

  expect expected[found..] == []
}

test "selling cover isn't free just because your own seller has yet to be paid" with scenarios {
  expect transcript(389, repeated(12, ["clerk"])).contains("""
    Strutt wants cover for £100-£400 of its bills from shaft B.
    If you sell it, your average loss there goes from £106 to £177 a shift,
    and your worst from £333 to £600.
    > Your premium a shift, clerk (asks 188) or pass?
    Quotes: Murray £143, You £188, Horrocks £150
    Strutt signs with Murray at £143 a shift.
    """)
}

test "a seller that pays more in premiums than it gets counts for less than its cash"
    with scenarios {
  expect transcript(863, repeated(6, ["clerk"])).contains("""
    Quotes for £0-£450 of your bills from shaft B:
      Seller    Its cash  Premium  Your average loss  Your worst  Your levy
      Horrocks      £600     £229                £91        £250         £0
      Murray        £600     £272                £91        £250         £0
      Strutt        £628     £179               £185        £422         £0
      (nobody)                                  £291        £700         £0
    """)
}

test "the clerk passes over a quote that's a sure loss, but you may take it" with scenarios {
  printed = transcript(1191, repeated(25, ["clerk"]) + ["murray"])
  expect printed.contains("""
    Quotes for £300-£550 of your bills from shaft C:
      Seller    Its cash  Premium  Your average loss  Your worst  Your levy
      Murray        £287     £221               £181        £300         £0
      (nobody)                                  £285        £500         £0
    > A seller's name, clerk (passes) or pass?
    You sign with Murray at £221 a shift.
    """)
}

test "an opponent pays a layer's whole limit only if it also saves a levy" with scenarios {
  (seed, passes, premium, wanted, deal) = each(
    (931, 21, 450, "Horrocks wants cover for £200-£650", "Horrocks keeps the risk."),
    (
      931,
      21,
      449,
      "Horrocks wants cover for £200-£650",
      "Horrocks signs with you at £449 a shift.",
    ),
    (814, 9, 600, "Murray wants cover for £100-£700", "Murray signs with you at £600 a shift."),
  )
  printed = transcript(seed, repeated(passes, ["pass"]) + ["{premium}"])
  call = try printed.cut_text("{wanted} of its bills from shaft C.\n").1
  expect call.lines()[3..5] == ["Quotes: You £{premium}", deal]
}

test "the clerk doesn't advise a layer that you've already asked for yourself" with scenarios {
  (asked, advised): (Text, Text) = each(("A 0 50", "A 0 600"), ("A 0 600", "A 50 650"))
  printed = transcript(1, ["1 1 1 1", asked, "pass", "inspect A1"])
  expect (try printed.cut_text("You pay £18").1).contains("clerk (asks {advised}) or pass?")
}
