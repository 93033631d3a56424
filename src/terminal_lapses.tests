// Cover that its buyer can't pay for, and the warnings of it.
import random
import server/scenarios
import ./auditor { audit }
import ./game { Game }
import ./main { all_week, repeated, transcript }
import ./mornings { trade }

test "cover is kept if the premiums due in the same shift pay for it" with scenarios {
  var game = Game(65)
  for day in 0..5 {
    if day > 0 { _ = game.work_shift() }
    _ = trade(edit game, :follow_the_clerk)
  }

  var on_friday = copy game.market
  expect on_friday.pay_premiums() == []
  expect on_friday.cash == [1608, 33, 0, 344]
  expect not transcript(65, all_week(["clerk"])).contains("lapses")
}

test "you're warned of a lapse before each question for a layer or a premium" with scenarios {
  warning = "As things stand, your cover for £700-£800 of shaft A will lapse at the bell.\n"
  printed = transcript(158, repeated(18, ["clerk"]) + ["contracts"] + all_week(["clerk"]))
  (earlier, later) = printed.cut_text("=== Thursday")
  expect not earlier.contains("will lapse")

  thursday = (try later).cut_text("=== Friday").0
  expect thursday.contains("Cash: You £9,")
  expect thursday.contains("and your worst from £0 to £50.\n{warning}> Your premium a shift")

  // The question is repeated after the list of contracts, but the warning isn't.
  parts = thursday.split_text(warning).map(part => "{part}")
  expect parts[1].contains("Cover in force:") and parts[1].count("> Your premium a shift") == 2
  expect parts[1..].map(part => part.cut_text(" a shift").0.cut_text(" (").0)
    == ["> Your premium", "> A layer", "> Your premium", "> Your premium"]
  expect parts[4].contains("You can't pay for £700-£800 of shaft A, so that cover lapses.")
}

test "you're warned if the inspector's fee will make your cover lapse" with scenarios {
  monday: List<Text> = [
    "2 38 - -", "inspect B4", "A 0 350", "strutt", "A 400 450", "horrocks", "pass", "309",
  ]
  tuesday: List<Text> = [
    "231 - 46 106", "1", "B 0 250", "clerk", "inspect B3", "B 0 450", "clerk", "pass",
  ]
  wednesday: List<Text> = ["- 47 64 25", "1", "61", "C 0 900", "murray", "inspect A3"]
  printed = transcript(172, monday + tuesday + wednesday)
  (before, after) = printed.cut_text("You pay £18 to inspect A3")
  expect not (try before.cut_text("Quotes for £0-£900").1).contains("will lapse")
  expect (try after).contains("""
    £0-£900
    As things stand, your cover for £0-£900 of shaft C will lapse at the bell.
    > A layer
    """)
}

// Buys cover from whoever will sell it, and sells it for £1, so that premiums soon outrun the cash.
fn spendthrift_answers(edit luck: random.Rng) -> List<Text> {
  from = 50 * luck.below(8)
  layer = "{["a", "b", "c"][luck.below(3)]} {from} {from + 50 * luck.between(1, 8)}"
  [layer, ["h", "m", "s"][luck.below(3)], ["1", "pass", "contracts"][luck.below(3)]]
}

test "a player who buys too much cover is warned of just what would lapse" with scenarios {
  set_time_limit(300s)
  var lapses = 0
  for seed in 0..10 {
    var luck = random.new(seed)
    typed = List.filled_by(500, _ => spendthrift_answers(edit luck)).flat_map(round => round)
    printed = transcript(seed, typed)
    audit(printed)
    lapses += printed.count("You can't pay for")
  }

  expect lapses >= 8
}
