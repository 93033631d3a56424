// These tests play the real program on a simulated machine.
import random
import server/scenarios { run_command }
import ./auditor { audit }
import ./mornings { trade }

// Types each answer on a line of its own, and returns all that the game printed.
pub fn transcript(seed: Int, typed: [Text]) -> Text {
  input = typed.map(answer => "{answer}\n").join("")
  var printed = ""
  scenarios.run(main, autostart: false, () => {
    finished = run_command("--seed {seed}", input: input)
    expect finished.exit_code == 0 and finished.stderr == ""
    printed = finished.stdout
  })

  printed
}

// Returns the lines that follow each answer, up to the next question.
pub fn replies(seed: Int, typed: [Text]) -> List<Text> {
  parts = transcript(seed, typed).split_text(" or pass?\n").map(part => "{part}")
  parts[1..].map(part => "{part.cut_text("\n> ").0}")
}

pub fn repeated(count: Size, typed: [Text]) -> List<Text> {
  List.filled(count, copy typed).flat_map(round => round)
}

// Repeats these answers often enough to finish any game.
pub fn all_week(typed: [Text]) -> List<Text> { repeated(100, typed) }

test "a player who always passes ends the week with the cash they began with" with scenarios {
  printed = transcript(1, all_week([each("pass", "")]))
  expect (try printed.cut_text("=== The reckoning ===").1).contains("Cash: You £600,")
}

test "a mistake is explained, and the question is asked again" with scenarios {
  printed = transcript(1, ["1 2", "1 - - -"])
  expect printed.contains("for each frame: A1, A2, A3 and A4.\n> Your premiums")
  expect printed.contains("A1  You win at £1 ")
}

test "quit or the end of the input ends the game" with scenarios {
  typed: List<Text> = each(["QUIT", "pass"], [])
  expect transcript(1, typed).ends_with("pass?\n\nYou close your ledger and go home.\n")
}

test "you can buy a layer and sell one, and each premium changes hands" with scenarios {
  printed =
    transcript(3, ["77 77 43 42", "A 500 800", "horrocks", "pass", "1"] + repeated(3, ["pass"]))
  expect printed.contains("You sign with Horrocks at £65 a shift.")
  expect printed.contains("Horrocks signs with you at £1 a shift.")

  // 600 + 77 + 77 + 43 + 42 - 65 + 1, less a levy of 125 on the 550 that you keep
  expect printed.contains("hums all shift.\n\n=== Tuesday: shift 2 of 6 ===\nCash: You £650,")
}

test "you get three calls for quotes a day, even if you take none of them" with scenarios {
  printed = transcript(3, ["pass"] + repeated(4, ["A 0 50", "pass"]) + repeated(9, ["pass"]))
  monday = printed.cut_text("=== Tuesday").0.lines()
  turns = monday.filter_map(line => line.strip_prefix("Your turn to buy cover, with "))
  expect turns.map(rest => rest.cut_text(" for quotes left").0) == ["3 calls", "2 calls", "1 call"]
  expect monday.count(line => line == "You keep the risk.") == 3
}

test "looking things up shows only your own inspections, and doesn't use up a turn" with scenarios {
  printed = transcript(3, ["help", "contracts", "clerk", "A 500 800", "h", "contracts", "mill"])
  expect printed.contains("THE WEEK") and printed.contains("No cover is in force.")
  looked_up = try printed.cut_text("Cover in force:").1
  expect looked_up.contains("  A      You    £500-£800  Horrocks      £65\n")
  expect looked_up.count("  ?  ") == 9
}

test "at the terminal, every insurer decides as it would from its own view alone" with scenarios {
  set_time_limit(300s)
  seed = each(1..5)
  var game = Game(seed), expected = List<Text>()
  while not game.is_over() {
    expected.append(trade(edit game, :follow_the_clerk))
    _ = game.work_shift()
  }

  expected.append(screens.reckoning(game.market))
  var found = 0
  for line in transcript(seed, all_week(["clerk"])).lines() {
    if expected.get(found) == line { found += 1 }
  }

  expect expected[found..] == []
}

const babble = [
  "clerk",
  "pass",
  "",
  "1",
  "50",
  "1 1 1 1",
  "100 - 100 -",
  "- -",
  "a 0 400",
  "b 0 50",
  "c 100 400",
  "a 50 100",
  "h",
  "m",
  "s",
  "£",
  "a 0 9223372036854775800",
]

test "a game reaches its reckoning, with figures that add up, whatever is typed" with scenarios {
  set_time_limit(300s)
  seed = each(0..6)
  var luck = random.new(seed)
  typed = List.filled_by(2000, _ => copy babble[luck.below(babble.size)])
  printed = transcript(seed, typed)
  expect printed.contains("=== The reckoning ===")
  audit(printed)
}

// If a change to the opponents moves one of these events, find another seed that has it.
test "the figures add up in games with the rarer events" with scenarios {
  set_time_limit(300s)
  (answer, seed, event) = each(
    ("clerk", 9, "...and round those"),
    ("clerk", 16, "You are RUINED"),
    ("clerk", 8, "so that cover lapses"),
    ("clerk", 158, "You can't pay for"),
    ("clerk", 128, " of a £"),
    ("clerk", 218, "nobody wins"),
    ("clerk", 1003, "share the win"),
    ("pass", 51, "Horrocks ruined, Murray ruined, Strutt ruined"),
    ("pass", 117, "not insured"),
  )
  printed = transcript(seed, all_week(["{answer}"]))
  expect printed.contains(event)
  audit(printed)
}

test "an opponent keeps a risk if it can't pay for any of the quotes" with scenarios {
  thursday = try transcript(107, all_week(["clerk"])).cut_text("=== Thursday").1
  call = try thursday.cut_text("Strutt wants cover for £0-£150 of its bills from shaft B.\n").1
  expect call.lines()[3..5]
    == ["Quotes: You £94, Horrocks £148, Murray £102", "Strutt keeps the risk."]
}

test "a seller that you can't afford is refused, and you choose again on that call" with scenarios {
  printed = transcript(684, repeated(21, ["clerk"]) + ["horrocks", "strutt"])
  thursday = try printed.cut_text("=== Thursday").1
  call = try thursday.cut_text("Quotes for £0-£300 of your bills from shaft A:\n").1
  expect call.lines().first_items(11).join("\n") == """
      Seller    Its cash  Premium  Your average loss  Your worst  Your levy
      Strutt        £716     £119                £67        £300         £0
      Horrocks      £286     £245                £67        £300         £0
      Murray        £363     £209                £67        £300         £0
      (nobody)                                  £211        £600         £0
    > A seller's name, clerk (takes Strutt) or pass?
    You can't afford £245 a shift: you have £200 to spare.
    > A seller's name, clerk (takes Strutt) or pass?
    You sign with Strutt at £119 a shift.

    Your turn to buy cover, with 2 calls for quotes left today.
    """
}

test "after an inspection, you're invited to bid again with new figures" with scenarios {
  printed = transcript(1, ["inspect A1", "contracts", "clerk"])
  expect printed.contains("Your clerk puts a jam at 16% a shift.")
  expect printed.contains("""
    > Your premiums a shift (- skips a frame), clerk (bids 85 66 66 48) or pass?
    You pay £18 to inspect A1, and find it rickety.

    The mill invites sealed bids to insure A1, A2, A3 and A4. The lowest wins.
    Shaft A is worth £800. Your clerk puts a jam at 23% a shift.
      Frame  Value  You saw  Snaps  Stops  Average loss  Insurer
      A1      £250  rickety    0/0    48%          £119  -
      A2      £200  worn       0/0    32%           £63  -
      A3      £200  ?          0/0    31%           £63  -
      A4      £150  ?          0/0    31%           £47  -
    Each shift, the mill levies half of what you keep above £300 on a shaft.
    > Your premiums a shift (- skips a frame), clerk (bids 151 81 80 58) or pass?

    No cover is in force.
    Cash: You £582, Horrocks £606, Murray £606, Strutt £606
    """)
  expect printed.contains("  A1  Strutt wins at £81  (Horrocks £111, You £151, Murray £151)\n")
}

test "you may inspect a shaft that hasn't started, and the opponents bid the same" with scenarios {
  said = replies(1, ["INSPECT c3", "mill", "pass"])
  expect said[0].starts_with("You pay £18 to inspect C3, and find it worn.\n")
  expect said[1].lines().any(line => line.words().list() is ["C3", _, "worn", ..])
  expect said[2].contains("  A1  Strutt wins at £81  (Horrocks £111, Murray £151)\n")
  expect said[2] == replies(1, ["inspect A1", "pass"])[1]
}

test "after an inspection, your turn is shown again with the same calls left" with scenarios {
  printed = transcript(1, ["1 1 1 1", "inspect A1", "A 300 550", "strutt", "pass", "pass"])
  expect printed.contains("""
      A                £4  £250          £203        £800
    > A layer (such as A 100 300), clerk (asks A 150 650) or pass?
    You pay £18 to inspect A1, and find it rickety.

    Your turn to buy cover, with 3 calls for quotes left today.
      Shaft  Net premiums  Levy  Average loss  Worst loss  Your cover
      A                £4  £250          £292        £800
    > A layer (such as A 100 300), clerk (asks A 0 600) or pass?

    Quotes for £300-£550 of your bills from shaft A:
      Seller    Its cash  Premium  Your average loss  Your worst  Your levy
      Horrocks      £606      £94               £222        £550       £125
      Murray        £606      £90               £222        £550       £125
      Strutt        £606      £60               £222        £550       £125
    """)
  expect printed.contains("At rest: You £401 + Strutt £250 + unpaid £149 = £800\n")
  expect printed.contains("The mill paid £4 in premiums")
  expect printed.contains("The mill took £125 in levies.")
  audit(printed)
}

test "a clerk that has given up looks for a layer again after an inspection" with scenarios {
  printed = transcript(1, ["1 1 1 1", "A 300 550", "pass", "inspect A1"])
  (before, after) = printed.cut_text("You pay £18 to inspect A1")
  expect before.ends_with("clerk (passes) or pass?\n")
  expect (try after).contains("with 2 calls for quotes left today.")
  expect (try after).contains("clerk (asks A 0 600) or pass?\n")
}

test "inspect needs the name of just one frame" with scenarios {
  wrong = each("inspect", "inspect A5", "inspect A0", "inspect D1", "inspect A1 A3", "inspect A 1")
  expect replies(1, [wrong])[0] == "Name one frame, as in inspect B3."
}

test "a refusal repeats just the question, and costs neither cash nor the day's look"
    with scenarios {
  said = replies(1, [
    "inspect D1",
    "inspect a2",
    "contracts",
    "inspect A1",
    "inspect A1",
    "inspect A3",
    "inspect",
    "pass",
    "inspect A3",
    "contracts",
  ])
  expect said[1] == "You've already seen A2."
  expect said[2].ends_with("Cash: You £600, Horrocks £600, Murray £600, Strutt £600")
  expect said[3].starts_with("You pay £18 to inspect A1, and find it rickety.\n")
  expect said[4] == "You've already seen A1."
  expect said[5] == "The inspector comes only once a day."
  expect said[6] == "Name one frame, as in inspect B3."
  expect said[7].contains("Your turn to buy cover")
  expect said[8] == "The inspector comes only once a day."
  expect said[9].ends_with("Cash: You £582, Horrocks £606, Murray £606, Strutt £606")
}

test "you can't inspect when you're asked for a seller or for your premium" with scenarios {
  asked = each("inspect A1", "inspect")
  said = replies(1, ["1 1 1 1", "A 300 550", asked, "strutt", "pass", asked, "contracts"])
  expect said[2] == "You can inspect when you're asked for bids or for a layer."
  expect said[3].starts_with("You sign with Strutt at £60 a shift.")
  expect said[4].contains(" wants cover for ") and said[5] == said[2]
  expect said[6].ends_with("Cash: You £600, Horrocks £600, Murray £600, Strutt £600")
}

test "what you found is remembered, and the inspector comes again the next day" with scenarios {
  said =
    replies(3, ["inspect A3", "pass", "pass", "pass", "pass", "mill", "inspect B1", "contracts"])
  expect said[0].starts_with("You pay £18 to inspect A3, and find it worn.\n")
  expect said[4].contains("of 6 ===\nCash: You £582, Horrocks £677, Murray £688, Strutt £708\n")
  expect said[5].lines().any(line => line.words().list() is ["A3", _, "worn", ..])
  expect said[6].starts_with("You pay £18 to inspect B1, and find it sound.\n")
  expect said[7].ends_with("Cash: You £564, Horrocks £683, Murray £694, Strutt £714")
}

// If a change to the opponents moves one of these events, find another seed that has it.
test "the figures add up if you inspect whenever you can" with scenarios {
  set_time_limit(300s)
  (seed, event, sequel) = each(
    (44, "Murray is RUINED", "You pay £18"),
    (390, "An inspection costs £18, and you have £17.\n> ", "=== The reckoning"),
  )
  labels = ["A", "B", "C"].flat_map(letter => [1, 2, 3, 4].map(number => "{letter}{number}"))
  round = labels.map(label => "inspect {label}") + ["mill", "contracts", "clerk"]
  printed = transcript(seed, all_week(round))
  expect (try printed.cut_text(event).1).contains(sequel)
  audit(printed)
}

test "the figures add up with inspections among whatever else is typed" with scenarios {
  set_time_limit(300s)
  seed = each(0..4)
  var luck = random.new(seed)
  typed = List.filled_by(2000, _ => {
    if luck.below(3) > 0 { return copy babble[luck.below(babble.size)] }
    "inspect {["a", "B", "c", "d"][luck.below(4)]}{luck.below(6)}"
  })

  printed = transcript(seed, typed)
  expect printed.contains("You pay £18")
  audit(printed)
}

test "selling cover isn't free just because your own seller has yet to be paid" with scenarios {
  expect transcript(389, repeated(12, ["clerk"])).contains("""
    Strutt wants cover for £100-£400 of its bills from shaft B.
    If you sell it, your average loss there goes from £106 to £177 a shift,
    and your worst from £333 to £600.
    > Your premium a shift, clerk (asks 188) or pass?
    Quotes: Murray £143, You £188, Horrocks £150
    Strutt signs with Murray at £143 a shift.
    """)
}

test "a seller that pays more in premiums than it gets counts for less than its cash"
    with scenarios {
  expect transcript(863, repeated(6, ["clerk"])).contains("""
    Quotes for £0-£450 of your bills from shaft B:
      Seller    Its cash  Premium  Your average loss  Your worst  Your levy
      Horrocks      £600     £229                £91        £250         £0
      Murray        £600     £272                £91        £250         £0
      Strutt        £628     £179               £185        £422         £0
      (nobody)                                  £291        £700         £0
    """)
}

test "the clerk bids at least each frame's average loss, though you may bid less" with scenarios {
  printed = transcript(46, repeated(11, ["clerk"]) + ["1 1 1 1"])
  advice = printed.lines().filter_map(line => line.cut_text("clerk (bids ").1)
  expect advice[0] == "103 103 58 151) or pass?"
  expect advice[2] == "116 80 48 125) or pass?"
  expect printed.count("You win at £1 ") == 4
}

test "an opponent pays a layer's whole limit only if it also saves a levy" with scenarios {
  (seed, passes, premium, wanted, deal) = each(
    (931, 21, 450, "Horrocks wants cover for £200-£650", "Horrocks keeps the risk."),
    (
      931,
      21,
      449,
      "Horrocks wants cover for £200-£650",
      "Horrocks signs with you at £449 a shift.",
    ),
    (814, 9, 600, "Murray wants cover for £100-£700", "Murray signs with you at £600 a shift."),
  )
  printed = transcript(seed, repeated(passes, ["pass"]) + ["{premium}"])
  call = try printed.cut_text("{wanted} of its bills from shaft C.\n").1
  expect call.lines()[3..5] == ["Quotes: You £{premium}", deal]
}

test "the clerk passes over a quote that's a sure loss, but you may take it" with scenarios {
  printed = transcript(1191, repeated(25, ["clerk"]) + ["murray"])
  expect printed.contains("""
    Quotes for £300-£550 of your bills from shaft C:
      Seller    Its cash  Premium  Your average loss  Your worst  Your levy
      Murray        £287     £221               £181        £300         £0
      (nobody)                                  £285        £500         £0
    > A seller's name, clerk (passes) or pass?
    You sign with Murray at £221 a shift.
    """)
}
