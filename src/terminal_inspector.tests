// Paying to see a frame, and the refusals.
import server/scenarios
import ./auditor { audit }
import ./main { replies, transcript }

test "after an inspection, you're invited to bid again with new figures" with scenarios {
  printed = transcript(1, ["inspect A1", "contracts", "clerk"])
  expect printed.contains("Your clerk puts a jam at 16% a shift.")
  expect printed.contains("""
    > Your premiums a shift (- skips a frame), clerk (bids 85 66 66 48) or pass?
    You pay £18 to inspect A1, and find it rickety.

    The mill invites sealed bids to insure A1, A2, A3 and A4. The lowest wins.
    Shaft A is worth £800. Your clerk puts a jam at 23% a shift.
      Frame  Value  You saw  Snaps  Stops  Average loss  Insurer
      A1      £250  rickety    0/0    48%          £119  -
      A2      £200  worn       0/0    32%           £63  -
      A3      £200  ?          0/0    31%           £63  -
      A4      £150  ?          0/0    31%           £47  -
    Each shift, the mill levies half of what you keep above £300 on a shaft.
    > Your premiums a shift (- skips a frame), clerk (bids 151 81 80 58) or pass?

    No cover is in force.
    Cash: You £582, Horrocks £606, Murray £606, Strutt £606
    """)
  expect printed.contains("  A1  Strutt wins at £81  (Horrocks £111, You £151, Murray £151)\n")
}

test "after an inspection, your turn is shown again with the same calls left" with scenarios {
  printed = transcript(1, ["1 1 1 1", "inspect A1", "A 300 550", "strutt", "pass", "pass"])
  expect printed.contains("""
      A                £4  £250          £203        £800
    > A layer (such as A 100 300), clerk (asks A 150 650) or pass?
    You pay £18 to inspect A1, and find it rickety.

    Your turn to buy cover, with 3 calls for quotes left today.
      Shaft  Net premiums  Levy  Average loss  Worst loss  Your cover
      A                £4  £250          £292        £800
    > A layer (such as A 100 300), clerk (asks A 0 600) or pass?

    Quotes for £300-£550 of your bills from shaft A:
      Seller    Its cash  Premium  Your average loss  Your worst  Your levy
      Horrocks      £606      £94               £222        £550       £125
      Murray        £606      £90               £222        £550       £125
      Strutt        £606      £60               £222        £550       £125
    """)
  expect printed.contains("At rest: You £401 + Strutt £250 + unpaid £149 = £800\n")
  expect printed.contains("The mill paid £4 in premiums")
  expect printed.contains("The mill took £125 in levies.")
  audit(printed)
}

test "a clerk that has given up looks for a layer again after an inspection" with scenarios {
  printed = transcript(1, ["1 1 1 1", "A 300 550", "pass", "inspect A1"])
  (before, after) = printed.cut_text("You pay £18 to inspect A1")
  expect before.ends_with("clerk (passes) or pass?\n")
  expect (try after).contains("with 2 calls for quotes left today.")
  expect (try after).contains("clerk (asks A 0 600) or pass?\n")
}

test "you may inspect a shaft that hasn't started, and the opponents bid the same" with scenarios {
  said = replies(1, ["INSPECT c3", "mill", "pass"])
  expect said[0].starts_with("You pay £18 to inspect C3, and find it worn.\n")
  expect said[1].lines().any(line => line.words().list() is ["C3", _, "worn", ..])
  expect said[2].contains("  A1  Strutt wins at £81  (Horrocks £111, Murray £151)\n")
  expect said[2] == replies(1, ["inspect A1", "pass"])[1]
}

test "what you found is remembered, and the inspector comes again the next day" with scenarios {
  said =
    replies(3, ["inspect A3", "pass", "pass", "pass", "pass", "mill", "inspect B1", "contracts"])
  expect said[0].starts_with("You pay £18 to inspect A3, and find it worn.\n")
  expect said[4].contains("of 6 ===\nCash: You £582, Horrocks £677, Murray £688, Strutt £708\n")
  expect said[5].lines().any(line => line.words().list() is ["A3", _, "worn", ..])
  expect said[6].starts_with("You pay £18 to inspect B1, and find it sound.\n")
  expect said[7].ends_with("Cash: You £564, Horrocks £683, Murray £694, Strutt £714")
}

test "inspect needs the name of just one frame" with scenarios {
  wrong = each("inspect", "inspect A5", "inspect A0", "inspect D1", "inspect A1 A3", "inspect A 1")
  expect replies(1, [wrong])[0] == "Name one frame, as in inspect B3."
}

test "a refusal repeats just the question, and costs neither cash nor the day's look"
    with scenarios {
  said = replies(1, [
    "inspect D1",
    "inspect a2",
    "contracts",
    "inspect A1",
    "inspect A1",
    "inspect A3",
    "inspect",
    "pass",
    "inspect A3",
    "contracts",
  ])
  expect said[1] == "You've already seen A2."
  expect said[2].ends_with("Cash: You £600, Horrocks £600, Murray £600, Strutt £600")
  expect said[3].starts_with("You pay £18 to inspect A1, and find it rickety.\n")
  expect said[4] == "You've already seen A1."
  expect said[5] == "The inspector comes only once a day."
  expect said[6] == "Name one frame, as in inspect B3."
  expect said[7].contains("Your turn to buy cover")
  expect said[8] == "The inspector comes only once a day."
  expect said[9].ends_with("Cash: You £582, Horrocks £606, Murray £606, Strutt £606")
}

test "you can't inspect when you're asked for a seller or for your premium" with scenarios {
  asked = each("inspect A1", "inspect")
  said = replies(1, ["1 1 1 1", "A 300 550", asked, "strutt", "pass", asked, "contracts"])
  expect said[2] == "You can inspect when you're asked for bids or for a layer."
  expect said[3].starts_with("You sign with Strutt at £60 a shift.")
  expect said[4].contains(" wants cover for ") and said[5] == said[2]
  expect said[6].ends_with("Cash: You £600, Horrocks £600, Murray £600, Strutt £600")
}
