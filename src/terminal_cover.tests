// Buying and selling layers of cover.
import server/scenarios
import ./main { all_week, repeated, replies, transcript }

test "you can buy a layer and sell one, and each premium changes hands" with scenarios {
  printed =
    transcript(3, ["77 77 43 42", "A 500 800", "horrocks", "pass", "1"] + repeated(3, ["pass"]))
  expect printed.contains("You sign with Horrocks at £65 a shift.")
  expect printed.contains("Horrocks signs with you at £1 a shift.")

  // 600 + 77 + 77 + 43 + 42 - 65 + 1, less a levy of 125 on the 550 that you keep
  expect printed.contains("hums all shift.\n\n=== Tuesday: shift 2 of 6 ===\nCash: You £650,")
}

test "you get three calls for quotes a day, even if you take none of them" with scenarios {
  printed = transcript(3, ["pass"] + repeated(4, ["A 0 50", "pass"]) + repeated(9, ["pass"]))
  monday = printed.cut_text("=== Tuesday").0.lines()
  turns = monday.filter_map(line => line.strip_prefix("Your turn to buy cover, with "))
  expect turns.map(rest => rest.cut_text(" for quotes left").0) == ["3 calls", "2 calls", "1 call"]
  expect monday.count(line => line == "You keep the risk.") == 3
}

test "a seller that you can't afford is refused, and you choose again on that call" with scenarios {
  printed = transcript(684, repeated(21, ["clerk"]) + ["horrocks", "strutt"])
  thursday = try printed.cut_text("=== Thursday").1
  call = try thursday.cut_text("Quotes for £0-£300 of your bills from shaft A:\n").1
  expect call.lines().first_items(11).join("\n") == """
      Seller    Its cash  Premium  Your average loss  Your worst  Your levy
      Strutt        £716     £119                £67        £300         £0
      Horrocks      £286     £245                £67        £300         £0
      Murray        £363     £209                £67        £300         £0
      (nobody)                                  £211        £600         £0
    > A seller's name, clerk (takes Strutt) or pass?
    You can't afford £245 a shift: you have £200 to spare.
    > A seller's name, clerk (takes Strutt) or pass?
    You sign with Strutt at £119 a shift.

    Your turn to buy cover, with 2 calls for quotes left today.
    """
}

test "an opponent keeps a risk if it can't pay for any of the quotes" with scenarios {
  thursday = try transcript(107, all_week(["clerk"])).cut_text("=== Thursday").1
  call = try thursday.cut_text("Strutt wants cover for £0-£150 of its bills from shaft B.\n").1
  expect call.lines()[3..5]
    == ["Quotes: You £94, Horrocks £148, Murray £102", "Strutt keeps the risk."]
}

test "your premium for a layer is one number, up to the layer's limit" with scenarios {
  said = replies(1, ["pass", "pass", "501", "5 5", "£500"])
  expect said[1].contains("Strutt wants cover for £100-£600 of its bills from shaft A.")
  expect said[2] == "A premium for this layer is a whole number of pounds, from 1 to 500."
  expect said[3] == said[2]
  expect said[4].lines()[..2]
    == ["Quotes: You £500, Horrocks £257, Murray £250", "Strutt signs with Murray at £250 a shift."]
}

test "you name just one seller, by the start of its name in either case" with scenarios {
  said = replies(1, ["1 1 1 1", "A 300 550", "x", "strutt murray", "STR"])
  expect said[2] == "You have quotes from Horrocks, Murray and Strutt." and said[3] == said[2]
  expect said[4].starts_with("You sign with Strutt at £60 a shift.\n")
}

test "a layer that you've partly covered is refused, and uses no call" with scenarios {
  said = replies(1, [
    "1 1 1 1", "A 300 550", "x", "strutt murray", "STR", "A 500 600", "A 550 600", "pass",
  ])
  expect said[4].contains("with 2 calls for quotes left today.")
  expect said[5] == "You already have cover for some of that layer."
  expect said[6].contains("Quotes for £550-£600 of your bills from shaft A:")
  expect said[7].contains("with 1 call for quotes left today.")
}

test "a call that nobody answers is used up, and you aren't asked for a seller" with scenarios {
  printed = transcript(186, repeated(30, ["clerk"]))
  call = try printed.cut_text("clerk (asks C 150 350) or pass?\n").1
  expect call.starts_with("""
    Nobody will touch it.
    You keep the risk.

    Your turn to buy cover, with 2 calls for quotes left today.
    """)
  expect call.lines().filter(line => line.starts_with("> "))
    == ["> A layer (such as A 100 300), clerk (passes) or pass?"]
}
