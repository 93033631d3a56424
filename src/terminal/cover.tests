// Buying and selling layers of cover.
import server/scenarios
import ../main { all_week, repeated, transcript }

test "you can buy a layer and sell one, and each premium changes hands" with scenarios {
  printed =
    transcript(3, ["77 77 43 42", "A 500 800", "horrocks", "pass", "1"] + repeated(3, ["pass"]))
  expect printed.contains("You sign with Horrocks at £65 a shift.")
  expect printed.contains("Horrocks signs with you at £1 a shift.")

  // 600 + 77 + 77 + 43 + 42 - 65 + 1, less a levy of 125 on the 550 that you keep
  expect printed.contains("hums all shift.\n\n=== Tuesday: shift 2 of 6 ===\nCash: You £650,")
}

test "you get three calls for quotes a day, even if you take none of them" with scenarios {
  printed = transcript(3, ["pass"] + repeated(4, ["A 0 50", "pass"]) + repeated(9, ["pass"]))
  monday = printed.cut_text("=== Tuesday").0.lines()
  turns = monday.filter_map(line => line.strip_prefix("Your turn to buy cover, with "))
  expect turns.map(rest => rest.cut_text(" for quotes left").0) == ["3 calls", "2 calls", "1 call"]
  expect monday.count(line => line == "You keep the risk.") == 3
}

test "a seller that you can't afford is refused, and you choose again on that call" with scenarios {
  printed = transcript(684, repeated(21, ["clerk"]) + ["horrocks", "strutt"])
  thursday = try printed.cut_text("=== Thursday").1
  call = try thursday.cut_text("Quotes for £0-£300 of your bills from shaft A:\n").1
  expect call.lines().first_items(11).join("\n") == """
      Seller    Its cash  Premium  Your average loss  Your worst  Your levy
      Strutt        £716     £119                £67        £300         £0
      Horrocks      £286     £245                £67        £300         £0
      Murray        £363     £209                £67        £300         £0
      (nobody)                                  £211        £600         £0
    > A seller's name, clerk (takes Strutt) or pass?
    You can't afford £245 a shift: you have £200 to spare.
    > A seller's name, clerk (takes Strutt) or pass?
    You sign with Strutt at £119 a shift.

    Your turn to buy cover, with 2 calls for quotes left today.
    """
}

test "an opponent keeps a risk if it can't pay for any of the quotes" with scenarios {
  thursday = try transcript(107, all_week(["clerk"])).cut_text("=== Thursday").1
  call = try thursday.cut_text("Strutt wants cover for £0-£150 of its bills from shaft B.\n").1
  expect call.lines()[3..5]
    == ["Quotes: You £94, Horrocks £148, Murray £102", "Strutt keeps the risk."]
}
