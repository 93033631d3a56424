// The levy, its reminder and the tables that show it.
import server/scenarios
import ./auditor { audit }
import ./main { all_week, transcript }

test "a levy is paid before the shaft runs, and the reckoning counts it" with scenarios {
  printed = transcript(1, ["1 1 1 1", "pass"])
  expect printed.contains("take up.\nYou keep £800 on shaft A, and pay a levy of £250.\n\nSNAP!")
  expect printed.contains("At rest: You £354 + unpaid £446 = £800\n")
  expect printed.contains("""
    The mill paid £4 in premiums and lost £800.
    Insurers bore £354 of that, and £446 went unpaid.
    The mill took £250 in levies.
    """)
}

test "each question for bids comes just after a reminder of the levy" with scenarios {
  reminder = "Each shift, the mill levies half of what you keep above £300 on a shaft.\n"
  printed = transcript(1, all_week(["pass"]))
  questions = printed.count("> Your premiums")
  expect questions >= 3 and printed.count(reminder) == questions
  expect printed.count(reminder + "> Your premiums") == questions
}

test "your tables show the levy with and without a layer" with scenarios {
  printed = transcript(1, ["1 1 1 1", "A 300 550", "strutt", "levy", "A 0 50", "pass"])
  call = try printed.cut_text("Quotes for £300-£550 of your bills from shaft A:\n").1
  expect call.cut_text("\n\nQuotes for £0-£50").0 == """
      Seller    Its cash  Premium  Your average loss  Your worst  Your levy
      Horrocks      £600      £94               £156        £550       £125
      Murray        £600      £91               £156        £550       £125
      Strutt        £600      £60               £156        £550       £125
      (nobody)                                  £203        £800       £250
    > A seller's name, clerk (takes Strutt) or pass?
    You sign with Strutt at £60 a shift.

    Your turn to buy cover, with 2 calls for quotes left today.
      Shaft  Net premiums  Levy  Average loss  Worst loss  Your cover
      A              -£56  £125          £156        £550  £300-£550
    > A layer (such as A 100 300), clerk (asks A 550 800) or pass?

    Levies, as things stand:
      Shaft  Insurer  Frames  Keeps  Levy
      A      You        £800   £550  £125
    > A layer (such as A 100 300), clerk (asks A 550 800) or pass?
    """
  expect call.contains("Your turn to buy cover, with 1 call for quotes left today.")
}

test "an opponent buys enough cover to be rid of its levy" with scenarios {
  (monday, rest) = transcript(1, all_week(["clerk"])).cut_text("=== Tuesday")
  expect monday.contains("""
      A1  Strutt wins at £81  (You £85, Horrocks £111, Murray £151)
      A2  Strutt wins at £64  (You £66, Murray £80, Horrocks £85)
      A3  Strutt wins at £63  (You £66, Murray £80, Horrocks £85)
      A4  Strutt wins at £46  (You £48, Murray £58, Horrocks £90)
    """)
  expect monday.contains("Strutt wants cover for £100-£600 of its bills from shaft A.")
  expect monday.contains("Strutt signs with you at £179 a shift.")
  expect not monday.contains(" on shaft A, and pay")
  expect (try rest).lines()[1] == "Cash: You £279, Horrocks £600, Murray £600, Strutt £375"
}

test "the levy command says when no frames are insured, and asks again" with scenarios {
  printed = transcript(1, ["levy"])
  expect printed.contains("you can type help, mill, contracts, levy or quit.")
  expect printed.contains("or pass?\n\nNo frames are insured.\n> Your premiums")
}

test "the levy command works at every question, and uses no turn or call" with scenarios {
  set_time_limit(120s)
  printed = transcript(2, all_week(["levy", "clerk"]))
  audit(printed)
  for question in ["> Your premiums", "> A layer", "> A seller's name", "> Your premium a"] {
    expect printed.contains(question)
  }

  // It adds a paragraph and repeats the question, and the game is otherwise the same.
  var others = List<Text>(), is_in_table = false
  for line in printed.lines() {
    if line is "Levies, as things stand:" | "No frames are insured." {
      others.truncate(others.size - 2)
      is_in_table = true
    }

    if line.starts_with("> ") { is_in_table = false }
    if not is_in_table { others.push(line) }
  }

  expect others.join("\n") + "\n" == transcript(2, all_week(["clerk"]))
}
