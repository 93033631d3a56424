// The chances and averages in these tables were worked out separately, from the rules in help.txt.
import ./fixtures {
  a1, b1, b2, empty_market, first_jams, first_snaps, insure, on_shaft_a, quiet, ruin,
}
import ./market { set_cash }
import ./mill { Inspection }

// You insure A1 and A2, and have bought one layer and sold another. Strutt is down to £100, and
// the bell will bring it £10.
fn busy_market() -> Market {
  var market = empty_market()
  insure(edit market, :a, [you, you, 1])
  market.sign(on_shaft_a(you, 100, 200), Quote { seat: 2, premium: 30 })
  market.sign(on_shaft_a(1, 0, 50), Quote { seat: you, premium: 12 })
  insure(edit market, :c, [3])
  set_cash(edit market, 3, 100)
  market
}

fn your_view() -> View {
  seen = Inspection { frame: a1, condition: :rickety }
  View(busy_market(), you, [seen])
}

test "a shaft's table shows what you saw, the odds and who insures each frame" {
  expect frames(your_view(), :a).join("\n") == """
    Shaft A is worth £1,000. Your clerk puts a jam at 23% a shift.
      Frame  Value  You saw  Snaps  Stops  Average loss  Insurer
      A1      £100  rickety    0/0    47%           £47  You £10
      A2      £200  ?          0/0    31%           £62  You £10
      A3      £300  ?          0/0    31%           £93  Horrocks £10
      A4      £400  ?          0/0    31%          £125  -
    """
}

test "a shaft's table counts each frame's snaps, out of the shifts that it has run" {
  var market = empty_market()
  for outcome in List.filled(5, first_snaps) + [quiet] { _ = market.pay_for(:c, outcome) }
  rows = frames(View(market, you, []), :c)[2..]
  expect rows.map(row => row.words().get(3)) == ["5/6", "0/6", "0/6", "0/6"]
}

test "your net premiums count the cover that you sold for you, and what you bought against you" {
  expect risks(your_view(), [:a, :b]).join("\n") == """
      Shaft  Net premiums  Levy  Average loss  Worst loss  Your cover
      A                £2    £0           £93        £250  £100-£200
      B                £0    £0            £0          £0
    """
}

test "a rival's request shows your losses with and without it" {
  expect rival_request(your_view(), on_shaft_a(1, 50, 150)).join("\n") == """
    Horrocks wants cover for £50-£150 of its bills from shaft A.
    If you sell it, your average loss there goes from £93 to £121 a shift,
    and your worst from £250 to £350.
    """
}

test "your quotes show what you'd still lose with each seller, even one that's short of cash" {
  quotes = [Quote { seat: 2, premium: 45 }, Quote { seat: 3, premium: 40 }]
  expect your_quotes(your_view(), on_shaft_a(you, 200, 350), quotes).join("\n") == """
    Quotes for £200-£350 of your bills from shaft A:
      Seller    Its cash  Premium  Your average loss  Your worst  Your levy
      Murray        £600      £45                £56        £100         £0
      Strutt        £100      £40                £65        £140         £0
      (nobody)                                   £93        £250         £0
    """
}

test "your tables show a levy that you couldn't pay, and leave it out of your losses" {
  var market = empty_market()
  insure(edit market, :a, [you; 4])
  set_cash(edit market, you, 100)
  view = View(market, you, [])
  row = risks(view, [:a])[1].words().list()
  expect market.cash[you] == 100 and (row[2], row[4]) == ("£350", "£1,000")

  quotes = your_quotes(view, on_shaft_a(you, 0, 100), [Quote { seat: 1, premium: 9 }])
  expect quotes[2].ends_with("£900       £300") and quotes[3].ends_with("£1,000       £350")
}

test "a loss that neither of you could pay counts once, however often it would go round" {
  var market = empty_market()
  insure(edit market, :c, [3])
  set_cash(edit market, 3, 100)

  // You insure all £1,000 of shaft A. Strutt, who's down to £100, would send it all back to you.
  insure(edit market, :a, [you; 4])
  market.sign(on_shaft_a(you, 0, 1000), Quote { seat: 3, premium: 1 })
  market.sign(on_shaft_a(3, 0, 1000), Quote { seat: you, premium: 1 })
  expect risks(View(market, you, []), [:a])[1].words().get(4) == "£1,000"
}

test "every bid and quote is opened, and so is the lack of any" {
  (low, middle, high) =
    (Quote { seat: 2, premium: 7 }, Quote { seat: 3, premium: 8 }, Quote { seat: you, premium: 9 })
  expect opened_bids([
    Tender { frame: b1, bids: [high, low, middle], winner: low },
    Tender { frame: b2, bids: [high], winner: high },
    Tender { frame: Frame { shaft: :b, place: 3 }, bids: [] },
  ]).join("\n") == """
    The bids are opened.
      B1  Murray wins at £7  (Strutt £8, You £9)
      B2  You win at £9
      B4  Not insured
    """
  expect opened_quotes([high, low]) == "Quotes: You £9, Murray £7"
  expect opened_quotes([]) == "Nobody will touch it."
}

test "the contracts are listed oldest first" {
  expect contracts(busy_market()).join("\n") == """
    Cover in force:
      Shaft  Buyer     Layer      Seller  Premium
      A      You       £100-£200  Murray      £30
      A      Horrocks  £0-£50     You         £12
    """
}

test "the levies are listed in the order of paying, whether or not they could be paid" {
  var market = busy_market()
  insure(edit market, :b, [2, 1, 1, 2])
  insure(edit market, :c, [3; 4])
  expect levies(market).join("\n") == """
    Levies, as things stand:
      Shaft  Insurer   Frames   Keeps  Levy
      A      You         £300    £200    £0
      A      Horrocks    £300    £250    £0
      B      Horrocks    £500    £500  £100
      B      Murray      £500    £500  £100
      C      Strutt    £1,000  £1,000  £350
    """
}

test "the reckoning keeps what the insurers bore apart from what went unpaid" {
  var market = empty_market()
  insure(edit market, :b, [2, 2])
  _ = market.pay_premiums()
  ruin(edit market, 1)
  expect reckoning(market).join("\n") == """
    === The reckoning ===
    The mill paid £20 in premiums and lost £1,000.
    Insurers bore £600 of that, and £400 went unpaid.
    The mill took £0 in levies.
    Cash: You £600, Horrocks ruined, Murray £620, Strutt £600
    Murray wins.
    """
}

test "the richest insurers that still stand win" {
  var market = empty_market()
  insure(edit market, :a, [1])
  _ = market.pay_for(:a, first_snaps)
  expect verdict(market) == "You, Murray and Strutt share the win."

  for seat in reverse seats {
    if seat == you { expect verdict(market) == "You win!" }
    insure(edit market, :a, [seat; 4])
    _ = market.pay_for(:a, first_jams)
  }

  expect verdict(market) == "Every insurer is ruined, and nobody wins."
}
