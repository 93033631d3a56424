import ./fixtures { Small, amounts, empty_market, insure, on_shaft_a }
import ./game { Shift }
import ./screens
import ./story

// A buyer owes a seller a premium each shift, for cover on a shaft.
type Debt = (Seat, Seat, Pounds, Shaft)

// Nobody insures a frame. Each contract is for the next layer up, starting with £0-£50.
fn market_with_debts(cash: Amounts, debts: [Debt]) -> Market {
  var books = empty_market().books
  for at, (buyer, seller, premium, shaft) in debts {
    layer = Layer { from: at * layer_step, to: (at + 1) * layer_step }
    books[Int(shaft)].cover.add(Contract { buyer, seller, layer, premium })
  }

  var market = Market(books)
  for seat in seats { set_cash(edit market, seat, cash[seat]) }
  market
}

// Pays a shift's premiums and levies, and returns what's told of them.
fn ring_bell(edit market: Market) -> List<Text> {
  lapsed = market.pay_premiums()
  copy story.of_shift(Shift { lapsed, levies: market.pay_levies(), runs: [], ruined: [] })[1..]
}

test "premiums are paid each shift, and a contract lapses if its buyer can't pay" {
  var market = empty_market()
  insure(edit market, :a, [0, 0, 1, 2])
  market.sign(on_shaft_a(0, 0, 100), Quote { seat: 3, premium: 400 })
  market.sign(on_shaft_a(0, 100, 200), Quote { seat: 1, premium: 5 })
  expect market.pay_premiums().is_empty()
  expect market.cash == [215, 615, 610, 1000]
  expect market.pay_premiums().map(((_, contract)) => contract.seller) == [3]
  expect market.cash == [230, 630, 620, 1000]
  expect market.book(:a).cover.contracts.size == 1
}

test "the mill's premiums come first, and a buyer may spend its last pound on cover" {
  var market = market_with_debts([600; 4], [(0, 1, 610, :a), (0, 2, 1, :a), (3, 2, 7, :a)])
  insure(edit market, :c, [0])
  expect market.pay_premiums().map(((shaft, contract)) => (shaft, contract.premium)) == [(:a, 1)]
  expect market.cash == [0, 1210, 607, 593]
}

test "two insurers with no cash keep cover whose premiums cancel out" {
  var market = market_with_debts([0, 600, 0, 600], [(0, 2, 30, :a), (2, 0, 30, :b)])
  expect market.pay_premiums() == []
  expect market.cash == [0, 600, 0, 600]
}

test "a premium from a later shaft pays for cover on an earlier one" {
  var market = market_with_debts([0, 600, 600, 50], [(0, 2, 50, :a), (3, 0, 50, :c)])
  expect market.pay_premiums() == []
  expect market.cash == [0, 600, 650, 0]
}

test "a lapse that leaves its seller short is told before the lapse that it causes" {
  var market = market_with_debts([0, 600, 600, 49], [(0, 2, 50, :a), (3, 0, 50, :c)])
  expect ring_bell(edit market) == [
    "Strutt can't pay for £50-£100 of shaft C, so that cover lapses.",
    "You can't pay for £0-£50 of shaft A, so that cover lapses.",
  ]
  expect market.cash == [0, 600, 600, 49]
}

test "you're warned of your own lapses in their order, even one that another's lapse causes" {
  // Your purse of £50 meets the first premium, until Strutt can't pay you.
  market = market_with_debts([0, 600, 600, 49], [(0, 2, 50, :a), (0, 1, 60, :b), (3, 0, 50, :c)])
  expect screens.lapse_warnings(market) == [
    "As things stand, your cover for £50-£100 of shaft B will lapse at the bell.",
    "As things stand, your cover for £0-£50 of shaft A will lapse at the bell.",
  ]
}

test "a buyer that can't meet one premium still pays a later one that it can" {
  var market = market_with_debts([50, 600, 600, 600], [(0, 2, 100, :a), (0, 2, 10, :b)])
  expect market.pay_premiums().map(((shaft, _)) => shaft) == [:a]
  expect market.cash == [40, 600, 610, 600]
}

fn premiums_where(deals: [(Shaft, Contract)], counts: fn(Contract) -> Bool) -> Int {
  deals.sum(((_, contract)) => if counts(contract) { contract.premium } else { 0 })
}

fn all_contracts(market: Market) -> List<(Shaft, Contract)> {
  Shaft.all.flat_map(shaft => market.book(shaft).cover.contracts.map(contract => (shaft, contract)))
}

test "each lapse is the first premium that a purse can't meet, and the rest are paid" (
  cash: [Small; seat_count],
  policies: [(Seat, Small); shaft_count],
  drawn: List<(Seat, Seat, Small, Shaft)>,
) {
  debts: List<Debt> = drawn.filter_map(((buyer, seller, premium, shaft)) => {
    if buyer == seller { none } else { (buyer, seller, Pounds(1 + premium), shaft) }
  })

  var market = market_with_debts(amounts(cash), debts), own_money = amounts(cash)
  for at, (seat, premium) in policies {
    insure(edit market, Shaft.all[at], [seat], premium)
    own_money[seat] += premium
  }

  var left = all_contracts(market), lapses = List<(Shaft, Contract)>(), at = 0
  while left.get(at) is some((_, contract)) {
    buyer = contract.buyer
    purse = own_money[buyer] + premiums_where(left, other => other.seller == buyer)
    if premiums_where(left[..at + 1], other => other.buyer == buyer) <= purse {
      at += 1
    } else {
      lapses.push(left.remove(at))
      at = 0
    }
  }

  expect market.pay_premiums() == lapses
  expect all_contracts(market) == left
  for seat in seats {
    expect market.cash[seat]
      == own_money[seat]
        + premiums_where(left, contract => contract.seller == seat)
        - premiums_where(left, contract => contract.buyer == seat)
  }
}

test "what you keep depends only on your own frames and the layers that you bought there" {
  (layers, kept, due): (List<(Pounds, Pounds)>, Pounds, Pounds) =
    each(([(0, 500)], 300, 0), ([(0, 450)], 350, 25), ([(0, 100), (700, 1000)], 600, 150))
  var market = empty_market()
  set_cash(edit market, 1, each(600, 0))
  insure(edit market, :a, [0, none, 0, 0])
  quote = Quote { seat: 1, premium: 5 }
  for (from, to) in layers { market.sign(on_shaft_a(0, from, to), quote) }
  if each(false, true) {
    market.sign(on_shaft_a(2, 0, 500), Quote { seat: 0, premium: 5 })
  }

  if each(false, true) {
    market.sign(Request { ..on_shaft_a(0, 0, 500), shaft: :b }, quote)
  }

  expect (market.book(:a).kept(0), market.book(:a).levy(0)) == (kept, due)
  expect market.pay_levies().map(levy => levy.paid) == if due == 0 { [] } else { [due] }
}

test "levies are paid shaft by shaft, and on each in the order of the seats" {
  var market = empty_market()
  insure(edit market, :b, [2, 0, 0, 2])
  insure(edit market, :a, [3, 1, 3, 1])
  expect ring_bell(edit market) == [
    "Horrocks keeps £600 on shaft A, and pays a levy of £150.",
    "Strutt keeps £400 on shaft A, and pays a levy of £50.",
    "You keep £500 on shaft B, and pay a levy of £100.",
    "Murray keeps £500 on shaft B, and pays a levy of £100.",
  ]
  expect (market.cash, market.levies_paid) == ([520, 470, 520, 570], 400)
}

test "cover that has just lapsed doesn't lower a levy" {
  var market = empty_market()
  set_cash(edit market, 2, 0)
  insure(edit market, :a, [none, 2, none, 2], premium: 20)
  layer = Layer { from: 300, to: 600 }
  market.books[0].cover.add(Contract { buyer: 2, seller: 3, layer, premium: 50 })
  expect (market.book(:a).kept(2), market.book(:a).levy(2)) == (300, 0)
  expect ring_bell(edit market) == [
    "Murray can't pay for £300-£600 of shaft A, so that cover lapses.",
    "Murray keeps £600 on shaft A, and pays £40 of a £150 levy.",
  ]
  expect market.cash == [600, 600, 0, 600]
}

test "a levy never takes the money for that shift's cover" {
  var market = empty_market()
  set_cash(edit market, 0, 30)
  insure(edit market, :a, [0, none, 0, 0])
  expect market.spare_cash(0) == 60
  market.sign(on_shaft_a(0, 300, 550), Quote { seat: 1, premium: 60 })
  expect ring_bell(edit market) == ["You keep £550 on shaft A, and pay £0 of a £125 levy."]
  expect market.cash == [0, 660, 600, 600]
}

test "the fee for an inspection may take the money for that shift's cover" {
  var market = market_with_debts([30, 600, 600, 600], [(0, 1, 30, :a)])
  market.pay_inspection_fee()
  expect ring_bell(edit market) == ["You can't pay for £0-£50 of shaft A, so that cover lapses."]
  expect market.cash == [12, 606, 606, 606]
}
