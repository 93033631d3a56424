import ./answers { Mistake, frame_to_inspect }
import ./fixtures { a1, a2, a3, empty_market, insure, on_shaft_a, ruin }
import ./market { set_cash }
import ./mill { Place }
import ./mornings { trade }
import ./story

test "over whole weeks the books balance, while bills go round and insurers fail" {
  set_time_limit(300s)
  var has_circle = false, has_ruin = false
  for seed in 0..12 {
    var game = Game(seed), borne = 0
    while not game.is_over() {
      _ = trade(edit game, :like_an_opponent)
      shift = game.work_shift()
      for run in shift.runs {
        borne += run.settled.borne.sum()
        if insurers.seats.any(seat => run.settled.journey.homecoming(seat) is not none) {
          has_circle = true
        }
      }

      for seat in shift.ruined {
        has_ruin = true
        expect game.market.cash[seat] == 0
      }
    }

    expect borne + game.market.unpaid == game.market.mill_losses
  }

  expect has_circle and has_ruin
}

test "opponents' prices don't depend on your sealed one, or on what they haven't inspected" {
  request = on_shaft_a(2, 0, 100)
  game = Game(1)
  var seen = Set<List<Pounds>>(), alike_count = 0
  for seed in 0..20_000 {
    var alike = Game { ..game, secrets: Secrets(random.new(seed)) }
    if alike.secrets.inspected_by(1) != game.secrets.inspected_by(1) { continue }
    alike_count += 1
    yours = Pounds(1 + seed % 100)
    quotes = alike.call_for_quotes(request, yours)
    prices = quotes + alike.hold_tenders([(a1, yours)])[0].bids
    seen.add(prices.filter(price => price.seat == 1).map(price => price.premium))
  }

  expect alike_count > 5 and seen.size == 1
}

test "the shafts start one a day, and the first turn moves round the table" {
  var game = Game(1)
  expect (game.running_shafts(), game.turn_order()) == ([:a], [0, 1, 2, 3])
  _ = game.work_shift()
  expect (game.running_shafts(), game.turn_order()) == ([:a, :b], [1, 2, 3, 0])
}

test "whoever is ruined loses its policies and contracts when that shift ends" {
  (doomed, other) = each((you, Seat(2)), (Seat(2), you))
  var market = empty_market()
  for shaft in Shaft.all { insure(edit market, shaft, [doomed; 4]) }
  layer = cover.Layer { from: 0, to: 50 }
  market.sign(Request { buyer: doomed, shaft: :c, layer }, Quote { seat: other, premium: 1 })
  market.sign(Request { buyer: other, shaft: :c, layer }, Quote { seat: doomed, premium: 1 })

  var game = Game { ..Game(1), market }
  expect game.work_shift().ruined == [doomed]
  for book in game.market.books {
    expect book.cover.contracts.is_empty() and book.frames.all(listing => listing.policy is none)
  }

  expect game.uninsured_frames(:a).size == 4 and not game.turn_order().has(doomed)
}

test "the game ends after six shifts, or when you're ruined or all your opponents are" {
  (ruined, day, is_over): (List<Seat>, Size, Bool) = each(
    ([], 5, false),
    ([], 6, true),
    ([you], 1, true),
    ([1, 3], 1, false),
    ([1, 2, 3], 1, true),
    ([0, 1, 2, 3], 1, true),
  )
  var market = empty_market()
  for seat in ruined { ruin(edit market, seat) }
  expect Game { ..Game(1), market, day }.is_over() == is_over
}

test "a tied bid goes to whoever is earlier in the day's turn" {
  (day, wins_tie): (Size, Bool) = each((0, true), (1, false))
  var game = Game { ..Game(1), day }
  lowest = try seats[1..].filter_map(seat => game.view(seat).bid(a1)?.premium).min()
  expect (game.hold_tenders([(a1, lowest)])[0].winner?.seat == you) == wins_tie
}

test "everyone starts with £600, and frames are worth £100 to £300 in steps of £50" {
  var values = Set<Pounds>()
  for seed in 0..20 {
    market = Game(seed).market
    expect market.cash == [600; 4]
    for book in market.books { values.extend(book.frames.map(listing => listing.value)) }
  }

  expect values.keys().sorted() == [100, 150, 200, 250, 300]
}

test "whoever is short of its levies pays all that it has, and the rest is forgiven" {
  var market = empty_market()
  set_cash(edit market, you, 100)

  // These bring that up to £140.
  insure(edit market, :a, [you, 1, 2, you])
  insure(edit market, :b, [1, 2, you, you])
  insure(edit market, :c, [none, none, none, you], premium: 0)

  var game = Game { ..Game(4), market, day: 2 }
  expect story.of_shift(game.work_shift())[1..].filter(line => line != "") == [
    "You keep £500 on shaft A, and pay a levy of £100.",
    "You keep £700 on shaft B, and pay £40 of a £200 levy.",
    "You keep £400 on shaft C, and pay £0 of a £50 levy.",
    "Shaft A hums all shift.",
    "Shaft B hums all shift.",
    "Shaft C hums all shift.",
  ]
  expect game.market.cash[you] == 0 and not game.market.is_ruined[you]
  expect (game.market.levies_paid, game.market.unpaid) == (140, 0)

  // Nothing is carried over to the next shift.
  expect game.work_shift().levies.map(levy => (levy.due, levy.paid))
    == [(100, 40), (200, 0), (50, 0)]
}

test "you may inspect one new frame a day, and unused days don't add up" {
  var game = Game(3)
  _ = game.work_shift()
  _ = game.work_shift()
  unseen = [a1, a2, a3].filter(frame => game.inspection_refusal(frame) is none)
  _ = game.inspect(unseen[0])
  expect game.inspection_refusal(unseen[0]) == :already_seen
  expect game.inspection_refusal(unseen[1]) == :once_a_day
  _ = game.work_shift()
  expect game.inspection_refusal(unseen[0]) == :already_seen
  expect game.inspection_refusal(unseen[1]) is none
}

test "an inspection needs £18 of cash, however much you have to spare" {
  var market = empty_market()
  set_cash(edit market, you, 17)
  insure(edit market, :c, [none, none, none, you], premium: 183)
  game = Game { ..Game(1), market }
  expect (game.market.cash[you], game.market.spare_cash(you)) == (17, 200)
  expect frame_to_inspect(["a1"], game) fails Mistake {
    message: "An inspection costs £18, and you have £17.",
  }

  expect game.inspection_refusal(a2) == :already_seen
}

test "an inspection may take your last pound, with nothing to spare, and doesn't ruin you" {
  var market = empty_market()
  set_cash(edit market, you, 18)
  insure(edit market, :c, [none, none, none, you], premium: 1)
  layer = cover.Layer { from: 0, to: 50 }
  market.sign(Request { buyer: you, shaft: :b, layer }, Quote { seat: 1, premium: 19 })
  expect (market.cash[you], market.spare_cash(you)) == (18, 0)

  var game = Game { ..Game(1), market }
  expect game.inspection_refusal(a1) is none
  expect game.inspect(a1) == Inspection { frame: a1, condition: :rickety }
  expect game.market.cash == [0, 606, 606, 606] and not game.market.is_ruined[you]
  expect game.inspection_refusal(a3) == :once_a_day
  expect not game.work_shift().ruined.has(you)
}

test "a week goes the same whichever frames you inspect, if your own answers stay the same" {
  set_time_limit(300s)
  seed = each(1, 3)
  frames = Shaft.all.flat_map(shaft => [Place(0), 1, 2, 3].map(place => Frame { shaft, place }))
  weeks = [frames, frames.reversed()].map(order => {
    var game = Game(seed), markets = List<Market>()
    while not game.is_over() {
      if order.first_where(frame => game.inspection_refusal(frame) is none) is some(frame) {
        _ = game.inspect(frame)
      }

      _ = trade(edit game, :stay_out)
      _ = game.work_shift()
      markets.push(game.market)
    }

    markets
  })

  expect weeks[0] == weeks[1] and weeks[0].last()?.cash[you] == 600 - 6 * 18
}
