import ./cover { Cover }
import ./fixtures { Deal, Small, amounts, cover_of, first_jams, tangle_of }
import ./insurers { Amounts, Pounds, Seat, seat_count }
import ./settlement { Bill, settle }

fn jam(bill: Bill, cover: Cover, cash: Amounts) -> Run {
  Run { shaft: :b, outcome: first_jams, bill, settled: settle(bill, cover, cash) }
}

test "a spiral is told with its laps folded" {
  cover = cover_of([(0, 1, 100, 600), (1, 0, 100, 800)])
  run = jam(Bill { claims: [250, 0, 0, 0] }, cover, [600, 600, 600, 600])
  expect of_run(run).join("\n") == """
    SNAP! Thread parts on B1. Shaft B JAMS, and every frame on it stops.
    The mill loses £250. The bill travels:
      Mill      ->  You       £250  insured frames
      You       ->  Horrocks  £150  layer £100-£600
      Horrocks  ->  You        £50  layer £100-£800 (full circle!)
      You       ->  Horrocks   £50  layer £100-£600 (full circle!)
      Horrocks  ->  You        £50  layer £100-£800
      You       ->  Horrocks   £50  layer £100-£600
      ...and round those 2 steps 4 more times
      Horrocks  ->  You        £50  layer £100-£800
      You       ->  Horrocks   £50  layer £100-£600, at its limit
      Horrocks  ->  You        £50  layer £100-£800
    At rest: You £150 + Horrocks £100 = £250
    You and Horrocks bought back your own disaster.
    """
}

test "a bill that nobody can pay goes back to the mill" {
  bill = Bill { claims: [0, 0, 500, 0], uninsured: 100 }
  run = jam(bill, cover_of([(2, 3, 100, 500)]), [600, 600, 200, 150])
  expect of_run(run)[2..].join("\n") == """
      Mill    ->  Murray  £500  insured frames
      Mill    ->  Mill    £100  not insured
      Murray  ->  Strutt  £400  layer £100-£500, at its limit
      Strutt  ->  Murray  £250  sent back: no cash to pay it
      Murray  ->  Mill    £150  sent back: no cash to pay it
    At rest: Murray £200 + Strutt £150 + unpaid £250 = £600
    """
}

test "a reader who follows the printed journey finds each step possible, and where it ends" (
  claims: [Small; seat_count],
  cash: [Small; seat_count],
  uninsured: Small,
  deals: List<Deal>,
) {
  bill = Bill { claims: amounts(claims), uninsured }
  run = jam(bill, tangle_of(deals), amounts(cash))
  var moves = List<(Text, Text, Int, Bool)>()
  for line in of_run(run) {
    match line.words().list() {
      [from, "->", to, amount, reason, ..] =>
        moves.push((from, to, try amount.trim_prefix("£").to_int(), reason == "sent"))
      ["...and", _, _, length, _, repeats, ..] => {
        lap = copy moves.last_items(try length.to_int())
        for _ in 0..try repeats.to_int() { moves.extend(lap) }
      }
      else => {}
    }
  }

  var holds = Map<Text, Int>()
  holds["Mill"] = bill.loss()
  for (from, to, amount, is_sent_back) in moves {
    holds.get_or_insert(from, 0) -= amount
    holds.get_or_insert(to, 0) += amount

    // Nobody passes on what hasn't reached them, or sends back what they have the cash for.
    least = if is_sent_back { cash[try seats.find_where(seat => name(seat) == from)] } else { 0 }
    expect (try holds.get(from)) >= least
  }

  expect holds.get("Mill") == run.settled.unpaid
  for seat in seats {
    expect (holds.get(name(seat)) else 0) == run.settled.borne[seat]
  }
}

test "defaults are told as the money went back" {
  cover = cover_of([(0, 1, 0, 300), (1, 2, 0, 300)])
  run = jam(Bill { claims: [300, 0, 0, 0] }, cover, [600, 50, 100, 600])
  expect failures(run).map(leg => "{leg.from} {leg.to} {leg.amount}")
    == ["Murray Horrocks 200", "Horrocks You 150"]
}

test "a shortfall that goes back round a circle is told with its laps folded" {
  cover = cover_of([(0, 1, 0, 500), (1, 0, 0, 500)])
  run = jam(Bill { claims: [100, 0, 0, 0] }, cover, [99, 0, 600, 600])
  expect of_run(run).last_items(6).join("\n") == """
      You       ->  Horrocks    £1  sent back: no cash to pay it
      Horrocks  ->  You         £1  sent back: no cash to pay it
      ...and round those 2 steps 499 more times
      You       ->  Mill        £1  sent back: no cash to pay it
    At rest: You £99 + unpaid £1 = £100
    You and Horrocks bought back your own disaster.
    """
}

test "a default is told before the one that it causes, even if its contract is the older" {
  cover = cover_of([(1, 2, 0, 300), (0, 1, 0, 300)])
  run = jam(Bill { claims: [300, 0, 0, 0] }, cover, [600, 50, 100, 600])
  expect failures(run).map(leg => "{leg.from} {leg.to} {leg.amount}")
    == ["Murray Horrocks 200", "Horrocks You 150"]
}

test "it names whoever bought back their own disaster" {
  (first, second, top, line): (Seat, Seat, Pounds, Str) = each(
    (0, 2, 100, "You bought back your own disaster."),
    (1, 2, 100, "Horrocks bought back its own disaster."),
    (1, 2, 200, "Horrocks and Murray bought back their own disaster."),
  )
  var claims: Amounts = [0; seat_count]
  claims[first] = 100
  cover = cover_of([(first, second, 0, top), (second, first, 0, 50)])
  expect of_run(jam(Bill { claims }, cover, [600; seat_count])).last() == line
}

test "two insurers who only pay for each other's frames haven't bought back their own disaster" {
  // Murray's own frame fills the layer that it bought, whatever Horrocks passes on.
  cover = cover_of([(1, 2, 0, 300), (2, 1, 0, 50)])
  run = jam(Bill { claims: [0, 600, 100, 0] }, cover, [600; seat_count])
  expect of_run(run)[4..].join("\n") == """
      Horrocks  ->  Murray    £300  layer £0-£300, at its limit
      Murray    ->  Horrocks   £50  layer £0-£50, at its limit
    At rest: Horrocks £350 + Murray £350 = £700
    """
}

test "a lap is folded once it has come three times" {
  lap: List<Leg> = [
    Leg { from: "a", to: "b", amount: 1, reason: "" },
    Leg { from: "b", to: "a", amount: 1, reason: "" },
  ]
  expect folded(lap + lap).size == 4
  expect folded(lap + lap + lap)[2..] == ["  ...and round those 2 steps 2 more times"]
}
