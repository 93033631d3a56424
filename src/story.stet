// Tells what happened in a shift, and how each bill traveled before it came to rest.
import ./game { Run, Shift }
import ./insurers { seats, you }
import ./journey { Journey }
import ./market { Levy }
import ./mill { Frame }
import ./words { columns, does, listed, money, name, span }

// A line of the journey: part of the bill goes from one party to another.
data Leg { from: Text, to: Text, amount: Int, reason: Text }

fn Leg.cells(self) -> List<Text> { [@from, "->", @to, money(@amount), @reason] }

const the_mill = "Mill"

pub fn of_shift(shift: Shift) -> List<Text> {
  var lines: List<Text> = ["The bell rings. Premiums are paid, and the belts take up."]
  for (shaft, contract) in shift.lapsed {
    lines.push(
      "{name(contract.buyer)} can't pay for {span(contract.layer)} of shaft {shaft.letter}, so that cover lapses."
    )
  }

  lines.append(shift.levies.map(of_levy))
  for run in shift.runs { lines.append([""] + of_run(run)) }
  for seat in shift.ruined {
    lines.push("")
    lines.push(
      if seat == you {
        "You are RUINED. The bailiffs take the desk, the ledger and the clerk's stool."
      } else {
        "{name(seat)} is RUINED. Its policies and contracts are void."
      }
    )
  }

  lines
}

fn of_levy(levy: Levy) -> Text {
  pays = if levy.seat == you { "pay" } else { "pays" }
  amount = if levy.paid == levy.due {
    "a levy of {money(levy.due)}"
  } else {
    "{money(levy.paid)} of a {money(levy.due)} levy"
  }

  "{does(levy.seat, "keep")} {money(levy.kept)} on shaft {levy.shaft.letter}, and {pays} {amount}."
}

fn of_run(run: Run) -> List<Text> {
  if not run.outcome.is_breakdown() { return ["Shaft {run.shaft.letter} hums all shift."] }

  legs = claims(run) + hops(run.settled.journey) + failures(run)
  [headline(run), "The mill loses {money(run.bill.loss())}. The bill travels:"]
    + folded(legs)
    + [resting_place(run)]
    + buybacks(run.settled.journey)
}

fn headline(run: Run) -> Text {
  var snapped = List<Text>()
  for place, has_snapped in run.outcome.snapped {
    if has_snapped { snapped.push(Frame { shaft: run.shaft, place }.label()) }
  }

  sequel = if run.outcome.is_jammed { "JAMS, and every frame on it stops" } else { "keeps turning" }
  "SNAP! Thread parts on {listed(snapped)}. Shaft {run.shaft.letter} {sequel}."
}

fn claims(run: Run) -> List<Leg> {
  var legs = seats.map(seat => {
    Leg { from: the_mill, to: name(seat), amount: run.bill.claims[seat], reason: "insured frames" }
  })

  legs.push(Leg { from: the_mill, to: the_mill, amount: run.bill.uninsured, reason: "not insured" })
  legs.filter(leg => leg.amount > 0)
}

fn hops(journey: Journey) -> List<Leg> {
  var legs = List<Leg>(), carried = List.filled(journey.owed.size, 0)
  homecomings = seats.map(seat => journey.homecoming(seat))
  for at, hop in journey.hops {
    contract = journey.owed[hop.position].contract
    carried[hop.position] += hop.amount
    var reason = "layer {span(contract.layer)}"
    if carried[hop.position] == contract.layer.limit() { reason += ", at its limit" }
    if homecomings[contract.seller] == at { reason += " (full circle!)" }
    legs.push(Leg {
      from: name(contract.buyer),
      to: name(contract.seller),
      amount: hop.amount,
      reason,
    })
  }

  legs
}

fn failures(run: Run) -> List<Leg> {
  reason = "sent back: no cash to pay it"
  var legs = run.settled.returns.map(hop => {
    contract = run.settled.paid[hop.position].contract
    Leg { from: name(contract.seller), to: name(contract.buyer), amount: hop.amount, reason }
  })

  for seat, amount in run.settled.unmet_claims {
    legs.push(Leg { from: name(seat), to: the_mill, amount, reason })
  }

  legs.filter(leg => leg.amount > 0)
}

// A bill can go round a circle many times, so a lap that repeats is shown once, with a count.
fn folded(legs: [Leg]) -> List<Text> {
  unfolded = columns(legs.map(leg => leg.cells()), [:left, :left, :left, :right])
  var lines = List<Text>(), at = 0
  while at < legs.size {
    (length, laps) = leading_laps(legs[at..])
    lines.extend(unfolded[at..at + length])
    if laps > 1 {
      lines.push("  ...and round those {length} steps {laps - 1} more times")
    }

    at += length * laps
  }

  lines
}

// Returns the length of a lap that the legs begin with at least three times, and how many times.
// If there's none, the first leg stands alone.
fn leading_laps(legs: [Leg]) -> (Int, Int) {
  for length in 2..=legs.size / 3 {
    var laps = 1
    while legs[laps * length..].first_items(length) == legs[..length] { laps += 1 }
    if laps >= 3 { return (length, laps) }
  }

  (1, 1)
}

fn resting_place(run: Run) -> Text {
  var parts = List<Text>()
  for seat, amount in run.settled.borne {
    if amount > 0 { parts.push("{name(seat)} {money(amount)}") }
  }

  if run.settled.unpaid > 0 { parts.push("unpaid {money(run.settled.unpaid)}") }
  "At rest: {parts.join(" + ")} = {money(run.bill.loss())}"
}

fn buybacks(journey: Journey) -> List<Text> {
  caught = seats.filter(seat => journey.homecoming(seat) is not none)
  if caught.is_empty() { return [] }

  whose = if caught.has(you) { "your" } else if caught.size > 1 { "their" } else { "its" }
  ["{listed(caught.map(seat => name(seat)))} bought back {whose} own disaster."]
}
