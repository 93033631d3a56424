// The tables and messages that the player reads. Those with odds or inspections are made from the
// player's View, and the rest from what's public, so none can give away an opponent's secret.
import ./book { Quote }
import ./cover { Contract }
import ./game { Tender }
import ./insurers { seats, you }
import ./market { Market, Request, inspection_fee }
import ./mill { Frame, Inspection, Shaft }
import ./odds { chance_that }
import ./pricing { Change, Exposure, View }
import ./words { columns, does, listed, money, name, span }

fn percent(chance: F64) -> Text { "{(chance * 100.0).to_fixed(0)}%" }

fn about(amount: F64) -> Text { "£{amount.to_fixed(0)}" }

fn priced(quote: Quote) -> Text { "{name(quote.seat)} {money(quote.premium)}" }

pub fn frames(view: View, shaft: Shaft) -> List<Text> {
  book = view.market.book(shaft)
  scenarios = view.forecast(shaft)
  var rows: List<List<Text>> = [
    ["Frame", "Value", "You saw", "Snaps", "Stops", "Average loss", "Insurer"],
  ]
  for place, listing in book.frames {
    frame = Frame { shaft, place }
    seen = view.inspections.first_where(inspection => inspection.frame == frame)
    stop_chance = chance_that(scenarios, outcome => outcome.stops(place))
    rows.push([
      frame.label(),
      money(listing.value),
      if seen is some(inspection) { inspection.condition.name } else { "?" },
      "{listing.snaps}/{book.shifts_run}",
      percent(stop_chance),
      about(view.average_loss(frame)),
      listing.policy.map(policy => priced(policy)) else "-",
    ])
  }

  jam_chance = percent(chance_that(scenarios, outcome => outcome.is_jammed))
  [
    "Shaft {shaft.letter} is worth {money(book.value())}. Your clerk puts a jam at {jam_chance} a shift.",
  ] + columns(rows, [:left, :right, :left, :right, :right, :right])
}

pub fn finding(seen: Inspection) -> Text {
  "You pay {money(inspection_fee)} to inspect {seen.frame.label()}, and find it {seen.condition.name}."
}

pub fn opened_bids(tenders: [Tender]) -> List<Text> {
  var rows = List<List<Text>>()
  for tender in tenders {
    losers = tender.bids.filter(bid => bid != tender.winner).sorted_by(bid => bid.premium)
    rows.push([
      tender.frame.label(),
      match tender.winner {
        some(bid) => "{does(bid.seat, "win")} at {money(bid.premium)}"
        none => "Not insured"
      },
      if losers.is_empty() { "" } else { "({losers.map(bid => priced(bid)).join(", ")})" },
    ])
  }

  ["The bids are opened."] + columns(rows, [])
}

// What you stand to earn and lose on each shaft in the next shift.
pub fn risks(view: View, shafts: [Shaft]) -> List<Text> {
  var rows: List<List<Text>> = [
    ["Shaft", "Net premiums", "Levy", "Average loss", "Worst loss", "Your cover"],
  ]
  for shaft in shafts {
    book = view.market.book(shaft)
    exposure = view.current_exposure(shaft)
    rows.push([
      shaft.letter,
      money(book.net_premiums(you)),
      money(exposure.levy),
      about(exposure.mean),
      money(exposure.worst),
      book.cover.stretches(you).map(span).join(", "),
    ])
  }

  columns(rows, [:left, :right, :right, :right, :right])
}

pub fn rival_request(view: View, request: Request) -> List<Text> {
  Change { before, after } = view.weigh_deal(request, you)
  [
    "{name(request.buyer)} wants cover for {span(request.layer)} of its bills from shaft {request.shaft.letter}.",
    "If you sell it, your average loss there goes from {about(before.mean)} to {about(after.mean)} a shift,",
    "and your worst from {money(before.worst)} to {money(after.worst)}.",
  ]
}

pub fn lapse_warnings(market: Market) -> List<Text> {
  market.coming_lapses()
    .filter(((_, contract)) => contract.buyer == you)
    .map(((shaft, contract)) => {
      "As things stand, your cover for {span(contract.layer)} of shaft {shaft.letter} will lapse at the bell."
    })
}

pub fn opened_quotes(quotes: [Quote]) -> Text {
  if quotes.is_empty() { return "Nobody will touch it." }
  "Quotes: {quotes.map(quote => priced(quote)).join(", ")}"
}

fn figures(exposure: Exposure) -> List<Text> {
  [about(exposure.mean), money(exposure.worst), money(exposure.levy)]
}

pub fn your_quotes(view: View, request: Request, quotes: [Quote]) -> List<Text> {
  var rows: List<List<Text>> = [
    ["Seller", "Its cash", "Premium", "Your average loss", "Your worst", "Your levy"],
  ]
  for quote in quotes {
    offer: List<Text> = [
      name(quote.seat),
      money(view.market.cash[quote.seat]),
      money(quote.premium),
    ]
    rows.push(offer + figures(view.weigh_deal(request, quote.seat).after))
  }

  rows.push(["(nobody)", "", ""] + figures(view.current_exposure(request.shaft)))
  ["Quotes for {span(request.layer)} of your bills from shaft {request.shaft.letter}:"]
    + columns(rows, [:left, :right, :right, :right, :right, :right])
}

pub fn deal(request: Request, chosen: Quote?) -> Text {
  quote = chosen else return "{does(request.buyer, "keep")} the risk."
  seller: Text = if quote.seat == you { "you" } else { name(quote.seat) }
  "{does(request.buyer, "sign")} with {seller} at {money(quote.premium)} a shift."
}

pub fn contracts(market: Market) -> List<Text> {
  var rows: List<List<Text>> = [["Shaft", "Buyer", "Layer", "Seller", "Premium"]]
  for shaft in Shaft.all {
    for contract in market.book(shaft).cover.contracts {
      Contract { buyer, seller, layer, premium } = contract
      rows.push([shaft.letter, name(buyer), span(layer), name(seller), money(premium)])
    }
  }

  if rows.size == 1 { return ["No cover is in force."] }
  ["Cover in force:"] + columns(rows, [:left, :left, :left, :left, :right])
}

// What's due, in the order of paying, even if an insurer couldn't pay it all.
pub fn levies(market: Market) -> List<Text> {
  var rows: List<List<Text>> = [["Shaft", "Insurer", "Frames", "Keeps", "Levy"]]
  for shaft in Shaft.all {
    book = market.book(shaft)
    for seat in seats {
      insured = book.insured_value(seat)
      if insured == 0 { continue }
      rows.push([
        shaft.letter,
        name(seat),
        money(insured),
        money(book.kept(seat)),
        money(book.levy(seat)),
      ])
    }
  }

  if rows.size == 1 { return ["No frames are insured."] }
  ["Levies, as things stand:"] + columns(rows, [:left, :left, :right, :right, :right])
}

pub fn cash(market: Market) -> Text {
  balances = seats.map(seat => {
    if market.is_ruined[seat] {
      "{name(seat)} ruined"
    } else {
      "{name(seat)} {money(market.cash[seat])}"
    }
  })

  "Cash: {balances.join(", ")}"
}

pub fn reckoning(market: Market) -> List<Text> {
  borne = market.mill_losses - market.unpaid
  [
    "=== The reckoning ===",
    "The mill paid {money(market.mill_premiums)} in premiums and lost {money(market.mill_losses)}.",
    "Insurers bore {money(borne)} of that, and {money(market.unpaid)} went unpaid.",
    "The mill took {money(market.levies_paid)} in levies.",
    cash(market),
    verdict(market),
  ]
}

fn verdict(market: Market) -> Text {
  match market.leaders() {
    [] => "Every insurer is ruined, and nobody wins."
    [winner] => does(winner, "win") + if winner == you { "!" } else { "." }
    else => "{listed(market.leaders().map(seat => name(seat)))} share the win."
  }
}
