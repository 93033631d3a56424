// The tables that the player reads. They're made from a View, so they can't give away a secret.
import ./book { Quote }
import ./game { Tender }
import ./insurers { seats, you }
import ./market { Market }
import ./mill { Frame, Shaft }
import ./odds { chance_that }
import ./pricing { View }
import ./words { columns, does, listed, money, name }

fn percent(chance: F64) -> Text { "{(chance * 100.0).to_fixed(0)}%" }

fn about(amount: F64) -> Text { "£{amount.to_fixed(0)}" }

fn priced(quote: Quote) -> Text { "{name(quote.seat)} {money(quote.premium)}" }

pub fn frames(view: View, shaft: Shaft) -> List<Text> {
  book = view.market.book(shaft)
  scenarios = view.forecast(shaft)
  var rows: List<List<Text>> = [
    ["Frame", "Value", "You saw", "Snaps", "Stops", "Average loss", "Insurer"],
  ]
  for place, listing in book.frames {
    frame = Frame { shaft, place }
    seen = view.inspections.first_where(inspection => inspection.frame == frame)
    stop_chance = chance_that(scenarios, outcome => outcome.stops(place))
    rows.push([
      frame.label(),
      money(listing.value),
      if seen is some(inspection) { inspection.condition.name } else { "?" },
      "{listing.snaps}/{book.shifts_run}",
      percent(stop_chance),
      about(stop_chance * F64(listing.value)),
      listing.policy.map(policy => priced(policy)) else "-",
    ])
  }

  jam_chance = percent(chance_that(scenarios, outcome => outcome.is_jammed))
  [
    "Shaft {shaft.letter} is worth {money(book.value())}. Your clerk puts a jam at {jam_chance} a shift.",
  ] + columns(rows, [:left, :right, :left, :right, :right, :right])
}

pub fn opened_bids(tenders: [Tender]) -> List<Text> {
  var rows = List<List<Text>>()
  for tender in tenders {
    losers = tender.bids.filter(bid => bid != tender.winner).sorted_by(bid => bid.premium)
    rows.push([
      tender.frame.label(),
      match tender.winner {
        some(bid) => "{does(bid.seat, "win")} at {money(bid.premium)}"
        none => "Not insured"
      },
      if losers.is_empty() { "" } else { "({losers.map(bid => priced(bid)).join(", ")})" },
    ])
  }

  ["The bids are opened."] + columns(rows, [])
}

pub fn cash(market: Market) -> Text {
  purses = seats.map(seat => {
    if market.is_ruined[seat] {
      "{name(seat)} ruined"
    } else {
      "{name(seat)} {money(market.cash[seat])}"
    }
  })

  "Cash: {purses.join(", ")}"
}

pub fn reckoning(market: Market) -> List<Text> {
  borne = market.mill_losses - market.unpaid
  [
    "=== The reckoning ===",
    "The mill paid {money(market.mill_premiums)} in premiums and lost {money(market.mill_losses)}.",
    "Insurers bore {money(borne)} of that, and {money(market.unpaid)} went unpaid.",
    cash(market),
    verdict(market),
  ]
}

fn verdict(market: Market) -> Text {
  match market.leaders() {
    [] => "Every insurer is ruined, and nobody wins."
    [winner] => does(winner, "win") + if winner == you { "!" } else { "." }
    else => "{listed(market.leaders().map(seat => name(seat)))} share the win."
  }
}
