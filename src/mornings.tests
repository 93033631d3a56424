// Plays a morning's trading with no conversation. It mustn't use play.stet, which is checked
// against it.
import ./game { Game }
import ./insurers { Pounds, you }
import ./book { Quote }
import ./screens

// How your seat is played. Any price that it gives is the one that the clerk would advise.
pub table Role     | gives_prices: Bool | calls_for_quotes: Int {
  follow_the_clerk | true               | 3
  like_an_opponent | true               | 1
  stay_out         | false              | 0
}

fn Role.premium(self, advice: Quote?) -> Pounds? {
  if @gives_prices { advice?.premium } else { none }
}

// Every seat decides from its own view. Returns the lines that announce what was decided.
pub fn trade(edit game: Game, role: Role) -> List<Text> {
  var lines = List<Text>()
  for shaft in game.running_shafts() {
    bids =
      game.uninsured_frames(shaft).map(frame => (frame, role.premium(game.view(you).bid(frame))))
    if not bids.is_empty() { lines.append(screens.opened_bids(game.hold_tenders(bids))) }
  }

  for seat in game.turn_order() {
    for _ in 0..if seat == you { role.calls_for_quotes } else { 1 } {
      request = game.view(seat).worst_risk() else break
      yours = if seat == you { none } else { role.premium(game.view(you).quote(request)) }
      quotes = game.call_for_quotes(request, yours)
      chosen = game.view(seat).choose(request, quotes)
      lines.push(screens.deal(request, chosen))
      game.sign(request, chosen else break)
    }
  }

  lines
}
