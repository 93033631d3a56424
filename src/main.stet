import cli
import io
import ./game { Game }
import ./insurers { you }
import ./market { Market }
import ./play
import ./screens
import ./secrets { Secrets }

// An opponent asks only for the layer that its own view picks, and signs only with the seller that
// its own view picks from that call's quotes.
claim before Game.call_for_quotes(game, request, _) {
  request.buyer == you or game.view(request.buyer).worst_risk() == request
}

claim before Game.sign(game, request, quote) {
  request.buyer == you
    or (last Game.call_for_quotes(_, request, _) returned quotes
      and game.view(request.buyer).choose(request, quotes) == quote)
}

// The tables that you're shown are made from your own view.
claim before screens.frames(view, _) { view.seat == you }
claim before screens.risks(view, _) { view.seat == you }
claim before screens.rival_request(view, _) { view.seat == you }
claim before screens.your_quotes(view, _, _) { view.seat == you }

// The fee and the look come only together, and you're told of no finding but the inspector's.
claim never uses Market.pay_inspection_fee except [Game.inspect]
claim never uses Secrets.show except [Game.inspect]
claim never uses Game.inspect except [play.Session.ask_or_inspect]
claim before screens.finding(seen) { last Game.inspect returned found and found == seen }

// Insuring the Spinning Mill: a game of passing risk around. Type help as you play for the rules.
data Options {
  seed: Int?,  // play this mill and its luck again
}

Options is cli.Cli { seed as "--seed N" }

fn main() -> u8 {
  options = cli.read<Options>("mill") catch e { return cli.report(e) }
  play.week(options.seed else Random.below(1_000_000)) catch e { return io.report(2, "mill: {e}") }
  0
}
