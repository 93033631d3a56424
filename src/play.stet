// The conversation with the player, a whole line at a time.
import io
import ./answers { Mistake, Question }
import ./book { Quote, levy_allowance }
import ./game { Game, days }
import ./insurers { Pounds, Seat, you }
import ./market { Request, spare }
import ./mill { Frame, Shaft }
import ./screens
import ./story
import ./words { listed, money, name }

// Quotes hint at what the opponents know, so you can't fish for them all day.
const calls_per_day = 3

const help: Str = embed "help.txt"

type Session { game: Game, input: io.Reader }

// The player has typed quit, or the input has ended.
type Quit {}

pub fn week(seed: Int) {
  var session = Session { game: Game(seed), input: io.stdin() }
  Console.print("INSURING THE SPINNING MILL (seed {seed})")
  Console.print("Insure the frames, pass the risk around, and be the richest on Saturday night.")
  Console.print("At any question, you can type help, mill, contracts, levy or quit.")
  Console.print("When you're asked for bids or a layer, inspect B3 buys a look at that frame.")
  while not session.game.is_over() {
    session.play_day() catch Quit(_) {
      say(["You close your ledger and go home."])
      return
    }
  }

  say(screens.reckoning(session.game.market))
}

// Prints a paragraph.
fn say(lines: [Text]) {
  Console.print("")
  for line in lines { Console.print(line) }
}

// Asks until the answer isn't just something to look up. A blank line means pass.
fn next_answer(edit input: io.Reader, game: Game, question: Str) -> List<Text> {
  loop {
    Console.print("> {question}")
    answer = answers.words_of(input.read_line() else fail Quit {})
    match answer {
      [] => return ["pass"]
      ["quit"] => fail Quit {}
      ["help"] => say([help.trim_end()])
      ["mill"] => for shaft in Shaft.all { say(screens.frames(game.view(you), shaft)) }
      ["contracts"] => say(screens.contracts(game.market) + [screens.cash(game.market)])
      ["levy"] => say(screens.levies(game.market))
      else => return answer
    }
  }
}

// Explains each mistake and repeats the question, until `understand` accepts the answer.
fn ask_until_understood<T: Owned>(
  edit input: io.Reader,
  game: Game,
  question: Str,
  understand: fn([Text]) -> T fails Mistake,
) -> T {
  loop {
    return understand(next_answer(edit input, game, question)) catch Mistake(mistake) {
      Console.print(mistake.message)
      continue
    }
  }
}

// Returns none if you pass.
fn Session.ask<T: Owned + Copy>(
  edit self,
  question: Question<T>,
  understand: fn([Text]) -> T fails Mistake,
) -> T? {
  ask_until_understood(
    edit @input,
    @game,
    question.text(),
    answer => question.choice(answer, understand),
  )
}

type Reply<T> = answered(T?) | inspection(Frame)

// Asks a question at which you may call for the inspector instead.
fn read_reply<T: Owned + Copy>(
  edit input: io.Reader,
  game: Game,
  question: Question<T>,
  understand: fn([Text]) -> T fails Mistake,
) -> Reply<T> {
  claim if succeeds and result is :inspection(frame) { game.inspection_refusal(frame) is none }

  ask_until_understood(edit input, game, question.text(), answer => match answer {
    ["inspect", ..] => :inspection(answers.frame_to_inspect(answer[1..], game))
    else => :answered(question.choice(answer, understand))
  })
}

// Carries out an inspection if you call for one. The caller then has to work out its question and
// show it again.
fn Session.ask_or_inspect<T: Owned + Copy>(
  edit self,
  question: Question<T>,
  understand: fn([Text]) -> T fails Mistake,
) -> Reply<T> {
  // You're told of whatever you paid to see.
  claim after Game.inspect returned seen { screens.finding(seen) called }

  reply = read_reply(edit @input, @game, question, understand)

  // allow(slow-guard): it looks at just the four seats.
  if reply is :inspection(frame) { Console.print(screens.finding(@game.inspect(frame))) }
  reply
}

fn Session.play_day(edit self) {
  // You inspect at most once a day, as the second of these says. The first is only there to prove
  // it: the game remembers any earlier inspection, and so would refuse another.
  claim before Game.inspect(game, _) { game.has_inspected_today or Game.inspect never called }
  claim before Game.inspect(_, _) { Game.inspect never called }

  // You have one turn a day to buy cover.
  claim if succeeds {
    Session.seek_cover.calls.size <= 1 and Game.work_shift.calls.size == 1
  }

  say([
    "=== {days[@game.day]}: shift {@game.day + 1} of {days.size} ===",
    screens.cash(@game.market),
  ])
  for shaft in @game.running_shafts() { @bid_for_frames(shaft) }

  turns = @game.turn_order()
  for at, seat in turns {
    invariant Session.seek_cover.calls.size == turns[..at].count(each => each == you)

    if seat == you { @seek_cover() } else { @offer_cover(seat) }
  }

  say(story.of_shift(@game.work_shift()))
}

fn Session.bid_for_frames(edit self, shaft: Shaft) {
  frames = @game.uninsured_frames(shaft)
  if frames.is_empty() { return }

  loop {
    :answered(bids) = @invite_bids(shaft, frames) else continue
    say(screens.opened_bids(@game.hold_tenders(bids else frames.map(no_bid))))
    return
  }
}

fn Session.invite_bids(edit self, shaft: Shaft, frames: [Frame]) -> Reply<List<(Frame, Pounds?)>> {
  view = @game.view(you)
  advice = frames.map(frame => (frame, view.bid(frame)?.premium))
  example = advice.map(((_, bid)) => bid.map(premium => "{premium}") else "-").join(" ")
  labels = listed(frames.map(frame => frame.label()))
  say(
    ["The mill invites sealed bids to insure {labels}. The lowest wins."]
      + screens.frames(view, shaft)
      + [
        "Each shift, the mill levies half of what you keep above {money(levy_allowance)} on a shaft.",
      ]
  )
  question = Question {
    subject: "Your premiums a shift (- skips a frame)",
    advice,
    hint: "bids {example}",
  }

  @ask_or_inspect(question, answer => answers.bids(answer, view.market, frames))
}

fn no_bid(frame: Frame) -> (Frame, Pounds?) { (frame, none) }

// An opponent calls for quotes on its worst risk, and you may give one.
fn Session.offer_cover(edit self, buyer: Seat) {
  // Whether it asks, and whether it signs, are its own decisions. The rules in main.stet cover what
  // it asks for and whom it signs with.
  claim if succeeds {
    Game.call_for_quotes.calls.size
      == if (old @game).view(buyer).worst_risk() is none { 0 } else { 1 }
  }

  claim if succeeds {
    Session.conclude.calls.size == Game.call_for_quotes.calls.size
  }

  claim before Session.conclude(session, request, chosen) {
    last Game.call_for_quotes returned quotes
      and session.game.view(buyer).choose(request, quotes) == chosen
  }

  request = @game.view(buyer).worst_risk() else return
  view = @game.view(you)
  advice = view.quote(request)?.premium
  hint = advice.map(premium => "asks {premium}")
  say(screens.rival_request(view, request) + screens.lapse_warnings(view.market))
  question = Question { subject: "Your premium a shift", advice, hint }
  yours = @ask(question, answer => answers.price(answer, request))
  quotes = @game.call_for_quotes(request, yours)
  Console.print(screens.opened_quotes(quotes))
  @conclude(request, @game.view(buyer).choose(request, quotes))
}

fn Session.seek_cover(edit self) {
  // The rules' three calls are written out here as a second check on `calls_per_day`.
  claim Game.call_for_quotes.calls.size <= 3

  // Once a call has come to nothing, the clerk would only suggest much the same layer again, unless
  // an inspection has told it something new.
  var is_clerk_hopeful = true, used = 0
  while used < calls_per_day {
    view = @game.view(you)
    left = (calls_per_day - used).with_noun("call")
    heading = "Your turn to buy cover, with {left} for quotes left today."
    say(
      [heading] + screens.risks(view, @game.running_shafts()) + screens.lapse_warnings(view.market)
    )
    advice = if is_clerk_hopeful { view.worst_risk() } else { none }
    :answered(wanted) = @choose_layer(advice) else {
      is_clerk_hopeful = true
      continue
    }

    request = wanted else return
    used += 1
    chosen = @choose_seller(request, @game.call_for_quotes(request, none))
    @conclude(request, chosen)
    is_clerk_hopeful = chosen is not none
  }
}

fn Session.choose_layer(edit self, advice: Request?) -> Reply<Request> {
  claim if succeeds and result is :answered(some(request)) {
    request.buyer == you or advice == request
  }

  market = copy @game.market
  running = @game.running_shafts()
  hint = advice.map(wanted => "asks {wanted.shaft.letter} {wanted.layer.from} {wanted.layer.to}")
  question = Question { subject: "A layer (such as A 100 300)", advice, hint }
  @ask_or_inspect(question, answer => answers.request(answer, market, running))
}

fn Session.choose_seller(edit self, request: Request, quotes: [Quote]) -> Quote? {
  claim if succeeds and result is some(quote) { quote.premium <= spare(@game.market, you) }

  if quotes.is_empty() {
    Console.print(screens.opened_quotes(quotes))
    return none
  }

  view = @game.view(you)
  advice = view.choose(request, quotes)
  hint = advice.map(quote => "takes {name(quote.seat)}")
  say(screens.your_quotes(view, request, quotes))
  question = Question { subject: "A seller's name", advice, hint }
  @ask(question, answer => answers.seller(answer, view.market, quotes))
}

fn Session.conclude(edit self, request: Request, chosen: Quote?) {
  proved require if chosen is some(quote) { quote.premium <= spare(@game.market, request.buyer) }
  claim if chosen is some(quote) {
    Game.sign(_, request, quote) called
  } else {
    Game.sign never called
  }

  if chosen is some(quote) { @game.sign(request, quote) }
  Console.print(screens.deal(request, chosen))
}
