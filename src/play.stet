// The conversation with the player, a whole line at a time.
import io
import ./answers { Mistake }
import ./book { Quote, levy_allowance }
import ./game { Game, days }
import ./insurers { Pounds, Seat, you }
import ./market { Request, spare }
import ./mill { Frame, Shaft }
import ./screens
import ./story
import ./words { listed, money, name }

// Quotes hint at what the opponents know, so you can't fish for them all day.
const calls_per_day = 3

const help: Str = embed "help.txt"

type Session { game: Game, input: io.Reader }

// The player has typed quit, or the input has ended.
type Quit {}

pub fn week(seed: Int) {
  var session = Session { game: Game(seed), input: io.stdin() }
  Console.print("INSURING THE SPINNING MILL (seed {seed})")
  Console.print("Insure the frames, pass the risk around, and be the richest on Saturday night.")
  Console.print("At any question, you can type help, mill, contracts, levy or quit.")
  Console.print("When you're asked for bids or a layer, inspect B3 buys a look at that frame.")
  while not session.game.is_over() {
    session.play_day() catch Quit(_) {
      say(["You close your ledger and go home."])
      return
    }
  }

  say(screens.reckoning(session.game.market))
}

// Prints a paragraph.
fn say(lines: [Text]) {
  Console.print("")
  for line in lines { Console.print(line) }
}

// Asks until the answer isn't just something to look up. A blank line means pass.
fn Session.next_answer(edit self, question: Str) -> List<Text> {
  loop {
    Console.print("> {question}")
    answer = answers.words_of(@input.read_line() else fail Quit {})
    match answer {
      [] => return ["pass"]
      ["quit"] => fail Quit {}
      ["help"] => say([help.trim_end()])
      ["mill"] => for shaft in Shaft.all { say(screens.frames(@game.view(you), shaft)) }
      ["contracts"] => say(screens.contracts(@game.market) + [screens.cash(@game.market)])
      ["levy"] => say(screens.levies(@game.market))
      else => return answer
    }
  }
}

// Asks until `understand` accepts the answer.
fn Session.ask<T: Owned>(edit self, question: Str, understand: fn([Text]) -> T fails Mistake) -> T {
  loop {
    answer = @next_answer(question)
    if answer is ["inspect", ..] {
      Console.print("You can inspect when you're asked for bids or for a layer.")
      continue
    }

    return understand(answer) catch mistake {
      Console.print(mistake.message)
      continue
    }
  }
}

// After an inspection, the question has to be worked out and shown again.
type Reply<T> = answered(T) | inspected

// Says whether the game has kept count of the inspections that were made between these two moments.
spec fn counts_inspections(earlier: Game, later: Game) -> Bool {
  if earlier.has_inspected_today == later.has_inspected_today {
    Game.inspect.calls.size == 0
  } else {
    Game.inspect.calls.size == 1 and later.has_inspected_today
  }
}

// Asks until `understand` accepts the answer, or you inspect a frame.
fn Session.ask_or_inspect<T: Owned>(
  edit self,
  question: Str,
  understand: fn([Text]) -> T fails Mistake,
) -> Reply<T> {
  claim counts_inspections(old @game, @game)

  // You're told of whatever you paid to see.
  claim after Game.inspect returned seen { screens.finding(seen) called }

  loop {
    answer = @next_answer(question)
    {
      if answer is not ["inspect", ..] { return :answered(understand(answer)) }

      frame = answers.frame_to_inspect(answer[1..], @game)

      // allow(slow-guard): it looks at just the four seats.
      Console.print(screens.finding(@game.inspect(frame)))
      return :inspected
    } catch mistake {
      Console.print(mistake.message)
    }
  }
}

fn Session.play_day(edit self) {
  // You inspect at most once a day.
  claim Game.inspect.calls.size <= 1

  // You have one turn a day to buy cover.
  claim if succeeds {
    Session.seek_cover.calls.size <= 1 and Game.work_shift.calls.size == 1
  }

  say([
    "=== {days[@game.day]}: shift {@game.day + 1} of {days.size} ===",
    screens.cash(@game.market),
  ])
  for shaft in @game.running_shafts() {
    invariant counts_inspections(old @game, @game)

    @bid_for_frames(shaft)
  }

  turns = @game.turn_order()
  for at, seat in turns {
    invariant Session.seek_cover.calls.size == turns[..at].count(each => each == you)
    invariant counts_inspections(old @game, @game)

    if seat == you { @seek_cover() } else { @offer_cover(seat) }
  }

  say(story.of_shift(@game.work_shift()))
}

fn Session.bid_for_frames(edit self, shaft: Shaft) {
  claim counts_inspections(old @game, @game)

  frames = @game.uninsured_frames(shaft)
  if frames.is_empty() { return }

  loop {
    invariant counts_inspections(old @game, @game)

    :answered(bids) = @invite_bids(shaft, frames) else continue
    say(screens.opened_bids(@game.hold_tenders(bids)))
    return
  }
}

fn Session.invite_bids(edit self, shaft: Shaft, frames: [Frame]) -> Reply<List<(Frame, Pounds?)>> {
  view = @game.view(you)
  advice = frames.map(frame => (frame, view.bid(frame)?.premium))
  example = advice.map(((_, bid)) => bid.map(premium => "{premium}") else "-").join(" ")
  labels = listed(frames.map(frame => frame.label()))
  say(
    ["The mill invites sealed bids to insure {labels}. The lowest wins."]
      + screens.frames(view, shaft)
      + [
        "Each shift, the mill levies half of what you keep above {money(levy_allowance)} on a shaft.",
      ]
  )
  @ask_or_inspect(
    "Your premiums a shift (- skips a frame), clerk (bids {example}) or pass?",
    answer => {
      match answer {
        ["clerk"] => advice
        ["pass"] => frames.map(no_bid)
        else => answers.bids(answer, view.market, frames)
      }
    },
  )
}

fn no_bid(frame: Frame) -> (Frame, Pounds?) { (frame, none) }

// An opponent calls for quotes on its worst risk, and you may give one.
fn Session.offer_cover(edit self, buyer: Seat) {
  // Whether it asks, and whether it signs, are its own decisions. The rules in main.stet cover what
  // it asks for and whom it signs with.
  claim if succeeds {
    Game.call_for_quotes.calls.size
      == if (old @game).view(buyer).worst_risk() is none { 0 } else { 1 }
  }

  claim if succeeds {
    Session.conclude.calls.size == Game.call_for_quotes.calls.size
  }

  claim before Session.conclude(session, request, chosen) {
    last Game.call_for_quotes returned quotes
      and session.game.view(buyer).choose(request, quotes) == chosen
  }

  request = @game.view(buyer).worst_risk() else return
  view = @game.view(you)
  advice = view.quote(request)?.premium
  hint = advice.map(premium => "asks {premium}") else "passes"
  say(screens.rival_request(view, request) + screens.lapse_warnings(view.market))
  yours: Pounds? = @ask("Your premium a shift, clerk ({hint}) or pass?", answer => match answer {
    ["clerk"] => advice
    ["pass"] => none
    else => some(answers.price(answer, request))
  })

  quotes = @game.call_for_quotes(request, yours)
  Console.print(screens.opened_quotes(quotes))
  @conclude(request, @game.view(buyer).choose(request, quotes))
}

fn Session.seek_cover(edit self) {
  claim Game.call_for_quotes.calls.size <= 3
  claim counts_inspections(old @game, @game)

  // Once a call has come to nothing, the clerk would only suggest much the same layer again, unless
  // an inspection has told it something new.
  var is_clerk_hopeful = true, used = 0
  while used < calls_per_day {
    invariant counts_inspections(old @game, @game)

    view = @game.view(you)
    left = (calls_per_day - used).with_noun("call")
    heading = "Your turn to buy cover, with {left} for quotes left today."
    say(
      [heading] + screens.risks(view, @game.running_shafts()) + screens.lapse_warnings(view.market)
    )
    advice = if is_clerk_hopeful { view.worst_risk() } else { none }
    :answered(wanted) = @choose_layer(advice) else {
      is_clerk_hopeful = true
      continue
    }

    request = wanted else return
    used += 1
    chosen = @choose_seller(request, @game.call_for_quotes(request, none))
    @conclude(request, chosen)
    is_clerk_hopeful = chosen is not none
  }
}

fn Session.choose_layer(edit self, advice: Request?) -> Reply<Request?> {
  claim if succeeds and result is :answered(some(request)) {
    request.buyer == you or advice == request
  }

  market = copy @game.market
  running = @game.running_shafts()
  hint = advice.map(wanted => "asks {wanted.shaft.letter} {wanted.layer.from} {wanted.layer.to}")
    else "passes"
  @ask_or_inspect("A layer (such as A 100 300), clerk ({hint}) or pass?", answer => match answer {
    ["clerk"] => advice
    ["pass"] => none
    else => some(answers.request(answer, market, running))
  })
}

fn Session.choose_seller(edit self, request: Request, quotes: [Quote]) -> Quote? {
  claim if succeeds and result is some(quote) { quote.premium <= spare(@game.market, you) }

  if quotes.is_empty() {
    Console.print(screens.opened_quotes(quotes))
    return none
  }

  view = @game.view(you)
  advice = view.choose(request, quotes)
  hint = advice.map(quote => "takes {name(quote.seat)}") else "passes"
  say(screens.your_quotes(view, request, quotes))
  @ask("A seller's name, clerk ({hint}) or pass?", answer => match answer {
    ["clerk"] => advice
    ["pass"] => none
    else => some(answers.seller(answer, view.market, quotes))
  })
}

fn Session.conclude(edit self, request: Request, chosen: Quote?) {
  proved require if chosen is some(quote) { quote.premium <= spare(@game.market, request.buyer) }
  claim if chosen is some(quote) {
    Game.sign(_, request, quote) called
  } else {
    Game.sign never called
  }

  if chosen is some(quote) { @game.sign(request, quote) }
  Console.print(screens.deal(request, chosen))
}
