// Reads what the player types. An answer is a line's words, in lower case.
import ./book { Quote }
import ./cover { Layer }
import ./game { Game }
import ./insurers { Pounds, you }
import ./market { Market, Request, inspection_fee, layer_step, spare }
import ./mill { Frame, Shaft, frames_per_shaft }
import ./words { listed, money, name }

// An answer that can't be used. The player is told why, and asked again.
pub data Mistake { message: Text }

pub fn words_of(line: [u8]) -> List<Text> {
  line.utf8_lossy().lower_ascii().words().map(word => "{word}")
}

// What you're asked for, and what the clerk would answer, both as a value and in words. Those two
// are none if it would pass.
pub data Question<T: Owned + Copy> { subject: Text, advice: T?, hint: Text? }

pub fn Question.text(self) -> Text { "{@subject}, clerk ({@hint else "passes"}) or pass?" }

// Reads the answers that every question shares, and leaves any other to `understand`. Returns none
// for a pass. A question that allows an inspection has to look for one first.
pub fn Question.choice(self, answer: [Text], understand: fn([Text]) -> T fails Mistake) -> T? {
  match answer {
    ["clerk"] => @advice
    ["pass"] => none
    ["inspect", ..] => fail Mistake {
      message: "You can inspect when you're asked for bids or for a layer.",
    }
    else => some(understand(answer))
  }
}

// Reads plain digits, or an amount as the game prints it.
fn amount(word: Str) -> Pounds? {
  digits = word.trim_prefix("£")
  pounds = try Pounds.of(try digits.replace(",", "").parse_digits(10))
  if digits.has(',') and digits != pounds.with_commas() { none } else { pounds }
}

// A premium is never more than the risk could pay.
fn premium(word: Str, limit: Pounds, risk: Str) -> Pounds {
  claim if succeeds { 1 <= result <= limit }

  if amount(word) is some(pounds) and 1 <= pounds <= limit { return pounds }
  fail Mistake { message: "A premium for {risk} is a whole number of pounds, from 1 to {limit}." }
}

// Reads a bid or a dash for each frame.
pub fn bids(answer: [Text], market: Market, frames: [Frame]) -> List<(Frame, Pounds?)> {
  if answer.size != frames.size {
    labels = listed(frames.map(frame => frame.label()))
    fail Mistake { message: "Give a number or a dash for each frame: {labels}." }
  }

  var offers = List<(Frame, Pounds?)>()
  for at, frame in frames {
    value = market.book(frame.shaft).frames[frame.place].value
    offers.push(
      (frame, if answer[at] == "-" { none } else { premium(answer[at], value, frame.label()) })
    )
  }

  offers
}

// Reads your price for a layer that an opponent wants covered.
pub fn price(answer: [Text], request: Request) -> Pounds {
  premium(answer.join(" "), request.layer.limit(), "this layer")
}

// Reads a shaft and two amounts.
pub fn request(answer: [Text], market: Market, running: [Shaft]) -> Request {
  claim if succeeds {
    result.buyer == you and running.has(result.shaft) and market.refusal(result) is none
  }

  malformed = Mistake { message: "Name a shaft and two amounts, as in A 100 300." }
  [letter, low, high] = answer else fail malformed
  (some(from), some(to)) = (amount(low), amount(high)) else fail malformed
  shaft = running.first_where(each => each.letter.equals_no_case_ascii(letter)) else {
    letters = running.map(each => each.letter).join(", ")
    fail Mistake { message: "Name a shaft that's turning: {letters}." }
  }

  if from >= to {
    fail Mistake { message: "The second amount has to be above the first." }
  }

  wanted = Request { buyer: you, shaft, layer: Layer { from, to } }
  refusal = market.refusal(wanted) else return wanted
  message: Text = match refusal {
    :off_step => "Layers begin and end at multiples of {money(layer_step)}."
    :above_shaft_value =>
      "No layer goes above the shaft's value, {money(market.book(shaft).value())}."
    :already_covered => "You already have cover for some of that layer."
  }

  fail Mistake { message }
}

// Reads the name of one of the insurers who quoted, or the start of it.
pub fn seller(answer: [Text], market: Market, quotes: [Quote]) -> Quote {
  claim if succeeds { quotes.has(result) and result.premium <= spare(market, you) }

  quote = quotes.first_where(each => {
    answer is [word] and name(each.seat).lower_ascii().starts_with(word)
  })
    else fail Mistake {
      message: "You have quotes from {listed(quotes.map(each => name(each.seat)))}.",
    }

  spare_cash = market.spare_cash(you)
  if quote.premium <= spare_cash { return quote }

  left: Text = if spare_cash > 0 { money(spare_cash) } else { "nothing" }
  fail Mistake {
    message: "You can't afford {money(quote.premium)} a shift: you have {left} to spare.",
  }
}

fn frame_named(word: Str) -> Frame? {
  for shaft in Shaft.all {
    for place in 0..frames_per_shaft {
      frame = Frame { shaft, place }
      if frame.label().equals_no_case_ascii(word) { return frame }
    }
  }

  none
}

// Reads the words that follow "inspect".
pub fn frame_to_inspect(answer: [Text], game: Game) -> Frame {
  claim if succeeds { game.inspection_refusal(result) is none }

  frame = frame_named(answer.join(" "))
    else fail Mistake { message: "Name one frame, as in inspect B3." }
  refusal = game.inspection_refusal(frame) else return frame
  message: Text = match refusal {
    :already_seen => "You've already seen {frame.label()}."
    :once_a_day => "The inspector comes only once a day."
    :short_of_cash =>
      "An inspection costs {money(inspection_fee)}, and you have {money(game.market.cash[you])}."
  }

  fail Mistake { message }
}
