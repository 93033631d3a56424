// Reads what the player types. An answer is a line's words, in lower case.
import ./insurers { Pounds }
import ./market { Market }
import ./mill { Frame }
import ./words { listed, money }

// An answer that can't be used. The player is told why, and asked again.
pub data Mistake { message: Text }

pub fn words_of(line: [u8]) -> List<Text> {
  line.utf8_lossy().lower_ascii().words().map(word => "{word}")
}

fn amount(word: Str) -> Pounds? { Pounds.of(try word.trim_prefix("£").parse_digits(10)) }

// A premium is never more than the risk could pay.
fn premium(word: Str, limit: Pounds, risk: Str) -> Pounds {
  if amount(word) is some(pounds) and 1 <= pounds <= limit { return pounds }
  fail Mistake { message: "A premium for {risk} is a whole number of pounds, from 1 to {limit}." }
}

// Reads a bid or a dash for each frame.
pub fn bids(answer: [Text], market: Market, frames: [Frame]) -> List<(Frame, Pounds?)> {
  if answer.size != frames.size {
    labels = listed(frames.map(frame => frame.label()))
    fail Mistake { message: "Give a number or a dash for each frame: {labels}." }
  }

  var offers = List<(Frame, Pounds?)>()
  for at, frame in frames {
    value = market.book(frame.shaft).frames[frame.place].value
    offers.push(
      (frame, if answer[at] == "-" { none } else { premium(answer[at], value, frame.label()) })
    )
  }

  offers
}
