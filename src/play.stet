// The conversation with the player, a whole line at a time.
import io
import ./answers { Mistake }
import ./game { Game, days }
import ./insurers { Pounds, you }
import ./mill { Frame, Shaft }
import ./screens
import ./story
import ./words { listed }

type Session { game: Game, input: io.Reader }

// The player has typed quit, or the input has ended.
type Quit {}

pub fn week(seed: Int) {
  var session = Session { game: Game(seed), input: io.stdin() }
  Console.print("INSURING THE SPINNING MILL (seed {seed})")
  Console.print("Insure the frames, pass the risk around, and be the richest on Saturday night.")
  while not session.game.is_over() {
    session.play_day() catch Quit(_) {
      say(["You close your ledger and go home."])
      return
    }
  }

  say(screens.reckoning(session.game.market))
}

// Prints a paragraph.
fn say(lines: [Text]) {
  Console.print("")
  for line in lines { Console.print(line) }
}

// Asks until `understand` accepts the answer. A blank line means pass.
fn Session.ask<T: Owned>(edit self, question: Str, understand: fn([Text]) -> T fails Mistake) -> T {
  loop {
    Console.print("> {question}")
    answer = answers.words_of(@input.read_line() else fail Quit {})
    match answer {
      ["quit"] => fail Quit {}
      else => {
        return understand(if answer.is_empty() { ["pass"] } else { answer }) catch mistake {
          Console.print(mistake.message)
          continue
        }
      }
    }
  }
}

fn Session.play_day(edit self) {
  say([
    "=== {days[@game.day]}: shift {@game.day + 1} of {days.size} ===",
    screens.cash(@game.market),
  ])
  for shaft in @game.running_shafts() { @bid_for_frames(shaft) }
  say(story.of_shift(@game.work_shift()))
}

fn Session.bid_for_frames(edit self, shaft: Shaft) {
  frames = @game.uninsured_frames(shaft)
  if frames.is_empty() { return }

  view = @game.view(you)
  advice = frames.map(frame => (frame, view.bid(frame)?.premium))
  example = advice.map(((_, bid)) => bid.map(premium => "{premium}") else "-").join(" ")
  labels = listed(frames.map(frame => frame.label()))
  say(
    ["The mill invites sealed bids to insure {labels}. The lowest wins."]
      + screens.frames(view, shaft)
  )
  bids = @ask(
    "Your premiums a shift (- skips a frame), clerk (bids {example}) or pass?",
    answer => {
      match answer {
        ["clerk"] => advice
        ["pass"] => frames.map(no_bid)
        else => answers.bids(answer, view.market, frames)
      }
    },
  )
  say(screens.opened_bids(@game.hold_tenders(bids)))
}

fn no_bid(frame: Frame) -> (Frame, Pounds?) { (frame, none) }
