// Plays the real program on a simulated machine, for the tests in terminal_*.tests. There's one of
// those for each part of the game, so a new test of what's typed and printed goes there.
import server/scenarios { run_command }

// Types each answer on a line of its own, and returns all that the game printed.
pub fn transcript(seed: Int, typed: [Text]) -> Text {
  input = typed.map(answer => "{answer}\n").join("")
  var printed = ""
  scenarios.run(main, autostart: false, () => {
    finished = run_command("--seed {seed}", input: input)
    expect finished.exit_code == 0 and finished.stderr == ""
    printed = finished.stdout
  })

  printed
}

// Returns the lines that follow each answer, up to the next question.
pub fn replies(seed: Int, typed: [Text]) -> List<Text> {
  parts = transcript(seed, typed).split_text(" or pass?\n").map(part => "{part}")
  parts[1..].map(part => "{part.cut_text("\n> ").0}")
}

pub fn repeated(count: Size, typed: [Text]) -> List<Text> {
  List.filled(count, copy typed).flat_map(round => round)
}

// Repeats these answers often enough to finish any game.
pub fn all_week(typed: [Text]) -> List<Text> { repeated(100, typed) }
