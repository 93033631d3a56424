// What the help, the opening lines and README.md have to say.
import server/scenarios
import ./main { replies, transcript }

// What the help command prints, with the lines of each section joined into one.
fn unwrapped_help() -> Text { replies(1, ["help"])[0].replace("\n  ", " ") }

test "the opening lines name inspect, and the help gives its price and limits" with scenarios {
  expect transcript(1, []).cut_text("=== Monday").0.contains("inspect B3")
  help = unwrapped_help()
  expect help.contains(`asked for bids or for a layer, type "inspect B3" to see any frame`)
  expect help.contains("once a day") and help.contains("It costs £18 of your cash at once")
}

test "the help warns that winning several frames can bring a levy" with scenarios {
  help = unwrapped_help()
  expect help.contains("Each bid supposes winning just that frame, so winning several can bring")
  expect help.contains("bring a levy that the bids don't pay for.")
}

test "the help tells of spare cash, lapses and losses beyond the worst" with scenarios {
  help = unwrapped_help()
  expect help.contains("spare cash is your cash plus your net premiums on all three shafts.")
  expect help.contains("Nobody may sign for a premium that's above their spare cash.")
  expect help.contains("Cover that its buyer can't pay for then lapses")
  expect help.contains("larger if cover lapses, or if a seller runs out of cash on another shaft.")
}

test "the help explains the levy with an example, and names the command" with scenarios {
  help = unwrapped_help()
  expect help.contains(`your levy is £250. Buy "A 300 550", and you keep £550, so it's £125.`)
  expect help.contains("levy       what each insurer keeps")
}

test "the help says that later deals can raise your worst loss, and what cash it counts"
    with scenarios {
  help = unwrapped_help()
  expect help.contains("Later deals, even between opponents, can raise it.")
  expect help.contains(
    "as its spare cash less its levies on all three shafts, or £0 if that's negative."
  )
}

const readme: Str = embed "../README.md"

test "the example in README.md runs as shown" with scenarios {
  section = (try readme.cut_text("## A first morning").1).cut_text("\n## ").0
  var typed = List<Text>(), shown = List<Text>(), is_answer = false
  for line in section.lines().filter_map(line => line.strip_prefix("    ")) {
    if is_answer { typed.push(line) } else { shown.push(line) }
    is_answer = line.starts_with("> ")
  }

  var found = 0
  for line in transcript(1, typed).lines() {
    if shown.get(found) == line { found += 1 }
  }

  expect not typed.is_empty() and shown[found..] == []
}
