// How insurers, money and layers are written.
import unicode { Align }
import ./cover { Layer }
import ./insurers { Seat, you }

const names = ["You", "Horrocks", "Murray", "Strutt"]

pub fn name(seat: Seat) -> Text { names[seat] }

// Begins a sentence, as in "You decline" or "Murray declines".
pub fn does(seat: Seat, verb: Str) -> Text {
  if seat == you { "You {verb}" } else { "{name(seat)} {verb}s" }
}

pub fn money(amount: Int) -> Text {
  sign = if amount < 0 { "-" } else { "" }
  "{sign}£{amount.abs().with_commas()}"
}

pub fn span(layer: Layer) -> Text { "{money(layer.from)}-{money(layer.to)}" }

// As in "A1, A2 and A4".
pub fn listed(items: [Text]) -> Text {
  if items.size <= 1 { return items.join("") }
  items[..items.size - 1].join(", ") + " and " + items[items.size - 1]
}

// Lines up the rows, and returns an indented line for each.
pub fn columns(rows: [List<Text>], alignments: [Align]) -> List<Text> {
  unicode.format_table(rows, alignments).lines().map(line => "  {line.trim_end()}")
}

expect money(-1200) == "-£1,200"
expect listed(["A1"]) == "A1"
expect listed(["A1", "A2", "A4"]) == "A1, A2 and A4"
