// An auditor who reads what a game printed, keeps books of its own and checks the game's figures
// against them. It uses none of the game's code, so that the two can't share a mistake.

const insurers = ["You", "Horrocks", "Murray", "Strutt"]

data Frame { value: Int, insurer: Text? = none, premium: Int = 0 }

data Deal { shaft: Text, buyer: Text, layer: Text, seller: Text = "", premium: Int = 0 }

// A line of a printed journey. It has a layer if it's a bill under a contract.
data Leg { from: Text, to: Text, amount: Int, layer: Text? }

type Ledger {
  day: Int = 0,
  cash: Map<Text, Int> = Map.of(insurers, name => (copy name, 600)),  // The ruined have no entry.
  frames: Map<Text, Frame> = Map(),
  deals: List<Deal> = [],
  asked: Deal? = none,
  quotes: Text? = none,       // The quotes that have been opened for that call.
  offered: List<Text> = [],   // The frames that were put up for bids this morning.
  turns: List<Text> = [],     // Whoever has had a turn to buy cover today, once for each call.
  notices: List<Text> = [],   // The lapses and levies that the game has yet to announce.
  warnings: List<Text> = [],  // The warnings of lapses that are due before the next question.
  shafts: List<Text> = [],    // The shafts that have run in this shift, in order.
  stopped: List<Frame> = [],  // The frames and the journey of the latest breakdown.
  legs: List<Leg> = [],
  defaulters: Set<Text> = Set(),
  seen: Map<Text, Text> = Map(),  // What you've been told of each frame's condition, or "?".
  inspection_day: Int = 0,
  worst: Map<Text, Int> = Map(),  // Your "Worst loss" on each shaft, for as long as it has to hold.
  premiums: Int = 0,
  borne: Int = 0,
  unpaid: Int = 0,
  levies: Int = 0,
}

pub fn audit(printed: Str) {
  var ledger = Ledger {}
  for line in printed.lines() {
    // This keeps the words and the amounts, without their punctuation.
    words = line.replace(",", "").words().map(word => copy word.trim_chars(ascii_set(".:")))
    ledger.read_trading(words)
    ledger.read_warnings(line, words)
    ledger.read_shift(line, words)
    ledger.read_totals(words)
  }

  expect printed.contains("=== The reckoning ===")
}

fn pounds(word: Str) -> Int { word.replace("£", "").to_int() else panic("not an amount") }

fn ends_of(layer: Str) -> (Int, Int) {
  (from, some(to)) = layer.cut('-') else panic("not a layer")
  (pounds(from), pounds(to))
}

fn Ledger.pay(edit self, name: Str, amount: Int) {
  edit balance = @cash.get(name) else panic("money moved for a ruined insurer")
  balance += amount
  expect balance >= 0
}

fn Ledger.read_trading(edit self, words: [Text]) {
  match words {
    [label, value, condition, snaps, ..] if label.size == 2 and snaps.has('/') => {
      expect @frames.get_or_insert(label, Frame { value: pounds(value) }).value == pounds(value)
      expect @seen.get_or_insert(label, condition) == condition
    }
    ["You", "pay", fee, "to", "inspect", label, .., condition] => {
      expect pounds(fee) == 18 and @inspection_day < @day and (@seen.get(label) else "?") == "?"
      @inspection_day = @day
      @seen[label] = condition
      @pay_for_inspection()
      @worst.clear()
    }
    ["An", "inspection", "costs", .., cash] =>
      expect @cash.get("You") == pounds(cash) and pounds(cash) < 18
    ["The", "inspector", "comes", ..] => expect @inspection_day == @day
    ["The", "mill", "invites", ..] => {
      labels = words.filter(word => word.size == 2 and word[1].is_digit())
      expect not labels.is_empty()
      @offered.append(labels)
    }
    [label, winner, "win" | "wins", "at", premium, ..] => {
      edit frame = @frames.get(label) else panic("the frame wasn't shown")
      expect frame.insurer is none and 1 <= pounds(premium) <= frame.value
      frame = Frame { ..frame, insurer: winner, premium: pounds(premium) }
    }
    [buyer, "wants", "cover", "for", layer, .., shaft] => {
      @asked = Deal { shaft, buyer, layer }
      @turns.push(buyer)
    }
    ["Your", "turn", ..] => @turns.push("You")
    ["Quotes", "for", layer, .., shaft] => {
      @asked = Deal { shaft, buyer: "You", layer }
      @quotes = ""
    }
    ["Quotes", ..] | ["Nobody", "will", "touch", "it"] => @quotes = words.join(" ") + " "
    ["Horrocks" | "Murray" | "Strutt", cash, premium, _, _, levy] if cash.starts_with("£") => {
      expect @cash.get(words[0]) == pounds(cash)
      asked = @asked else panic("no call was made")
      covered = Ledger { ..self, deals: @deals + [asked] }
      expect pounds(levy) == covered.levy("You", asked.shaft)
      @quotes = (@quotes else panic("no call was made")) + "{words[0]} {premium} "
    }
    ["(nobody)", _, _, levy] =>
      expect pounds(levy) == @levy("You", @asked?.shaft else panic("no call was made"))
    [_, "keep" | "keeps", "the", "risk"] => expect @quotes.take() is not none
    [buyer, "sign" | "signs", "with", seller, "at", premium, ..] => {
      asked = @asked.take() else panic("nobody asked for cover")
      (from, to) = ends_of(asked.layer)
      expect asked.buyer == buyer and 1 <= pounds(premium) <= to - from
      expect pounds(premium) <= @spare_cash(buyer)
      deal = Deal { ..asked, seller: seller.replace("you", "You"), premium: pounds(premium) }
      expect @quotes.take() is some(opened) and opened.contains("{deal.seller} {premium} ")
      @deals.push(deal)
      @worst.clear()
    }
    ["A" | "B" | "C", name, insured, kept, levy] if insurers.has(name) and kept.contains("£") => {
      shaft = words[0]
      expect (pounds(insured), pounds(kept), pounds(levy))
        == (@insured(name, shaft), @kept(name, shaft), @levy(name, shaft))
    }
    [shaft, net, levy, _, worst, ..] if shaft is "A" | "B" | "C" and net.contains("£") => {
      expect pounds(net) == @net_premiums("You", shaft) and pounds(levy) == @levy("You", shaft)
      @worst[shaft] = pounds(worst)
    }
    else => {}
  }
}

// Between your table of risks or a rival's request and the question that follows, you're warned of
// just the cover that you'd lose if the bell rang. You're warned at no other time.
fn Ledger.read_warnings(edit self, line: Str, words: [Text]) {
  match words {
    ["Shaft", "Net", "premiums", ..] | [_, "wants", "cover", ..] => {
      var rehearsal = Ledger { ..self, notices: [] }
      rehearsal.pay_premiums()
      @warnings = rehearsal.notices.filter_map(notice => {
        cover = (try notice.strip_prefix("You can't pay for ")).cut_text(", so").0
        "As things stand, your cover for {cover} will lapse at the bell."
      })
    }
    ["As", "things", "stand", ..] => {
      expect @warnings.first() == line
      _ = @warnings.remove(0)
    }
    [">", ..] => expect @warnings == []
    else => {}
  }
}

fn Ledger.pay_for_inspection(edit self) {
  @pay("You", -18)
  opponents = @cash.keys().filter(name => name != "You")
  for name in opponents { @pay(name, 18 / opponents.size) }

  // If it's your turn to buy cover, that's about to be shown again, on the same call.
  _ = @turns.pop()
}

fn Ledger.net_premiums(self, name: Str, shaft: Str) -> Int {
  policies = @frames.filter_map((label, frame) => {
    if label.starts_with(shaft) and frame.insurer == name { frame.premium } else { none }
  })

  deals = @deals.filter(deal => deal.shaft == shaft)
  policies.sum()
    + deals.filter(deal => deal.seller == name).sum(deal => deal.premium)
    - deals.filter(deal => deal.buyer == name).sum(deal => deal.premium)
}

fn Ledger.spare_cash(self, name: Str) -> Int {
  cash = @cash.get(name) else panic("a ruined insurer is trading")
  cash + ["A", "B", "C"].sum(shaft => @net_premiums(name, shaft))
}

fn Ledger.read_shift(edit self, line: Str, words: [Text]) {
  match words {
    ["The", "bell", "rings", ..] => {
      @check_tenders()
      @check_turns()
      @pay_premiums()
      @pay_levies()
    }
    [.., "cover", "lapses"] | [_, "keep" | "keeps", _, "on", "shaft", ..] =>
      expect @notices.remove(0) == line and @shafts.is_empty()
    ["Shaft", shaft, "hums", ..] => @shafts.push(shaft)
    ["SNAP!", ..] => {
      shaft = words[(words.find("Shaft") else panic("no shaft is named")) + 1]
      @shafts.push(shaft)
      @legs = []
      @stopped = @frames.filter_map((label, frame) => {
        if words.has(label) or (words.has("JAMS") and label.starts_with(shaft)) {
          frame
        } else {
          none
        }
      })
    }
    ["The", "mill", "loses", loss, ..] => expect pounds(loss) == @stopped.sum(frame => frame.value)
    [from, "->", to, amount, reason, detail, ..] => {
      if reason == "sent" { @defaulters.add(from) }
      @legs.push(Leg {
        from,
        to,
        amount: pounds(amount),
        layer: if reason == "layer" { detail } else { none },
      })
    }
    ["and", "round", "those", length, "steps", repeats, ..] => {
      lap = copy @legs.last_items(pounds(length))
      for _ in 0..pounds(repeats) { @legs.extend(lap) }
    }
    ["At", "rest", ..] => {
      @check_journey()
      expect words[2..].join(" ") == @settle()
      @check_worst_loss()
    }
    [name, "is" | "are", "RUINED", ..] => @wind_up(name)
    else => {}
  }
}

// No frame runs without an insurer unless it was put up for bids that morning.
fn Ledger.check_tenders(edit self) {
  for label, frame in @frames {
    if Int(label[0] - 'A') < @day { expect frame.insurer is not none or @offered.has(label) }
  }

  @offered = []
}

fn Ledger.check_turns(edit self) {
  var allowed = List<Text>()
  for step in 0..4 {
    name = insurers[(@day - 1 + step) % 4]
    allowed.grow_by(
      min(@turns.count(each => each == name), if name == "You" { 3 } else { 1 }),
      name,
    )
  }

  expect @turns == allowed and @turns.has("You") and @turns.all(name => @cash.has(name))
  @turns = []
}

fn Ledger.pay_premiums(edit self) {
  for frame in @frames.values() {
    @pay(frame.insurer else continue, frame.premium)
    @premiums += frame.premium
  }

  @deals.sort_by(deal => deal.shaft)
  loop {
    var purses = copy @cash
    for deal in @deals { purses.get_or_insert(deal.seller, 0) += deal.premium }

    var unmet: Int? = none
    for at, deal in @deals {
      edit purse = purses.get(deal.buyer) else panic("a ruined insurer has cover")
      purse -= deal.premium
      if purse < 0 and unmet is none { unmet = at }
    }

    at = unmet else {
      @cash = purses
      return
    }

    deal = @deals.remove(at)
    @worst.clear()
    (from, to) = ends_of(deal.layer)
    @notices.push(
      "{deal.buyer} can't pay for £{from.with_commas()}-£{to.with_commas()} of shaft {deal.shaft}, so that cover lapses."
    )
  }
}

fn Ledger.insured(self, name: Str, shaft: Str) -> Int {
  @frames
    .filter_map((label, frame) => {
      if label.starts_with(shaft) and frame.insurer == name { frame.value } else { none }
    })
    .sum()
}

// Counts the £50 slices of an insurer's frames that none of its layers holds.
fn Ledger.kept(self, name: Str, shaft: Str) -> Int {
  bought = @deals.filter(deal => deal.buyer == name and deal.shaft == shaft)
  layers = bought.map(deal => ends_of(deal.layer))
  var kept = 0
  for slice in 0..@insured(name, shaft) by 50 {
    if not layers.any(((from, to)) => from <= slice < to) { kept += 50 }
  }

  kept
}

fn Ledger.levy(self, name: Str, shaft: Str) -> Int { max(@kept(name, shaft) / 2 - 150, 0) }

fn Ledger.pay_levies(edit self) {
  for shaft in ["A", "B", "C"] {
    for name in insurers {
      due = @levy(name, shaft)
      if due == 0 { continue }

      paid = min(due, @cash.get(name) else panic("a ruined insurer has frames"))
      @pay(name, -paid)
      @levies += paid
      s = if name == "You" { "" } else { "s" }
      amount = if paid < due { "£{paid} of a £{due} levy" } else { "a levy of £{due}" }
      kept = @kept(name, shaft).with_commas()
      @notices.push("{name} keep{s} £{kept} on shaft {shaft}, and pay{s} {amount}.")
    }
  }
}

fn Ledger.total_of(self, counts: fn(Leg) -> Bool) -> Int {
  @legs.filter(counts).sum(leg => leg.amount)
}

// The mill bills each insurer for its own frames, and each contract takes exactly its layer.
fn Ledger.check_journey(self) {
  for name in insurers {
    expect @total_of(leg => leg.from == "Mill" and leg.to == name)
      == @stopped.filter(frame => frame.insurer == name).sum(frame => frame.value)
  }

  var under_contracts = 0
  for deal in @deals.filter(deal => deal.shaft == @shafts.last()) {
    billed =
      @total_of(leg => leg.to == deal.buyer and (leg.from == "Mill" or leg.layer is not none))
    taken =
      @total_of(leg => leg.from == deal.buyer and leg.to == deal.seller and leg.layer == deal.layer)
    (from, to) = ends_of(deal.layer)
    expect taken == billed.clamp(from, to) - from
    under_contracts += taken
  }

  expect under_contracts == @total_of(leg => leg.layer is not none)
}

// Takes from each insurer what the journey left with it, and returns the sum that should be shown.
fn Ledger.settle(edit self) -> Text {
  var parts = List<Text>()
  for name in insurers {
    held = @total_of(leg => leg.to == name) - @total_of(leg => leg.from == name)
    expect held >= 0
    if held == 0 { continue }
    @pay(name, -held)
    @borne += held
    parts.push("{name} £{held}")
  }

  expect @defaulters.all(name => @cash.get(name) == 0)
  unpaid = @total_of(leg => leg.to == "Mill")
  @unpaid += unpaid
  if unpaid > 0 { parts.push("unpaid £{unpaid}") }
  "{parts.join(" + ")} = £{@stopped.sum(frame => frame.value)}"
}

// If nothing was signed, inspected or lapsed after your table of risks, the shift's first breakdown
// costs you no more than that shaft's "Worst loss".
fn Ledger.check_worst_loss(edit self) {
  if @worst.get(@shafts.last() else panic("no shaft has run")) is some(worst) {
    expect @total_of(leg => leg.to == "You") - @total_of(leg => leg.from == "You") <= worst
  }

  @worst.clear()
}

fn Ledger.wind_up(edit self, name: Str) {
  expect @defaulters.has(name)
  @defaulters.retain(other => other != name)
  @cash.retain((other, _) => other != name)
  @deals.retain(deal => deal.buyer != name and deal.seller != name)
  for _, edit frame in @frames {
    if frame.insurer == name { frame.insurer = none }
  }
}

fn Ledger.read_totals(edit self, words: [Text]) {
  match words {
    ["===", heading, ..] => {
      expect @defaulters.is_empty() and @notices.is_empty()
      expect @shafts.join("") == "ABC".first_bytes(@day)
      expect (heading == "The") == (@day == 6 or not @cash.has("You") or @cash.size == 1)
      @shafts = []
      @day += 1
    }
    ["Cash", ..] => {
      balances = insurers.map(
        name => "{name} " + (@cash.get(name).map(balance => "£{balance}") else "ruined")
      )
      expect words[1..].join(" ") == balances.join(" ")
    }
    ["The", "mill", "paid", paid, .., lost] =>
      expect (pounds(paid), pounds(lost)) == (@premiums, @borne + @unpaid)
    ["Insurers", "bore", borne, .., unpaid, "went", "unpaid"] =>
      expect (pounds(borne), pounds(unpaid)) == (@borne, @unpaid)
    ["The", "mill", "took", taken, "in", "levies"] => expect pounds(taken) == @levies
    [_, "wins" | "win!"] | [.., "nobody", "wins"] | [.., "share", "the", "win"] => {
      most = @cash.values().max()
      expect insurers.all(name => words.has(name) == (@cash.has(name) and @cash.get(name) == most))
    }
    else => {}
  }
}
