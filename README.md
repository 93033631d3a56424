# Insuring the Spinning Mill

A risk-trading game for the terminal. You and three computer insurers bid to cover twelve spinning
frames, where one snapped thread can stop a whole shaft. Each of you has privately inspected three
frames, and you alone can pay to see more. Between shifts you sell one another layers of cover, and
each breakdown shows where the bill went:

    SNAP! Thread parts on A4. Shaft A keeps turning.
    The mill loses £200. The bill travels:
      Mill    ->  You       £200  insured frames
      You     ->  Strutt    £200  layer £0-£200, at its limit
      Strutt  ->  You       £100  layer £0-£100, at its limit (full circle!)
      You     ->  Strutt    £100  layer £200-£750 (full circle!)
      Strutt  ->  Horrocks   £50  layer £250-£450
    At rest: Horrocks £50 + Strutt £150 = £200
    You and Strutt bought back your own disaster.

Sitting on risk costs money too: each shift, the mill levies half of what you keep above £300 on a
shaft. Whoever has most cash after six shifts wins.

## Playing

    stet build
    tmp/main                        # a new mill
    tmp/main --seed 3               # the same mill and the same luck each time
    yes clerk | tmp/main --seed 3   # watch your clerk play the game above

| When you're asked | Type | To |
|-|-|-|
| for bids | `60 - 45 80` | bid that much a shift for each frame, skipping the second |
| to buy cover | `A 100 300` | get quotes for the part of your bills from shaft A between £100 and £300 |
| for bids or to buy cover | `inspect B3` | see that frame, once a day, for £18 that your opponents share |
| for a seller | `murray` or `m` | take that quote |
| to sell cover | `35` | offer it for £35 a shift |
| anything | `clerk` or `pass` | follow your clerk's advice, or do nothing |
| anything | `help`, `mill`, `contracts`, `levy` or `quit` | see the rules, the frames, who covers whom or the levies, or leave |

Your clerk can do sums but can't read people. If a rival bids high for a frame, or is keen to buy
cover, ask yourself what it has seen.

The clerk's figures count each opponent's cash as its spare cash (its cash plus its net premiums)
less its levies on all three shafts, or £0 if that's negative. They take things as they stand, one
shaft at a time, and leave out your own levy. Later deals, even between opponents, can raise your
"Worst loss". You can also lose more if cover lapses or your seller runs out of cash on another
shaft. You're warned of any of your own cover that would lapse if the bell rang now.

The clerk never bids less than a frame's average loss. But each bid supposes winning just that
frame, so winning several can bring a levy that the bids don't pay for.

## What's proved

These proofs are about the game's own books. Reading what you type, and printing the tables, the
journeys and the other messages, are only tested. So is that the game never crashes or hangs.

**Breakdowns**
- The cash that the insurers lose plus the unpaid remainder is exactly the value of the frames that
  stopped.
- Each insurer is billed for the stopped frames that it insures. Each contract on that shaft owes
  exactly its layer of its buyer's bills, and every bill comes to rest.
- No contract pays above its limit for a breakdown, even when cover runs in a circle.
- Nobody profits from a breakdown or pays more than they have. Nobody leaves the mill or a buyer
  short while they still have cash.
- These are about settling one shaft. That a shift pays its premiums once, and settles each turning
  shaft once, is only tested.

**Ruin and the end**
- Whoever leaves the mill or a buyer short is ruined, and a breakdown ruins nobody else.
- From the end of that shift, a ruined insurer has no cash, policies, contracts or turns.
- The game counts as over exactly when six shifts have run, you're ruined or all your opponents are.
  Its winners are the richest who aren't ruined. That play stops there is only tested.

**Premiums**
- The insurers' total cash changes only by the mill's premiums, the losses that they bear and the
  levies that they pay.
- When premiums are paid, each insurer gets those of its policies and the cover that it sold, less
  those of the cover that it bought. "Net premiums" is that same sum.
- Nobody signs for a premium that's above their spare cash, which is their cash plus their net
  premiums on all three shafts. That they may spend all of it is only tested.
- If everyone's spare cash is zero or more at the bell, no cover lapses. Everyone can pay for the
  cover that's left, so nobody goes below £0. Which contracts lapse when someone is short, and in
  what order, is only tested.
- The lapses that the game foresees are just those that the bell would bring, in the same order.
  That you're warned of your own, at the right questions, is only tested.
- An auction goes to a lowest bid, unless every bid is above the frame's value. The market takes
  your bids and quotes unchanged. Who wins a tie is only tested.
- You have at most one turn a day to buy cover, with at most three calls for quotes.

**Levies**
- On each shaft, an insurer pays half of what it keeps there above £300, or all the cash that its
  levies on earlier shafts have left it. That the half never needs rounding is only tested.
- Paying levies changes nothing but the insurers' cash and the mill's total of levies. It ruins
  nobody, leaves no debt and adds nothing to the unpaid loss.
- Each shift takes the levies once, after the premiums and lapses, and before any shaft is settled.
- Signing for cover raises nobody's levy as things stand, and changes none but the buyer's. A lapse
  can still raise one.
- That the clerk and the opponents count their levies is only tested.

**The inspector**
- You're charged £18 exactly when you get a look at a frame that you hadn't seen, and at most once
  a day. Every inspection finds the frame's true condition.
- The opponents who aren't ruined share the whole fee equally. Paying it ruins nobody and changes
  nothing but cash. An inspection changes neither the frames nor the luck to come.
- The rules allow an inspection unless you've seen that frame, you've had today's inspection or you
  have less than £18 of cash.
- It's only tested that you can call him at the right questions and again the next day, which
  refusal you get, and that the tables and advice are then worked out afresh.

**Estimates**
- The clerk and the opponents never expect to lose more from a breakdown than the mill would.
- Their bids are never below the frame's average loss, as their own odds give it.
- They take a quote only if, by their own figures, some shift would leave them better off after its
  premium and their levy. That they pass over no other quote for that reason is only tested.
- If no cover lapses, the bell leaves each insurer exactly its spare cash less its levies, or £0.
  That the figures count that cash is only tested.
- The odds and figures themselves, and the prices made from them, are only tested. Nothing proves
  that the clerk's advice is good.

**Secrets**
- An opponent's bids, quotes, requests for cover and choices of seller depend only on the public
  record and its own inspections.
- The game acts on just those decisions, including a choice to do nothing. That each opponent gets
  its turn, and that each uninsured frame is put up for bids, is only tested.
- When you inspect, your opponents see only the fee. Which frame you chose and what you found change
  nothing that they know. That this holds for the rest of the week is only tested.
- Your tables of frames, risks and quotes are made from your own inspections, and no opponent's.
  That your clerk advises from those too, and that everyone starts with just three, is only tested.
- The public record is the `market` module. That nothing secret is written there isn't proved, and
  rests on reading the code.

## What's checked as it runs

Overflow, indexes, that a frame's average loss isn't above its value, that a deal is legal and its
parties aren't ruined, and that no shift is worked or frame inspected after the game is over. A
failed check stops the game. That none fails is only tested, by whole games of sensible and of
random answers.

## What's only tested

- A circle carries no more than it must, and a failing insurer pays its debts in the right order.
  Both are compared with slow models, on generated tangles of cover, and so is who bought back
  their own disaster.
- Which cover lapses, and in what order, is compared with a slow model on generated debts.
- What an insurer keeps is also compared with a count of each pound, on generated frames and cover.
- If nothing is signed, inspected or lapses after your table of risks, the shift's first breakdown
  costs you no more than that shaft's "Worst loss". The figures are compared with what every
  breakdown really costs, in generated markets, and checked in whole games.
- A journey's steps are told in an order that the money could have taken.
- What's printed. An auditor that shares no code with the game reads whole games, keeps its own
  books, and checks the cash, inspections, journeys, lapses, warnings, levies, ruins, turns and
  reckoning. The tables' odds and averages are compared with sums that were worked out separately.
- The luck, the opponents' judgment and the reading of your answers.

## The code

In src/, `journey` and `settlement` work out who bears a bill. `market` holds all that's public and
`secrets` all that isn't. `odds` and `pricing` are the computer insurers, `game` runs the week, and
`play`, `answers`, `screens` and `story` talk to you. The rules of play are in src/help.txt, and the
fine print is in NOTES.md.
