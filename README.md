# Insuring the Spinning Mill

A risk-trading game for the terminal. You and three computer insurers bid to cover twelve spinning
frames, where one snapped thread can stop a whole shaft. Each of you has privately inspected three
frames. Between shifts you sell one another layers of cover, and each breakdown shows where the bill
went:

    SNAP! Thread parts on A1. Shaft A keeps turning.
    The mill loses £250. The bill travels:
      Mill      ->  Strutt    £250  insured frames
      Strutt    ->  You       £150  layer £0-£150, at its limit
      You       ->  Horrocks  £100  layer £50-£150, at its limit
      Horrocks  ->  Strutt    £100  layer £0-£100, at its limit (full circle!)
      Strutt    ->  You        £50  layer £300-£550 (full circle!)
    At rest: You £100 + Strutt £150 = £250
    You and Strutt bought back your own disaster.

Whoever has most cash after six shifts wins.

## Playing

    stet build
    tmp/main                        # a new mill
    tmp/main --seed 1               # the same mill and the same luck each time
    yes clerk | tmp/main --seed 1   # watch your clerk play the game above

| When you're asked | Type | To |
|-|-|-|
| for bids | `60 - 45 80` | bid that much a shift for each frame, skipping the second |
| to buy cover | `A 100 300` | get quotes for the part of your bills from shaft A between £100 and £300 |
| for a seller | `murray` or `m` | take that quote |
| to sell cover | `35` | offer it for £35 a shift |
| anything | `clerk` or `pass` | follow your clerk's advice, or do nothing |
| anything | `help`, `mill`, `contracts` or `quit` | see the rules, the frames or who covers whom, or leave |

Your clerk can do sums but can't read people. If a rival bids high for a frame, or is keen to buy
cover, ask yourself what it has seen.

## What's proved

- For every breakdown, the cash that the insurers lose plus the unpaid remainder is exactly the value
  of the frames that stopped.
- No contract pays above its limit for a breakdown, even when cover runs in a circle.
- Each contract owes exactly its layer of its buyer's bills, and every bill comes to rest.
- Nobody profits from a breakdown or pays more than they have. Nobody leaves the mill or a buyer
  short while they still have cash.
- The insurers' total cash changes only by the mill's premiums and the losses that they pay.
- Two games with the same public record, in which an insurer has made the same inspections, get the
  same bids, quotes, requests and choices of seller from it. That the game asks the right insurer for
  each decision is only tested.

These cover the calls that finish. That the game doesn't crash is only tested, by whole games of
sensible and of random answers. Overflow, indexes and the legality of a deal are checked as it runs.

## What's only tested

- A circle carries no more than it must, and a failing insurer pays its debts in the right order.
  Both are compared with slow models, on generated tangles of cover.
- The printed journey adds up to where the bill came to rest.
- Auctions, who pays each premium, ruin, the winner, the odds, the opponents' judgment and the
  reading of your answers.

## The code

In src/, `journey` and `settlement` work out who bears a bill. `market` holds all that's public and
`secrets` all that isn't. `odds` and `pricing` are the computer insurers, `game` runs the week, and
`play`, `answers`, `screens` and `story` talk to you. The rules of play are in src/help.txt, and the
fine print is in NOTES.md.
