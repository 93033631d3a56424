# Insuring the Spinning Mill

This is a risk-trading game for the terminal. You and three computer insurers bid to cover a mill's
twelve spinning frames, where one snapped thread can stop all four on a shaft. Each of you has
privately inspected three frames. Between shifts you sell one another layers of cover, so a bill
that you pass on may come back to you. Everyone starts with £600, whoever can't pay a bill is
ruined, and whoever has most cash after six shifts wins.

## A first morning

Run `stet build`, and then `tmp/main --seed 1`. A seed gives the same mill and the same luck each
time, and without one you get a new mill. These excerpts have your answer after each question.

You start by bidding a premium for each shift. The lowest bid insures that frame.

    > Your premiums a shift (- skips a frame), clerk (bids 85 66 66 48) or pass?
    80 - - 45
    The bids are opened.
      A1  You win at £80      (Strutt £81, Horrocks £111, Murray £151)
      A2  Strutt wins at £64  (Murray £80, Horrocks £85)
      A3  Strutt wins at £63  (Murray £80, Horrocks £85)
      A4  You win at £45      (Strutt £46, Murray £58, Horrocks £90)

Your frames are worth £400, and each shift the mill levies half of what you keep above £300 on a
shaft. So you buy a layer of cover, which pays the part of your bills between £100 and £400.

      Shaft  Net premiums  Levy  Average loss  Worst loss  Your cover
      A              £125   £50          £101        £400
    > A layer (such as A 100 300), clerk (asks A 200 350) or pass?
    A 100 400
    > A seller's name, clerk (takes Strutt) or pass?
    strutt
    You sign with Strutt at £113 a shift.
    > A layer (such as A 100 300), clerk (passes) or pass?
    pass

Strutt wants cover too, and you sell it some. Then the shift runs, and you see where the bill went.

    Strutt wants cover for £200-£450 of its bills from shaft A.
    > Your premium a shift, clerk (asks 68) or pass?
    68
    Strutt signs with you at £68 a shift.
    SNAP! Thread parts on A1 and A4. Shaft A JAMS, and every frame on it stops.
    The mill loses £800. The bill travels:
      Mill    ->  You     £400  insured frames
      Mill    ->  Strutt  £400  insured frames
      You     ->  Strutt  £300  layer £100-£400, at its limit
      Strutt  ->  You     £250  layer £200-£450, at its limit (full circle!)
    At rest: You £350 + Strutt £450 = £800
    You bought back your own disaster.

## Other things to type

At any question, `clerk` follows your clerk's advice, `pass` does nothing and `quit` leaves. `help`
prints the rules, `mill` the frames, `contracts` who covers whom and `levy` the levies. When you're
asked for bids or a layer, `inspect B3` shows you that frame. You may do that once a day, for £18
that your opponents share.

## How far to trust your clerk

Your clerk can do sums but can't read people. If a rival bids high, or is keen to buy cover, ask
yourself what it has seen. The clerk never bids less than a frame's average loss, but each bid
supposes winning just that frame, so winning several can bring a levy that the bids don't pay for.

"Worst loss" is the most that one breakdown of that shaft would cost you as things stand, apart from
your levy. It counts each opponent's cash as its spare cash (its cash plus its net premiums) less
its levies on all three shafts, or £0 if that's negative. Later deals, even between opponents, can
raise it. You can also lose more if cover lapses, or if your seller runs out of cash on another
shaft.

## What's proved

These proofs are about the game's own books, and not about how it reads or prints them.

- **Breakdowns.** What the insurers bear, plus what goes unpaid, is exactly what the mill lost.
  Every bill comes to rest. Each contract owes exactly its layer and never pays above its limit,
  even in a circle. Nobody profits, pays more than they have or leaves a bill unpaid while they
  still have cash.
- **Ruin.** A breakdown ruins just those who leave a bill unpaid, and after that shift they have no
  cash, business or turns. The winners are the richest of the rest.
- **Money.** The insurers' total cash changes only by the mill's premiums, the losses that they bear
  and the levies that they pay.
- **Trading.** A frame goes to a lowest bid, unless all are above its value. Nobody signs for a
  premium above their spare cash, and if nobody's spare cash is negative, no cover lapses.
- **Levies.** An insurer pays half of what it keeps above £300 on each shaft, or all the cash that
  it has left. Paying ruins nobody, and signing for cover raises nobody's levy as things stand.
- **The inspector.** You pay £18 just when you're shown a frame that you hadn't seen, at most once a
  day. He finds its true condition, and your opponents see only the fee.
- **The computer insurers.** An opponent's decisions depend only on the public record and its own
  inspections. By their own figures, neither it nor the clerk bids below a frame's average loss, or
  takes a quote that couldn't leave the buyer better off.

## What's only tested

- An auditor that shares no code with the game reads whole games, and checks what's printed against
  its own books. That covers the journeys and the warnings of lapses, that a shift pays its premiums
  and settles each shaft just once, and that play stops when it should.
- Slow models check which cover lapses, that a levy never needs rounding, the order in which a
  failing insurer pays, that a circle carries no more than it must, and who bought back their own
  disaster.
- "Worst loss" is compared with what each breakdown really costs, in generated markets.
- Examples check the reading of your answers, tied bids, the luck, the odds and the prices. Nothing
  proves that the clerk's advice is good.
- Overflow, indexes and that each deal is legal are checked as the game runs, and a failed check
  stops it. Whole games of sensible and random answers test that it never crashes or hangs.

That nothing secret is written in the public record rests on reading the code.

## The code

In src/, `market` holds the public record and `secrets` all that's hidden. `journey` and
`settlement` work out who bears a bill, `odds` and `pricing` are the computer insurers, and `game`
runs the week. `play`, `answers`, `screens` and `story` talk to you. The rules of play are in
src/help.txt, and the fine print is in NOTES.md.
