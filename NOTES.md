# Notes

## Open questions
None.

## Rules that must always hold
1. What the insurers finally bear, plus what goes unpaid, is exactly what the mill lost.
2. No contract pays above its limit, even when cover runs in a circle.
3. My opponents price risks from their own inspections and public events, and nothing else.
4. Every bill comes to rest, and the journey that I'm shown is the one that the money took.
5. Nobody profits from a breakdown or pays more than they have, and nobody leaves a bill unpaid
   while they still have cash.
6. Trading never makes or destroys money.
7. Whoever leaves a bill unpaid is ruined, and does no more business after that shift.
8. Nobody signs for a premium that's above their spare cash.
9. If everyone's spare cash is zero or more at the bell, no cover lapses.
10. Paying premiums never makes or destroys money, and leaves nobody below £0.
11. An insurer pays, for each shaft, exactly half of what it keeps there above £300, or all the cash
    that it has left. A levy never ruins anyone.
12. Buying cover never raises anyone's levy as things stand, and selling it never changes the
    seller's. A lapse at the bell can still raise one.
13. The insurers' total cash changes only by the mill's premiums, the losses that they bear and the
    levies that they pay.
14. I'm charged for an inspection just when I'm shown a frame that I hadn't seen, at most once a day,
    and what I'm shown is true.
15. My opponents' decisions never depend on which frame I inspected, or on what I found.
16. If nothing is signed, inspected or lapses after my table of risks, the shift's first breakdown
    costs me no more than that shaft's "Worst loss".
17. Neither the clerk nor an opponent takes a quote that, by its own figures, can't leave it better
    off.
18. I'm warned of exactly the cover that I'd lose if the bell rang then.

## Other rules
src/help.txt gives the main rules of play. This is the fine print.

- The "unpaid remainder" is what the mill doesn't get: the claims that a frame's own insurer can't
  meet, and the loss on any frame that nobody bid for. What a seller of cover can't pay goes back to
  the buyer, and not straight to the mill.
- A layer measures all that its buyer is billed for one breakdown of one shaft, including bills under
  cover that the buyer has sold. That is what lets cover run in a circle.
- A limit is for one breakdown, however many times the bill comes round. The next breakdown starts
  afresh.
- Cash, opened bids and quotes, contracts and breakdowns are public. Only the frames' conditions, and
  who has inspected which, are secret.
- Everyone starts with £600. A frame is worth £100 to £300.
- Two insurers may have inspected the same frame. A breakdown doesn't change a frame's condition.
- An inspection costs £18 of your cash at once, whatever your spare cash, so it can make your cover
  lapse at the bell. The opponents who aren't ruined share it equally: £6 each for three, £9 each
  for two, or £18 for one. Their prices may move with that cash, but it draws on none of the seed's
  luck.
- After an inspection, the question's heading, table and advice are worked out and shown again. The
  frame then counts as one that you saw at the start. The clerk and the opponents never inspect.
- A refused inspection costs nothing, doesn't use the day's one, and repeats just the question. You're
  told the first of these that applies: it isn't a question for bids or a layer, you didn't name one
  frame, you've seen it, you've had today's inspection, or you have less than £18.
- Once a call for quotes has come to nothing, the clerk advises no more layers that day, unless you
  then sign for one or inspect a frame.
- The first turn moves round the table each day, and whoever is earlier in the turn wins a tied bid.
- A premium is at least £1, and at most the frame's value or the layer's limit.
- A bid by the clerk or an opponent is raised to at least the frame's average loss, by that bidder's
  own odds, rounded up to a whole pound. You may still bid £1.
- A frame with no insurer is put up for bids again each morning.
- Layers begin and end at multiples of £50, and go no higher than the shaft's whole value.
- A buyer's layers on one shaft can't overlap. It needn't insure any frame there to buy one.
- Each day you may call for quotes three times, and an opponent once. No opponent asks for the same
  layer twice, and the clerk never advises a layer that you've asked for that week.
- Spare cash counts the contracts as they stand, even those that will lapse, and may be below zero.
- A buyer may take any quote up to its spare cash, or none. The clerk and the opponents choose among
  those, and allow for a seller that may not be able to pay. Spare cash plays no part in which layer
  they ask for, or in their prices.
- The clerk and the opponents pass over a quote unless its premium is less than the most that it
  could save them in one shift. That's the largest cut in their loss, by their own figures, over all
  the ways that the shaft can stop, plus the levy that it saves. A quiet shift counts as a cut of £0.
  You may still take such a quote.
- All quotes are shown. If you name a seller that you can't afford, you're told what you have to
  spare and asked again, on the same call.
- The clerk's and the opponents' figures for their own losses suppose that they pay every bill in
  full, so a worst loss can be more than you have.
- Those figures, "Worst loss" among them, take one shaft at a time, suppose no lapses and leave out
  the insurer's own levy. They count each other insurer's cash as its spare cash less its levies on
  all three shafts, or £0 if that's negative. Those are taken as things stand, without the bid or
  deal that's being weighed.
- "Its cash" in the table of quotes, and how much an insurer dislikes risk, go by cash in hand.
- Opponents learn from snaps and quiet shifts, but draw no conclusions from anyone's prices.
- Premiums are netted at the bell. An insurer's purse is its cash, plus the mill's premiums, plus
  those of all the cover that it has sold and that hasn't lapsed. Each contract's premium is taken
  from its buyer's purse, on shafts A, B and C, oldest first. The first that the purse can't meet
  lapses, and it all starts again without that one, until all that are left can be paid.
- A lapse is final. Lapses are told in the order that they happen.
- Just before the question for a layer, or for your premium on an opponent's layer, you're warned of
  each contract that you bought and that would lapse if the bell rang now, in the order of lapsing.
  The warnings come again with the table after an inspection, but not when only the question is
  repeated.
- What an insurer keeps on a shaft is the whole value of the frames that it insures there, less each
  part of that amount which lies in a layer that it has bought there. A seller's cash plays no part,
  and nor does cover that the insurer has sold.
- Levies are paid after the premiums and lapses, and before any shaft runs: on shafts A, B and C, and
  on each in the order of the "Cash:" line. Each one that's due is told, even if none of it is paid.
- A levy isn't a bill. What an insurer can't pay of one is forgiven, and isn't part of the mill's
  unpaid loss. Net premiums and spare cash leave levies out.
- The tables show the levy that's due as things stand, even if the insurer couldn't pay it all, or its
  cover is about to lapse.
- When the clerk or an opponent bids, picks a layer or chooses a seller, it counts the change in that
  same figure for one shift, pound for pound, before any markup. A bid supposes that it wins that
  frame alone. A seller's own levy plays no part in its quotes.
- The reminder of the levy comes before each question for bids. When that's asked again, it's repeated
  only after an inspection.
- All of a shaft's snaps in one shift are one breakdown. Shafts are settled in the order A, B, C.
- An insurer that's short pays the mill first, and then its contracts, oldest first. Its own cover
  still pays on all that it was billed.
- An insurer has "bought back its own disaster" if passing bills on made its own bills larger. Just
  paying for the frames of someone who covers it doesn't count.
- Ruin comes from leaving a bill unpaid, not from having no cash. A ruined insurer's policies and
  contracts last to the end of that shift.
- The game ends early if you're ruined or all your opponents are. Insurers with equal cash share
  the win.
- The end of the input quits the game. Nothing is saved.
