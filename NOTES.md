# Notes

## Open questions
None.

## Rules that must always hold
1. What the insurers finally bear, plus what goes unpaid, is exactly what the mill lost.
2. No contract pays above its limit, even when cover runs in a circle.
3. My opponents decide from their own inspections and public events, and nothing else, so never from
   which frame I inspected or what I found.
4. Every bill comes to rest, and the journey that I'm shown is the one that the money took.
5. Nobody profits from a breakdown. Nobody pays more than they have, for a bill or for premiums, or
   leaves a bill unpaid while they still have cash.
6. Money is never made or destroyed. The insurers' total cash changes only by the mill's premiums,
   the losses that they bear and the levies that they pay.
7. Whoever leaves a bill unpaid is ruined, and does no more business after that shift.
8. Nobody signs for a premium that's above their spare cash. If everyone's is zero or more at the
   bell, no cover lapses.
9. I'm warned of exactly the cover that I'd lose if the bell rang then.
10. An insurer pays, for each shaft, exactly half of what it keeps there above £300, or all the cash
    that it has left. A levy never ruins anyone.
11. Buying cover never raises anyone's levy as things stand, and selling it never changes the
    seller's. A lapse at the bell can still raise one.
12. I'm charged for an inspection just when I'm shown a frame that I hadn't seen, at most once a day,
    and what I'm shown is true.
13. If nothing is signed, inspected or lapses after my table of risks, the shift's first breakdown
    costs me no more than that shaft's "Worst loss".
14. Neither the clerk nor an opponent takes a quote that, by its own figures, can't leave it better
    off.

## Other rules
src/help.txt gives the main rules of play. This is the fine print.

### The week
- A frame is worth £100 to £300. A breakdown doesn't change its condition.
- Cash, opened bids and quotes, contracts and breakdowns are public. Only the frames' conditions, and
  who has inspected which, are secret. Two insurers may have inspected the same frame.
- The first turn moves round the table each day, and whoever is earlier in the turn wins a tied bid.
- The game ends early if you're ruined or all your opponents are. Insurers with equal cash share
  the win.
- The end of the input quits the game. Nothing is saved.

### Bids and cover
- A premium is at least £1, and at most the frame's value or the layer's limit.
- A frame with no insurer is put up for bids again each morning.
- Layers begin and end at multiples of £50, and go no higher than the shaft's whole value. A buyer's
  layers on one shaft can't overlap. It needn't insure any frame there to buy one.
- Each day you have one turn to buy cover, with three calls for quotes, and an opponent has one call.
- A buyer may take any quote up to its spare cash, or none. Spare cash counts the contracts as they
  stand, even those that will lapse, and may be below zero.
- All quotes are shown, and "Its cash" is the seller's cash in hand. If you name a seller that you
  can't afford, you're told what you have to spare and asked again, on the same call.

### The inspector
- The fee comes from your cash at once, whatever your spare cash, so it can make your cover lapse.
  The opponents who aren't ruined share it equally. Their prices may move with that cash, but it
  draws on none of the seed's luck. The clerk and the opponents never inspect.
- After an inspection, the frame counts as one that you saw at the start, and all that led up to the
  question is worked out and shown again: its heading, table, reminder or warnings, and advice.
- A refused inspection costs nothing, doesn't use the day's one, and repeats just the question. You're
  told the first of these that applies: it isn't a question for bids or a layer, you didn't name one
  frame, you've seen it, you've had today's inspection, or you have less than £18.

### Premiums and lapses
- Premiums are netted at the bell. An insurer's purse is its cash, plus the mill's premiums, plus
  those of all the cover that it has sold and that hasn't lapsed. Each contract's premium is taken
  from its buyer's purse, on shafts A, B and C, oldest first. The first that the purse can't meet
  lapses for good, and it all starts again without that one, until all that are left can be paid.
- Lapses are told in the order that they happen. You're warned of your own in that order, just before
  the question for a layer or for your premium on one, but not when only the question is repeated.

### The levy
- What an insurer keeps on a shaft is the whole value of the frames that it insures there, less each
  part of that amount which lies in a layer that it has bought there. A seller's cash plays no part,
  and nor does cover that the insurer has sold.
- Levies are paid after the premiums and lapses, and before any shaft runs: on shafts A, B and C, and
  on each in the order of the "Cash:" line. Each one that's due is told, even if none of it is paid.
  What can't be paid is forgiven, and isn't part of the mill's unpaid loss.
- The tables show the levy that's due as things stand, even if the insurer couldn't pay it all, or its
  cover is about to lapse. Net premiums and spare cash leave it out. You're reminded of it before the
  question for bids, but not when only the question is repeated.

### Breakdowns and ruin
- All of a shaft's snaps in one shift are one breakdown. Shafts are settled in the order A, B, C.
- A layer measures all that its buyer is billed for one breakdown of one shaft, including bills under
  cover that the buyer has sold. Its limit is for that breakdown, however often the bill comes round.
- An insurer that's short pays the mill first, and then its contracts, oldest first. Its own cover
  still pays on all that it was billed. What it can't pay under a contract goes back to the buyer.
- The "unpaid remainder" is what the mill doesn't get: the claims that a frame's own insurer can't
  meet, and the loss on any frame that nobody insures.
- An insurer has "bought back its own disaster" if passing bills on made its own bills larger. Just
  paying for the frames of someone who covers it doesn't count.
- Having no cash isn't ruin. A ruined insurer's policies and contracts last to the end of that shift.

### The clerk and the opponents
- They learn from snaps and quiet shifts, but draw no conclusions from anyone's prices. How much they
  dislike risk goes by their cash in hand.
- All their figures for losses count the others' cash as README.md says for "Worst loss", without the
  bid or deal that's being weighed. They take one shaft at a time, suppose no lapses, and suppose
  that the insurer itself pays every bill in full, so a worst loss can be more than you have.
- Those figures leave out the insurer's own levy. But when it bids, picks a layer or chooses a seller,
  it counts the change in that levy for one shift, pound for pound, before any markup. A seller's own
  levy plays no part in its quotes.
- A bid's floor is the frame's average loss by that bidder's own odds, rounded up to a whole pound.
  You may still bid £1.
- A buyer chooses among the quotes that it can afford, and allows for a seller that may not be able to
  pay. Spare cash sets no limit on which layer it asks for, or on its prices.
- It passes over a quote unless the premium is less than the most that it could save in one shift.
  That's the largest cut in its loss over all the ways that the shaft can stop, plus the levy that it
  saves. A quiet shift counts as a cut of £0. You may still take such a quote.
- No opponent asks for the same layer twice, and the clerk never advises one that you've asked for
  that week. Once a call for quotes has come to nothing, the clerk advises no more layers that day,
  unless you then sign for one or inspect a frame.
