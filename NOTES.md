# Notes

## Open questions
SPEC.md is a short brief. These are the answers that the game takes for now.

- **What is the "unpaid remainder"?** What the mill doesn't get: the claims that a frame's own
  insurer can't meet, and the loss on any frame that nobody bid for. What a seller of cover can't
  pay goes back to the buyer, and not straight to the mill.
- **What does a layer measure?** All that its buyer is billed for one breakdown of one shaft,
  including bills under cover that the buyer has sold. That is what lets cover run in a circle.
- **Is a limit for one breakdown or for the whole game?** For one breakdown, however many times the
  bill comes round. The next breakdown starts afresh.
- **What is public?** Cash, opened bids and quotes, contracts and breakdowns. Only the frames'
  conditions, and who has inspected which, are secret.

## Rules that must always hold
1. What the insurers finally bear, plus what goes unpaid, is exactly what the mill lost.
2. No contract pays above its limit, even when cover runs in a circle.
3. My opponents price risks from their own inspections and public events, and nothing else.
4. Every bill comes to rest, and the journey that I'm shown is the one that the money took.
5. Nobody profits from a breakdown or pays more than they have, and nobody leaves a bill unpaid
   while they still have cash.
6. Trading never makes or destroys money.
