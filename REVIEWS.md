# Reviews

## 2027-01-09, of 4e07ba8

### What I tried
- Over 10,000 whole games through the built program, against a model written apart from the code. The
  players followed the clerk, inspected, answered at random, built circles, only sold, or asked the
  highest prices. Cash, fees, lapses, levies, resting places, ruins and the tables' odds and losses
  all agreed. Nothing panicked, and no game took a second. One bill went round 166 times.
- Odd answers (tabs, CR, NUL, look-alike letters, huge numbers, no last newline), inspecting twice and
  at each kind of question, 200,000 refusals, extreme seeds, a terminal with Ctrl-D, a closed input,
  and the game piped into itself. All were handled well.

### Bugs
**1. The clerk advises, and opponents sign for, cover that can't leave its buyer better off in any
outcome.** The books stay right, but it can decide a game's cash by hundreds of pounds.

- Input: `yes clerk | tmp/main --seed 560`. On Saturday, the last shift, your levy on shaft B is £0,
  and Horrocks quotes £50 for `B 150 200`, a layer that pays at most £50.
  - Right: the clerk doesn't take that quote. At best you get your £50 back, and otherwise you lose
    it. There's no levy to save, and no later shift.
  - Seen: `clerk (takes Horrocks)`, and `You sign with Horrocks at £50 a shift.` The shaft hums.
- Input: `{ yes pass | head -n 22; echo 300; yes pass; } | tmp/main --seed 841`. On Saturday,
  Horrocks wants £0-£300 of shaft C, where its levy is already £0, and you ask the whole £300.
  - Right: `Horrocks keeps the risk.`, for the same reason. It would end with £395, and you £600.
  - Seen: `Horrocks signs with you at £300 a shift.` It ends with £95, and you £900.
- A player who does nothing but ask each layer's whole limit got such a deal in 24 of 1,500 games.
  One who follows the clerk was advised into one in 1 game of 2,000.

### For the owner to decide
1. **Should an opponent ever pay a layer's whole limit as its premium?** They also do when it saves
   some levy, which isn't a sure loss for them, but can't lose you money on that layer. Asking the
   whole limit every time got at least one deal in 270 of 1,500 games. In
   `{ yes pass | head -n 24; echo 600; yes pass; } | tmp/main --seed 9`, Horrocks pays £600 for
   £100-£700 on Saturday. You win by £1,200 to £889, where it would have won by £1,189 to £600.
2. **Should "Worst loss" warn of two more ways to lose more?** Neither the help nor README.md's
   "Playing" gives them. Each example is from `yes clerk`.
   - Opponents deal with each other after you last saw the figure. Seed 1636, Friday: your worst on A
     is £0, Horrocks then buys from Murray, and you lose £100 there. Shaft B then ruins you.
   - Your seller's own premiums leave it short. Seed 245, Friday: your worst on B is £608, and you
     lose £650, with no lapse, levy or earlier breakdown.
3. **Are the ways that the help does give acceptable?** With all ways together, a player who follows
   the clerk loses more than "Worst loss" in about 1 game in 20. Seed 863, Tuesday: your worst on B
   is £50, your seller is drained on A, and you lose £250.
4. **Should the game warn you before the bell that your cover will lapse?** No table says so.
   - `yes clerk`, seed 187, Friday: your table shows a levy of £0 on C. Your cover there lapses, and
     you pay £350.
   - The inspector's fee can cause it. Seed 172, answering `2 38 - -`, `inspect B4`, `A 0 350`,
     `strutt`, `A 400 450`, `horrocks`, `pass`, `309`, `231 - 46 106`, `1`, `B 0 250`, `clerk`,
     `inspect B3`, `B 0 450`, `clerk`, `pass`, `- 47 64 25`, `1`, `61`, `C 0 900`, `murray`,
     `inspect A3`, `pass`, `1`: the £900 layer lapses. Without the last inspection, it doesn't.
5. **Who gets a ruined opponent's £6?** This is NOTES.md's first open question. Seed 9, 23 passes and
   `inspect A2`: Horrocks, who leads and is your last opponent, gets all £18. The ticket says £6.
