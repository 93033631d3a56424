# Reviews

## 2027-01-09, of 4e07ba8

### What I tried
- Over 10,000 whole games through the built program, against a model written apart from the code. The
  players followed the clerk, inspected, answered at random, built circles, only sold, or asked the
  highest prices. Cash, fees, lapses, levies, resting places, ruins and the tables' odds and losses
  all agreed. Nothing panicked, and no game took a second. One bill went round 166 times.
- Odd answers (tabs, CR, NUL, look-alike letters, huge numbers, no last newline), inspecting twice and
  at each kind of question, 200,000 refusals, extreme seeds, a terminal with Ctrl-D, a closed input,
  and the game piped into itself. All were handled well.

### Bugs
**1. The clerk advises, and opponents sign for, cover that can't leave its buyer better off in any
outcome.** The books stay right, but it can decide a game's cash by hundreds of pounds.

- Input: `yes clerk | tmp/main --seed 560`. On Saturday, the last shift, your levy on shaft B is £0,
  and Horrocks quotes £50 for `B 150 200`, a layer that pays at most £50.
  - Right: the clerk doesn't take that quote. At best you get your £50 back, and otherwise you lose
    it. There's no levy to save, and no later shift.
  - Seen: `clerk (takes Horrocks)`, and `You sign with Horrocks at £50 a shift.` The shaft hums.
- Input: `{ yes pass | head -n 22; echo 300; yes pass; } | tmp/main --seed 841`. On Saturday,
  Horrocks wants £0-£300 of shaft C, where its levy is already £0, and you ask the whole £300.
  - Right: `Horrocks keeps the risk.`, for the same reason. It would end with £395, and you £600.
  - Seen: `Horrocks signs with you at £300 a shift.` It ends with £95, and you £900.
- A player who does nothing but ask each layer's whole limit got such a deal in 24 of 1,500 games.
  One who follows the clerk was advised into one in 1 game of 2,000.

### For the owner to decide
1. **Should an opponent ever pay a layer's whole limit as its premium?** They also do when it saves
   some levy, which isn't a sure loss for them, but can't lose you money on that layer. Asking the
   whole limit every time got at least one deal in 270 of 1,500 games. In
   `{ yes pass | head -n 24; echo 600; yes pass; } | tmp/main --seed 9`, Horrocks pays £600 for
   £100-£700 on Saturday. You win by £1,200 to £889, where it would have won by £1,189 to £600.
2. **Should "Worst loss" warn of two more ways to lose more?** Neither the help nor README.md's
   "Playing" gives them. Each example is from `yes clerk`.
   - Opponents deal with each other after you last saw the figure. Seed 1636, Friday: your worst on A
     is £0, Horrocks then buys from Murray, and you lose £100 there. Shaft B then ruins you.
   - Your seller's own premiums leave it short. Seed 245, Friday: your worst on B is £608, and you
     lose £650, with no lapse, levy or earlier breakdown.
3. **Are the ways that the help does give acceptable?** With all ways together, a player who follows
   the clerk loses more than "Worst loss" in about 1 game in 20. Seed 863, Tuesday: your worst on B
   is £50, your seller is drained on A, and you lose £250.
4. **Should the game warn you before the bell that your cover will lapse?** No table says so.
   - `yes clerk`, seed 187, Friday: your table shows a levy of £0 on C. Your cover there lapses, and
     you pay £350.
   - The inspector's fee can cause it. Seed 172, answering `2 38 - -`, `inspect B4`, `A 0 350`,
     `strutt`, `A 400 450`, `horrocks`, `pass`, `309`, `231 - 46 106`, `1`, `B 0 250`, `clerk`,
     `inspect B3`, `B 0 450`, `clerk`, `pass`, `- 47 64 25`, `1`, `61`, `C 0 900`, `murray`,
     `inspect A3`, `pass`, `1`: the £900 layer lapses. Without the last inspection, it doesn't.
5. **Who gets a ruined opponent's £6?** This is NOTES.md's first open question. Seed 9, 23 passes and
   `inspect A2`: Horrocks, who leads and is your last opponent, gets all £18. The ticket says £6.

## 2027-01-09, of 5b34110

### What I tried
The review above checked the books, so I looked at the story, the decisions, the secrets and the luck.
- 8,000 whole games through the built program, against a separate model. In 48,523 journeys, the
  steps, folded laps, "at its limit" and "bought back" were right. So were tied bids and the winners.
- The clerk's bids and prices against its own averages, and each choice of seller against the others.
- 600 pairs of weeks with the same moves and different frames inspected. The opponents never differed.
- 4,000 games without inspections print what they did before the inspector, but for the opening line.
- On 2,000 seeds, the luck was the same however I played, and matched the help's percentages.
- Forms of `--seed`, a 50 MB answer, a folder as input and a full output device.

### Bugs
I found no new one. The bug above is still there (seed 560).

### For the owner to decide
1. **Should the figures count the premiums that the bell is about to pay?** NOTES.md says that they
   use "cash as it is now". So a seller that's about to be paid looks unable to pay, and selling it
   cover looks free. The help and README.md don't warn of that.
   - `yes clerk | tmp/main --seed 165`. On Wednesday, Horrocks wants £0-£350 of shaft B. You're told
     that selling takes your average loss "from £172 to £170" and your worst "from £541 to £541", and
     the clerk asks £50, against £210 and £215. With the bell's premiums counted, they go from £90 to
     £159 and from £232 to £500. B jams, and you start Thursday with £109. Pass, and you have £409.
   - In 2,000 games of following the clerk, 470 of its 5,999 sales looked worth their premium, but
     weren't on average once the bell's premiums and levies were counted.
2. **Should a bid allow for winning several frames?** NOTES.md says that it supposes one. In seed 7,
   the clerk's first bids win all of A for £283 a shift, with a levy of £350: a sure loss, unless you
   then buy cover. Winning for less than the levy came up for the clerk in 248 of 2,000 games, and
   for an opponent in 768.
3. **Should a buyer sign for a premium that, by its own figures, it can never get back?** This is
   wider than the bug above: the premium is under the limit, but the buyer reckons that the seller
   can't pay that much. `yes pass | tmp/main --seed 733`, Wednesday: Horrocks pays £209 a shift to
   Strutt, who has £180, with no levy to save. Only the cash that it overlooks (question 1) makes
   that worth anything. It came up in 10 of 2,000 games of passing.
4. **Should the clerk never advise a layer that you've asked for before?** NOTES.md gives that rule
   only for opponents, but it holds for the clerk too, all week. In
   `{ yes clerk | head -n 22; echo A 800 850; } | tmp/main --seed 315`, it says "passes" on Thursday,
   having asked for that layer on Tuesday. Ask for it yourself, and it "takes Strutt" at £11. The sums
   are small, and it came up in 89 of 2,000 games.
