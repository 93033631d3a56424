THE WEEK
  There are six shifts. Whoever has most cash after the last one wins.
  Shaft A starts on Monday, B on Tuesday and C on Wednesday.

THE FRAMES
  In each shift, a sound frame snaps a thread 4% of the time, a worn one 15% and
  a rickety one 40%. Half of all frames are sound, and a fifth are rickety.
  Each insurer starts by privately seeing one frame on each shaft.
  A snap stops its frame for that shift. It may also jam the shaft and stop all
  four: 30% of snaps do on A, 50% on B and 70% on C.

THE INSPECTOR
  When you're asked for bids or for a layer, type "inspect B3" to see any frame
  that you haven't seen, even on a shaft that hasn't started. You may do so once
  a day, and it uses no turn or call. Your tables and your clerk use what you
  find for the rest of the week.
  It costs £18 of your cash at once, whatever your spare cash, so it can leave
  you short for your cover. Your opponents get £6 each, and share the part of
  any that's ruined. They never learn which frame you saw, and never inspect.

BIDS
  The lowest bidder insures a frame for the rest of the week. It earns its bid
  every shift, and is billed the frame's value every time that the frame stops.
  The clerk and your opponents bid at least what they think that a frame loses
  on average. Each bid supposes winning just that frame, so winning several can
  bring a levy that the bids don't pay for.

COVER
  Before a shift, insurers ask one another for quotes on layers of cover.
  Buy "A 100 300", and whenever shaft A breaks down, the seller pays the part of
  your bills between £100 and £300. You pay the premium every shift from then on.
  Your bills include those under cover that you've sold, so a bill can come back
  to you. However often it does, that layer pays at most £200 a breakdown.
  Your spare cash is your cash plus your net premiums on all three shafts.
  Nobody may sign for a premium that's above their spare cash.
  Premiums are netted as each shift starts. Cover that its buyer can't pay for
  then lapses, and doesn't come back. Before you're asked for a layer or for
  your premium on one, you're warned of any of your cover that would lapse.

THE LEVY
  On each shaft, you keep the whole value of the frames that you insure, less
  each part of that amount which lies in a layer that you've bought there.
  Each shift, the mill levies half of what you keep above £300 on a shaft.
  Insure £800 of shaft A, and your levy is £250. Buy "A 300 550", and you keep
  £550, so it's £125. A layer above £800 wouldn't lower it. Cover that you've
  sold makes no difference, and nor does your seller's cash.
  Levies are paid after the premiums and lapses, before any shaft runs. If
  you're short, you pay all that you have and the rest is forgiven. That doesn't
  ruin you. Net premiums and spare cash leave the levy out.
  Type levy to see what everyone would owe as things stand.

RUIN
  An insurer that can't pay a bill is ruined and out of the game. What it can't
  pay goes back to whoever sent it, so look at a seller's cash before you buy.

YOUR CLERK
  The clerk works out averages from your inspections and the snaps so far, but
  never wonders why a rival bids so high, or is so keen to buy. You should.
  Its figures count each opponent's cash as its spare cash less its levies on
  all three shafts, or £0 if that's negative. That's as things stand, without
  the bid or deal that's being weighed. "Its cash" is a seller's cash in hand.
  "Worst loss" takes one shaft at a time. Later deals, even between opponents,
  can raise it. The loss can also be larger if cover lapses, or if a seller runs
  out of cash on another shaft. "Average loss" and "Worst loss" leave out your
  own levy, but the clerk's advice counts it.

AT ANY QUESTION
  mill       the frames, the odds and who insures what
  contracts  who covers whom
  levy       what each insurer keeps, and the levy on it
  clerk      do as the clerk advises
  pass       do nothing (so does an empty line)
  help       these rules
  quit       leave the game
