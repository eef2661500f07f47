# Chips at the Bus Window

This is a street-selling contest for the terminal. You sell plantain chips to nine buses that creep through three traffic lights, against three computer rivals called Mansa, Kofi and Tunde.

Each sale takes three visits to a window: you make an offer, hand over the bag, and collect the money. You walk 2 paces a turn and a bus drives 3, so only a red light lets you catch up. You can also pay a rival a cut to be your *runner*, who collects for you. Each bag that you hand over costs you 3 coins, whether or not you're paid. When the last bus has gone, the fullest purse wins.

## Your first sale
Build the game and start it. A seed gives the same contest each time, and without one you get a new contest.

    stet build
    tmp/main --seed 2

Type `wait 11` to let the second bus arrive. After some news of the rivals, you see this board:

```
Turn 11 of 111      You 0   Mansa -3   Kofi 0   Tunde 0
                   RED 7                green 2                RED 4
     [B 1 2 3>      |           [A t 2 3> :                     |
____________@_______________________T_________________K________________
            M
0    '    10   '    20   '    30   '    40   '    50   '    60   '    70
      Pays  Fumbles  Offer        Hand         Collect
Bus B stops at 14-18 (t13-18); gone by t37
  B1    14        6  t12 at 12    t14 at 14    t20 at 21
  B2    13        5  t12 at 14    t14 at 16    t19 at 20
  B3     9        2  NOW          t15 at 18    t17 at 19
```

You're the `@`, and your rivals are `M`, `K` and `T`. The table says that the passenger at window B1 pays 14 coins, and fumbles for 6 turns to find them. You could make your offer there on turn 12, at 12 paces down the road.

Now type these lines, one at a time. Each reply includes the line on its right.

| You type | The game says |
|-|-|
| `B1` | `Turn 12: You offered chips to B1.` |
| `B1` | `Turn 14: You handed a bag to B1.` |
| `ask B1` | `Tunde: "I can be there on turn 22. Call it 4."` |
| `hire tunde B1 4` | `Turn 15: Tunde agreed to collect at B1 for you, for a cut of 4.` |
| `wait 8` | `Turn 22: Tunde collected 14 from B1, kept 4 and gave you 10.` |

After paying for the bag, you have 7 coins.

## Commands
| Type | To |
|-|-|
| `B1` or `chase B1` | go to meet that window, and take the next step when and where the table says |
| `offer B1`, `hand B1`, `collect B1` | take that step at once, from within 1 pace, even if it leads nowhere |
| `walk 40`, `wait 5` or an empty line | walk to a place, or stand still |
| `ask B1` | hear each rival's price for collecting your money |
| `hire tunde B1 4` | bid a cut |
| `accept B1` | agree to collect for a rival who has called you |
| `look`, `help`, `quit` | see the board, see the commands, or leave |

Asking, hiring and accepting work at any distance. They take no time, and nor does a command that's refused.

## Playing well
**Follow the table.** A passenger takes the bag 2 to 8 turns after your offer, and then the offer lapses at no cost. The table and a chase get as far through a sale as you could, if you did nothing else and no rival got in first, so a chase may pass up an early chance to deal. "Can't catch" means that no way of walking and waiting gets you through that step.

While your offer stands, "can't catch" only goes by that offer. You can let it lapse and make another, which may get farther. With `--seed 1`, `wait 21` and `offer C2` bring "can't catch", and yet `walk 28`, `C2`, `C2` and `C2` then collect 8 coins.

**Hire early.** Once you can't catch up, the rivals know it, and they ask a hard price and won't haggle. They also want up to 3 coins more while your purse is fuller than each of theirs. A bid below the asking price may be taken, or may offend the rival and put the price up. Bidding the last price that you heard never offends. If the price has moved since then, you may hear "Things have changed" and the new price, and can bid again.

**Book a runner before you risk a bag.** You can `ask` wherever the table shows a handover that you can make, even before your offer. While your offer stands, `hire` books the rival, who names a deadline for the handover. A window has one booking at a time, and you may hold bookings at several. No money moves when you book, but if you miss the deadline, you pay the whole cut from your purse.

**Keep your word.** Rivals also call on you to collect for them, for a cut. A *promise* is an accepted call that you can still collect, or a booking whose deadline you can still make. If `hire` or `accept` would make a promise that can't be kept along with one that you hold, you're warned first. Type the same command again straight away if you mean it.

The warning has two limits. It only checks pairs, so three promises may still be too many. And where there's no warning, some way keeps both promises, but it may not be the one in the table, since each row, like a chase, goes by just its own window.

NOTES.md has the finer rules.

## What's proved
These rules are proved of the game's moves, and of the prices and routes that it works out. Getting from the line that you type to the right move, and from there to what's printed, is only tested.

**Selling**
- A step of a sale is only taken within one pace of the window. From there, a step that's due is never refused, and no other is taken in its place.
- An offer needs a hungry passenger with no other offer standing. The same seller hands the bag over 2 to 8 turns later. After the fumbling, the runner can collect, or the seller if there's no runner. Nothing changes a sale that's been paid for.
- In a turn, each seller walks at most two paces, or stands still and deals at one window. Hiring, accepting and a refused step move nobody and take no time.
- You can really walk the route that's worked out for the table and a chase, if no rival gets in first. No other route gets through more steps, or through as many with an earlier next step, unless you let your offer lapse and make another. If you can make a booking's deadline, the route takes the earliest handover instead.

**Runners**
- A collection pays the runner exactly the agreed cut and the seller exactly the rest. The only other money that moves is the cost of each bag, and the cut of a booking that you miss. The runner and the cut never change while an agreement stands, whatever happens to the purses.
- You only get a runner by bidding, at the cut that you bid. You only become one by accepting a call, at the cut that was last shouted. You can reach the money of any one open call, if you drop everything else.
- A rival collects on the turn that they'd have quoted as they agreed, whatever anyone else does, unless you miss a booking's deadline.
- A booking needs a bid of yours, a standing offer and a window with no other booking, and it moves no money. Its deadline is the one that the rival would have quoted, which is the last turn of your offer on which a handover has the money ready for them. When you book, you can make it if you drop everything else.
- If you meet the deadline, the runner collects for the same cut. If you miss it, you pay them the whole cut once, and they drop that appointment and no other.
- Two promises are found to clash exactly when you could keep either but not both, and of several clashes, the first window's is found. A `hire` or an `accept` that's checked never leaves you with a new promise that clashes. A warning only comes for a clash, and changes nothing in the contest.

**Prices**
- A rival who has time to collect has a price, which is never the bag's whole price. They take a bid of that price, though before the handover your offer has to stand, and you may be warned of a clash first. While it's below the last price that they named you for the window, they take no bid above it.
- A rival bargains hard exactly when the seller couldn't reach the money even by dropping everything else. Before the handover, that means that no route would finish the sale, going by your offer if it stands. All else being equal, they then ask for more and won't haggle.
- Only a bid of yours offends a rival, and only over that window. Bidding at least the last price that they named for it never does. "Things have changed" is only said to such a bid, or to one above a price that has fallen. It offends nobody, and names the price that they'd now ask.
- You lead exactly when your purse is fuller than each rival's. For the same collection, with the money ready on the same turn, the purses only affect a price if you're the seller and you lead. The price and the least that the rival would settle for then rise by 3 coins, or by as many as a cheap bag has room for. The appointment and the deadline don't change.

**Traffic and crashes**
- Buses keep apart, never reverse, drive at most 3 paces a turn and never run a red light.
- No seed and no input makes the program crash, and every command comes to an end. This leaves out running out of memory, and assumes what Stet's own libraries claim. No rule relies on a check at run time.

## What's only tested
- Reading commands is only tested, and so is all that's printed. So is how `chase`, `walk` and `wait` play out over several turns, what interrupts them, and that a chase does what the table says.
- Tests check that a route starts from the step that's due, that its later steps are the earliest too, and that its places are the farthest down the road. They compare the table with a model that tries every turn and place.
- They check where you can ask and book, and which refusal you get elsewhere. They check that `ask` tells you the price that a bid would be judged by, and that a quote before the handover goes by the offer and handover in the table, whatever the purses are.
- They check the exact size of a cut that's asked or shouted, and which bids below a friendly price are taken, including a leader's.
- They check that a refusal comes instead of a warning, and that the search for a clash is only skipped when you've just typed the same command. They compare the warnings with a model that tries every way of walking, waiting and dealing.
- What rivals choose to do is only tested: which sales they start, when they call you or stop calling, whom they hire, and when they go after the money themselves.
- That all the buses get through, so that working out the day's traffic comes to an end, is only tested too.

`stet prove` checks the proofs, and `stet test --scripts` runs the tests. The tests that play the game by typing at it are in src/session.tests and src/play/.
