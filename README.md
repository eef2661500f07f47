# Chips at the Bus Window

A street-selling contest for the terminal. You sell plantain chips to nine buses that creep through three traffic lights, against Mansa, Kofi and Tunde. Each sale takes an offer, a handover and a collection at a window that keeps moving, and you can pay a rival a cut to collect for you. A bag costs you 3 coins whether or not you're paid. The fullest purse wins.

    stet build
    tmp/main            # a new contest
    tmp/main --seed 2   # the same contest each time

```
Turn 11 of 111      You 0   Mansa -3   Kofi 0   Tunde 0
                   RED 7                green 2                RED 4
     [B 1 2 3>      |           [A t 2 3> :                     |
____________@_______________________T_________________K________________
            M
0    '    10   '    20   '    30   '    40   '    50   '    60   '    70
      Pays  Fumbles  Offer        Hand         Collect
Bus B stops at 14-18 (t13-18); gone by t37
  B1    14        6  t12 at 12    t14 at 14    t20 at 21
  B2    13        5  t12 at 14    t14 at 16    t19 at 20
  B3     9        2  NOW          t15 at 18    t17 at 19
```

You're the `@`. You walk 2 paces a turn and a bus drives 3, so only a red light lets you catch up. The table says when and where you'd take each step if you chased just that window. "Fumbles" is how many turns the passenger takes to find the money.

The table and a chase get as far through a sale as you could, if you did nothing else and no rival got in first. So "can't catch" means that no way of walking and waiting gets you through that step, and a chase may walk on, or stand and wait, past a chance to deal. Of the ways that get that far, it takes the earliest offer, then the earliest handover, then the earliest collection, each at the place farthest down the road. `offer`, `hand` and `collect` don't wait: they take the step at once, even if it leads nowhere.

While your offer stands, the table and a chase go by that offer. So even if a row says "can't catch", you can let the offer lapse and make another, which may get farther. With `--seed 1`, `wait 21` and `offer C2` bring "can't catch", and yet `walk 28`, `C2`, `C2` and `C2` then collect 8 coins.

| Type | To |
|-|-|
| `B1` or `chase B1` | go to meet that window, and take the next step when and where the table says |
| `offer B1`, `hand B1`, `collect B1` | take a step now, from within 1 pace |
| `walk 40`, `wait 5`, or an empty line | walk to a place, or stand still |
| `ask B1` | hear each rival's price for collecting your money, before the handover or after it |
| `hire tunde B1 4` | bid a cut. Less than they ask may do, or may put the price up. While your offer stands, this books them |
| `accept B1` | answer a rival's call to collect for them |
| `look`, `help`, `quit` | see the board, see the commands, or leave |

For a first sale with `--seed 2`, type `wait 11`, `B1`, `B1`, `ask B1`, `hire tunde B1 4` and `wait 8`. Hire early: once you can't catch up, the rivals know it. A price can go up after you've heard it, but bidding the last one that you heard never offends: the rival just tells you the new one. If it has gone down, a bid above the new price agrees nothing and offends nobody. You hear `Things have changed. Now it's 4.`, and may then bid what you like.

## Booking a runner
You needn't risk a bag to find a runner. `ask` works wherever the table shows a handover that you can make, even before your offer, and `hire` books a rival while your offer stands. With `--seed 2`, after `wait 11` and `B1`:

```
ask B1
Mansa: "I can be there on turn 21. Call it 3. Hand it over by turn 15."
Kofi: "I can be there on turn 24. Call it 4. Hand it over by turn 18."
Tunde: "I can be there on turn 21. Call it 4. Hand it over by turn 15."
hire tunde B1 4
Turn 13: Tunde agreed to collect at B1 for you, for a cut of 4, if you hand it over by turn 15.
```

B1's row now ends `Tunde will, for 4, if handed by t15`. Type `B1` to hand the bag over and then `wait 8`, and on turn 21 Tunde collects 14, keeps 4 and gives you 10.

- Rivals quote as if you'll hand over when the table says, and bargain hard if it says that you can't catch the collection.
- A window has one booking at a time, and you may hold bookings at several. No money moves when you book.
- While you can make the deadline, the table and a chase take the earliest handover. The runner comes on the agreed turn, even if you were early.
- Once you can't make it, the row's note ends `too late for Tunde`. As the turn after the deadline begins, the whole cut goes from your purse to theirs, even if that leaves you in debt. If your offer still stands, you can hand over late, or book anyone afresh.

## Keeping your word
A *promise* is a booking whose deadline you can still make, or an accepted call that you can still collect. If `hire` or `accept` would make a new one, and no way of walking, waiting and dealing keeps both it and one that you hold, you're warned first. With `--seed 12`, after `A3`, `A1` and `hire tunde A3 3`:

```
hire mansa A1 2
You can't do that and keep your word at A3. Type it again if you mean it.
```

- The warning takes no time, agrees nothing, names no price and offends nobody. If several promises clash with the new one, it names the first in the table.
- The same command goes through if it's your very next one. After any other, you're warned afresh.
- A refusal, "Don't insult me" or "Things have changed" comes instead of the warning.
- Only pairs are checked, so three promises may still be too many.
- Where there's no warning, some way keeps both, but it may not be the one in the table. Each row, like a chase, goes by just its own window.

## Leading costs more
While your purse on the board is fuller than each of the other three, a rival wants 3 coins more for collecting your money, and the least that they'd settle for goes up as much. With `--seed 47`, after `A2`, `A2`, `A2` and `B3`, you have 7 and the others have 0:

```
ask B3
You're in the lead, and they know it.
Mansa: "I can be there on turn 28. Call it 7. Hand it over by turn 17."
Kofi: "I can be there on turn 28. Call it 6. Hand it over by turn 17."
Tunde: "I can be there on turn 28. Call it 7. Hand it over by turn 17."
```

- It goes by the purses at the moment that you ask or bid. A tie isn't a lead, money that's still to be collected doesn't count, and nobody holds a past lead against you.
- On a cheap bag, the rise may be smaller: a hard price always leaves you 1 coin of the bag's price, and a friendly one 2.
- A cut that's agreed stays as it is. So do appointments, deadlines, what rivals charge each other and what they shout.

## What's proved
The numbers are those of the rules in NOTES.md. A *deal* is an offer, a handover or a collection. An *errand* is an agreement that a *runner* will collect a seller's money for a cut.

These rules are proved of the game's moves, and of the prices and routes that it works out. Getting from the line that you type to the right move, and from there to what's printed, is only tested.

**Selling**
- **Reach (1).** A deal only happens within one pace of where the window is on that turn. From there, a step that's due is never refused, and no other step is taken in its place.
- **The steps of a sale (2).** An offer needs a hungry passenger with no other offer standing. The same seller hands the bag over 2 to 8 turns later. Once the fumbling is over, the runner can collect, or the seller if there's no runner.
- **One payment (3).** Once a bag is paid for, nothing changes that sale again.
- **One move a turn (7).** In a turn, each seller walks at most two paces, or stands still and deals at one window. Hiring, accepting and a refused deal move nobody and take no time.
- **How far a sale can go (8).** You can really walk the route that's worked out for the table and a chase, if no rival gets in first. No other route gets through more steps, or through as many with an earlier next step. This leaves out letting your offer lapse and making another. If you can make a booking's deadline, the route takes the earliest handover.

**Errands**
- **Cuts (4).** A collection pays the runner exactly the agreed cut, the seller exactly the rest, and nobody else. The only other money that moves is 3 coins for each bag handed over, and the cut of a booking that you miss.
- **Agreeing a cut (4).** You only get a runner by bidding, at the cut that you bid. You only become one by accepting a call, at the cut that was last shouted for that window. You can reach the money of any one open call, if you drop everything else.
- **An agreed cut stays (13).** No move changes the runner or the cut of an errand, or of a booking while it stands, whatever happens to the purses.
- **Rivals keep their word (5).** A rival who takes an errand collects on the turn that they'd have quoted as they took it, whatever anyone else does. No appointment is ever moved, and one is only dropped if you miss its booking's deadline.

**Bookings**
- **Making a booking.** Only a bid of yours makes one, while your offer stands and the window has no other. It moves no money, and has the deadline and appointment that the rival would have quoted just then.
- **The deadline.** It's the last turn of your offer on which a handover has the money ready for the appointment. When you book, you can make it if you drop everything else, including your other bookings.
- **If you meet it (10, 11).** The booking becomes that bag's errand at the same cut, and the runner collects on the agreed turn.
- **If you miss it (10, 11).** The whole cut goes from your purse to the runner's, once. The booking is over, and the rival drops that appointment and no other.

**Promises (15)**
- **Finding a clash.** Two promises are found to clash exactly when you could keep either, but no walk and two deals keep both, in either order. Of several, the first window is the one that's found.
- **The warning.** A `hire` or an `accept` that's checked never leaves you with a new promise that clashes with another. A warning only comes when a clash was found, and leaves the whole contest as it was. That the check is only skipped when you've just typed the same command is only tested.

**Prices**
- **A rival's price (4).** A rival who has time for an errand has a price for it, which is never the bag's whole price. They accept a bid of that price, though before the handover your offer has to stand, and you may be warned of a clash first.
- **A price that has fallen (14).** While a rival's price is below the last that they named you for that window, they take no bid above it.
- **Hard bargains (6).** A rival bargains hard exactly when the seller couldn't reach the money even by dropping everything else. Before the handover, that means that no route would finish the sale, going by your offer if it stands. All else being equal, they then ask for more and won't haggle.
- **Offence (9).** Only a bid of yours offends a rival, and only over that window. Bidding at least the last price that they named for it never does, however many turns have passed. "Things have changed" is only said to such a bid, or to one above a price that has fallen. It offends nobody, and names the price that they'd now ask.
- **The lead (12).** You lead exactly when your purse is fuller than each rival's. For the same errand, with the money ready on the same turn, the purses only affect a price if you're the seller and you lead. It then rises by 3 coins, or by as many as a cheap bag has room for, and never falls. The appointment and the deadline don't change. The least that the rival would settle for rises as much, but that your bids are held to that figure is only tested.

**The rest**
- **Traffic.** Buses keep apart, never reverse, drive at most 3 paces a turn and never run a red light.
- **No crash.** No seed and no input makes the program crash, and every command comes to an end. This leaves out running out of memory, and assumes what Stet's own libraries claim.

## What's only tested
- Reading commands, and all that's printed, including the words of a quote or a call, the line about your lead, the news, the table, the standings and the winner.
- That `ask` answers wherever it should, before the handover or after it, and tells you the same price that a bid would be judged by.
- Where you can book, which refusal you get elsewhere, and that any refusal comes instead of a warning. Warnings are compared with a model that tries every way of walking, waiting and dealing.
- That a quote before the handover goes by the offer and handover that the table shows, and that the purses don't affect which those are.
- The exact size of a cut that's asked or shouted, apart from what your lead adds, and which bids below a friendly price are taken.
- How `chase`, `walk` and `wait` are played out over several turns, that a shout interrupts them and a let-down doesn't, and that a chase does what the table says.
- That a route starts from the step that's due, that its later steps are the earliest too, and that its places are the farthest down the road. The table is compared with a model that tries every turn and place.
- What rivals choose to do: starting sales, calling you, hiring the cheapest runner, going after the money when there's none, and no longer calling once you've failed them.
- That the buses all get through, so that working out the day's traffic comes to an end.

No rule relies on a check at run time. The `panic` calls that are left in the code are proved to be out of reach.
