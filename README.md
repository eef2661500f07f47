# Chips at the Bus Window

A street-selling contest for the terminal. You sell plantain chips to nine buses that creep through three traffic lights, against Mansa, Kofi and Tunde. Each sale takes an offer, a handover and a collection at a window that keeps moving, and you can pay a rival a cut to collect for you. A bag costs you 3 coins whether or not you're paid. The fullest purse wins.

    stet build
    tmp/main            # a new contest
    tmp/main --seed 2   # the same contest each time

```
Turn 11 of 111      You 0   Mansa -3   Kofi 0   Tunde 0
                   RED 7                green 2                RED 4
     [B 1 2 3>      |           [A t 2 3> :                     |
____________@_______________________T_________________K________________
            M
0    '    10   '    20   '    30   '    40   '    50   '    60   '    70
      Pays  Fumbles  Offer        Hand         Collect
Bus B stops at 14-18 (t13-18); gone by t37
  B1    14        6  t12 at 12    t14 at 14    t20 at 21
  B2    13        5  t12 at 14    t14 at 16    t19 at 20
  B3     9        2  NOW          t15 at 18    t17 at 19
```

You're the `@`. You walk 2 paces a turn and a bus drives 3, so only a red light lets you catch up. The table says when and where you'd take each step if you chased just that window. "Fumbles" is how many turns the passenger takes to find the money.

The table and a chase get as far through a sale as you could, if you did nothing else and no rival got in first. So "can't catch" means that no way of walking and waiting gets you through that step, and a chase may walk on, or stand and wait, past a chance to deal. Of the ways that get that far, it takes the earliest offer, then the earliest handover, then the earliest collection, each at the place farthest down the road. `offer`, `hand` and `collect` don't wait: they take the step at once, even if it leads nowhere.

| Type | To |
|-|-|
| `B1` or `chase B1` | go to meet that window, and take the next step when and where the table says |
| `offer B1`, `hand B1`, `collect B1` | take a step now, from within 1 pace |
| `walk 40`, `wait 5`, or an empty line | walk to a place, or stand still |
| `ask B1` | hear each rival's price for collecting your money, before the handover or after it |
| `hire tunde B1 4` | bid a cut. Less than they ask may do, or may put the price up. While your offer stands, this books them |
| `accept B1` | answer a rival's call to collect for them |
| `look`, `help`, `quit` | see the board, see the commands, or leave |

For a first sale with `--seed 2`, type `wait 11`, `B1`, `B1`, `ask B1`, `hire tunde B1 4` and `wait 8`. Hire early: once you can't catch up, the rivals know it. A price can go up after you've heard it, but bidding the last one that you heard never offends: the rival just tells you the new one.

## Booking a runner
You needn't risk a bag to find a runner. `ask` works wherever the table shows a handover that you can make, even before your offer, and `hire` books a rival while your offer stands. With `--seed 2`, after `wait 11` and `B1`:

```
ask B1
Mansa: "I can be there on turn 21. Call it 3. Hand it over by turn 15."
Kofi: "I can be there on turn 24. Call it 4. Hand it over by turn 18."
Tunde: "I can be there on turn 21. Call it 4. Hand it over by turn 15."
hire tunde B1 4
Turn 13: Tunde agreed to collect at B1 for you, for a cut of 4, if you hand it over by turn 15.
```

B1's row now ends `Tunde will, for 4, if handed by t15`. Type `B1` to hand the bag over and then `wait 8`, and on turn 21 Tunde collects 14, keeps 4 and gives you 10.

- Rivals quote as if you'll hand over when the table says, and bargain hard if it says that you can't catch the collection.
- A window has one booking at a time, and you may hold bookings at several. No money moves when you book.
- While you can make the deadline, the table and a chase take the earliest handover. The runner comes on the agreed turn, even if you were early.
- Once you can't make it, the row's note ends `too late for Tunde`. As the turn after the deadline begins, the whole cut goes from your purse to theirs, even if that leaves you in debt. If your offer still stands, you can hand over late, or book anyone afresh.

## Leading costs more
While your purse on the board is fuller than each of the other three, a rival wants 3 coins more for collecting your money, and the least that they'd settle for goes up as much. With `--seed 47`, after `A2`, `A2`, `A2` and `B3`, you have 7 and the others have 0:

```
ask B3
You're in the lead, and they know it.
Mansa: "I can be there on turn 28. Call it 7. Hand it over by turn 17."
Kofi: "I can be there on turn 28. Call it 6. Hand it over by turn 17."
Tunde: "I can be there on turn 28. Call it 7. Hand it over by turn 17."
```

- It goes by the purses at the moment that you ask or bid. A tie isn't a lead, money that's still to be collected doesn't count, and nobody holds a past lead against you.
- On a cheap bag, the rise may be smaller: a hard price always leaves you 1 coin of the bag's price, and a friendly one 2.
- A cut that's agreed stays as it is. So do appointments, deadlines, what rivals charge each other and what they shout.

## What's proved
The numbers are those of the rules in NOTES.md.

- **Reach (1).** A deal only happens within one pace of where the timetable has the window on that turn. From there, a step that's due is never refused, and it's the step that you asked for that's taken.
- **The steps of a sale (2).** An offer needs a hungry passenger and no live offer. The same seller hands the bag over 2 to 8 turns later, and the money can be collected once the passenger's fumbling is over, by the runner if there is one and otherwise by the seller.
- **One payment (3).** A collection marks the bag as paid, and nothing changes that sale again.
- **Cuts (4).** A collection pays the runner exactly the agreed cut, the seller exactly the rest, and nobody else. An agreed errand never changes. The only other money that moves is 3 coins for each bag handed over, and the cut of a booking that you miss.
- **Agreeing a cut (4).** A rival who has time for an errand names a price, and accepts a bid of that price if it's your next move and, before the handover, your offer stands. A hire records the cut that you bid, and accepting a call records the cut that was last shouted for that window. There's no other way for you to get a runner, or to become one. A low bid only offends a rival over that window. You can reach the money of any one open call, if you drop everything else.
- **Rivals keep their word (5).** A rival who takes an errand has an appointment to collect on the turn that they'd have quoted just then. No appointment is moved, none is dropped unless you miss its booking's deadline, and the referee never refuses one, whatever anyone else does. So by closing, a rival has collected every errand that they took.
- **Hard bargains (6).** A rival bargains hard exactly when the seller couldn't reach the money even by dropping everything else. Before the handover, that means that no way of walking and waiting would finish the sale, going by your offer if it stands. All else being equal, they then ask for more and won't haggle. They never ask for the whole price.
- **One move a turn (7).** In a whole turn, each seller at most walks two paces, or else stands still and deals at one window. Hiring, accepting and a refused deal move nobody and take no time.
- **How far a sale can go (8).** The course that's worked out for the table and for a chase can really be walked, with each step in reach and on time. No way of walking and waiting gets through more of the steps that are left, or through as many with an earlier next step. With a booking, the handover that's worked out is the earliest by its deadline, and there is one whenever you could make that deadline.
- **A rival's own price (9).** A rival remembers the last price that they named for each window, in answer to `ask` or to a bid, and nothing else changes that memory. Bidding that price or more never offends them, however many turns have passed, and nothing but a bid of yours ever does. "Things have changed" is only said to a bid of at least that price, and names the price that they'd now ask.
- **Making a booking.** Only a bid of yours makes one, while your offer stands and the window has no other. It moves no money. Its deadline and appointment are those that the rival would have quoted just then. The deadline is the last turn of your offer on which a handover has the money ready for the appointment, and you can make it if you drop everything else.
- **A booking's cut (10).** A booking stands until you hand the bag over, when it becomes that bag's errand at the same cut, or until its deadline passes. In that case alone, the whole cut goes from your purse to the runner's, once, and the booking is over.
- **A booked rival comes (11).** If you hand over by the deadline, the appointment stands, and the bag is paid for on that turn. If you don't, the rival drops that appointment and no other.
- **The lead (12).** You count as leading exactly when your purse is fuller than each rival's. For the same errand, with the money ready on the same turn, the purses change nothing in a rival's quote unless the errand is yours and you lead. Then the price and the least that they'd settle for both rise by 3 coins, or by as many as rule 6 leaves room for, and never fall. The appointment and the deadline don't change.
- **An agreed cut (13).** No move of anyone's changes the runner or the cut of an errand, or of a booking while it stands, whatever happens to the purses.
- **Traffic.** Buses keep apart, never reverse, drive at most 3 paces a turn and never run a red light.
- **No crash.** No seed and no input makes the program panic, and every command comes to an end. This leaves out running out of memory, and assumes what Stet's own libraries claim.

The proofs of the rules stop at `Contest`, which holds the state of the game. They don't say that a line you type reaches it as the right move, or that what's printed describes it.

## What's only tested
- Reading commands, and all that's printed, including the words of a quote or a call, the line about your lead, the news of a booking or a let-down, the table, the standings and the winner.
- How `chase`, `walk` and `wait` are played out over several turns, that a shout interrupts them and a let-down doesn't, and that a chase does what the table says.
- That a course starts from the step that's due, that its later steps are the earliest too, and that its places are the farthest down the road. The table is compared with a model that tries every turn and place.
- Where you can ask or book before the handover, which refusal you get elsewhere, and that a quote goes by the very offer and handover that the table shows.
- That the handover which an early quote goes by doesn't depend on anyone's purse.
- What rivals choose to do: starting sales, calling you, hiring the cheapest runner, going after the money when there's none, and no longer calling once you've failed them.
- The exact size of a cut that's asked or shouted, apart from what your lead adds, and which bids below the asking price are taken.
- That the buses all get through, so that working out the timetable comes to an end.

No rule relies on a check at run time. The `panic` calls that are left in the code are proved to be out of reach.
