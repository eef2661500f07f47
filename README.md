# Chips at the Bus Window

A street-selling contest for the terminal. You sell plantain chips to nine buses that creep through three traffic lights, against Mansa, Kofi and Tunde. Each sale takes an offer, a handover and a collection at a window that keeps moving, and you can pay a rival a cut to collect for you. A bag costs you 3 coins whether or not you're paid. The fullest purse wins.

    stet build
    tmp/main            # a new contest
    tmp/main --seed 2   # the same contest each time

```
Turn 11 of 111      You 0   Mansa -3   Kofi 0   Tunde 0
                   RED 7                green 2                RED 4
     [B 1 2 3>      |           [A t 2 3> :                     |
____________@_______________________T_________________K________________
            M
0    '    10   '    20   '    30   '    40   '    50   '    60   '    70
      Pays  Fumbles  Offer        Hand         Collect
Bus B stops at 14-18 (t13-18); gone by t37
  B1    14        6  t12 at 12    t14 at 14    t20 at 21
  B2    13        5  t12 at 14    t14 at 16    t19 at 20
  B3     9        2  NOW          t15 at 18    t17 at 19
```

You're the `@`. You walk 2 paces a turn and a bus drives 3, so only a red light lets you catch up. The table says when and where you'd take each step if you chased just that window. "Fumbles" is how many turns the passenger takes to find the money.

| Type | To |
|-|-|
| `B1` or `chase B1` | run to meet that window, and take the next step there |
| `offer B1`, `hand B1`, `collect B1` | take a step now, from within 1 pace |
| `walk 40`, `wait 5`, or an empty line | walk to a place, or stand still |
| `ask B1` | hear each rival's price for collecting your money |
| `hire tunde B1 4` | bid a cut. Less than they ask may do, or may put the price up |
| `accept B1` | answer a rival's call to collect for them |
| `look`, `help`, `quit` | see the board, see the commands, or leave |

For a first sale with `--seed 2`, type `wait 11`, `B1`, `B1`, `ask B1`, `hire tunde B1 4` and `wait 8`. Hire early: once you can't catch up, the rivals know it.

## What's proved
- A deal only happens within one pace of where the timetable has the window on that turn.
- A handover follows that seller's offer, and a collection follows the handover, each on a later turn.
- A collection marks the bag as paid, and nothing changes that sale again.
- A collection pays the runner exactly the agreed cut, the seller exactly the rest, and nobody else. An agreed errand never changes. The only other money that moves is 3 coins for each bag handed over.
- A rival who holds an errand always has an appointment to collect it, within reach of the window and once the money is ready. They can always walk to all their appointments in time.
- A rival bargains hard exactly when the seller has no way to reach the money. All else being equal, they then ask for more and won't haggle. They never ask for the whole price.

These hold for calls that return, so they don't rule out a crash.

## What's only tested
- Buses keep apart and stop at red lights.
- Rivals make sales, accept fair bids, and really collect every errand that they accept. That a rival's planned deal is legal is checked each time that it's made.
- Everyone gets one move a turn, of at most two paces or one deal.
- Reading commands, and all that's printed.
