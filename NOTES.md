# Notes

## Open questions
None.

## Rules that must always hold
1. Nobody deals with a window that's out of their reach at that moment.
2. A sale is an offer, a handover and a collection, in that order and on separate turns, and no bag is paid for twice.
3. Rivals walk no faster than you, and like you they either walk or deal in a turn.
4. An agreed cut never changes, whoever leads, and a runner gets it in full and only once. It comes out of the bag's price when that's collected, and the seller gets exactly the rest, so a failed errand pays no cut. The cut of a booking whose deadline you missed comes from your purse instead.
5. A rival only agrees to collect with a plan that reaches the window in time, and collects on the agreed turn, even after an early handover. No appointment is ever moved, and the only one that's dropped is that of a booking whose deadline you missed.
6. A rival asks for more when you can't catch up, but never for the whole price. Your purse only affects a price while you're leading, and never lowers it.
7. Bidding at least the price that a rival last named you for a window never offends them. While that's higher than their present price, they take no more than the present one.
8. The table says "can't catch" only where no way of walking and waiting would get you through that step, going by your offer while it stands, and a chase does what the table says.
9. You're warned before a promise exactly when it can't be kept along with one that you hold, unless you've just been warned of that very command.

## Other rules
**Selling**
- You move before the rivals, so you win a tie for a window.
- Of the ways that get farthest through a sale, the table and a chase take the earliest offer, then the earliest handover, then the earliest collection, each at the place farthest down the road.
- A typed line may be of any length. Quitting, or the end of the input, shows the purses but names no winner. Equal purses tie.

**Prices**
- A cut is from 1 to the bag's price, and a runner can't pass the errand on.
- A friendly price grows with the bag's price and the rival's detour, up to two fifths of the bag's price. A rival secretly settles for 0 to 3 coins less, but at least 1. For a hard price, Tunde asks 55% of the bag's, Mansa 65% and Kofi 75%, rounded down. Whatever a lead or offence adds, a hard price stops 1 short of the bag's, and a friendly one 2 short.
- A quote holds until a turn passes, or that rival takes another errand or booking, or is offended over this one.
- The lead goes by the purses on the board as you ask or bid, even if yours is empty or in debt. A tie, a past lead and money that's still to be collected don't count, and no lead changes what rivals charge each other or shout. If you lead and any answer to `ask` names a price, "You're in the lead, and they know it." comes first.
- A price is named by an answer to `ask`, by "Things have changed" or by "Don't insult me", and stays the last one named past the handover, and after "I can't get there". A bid that's too low but at least that price gets "Things have changed", as does a bid above a price that has fallen from it. Nothing is then agreed, and the rival is no more or less offended.
- Any other bid that's too low offends the rival, who then wants one coin more and won't haggle. They say "It's still 11" if that's the last price that they named for the window, and otherwise "Now it's 11". Offence is between you and that rival, over that window. It outlasts the handover, a lapsed offer, a let-down or a lead, and never changes what they ask of another rival who sells there.

**Bookings**
- Before the handover, rivals quote as if you'll hand over when the table says, and bargain hard exactly when it says that you can't catch the collection. Before your offer, the deadline goes by the offer that the table shows.
- Before the handover, the first of these refusals that applies is given, and none offends: the window is booked, it has no row, you can't get a bag there, a bid has no offer standing, or its cut is out of range.
- A booked window's row shows the runner, the cut and the deadline. Once you can't make that, the table and a chase ignore the booking, and the row's note says that it's too late. You pay the cut as the turn after the deadline begins, even into debt. If your offer still stands, you can then hand over late, or book anyone afresh. A booking that's open when you quit costs nothing.
- A let-down is the first news of its turn, and several come in the order of their windows. It interrupts nothing, offends nobody and doesn't stop the calls.
- A warning names the first window in the table that clashes, and no price. A refusal, "Don't insult me" or "Things have changed" comes instead of it. The same command may then be spelled in any way, such as `HIRE m a1 2` for `hire mansa A1 2`. After any other line, even another cut or one that isn't a command, you're warned afresh.

**Rivals**
- Rivals only start sales within 16 paces, and never book. They may hand a bag over on a guess that they'll find a runner, and lose it if they don't.
- A rival who needs a runner calls you first, if you can catch up, and offers the cheapest rival's price, or half the bag's if there's nobody else. If you spend a turn without accepting, they hire that rival, or failing that go after the money if there's still time. A call that nobody takes stays open, and is shouted again if its cut changes. Each shout interrupts a chase, a walk or a wait.
- You may accept a call and never collect. All that it costs you is that, once the money has ridden off, nobody calls you again.
