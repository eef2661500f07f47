# Notes

## Open questions
None.

## Rules that must always hold
1. Nobody deals with a window that's out of their reach at that moment.
2. A sale is an offer, a handover and a collection, in that order and on separate turns.
3. No bag is paid for twice.
4. A runner gets exactly the agreed cut, and the seller gets exactly the rest.
5. A rival only accepts an errand with a plan that reaches the window in time, and then keeps to it. The only appointment that's ever dropped is that of a booking whose deadline you missed.
6. A rival asks for more when you can't catch up, but never for the whole price.
7. Rivals walk no faster than you, and like you they either walk or deal in a turn.
8. The table says "can't catch" only where no way of walking and waiting would get you through that step, going by your offer while it stands, and a chase does what the table says.
9. Bidding at least the price that a rival last named for a window never offends them.
10. Each booking's cut is paid exactly once, and in full: from the bag's price if you met the deadline, and otherwise from your purse.
11. A booked rival always collects on the agreed turn, if you hand over by the deadline.
12. Your purse only affects a rival's price while you're leading, and never lowers it.
13. Gaining or losing the lead never changes a cut that's already agreed.
14. Nobody takes more than their present price while the last that they named you for that window is higher.
15. You're warned before a promise exactly when it can't be kept along with one that you hold, unless you've just been warned of that very command.

## Other rules
- A passenger takes the bag 2 to 8 turns after an offer. Nobody else can deal there meanwhile, and then the offer lapses at no cost.
- You move before the rivals, so you win a tie for a window.
- Asking, hiring, accepting and a refused command take no time. Sellers can bargain at any distance.
- A quote holds until a turn passes, or that rival takes another errand or booking, or is offended over this one.
- A runner is hired after the handover, or booked while your offer stands, for a cut from 1 to the price. After that, only the runner can collect, and can't pass the errand on. Rivals don't book.
- Before the handover, you can ask wherever the table shows a handover that you can make. Rivals quote for money that's ready as if you handed over then, and bargain hard exactly when the table says that you can't catch the collection.
- A booking's deadline is the last turn on which a handover has the money ready for the appointment, but no later than the last turn of your offer, or of the offer that the table shows.
- Before the handover, the first of these refusals that applies is given, and none offends: the window is booked, it has no row, you can't get a bag there, a bid has no offer standing, or its cut is out of range.
- While you can make a booking's deadline, the table and a chase take the earliest handover. Once you can't, they ignore the booking, and the row's note says that it's too late.
- A handover by the deadline turns the booking into an ordinary errand. Otherwise you pay the cut as the next turn begins, even into debt, and may then book there afresh. A booking that's open when you quit costs nothing.
- A let-down is the first news of its turn, and several come in the order of their windows. It interrupts nothing, offends nobody and doesn't stop the calls.
- After a warning, the same command may be spelled in any way, such as `HIRE m a1 2` for `hire mansa A1 2`. Another cut is another command, and a line that isn't a command also has you warned afresh.
- An errand's cut comes out of the bag's price when it's collected, so a failed errand pays no cut.
- A fair cut grows with the price and the rival's detour, up to two fifths of the price. A rival secretly settles for 0 to 3 coins less, but at least 1.
- If the seller can't catch up, Tunde asks 55% of the price, Mansa 65% and Kofi 75%, rounded down.
- On a cheap bag, a hard price stops 1 short of the bag's price, and a friendly one 2 short. At that limit, offence adds no coin.
- You lead when your purse on the board is fuller than each of the other three, even if it's empty or in debt. A tie isn't a lead, and money that's still to be collected doesn't count.
- If you lead as you ask or bid, a rival's price and the least that they'd settle for are both 3 coins higher, as far as rule 6 allows. A past lead counts for nothing, and no lead changes what rivals charge each other or shout.
- The answers to `ask` come after "You're in the lead, and they know it." if you lead and any of them names a price.
- A price is named by an answer to `ask`, by "Things have changed" or by "Don't insult me". "I can't get there" names none, so the price before it is still the last. Named prices and offence carry over past the handover.
- A bid that's too low, but at least the last price named, gets the price that `ask` would give now. So does a bid above that price, if it's lower than the last one named. Nothing is agreed, and the rival is no more or less offended.
- After any other bid that's too low, that rival wants one coin more for that errand, as far as rule 6 allows, and won't haggle over it. They say "It's still 11" if that's the last price that they named for the window, and otherwise "Now it's 11".
- Offence is between you and that rival, over that window. It outlasts a lapsed offer, a let-down or a lead, and never changes what they ask of another rival who sells there.
- A rival never moves an appointment to make room for an errand, and only starts sales within 16 paces.
- Rivals may hire each other, and you. They may hand a bag over on a guess that they'll find a runner, and lose it if they don't.
- A rival who needs a runner calls you first, if you can catch up, and hires the cheapest rival if you spend a turn without accepting. The cut is that rival's price, or half the bag's if there's nobody else.
- If no other rival can take the errand either, the rival goes after the money, if there's still time.
- A call that nobody takes stays open, and is shouted again if its cut changes. Each shout interrupts a chase, a walk or a wait.
- You may accept a call and never collect. All that it costs you is that, once the money has ridden off, nobody calls you again.
- A line that you type may be of any length.
- Quitting, or the end of the input, shows the purses but names no winner. Equal purses tie.
