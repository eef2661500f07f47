# Notes

## Open questions
- SPEC.md doesn't say what happens to a cut if the runner never collects. Here a cut comes out of the bag's price when it's collected, so nobody is paid for a failed errand.
- It only speaks of you hiring rivals. Here they also hire each other, and you.

## Rules that must always hold
1. Nobody deals with a window that's out of their reach at that moment.
2. A sale is an offer, a handover and a collection, in that order and on separate turns.
3. No bag is paid for twice.
4. A runner gets exactly the agreed cut, and the seller gets exactly the rest.
5. A rival only accepts an errand with a plan that reaches the window in time, and then keeps to it.
6. A rival asks for more when you can't catch up, but never for the whole price.
7. Rivals walk no faster than you, and like you they either walk or deal in a turn.
