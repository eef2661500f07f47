# Reviews

## 2027-01-09: after "Rivals charge me more while I lead"
**No bug found.**

### What was tried
- The ticket's 7 cases and README.md's examples, in the built program.
- 5,000 whole contests of random chases, asks, bids, bookings, calls and stray moves, checked by a separate model that saw only what was printed. It checked purses, reach, the order of steps, cuts, quoted turns, deadlines, offence, the line about the lead, the table against every way of walking and waiting, chases and the result. They held about 16,000 errands, 900 let-downs and 15,000 prices asked of a leader.
- 1,000 contests against the build from before the ticket, with no bids while leading. Only the help, the line about the lead and a leader's prices differed. Of those prices, 3,292 were 3 higher, and 64 were 1 or 2 higher (see 1 below).
- Odd input: bad UTF-8, a NUL, tabs and CRLF, huge and negative numbers, seeds at and past their limits, a closed input, and the program piped into itself. A line of 200 MB took under a second, and a million asks and bids took about one.

### For the owner to decide
Each of these follows README.md or NOTES.md, but could cost or surprise a player.

1. **On a cheap bag, the lead adds less than the ticket's 3 coins, and offence adds none.** This is the open question in NOTES.md. With `--seed 145`, type `A2`, `A2`, `A2`, `A1`, `ask A1`. Kofi asks 11 for a bag of 12, where the ticket would make it 12. `hire kofi A1 1` then gets `Don't insult me. Now it's 11.`, the same price.
2. **You can make two bookings that can't both be kept, with no warning.** With `--seed 12`, type `A3`, `A1`, `hire tunde A3 3`, `hire mansa A1 2`, `look`. Each bag can only be handed over in time on turn 5, and a turn has one deal, so you're sure to pay for a let-down. Neither row says that it's too late.
3. **A rival tells you when a price has risen, but not when it has fallen.** With `--seed 68`, type `A2`, `A2`, `A2`, `ask B2`, and Mansa asks 9. After `B2` you no longer lead, and she'd ask 4, but `hire mansa B2 9` books her for 9. README.md says that bidding the last price heard never offends, which invites this, and losing the lead now makes it dearer.
4. **"Can't catch" can be said of a sale that you could still finish.** With `--seed 1`, type `wait 21`, `offer C2`. The row says `can't catch`, and `C2` answers `You can't catch up with C2.` Yet `walk 28`, `C2`, `C2`, `C2` collects the 8 coins, by letting the offer lapse and making another. NOTES.md allows this, but the help doesn't mention it.
