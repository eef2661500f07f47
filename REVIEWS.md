# Reviews

## 2027-01-09: after "Rivals charge me more while I lead"
**No bug found.**

### What was tried
- The ticket's 7 cases and README.md's examples, in the built program.
- 5,000 whole contests of random chases, asks, bids, bookings, calls and stray moves, checked by a separate model that saw only what was printed. It checked purses, reach, the order of steps, cuts, quoted turns, deadlines, offence, the line about the lead, the table against every way of walking and waiting, chases and the result. They held about 16,000 errands, 900 let-downs and 15,000 prices asked of a leader.
- 1,000 contests against the build from before the ticket, with no bids while leading. Only the help, the line about the lead and a leader's prices differed. Of those prices, 3,292 were 3 higher, and 64 were 1 or 2 higher (see 1 below).
- Odd input: bad UTF-8, a NUL, tabs and CRLF, huge and negative numbers, seeds at and past their limits, a closed input, and the program piped into itself. A line of 200 MB took under a second, and a million asks and bids took about one.

### For the owner to decide
Each of these follows README.md or NOTES.md, but could cost or surprise a player.

1. **On a cheap bag, the lead adds less than the ticket's 3 coins, and offence adds none.** This is the open question in NOTES.md. With `--seed 145`, type `A2`, `A2`, `A2`, `A1`, `ask A1`. Kofi asks 11 for a bag of 12, where the ticket would make it 12. `hire kofi A1 1` then gets `Don't insult me. Now it's 11.`, the same price.
2. **You can make two bookings that can't both be kept, with no warning.** With `--seed 12`, type `A3`, `A1`, `hire tunde A3 3`, `hire mansa A1 2`, `look`. Each bag can only be handed over in time on turn 5, and a turn has one deal, so you're sure to pay for a let-down. Neither row says that it's too late.
3. **A rival tells you when a price has risen, but not when it has fallen.** With `--seed 68`, type `A2`, `A2`, `A2`, `ask B2`, and Mansa asks 9. After `B2` you no longer lead, and she'd ask 4, but `hire mansa B2 9` books her for 9. README.md says that bidding the last price heard never offends, which invites this, and losing the lead now makes it dearer.
4. **"Can't catch" can be said of a sale that you could still finish.** With `--seed 1`, type `wait 21`, `offer C2`. The row says `can't catch`, and `C2` answers `You can't catch up with C2.` Yet `walk 28`, `C2`, `C2`, `C2` collects the 8 coins, by letting the offer lapse and making another. NOTES.md allows this, but the help doesn't mention it.

## 2027-01-09: a second look, where the first didn't go
**No bug found.** The four questions above still stand.

### What was tried
- 4,000 whole contests, a turn at a time, against a separate model of the picture: the lights and their countdowns, how far each bus drives, each window's mark, every "stops at" and "gone by", and the rivals' speed and reach as drawn.
- In the same contests, what rivals do about a runner: that they call you first if you can catch up, the turn and cut on a call's row, shouting again, money that rides off, the end of the calls once you've failed, and the bags in the standings. They held about 2,500 shouts, 1,000 accepted calls and 5,000 hires between rivals.
- The least that a rival settles for, which README.md says is only tested. It was found by bidding down a coin at a time in fresh contests, here and in the build from before the lead ticket. At 252 prices asked of a leader it rose just as the price did, and at 1,404 others it was the same.
- 800 contests with no asks or bids, against the build from before bookings. All that follows the opening was the same.
- 500 contests of long walks and waits, against the same moves made a turn at a time with looks, asks and refused commands between them. The news and boards were the same.
- Each of the 100,000 seeds that a new contest can draw, waited out to its end. All ended, after 72 to 138 turns, with the right winner or tie. The printed seed replayed each of 200 new contests.
- A real terminal, with Ctrl-D at and within a line, Ctrl-C, an arrow key and typing ahead. Also a stop and continue in mid-line, a non-blocking input, a folder as input, a full disk as output, and odd options.

### For the owner to decide
This follows README.md, which only says that you can reach any one open call if you drop everything else.

1. **You can accept a call that clashes with one that you've already accepted, with no warning, and so lose all later calls.** With `--seed 45`, type `walk 40`, `accept A2`, `walk 40`. The board says `Type accept A1 to earn 10 from Tunde. You could collect on turn 18, at 48.` After `accept A1` and `look`, both rows show a collection, but no way of walking and waiting makes both. After `A2`, A1's row says `can't catch`, and turn 27 brings `A1 rode off with Tunde's money. Nobody will hire you now.` Collecting at A1 first loses A2. It's rare: 21 times in 7,500 contests in which every call was accepted. It's like the two bookings in question 2 above, so one decision could cover both.
