# Notes

## Open questions about the spec
- **Which moment does a takeback restore?** Here, the start of the turn that's played again. The
  player gets their thinking time back and loses the increment. Both lag allowances go back too.
- **Does the lag allowance refill?** Here, by a set amount after each of the player's moves, up to
  its starting size. A refill of 0 makes it one budget for the whole game.
- **When does an offer expire?** Here, after a set time, or sooner if play overtakes it. What counts
  is when the acceptance reaches the server. Lag credit doesn't extend an offer.
- **What does a disconnection cost?** Here, the clock keeps running, and a player who stays away for
  a set time forfeits.

## Rules that must always hold
1. **Credit.** Nobody gets more lag credit than they have allowance left.
2. **Charge.** No move is charged negative time, or more time than really passed.
3. **Distance.** If I move in time and my lag is within my limits, I pay only for my thinking, and I
   don't lose on time.
4. **Takeback.** A takeback restores both clocks to the exact millisecond.
5. **One result.** A game gets one result. It's announced once, and never changes.
6. **Expired offers.** Accepting an expired offer changes nothing.
7. **Right position.** My move, queued or not, is only played in the turn that I meant it for.
