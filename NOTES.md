# Notes
There are no open questions about the spec. README.md explains the words that are used here.

## Rules that must always hold
The comments on the claims cite these by name.

1. **Credit.** Nobody gets more lag credit than they have allowance left. Once they've answered a ping,
   they also get no more than the slowest of their last 8 and the jitter, except in an interrupted turn.
2. **Charge.** No move is charged negative time, or more time than really passed.
3. **Distance.** If I move in time and my lag is within my limits, I pay only for my thinking, and I
   don't lose on time.
4. **Shown clocks.** My clock loses only the time that passes in my own turns, and the clock that I
   see is the one that I'm charged on.
5. **Gifts.** A gift adds exactly its amount to the opponent's time, and leaves the giver's as it was.
   Nobody can use one to give time to themselves, or to take any away.
6. **Takeback.** A takeback restores both clocks to the exact millisecond.
7. **Consent.** A takeback or an agreed draw needs one player's open offer and the other's answer.
   Accepting an expired offer changes nothing.
8. **Right position.** My move, queued or not, is only played in the turn that I meant it for.
9. **Queued moves.** My queued move is tried when its turn comes, and played if it's legal. Only I,
   a takeback or the end of the game can drop it before then, and a pause never stops me canceling it.
10. **One result.** A game gets one result. It's announced once, and never changes.
11. **Right result.** A game ends only for a real cause, and as soon as there is one. I only lose by
    checkmate, by resigning, by running out of time or by staying away.
12. **Presence.** I never forfeit for an absence if I've moved or answered a ping since it began.
    A refused report or a queued move doesn't count.
13. **Timer.** Nothing falls due before `wake_at`, whatever the verdict on a queued move.
14. **Restart.** A restart neither costs nor gives anyone time or allowance. Once play resumes,
    clocks, charges, flags and takebacks are as if the game had never stopped, to the millisecond,
    except that only the allowance limits the interrupted turn's credit and flag. So given the same
    pings, thinking time and length of turn, a restart never brings my flag forward or raises my
    charge in that turn. That promise doesn't cover later turns, which can have less allowance.
15. **Pause.** Nobody loses on time while the game is paused, or in the update that resumes play.
16. **Forged saves.** No bytes can crash the server, or give a game in which a rule breaks.
17. **Memory.** Destroying a game frees all that it holds.

## Other rules
- Every setting and time is from 0 to 10^15 ms. The starting time, an offer's lifetime and a
  restore's wait can't be 0.
- A negative thinking time counts as none. One that's longer than the turn gets no credit.
- A player whose clock shows 0 can still win or draw without moving, until the flag falls: by
  claiming or accepting a draw, or if the opponent resigns or forfeits.
- Outside an interrupted turn, a flag only waits as long as the player's pings allow. So a sudden
  stall can lose the game with allowance unspent.
- If a flag and a time to reconnect fall due together, the flag decides.
- While both players are away, it doesn't matter who left first. Either can win on time without coming
  back, or can come back overdue and then win by abandonment.
- A disconnection drops no offer or queued move, and the player's messages still count. Reporting it
  twice gives no more time.
- A queued move overtakes its own player's later message. Once it's played, their request to take
  back the move before is refused, and so is their acceptance of a draw.
- A player can have one open offer of each kind, and can't withdraw or renew it. They may offer again
  as soon as it's declined.
- An acceptance has to reach the server before the offer expires. Lag credit doesn't extend an offer.
- A gift belongs to the turn in which it's reported, even in that turn's first millisecond. So a player
  who gives time, and then accepts a takeback, undoes their own gift.
- A report that changes nothing is refused, unless it only repeats a queued move, a ping or whether
  a player is connected.
- A report is only refused as paused if its time is good, no verdict is awaited and the game is on.
  That reason then comes before any other, such as a gift's amount being out of range.
- A queued move that's played in a pause ends the interrupted turn. Pings limit the next one as usual,
  unless the game is saved and restored in that one too.
- If a restore's numbers and bytes are both bad, it's refused for its numbers.
- A finished game is restored with the very status that it ended with, so any `due_back_at` is still
  on the old server's clock.
