# Notes

## Open questions about the spec
**Does "a restart never raises my charge" cover later turns too?** For now it's about the interrupted
turn (rule 15), since that turn's extra credit comes out of the allowance. A player who spends it there
keeps that time on their clock, but has less credit for the next move, which can then be charged more.

The owner's answers to earlier questions are at the end.

## Rules that must always hold
1. **Credit.** Nobody gets more lag credit than they have allowance left.
2. **Charge.** No move is charged negative time, or more time than really passed.
3. **Distance.** If I move in time and my lag is within my limits, I pay only for my thinking, and I
   don't lose on time.
4. **Takeback.** A takeback restores both clocks to the exact millisecond.
5. **One result.** A game gets one result. It's announced once, and never changes.
6. **Expired offers.** Accepting an expired offer changes nothing.
7. **Right position.** My move, queued or not, is only played in the turn that I meant it for.
8. **Queued moves.** My queued move is tried when its turn comes, and played if it's legal. Only I,
   a takeback or the end of the game can drop it before then.
9. **Memory.** Destroying a game frees all that it holds.
10. **Shown clocks.** My clock loses only the time that passes in my own turns, and the clock that I
    see is the one that I'm charged on.
11. **Pings.** Once a player has answered a ping, no claim gets them more credit than the slowest of
    their last 8 and the jitter, except in a turn that a restart interrupted.
12. **Consent.** A takeback or an agreed draw needs one player's open offer and the other's answer.
13. **Right result.** A game ends only for a real cause, and as soon as there is one. I only lose by
    checkmate, by resigning, by running out of time or by staying away.
14. **Timer.** Nothing falls due before `wake_at`, whatever the verdict on a queued move.
15. **Restart.** A restart neither costs nor gives anyone time or allowance. Once play resumes,
    clocks, charges, flags and takebacks are as if the game had never stopped, to the millisecond,
    except that only the allowance limits the interrupted turn's credit and flag. So given the same
    pings, claim and length of turn, a restart never brings my flag forward or raises my charge in it.
16. **Pause.** Nobody loses on time while the game is paused, or in the update that resumes play.
17. **Forged saves.** No bytes can crash the server, or give a game in which a rule breaks.
18. **Gifts.** A gift adds exactly its amount to the opponent's time, and costs the giver nothing.
19. **No self-help.** Nobody can give time to themselves, or use a gift to take any away.
20. **Presence.** I never forfeit for an absence if I've moved or answered a ping since it began.
    A refused report or a queued move doesn't count.
21. **Canceling.** While the game is on, a pause never stops me from canceling my queued move.

## Other rules
- White moves first, and White's clock starts when the game is created.
- Every setting and time is from 0 to 10^15 ms. The starting time, an offer's lifetime and a
  restore's wait can't be 0.
- A call whose time is earlier than the previous one's is refused, and changes nothing.
- A negative thinking time counts as no claim. One that's longer than the turn gets no credit.
- A clock can show 0 while the flag waits for a lagging move. The game is still on until it falls.
- If a flag and a time to reconnect fall due together, the flag decides.
- Each player has one queued move, and a second replaces it.
- A player can have one open offer of each kind, and can't withdraw or renew it.
- A disconnection drops no offer or queued move, and the player's messages still count. Reporting it
  twice gives no more time.
- If a restore's numbers and bytes are both bad, it's refused for its numbers.
- A finished game is restored with the very status that it ended with, so any `due_back_at` is still
  on the old server's clock.
- A report is only refused as paused if its time is good, no verdict is awaited and the game is on.
- A queued move that's played in a pause ends the interrupted turn. Pings limit the next one as usual,
  unless the game is saved and restored in that one too.
- A gift in a pause is refused as paused, even if its amount is out of range too.
- A gift belongs to the turn in which it's reported, even in that turn's first millisecond.

### Settled by the owner
- A takeback restores the start of the turn that's played again. The player gets their thinking time
  back and loses the increment. Both lag allowances go back too.
- The lag allowance refills by a set amount after each of the player's moves, up to its starting
  size. A refill of 0 makes it one budget for the whole game.
- A client that never answers a ping is limited only by its allowance, so a liar gains most by not
  answering, or by answering late. The server should close a silent client's connection.
- An offer expires after a set time, or sooner if play overtakes it. What counts is when the
  acceptance reaches the server. Lag credit doesn't extend an offer.
- A disconnection leaves the clock running, and a player who stays away for a set time forfeits.
- A player who has left for good can win on time, if the opponent drops before the forfeit and their
  flag falls while they're away.
- A player whose clock shows 0 can still win or draw without moving, until the flag falls: by
  claiming or accepting a draw, or if the opponent resigns or forfeits.
- Two offers of a draw don't agree if one crossed a move. If White offers and then moves, Black's
  offer from before that move is refused, and Black has to accept White's.
- A queued move overtakes its own player's later message. Once it's played, their request to take
  back the move before is refused, and so is their acceptance of a draw.
- A player may offer again as soon as the last offer is declined, so the server has to stop a player
  who pesters.
- A gift doesn't outlive a takeback, which undoes every gift since the start of the turn that's played
  again. So a player who gives time, and then accepts a request that was open, undoes their own gift.
- Only a request for a takeback that's noted drops its player's queued move. A refused one, such as a
  second request, leaves it.
- The player who was away for longer can win by abandonment, if they come back while the opponent is
  away and not yet overdue.
- The library can't tell a repeat or a forgery. A gift that's reported twice counts twice, and any
  lawful save opens, however old. A crash gives the mover back the time since the latest save.
- Outside an interrupted turn, a flag only waits as long as the player's pings allow. So a sudden
  stall can lose the game with allowance unspent.
- The server's times are trusted. A move that's stamped before the previous call is refused, and a time
  that's far ahead ends the game.
