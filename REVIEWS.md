# Reviews
The owner has settled all ten cases below. The rules have changed for 2, 3, 6 and 7, and README.md
gives the new ones. The others keep their answers, which are at the end of NOTES.md. The deadline that
the first review found unproved is now proved.

## 2027-01-09, at 1f1a70e: no bug found

### What was tried
All of it was from C++, against a release that was built as README.md says.
- The demo, README.md's example, the six cases of the ticket on gifts, and the edges of their ranges.
- A million random games with many ties and wild numbers, on four threads, with gifts, takebacks and
  restarts. Each charge, credit, clock and allowance matched a ledger that was written separately.
- 200,000 games without gifts, on this version and the one before gifts. Every update was the same,
  and so was play from the old version's saves. The old version refused each new save, as README.md
  says.
- 22 million altered saves with good checksums. None crashed it, and the 738,000 that opened could be
  played on, saved and restored again.
- Games of up to a million plies, restored and taken back to their start, in under 0.3 s each.
- Calls on a fiber, after a fork and before `main`, and 15,000 games that were made on one thread and
  destroyed on another. Memory stayed flat.

### For the owner to decide
Each of these was seen. They follow the written rules, but could hurt a player, and the worst come
first. Times are in ms, with the ticket's settings: clocks of 60,000, an increment of 1,000, an
allowance of 3,000, a refill of 400, jitter of 300, and 10,000 to reconnect.

1. **A takeback undoes a gift, though the ticket says that it can't be withdrawn.** This is the open
   question in NOTES.md. Black has 1,100 when White moves. White gives 15,000, and asks for that move
   back. Black accepts and has 1,100 again, so a reply that takes 2,500 loses on time. A giver can
   also do it unasked: White requests a takeback, and Black gives 15,000 and then accepts. White's
   clock goes from 75,000 to 60,000. Should gifts outlive a takeback?
2. **A restart can cost a distant player the game.** The interrupted turn needs a second round trip,
   and gets no more credit for it. Black has a ping of 600, and moves after thinking for 59,900. With
   no restart, the move counts. If the server saves and stops 100 before it arrives, the move is lost,
   and it's refused if it's sent again in the pause. Black's flag then falls 500 after play resumes,
   before any answer can arrive. With time to spare the cost is small: a ping of 800 and 5,000 of
   thinking were charged 5,100, and took 1,100 of allowance in place of 800. Should a resumed turn get
   a round trip free?
3. **Answering a ping in a pause can lose the game.** White has no pings, and the game is saved at
   61,000, with 2,000 left before the flag. After the restore, White answers a ping in 100, and loses
   on time in the very update that resumes play. Without that ping, a move 100 later counts. NOTES.md
   has this rule. Should such pings only count from the next turn?
4. **The player who was away for longer can win by it.** Black leaves at 0, and White drops at 9,999.
   Black comes back at 19,998, long overdue, and White forfeits at 19,999.
5. **The library can't tell a repeat or a forgery,** as README.md warns. A gift that's reported twice
   counts twice. Two restores of one save reached opposite results. A save whose result was edited,
   and given a new checksum, opened with the other winner. A crash 50,000 into a turn with no calls
   gave the mover all of that time back.

The owner has already settled the limits on lag, so these are only for scale. In 40 moves, a liar next
door gained 17,800 by answering no pings, and 12,000 with a true ping of 20. An honest player with a
ping of 600 paid 5,400, since the refill is less than that.

### What's called proved
- No claim says when a restore's wait ends for a player who comes back and drops again. With that
  time set wrongly in a scratch copy, all 108 claims were still proved, and three tests failed. The
  code is right.
- The laws on resuming count the turn as the server sees it, with no ping in the pause. So they permit
  2 and 3 above.

## 2027-01-09, at c03b902: no bug found
A second review of the same code, which looked where the first didn't. It didn't check what README.md
calls proved, since the issue left that out.

### What was tried
All of it was against a release that was built as README.md says.
- 300,000 games over a simulated network, between two honest clients that saw only what had reached
  them, and a server that followed README.md's five steps with a late timer. They had 16 million
  moves, 5 million verdicts on queued moves and 479,000 takebacks, with offers and cancellations
  crossing them. Each move was played in the position that it was meant for, each takeback gave the
  board that was asked for and its old clocks, and each game had one result. With lag inside the
  limits, each move that wasn't queued was charged just its thinking.
- 403,000 saves that were forged field by field, from both versions, with fields dropped, swapped or
  set to their limits. None crashed it, and the 71,000 that opened were in range, and could be played
  on and restored again if unfinished. Nine pings, false counts and deep nesting were refused at once.
- The checksums of saves of 2,653 sizes, against a CRC-64 that was written separately. No restore read
  past the end of its bytes.
- The demo under 12 sets of compiler and linker options, including static links, LTO and sanitizers.
  The library in a plugin that was loaded 2,000 times, under Valgrind, and with four threads making
  their first calls at once. A bad `Side` or `Verdict` aborts, as README.md says.
- The smallest and the largest settings, and a save after every move, as README.md asks. That took
  1 ms in all for 200 plies, and 4.4 s and 4.9 GB of saves for 17,697, since each holds the whole game.

### For the owner to decide
These are new, and each was seen. They follow the written rules, but could hurt a player, and the worst
come first. The settings are the same as above, and the first review's five are still open.

6. **A player can forfeit for being away while they're playing.** White changes networks, and the new
   connection is reported at 1,000, before the old one's close at 1,200. White moves at 2,000, answers
   a ping at 10,500 and moves at 11,000. All three count, and White loses by abandonment at 11,200.
   NOTES.md says that only `reconnect` ends an absence, but README.md doesn't warn the server's author.
   Should a move end one, or should README.md say to report only the close of a player's last
   connection?
7. **A queued move can't be canceled after a restart, and the opponent can set it off.** Black queues
   a move, and the game is restored with a wait of 120,000. Black is back at 1,000, and both canceling
   and replacing the move are refused as paused. White comes back at 119,000 and moves at 119,001, so
   the move is played before Black can hear that play has resumed. Should a cancellation count in a
   pause?
8. **A sudden stall can lose a game with the whole allowance unspent.** White has a ping of 100, and
   moves after thinking for 59,000. The move and a ping's answer are held up for 2,100. White loses on
   time at 60,400, with 3,000 of allowance left, while a client that never answered a ping keeps 2,000
   on its clock. Earlier in a turn it's luck: the same stall gets 2,100 of credit if a delayed answer
   arrives just ahead of the move, and 400 if none does. The limits on lag are settled, but this is
   their cost to an honest player. Should the flag wait for the whole allowance?
9. **A mistake in the server's times can cost the game.** A move that's stamped 1,000 and reported
   after the opponent's ping at 1,001 is refused, and its player's clock runs on. One ping that's
   stamped with the wall clock by mistake ends the game on time at once. README.md says that the
   server's times are trusted, but only arbiter.hpp says to read the time after taking the game's lock.
10. **Asking twice for a takeback doesn't drop a queued move.** White asks, queues a move, and asks
    again. The second request is refused as already offered, so the move stays, though NOTES.md says
    that asking drops it. Black's reply then sets it off, which ends the first request too. The status
    doesn't show queued moves, so the server has to know this rule to show the right thing.
