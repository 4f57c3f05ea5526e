# Reviews

## 2027-01-09, at 1f1a70e: no bug found

### What was tried
All of it was from C++, against a release that was built as README.md says.
- The demo, README.md's example, the six cases of the ticket on gifts, and the edges of their ranges.
- A million random games with many ties and wild numbers, on four threads, with gifts, takebacks and
  restarts. Each charge, credit, clock and allowance matched a ledger that was written separately.
- 200,000 games without gifts, on this version and the one before gifts. Every update was the same,
  and so was play from the old version's saves. The old version refused each new save, as README.md
  says.
- 22 million altered saves with good checksums. None crashed it, and the 738,000 that opened could be
  played on, saved and restored again.
- Games of up to a million plies, restored and taken back to their start, in under 0.3 s each.
- Calls on a fiber, after a fork and before `main`, and 15,000 games that were made on one thread and
  destroyed on another. Memory stayed flat.

### For the owner to decide
Each of these was seen. They follow the written rules, but could hurt a player, and the worst come
first. Times are in ms, with the ticket's settings: clocks of 60,000, an increment of 1,000, an
allowance of 3,000, a refill of 400, jitter of 300, and 10,000 to reconnect.

1. **A takeback undoes a gift, though the ticket says that it can't be withdrawn.** This is the open
   question in NOTES.md. Black has 1,100 when White moves. White gives 15,000, and asks for that move
   back. Black accepts and has 1,100 again, so a reply that takes 2,500 loses on time. A giver can
   also do it unasked: White requests a takeback, and Black gives 15,000 and then accepts. White's
   clock goes from 75,000 to 60,000. Should gifts outlive a takeback?
2. **A restart can cost a distant player the game.** The interrupted turn needs a second round trip,
   and gets no more credit for it. Black has a ping of 600, and moves after thinking for 59,900. With
   no restart, the move counts. If the server saves and stops 100 before it arrives, the move is lost,
   and it's refused if it's sent again in the pause. Black's flag then falls 500 after play resumes,
   before any answer can arrive. With time to spare the cost is small: a ping of 800 and 5,000 of
   thinking were charged 5,100, and took 1,100 of allowance in place of 800. Should a resumed turn get
   a round trip free?
3. **Answering a ping in a pause can lose the game.** White has no pings, and the game is saved at
   61,000, with 2,000 left before the flag. After the restore, White answers a ping in 100, and loses
   on time in the very update that resumes play. Without that ping, a move 100 later counts. NOTES.md
   has this rule. Should such pings only count from the next turn?
4. **The player who was away for longer can win by it.** Black leaves at 0, and White drops at 9,999.
   Black comes back at 19,998, long overdue, and White forfeits at 19,999.
5. **The library can't tell a repeat or a forgery,** as README.md warns. A gift that's reported twice
   counts twice. Two restores of one save reached opposite results. A save whose result was edited,
   and given a new checksum, opened with the other winner. A crash 50,000 into a turn with no calls
   gave the mover all of that time back.

The owner has already settled the limits on lag, so these are only for scale. In 40 moves, a liar next
door gained 17,800 by answering no pings, and 12,000 with a true ping of 20. An honest player with a
ping of 600 paid 5,400, since the refill is less than that.

### What's called proved
- No claim says when a restore's wait ends for a player who comes back and drops again. With that
  time set wrongly in a scratch copy, all 108 claims were still proved, and three tests failed. The
  code is right.
- The laws on resuming count the turn as the server sees it, with no ping in the pause. So they permit
  2 and 3 above.
