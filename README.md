# Arbiter
Arbiter runs both clocks of an online chess game, so that nobody loses on time just for living far
from the server. It's a library for a C++ server. Your server keeps the connections and the board,
and tells the library what each player does. The library decides what each move costs, what happens
when two messages cross in transit, and when the game is over. It reads no clock and starts no thread.

## Words used here
- A **ply** is one move by one player. A **turn** is the time in which that move is awaited.
- A **verdict** is your server's judgment of a move, such as legal, illegal or checkmate.
- A **ping** is the length of a round trip to a player, which your server measures.
- **Lag** is the part of a turn that messages spent in transit. **Credit** is the lag that a player
  isn't charged for, and it comes out of a budget called their **allowance**.
- A player's **flag** falls when they've run out of time.
- A **queued move** is one that a player chooses before seeing the opponent's move.
- A **takeback** undoes a move by agreement, and a **gift** adds time to the opponent's clock.
- A disconnected player is **away**, and is **overdue** once their time to come back is up.

All times are in milliseconds.

## A first game
This program is [hosts/cpp/example.cpp](hosts/cpp/example.cpp).

```cpp
#include <cstdio>

#include "arbiter.hpp"

void show(const char *event, const arbiter::Status &status) {
  std::printf("%s: White %.3f, Black %.3f\n", event, status.players.white.clock_ms / 1e3,
              status.players.black.clock_ms / 1e3);
}

int main() {
  // Each player has three minutes, and gains two seconds a move. The game begins at time 0.
  const arbiter::Settings settings{
      .initial_ms = 180'000, .increment_ms = 2000,
      .lag_allowance_ms = 3000, .lag_refill_ms = 400, .lag_jitter_ms = 300,
      .offer_lifetime_ms = 30'000, .reconnect_ms = 60'000};
  arbiter::Game game(settings, 0);

  // White's move arrives after 1,300 ms. The client says that White thought for 1,000 of them.
  const arbiter::Turn turn{.ply = 0, .takebacks = 0};
  arbiter::Update update = game.move(1300, arbiter::white, turn, arbiter_Verdict_legal, 1000);
  show("White moves", update.status);

  // Black never replies, so the server's timer fires at the time that the library asked for.
  update = game.tick(update.status.wake_at.value);
  show("The timer fires", update.status);
  if (update.just_ended && update.status.outcome.value.score == arbiter_Score_white_wins) {
    std::puts("White wins.");
  }
}
```

Build it and run it from the top of this project:

```sh
stet release arbiter.stet --lib c -o dist/c
c++ -std=c++20 -iquote dist/c hosts/cpp/example.cpp dist/c/libarbiter.a -pthread -o dist/example
dist/example
```

It prints these lines. White paid for one second of thinking, and not for the 300 ms of lag.

```text
White moves: White 181.000, Black 180.000
The timer fires: White 181.000, Black 0.000
White wins.
```

[The demo](hosts/cpp/demo.cpp) builds in the same way, and is a fuller start for a server. It
prints [a whole game](hosts/cpp/demo.txt).
[arbiter.hpp](hosts/cpp/arbiter.hpp) has every call, and dist/c/arbiter.h explains each field.

## What your server has to do
### Running a game
Creating a game starts White's clock. Set a timer to its `status().wake_at` at once, since White may
never send anything. Then report each message from a player, with the time on a monotonic clock.

Each call returns an `Update`. Its `effect` says whether the call played a move, took moves back, was
refused, or was **noted**, which means that it counted and left the board alone. Take every update,
even a refusal, through these steps:

1. If the effect is `moved`, play the move on your board. If it's `took_back`, undo that many moves.
2. Store `game.save()` before you tell anyone of the update, or a crash could undo what they've seen.
   Store your board, and what your queued moves' codes mean, in the same write. Save a new game too.
3. Send the players the clocks, the turn and the offers in `status`.
4. If `just_ended` is true, record `status.outcome`.
5. Set the game's timer to `status.wake_at`, and call `tick` when it fires.
6. If there's a `status.try_move`, try that queued move on your board, and give your verdict to
   `judge_queued` at once. Other calls are refused until you do. Its update takes these steps too.

The library relies on you for these things as well:
- Make one call at a time on each game, and keep each player's messages in order. Read the time after
  taking the game's lock, because a call is refused if its time is earlier than the previous one's.
- Pass on the `Turn` that the client sent, since that's how a stale message is recognized.
- Report a `disconnect` only for a player's last connection, and only after its last message.
  Otherwise a player who's there can be marked away, or one who has left can be marked back.
- Close the connection of a client that answers no pings, and stop a player who pesters with offers.
- Choose a gift's amount yourself, and report each gift once, since a repeat counts again.
- Pass a `Side`, a `Verdict` or an action's `kind` only as one of its constants. Anything else aborts
  the process, as running out of memory does. Any number from a client is safe to pass.

### Restarting the server
A save holds the game as of its latest call, in about 30 bytes a ply, or 45 for one with gifts. So
before a planned stop, `tick` each game and save it, or the time since that call isn't counted.

`arbiter::Game(save, now, wait_ms)` restores a game. `now` is on the new server's clock, which may
read 0, and `wait_ms` is how long the players have to come back. It throws `std::invalid_argument` for
bad numbers, and `arbiter::BadBytes` for bytes that are damaged or in an unknown format.

- Restore only the newest save, and in one place. An older save or a second copy is a valid game, and
  could reach a second result.
- Take the restored game's `status()` through steps 3, 5 and 6, and report each player's `reconnect`.
- A finished game doesn't announce its result again, so record it if a crash came before step 4.
- Have clients stop their thinking timers from the save until play resumes. A thinking time that
  counts the outage loses its credit.

### Going back to an older build
A newer build opens every older save, but a rollback has two limits.

| A build from before commit | Refuses |
|-|-|
| b7aec92 | Every save from this build, even of a game with no gifts. |
| a5880f9 | A save in which a queued move awaits its verdict, if the turn has outlasted its player's clock, slowest ping and `lag_jitter_ms` put together. |

## The rules
**Lag.** A move is charged the length of its turn, less credit, and its player then gains
`increment_ms`. The credit is the smallest of these:
- The turn's length less the thinking time that the client gives. If it gives none, this is the fastest
  of the player's last 8 pings, or 0 with no pings. It's never more than the turn.
- The slowest of those pings plus `lag_jitter_ms`, if there are any and no restart fell in this turn.
- The player's allowance, which regains `lag_refill_ms` after each move, up to `lag_allowance_ms`.

**Flags.** A move that's charged all of a player's time loses. With no move, the flag falls once even
the most credit couldn't save one, so a clock can show 0 while the game goes on. Running out of time,
resigning or staying away is a draw if your latest verdict said that the opponent can't give checkmate.

**Disconnections.** The clock keeps running, and a player who's away for `reconnect_ms` forfeits. That
waits while the opponent is away too. If both become overdue, it's no contest, unless a flag falls
first. An absence ends only when its player reconnects, their ping is noted, or their move is played
and wasn't a queued one. An overdue opponent forfeits in that same update, unless the move itself ends
the game or a flag is due.

**Queued moves.** Each player can queue one move, which is tried when its turn comes. It's dropped if
it's illegal, if the game ends, or if they replace it, cancel it or have a takeback request noted.

**Offers.** An offer of a draw or a request for a takeback lasts `offer_lifetime_ms`, and is accepted
or declined by an id that's never used again. An offer of a draw also ends when the opponent moves. A
request is for the asker's latest move, and ends when they move again.

**Takebacks.** A takeback puts both clocks and both allowances back to the start of that move's turn,
which undoes any gift since then. It also drops all offers and queued moves.

**Gifts.** A gift goes on the opponent's clock at once. It needs no acceptance, and counts even while a
player is away. If the clock shows 0 and the flag hasn't fallen, the overrun comes out of the gift. An
amount is refused if it's below 1, or would take the clock past 10^15 ms before the turn is charged.

**Restarts.** A finished game comes back as it ended. Any other comes back **paused**, with all but its
open offers. Play resumes once both players are connected, and no later disconnection pauses it.
- Both players start away, and have until the wait ends. One who comes back and drops again has until
  then or for `reconnect_ms`, whichever is later.
- In the pause, no clock runs and no flag falls. Ticks, verdicts, pings, disconnections, reconnections,
  resignations and canceling a queued move count. Anything else is refused as `paused`.
- The turn in which the game was saved is **interrupted** until the next move or takeback. Its length
  is its time before the save plus its time since play resumed.
- An interrupted turn needs a second round trip, so the slowest ping doesn't limit its credit or its
  flag. The extra credit still comes out of the allowance, which leaves less for later turns.

**Messages that cross.**

| When these cross | What happens |
|-|-|
| A queued move, and the opponent's move | It's tried. It's free if it came first, and otherwise its delay is lag. |
| Both players' queued moves | Each is tried in its own turn. |
| Canceling a queued move, and the opponent's move | The first to arrive counts. |
| Two offers of a draw | It's a draw, unless one of them also crosses the opponent's move. |
| An offer of a draw, and the opponent's move | There's no offer, in either order. |
| A request for a takeback, and the opponent's reply | The request stands, in either order, and undoes both moves. But it's refused if the reply has already set off the asker's queued move. |
| Two requests for takebacks | Both stand, and the first acceptance counts. |
| A takeback, and a move or an offer from before it | The takeback drops or refuses it, unless it's the asker's own move and came first. |
| Anything, and the end of the game | The result stands. |

[NOTES.md](NOTES.md) has the finer points.

## What's proved, and what's only tested
### Proved
The compiler proves everything under "The rules" for every game and every input, apart from the table
of messages that cross. It also proves these promises:
- No move is charged negative time, or gets more credit than its player has allowance left.
- A player who moves in time, gives their true thinking time and has lag within the limits pays for just
  their thinking, unless the game is paused or someone is overdue.
- Only the clock of the player to move runs. Outside a pause, a `tick` ends any turn that has outlasted
  its player's clock and allowance.
- A move is only played if you call it legal, for its sender and in the turn that it named.
- A gift never adds to the giver's time, takes time away or changes what a move is charged.
- A takeback restores both clocks to the exact millisecond. It needs both players' consent, as an agreed
  draw does, and accepting an expired offer changes nothing.
- A game gets one result, which one update announces. Whoever loses was checkmated, resigned, has a
  clock that shows 0, or was overdue while the winner was connected.
- Nothing falls due before `wake_at`, and a report has the same effect with or without a `tick` first.
- A refused report changes nothing that a `tick` wouldn't, unless it's a move that lost on time.
- This build can restore any game that it has saved, and refuses a save that's cut short, added to or
  changed in any one byte.
- Given the same pings, thinking time and length of turn, a restart never brings the interrupted turn's
  flag forward or raises its charge. Nobody loses on time in the update that resumes play.
- No call panics.

The proofs are of the claims in arbiter.stet and the laws in laws/. The header from `stet release` lists
each call's claims. `stet build` skips the proofs, so its header lists them as not proved.

### Checked on every restore
A restore checks that each turn's clocks follow from the turn before, that no gift took time away, that
queued moves are for their players' next turns, that the turn hasn't outlasted its clock and allowance,
and that a result has a cause. It refuses a game that fails, and the proofs cover any that passes.

### Only tested
- The table of messages that cross, and the reasons for most refusals, are tested by examples and by
  random games against a plain model.
- Opening older builds' saves is tested with the samples in tests/samples/. `stet check` also refuses a
  change to the saved types that would lose them.
- The proofs are about the Stet source, so the generated C and arbiter.hpp have C++ tests. Those cover
  freeing a game's memory, games of 17,697 plies, and threads that race to end 10,000 games.

### Not covered
- The library trusts your times, pings, verdicts and claims of a draw, and your word for who sent each
  message. A time that's far ahead by mistake ends the game.
- Pings only hold back a client that answers them promptly. One that delays them, or never answers, is
  limited by its allowance alone.
- A restart's second round trip can still cost a player time, or the game, if their allowance is short.
- A save isn't signed, so someone who can write to your storage can put another lawful game in its
  place. A restore's memory is in proportion to its bytes.
- Time stops at 10^15 ms. A clock grows no further, and a later call is refused. So is an offer or a
  takeback after 2^56 of them.
