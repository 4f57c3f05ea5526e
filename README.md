# Arbiter
Runs both clocks of an online chess game, as a library for a C++ server. It gives limited credit for
network lag, so that nobody loses on time for living far away, and it settles queued moves, draw
offers and takebacks that cross in transit. A player can give the opponent time. A game can be saved,
and carried through a restart. The server keeps the connections and the board. The library reads no
clock and starts no thread.

## Build it and try it
    stet release arbiter.stet --lib c -o dist/c
    c++ -std=c++20 -iquote dist/c -iquote hosts/cpp hosts/cpp/demo.cpp dist/c/libarbiter.a -pthread -o dist/demo
    dist/demo

[The demo](hosts/cpp/demo.cpp) is a small caller to start from, and prints [this](hosts/cpp/demo.txt).
Include [arbiter.hpp](hosts/cpp/arbiter.hpp), and see dist/c/arbiter.h for each type and field.
A release's header lists the claims that were proved of each call. `stet build` skips the proofs, so
its header lists them all as not proved.

```cpp
#include <cstdio>

#include "arbiter.hpp"

int main() {
  const arbiter::Settings settings{
      .initial_ms = 180'000, .increment_ms = 2000,
      .lag_allowance_ms = 3000, .lag_refill_ms = 400, .lag_jitter_ms = 300,
      .offer_lifetime_ms = 30'000, .reconnect_ms = 60'000};
  arbiter::Game game(settings, 0);

  // White's first move arrives after 1,300 ms, and the client says that 1,000 were thinking.
  const arbiter::Turn turn{.ply = 0, .takebacks = 0};
  const arbiter::Update update = game.move(1300, arbiter::white, turn, arbiter_Verdict_legal, 1000);
  std::printf("%.3f\n", update.status.players.white.clock_ms / 1e3);  // 181.000
}
```

## What the server does
When you create a game, set a timer to its `status().wake_at`, since White may never send anything.
Report each message with its time on a monotonic clock, in milliseconds, one call at a time for each
game, and in the order that its player sent it. Read the time after taking the game's lock, since a
call is refused if its time is earlier than the previous one's. Pass on the `Turn` that the *client*
sent, since that's how an overtaken message is recognized. Then, for every `Update`, even a refusal:

1. If `effect` is `moved`, play the move on your board. If it's `took_back`, undo that many.
2. Send the players the clocks, the turn and the offers in `status`.
3. If `just_ended` is true, record `status.outcome`.
4. Set the game's timer to `status.wake_at`, and call `tick` when it fires.
5. If there's a `status.try_move`, try that queued move on your board, and call `judge_queued` at
   once. Other calls are refused until you do. Its update goes through these steps too.

The library can't know which connection closed. So report a `disconnect` only for a player's last
connection, and only after that connection's last message. Otherwise a player who's there can be
marked away, or one who has left can be marked back. Close the connection of a client that answers no
pings, and report that as usual.

For a "give 15 seconds" button, call `game.give_time(now, giver, 15'000)`. Choose the amount yourself,
and report each press once, since a gift has no id and a repeat counts again.

Any number from a client is safe to pass. A `Side` or a `Verdict` that isn't one of its constants
aborts the process, as does running out of memory.

## Restarting the server
`game.save()` gives the game as of its latest call, as bytes that later versions can read too. They
take about 30 bytes a ply, or 45 for one with gifts. `arbiter::Game(save, now, wait_ms)` restores
them, where `now` is on the new server's clock, which may read 0, and the players have `wait_ms` to
come back. It throws `std::invalid_argument` for bad numbers, and `arbiter::BadBytes` for bytes that
are damaged or in an unknown format. The version from before gifts can't read this one's saves, even
of a game that has none. The version in which pings limited an interrupted turn reads them, unless a
queued move awaits its verdict after that version's flag would have fallen.

Only you can ensure these:
- **Save after an update, and before telling anyone of it.** That's between steps 1 and 2 above, and
  also when you create a game. Otherwise a crash can undo a move or a result that a player has seen.
  Store your board, and what your queued moves' codes mean, in the same write.
- **Restore only the newest save, in one place.** An older save or a second copy is a valid game, and
  could reach a second result.
- **Have clients stop their thinking timers for the outage and the pause.** A claim covers the
  thinking before the save and since play resumed. One that counts the outage loses its credit.

A restore gives no `Update`, so take its `status()` through steps 2, 4 and 5, and then report each
player's `reconnect` as they come back. A finished game doesn't announce its result again, so record
`status().outcome` if a crash came before step 3. Before a planned stop, `tick` each game and save
it, or the mover's time since the latest call isn't counted.

## The rules
**Lag.** A move is charged the length of its turn, less credit. The credit is the smallest of:
- the turn's length less the claimed thinking time, or with no claim, the fastest of the player's
  last 8 pings (0 with no pings), and never more than the turn
- the slowest of those pings plus `lag_jitter_ms`, if there are any and the turn isn't interrupted
- the player's allowance, which regains `lag_refill_ms` after each move, up to `lag_allowance_ms`

**Flags.** A move that's charged all of a player's time loses. With no move, the flag falls once even
the most credit couldn't save one. Running out of time, resigning or leaving is a draw if the
opponent can't give checkmate, which the server says in its verdict on each move.

**Disconnections.** The clock keeps running, and a player who's away for `reconnect_ms` forfeits.
That waits while the opponent is away too. If both stay away, it's no contest, unless a flag falls
first. An absence ends when its player reconnects, or their move is played, or their ping is noted.
An overdue opponent forfeits in that same update, unless the move itself ends the game or a flag is
due. A refused report, the playing of a queued move and every other report end no absence.

**Gifts.** A gift goes on the opponent's clock at once, whether or not it's running, and needs no
acceptance. It names no turn, and counts even while a player is away. The turn doesn't start again,
so if the clock shows 0 while the flag waits, the overrun comes out of the gift. Once the flag is due,
it's too late. An amount is refused as `out_of_range` if it's below 1, or would take the clock past
10^15 ms before anything is taken off for the turn.

**Offers** last `offer_lifetime_ms`, and are accepted or declined by id. An offer of a draw also ends
when the opponent moves. A request for a takeback is for the asker's latest move, and ends when they
move again. A takeback puts both clocks and allowances back to the start of that move's turn, and
drops all offers and any queued move. So it undoes any gift since that turn began.

| When these cross | What happens |
|-|-|
| A queued move, and the opponent's move | It's tried. It's free if it came first, and otherwise its delay is lag. |
| Both players' queued moves | Each is tried in its own turn. |
| Canceling a queued move, and the opponent's move | The first to arrive counts. |
| Two offers of a draw | It's a draw, unless one of them also crosses the opponent's move. |
| An offer of a draw, and the opponent's move | There's no offer, in either order. |
| A request for a takeback, and the opponent's reply | The request stands, in either order, and undoes both moves. But it's refused if the reply has already set off the asker's queued move. |
| Two requests for takebacks | Both stand, and the first acceptance counts. |
| A takeback, and a move or an offer from before it | The takeback drops or refuses it, unless it's the asker's own move and came first. |
| Anything, and the end of the game | The result stands. |

**Restarts.** A finished game comes back as it ended. Any other comes back with `status.is_paused`,
and with all but its open offers, whose ids aren't used again.
- Both players start away, and are due back when the wait ends. One who comes back and drops again
  has until then or for `reconnect_ms`, whichever is later. Forfeits and no contests are as usual.
- No clock runs and no flag falls. Ticks, pings, disconnections, reconnections, resignations and
  canceling a queued move count. Any other report, such as queuing one, is refused as `paused`. A
  `try_move` still has to be judged first.
- Play resumes once both players are connected, which a ping shows too. The turn's length is its time
  before the save plus the time since then. Later disconnections don't pause the game.
- The turn in which the game was saved is *interrupted* until a move or a takeback, even if a queued
  move awaited its verdict. Only the allowance limits its credit and its flag. Pings are still
  recorded, and a move with no claim still takes its lag from the fastest.
- The interrupted turn needs a second round trip, and that comes out of the allowance. So it leaves
  less for later turns, and a player without enough pays the rest from their clock, or loses on time.

## What's proved
These hold for every game and every input. The claims are on the exports in arbiter.stet, and the
laws about several calls are in laws/, which the C header doesn't list.

**Clocks and lag**
- Only the mover's clock runs, and it shows the time that's left, down to 0. A move leaves it as the
  turn began, less the charge and plus the increment and any gifts.
- A move's credit never exceeds the player's remaining allowance, and comes out of it.
- No move is charged negative time. Its charge and credit add up to the length of its turn.
- Credit is just as "Lag" says, for a true, false or missing claim. So once a player has answered a
  ping, it's never more than the slowest of their own last 8 and the jitter, unless a restart
  interrupted the turn.
- A player who moves in time, truthfully, with lag that's within their allowance and recorded pings,
  is charged exactly their thinking time. That's unless either player's time to reconnect is up, or
  the game is paused. In an interrupted turn, the lag only has to be within their allowance.
- A turn can't outlast the player's clock and allowance: outside a pause, a `tick` after that ends
  the game.

**Gifts**
- A gift adds exactly its amount to the opponent's time, and leaves the giver's as it was. A takeback
  can undo it later.
- A gift counts if it's in range and in time, unless the game is paused or awaits a verdict. Otherwise
  it's refused.
- A gift can't give the giver time, or take any away. All that it can do to the status is to add to
  the opponent's clock, and to make `wake_at` later.
- A move that would have been played without a gift is played after it, with the same charge and
  credit.

**Moves**
- A move, queued or not, is only played if the server calls it legal, for the player who sent it, in
  the turn that it named. One that's all of those, and in time, is played, unless it's sent in a
  pause.
- A queued move is kept until its turn, unless its own player replaces it, cancels it or has a request
  for a takeback noted, or there's a takeback, or the game ends.
- While the game is on and no verdict is awaited, a player can cancel their queued move, even in a
  pause.
- A queued move that came first costs no time and no allowance. One that crossed the opponent's move
  costs no time if its lag is within the same limits as any other's.

**Offers**
- A takeback or an agreed draw needs an unexpired offer that one player made, and the other's
  acceptance. For a draw, the other's own offer for the current turn counts as that.
- A takeback restores both clocks and allowances to the exact millisecond, as they were when the turn
  that's played again began. That undoes every gift since then.
- Accepting an expired or unknown offer does nothing, and accepting an open one in time works. An
  offer is never extended, and its id is never reused.
- An offer stays open until it's answered, it expires, play overtakes it as "Offers" says, or the
  game ends or is restored.

**Results**
- A game gets one result. One update announces it, and nothing changes afterward.
- A game ends just when the rules above say, with the result that they give.
- Whoever loses was checkmated, resigned, has a clock that shows 0, or was overdue at a moment when
  the winner was connected.
- Once a player's move is played or their ping is noted, they aren't away and can't forfeit for it,
  until their next disconnection or a restart. A queued move doesn't count for this.

**Restarts**
- This version can restore any game that it has saved. A restore is refused for bad numbers only if
  its time or its wait is out of range, and always then.
- A restore keeps the settings, the turn and its length, the clocks, allowances, pings, queued moves
  and used ids, who can't checkmate, and every position that a takeback can bring back. A finished
  game keeps its whole status.
- An unfinished game is paused until both players are back or it ends. A pause refuses just the
  reports that "Restarts" says.
- A player who comes back in a pause and drops again has until the wait ends, or `reconnect_ms` if
  that's later.
- No tick or report in a pause changes a clock or an allowance. No flag falls in a pause, or in the
  update that ends it.
- A game resumes as it was saved, if both players come back within the wait. Its turn is interrupted
  until a move or a takeback, and no other turn is.
- Given the same pings, claim and length of turn, a restart never brings that turn's flag forward or
  raises its charge, even for a queued move that awaited its verdict. If the mover has no pings, the
  charge is just as in a game that never stopped. So is a later turn's, from the same clocks and
  allowances.
- A save that's cut short, added to or changed in any one byte is refused.
- A game from forged bytes keeps all of these rules from then on, because every restore checks it. It
  has no more allowance than its settings give, even after a takeback.

**Calls**
- A report has the same effect whether or not a `tick` came before it.
- Nothing falls due before `wake_at`, even once a `try_move` has been played. With no `try_move`, the
  game ends or an offer expires at that moment.
- A refused report changes nothing that a `tick` wouldn't, unless it's a move that lost on time.
- A report that changes nothing is refused, unless it only repeats a queued move, a ping or whether
  a player is connected.
- No call panics. A release proves that, and test/header.sh makes one.

## Where the proofs stop
- They take the server's word for its times, pings, verdicts and claims of a draw, and for who sent
  each message. Nothing checks those.
- They compare turns of the same length. A restart makes a turn longer by its second round trip, which
  can still cost a player time, or the game, if their allowance can't cover it.
- A save isn't signed. Someone who can write to your storage can put another lawful game in its
  place, with other settings, clocks or a result. A restore's memory is in proportion to its bytes.
- Pings only hold back a client that answers them promptly. One that delays them, or never answers,
  is limited by its allowance alone, as any client is in an interrupted turn.
- Time stops at 10^15 ms. A clock grows no further, and a later call is refused. So is an offer or a
  takeback after 2^56 of them.
- They're about the Stet source, and not the generated C or arbiter.hpp.

## What's checked at run time
A `Side`, a `Verdict` or an action's `kind` that isn't one of its constants aborts the process.

Every restore checks the game that it has read (src/audit.stet). Each position has to follow from the
one before, no gift can have taken time away, each queued move has to be for its player's next turn,
the turn can't have outlasted its clock and allowance, and a result needs its cause. A game that fails
is refused as bad bytes.

## What's only tested
Examples and random games against a plain model test the rules again. They alone cover the reasons that
most refusals give, and the table above as whole exchanges. The random games include gifts and
restarts.

tests/samples/ has saves from each version, which every later one has to read. saved/ records the
saved types, so `stet check` also refuses a change to them that would lose old saves.

The C++ tests check that the wrapper passes on its arguments, and that destroying a game frees its
memory. They include games of 17,697 plies, with and without gifts, that are restored and taken back
to their start, and threads that race to end 10,000 games.
