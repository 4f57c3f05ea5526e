// Terms for claims about the players' time: charges, gifts and takebacks.

import /arbiter { Game }
import /src/chess { Side }
import /src/clocks { Account, Clocks, Position }
import /src/messages { Charge, Effect }
import /src/settings { Settings, max_millis }

// What the player to move has left. It repeats `Clocks.mover_account` on purpose, so that one slip
// can't change both the code and its claims. It isn't a `spec fn`, because the laws' bodies call
// it.
pub fn account_of_mover(game: Game) -> Account {
  game.clocks.current.accounts.of(game.clocks.to_move())
}

// A move that arrived at `now` took the clocks from `before` to `after`, and `charge` is its bill.
pub spec fn is_fair(
  charge: Charge,
  before: Clocks,
  after: Clocks,
  settings: Settings,
  now: Int,
) -> Bool {
  had = before.current.accounts.of(charge.player)
  has = after.current.accounts.of(charge.player)
  other = charge.player.opponent()

  0 <= charge.credit_ms <= had.allowance
    and has.allowance
      == min(had.allowance - charge.credit_ms + settings.lag_refill_ms, settings.lag_allowance_ms)
    and 0 <= charge.charged_ms < had.time
    and charge.charged_ms + charge.credit_ms == now - before.turn_began
    and has.time == min(had.time - charge.charged_ms + settings.increment_ms, max_millis)
    and after.current.accounts.of(other) == before.current.accounts.of(other)
    and after.turn_began == now
}

// The time that a player had as a position's turn began.
pub spec fn time_at_start(position: Position, player: Side) -> Int {
  if position.before_gifts is some(times) { return times.of(player) }
  position.accounts.of(player).time
}

// Two positions are of one turn, and differ at most by its gifts.
spec fn began_alike(a: Position, b: Position) -> Bool {
  a.cannot_mate == b.cannot_mate
    and a.accounts.white.allowance == b.accounts.white.allowance
    and a.accounts.black.allowance == b.accounts.black.allowance
    and time_at_start(a, :white) == time_at_start(b, :white)
    and time_at_start(a, :black) == time_at_start(b, :black)
}

// A gift adds its amount to the opponent's time. The giver's time, and the rest of the turn, stay.
pub spec fn is_exact_gift(before: Clocks, after: Clocks, giver: Side, amount: Int) -> Bool {
  had = before.current.accounts
  has = after.current.accounts

  amount >= 1
    and has.of(giver.opponent()).time == had.of(giver.opponent()).time + amount
    and has.of(giver).time == had.of(giver).time
    and began_alike(after.current, before.current)
    and after.past == before.past
    and after.takebacks == before.takebacks
    and after.turn_began == before.turn_began
    and after.is_interrupted == before.is_interrupted
}

// Apart from a gift, only a move or a takeback changes the players' accounts. A move saves its
// turn's position, and a takeback starts a saved one again as it began, with no time gone from
// either clock and none given. A pause adds nothing to the turn. An interrupted turn stays so until
// a move or a takeback, and only a restore interrupts one.
pub spec fn keeps_history(effect: Effect, game: Game, after: Clocks) -> Bool {
  before = game.clocks
  paused_for = if game.phase is :paused(_) { after.now - before.now } else { 0 }
  is_same_turn = effect is :noted | :refused(_)
  if after.is_interrupted != (before.is_interrupted and is_same_turn) { return false }

  match effect {
    :moved(_) => after.past == before.past + [before.current]
      and after.current.before_gifts is none
      and after.takebacks == before.takebacks
    :took_back(undone) => {
      ply = before.past.size - undone
      1 <= undone <= 2
        and ply >= 0
        and began_alike(after.current, before.past[ply])
        and after.current.before_gifts is none
        and after.past == before.past[..ply]
        and after.takebacks == before.takebacks + 1
        and after.turn_began == after.now
    }
    :noted | :refused(_) => {
      after.current == before.current
        and after.past == before.past
        and after.takebacks == before.takebacks
        and after.turn_began == before.turn_began + paused_for
    }
  }
}
