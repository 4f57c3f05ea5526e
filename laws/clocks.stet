// Laws about what the clocks show, and what a gift does to them.

import /arbiter { Game }
import /spec/clock_terms { account_of_mover }
import /src/chess { Side }
import /src/messages { Action, Move }
import /src/settings { Millis, max_millis }

// **Shown clocks.** Between two statuses of one turn, the mover's clock loses just the time that
// passed, and the opponent's loses none, whatever either player reports. In a pause, neither loses
// any. Only the other player's gift adds to a clock, and any overrun comes out of that.
pub fn only_the_movers_clock_runs(
  take game: Game,
  earlier: Millis,
  now: Millis,
  player: Side,
  action: Action,
) -> Bool {
  claim result

  first = game.tick(earlier)
  if first.effect is :refused(_) or now < earlier { return true }
  overrun = max(earlier - game.clocks.zero_at(), 0)
  update = game.report(now, player, action)
  second = update.status
  if second.turn != first.status.turn or second.outcome is not none { return true }

  mover = second.to_move
  had = first.status.players
  passed = if first.status.is_paused { 0 } else { now - earlier }
  gift = if action is :give_time(amount) and update.effect is :noted { amount } else { 0 }
  (to_mover, to_opponent) = if player == mover { (0, gift) } else { (gift, 0) }

  second.players.of(mover).clock_ms == max(had.of(mover).clock_ms + to_mover - overrun - passed, 0)
    and second.players.of(mover.opponent()).clock_ms
      == had.of(mover.opponent()).clock_ms + to_opponent
}

// **Shown clocks.** A move leaves its player's clock as the turn began, less the charge and plus
// the increment and any gifts. The opponent's starts from what it showed.
pub fn a_move_shows_its_charge(take game: Game, now: Int, player: Side, move: Move) -> Bool {
  claim result

  had = game.clocks.current.accounts.of(player).time
  opponent_had = game.status().players.of(player.opponent()).clock_ms
  update = game.report(now, player, :move(move))
  :moved(charge) = update.effect else return true

  shown = update.status.players
  shown.of(player).clock_ms == min(had - charge.charged_ms + game.settings.increment_ms, max_millis)
    and shown.of(player.opponent()).clock_ms == opponent_had
}

// Outside a pause, nobody can stall for longer than their clock and their allowance, whatever
// they've claimed.
pub fn stalling_ends_the_game(take game: Game, now: Millis) -> Bool {
  claim result

  status = game.status()
  account = account_of_mover(game)
  if now < game.clocks.now or status.try_move is not none or status.is_paused { return true }
  if now < game.clocks.turn_began + account.time + account.allowance { return true }
  game.tick(now).status.outcome is not none
}

// **Gifts.** Whatever its amount, a gift leaves the status as silence would, except that the
// opponent's clock may show more and the timer may be later.
pub fn a_gift_only_helps_the_opponent(take game: Game, now: Int, giver: Side, amount: Int) -> Bool {
  claim result

  var silent = copy game
  var expected = silent.tick(now).status
  status = game.report(now, giver, :give_time(amount)).status

  // A gift leaves alone all else that a deadline depends on. Saying so keeps the proof short.
  prove identical(game.pings, silent.pings) and game.absences == silent.absences
  prove game.clocks.now == silent.clocks.now
  prove game.phase == silent.phase
  prove game.offers == silent.offers
  prove game.queued == silent.queued

  clock_ms = status.players.of(giver.opponent()).clock_ms
  if clock_ms < expected.players.of(giver.opponent()).clock_ms { return false }
  if expected.wake_at is some(due) and not (status.wake_at is some(at) and at >= due) {
    return false
  }

  expected.players.of(giver.opponent()).clock_ms = clock_ms
  expected.wake_at = status.wake_at
  status == expected
}

// **Gifts.** A move that would have been played without a gift is played after one, with the same
// charge and credit.
pub fn a_gift_changes_no_charge(
  take game: Game,
  given_at: Int,
  giver: Side,
  amount: Int,
  now: Int,
  player: Side,
  move: Move,
) -> Bool {
  claim result

  var silent = copy game
  _ = silent.tick(given_at)
  _ = game.report(given_at, giver, :give_time(amount))

  :moved(charge) = silent.report(now, player, :move(move)).effect else return true
  game.report(now, player, :move(move)).effect == :moved(charge)
}
