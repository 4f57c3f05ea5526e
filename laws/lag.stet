// Laws about lag: a player who's within their limits doesn't pay for it.

import /arbiter { Game }
import /spec/clock_terms { account_of_mover }
import /src/chess { Side, Verdict }
import /src/messages { Charge, Move, QueuedMove }
import /src/settings { Millis, max_millis }

// Returns true if the player to move thought for less than their time, and their lag is within
// their limits, in a game that nothing else has ended by the time that the move arrives.
fn is_timely(game: Game, thinking: Millis, lag: Millis) -> Bool {
  status = game.status()
  account = account_of_mover(game)
  pings = game.pings.of(status.to_move).recent
  arrival = game.clocks.turn_began + thinking + lag

  is_playable = status.outcome is none and status.try_move is none and not status.is_paused
  is_in_range = game.clocks.now <= arrival <= max_millis
  is_abandoned =
    Side.all.any(side => status.players.of(side).due_back_at is some(due) and due <= arrival)
  is_within_limits = lag <= account.allowance
    and (game.clocks.is_interrupted
      or pings.is_empty()
      or pings.any(ping => lag <= ping + game.settings.lag_jitter_ms))

  is_playable and is_in_range and not is_abandoned and thinking < account.time and is_within_limits
}

// **Distance.** A player who moves in time, and whose lag is within their limits, pays only for
// thinking, even if the move arrives after their clock shows 0.
pub fn lag_is_free(take game: Game, thinking: Millis, lag: Millis, verdict: Verdict) -> Bool {
  claim result

  status = game.status()
  player = status.to_move
  if verdict is :illegal or not is_timely(game, thinking, lag) { return true }

  move = Move { turn: status.turn, verdict, thinking_ms: thinking }
  update = game.report(game.clocks.turn_began + thinking + lag, player, :move(move))
  update.effect == :moved(Charge { player, charged_ms: thinking, credit_ms: lag })
}

// **Distance** and **Queued moves.** A legal queued move that crossed the opponent's is played at
// once. It costs no time if its lag is within the player's limits.
pub fn a_late_queued_move_is_free(
  take game: Game,
  lag: Millis,
  code: Int,
  verdict: Verdict,
) -> Bool {
  claim result

  status = game.status()
  player = status.to_move
  if verdict is :illegal or not is_timely(game, 0, lag) { return true }

  move = QueuedMove { turn: status.turn, code }
  game.report(game.clocks.turn_began + lag, player, :queue_move(move)).status.try_move == code
    and game.judge_queued(verdict).effect
      == :moved(Charge { player, charged_ms: 0, credit_ms: lag })
}
