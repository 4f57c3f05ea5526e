// Laws about a move that was queued before its turn began.

import /arbiter { Game }
import /src/chess { Side, Verdict }
import /src/messages { Charge, Move, QueuedMove, Turn }
import /src/settings { Millis, max_millis }

// **Queued moves.** A legal move that was queued before the opponent's is played straight after it,
// and costs no time and no allowance.
pub fn an_early_queued_move_is_free(
  take game: Game,
  queued_at: Int,
  code: Int,
  now: Int,
  theirs: Move,
  verdict: Verdict,
) -> Bool {
  claim result

  status = game.status()
  player = status.to_move.opponent()
  if verdict is :illegal { return true }

  move = QueuedMove { turn: Turn { ..status.turn, ply: status.turn.ply + 1 }, code }
  if status.try_move is not none or not game.clocks.now <= queued_at <= max_millis { return true }
  _ = game.report(queued_at, player, :queue_move(move))

  update = game.report(now, player.opponent(), :move(theirs))
  if update.effect is not :moved(_) or update.status.outcome is not none { return true }
  update.status.try_move == code
    and game.judge_queued(verdict).effect == :moved(Charge { player, charged_ms: 0, credit_ms: 0 })
}

// **Queued moves.** Paused or not, a player can withdraw a queued move whose turn hasn't come. It's
// gone afterward, and only the end of the game can get in first.
pub fn a_queued_move_can_be_canceled(take game: Game, now: Millis, player: Side) -> Bool {
  claim result

  status = game.status()
  if status.outcome is not none or status.try_move is not none { return true }
  if game.queued.of(player) is none or now < game.clocks.now { return true }

  update = game.report(now, player, :cancel_queued)
  game.queued.of(player) is none
    and update.effect == if update.just_ended { :refused(:game_over) } else { :noted }
}
