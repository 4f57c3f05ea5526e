// Terms for claims about queued moves.

import /arbiter { Game }
import /src/chess { Side }
import /src/messages { Action, Effect, QueuedMove }
import ./absence_terms { is_barred }

// The player to move has a queued move for this turn.
pub spec fn awaits_verdict(game: Game) -> Bool {
  game.queued.of(game.clocks.to_move())?.turn == game.clocks.turn()
}

// A move is for the sender's next turn, which may be this one.
spec fn is_for_next_turn(game: Game, player: Side, move: QueuedMove) -> Bool {
  plies = game.clocks.past.size
  move.turn.takebacks == game.clocks.takebacks
    and move.turn.player() == player
    and plies <= move.turn.ply <= plies + 1
}

// A queued move stays until its own player replaces it, cancels it or asks for a takeback, or until
// a takeback or the end of the game.
pub spec fn keeps_queued(
  effect: Effect,
  before: Game,
  after: Game,
  player: Side,
  action: Action,
) -> Bool {
  opaque
  every side: Side {
    has = after.queued.of(side)
    if after.phase is :over(_) or effect is :took_back(_) {
      has is none
    } else if side != player or is_barred(before, action) {
      has == before.queued.of(side)
    } else {
      match action {
        :queue_move(move) if is_for_next_turn(before, player, move) => has == move
        :cancel_queued => has is none
        :offer_takeback(_) if effect is :noted => has is none
        else => has == before.queued.of(side)
      }
    }
  }
}
