// Terms for claims about pings and lag credit.

import /arbiter { Game }
import /src/chess { Side }
import /src/messages { Action, Charge, Effect }
import ./clock_terms { account_of_mover }

// A player who has answered a ping is never credited more than one of them, and the jitter, unless
// a restart interrupted the turn.
pub spec fn is_within_pings(charge: Charge, game: Game) -> Bool {
  opaque
  pings = game.pings.of(charge.player).recent
  game.clocks.is_interrupted
    or pings.is_empty()
    or any ping in pings { charge.credit_ms <= ping + game.settings.lag_jitter_ms }
}

// The most credit that the player to move could get.
pub spec fn most_credit(game: Game) -> Int {
  allowance = account_of_mover(game).allowance
  if game.clocks.is_interrupted { return allowance }
  slowest = game.pings.of(game.clocks.to_move()).recent.max() else return allowance
  min(allowance, slowest + game.settings.lag_jitter_ms)
}

// The credit that README.md gives to a move that arrives at `now`.
pub spec fn credit_due(game: Game, now: Int, thinking: Int?) -> Int {
  opaque
  length = now - game.clocks.turn_began
  lag = if thinking is some(claimed) and claimed >= 0 {
    length - claimed
  } else {
    game.pings.of(game.clocks.to_move()).recent.min() else 0
  }

  max(0, min(lag, min(length, most_credit(game))))
}

// A player's pings are the last 8 that they answered themselves.
pub spec fn keeps_pings(
  effect: Effect,
  before: Game,
  after: Game,
  player: Side,
  action: Action,
) -> Bool {
  opaque
  every side: Side {
    had = before.pings.of(side).recent
    has = after.pings.of(side).recent
    if side == player and action is :ping(round_trip) and effect is :noted {
      has.size == min(had.size + 1, 8)
        and has[has.size - 1] == round_trip
        and has[..has.size - 1] == had[had.size + 1 - has.size..]
    } else {
      has == had
    }
  }
}
