// Terms for claims about who's away, and the pause after a restart.

import /arbiter { Game, Phase }
import /src/chess { Side }
import /src/messages { Action, Effect }

pub spec fn are_both_back(game: Game) -> Bool {
  game.absences.due_back.white is none and game.absences.due_back.black is none
}

// An action is one of those that a pause refuses.
pub spec fn is_barred(game: Game, action: Action) -> Bool {
  game.phase is :paused(_)
    and action is not :ping(_) | :disconnect | :reconnect | :resign | :cancel_queued
}

// A report shows that its sender is connected.
pub spec fn is_sign_of_life(effect: Effect, action: Action) -> Bool {
  effect is :moved(_) or (effect is :noted and action is :ping(_) | :reconnect)
}

// A player is away from when they're first reported gone until their next sign of life. In a pause
// they have until the wait ends, if that's longer than usual. A pause lasts until both are back, or
// the game ends.
pub spec fn keeps_absences(
  effect: Effect,
  before: Game,
  after: Game,
  player: Side,
  action: Action,
) -> Bool {
  opaque
  usual = after.clocks.now + after.settings.reconnect_ms
  wait_ends_at = if before.phase is :paused(end) { end } else { 0 }
  phase_if_on: Phase = if are_both_back(after) { :playing } else { before.phase }
  if after.phase is not :over(_) and after.phase != phase_if_on { return false }

  every side: Side {
    had = before.absences.due_back.of(side)
    has = after.absences.due_back.of(side)
    if side == player and is_sign_of_life(effect, action) {
      has is none
    } else if side == player and effect is :noted and action is :disconnect and had is none {
      has is some(due) and due == max(usual, wait_ends_at)
    } else {
      has == had
    }
  }
}
