// Terms for claims about any call: what it always keeps, and when it's heard or refused.

import /arbiter { Game }
import /src/audit
import /src/chess { Side }
import /src/messages { Action, Effect }
import /src/settings { Settings, max_millis }
import ./absence_terms { is_barred }
import ./clock_terms { account_of_mover }
import ./lag_terms { credit_due }
import ./offer_terms { renews_no_offer }
import ./queue_terms { awaits_verdict }
import ./result_terms { is_up_to_date }

// What holds of every call that edits a game. Each export claims it, and test/header.sh checks that
// none is left out. A `claim every pub method` would do both, but the C header lists that kind of
// claim as not proved even when it is.
pub spec fn keeps_standing_rules(before: Game, after: Game) -> Bool {
  (before.phase is not :over(_) or identical(after, before))
    and after.settings == before.settings
    and renews_no_offer(before, after)
    and (is_up_to_date(after) or not is_up_to_date(before))
}

// What holds of every game that the library makes.
pub spec fn is_sound(game: Game) -> Bool { is_up_to_date(game) and audit.passes(game) }

pub spec fn is_in_range(settings: Settings) -> Bool {
  times = [
    settings.initial_ms,
    settings.increment_ms,
    settings.lag_allowance_ms,
    settings.lag_refill_ms,
    settings.lag_jitter_ms,
    settings.offer_lifetime_ms,
    settings.reconnect_ms,
  ]

  settings.initial_ms != 0
    and settings.offer_lifetime_ms != 0
    and every time in times { 0 <= time <= max_millis }
}

// A call at `now` gets as far as running the clocks.
pub spec fn is_heard(game: Game, now: Int) -> Bool {
  game.phase is not :over(_) and not awaits_verdict(game) and game.clocks.now <= now <= max_millis
}

// A call runs the clocks to `now`, unless the game ends on the way.
pub spec fn keeps_time(effect: Effect, before: Game, after: Game, now: Int) -> Bool {
  if not is_heard(before, now) { return effect is :refused(_) and identical(after, before) }
  if after.phase is not :over(_) { return after.clocks.now == now }
  before.clocks.now <= after.clocks.now <= now
}

// A pause refuses just what it bars. Beyond that, the other actions are left out because the claims
// on offers, queued moves and results already say what each must do.
pub spec fn takes_what_is_valid(
  effect: Effect,
  game: Game,
  now: Int,
  player: Side,
  action: Action,
) -> Bool {
  opaque
  if is_barred(game, action) { return effect == :refused(:paused) }
  if effect == :refused(:paused) { return false }

  match action {
    :move(move) => {
      charged = now - game.clocks.turn_began - credit_due(game, now, move.thinking_ms)
      left = account_of_mover(game).time - charged
      is_valid = move.turn == game.clocks.turn()
        and player == game.clocks.to_move()
        and move.verdict is not :illegal
        and left > 0
      (effect is :moved(_)) == is_valid
    }
    :ping(round_trip) => (effect is :noted) == (0 <= round_trip <= max_millis)
    :disconnect | :reconnect => effect is :noted
    :give_time(amount) => {
      time = game.clocks.current.accounts.of(player.opponent()).time
      if amount >= 1 and time + amount <= max_millis {
        effect is :noted
      } else {
        effect == :refused(:out_of_range)
      }
    }
    else => true
  }
}
