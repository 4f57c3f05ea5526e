// Terms for claims about any call: what it always keeps, and when it's heard or refused.

import /arbiter { Game }
import /src/audit
import /src/chess { Side, Verdict }
import /src/messages { Action, Charge, Effect, Update }
import /src/settings { Settings, max_millis }
import ./absence_terms { is_barred }
import ./clock_terms { account_of_mover, is_fair, keeps_history }
import ./lag_terms { credit_due, is_within_pings }
import ./offer_terms { only_lapses_offers, renews_no_offer }
import ./queue_terms { awaits_verdict }
import ./result_terms { has_one_result, is_up_to_date, records_verdict }

// What holds of every call that edits a game. Each export claims it, and test/header.sh checks that
// none is left out. A `claim every pub method` would do both, but the C header lists that kind of
// claim as not proved even when it is.
pub spec fn keeps_standing_rules(before: Game, after: Game, update: Update) -> Bool {
  has_one_result(before, after, update)
    and update.status == after.status()
    and after.settings == before.settings
    and renews_no_offer(before, after)
    and (is_up_to_date(after) or not is_up_to_date(before))
}

// What holds of every game that the library makes.
pub spec fn is_sound(game: Game) -> Bool { is_up_to_date(game) and audit.passes(game) }

pub spec fn is_in_range(settings: Settings) -> Bool {
  times = [
    settings.initial_ms,
    settings.increment_ms,
    settings.lag_allowance_ms,
    settings.lag_refill_ms,
    settings.lag_jitter_ms,
    settings.offer_lifetime_ms,
    settings.reconnect_ms,
  ]

  settings.initial_ms != 0
    and settings.offer_lifetime_ms != 0
    and every time in times { 0 <= time <= max_millis }
}

// A call at `now` gets as far as running the clocks.
pub spec fn is_heard(game: Game, now: Int) -> Bool {
  game.phase is not :over(_) and not awaits_verdict(game) and game.clocks.now <= now <= max_millis
}

// **Shown clocks.** A call runs the clocks to `now`, unless the game ends on the way. One that
// can't be heard changes nothing.
pub spec fn keeps_time(effect: Effect, before: Game, after: Game, now: Int) -> Bool {
  if not is_heard(before, now) { return effect is :refused(_) and identical(after, before) }
  if after.phase is not :over(_) { return after.clocks.now == now }
  before.clocks.now <= after.clocks.now <= now
}

// What holds of a tick or a verdict, in which neither player reports anything. No ping, absence,
// offer, queued move or gift is added, no absence ends, and a pause only ends with the game.
pub spec fn brings_no_news(effect: Effect, before: Game, after: Game) -> Bool {
  after.pings == before.pings
    and after.absences == before.absences
    and (after.phase == before.phase or after.phase is :over(_))
    and (before.phase is :over(_) or only_lapses_offers(effect, before, after))
    and keeps_history(effect, before, after.clocks)
    and every side: Side {
      after.queued.of(side) is none or after.queued.of(side) == before.queued.of(side)
    }
}

// A move that arrived at `now` was legal, got the credit that's due and was charged the rest.
pub spec fn is_played_fairly(
  charge: Charge,
  before: Game,
  after: Game,
  now: Int,
  verdict: Verdict,
  thinking: Int?,
) -> Bool {
  is_fair(charge, before.clocks, after.clocks, after.settings, now)
    and is_within_pings(charge, before)
    and charge.credit_ms == credit_due(before, now, thinking)
    and records_verdict(after, verdict)
}

// A pause refuses just what it bars. Beyond that, the other actions are left out because the claims
// on offers, queued moves and results already say what each must do.
pub spec fn takes_what_is_valid(
  effect: Effect,
  game: Game,
  now: Int,
  player: Side,
  action: Action,
) -> Bool {
  opaque
  if is_barred(game, action) { return effect == :refused(:paused) }
  if effect == :refused(:paused) { return false }

  match action {
    :move(move) => {
      charged = now - game.clocks.turn_began - credit_due(game, now, move.thinking_ms)
      left = account_of_mover(game).time - charged
      is_valid = move.turn == game.clocks.turn()
        and player == game.clocks.to_move()
        and move.verdict is not :illegal
        and left > 0
      (effect is :moved(_)) == is_valid
    }
    :ping(round_trip) => (effect is :noted) == (0 <= round_trip <= max_millis)
    :disconnect | :reconnect => effect is :noted
    :give_time(amount) => {
      time = game.clocks.current.accounts.of(player.opponent()).time
      if amount >= 1 and time + amount <= max_millis {
        effect is :noted
      } else {
        effect == :refused(:out_of_range)
      }
    }
    else => true
  }
}
