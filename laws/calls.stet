// Laws about refusals and the server's timer.

import /arbiter { Game }
import /src/chess { Side, Verdict }
import /src/messages { Action }
import /src/settings { Millis }

// Any other refusal changes nothing either, unless it's of a move that lost on time.
pub fn a_refusal_does_nothing(take game: Game, now: Int, player: Side, action: Action) -> Bool {
  claim result

  var silent = copy game
  _ = silent.tick(now)
  update = game.report(now, player, action)
  if update.effect is not :refused(_) { return true }
  game == silent or (action is :move(_) and update.status.outcome?.ending == :timeout)
}

// A report that changes nothing is refused, so nobody is told that a late cancellation, queued move
// or offer worked. The exceptions only repeat what the game already holds.
pub fn an_ignored_report_is_refused(
  take game: Game,
  now: Int,
  player: Side,
  action: Action,
) -> Bool {
  claim result

  var silent = copy game
  _ = silent.tick(now)
  if game.report(now, player, action).effect is :refused(_) or game != silent { return true }

  match action {
    :queue_move(move) => game.queued.of(player) == move
    // The claims on `report` say exactly when these are taken, and what they change.
    :ping(_) | :disconnect | :reconnect => true
    else => false
  }
}

// **Timer.** Nothing falls due before `wake_at`, and at that moment the game ends or an offer
// expires.
pub fn the_timer_wakes_on_time(take game: Game, now: Millis) -> Bool {
  claim result

  before = game.status()
  if (before.wake_at is none) != (before.outcome is not none) { return false }
  wake_at = before.wake_at else return true
  if wake_at < game.clocks.now { return false }
  if before.try_move is not none or not game.clocks.now <= now <= wake_at { return true }

  after = game.tick(now).status
  has_changed = after.outcome is not none
    or after.players.white.offers != before.players.white.offers
    or after.players.black.offers != before.players.black.offers
  has_changed == (now == wake_at)
}

// **Timer.** A timer that's set from the status before a verdict is never late for what the queued
// move brings about.
pub fn a_verdict_never_makes_the_timer_late(take game: Game, verdict: Verdict) -> Bool {
  claim result

  timer = game.status().wake_at
  due = game.judge_queued(verdict).status.wake_at else return true
  timer is some(at) and at <= due
}

// No result or clock depends on whether the server's timer fired before a report.
pub fn ticks_are_optional(
  take game: Game,
  earlier: Millis,
  now: Millis,
  player: Side,
  action: Action,
) -> Bool {
  claim result

  if not game.clocks.now <= earlier <= now { return true }

  var ticked = copy game
  _ = ticked.tick(earlier)

  // A tick leaves alone all that a deadline depends on. Saying so keeps the proof short.
  prove identical(ticked.pings, game.pings) and ticked.absences == game.absences

  // So two ticks come to the same as one, and the report then finds the same game either way.
  var twice = copy ticked, once = copy game
  _ = twice.tick(now)
  _ = once.tick(now)
  prove twice.clocks.now == once.clocks.now
  prove twice.clocks.turn_began == once.clocks.turn_began
  prove twice.phase == once.phase
  prove twice.offers == once.offers
  prove twice.queued == once.queued
  prove identical(twice, once)

  ticked.report(now, player, action).effect == game.report(now, player, action).effect
    and ticked == game
}
