// Laws about the pause between a restore and the return of both players.

import /arbiter { Game }
import /spec/call_terms { is_sound }
import /src/chess { Side, Verdict }
import /src/messages { Action }
import /src/settings { Millis }

internal fn has_both_players(game: Game) -> Bool {
  players = game.status().players
  players.white.due_back_at is none and players.black.due_back_at is none
}

// **Pause.** No tick or report in a pause changes a clock or an allowance, and no flag falls until
// both players are back.
pub fn a_pause_costs_nothing(take game: Game, now: Int, player: Side, report: Action?) -> Bool {
  claim result

  before = game.status()
  if not before.is_paused { return true }

  update = if report is some(action) { game.report(now, player, action) } else { game.tick(now) }
  after = update.status
  (after.outcome?.ending != :timeout or has_both_players(game))
    and after.is_paused == (after.outcome is none and not has_both_players(game))
    and Side.all.all(side => {
      after.players.of(side).clock_ms == before.players.of(side).clock_ms
        and after.players.of(side).allowance_ms == before.players.of(side).allowance_ms
    })
}

// **Pause.** Nor is a sound game lost on time in the update that resumes play.
pub fn resuming_never_loses_on_time(
  take game: Game,
  now: Int,
  player: Side,
  action: Action,
) -> ProofOnly<Bool> {
  claim result

  spec was_sound = is_sound(game)
  was_paused = game.status().is_paused
  status = game.report(now, player, action).status
  proof_only(not (was_sound and was_paused and status.outcome?.ending == :timeout))
}

// **Pause.** Nor does a verdict lose a sound game on time.
pub fn a_verdict_never_loses_on_time(take game: Game, verdict: Verdict) -> ProofOnly<Bool> {
  claim result

  spec was_sound = is_sound(game)
  update = game.judge_queued(verdict)
  proof_only(not (was_sound and update.just_ended and update.status.outcome?.ending == :timeout))
}

// A player who comes back in a pause and drops again has until the wait ends, or their usual time
// if that's longer. So coming back early never costs them any.
pub fn a_second_drop_keeps_the_wait(
  save: [u8],
  now: Millis,
  wait: Millis,
  player: Side,
  back_at: Int,
  greeting: Action,
  dropped_at: Millis,
) -> Bool {
  claim result

  var game = Game.restore(save, now, wait) catch _ { return true }
  back = game.report(back_at, player, greeting).status
  if back.players.of(player).due_back_at is not none { return true }

  update = game.report(dropped_at, player, :disconnect)
  update.effect is :refused(_)
    or update.status.players.of(player).due_back_at
      == max(now + wait, dropped_at + game.settings.reconnect_ms)
}
