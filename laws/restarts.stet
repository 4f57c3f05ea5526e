// Laws that compare a restored game with one that never stopped.

import /arbiter { Game }
import /spec/call_terms { is_sound }
import /spec/clock_terms { account_of_mover }
import /spec/result_terms { is_up_to_date, outcome_of }
import /src/chess { Side, Verdict }
import /src/messages { Charge, Move }
import /src/settings { Millis, max_millis }
import ./pauses { has_both_players }

// Returns true if two games differ only in the server's clock, their open offers, who's away, and
// whether they're paused or their turn was interrupted.
fn is_same_play(a: Game, b: Game) -> Bool {
  a.settings == b.settings
    and a.clocks.current == b.clocks.current
    and a.clocks.past == b.clocks.past
    and a.clocks.takebacks == b.clocks.takebacks
    and a.clocks.now - a.clocks.turn_began == b.clocks.now - b.clocks.turn_began
    and a.pings == b.pings
    and a.queued == b.queued
    and a.offers.made == b.offers.made
    and outcome_of(a) == outcome_of(b)
}

// **Restart.** It keeps all that play depends on, and a finished game keeps its whole status.
pub fn a_restart_loses_nothing(game: Game, now: Int, wait: Int) -> Bool {
  claim result

  restored = Game.restore(game.save(), now, wait) catch _ { return true }
  is_same_play(restored, game)
    and (game.phase is not :over(_) or restored.status() == game.status())
}

// **Restart.** However long the players take within the wait, play resumes where it stopped, even
// if that was in an earlier pause.
pub fn play_resumes_where_it_stopped(
  game: Game,
  now: Millis,
  wait: Millis,
  first: Side,
  first_at: Millis,
  second_at: Millis,
) -> ProofOnly<Bool> {
  claim result

  status = game.status()
  can_resume = status.outcome is none and status.try_move is none
  if not (can_resume and now <= first_at <= second_at < now + wait) { return proof_only(true) }

  var restored = Game.restore(game.save(), now, wait) catch _ {
    return proof_only(not is_sound(game))
  }

  prove is_same_play(restored, game)
  _ = restored.report(first_at, first, :reconnect)

  // The wait leaves each part of the game alone. Saying so keeps the proof short.
  prove restored.phase is not :over(_)
  prove identical(restored.pings, game.pings)
  prove restored.queued == game.queued
  prove restored.offers.made == game.offers.made
  prove is_same_play(restored, game)
  resumed = restored.report(second_at, first.opponent(), :reconnect).status
  prove has_both_players(restored)
  prove identical(restored.pings, game.pings)
  prove if is_up_to_date(game) { restored.phase is not :over(_) }
  has_resumed = not resumed.is_paused and restored.clocks.is_interrupted
  proof_only(not is_sound(game) or (is_same_play(restored, game) and has_resumed))
}

// Returns true if `restored` has come to the same play as `unstopped`, perhaps with a restart in
// this turn. By `a_restart_loses_nothing` and the claims on `restore`, every restored game has.
fn is_restart_of(restored: Game, unstopped: Game) -> Bool {
  is_same_play(restored, unstopped)
    and (restored.clocks.is_interrupted or not unstopped.clocks.is_interrupted)
}

// Returns true if pings limit this turn's credit in `unstopped`, and the restart has lifted that.
fn lifts_ping_limit(restored: Game, unstopped: Game) -> Bool {
  restored.clocks.is_interrupted
    and not unstopped.clocks.is_interrupted
    and not restored.pings.of(restored.clocks.to_move()).recent.is_empty()
}

// **Restart.** A queued move that awaited its verdict is charged as it would have been, or less.
pub fn a_restored_queued_move_is_charged_no_more(
  take restored: Game,
  take unstopped: Game,
  verdict: Verdict,
) -> Bool {
  claim result

  if not is_restart_of(restored, unstopped) { return true }

  can_get_more_credit = lifts_ping_limit(restored, unstopped)
  effect = restored.judge_queued(verdict).effect
  usual = unstopped.judge_queued(verdict).effect
  if effect == usual { return is_same_play(restored, unstopped) }

  // Only more credit can make a difference, by lowering the charge or by putting off the flag.
  can_get_more_credit and match usual {
    :moved(usual_charge) => effect is :moved(charge) and charge.charged_ms < usual_charge.charged_ms
    else => usual == :refused(:game_over)
  }
}

// Returns true if `resumed` is `unstopped` after a restart, nobody is away from either game, and
// both servers' clocks can run for `delay` more.
fn can_play_side_by_side(resumed: Game, unstopped: Game, delay: Millis) -> Bool {
  is_restart_of(resumed, unstopped)
    and has_both_players(resumed)
    and has_both_players(unstopped)
    and max(resumed.clocks.now, unstopped.clocks.now) + delay <= max_millis
}

// **Restart.** Play doesn't depend on what the server's clock reads. So a resumed game, and one
// that never stopped, give the same charge or flag for a move that comes after the same delay. They
// only differ where pings would have limited the interrupted turn, and then in the mover's favor.
pub fn a_resumed_turn_is_charged_no_more(
  take resumed: Game,
  take unstopped: Game,
  delay: Millis,
  player: Side,
  move: Move,
) -> Bool {
  claim result

  if not can_play_side_by_side(resumed, unstopped, delay) { return true }

  // Nobody is away, so neither game is paused. Saying so keeps the proof short.
  prove resumed.phase == unstopped.phase and resumed.phase is not :paused(_)

  can_get_more_credit = lifts_ping_limit(resumed, unstopped)
  effect = resumed.report(resumed.clocks.now + delay, player, :move(move)).effect
  usual = unstopped.report(unstopped.clocks.now + delay, player, :move(move)).effect
  is_unchanged = effect == usual and is_same_play(resumed, unstopped)
  if not can_get_more_credit { return is_unchanged }

  match usual {
    // A move that would have been played still is, either just as it would have been or for less.
    :moved(usual_charge) =>
      is_unchanged or (effect is :moved(charge) and charge.charged_ms < usual_charge.charged_ms)
    // A move that would have come after the flag may now be in time.
    :refused(:game_over) => true
    // Any other refusal stands.
    else => effect == usual
  }
}

// **Restart.** With no move, the flag never falls sooner than in a game that never stopped.
pub fn a_restart_never_brings_a_flag_forward(
  take resumed: Game,
  take unstopped: Game,
  delay: Millis,
) -> Bool {
  claim result

  if not can_play_side_by_side(resumed, unstopped, delay) { return true }

  outcome = resumed.tick(resumed.clocks.now + delay).status.outcome
  outcome is none or outcome == unstopped.tick(unstopped.clocks.now + delay).status.outcome
}

// **Restart.** Whatever pings were saved, and whichever end the pause, a player who then moves in
// time pays only for thinking, so long as the rest of the turn fits in their allowance.
pub fn an_interrupted_turn_has_the_whole_allowance(
  save: [u8],
  times: [Int; 3],
  wait: Int,
  pings: [Int; 2],
  thinking: Millis,
  lag: Millis,
) -> Bool {
  claim result

  var game = Game.restore(save, times[0], wait) catch _ { return true }
  _ = game.report(times[1], :white, :ping(pings[0]))
  status = game.report(times[2], :black, :ping(pings[1])).status
  if status.outcome is not none or status.is_paused { return true }

  player = status.to_move
  account = account_of_mover(game)
  arrival = game.clocks.turn_began + thinking + lag
  if not game.clocks.now <= arrival <= max_millis { return true }
  if thinking >= account.time or lag > account.allowance { return true }

  move = Move { turn: status.turn, verdict: :legal, thinking_ms: thinking }
  game.report(arrival, player, :move(move)).effect
    == :moved(Charge { player, charged_ms: thinking, credit_ms: lag })
}
