// Laws about which bytes can be restored: every real save, and no damaged one.

import /arbiter { Game }
import /spec/call_terms { is_sound }
import /src/chess { Side, Verdict }
import /src/envelope
import /src/messages { Action }
import /src/saved { Saved }
import /src/settings { Millis, max_millis }

// **Forged saves.** A new or restored game is sound, and these three laws say that each call keeps
// it so. The audit therefore never refuses a real game.
pub fn a_report_keeps_a_game_sound(
  take game: Game,
  now: Int,
  player: Side,
  action: Action,
) -> ProofOnly<Bool> {
  claim result

  spec was_sound = is_sound(game)
  _ = game.report(now, player, action)
  proof_only(is_sound(game) or not was_sound)
}

pub fn a_verdict_keeps_a_game_sound(take game: Game, verdict: Verdict) -> ProofOnly<Bool> {
  claim result

  spec was_sound = is_sound(game)
  _ = game.judge_queued(verdict)
  proof_only(is_sound(game) or not was_sound)
}

pub fn a_tick_keeps_a_game_sound(take game: Game, now: Int) -> ProofOnly<Bool> {
  claim result

  spec was_sound = is_sound(game)
  _ = game.tick(now)
  proof_only(is_sound(game) or not was_sound)
}

// **Restart.** Every sound game's save can be restored.
pub fn a_save_is_restored(game: Game, now: Millis, wait: Millis) -> ProofOnly<Bool> {
  claim result

  save = game.save()
  prove Saved.from_bytes(save) is some(saved) and saved.elapsed == game.clocks.elapsed()
  prove if is_sound(game) { game.clocks.elapsed() <= 2 * max_millis }
  _ = Game.restore(save, now, wait) catch _ { return proof_only(wait == 0 or not is_sound(game)) }

  proof_only(true)
}

fn can_restore(bytes: [u8], now: Int, wait: Int) -> Bool {
  claim if result { envelope.is_intact(bytes) }

  _ = Game.restore(bytes, now, wait) catch _ { return false }
  true
}

// A save that's cut short or added to is always refused. Of two runs of bytes where one begins the
// other, at most one can be restored.
pub fn a_save_has_one_size(bytes: [u8], size: Size, now: Int, wait: Int) -> Bool {
  claim result

  size >= bytes.size
    or not can_restore(bytes, now, wait)
    or not can_restore(bytes[..size], now, wait)
}

// So is one that has any one byte changed.
pub fn a_changed_save_is_refused(save: [u8], at: Size, byte: u8, now: Int, wait: Int) -> Bool {
  claim result

  if at >= save.size or save[at] == byte { return true }

  var changed = copy save
  changed[at] = byte
  proof envelope.shows_change(save, at, byte)
  not can_restore(save, now, wait) or not can_restore(changed, now, wait)
}
