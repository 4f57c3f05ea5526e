// Who is disconnected, and when that ends the game or keeps it paused.

import ./chess { Both, Side }
import ./settings { Millis }

pub type Absences {
  // When each disconnected player's time to come back is up.
  pub readonly due_back: Both<Int?> = Both { white: none, black: none },
  // When the wait after a restart ends. It's none once both players have been connected at once.
  pub readonly wait_ends_at: Int? = none,
}
  claim @wait_ends_at is none or @due_back.white is not none or @due_back.black is not none

pub fn Absences.new() -> Absences { Absences {} }

pub fn Absences.of(due_back: Both<Int?>) -> Absences { Absences { due_back } }

pub fn Absences.after_restart(now: Millis, wait: Millis) -> Absences {
  due = now + wait
  Absences { due_back: Both { white: due, black: due }, wait_ends_at: due }
}

// A second report of the same absence doesn't extend it. Coming back early after a restart never
// leaves a player with less time than staying away would have.
pub fn Absences.begin(edit self, player: Side, now: Millis, limit: Millis) {
  if @is_away(player) { return }
  usual = now + limit
  @due_back.of(player) = max(usual, @wait_ends_at else usual)
}

pub fn Absences.end(edit self, player: Side) {
  if not @is_away(player.opponent()) { @wait_ends_at = none }
  @due_back.of(player) = none
}

pub fn Absences.is_away(self, player: Side) -> Bool { @due_back.of(player) is not none }

// Returns when absence ends the game. If both players are away it waits for both, so that a short
// drop doesn't cost a player their win over one who has left for good.
pub fn Absences.deadline(self) -> Int? {
  white = @due_back.white else return @due_back.black
  black = @due_back.black else return white
  max(white, black)
}
