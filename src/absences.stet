// Who is disconnected, and when that ends the game.

import ./chess { Both, Side }

pub data Absences {
  // When each disconnected player's time to come back is up.
  due_back: Both<Int?> = Both { white: none, black: none },
}

// A second report of the same absence doesn't extend it.
pub fn Absences.begin(edit self, player: Side, due: Int) {
  if not @is_away(player) { @due_back.of(player) = due }
}

pub fn Absences.end(edit self, player: Side) { @due_back.of(player) = none }

pub fn Absences.is_away(self, player: Side) -> Bool { @due_back.of(player) is not none }

// Returns when absence ends the game. If both players are away it waits for both, so that a short
// drop doesn't cost a player their win over one who has left for good.
pub fn Absences.deadline(self) -> Int? {
  white = @due_back.white else return @due_back.black
  black = @due_back.black else return white
  max(white, black)
}
