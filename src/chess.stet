// The little that the library knows about chess. The board itself is the server's.

pub type Side = white | black

pub fn Side.opponent(self) -> Side {
  claim result != self

  if self is :white { :black } else { :white }
}

// One value for each player.
pub data Both<T> { white: T, black: T }

pub fn Both.of(self, side: Side) -> edit T {
  if side is :white { @white } else { @black }
}

// What the server found when it tried a move on its board.
pub type Verdict =
  | illegal
  // The move is legal, and play goes on.
  | legal
  // Play goes on, but White could never give checkmate from the new position.
  | white_cannot_mate
  // Play goes on, but Black could never give checkmate from the new position.
  | black_cannot_mate
  | checkmate
  // The move ends the game in a draw, as by stalemate or a dead position.
  | drawn

pub table Verdict.cannot_mate(self) -> Side? {
  :white_cannot_mate                         => some(:white)
  :black_cannot_mate                         => some(:black)
  :illegal or :legal or :checkmate or :drawn => none
}

pub type Score =
  | white_wins
  | black_wins
  | draw
  // Both players left, so the game shouldn't count.
  | no_contest

// What ended a game.
pub type Ending = checkmate | drawn_by_rule | resignation | timeout | agreement | abandonment

// A game's result.
pub data Outcome { score: Score, ending: Ending }

pub fn win_for(winner: Side, ending: Ending) -> Outcome {
  Outcome { score: if winner is :white { :white_wins } else { :black_wins }, ending }
}

// As in FIDE's laws, a player who forfeits only loses if the opponent could still give checkmate.
pub fn forfeit_by(loser: Side, ending: Ending, cannot_mate: Side?) -> Outcome {
  if cannot_mate == loser.opponent() { return Outcome { score: :draw, ending } }
  win_for(loser.opponent(), ending)
}
