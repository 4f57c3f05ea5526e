// Decides whether a game that was read from a save keeps the rules. A checksum only shows
// accidents, and anyone can give a good one to a game that could never have been played.
//
// A rule that's added here also has to hold of every game that an earlier version saved.

import /arbiter { Game }
import ./chess { Outcome, Side, forfeit_by, win_for }
import ./clocks { Clocks, Position }
import ./settings { ValidSettings, max_millis }

pub fn passes(game: Game) -> Bool {
  if not has_lawful_history(game.clocks, game.settings) or not has_lawful_turn(game) {
    return false
  }

  :over(outcome) = game.phase else return has_lawful_queued_moves(game)
  game.queued.white is none and game.queued.black is none and has_cause(game, outcome)
}

// A takeback can bring back the start of any turn, so each has to follow from the turn before.
fn has_lawful_history(clocks: Clocks, settings: ValidSettings) -> Bool {
  start_of(clocks, 0) == Position.at_start(settings)
    and has_lawful_gifts(clocks.current)
    and every ply, before in clocks.past {
      mover: Side = if ply % 2 == 0 { :white } else { :black }
      has_lawful_gifts(before)
        and is_lawful_move(mover, before, start_of(clocks, ply + 1), settings)
    }
}

fn start_of(clocks: Clocks, ply: Int) -> Position {
  (clocks.past.get(ply) else clocks.current).without_gifts()
}

fn has_lawful_gifts(position: Position) -> Bool {
  had = position.before_gifts else return true
  had.white <= position.accounts.white.time and had.black <= position.accounts.black.time
}

fn is_lawful_move(mover: Side, before: Position, after: Position, settings: ValidSettings) -> Bool {
  had = before.accounts.of(mover)
  has = after.accounts.of(mover)
  refill = settings.lag_refill_ms
  full = settings.lag_allowance_ms

  min(1 + settings.increment_ms, max_millis) <= has.time <= had.time + settings.increment_ms
    and min(refill, full) <= has.allowance <= min(had.allowance + refill, full)
    and after.accounts.of(mover.opponent()) == before.accounts.of(mover.opponent())
}

// A turn can't outlast its player's clock and allowance. Pings don't come into it, since a restored
// turn is an interrupted one.
fn has_lawful_turn(game: Game) -> Bool {
  clocks = game.clocks
  latest_flag = clocks.zero_at() + clocks.mover_account().allowance

  // A flag stops the clocks at the very moment that it falls, so a finished game can have reached
  // that moment. One that's still on can't, or it would have ended.
  clocks.now < latest_flag or (clocks.now == latest_flag and game.phase is :over(_))
}

fn has_lawful_queued_moves(game: Game) -> Bool {
  Side.all.all(player => {
    move = game.queued.of(player) else return true
    move.turn == game.clocks.next_turn_of(player)
  })
}

fn has_cause(game: Game, outcome: Outcome) -> Bool {
  clocks = game.clocks
  mover = clocks.to_move()

  match outcome.ending {
    :checkmate =>
      clocks.has_moved(mover.opponent()) and outcome == win_for(mover.opponent(), :checkmate)
    :drawn_by_rule | :agreement => outcome.score is :draw
    :resignation => is_forfeit(game, outcome, :white) or is_forfeit(game, outcome, :black)
    :timeout => clocks.shown(mover) == 0 and is_forfeit(game, outcome, mover)
    :abandonment => match (game.absences.is_away(:white), game.absences.is_away(:black)) {
      (true, true) => outcome.score is :no_contest
      (true, false) => is_forfeit(game, outcome, :white)
      (false, true) => is_forfeit(game, outcome, :black)
      (false, false) => false
    }
  }
}

fn is_forfeit(game: Game, outcome: Outcome, loser: Side) -> Bool {
  outcome == forfeit_by(loser, outcome.ending, game.clocks.current.cannot_mate)
}
