// Terms for claims about when a game ends and who wins. They're written from the rules, and mustn't
// call the code that decides results, or one slip would change both.

import /arbiter { Game }
import /src/chess { Ending, Outcome, Side, Verdict }
import /src/messages { Action, Effect, Update }
import ./absence_terms { are_both_back, is_barred, is_sign_of_life }
import ./clock_terms { account_of_mover }
import ./lag_terms { credit_due, most_credit }

// A game's result. It repeats `Game.outcome` on purpose, and the laws' bodies call it.
pub fn outcome_of(game: Game) -> Outcome? {
  :over(outcome) = game.phase else return none
  outcome
}

// **One result.** A finished game never changes. Its result is announced by the call that ends it,
// and by no other.
pub spec fn has_one_result(before: Game, after: Game, update: Update) -> Bool {
  if before.phase is :over(_) { return identical(after, before) and not update.just_ended }
  update.just_ended == (after.phase is :over(_))
}

spec fn lost_by(loser: Side, ending: Ending) -> Outcome {
  Outcome { score: if loser is :white { :black_wins } else { :white_wins }, ending }
}

// Nobody forfeits to an opponent who can't give checkmate.
spec fn forfeited_by(game: Game, loser: Side, ending: Ending) -> Outcome {
  if game.clocks.current.cannot_mate is some(side) and side != loser {
    return Outcome { score: :draw, ending }
  }

  lost_by(loser, ending)
}

spec fn is_out_of_time(game: Game, now: Int) -> Bool {
  now - game.clocks.turn_began - most_credit(game) >= account_of_mover(game).time
}

// The result that staying away has brought by `now`, whatever the clocks show.
spec fn result_by_absence(game: Game, now: Int) -> Outcome? {
  match (game.absences.due_back.white, game.absences.due_back.black) {
    (some(due), none) if due <= now => forfeited_by(game, :white, :abandonment)
    (none, some(due)) if due <= now => forfeited_by(game, :black, :abandonment)
    (some(white), some(black)) if white <= now and black <= now => Outcome {
      score: :no_contest,
      ending: :abandonment,
    }
    else => none
  }
}

// The result that a game has come to by `now`, with nothing more reported.
pub spec fn result_by_time(game: Game, now: Int) -> Outcome? {
  if game.phase is not :paused(_) and is_out_of_time(game, now) {
    return forfeited_by(game, game.clocks.to_move(), :timeout)
  }

  result_by_absence(game, now)
}

// A game that's still on has no flag or absence overdue, even in a pause. No ping can change that
// there, since a paused turn is either interrupted or has only just begun.
pub spec fn is_up_to_date(game: Game) -> Bool {
  if game.phase is :over(_) { return true }
  clocks = game.clocks
  (game.phase is not :paused(_) or clocks.is_interrupted or clocks.turn_began == clocks.now)
    and not is_out_of_time(game, clocks.now)
    and result_by_time(game, clocks.now) is none
}

// Time ended the game at the first moment that it could, with the result that was due then.
pub spec fn ran_out(before: Game, after: Game) -> Bool {
  ended_at = after.clocks.now
  after.phase is :over(_)
    and outcome_of(after) == result_by_time(before, ended_at)
    and (ended_at == before.clocks.now or result_by_time(before, ended_at - 1) is none)
}

// The result of the mover's own move for this turn, which arrives at `now`.
pub spec fn result_of_move(game: Game, now: Int, verdict: Verdict, thinking: Int?) -> Outcome? {
  mover = game.clocks.to_move()
  if verdict is :illegal { return none }
  if now - game.clocks.turn_began - credit_due(game, now, thinking) >= account_of_mover(game).time {
    return forfeited_by(game, mover, :timeout)
  }

  if verdict is :checkmate { return lost_by(mover.opponent(), :checkmate) }
  if verdict is :drawn { return Outcome { score: :draw, ending: :drawn_by_rule } }
  none
}

// The result that an action brings by itself, if it arrives at `now`.
spec fn result_of_action(game: Game, now: Int, player: Side, action: Action) -> Outcome? {
  if is_barred(game, action) { return none }

  if game.offers.get(player.opponent(), :draw) is some(offer) and now < offer.expires_at {
    if action == :accept(offer.id) or action == :offer_draw(game.clocks.turn()) {
      return Outcome { score: :draw, ending: :agreement }
    }
  }

  match action {
    :move(move) if move.turn == game.clocks.turn() and player == game.clocks.to_move() =>
      result_of_move(game, now, move.verdict, move.thinking_ms)
    :resign => forfeited_by(game, player, :resignation)
    :claim_draw => Outcome { score: :draw, ending: :drawn_by_rule }
    else => none
  }
}

// A report that comes too late is refused. Otherwise the game ends if the action ends it, or leaves
// a flag or an absence overdue, and for no other cause.
pub spec fn has_right_result(
  effect: Effect,
  before: Game,
  after: Game,
  now: Int,
  player: Side,
  action: Action,
) -> Bool {
  opaque
  if result_by_time(before, now) is not none {
    return effect == :refused(:game_over) and ran_out(before, after)
  }

  if after.clocks.now != now { return false }
  if result_of_action(before, now, player, action) is some(outcome) {
    return outcome_of(after) == outcome
  }

  can_leave_overdue = is_sign_of_life(effect, action) or action is :disconnect
  if not can_leave_overdue { return after.phase is not :over(_) }

  // No flag falls in a pause. A finished game is never paused, so `after` alone can't tell us.
  if before.phase is :paused(_) and not are_both_back(after) {
    return outcome_of(after) == result_by_absence(after, now)
  }

  outcome_of(after) == result_by_time(after, now)
}

// A move that was played was legal, and the game records who can't give checkmate as its verdict
// gave it.
pub spec fn records_verdict(game: Game, verdict: Verdict) -> Bool {
  verdict is not :illegal
    and (game.clocks.current.cannot_mate == :white) == (verdict is :white_cannot_mate)
    and (game.clocks.current.cannot_mate == :black) == (verdict is :black_cannot_mate)
}
