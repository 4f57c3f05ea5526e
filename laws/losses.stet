// Laws about who can lose, and why.

import /arbiter { Game }
import /src/chess { Side, Verdict }
import /src/messages { Action, Status }

// **Right result.** Whoever loses was checkmated, resigned, has a clock that shows 0, or stayed
// away while the winner was there.
pub fn a_loss_is_earned(take game: Game, now: Int, player: Side, action: Action) -> Bool {
  claim result

  update = game.report(now, player, action)
  status = update.status
  outcome = status.outcome else return true
  if not update.just_ended or outcome.score is :draw | :no_contest { return true }

  loser: Side = if outcome.score is :white_wins { :black } else { :white }
  match outcome.ending {
    :checkmate => player != loser
      and update.effect is :moved(_)
      and action is :move(move)
      and move.verdict is :checkmate
    :resignation => player == loser and action is :resign
    :timeout => status.to_move == loser and status.players.of(loser).clock_ms == 0
    :abandonment => status.players.of(loser).due_back_at is some(due)
      and due <= now
      and status.players.of(loser.opponent()).due_back_at is none
    :drawn_by_rule | :agreement => false
  }
}

// Returns true if a player isn't away, and any abandonment was the opponent's alone.
fn is_there(status: Status, player: Side) -> Bool {
  if status.players.of(player).due_back_at is not none { return false }
  outcome = status.outcome else return true
  if outcome.ending is not :abandonment { return true }

  status.players.of(player.opponent()).due_back_at is not none
    and (outcome.score is :draw
      or outcome.score == if player is :white { :white_wins } else { :black_wins })
}

// **Presence.** A player whose move is played, or whose ping is noted, is there. With the next law,
// they can't forfeit until a new absence begins.
pub fn a_player_who_plays_is_there(
  take game: Game,
  now: Int,
  player: Side,
  action: Action,
) -> Bool {
  claim result

  update = game.report(now, player, action)
  has_played = update.effect is :moved(_) or (action is :ping(_) and update.effect is :noted)
  not has_played or is_there(update.status, player)
}

// **Presence.** They stay so through any verdict, tick or report but their own disconnection.
pub fn only_a_disconnection_begins_an_absence(
  take game: Game,
  player: Side,
  verdict: Verdict,
  now: Int,
  sender: Side,
  action: Action,
) -> Bool {
  claim result

  if not is_there(game.status(), player) { return true }

  var judged = copy game, ticked = copy game
  is_there(judged.judge_queued(verdict).status, player)
    and is_there(ticked.tick(now).status, player)
    and ((sender == player and action is :disconnect)
      or is_there(game.report(now, sender, action).status, player))
}
