// The owner's cases in which several rules meet in one game.

import /src/chess { Outcome }
import /src/messages { Action, Charge, Move }
import /src/settings { Settings }
import ./helpers {
  clocks, due_back, give, offer, play, queue, restarted, resume, standard, start, turn,
}

test "a takeback after two restarts undoes the gifts from both sides of the first" {
  var game = start(standard)
  _ = give(edit game, 1000, :black)
  _ = play(edit game, 2000, thinking_ms: 2000)
  _ = give(edit game, 3000, :white, 5000)
  game = restarted(game, 0)
  _ = resume(edit game, 1000)
  _ = give(edit game, 2000, :white, 5000)
  _ = play(edit game, 3000, thinking_ms: 3000)
  expect clocks(game) == (74_000, 68_000)
  expect offer(edit game, 3500, :black, :takeback, 1) == 1

  game = restarted(game, 0)
  _ = resume(edit game, 1000)
  expect game.report(1500, :white, :accept(1)).effect == :refused(:no_such_offer)
  expect offer(edit game, 2000, :black, :takeback, 1) == 2

  update = game.report(2500, :white, :accept(2))
  expect update.effect == :took_back(1) and update.status.wake_at == 65_500
  expect clocks(game) == (74_000, 60_000)
}

test "a queued checkmate ends a game in its pause, with both players still shown as away" {
  var game = start(standard)
  _ = queue(edit game, 500, :black, 1)
  _ = play(edit game, 3000, thinking_ms: 3000)
  game = restarted(game, 0)

  update = game.judge_queued(:checkmate)
  status = update.status
  expect update.effect == :moved(Charge { player: :black, charged_ms: 0, credit_ms: 0 })
  expect update.just_ended and status.outcome == Outcome { score: :black_wins, ending: :checkmate }
  expect not status.is_paused and status.wake_at is none and clocks(game) == (58_000, 61_000)
  expect due_back(game, :white) == 120_000 and due_back(game, :black) == 120_000

  expect game.report(1000, :white, :reconnect).effect == :refused(:game_over)
  expect restarted(game, 5).status() == status
}

test "the turn after a queued move in a pause is only interrupted by another restart" {
  var game = start(standard)
  _ = game.report(0, :white, :ping(100))
  _ = queue(edit game, 500, :black, 1)
  _ = play(edit game, 3000, thinking_ms: 3000)
  game = restarted(game, 0)
  expect game.judge_queued(:legal).effect is :moved(_)

  var again = restarted(game, 0)
  expect resume(edit game, 1000).status.wake_at == 59_400
  expect resume(edit again, 1000).status.wake_at == 62_000
}

test "in a pause, a report is refused for its time, then for the game's end, then as paused" {
  var game = restarted(start(standard), 5000)
  draw = Action.offer_draw(turn(game, 0))
  illegal = Action.move(Move { turn: turn(game, 7), verdict: :illegal, thinking_ms: none })
  early = game.report(4999, :white, draw)
  negative = game.report(-1, :white, draw)
  paused = game.report(5000, :black, illegal)
  late = play(edit game, 125_000)

  expect early.effect == :refused(:time_went_backwards)
  expect negative.effect == :refused(:out_of_range)
  expect paused.effect == :refused(:paused)
  expect late.effect == :refused(:game_over) and late.just_ended
  expect late.status.outcome?.score == :no_contest
  for update in [early, negative, paused, late] {
    players = update.status.players
    expect players.white.clock_ms == 60_000 and players.black.clock_ms == 60_000
  }
}

test "declining a draw leaves the same player's takeback request open" {
  var game = start(standard)
  _ = play(edit game, 1000, thinking_ms: 1000)
  expect offer(edit game, 2000, :white, :draw, 1) == 1
  expect offer(edit game, 3000, :white, :takeback, 0) == 2
  expect game.status().wake_at == 32_000

  declined = game.report(4000, :black, :decline(1)).status
  expect declined.players.white.offers.takeback?.id == 2 and declined.wake_at == 33_000
  expect game.report(5000, :black, :accept(1)).effect == :refused(:no_such_offer)

  update = game.report(32_999, :black, :accept(2))
  expect update.effect == :took_back(1) and update.status.wake_at == 95_999
  expect clocks(game) == (60_000, 60_000)
}

test "a player whose clock shows 0 can accept or claim a draw until the flag falls" {
  var game = start(standard)
  id = offer(edit game, 40_000, :black, :draw, 0)
  var claimed = copy game, late = copy game

  expect game.report(62_999, :white, :accept(id)).status.outcome
    == Outcome { score: :draw, ending: :agreement }
  expect clocks(game).0 == 0
  expect claimed.report(62_999, :white, :claim_draw).status.outcome
    == Outcome { score: :draw, ending: :drawn_by_rule }

  update = late.report(63_000, :white, :accept(id))
  expect update.effect == :refused(:game_over) and update.just_ended
  expect update.status.outcome == Outcome { score: :black_wins, ending: :timeout }
}

test "a player's queued move declines the opponent's offer of a draw" {
  var game = start(standard)
  _ = queue(edit game, 500, :black, 1)
  id = offer(edit game, 1000, :white, :draw, 0)
  expect play(edit game, 2000, thinking_ms: 2000).status.players.white.offers.draw?.id == id
  expect game.judge_queued(:legal).status.players.white.offers.draw is none

  update = game.report(2100, :black, :accept(id))
  expect update.effect == :refused(:no_such_offer)
  expect update.status.outcome is none and update.status.wake_at == 64_000
}

test "with no time to reconnect, a disconnection forfeits at once, except in a pause" {
  forfeit = Outcome { score: :white_wins, ending: :abandonment }
  var game = start(Settings { ..standard, reconnect_ms: 0 })
  var restored = restarted(game, 0)

  at_once = game.report(1000, :black, :disconnect)
  expect at_once.effect == :noted and at_once.just_ended and at_once.status.outcome == forfeit

  _ = restored.report(1000, :black, :reconnect)
  expect restored.report(2000, :black, :disconnect).status.is_paused
  expect due_back(restored, :black) == 120_000

  _ = resume(edit restored, 3000)
  resumed = restored.report(4000, :black, :disconnect)
  expect resumed.just_ended and resumed.status.outcome == forfeit
  expect clocks(restored) == (59_000, 60_000)
}
