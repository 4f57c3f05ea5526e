import /arbiter { Game }
import /src/chess { Outcome, Side }
import /src/messages { Action, Charge, Move, OpenOffers, QueuedMove }
import /src/settings { Settings, max_millis }
import ./helpers {
  allowances, clocks, due_back, mid_turn_game, play, queue, restarted, resume, standard, start,
  turn,
}

test "a restored game is paused, with both players away and no offers" {
  game = restarted(mid_turn_game(), 0)
  status = game.status()
  expect status.is_paused and status.turn.ply == 1 and status.wake_at == 120_000
  expect clocks(game) == (59_000, 55_000) and allowances(game) == (2400, 3000)

  for player in Side.all {
    expect status.players.of(player).offers == OpenOffers {} and due_back(game, player) == 120_000
  }
}

test "the interrupted turn carries on once both are back, and can be taken back" {
  var game = restarted(mid_turn_game(), 0)
  expect game.report(1000, :black, :reconnect).status.is_paused
  expect play(edit game, 80_000).effect == :refused(:paused)
  expect clocks(game) == (59_000, 55_000)

  resumed = game.report(100_000, :white, :reconnect).status
  expect not resumed.is_paused and resumed.wake_at == 158_000
  expect play(edit game, 101_500, thinking_ms: 6000).effect
    == :moved(Charge { player: :black, charged_ms: 6000, credit_ms: 500 })
  expect clocks(game) == (59_000, 55_000) and allowances(game) == (2400, 2900)

  expect game.report(102_000, :white, :accept(1)).effect == :refused(:no_such_offer)
  asked = game.report(102_000, :white, :offer_takeback(turn(game, 0))).status
  expect asked.players.white.offers.takeback?.id == 2
  expect game.report(103_000, :black, :accept(2)).effect == :took_back(2)
  expect clocks(game) == (60_000, 60_000) and allowances(game) == (3000, 3000)
}

test "a ping can end a pause" {
  var game = restarted(start(standard), 0)
  expect game.report(1000, :white, :reconnect).status.is_paused

  resumed = game.report(2000, :black, :ping(100)).status
  expect not resumed.is_paused and resumed.wake_at == 65_000
}

test "moves, offers and claims are refused in a pause" {
  var game = restarted(mid_turn_game(), 0)
  before = game.status()
  action: Action = each(
    :move(Move { turn: before.turn, verdict: :checkmate, thinking_ms: 0 }),
    :queue_move(QueuedMove { turn: before.turn, code: 7 }),
    :offer_draw(before.turn),
    :offer_takeback(turn(game, 0)),
    :accept(1),
    :decline(1),
    :claim_draw,
  )

  update = game.report(5, each(Side.all), action)
  expect update.effect == :refused(:paused) and update.status == before
}

test "a queued move can be canceled in a pause, but not replaced" {
  var game = start(standard)
  _ = queue(edit game, 500, :black, 1)
  game = restarted(game, 0)
  _ = game.report(1000, :black, :reconnect)
  expect queue(edit game, 1050, :black, 1, code: 8).effect == :refused(:paused)

  canceled = game.report(1100, :black, :cancel_queued)
  expect canceled.effect == :noted and canceled.status.is_paused
  expect game.report(1200, :black, :cancel_queued).effect == :refused(:nothing_queued)

  _ = game.report(119_000, :white, :reconnect)
  status = play(edit game, 119_001, thinking_ms: 501).status
  expect status.try_move is none and status.wake_at == 182_001
}

test "if nobody comes back after a restart, it's no contest" {
  var game = restarted(mid_turn_game(), 500_000)
  expect not game.tick(619_999).just_ended

  status = game.tick(620_000).status
  expect status.outcome == Outcome { score: :no_contest, ending: :abandonment }
  expect not status.is_paused and clocks(game) == (59_000, 55_000)
}

test "if just one player comes back after a restart, they win" {
  var game = restarted(mid_turn_game(), 500_000)
  _ = game.report(501_000, :white, :reconnect)
  expect not game.tick(619_999).just_ended
  expect game.tick(620_000).status.outcome == Outcome { score: :white_wins, ending: :abandonment }
}

test "a player who drops again in a pause has the later of the wait and their usual time" {
  var game = restarted(each(start(standard), mid_turn_game()), 500_000)
  _ = game.report(501_000, :white, :reconnect)
  _ = game.report(502_000, :white, :disconnect)
  expect due_back(game, :white) == 620_000

  _ = game.report(503_000, :white, :reconnect)
  _ = game.report(615_000, :white, :disconnect)
  expect due_back(game, :white) == 625_000
  expect not game.tick(620_000).just_ended

  update = game.report(624_000, :white, :reconnect)
  expect update.just_ended
  expect update.status.outcome == Outcome { score: :white_wins, ending: :abandonment }
}

test "a disconnection after play has resumed doesn't pause it, or get the wait" {
  var game = restarted(mid_turn_game(), 0)
  _ = resume(edit game, 1000)
  expect not game.report(2000, :black, :disconnect).status.is_paused
  _ = game.tick(3000)
  expect due_back(game, :black) == 12_000 and clocks(game) == (59_000, 53_000)
}

test "a queued move that awaited its verdict still does after a restart" {
  var game = start(standard)
  _ = queue(edit game, 500, :black, 1)
  _ = play(edit game, 3000, thinking_ms: 2000)
  game = restarted(game, 40)
  expect game.status().try_move == 7 and game.status().wake_at == 40
  expect game.report(50, :white, :reconnect).effect == :refused(:awaiting_verdict)

  update = game.judge_queued(:legal)
  expect update.effect == :moved(Charge { player: :black, charged_ms: 0, credit_ms: 0 })
  expect update.status.is_paused and update.status.turn.ply == 2
  expect clocks(game) == (59_000, 61_000) and update.status.wake_at == 120_040
}

test "a paused game can be restored again, and a finished one comes back as it ended" {
  var game = restarted(mid_turn_game(), 0)
  _ = game.report(1000, :white, :reconnect)
  _ = game.tick(90_000)
  game = restarted(game, 10)
  expect game.status().is_paused and clocks(game) == (59_000, 55_000)
  expect due_back(game, :white) == 120_010 and due_back(game, :black) == 120_010

  resigned = game.report(20, :black, :resign)
  expect resigned.just_ended and not resigned.status.is_paused
  expect resigned.status.outcome == Outcome { score: :white_wins, ending: :resignation }

  game = restarted(game, 5)
  expect game.status() == resigned.status and clocks(game) == (59_000, 55_000)
  update = game.tick(7)
  expect update.effect == :refused(:game_over) and not update.just_ended
}

test "restarts can make a turn longer than any one server's clock can run" {
  var game = start(Settings { ..standard, initial_ms: max_millis, lag_allowance_ms: max_millis })
  for until in [max_millis, max_millis - 1] {
    expect not game.tick(until).just_ended
    game = restarted(game, 0)
    expect resume(edit game, 0).effect == :noted
  }

  var idle = copy game
  expect idle.tick(1).status.outcome?.ending == :timeout
  expect restarted(idle, 0).status() == idle.status()
  expect play(edit game, 0, thinking_ms: 0).effect
    == :moved(Charge { player: :white, charged_ms: max_millis - 1, credit_ms: max_millis })
}
