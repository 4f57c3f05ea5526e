import /src/chess { Outcome, Side }
import ./helpers { clocks, play, queue, start, worldwide }

test "a player who stays away forfeits, and the clocks stop at that moment" {
  var game = start()
  expect game.report(1000, :black, :disconnect).status.wake_at == 21_000
  expect not game.tick(20_999).just_ended

  update = game.report(each(21_000, 500_000), :black, :reconnect)
  expect update.effect == :refused(:game_over) and update.just_ended
  expect update.status.outcome == Outcome { score: :white_wins, ending: :abandonment }
  expect clocks(game) == (39_000, 60_000)
}

test "a player who comes back plays on, with a clock that kept running" {
  var game = start()
  _ = game.report(1000, :white, :disconnect)
  expect game.report(20_999, :white, :reconnect).status.wake_at == 60_000
  expect clocks(game) == (39_001, 60_000)
}

test "a second report of a disconnection gives no more time" {
  var game = start()
  _ = game.report(1000, :white, :disconnect)
  expect game.report(15_000, :white, :disconnect).status.players.white.due_back_at == 21_000
}

test "a flag that falls first, or at the same moment, decides the game" {
  var game = start()
  _ = game.report(each(40_000, 50_000), :black, :disconnect)
  expect game.tick(500_000).status.outcome == Outcome { score: :black_wins, ending: :timeout }
}

test "if both stay away, nobody wins" {
  var game = start()
  _ = game.report(1000, :white, :disconnect)
  expect game.report(9000, :black, :disconnect).status.wake_at == 29_000
  expect game.tick(29_000).status.outcome == Outcome { score: :no_contest, ending: :abandonment }
}

test "a short drop doesn't cost a player their win" {
  var game = start()
  _ = game.report(1000, :white, :disconnect)
  _ = game.report(20_000, :black, :disconnect)

  update = game.report(22_000, :black, :reconnect)
  expect update.effect == :noted and update.just_ended
  expect update.status.outcome == Outcome { score: :black_wins, ending: :abandonment }
}

test "a flag falls while both are away, even if the winner is overdue" {
  var game = start()
  _ = game.report(30_000, :black, :disconnect)
  _ = game.report(49_000, :white, :disconnect)
  expect game.tick(60_000).status.outcome == Outcome { score: :black_wins, ending: :timeout }
}

test "a player whose clock shows 0 can win while the flag waits for their move" {
  var game = start(worldwide)
  _ = game.report(41_000, :black, :disconnect)
  expect game.tick(61_000).status.outcome == Outcome { score: :white_wins, ending: :abandonment }
  expect clocks(game) == (0, 60_000)
}

test "an overdue player can still come back while the opponent is away" {
  var game = start()
  _ = game.report(1000, :white, :disconnect)
  _ = game.report(20_000, :black, :disconnect)
  expect game.report(22_000, :white, :reconnect).status.wake_at == 40_000
}

test "leaving is a draw if the opponent can't give checkmate" {
  var game = start()
  _ = play(edit game, 0, :white_cannot_mate)
  _ = game.report(0, :black, :disconnect)
  expect game.tick(20_000).status.outcome == Outcome { score: :draw, ending: :abandonment }
}

test "moves that were sent before a disconnection still count" {
  var game = start()
  _ = queue(edit game, 10, :black, 1)
  for player in Side.all { _ = game.report(20, player, :disconnect) }
  expect play(edit game, 30).status.try_move == 7
  expect game.judge_queued(:legal).effect is :moved(_)
  expect game.status().players.white.due_back_at == 20_020
}
