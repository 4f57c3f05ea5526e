import /src/chess { Outcome }
import /src/messages { Charge }
import /src/settings { max_millis }
import ./helpers {
  allowances, clocks, generous_game, give, play, queue, restarted, resume, standard, start, turn,
}

test "a gift goes on a running clock, and the move is charged as it would have been" {
  var game = start(standard)
  update = give(edit game, 10_000, :black)
  expect update.effect == :noted and update.status.wake_at == 78_000
  expect clocks(game) == (65_000, 60_000)

  expect play(edit game, 12_000, thinking_ms: 11_500).effect
    == :moved(Charge { player: :white, charged_ms: 11_500, credit_ms: 500 })
  expect clocks(game) == (64_500, 60_000) and allowances(game) == (2900, 3000)
}

test "gifts add up on a clock that isn't running" {
  var game = start(standard)
  _ = give(edit game, 1000, :white)
  expect give(edit game, 2000, :white, 5000).status.wake_at == 63_000
  expect clocks(game) == (58_000, 80_000)

  expect play(edit game, 3000, thinking_ms: 3000).status.wake_at == 86_000
  expect clocks(game) == (58_000, 80_000)
}

test "the time that a player has overrun comes out of a gift" {
  var game = start(standard)
  expect game.tick(62_000).status.players.white.clock_ms == 0
  expect give(edit game, 62_000, :black).status.players.white.clock_ms == 13_000
  expect not game.tick(77_999).just_ended
  expect game.tick(78_000).status.outcome == Outcome { score: :black_wins, ending: :timeout }
}

test "a gift that's less than the overrun only puts off the flag" {
  var game = start(standard)
  update = give(edit game, 62_000, :black, 500)
  expect update.effect == :noted and update.status.wake_at == 63_500
  expect clocks(game) == (0, 60_000)
}

test "a gift is too late once the flag is due" {
  var game = start(standard)
  update = give(edit game, 63_000, :black)
  expect update.effect == :refused(:game_over) and update.just_ended
  expect update.status.outcome == Outcome { score: :black_wins, ending: :timeout }
  expect clocks(game) == (0, 60_000)
}

test "a gift has to be at least 1, and to fit on the clock" {
  var game = start(standard)
  for amount in [0, -1, Int.min_value(), Int.max_value(), max_millis - 59_999] {
    expect give(edit game, 1000, :black, amount).effect == :refused(:out_of_range)
    expect clocks(game) == (59_000, 60_000)
  }

  expect give(edit game, 1000, :black, max_millis - 60_000).effect == :noted
  expect clocks(game) == (max_millis - 1000, 60_000)
  expect give(edit game, 2000, :black, 1).effect == :refused(:out_of_range)
  expect give(edit game, 2000, :white, 1).effect == :noted
}

test "a gift leaves offers, queued moves and absences alone, and waits for a verdict" {
  var game = start(standard)
  _ = game.report(1000, :white, :offer_draw(turn(game, 0)))
  _ = queue(edit game, 1500, :black, 1)
  _ = game.report(2000, :black, :disconnect)

  players = give(edit game, 2500, :white).status.players
  expect players.black.clock_ms == 75_000 and players.black.due_back_at == 12_000
  expect players.white.offers.draw?.expires_at == 31_000

  expect play(edit game, 3000, thinking_ms: 3000).status.try_move == 7
  expect give(edit game, 3000, :white).effect == :refused(:awaiting_verdict)
  expect game.judge_queued(:legal).effect
    == :moved(Charge { player: :black, charged_ms: 0, credit_ms: 0 })
  expect clocks(game) == (58_000, 76_000)
}

test "a player who's away can give time" {
  var game = start(standard)
  _ = game.report(1000, :black, :disconnect)
  expect give(edit game, 2000, :black).status.players.black.due_back_at == 11_000
  expect clocks(game) == (73_000, 60_000)
}

test "a gift is refused in a pause, and counts once play resumes" {
  var game = restarted(start(standard), 0)
  expect give(edit game, 1000, :black, each(15_000, 0)).effect == :refused(:paused)
  _ = resume(edit game, 2000)
  expect give(edit game, 3000, :black).status.wake_at == 80_000
  expect clocks(game) == (74_000, 60_000)
}

test "a restart keeps gifts, and a takeback still finds the clocks from before them" {
  var game = restarted(generous_game(), 0)
  expect clocks(game) == (73_030, 63_200)
  expect resume(edit game, 1000).status.wake_at == 67_200

  _ = game.report(2000, :white, :offer_takeback(turn(game, 0)))
  expect game.report(3000, :black, :accept(1)).effect == :took_back(1)
  expect clocks(game) == (60_000, 60_000)
}

test "a turn that only a gift has kept going can be restored, and so can its end" {
  var game = start(standard)
  _ = give(edit game, 62_000, :black)
  _ = game.tick(each(70_000, 77_999, 78_000))
  restored = restarted(game, 0)
  expect clocks(restored) == clocks(game) and restored.status().outcome == game.status().outcome
}
