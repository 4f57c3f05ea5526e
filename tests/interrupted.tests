// Credit and flags in the turn that a restart interrupts.

import /arbiter { Game }
import /src/chess { Outcome }
import /src/messages { Charge }
import ./helpers { allowances, clocks, give, play, queue, restarted, resume, standard, start, turn }

// Returns a game that resumed at 2,000, with Black 60,400 into a turn and a ping of 600.
fn resumed_game() -> Game {
  var game = start(standard)
  _ = game.report(0, :black, :ping(600))
  _ = play(edit game, 0, thinking_ms: 0)
  _ = game.tick(60_400)
  game = restarted(game, 0)
  _ = resume(edit game, 2000)
  game
}

// Returns a game in which White's clock shows 0, and the flag has a second left to wait.
fn nearly_flagged_game() -> Game {
  var game = start(standard)
  _ = game.tick(62_000)
  game
}

test "an interrupted turn's flag waits for the whole allowance" {
  var game = resumed_game()
  expect game.status().wake_at == 4600
  expect not game.tick(4599).just_ended
  expect game.tick(4600).status.outcome == Outcome { score: :white_wins, ending: :timeout }
}

test "a flag that was waiting at a restart waits for just the rest of its time" {
  var game = restarted(nearly_flagged_game(), 7)
  _ = resume(edit game, 50_000)

  var idle = copy game
  expect not idle.tick(50_999).just_ended
  expect idle.tick(51_000).status.outcome == Outcome { score: :black_wins, ending: :timeout }

  expect play(edit game, 50_400, thinking_ms: 59_500).effect
    == :moved(Charge { player: :white, charged_ms: 59_500, credit_ms: 2900 })
  expect clocks(game).0 == 1500 and allowances(game).0 == 500
}

test "a fast ping in a pause leaves the flag the rest of its time" {
  var game = restarted(nearly_flagged_game(), 0)
  pinged = game.report(10, :white, :ping(20))
  expect pinged.effect == :noted and pinged.status.is_paused and pinged.status.wake_at == 120_000
  if each(false, true) { game = restarted(game, 0) }

  var deserted = copy game
  _ = deserted.report(20, :white, :reconnect)
  expect deserted.tick(120_000).status.outcome
    == Outcome { score: :white_wins, ending: :abandonment }
  expect resume(edit game, 20).status.wake_at == 1020
}

test "a move that's sent again after a restart counts, and pings limit the turns after it" {
  var game = resumed_game()
  expect play(edit game, 2600, thinking_ms: 59_900).effect
    == :moved(Charge { player: :black, charged_ms: 59_900, credit_ms: 1100 })
  expect clocks(game).1 == 1100 and allowances(game).1 == 2300
  expect play(edit game, 3000, thinking_ms: 400).status.wake_at == 5000
}

test "a fast ping doesn't bring an interrupted turn's flag forward, in the pause or after it" {
  var game = start(standard)
  _ = game.tick(61_000)
  game = restarted(game, 0)
  _ = game.report(1000, :white, :reconnect)
  _ = game.report(1100, :white, :ping(100))

  resumed = game.report(2000, :black, :reconnect).status
  expect resumed.outcome is none and resumed.wake_at == 4000
  expect game.report(2050, :white, :ping(100)).status.wake_at == 4000
  expect play(edit game, 2100, thinking_ms: 59_000).effect
    == :moved(Charge { player: :white, charged_ms: 59_000, credit_ms: 2100 })
  expect clocks(game).0 == 2000 and allowances(game).0 == 1300

  // The pings were recorded, and limit White's next turn.
  expect play(edit game, 2100).status.wake_at == 2100 + 2000 + 400
}

test "an interrupted turn's extra credit leaves less allowance for the next move" {
  is_restarted = each(false, true)
  var game = start(standard)
  _ = game.report(0, :white, :ping(600))
  if is_restarted {
    game = restarted(game, 0)
    _ = resume(edit game, 0)
  }

  _ = play(edit game, 3000, thinking_ms: 0)
  _ = play(edit game, 3000)
  expect play(edit game, 3600, thinking_ms: 0).effect is :moved(charge)
    and (charge.charged_ms, clocks(game).0)
      == if is_restarted { (200, 61_800) } else { (0, 59_900) }
}

test "in an interrupted turn, a move with no claim still takes its lag from the fastest ping" {
  var game = resumed_game()
  _ = game.report(2000, :black, :ping(2500))
  expect play(edit game, 2100).effect
    == :moved(Charge { player: :black, charged_ms: 59_900, credit_ms: 600 })
}

test "a gift or an illegal move doesn't end an interrupted turn" {
  var game = resumed_game()
  _ = play(edit game, 2000, :illegal)
  _ = queue(edit game, 2000, :black, 1)
  expect game.judge_queued(:illegal).status.wake_at == 4600
  expect give(edit game, 2000, :white, 1000).status.wake_at == 5600
}

test "a takeback ends an interrupted turn" {
  var game = resumed_game()
  _ = game.report(2000, :white, :ping(100))
  _ = game.report(2000, :white, :offer_takeback(turn(game, 0)))
  expect game.report(2000, :black, :accept(1)).status.wake_at == 2000 + 60_000 + 400
}

test "a late queued move can be saved before its verdict, and only its own turn is interrupted" {
  var game = resumed_game()
  _ = game.report(2000, :white, :ping(100))
  expect queue(edit game, 4599, :black, 1).status.try_move == 7

  game = restarted(game, 0)
  expect game.judge_queued(:legal).effect
    == :moved(Charge { player: :black, charged_ms: 59_999, credit_ms: 3000 })
  expect resume(edit game, 1000).status.wake_at == 1000 + 61_000 + 400
}
