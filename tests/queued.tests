import /src/chess { Outcome }
import /src/messages { Charge }
import ./helpers { clocks, play, queue, start, worldwide }

test "a queued move is tried when its turn comes, and costs nothing" {
  var game = start()
  expect queue(edit game, 100, :black, 1).status.try_move is none
  expect game.judge_queued(:legal).effect == :refused(:nothing_queued)
  expect play(edit game, 4000).status.try_move == 7

  update = game.judge_queued(:legal)
  expect update.effect == :moved(Charge { player: :black, charged_ms: 0, credit_ms: 0 })
  expect update.status.try_move is none and update.status.to_move == :white
  expect clocks(game) == (57_000, 61_000)
}

test "an illegal queued move is dropped, and the clock runs on" {
  var game = start()
  _ = queue(edit game, 100, :black, 1)
  _ = play(edit game, 4000)
  expect game.judge_queued(:illegal).effect == :refused(:illegal_move)
  expect game.judge_queued(:legal).effect == :refused(:nothing_queued)
  expect play(edit game, 4500).effect
    == :moved(Charge { player: :black, charged_ms: 500, credit_ms: 0 })
}

test "a queued move that crosses the opponent's move is tried at once, and its delay is lag" {
  var game = start(worldwide)
  _ = game.report(0, :black, :ping(200))
  _ = play(edit game, 4000)
  expect queue(edit game, 4450, :black, 1).status.try_move == 7
  expect game.judge_queued(:legal).effect
    == :moved(Charge { player: :black, charged_ms: 150, credit_ms: 300 })
}

test "a queued move for a turn that's over, far off or the opponent's is refused" {
  var game = start()
  _ = play(edit game, 10)
  _ = play(edit game, 20)
  expect queue(edit game, 30, :black, each(-1, 1, 2, 4, 5)).effect == :refused(:wrong_turn)
}

test "a second queued move replaces the first" {
  var game = start()
  _ = queue(edit game, 100, :black, 1, 7)
  _ = queue(edit game, 200, :black, 1, 8)
  expect play(edit game, 300).status.try_move == 8
}

test "only its own player can cancel a queued move, and only until it's played" {
  var game = start()
  _ = queue(edit game, 100, :black, 1)
  expect game.report(150, :white, :cancel_queued).effect == :refused(:nothing_queued)

  var late = copy game
  expect game.report(200, :black, :cancel_queued).effect == :noted
  expect play(edit game, 300).status.try_move is none

  _ = play(edit late, 300)
  _ = late.judge_queued(:legal)
  expect late.report(310, :black, :cancel_queued).effect == :refused(:nothing_queued)
}

test "nothing else happens until the server has judged a queued move that's due" {
  var game = start()
  _ = queue(edit game, 100, :black, 1)
  _ = play(edit game, 200)
  expect game.tick(99_000).effect == :refused(:awaiting_verdict)
  expect game.report(300, :white, :resign).effect == :refused(:awaiting_verdict)

  update = game.judge_queued(:checkmate)
  expect update.just_ended
  expect update.status.outcome == Outcome { score: :black_wins, ending: :checkmate }
}

test "a queued move isn't tried after a move that ends the game" {
  var game = start()
  _ = queue(edit game, 100, :black, 1)
  expect play(edit game, 200, :checkmate).status.try_move is none
  expect game.judge_queued(:legal).effect == :refused(:game_over)
}

test "a queued move that crosses a move doesn't displace the opponent's next queued move" {
  var game = start()
  _ = play(edit game, 100)
  _ = queue(edit game, 110, :white, 2, 8)
  expect queue(edit game, 300, :black, 1, 7).status.try_move == 7
  expect game.judge_queued(:legal).status.try_move == 8
  expect game.judge_queued(:legal).effect
    == :moved(Charge { player: :white, charged_ms: 0, credit_ms: 0 })
}

test "a player can't drop the opponent's queued move by queuing an illegal one" {
  var game = start()
  _ = queue(edit game, 100, :black, 1, 7)
  _ = queue(edit game, 200, :white, 0, 8)
  expect game.judge_queued(:illegal).status.try_move is none
  expect play(edit game, 300).status.try_move == 7
}

test "a timer that's set from the update which asked for a verdict doesn't miss the flag" {
  var game = start()
  _ = queue(edit game, 100, :black, 1)
  asked = play(edit game, 59_000).status
  _ = game.judge_queued(:legal)

  // White has two seconds left, and Black has a minute. The server sets its timer only now.
  var timer = asked.wake_at
  while timer is some(at) and at <= 61_000 { timer = game.tick(at).status.wake_at }
  expect game.status().outcome == Outcome { score: :black_wins, ending: :timeout }
}
