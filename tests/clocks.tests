import /arbiter { Game }
import /src/chess { Outcome, Side, Verdict }
import /src/messages { Charge, Move, Turn }
import /src/settings { Settings, max_millis }
import ./helpers { bullet, clocks, play, queue, start }

test "a move costs its time, earns the increment and starts the other clock" {
  var game = start()
  expect play(edit game, 2500).effect
    == :moved(Charge { player: :white, charged_ms: 2500, credit_ms: 0 })
  expect clocks(game) == (58_500, 60_000)
  expect game.tick(3000).status.to_move == :black
  expect clocks(game) == (58_500, 59_500)
}

test "a clock runs out at exactly zero" {
  var game = start()
  expect game.status().wake_at == 60_000
  expect not game.tick(59_999).just_ended

  update = game.tick(60_000)
  expect update.just_ended and update.status.wake_at is none
  expect update.status.outcome == Outcome { score: :black_wins, ending: :timeout }
  expect clocks(game) == (0, 60_000)
}

test "a checkmate that's too late loses, even if the server never ticked" {
  var game = start()
  update = play(edit game, 60_000, :checkmate)
  expect update.effect == :refused(:game_over) and update.just_ended
  expect update.status.outcome == Outcome { score: :black_wins, ending: :timeout }
}

test "a move can end the game" {
  var mated = start(), stalemated = start()
  expect play(edit mated, 59_999, :checkmate).status.outcome
    == Outcome { score: :white_wins, ending: :checkmate }
  expect play(edit stalemated, 10, :drawn).status.outcome
    == Outcome { score: :draw, ending: :drawn_by_rule }
}

test "nobody loses to an opponent who can't give checkmate" {
  var flagged = start()
  _ = play(edit flagged, 0, :white_cannot_mate)
  var black_resigned = copy flagged, white_resigned = copy flagged
  expect flagged.tick(99_000).status.outcome == Outcome { score: :draw, ending: :timeout }
  expect black_resigned.report(1, :black, :resign).status.outcome?.score == :draw
  expect white_resigned.report(1, :white, :resign).status.outcome?.score == :black_wins
}

test "the first result stands, and is announced once" {
  var game = start()
  first = game.report(500, :black, :claim_draw)
  expect first.just_ended and first.status.outcome?.ending == :drawn_by_rule

  for later in [game.report(500, :white, :resign), game.tick(99_000), play(edit game, 99_000)] {
    expect later.effect == :refused(:game_over) and not later.just_ended
    expect later.status == first.status
  }
}

test "a move is refused if it's illegal, repeated or out of turn" {
  var game = start()
  move = Move { turn: Turn { ply: 0, takebacks: 0 }, verdict: :legal, thinking_ms: none }
  expect game.report(10, :black, :move(move)).effect == :refused(:wrong_turn)
  expect play(edit game, 20, :illegal).effect == :refused(:illegal_move)
  expect game.report(30, :white, :move(move)).effect is :moved(_)
  _ = play(edit game, 40)
  expect game.report(50, :white, :move(move)).effect == :refused(:wrong_turn)
}

test "a bad time is refused, and changes nothing" {
  var game = start()
  before = game.tick(100).status
  expect play(edit game, 99).effect == :refused(:time_went_backwards)
  expect game.tick(each(-1, max_millis + 1)).effect == :refused(:out_of_range)
  expect game.status() == before
}

test "bad settings make no game" {
  expect Game.new(Settings { ..bullet, initial_ms: 0 }, 0) is none
  expect Game.new(Settings { ..bullet, offer_lifetime_ms: 0 }, 0) is none

  bad = each(-1, max_millis + 1)
  expect Game.new(bullet, bad) is none
  expect Game.new(Settings { ..bullet, initial_ms: bad }, 0) is none
  expect Game.new(Settings { ..bullet, increment_ms: bad }, 0) is none
  expect Game.new(Settings { ..bullet, lag_allowance_ms: bad }, 0) is none
  expect Game.new(Settings { ..bullet, lag_refill_ms: bad }, 0) is none
  expect Game.new(Settings { ..bullet, lag_jitter_ms: bad }, 0) is none
  expect Game.new(Settings { ..bullet, offer_lifetime_ms: bad }, 0) is none
  expect Game.new(Settings { ..bullet, reconnect_ms: bad }, 0) is none
}

test "a clock can't overflow" {
  var game = start(Settings { ..bullet, initial_ms: max_millis })
  now = each(999, 1000, 1001)
  expect play(edit game, now).effect is :moved(_)
  expect clocks(game).0 == if now == 1001 { max_millis - 1 } else { max_millis }
}

test "a game with the longest clocks can be played, whatever its increment" {
  var game =
    start(Settings { ..bullet, initial_ms: max_millis, increment_ms: each(1000, max_millis) })
  _ = queue(edit game, 100, :black, 1)
  expect play(edit game, 999).effect is :moved(_)
  expect game.judge_queued(:legal).effect is :moved(_)
  expect clocks(game) == (max_millis, max_millis)
}
