import /arbiter { Game }
import /src/chess { Outcome }
import /src/messages { Update }
import /src/settings { Settings }
import ./helpers { clocks, play, start, worldwide }

// Begins a game in which White has answered these pings.
fn pinged(round_trips: [Int]) -> Game {
  var game = start(worldwide)
  for round_trip in round_trips { _ = game.report(0, :white, :ping(round_trip)) }
  game
}

// Returns what a move was charged, and what it was credited.
fn bill(update: Update) -> (Int, Int) {
  :moved(charge) = update.effect else panic("the move was refused")
  (charge.charged_ms, charge.credit_ms)
}

// Returns the bill for a first move that took five seconds in all.
fn first_bill(round_trips: [Int], thinking_ms: Int?) -> (Int, Int) {
  var game = pinged(round_trips)
  bill(play(edit game, 5000, :legal, thinking_ms))
}

test "an honest player pays only for thinking" { expect first_bill([400], 4550) == (4550, 450) }

test "a claim is believed up to the slowest ping and the jitter" {
  expect first_bill([20, 60, 30], 0) == (4840, 160)
}

test "without pings, or with very slow ones, the allowance is the limit on credit" {
  expect first_bill([], 0) == (3000, 2000)
  expect first_bill([30_000], 0) == (3000, 2000)
}

test "a claim of more than the whole turn costs only the turn" {
  expect first_bill([400], each(5000, 5001, Int.max_value())) == (5000, 0)
}

test "with no usable claim, the fastest ping is credited" {
  thinking_ms: Int? = each(none, some(-1), some(Int.min_value()))
  expect first_bill([400, 250, 900], thinking_ms) == (4750, 250)
  expect first_bill([], thinking_ms) == (5000, 0)
}

test "a move that's quicker than the ping is free, and no more than that" {
  var game = pinged([400])
  expect bill(play(edit game, 150)) == (0, 150)
  expect clocks(game) == (61_000, 60_000)
}

test "only the last eight pings count" {
  expect first_bill([900] + List.filled(7, 50), 0) == (4000, 1000)
  expect first_bill([900] + List.filled(8, 50), 0) == (4850, 150)
}

test "a player who always claims no thinking is left with the refill" {
  var game = start(worldwide), credits = List<Int>()
  for round in 1..=3 {
    credits.push(bill(play(edit game, round * 5000, :legal, 0)).1)
    _ = play(edit game, round * 5000)
  }

  expect credits == [2000, 300, 300]
  expect game.status().players.black.allowance_ms == 2000
}

test "with no refill, the allowance is for the whole game" {
  var game = start(Settings { ..worldwide, lag_refill_ms: 0 })
  expect bill(play(edit game, 1500, :legal, 0)) == (0, 1500)
  _ = play(edit game, 1500)
  expect bill(play(edit game, 3000, :legal, 0)) == (1000, 500)
  expect game.status().players.white.allowance_ms == 0
}

test "a flag waits for a move that could still be in time" {
  var game = pinged([400])
  expect game.status().wake_at == 60_500
  expect not game.tick(60_300).just_ended and clocks(game) == (0, 60_000)
  expect bill(play(edit game, 60_499, :legal, 59_999)) == (59_999, 500)
  expect clocks(game) == (1001, 60_000)
}

test "a flag's wait doesn't save a move that was really made too late" {
  var game = pinged([400])
  update = play(edit game, 60_300, :legal, 60_000)
  expect update.effect == :refused(:game_over) and update.just_ended
  expect update.status.outcome == Outcome { score: :black_wins, ending: :timeout }
}

test "a ping can end a flag's wait, but can't undo its fall" {
  var fast = pinged([]), slow = pinged([400])
  expect fast.report(61_000, :white, :ping(10)).just_ended
  expect slow.report(60_500, :white, :ping(1500)).effect == :refused(:game_over)
}
