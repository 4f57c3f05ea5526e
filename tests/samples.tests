// Saves that each version wrote, in another process. Every later version has to read them, so
// never write them again. If the format changes, add new ones.

import /arbiter { Game }
import /src/chess { Outcome }
import /src/messages { Charge, Turn }
import ./helpers { allowances, clocks, generous_game, mid_turn_game, restarted }

const mid_turn: [u8] = embed "samples/v1-interrupted.save"
const queued: [u8] = embed "samples/v1-queued.save"
const finished: [u8] = embed "samples/v1-finished.save"
const gifts: [u8] = embed "samples/v2-gifts.save"

test "version 1: a game in the middle of a turn" {
  expect Game.restore(mid_turn, 0, 120_000) == restarted(mid_turn_game(), 0)
}

test "version 1: a game with a takeback, pings, two queued moves and a player who can't mate" {
  var game = Game.restore(queued, 0, 120_000)
  expect game.status().turn == Turn { ply: 2, takebacks: 1 } and game.status().try_move == 7
  expect clocks(game) == (58_300, 59_550) and allowances(game) == (2400, 2850)
  expect game.pings.white.recent == [100, 50] and game.pings.black.recent == [250]
  expect game.clocks.current.cannot_mate == :white and game.offers.made == 2

  update = game.judge_queued(:legal)
  expect update.effect == :moved(Charge { player: :white, charged_ms: 0, credit_ms: 700 })
  expect update.status.try_move == -8
}

test "version 1: a finished game" {
  game = Game.restore(finished, 0, 120_000)
  status = game.status()
  expect status.outcome == Outcome { score: :draw, ending: :abandonment }
  expect status.players.white.due_back_at is none and status.players.black.due_back_at == 21_000
  expect clocks(game) == (48_000, 59_550)
}

test "version 2: a game with gifts in this turn and the last" {
  expect Game.restore(gifts, 0, 120_000) == restarted(generous_game(), 0)
}
