import /arbiter { Game }
import /src/chess { Outcome, Side, Verdict }
import ./helpers { clocks, due_back, give, play, queue, standard, start, turn, worldwide }

// Returns a game in which White's new connection was reported before the old one's close.
fn game_after_a_change_of_networks() -> Game {
  var game = start(standard)
  _ = game.report(1000, :white, :reconnect)
  _ = game.report(1200, :white, :disconnect)
  game
}

// Returns a game in which Black is due back at 10,000, and White at 19,000.
fn deserted_game() -> Game {
  var game = start(standard)
  _ = game.report(0, :black, :disconnect)
  _ = game.report(9000, :white, :disconnect)
  game
}

test "a player who stays away forfeits, and the clocks stop at that moment" {
  var game = start()
  expect game.report(1000, :black, :disconnect).status.wake_at == 21_000
  expect not game.tick(20_999).just_ended

  update = game.report(each(21_000, 500_000), :black, :reconnect)
  expect update.effect == :refused(:game_over) and update.just_ended
  expect update.status.outcome == Outcome { score: :white_wins, ending: :abandonment }
  expect clocks(game) == (39_000, 60_000)
}

test "a player who comes back plays on, with a clock that kept running" {
  var game = start()
  _ = game.report(1000, :white, :disconnect)
  expect game.report(20_999, :white, :reconnect).status.wake_at == 60_000
  expect clocks(game) == (39_001, 60_000)
}

test "a second report of a disconnection gives no more time" {
  var game = start()
  _ = game.report(1000, :white, :disconnect)
  expect game.report(15_000, :white, :disconnect).status.players.white.due_back_at == 21_000
}

test "a flag that falls before a forfeit, or at the same moment, decides the game" {
  var game = start()
  _ = game.report(each(40_000, 50_000), :black, :disconnect)
  expect game.tick(500_000).status.outcome == Outcome { score: :black_wins, ending: :timeout }
}

test "if both players stay away, nobody wins" {
  var game = start()
  _ = game.report(1000, :white, :disconnect)
  expect game.report(9000, :black, :disconnect).status.wake_at == 29_000
  expect game.tick(29_000).status.outcome == Outcome { score: :no_contest, ending: :abandonment }
}

test "a short drop doesn't cost a player their win" {
  var game = start()
  _ = game.report(1000, :white, :disconnect)
  _ = game.report(20_000, :black, :disconnect)

  update = game.report(22_000, :black, :reconnect)
  expect update.effect == :noted and update.just_ended
  expect update.status.outcome == Outcome { score: :black_wins, ending: :abandonment }
}

test "a flag falls while both are away, even if the winner is overdue" {
  var game = start()
  _ = game.report(30_000, :black, :disconnect)
  _ = game.report(49_000, :white, :disconnect)
  expect game.tick(60_000).status.outcome == Outcome { score: :black_wins, ending: :timeout }
}

test "a player whose clock shows 0 can win while the flag waits for their move" {
  var game = start(worldwide)
  _ = game.report(41_000, :black, :disconnect)
  expect game.tick(61_000).status.outcome == Outcome { score: :white_wins, ending: :abandonment }
  expect clocks(game) == (0, 60_000)
}

test "an overdue player can still come back while the opponent is away" {
  var game = start()
  _ = game.report(1000, :white, :disconnect)
  _ = game.report(20_000, :black, :disconnect)
  expect game.report(22_000, :white, :reconnect).status.wake_at == 40_000
}

test "leaving is a draw if the opponent can't give checkmate" {
  var game = start()
  _ = play(edit game, 0, :white_cannot_mate)
  _ = game.report(0, :black, :disconnect)
  expect game.tick(20_000).status.outcome == Outcome { score: :draw, ending: :abandonment }
}

test "moves that were sent before a disconnection still count" {
  var game = start()
  _ = queue(edit game, 10, :black, 1)
  for player in Side.all { _ = game.report(20, player, :disconnect) }
  expect play(edit game, 30).status.try_move == 7
  expect game.judge_queued(:legal).effect is :moved(_)
  expect due_back(game, :white) is none and due_back(game, :black) == 20_020
}

test "a move ends its player's absence" {
  var game = game_after_a_change_of_networks()
  expect due_back(game, :white) == 11_200
  expect play(edit game, 2000, thinking_ms: 2000).status.wake_at == 65_000
  expect due_back(game, :white) is none

  _ = game.report(10_500, :white, :ping(50))
  _ = play(edit game, 10_800)
  expect play(edit game, 11_000).effect is :moved(_)
  expect game.tick(11_200).status.outcome is none
}

test "a ping ends its player's absence" {
  var game = game_after_a_change_of_networks()
  expect game.report(10_500, :white, :ping(50)).status.wake_at == 60_350
  expect due_back(game, :white) is none
}

test "a refused move or ping, another report or the opponent's ping ends no absence" {
  var game = game_after_a_change_of_networks()
  expect play(edit game, 2000, :illegal).effect == :refused(:illegal_move)
  expect game.report(2000, :white, :ping(-1)).effect == :refused(:out_of_range)
  expect game.report(2000, :white, :offer_draw(turn(game, 0))).effect == :noted
  expect give(edit game, 2000, :white).effect == :noted
  expect game.report(2000, :black, :ping(50)).effect == :noted

  expect not game.tick(11_199).just_ended
  expect game.tick(11_200).status.outcome == Outcome { score: :black_wins, ending: :abandonment }
}

test "the playing of a queued move ends no absence" {
  var game = start(standard)
  _ = queue(edit game, 500, :black, 1)
  _ = game.report(1000, :black, :disconnect)
  expect play(edit game, 2000, thinking_ms: 2000).status.try_move == 7
  expect game.judge_queued(:legal).effect is :moved(_)
  expect due_back(game, :black) == 11_000

  expect not game.tick(10_999).just_ended
  expect game.tick(11_000).status.outcome == Outcome { score: :white_wins, ending: :abandonment }
}

test "a move that finds the opponent overdue wins, unless its verdict says otherwise" {
  (verdict, outcome) = each(
    (Verdict.legal, Outcome { score: :white_wins, ending: :abandonment }),
    (Verdict.drawn, Outcome { score: :draw, ending: :drawn_by_rule }),
    (Verdict.checkmate, Outcome { score: :white_wins, ending: :checkmate }),
    (Verdict.white_cannot_mate, Outcome { score: :draw, ending: :abandonment }),
  )

  var game = deserted_game()
  update = play(edit game, 12_000, verdict, thinking_ms: 12_000)
  expect update.effect is :moved(_) and update.just_ended and update.status.outcome == outcome
  expect clocks(game).0 == 49_000 and due_back(game, :white) is none
}

test "a ping that finds the opponent overdue wins" {
  var game = deserted_game()
  update = game.report(12_000, :white, :ping(50))
  expect update.effect == :noted and update.just_ended
  expect update.status.outcome == Outcome { score: :white_wins, ending: :abandonment }
}

test "a ping that makes its own player's flag due loses, even if the opponent is overdue" {
  var game = start(standard)
  _ = game.report(50_000, :black, :disconnect)
  _ = game.report(59_000, :white, :disconnect)
  expect game.report(61_000, :white, :ping(50)).status.outcome
    == Outcome { score: :black_wins, ending: :timeout }
  expect due_back(game, :white) is none
}
