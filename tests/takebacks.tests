import /arbiter { Game }
import /src/chess { Side }
import /src/messages { Action, Move, QueuedMove }
import ./helpers { clocks, give, offer, play, queue, start, turn, worldwide }

// Returns a game at time 3000, with White to move at ply 2 and clocks of 59,877 and 59,123.
fn opened() -> Game {
  var game = start(worldwide)
  _ = play(edit game, 1123)
  _ = play(edit game, 3000)
  game
}

test "a takeback restores both clocks and both allowances" {
  var game = opened()
  before = game.status().players
  _ = play(edit game, 7777, :legal, 3000)
  id = offer(edit game, 8000, :white, :takeback, 2)

  update = game.report(9001, :black, :accept(id))
  expect update.effect == :took_back(1) and update.status.players == before
  expect update.status.to_move == :white and clocks(game) == (59_877, 59_123)
  expect game.tick(9002).status.players.white.clock_ms == 59_876
}

test "if a takeback request crosses the reply, both moves are undone, whichever came first" {
  var game = opened()
  _ = play(edit game, 4000)

  request_is_first = each(true, false)
  if not request_is_first { _ = play(edit game, 4500) }
  id = offer(edit game, 4500, :white, :takeback, 2)
  if request_is_first { _ = play(edit game, 4500) }

  expect game.report(5000, :black, :accept(id)).effect == :took_back(2)
  expect clocks(game) == (59_877, 59_123)
}

test "takebacks can go back to the start, and no further" {
  var game = opened()
  blacks = offer(edit game, 3000, :black, :takeback, 1)
  expect game.report(3000, :white, :accept(blacks)).effect == :took_back(1)
  whites = offer(edit game, 3200, :white, :takeback, 0)
  expect game.report(3500, :black, :accept(whites)).effect == :took_back(1)
  expect clocks(game) == (60_000, 60_000)
  expect game.report(3600, each(Side.all), :offer_takeback(turn(game, each(-2, -1, 0)))).effect
    == :refused(:wrong_turn)
}

test "a takeback request ends when it expires, or when its maker moves again" {
  var game = opened()
  id = offer(edit game, 3000, :white, :takeback, 0)
  var moved_on = copy game
  expect game.status().wake_at == 13_000
  expect game.report(13_000, :black, :accept(id)).effect == :refused(:no_such_offer)

  _ = play(edit moved_on, 3100)
  expect moved_on.report(3200, :black, :accept(id)).effect == :refused(:no_such_offer)
  expect moved_on.report(3300, :white, :offer_takeback(turn(game, 0))).effect
    == :refused(:wrong_turn)
}

test "a message that crosses a takeback isn't applied to the new line" {
  var game = opened()
  old_turn = game.status().turn
  _ = game.report(3100, :white, :accept(offer(edit game, 3000, :black, :takeback, 1)))
  stale = each<Action>(
    :move(Move { turn: old_turn, verdict: :legal, thinking_ms: none }),
    :queue_move(QueuedMove { turn: old_turn, code: 7 }),
    :offer_draw(old_turn),
  )

  _ = play(edit game, 3200)
  expect game.status().turn.ply == old_turn.ply
  expect game.report(3300, :white, stale).effect == :refused(:wrong_turn)
}

test "when two takeback requests cross, only the first acceptance counts" {
  var game = opened()
  whites = offer(edit game, 3000, :white, :takeback, 0)
  blacks = offer(edit game, 3010, :black, :takeback, 1)
  expect game.report(3500, :white, :accept(blacks)).effect == :took_back(1)
  expect game.report(3510, :black, :accept(whites)).effect == :refused(:no_such_offer)
}

test "a takeback drops a queued move and an offer of a draw" {
  var game = opened()
  id = offer(edit game, 3000, :white, :takeback, 0)
  _ = queue(edit game, 3100, :black, 3)
  _ = game.report(3100, :white, :offer_draw(turn(game, 2)))
  expect game.report(3200, :black, :accept(id)).status.players.white.offers.draw is none
  expect game.report(3300, :black, :cancel_queued).effect == :refused(:nothing_queued)
}

test "asking for a takeback drops the player's own queued move" {
  var game = opened()
  _ = queue(edit game, 3000, :black, 3)
  id = offer(edit game, 3100, :black, :takeback, 1)
  expect play(edit game, 3200).status.try_move is none
  expect game.report(3300, :white, :accept(id)).effect == :took_back(2)
}

test "a takeback request that's refused leaves the player's queued move" {
  var game = start()
  _ = play(edit game, 100)
  _ = game.report(200, :white, :offer_takeback(turn(game, 0)))
  _ = queue(edit game, 300, :white, 2)
  expect game.report(400, :white, :offer_takeback(turn(game, 0))).effect
    == :refused(:already_offered)
  expect play(edit game, 500).status.try_move == 7
}

test "a takeback request is too late once the reply has set off the asker's queued move" {
  var game = opened()
  _ = queue(edit game, 3000, :black, 3)
  _ = play(edit game, 3100)
  _ = game.judge_queued(:legal)
  expect game.report(3200, :black, :offer_takeback(turn(game, 1))).effect == :refused(:wrong_turn)
}

test "a takeback undoes the gifts since its turn began, to either player" {
  var game = opened()
  before = game.status().players
  for now in [3000, 3500] { _ = give(edit game, now, each(Side.all)) }
  _ = play(edit game, 4000)
  id = offer(edit game, 4100, :white, :takeback, 2)
  _ = give(edit game, 4200, each(Side.all), 700)
  if each(false, true) { _ = play(edit game, 4300) }
  expect give(edit game, 4400, each(Side.all), 9).effect == :noted

  expect game.report(5000, :black, :accept(id)).status.players == before
  expect clocks(game) == (59_877, 59_123)
}

test "a takeback keeps a gift from an earlier turn, until that turn is taken back too" {
  var game = opened()
  _ = give(edit game, 3000, :white)
  _ = play(edit game, 4000)
  _ = play(edit game, 5000)
  _ = game.report(5100, :white, :accept(offer(edit game, 5000, :black, :takeback, 3)))
  expect clocks(game) == (59_877, 74_123)

  _ = game.report(5300, :black, :accept(offer(edit game, 5200, :white, :takeback, 2)))
  expect clocks(game) == (59_877, 59_123)
}

test "taking back a capture gives back the chance to win on time" {
  var game = opened()
  _ = play(edit game, 4000, :black_cannot_mate)
  _ = game.report(4200, :black, :accept(offer(edit game, 4100, :white, :takeback, 2)))
  expect game.tick(99_000).status.outcome?.score == :black_wins
}

test "a takeback can't undo a flag" {
  var game = opened()
  id = offer(edit game, 60_000, :white, :takeback, 0)
  update = game.report(65_000, :black, :accept(id))
  expect update.effect == :refused(:game_over) and update.status.outcome?.ending == :timeout
}
