import /src/chess { Outcome }
import ./helpers { offer, play, start }

const agreed = Outcome { score: :draw, ending: :agreement }

test "an offer can be accepted until its last millisecond" {
  var game = start()
  id = offer(edit game, 500, :white, :draw, 0)
  expect game.status().wake_at == 10_500
  expect game.report(10_499, :black, :accept(id)).status.outcome == agreed
}

test "accepting an expired offer does nothing" {
  var game = start()
  id = offer(edit game, 500, :white, :draw, 0)
  update = game.report(10_500, :black, :accept(id))
  expect update.effect == :refused(:no_such_offer) and update.status.outcome is none
  expect update.status.players.white.offers.draw is none and update.status.wake_at == 60_000
}

test "an answer to an old offer isn't taken for an answer to a new one" {
  var game = start()
  first = offer(edit game, 0, :white, :draw, 0)
  second = offer(edit game, 10_000, :white, :draw, 0)
  expect game.report(10_100, :black, :accept(first)).effect == :refused(:no_such_offer)
  expect game.report(10_100, :black, :decline(first)).effect == :refused(:no_such_offer)
  expect game.report(10_200, :black, :accept(second)).status.outcome == agreed
}

test "a player can't accept, withdraw or extend their own offer" {
  var game = start()
  id = offer(edit game, 0, :white, :draw, 0)
  expect game.report(1, :white, :accept(id)).effect == :refused(:no_such_offer)
  expect game.report(2, :white, :decline(id)).effect == :refused(:no_such_offer)
  expect game.report(3, :white, :offer_draw(game.status().turn)).effect
    == :refused(:already_offered)
  expect game.status().wake_at == 10_000
}

test "a declined offer can't be accepted" {
  var game = start()
  id = offer(edit game, 0, :white, :draw, 0)
  expect game.report(1, :black, :decline(id)).effect == :noted
  expect game.report(2, :black, :accept(id)).effect == :refused(:no_such_offer)
}

test "an offer of a draw outlasts its maker's move, but not the opponent's" {
  var game = start()
  id = offer(edit game, 0, :white, :draw, 0)
  expect play(edit game, 10).status.players.white.offers.draw?.id == id
  _ = play(edit game, 20)
  expect game.report(30, :black, :accept(id)).effect == :refused(:no_such_offer)
}

test "two offers that cross make a draw, unless the first has expired" {
  var game = start()
  _ = offer(edit game, 0, :white, :draw, 0)
  var late = copy game
  turn = game.status().turn
  expect game.report(50, :black, :offer_draw(turn)).status.outcome == agreed
  expect late.report(10_000, :black, :offer_draw(turn)).status.outcome is none
}

test "two offers make no draw if one crosses the other player's move, but it can still be agreed" {
  var game = start()
  seen = game.status().turn
  id = offer(edit game, 0, :white, :draw, 0)
  _ = play(edit game, 10)

  update = game.report(20, :black, :offer_draw(seen))
  expect update.effect == :refused(:wrong_turn) and update.status.outcome is none
  expect game.report(400, :black, :accept(id)).status.outcome == agreed
}

test "an offer of a draw that crosses the opponent's move is refused" {
  var game = start()
  seen = game.status().turn
  _ = play(edit game, 100)
  expect game.report(110, :black, :offer_draw(seen)).effect == :refused(:wrong_turn)
}

test "an acceptance doesn't undo a flag or a checkmate that it crossed" {
  var game = start()
  id = offer(edit game, 55_000, :white, :draw, 0)
  var mated = copy game
  expect game.report(60_000, :black, :accept(id)).status.outcome?.ending == :timeout

  _ = play(edit mated, 56_000, :checkmate)
  expect mated.report(56_010, :black, :accept(id)).status.outcome?.ending == :checkmate
}
