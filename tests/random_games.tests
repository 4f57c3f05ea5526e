// Plays random games on the library and on the model. The times are tiny, so that ties are common.

import random { Rng }
import /arbiter { Game }
import /src/chess { Ending, Side, Verdict }
import /src/messages { Action, Effect, Move, OfferKind, QueuedMove, Turn }
import /src/settings { Settings }
import ./helpers { restarted, start }
import ./model { Model }

fn random_settings(edit rng: Rng) -> Settings {
  Settings {
    initial_ms: 1 + rng.below(150),
    increment_ms: rng.below(6),
    lag_allowance_ms: rng.below(12),
    lag_refill_ms: rng.below(4),
    lag_jitter_ms: rng.below(3),
    offer_lifetime_ms: 1 + rng.below(30),
    reconnect_ms: rng.below(50),
  }
}

fn random_verdict(edit rng: Rng) -> Verdict {
  match rng.below(100) {
    0 => :checkmate
    1 => :drawn
    2..=9 => :illegal
    10..=19 => :white_cannot_mate
    20..=29 => :black_cannot_mate
    else => :legal
  }
}

// Returns a turn within `spread` plies from `first`, and now and then one from before a takeback.
fn random_turn(edit rng: Rng, model: Model, first: Int, spread: Int) -> Turn {
  ply = model.turn().ply
    + if rng.below(8) == 0 { rng.below(7) - 3 } else { first + rng.below(spread) }
  Turn { ply, takebacks: model.takebacks - if rng.below(12) == 0 { 1 } else { 0 } }
}

fn random_action(edit rng: Rng, model: Model) -> Action {
  // Otherwise few pauses would end in play.
  if model.is_paused and rng.below(2) == 0 { return :reconnect }

  match rng.below(220) {
    0..=69 => {
      thinking_ms: Int? = if rng.below(4) == 0 { none } else { rng.below(12) - 1 }
      turn = random_turn(edit rng, model, 0, 1)
      :move(Move { turn, verdict: random_verdict(edit rng), thinking_ms })
    }
    70..=89 =>
      :queue_move(QueuedMove { turn: random_turn(edit rng, model, 0, 2), code: rng.below(9) })
    90..=94 => :cancel_queued
    95..=129 => :ping(rng.below(9))
    130..=135 => :offer_draw(random_turn(edit rng, model, 0, 1))
    136..=155 => :offer_takeback(random_turn(edit rng, model, -2, 2))
    156..=177 => :accept(model.offers_made - rng.below(2))
    178..=182 => :decline(model.offers_made - rng.below(2))
    183..=187 => :disconnect
    188..=198 => :reconnect
    199..=218 => :give_time(rng.below(10) - 1)
    else => if rng.below(2) == 0 { :resign } else { :claim_draw }
  }
}

fn expect_same(game: Game, model: Model) {
  status = game.status()
  expect status.turn == model.turn() and status.to_move == model.mover()
  expect status.outcome == model.outcome and status.try_move == model.try_move()
  expect status.is_paused == model.is_paused

  for side in Side.all {
    player = status.players.of(side)
    expect player.clock_ms == model.clock(side) and player.allowance_ms == model.allowance(side)
    expect player.due_back_at == model.due_back.get(side)
    for kind in OfferKind.all { expect player.offers.of(kind) == model.offer(side, kind) }
  }
}

// Expects `wake_at` to be the first moment at which a verdict is due, the game ends or an offer
// expires.
fn expect_wakes_on_time(game: Game, model: Model) {
  expect (game.status().wake_at is none) == (model.outcome is not none)
  wake_at = game.status().wake_at else return
  if model.try_move() is not none {
    expect wake_at == model.now
    return
  }

  expect wake_at > model.now

  var idle = copy model
  idle.wait_until(wake_at - 1)
  expect idle.outcome is none and idle.proposals.size == model.proposals.size
  idle.wait_until(wake_at)
  expect idle.outcome is not none or idle.proposals.size < model.proposals.size
}

// Returns every effect of the game, and how it ended.
fn play_random_game(seed: Int, has_restarts: Bool = false) -> (List<Effect>, Ending) {
  var rng = random.new(seed), effects = List<Effect>()
  settings = random_settings(edit rng)
  var game = start(settings), model = Model { settings }

  loop {
    if has_restarts and rng.below(12) == 0 {
      (new_now, wait) = (rng.below(200), 1 + rng.below(80))
      game = restarted(game, new_now, wait)
      model.restart(new_now, wait)
      expect_same(game, model)
      expect_wakes_on_time(game, model)
    }

    now = model.now + rng.below(6)
    (update, expected) = if model.try_move() is not none {
      verdict = random_verdict(edit rng)
      (game.judge_queued(verdict), model.judge(verdict))
    } else if rng.below(10) == 0 {
      model.wait_until(now)
      (game.tick(now), Effect.noted)
    } else {
      side = Side.all[rng.below(2)]
      action = random_action(edit rng, model)
      (game.report(now, side, action), model.report(now, side, action))
    }

    expect update.effect == expected and update.just_ended == (model.outcome is not none)
    expect_same(game, model)
    if rng.below(8) == 0 { expect_wakes_on_time(game, model) }
    effects.push(expected)
    if model.outcome is some(outcome) {
      expect restarted(game, rng.below(200)).status() == update.status
      return (effects, outcome.ending)
    }
  }
}

test "the library agrees with the model" (seed: Int) { _ = play_random_game(seed) }

test "the library agrees with the model through restarts" (seed: Int) {
  _ = play_random_game(seed, has_restarts: true)
}

test "the random games reach every ending, and both kinds of takeback" {
  has_restarts = each(false, true)
  var endings = Set<Ending>(), effects = List<Effect>()
  for seed in 0..300 {
    (seen, ending) = play_random_game(seed, has_restarts)
    effects.extend(seen)
    endings.add(ending)
  }

  expect endings.size == Ending.all.size
  expect effects.has(:took_back(1)) and effects.has(:took_back(2))
  expect effects.has(:refused(:out_of_range))
  expect effects.has(:refused(:paused)) == has_restarts
}
