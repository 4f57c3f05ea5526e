// Saves whose envelopes are good, but which the library didn't write.

import /arbiter { Game }
import /src/chess { Both, Outcome, Side }
import /src/clocks { TimeLeft }
import /src/envelope
import /src/messages { QueuedMove, Turn }
import /src/saved { Finish, Saved }
import ./helpers {
  allowances, generous_game, mid_turn_game, play, queue, restarted, resume, saved_from, standard,
  start,
}

fn is_refused(forged: Saved) -> Bool {
  _ = Game.restore(forged.to_bytes(), 0, 120_000) catch error { return error is :bad_bytes }
  false
}

fn queued_for(ply: Int, takebacks: Int = 0) -> QueuedMove {
  QueuedMove { turn: Turn { ply, takebacks }, code: 7 }
}

fn finish(outcome: Outcome, white_due_back: Int? = none) -> Finish {
  Finish { outcome, due_back: Both { white: white_due_back, black: none } }
}

test "a move can't have left more time or allowance than the rules allow, or less" {
  var forged = saved_from(mid_turn_game())
  time = each(1000, 1001, 61_000, 61_001)
  allowance = each(399, 400, 3000, 3001)
  forged.current.accounts.white.time = time
  forged.current.accounts.white.allowance = allowance
  expect is_refused(forged) == (time is 1000 | 61_001 or allowance is 399 | 3001)
}

test "a move can't have changed the opponent's clock" {
  var forged = saved_from(mid_turn_game())
  forged.current.accounts.black.time -= 1
  expect is_refused(forged)
}

test "a takeback can't lead to a position that breaks the rules" {
  var game = start(standard)
  for ply in 0..4 { _ = play(edit game, ply) }

  var forged = saved_from(game)
  forged.past[each(0..4)].accounts.of(each(Side.all)).allowance += 1
  expect is_refused(forged)
}

test "a game has to begin as its settings say" {
  var forged = saved_from(start())
  forged.current.accounts.white.time += 1
  expect is_refused(forged)
}

test "a gift can't have taken time away" {
  var forged = saved_from(generous_game())
  loss = each(0, 1)
  if each(Side.all) is :white {
    forged.current.accounts.white.time = 73_000 - loss
  } else {
    forged.current.accounts.black.time = 65_000 - loss
  }

  expect is_refused(forged) == (loss == 1)
}

test "a gift in an earlier turn can't have taken time away" {
  var forged = saved_from(mid_turn_game())
  time = each(59_999, 60_000)
  forged.past[0].before_gifts = Both<TimeLeft> { white: 60_000, black: 60_000 }
  forged.past[0].accounts.white.time = time
  expect is_refused(forged) == (time == 59_999)
}

test "a takeback can't lead to clocks from before a gift that break the rules" {
  var forged = saved_from(generous_game())
  if each(false, true) {
    forged.past[0].before_gifts = Both<TimeLeft> { white: 60_001, black: 60_000 }
  } else {
    forged.current.before_gifts = Both<TimeLeft> { white: 73_000, black: 65_001 }
  }

  expect is_refused(forged)
}

test "a turn can't have outlasted its clock and allowance" {
  elapsed = each(62_999, 63_000, 1 << 56)
  expect is_refused(Saved { ..saved_from(mid_turn_game()), elapsed }) == (elapsed != 62_999)
}

test "a finished game's last turn can't have outlasted its clock and allowance" {
  var game = mid_turn_game()
  _ = game.tick(99_000)
  elapsed = each(63_000, 63_001)
  expect is_refused(Saved { ..saved_from(game), elapsed }) == (elapsed == 63_001)
}

test "a queued move has to be for its player's next turn" {
  var forged = saved_from(mid_turn_game())
  forged.queued.white = each(queued_for(0), queued_for(4), queued_for(2, takebacks: 1))
  expect is_refused(forged)
}

test "a queued move can't be waiting to lose on time in the pause" {
  var game = mid_turn_game()
  _ = game.report(8000, :black, :ping(100))
  _ = queue(edit game, 8000, :black, 1)
  elapsed = each(60_399, 60_400, 62_999, 63_000)
  expect is_refused(Saved { ..saved_from(game), elapsed }) == (elapsed == 63_000)
}

test "a finished game can't ask for a verdict" {
  var game = mid_turn_game()
  _ = game.report(8000, :white, :resign)

  var forged = saved_from(game)
  forged.queued.black = queued_for(1)
  expect is_refused(forged)
}

test "a result needs its cause" {
  var forged = saved_from(each(start(), mid_turn_game()))
  forged.finish = each(
    finish(Outcome { score: :black_wins, ending: :checkmate }),
    finish(Outcome { score: :white_wins, ending: :agreement }),
    finish(Outcome { score: :no_contest, ending: :drawn_by_rule }),
    finish(Outcome { score: :draw, ending: :resignation }),
    finish(Outcome { score: :white_wins, ending: :timeout }),
    finish(Outcome { score: :white_wins, ending: :abandonment }),
    finish(Outcome { score: :white_wins, ending: :abandonment }, white_due_back: 10),
    finish(Outcome { score: :no_contest, ending: :abandonment }, white_due_back: 10),
  )

  expect is_refused(forged)
}

test "a save's contents are refused if they're cut short or added to" {
  save = mid_turn_game().save()
  contents = envelope.unwrap(save) else panic("a save opens")
  expect Game.restore(envelope.wrap(contents + [0]), 0, 1) fails :bad_bytes
  for size in 0..contents.size {
    expect Game.restore(envelope.wrap(contents[..size]), 0, 1) fails :bad_bytes
  }
}

test "a save's contents with any byte changed are refused, or give a game that can go on" {
  var original = each(mid_turn_game(), generous_game())
  _ = original.report(8000, :black, :ping(100))
  _ = queue(edit original, 8000, :white, 2)
  _ = queue(edit original, 8000, :black, 1)
  save = original.save()
  contents = envelope.unwrap(save) else panic("a save opens")

  var accepted = 0
  for at in 0..contents.size {
    for byte in 0..256 {
      var forged = copy contents
      forged[at] = u8(byte)
      var game = Game.restore(envelope.wrap(forged), 0, 1) catch _ { continue }
      accepted += 1

      (white, black) = allowances(game)
      expect max(white, black) <= game.settings.lag_allowance_ms
      while game.status().try_move is not none {
        expect game.judge_queued(:legal).effect is :moved(_)
      }

      game = restarted(game, 0)
      expect not resume(edit game, 0).status.is_paused
    }
  }

  expect accepted > contents.size
}
