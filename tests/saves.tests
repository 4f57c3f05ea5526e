import /arbiter { Game }
import /src/chess { Both, Outcome }
import /src/clocks { Account }
import /src/saved { Finish }
import /src/settings { max_millis }
import ./helpers { mid_turn_game, saved_from }

test "a save holds the game as of its latest call" {
  saved = saved_from(mid_turn_game())
  expect saved.current.accounts.white == Account { time: 59_000, allowance: 2400 }
  expect saved.past.size == 1 and saved.elapsed == 5000 and saved.offers_made == 1
  expect saved.finish is none
}

test "a finished game's save holds its result, and who was away" {
  var game = mid_turn_game()
  _ = game.report(9000, :black, :disconnect)
  _ = game.tick(50_000)
  expect saved_from(game).finish == Finish {
    outcome: Outcome { score: :white_wins, ending: :abandonment },
    due_back: Both { white: none, black: 19_000 },
  }
}

test "a save that's cut short, added to or changed in any byte is refused" {
  save = mid_turn_game().save()
  for size in 0..save.size {
    expect Game.restore(save[..size], 0, 120_000) fails :bad_bytes
  }

  for byte in 0..256 {
    expect Game.restore(save + [u8(byte)], 0, 120_000) fails :bad_bytes

    for at in 0..save.size {
      var changed = copy save
      changed[at] = u8(byte)
      if changed != save { expect Game.restore(changed, 0, 120_000) fails :bad_bytes }
    }
  }
}

test "a restore's time or wait is refused if it's out of range, whatever the bytes" {
  save = each(mid_turn_game().save(), [])
  for bad in [Int.min_value(), -1, max_millis + 1, Int.max_value()] {
    expect Game.restore(save, bad, 120_000) fails :bad_numbers
    expect Game.restore(save, 0, bad) fails :bad_numbers
  }

  expect Game.restore(save, 0, 0) fails :bad_numbers
}

test "a restore takes the smallest and the largest time and wait" {
  now = each(0, max_millis)
  wait = each(1, max_millis)
  expect Game.restore(mid_turn_game().save(), now, wait).status().wake_at == now + wait
}
