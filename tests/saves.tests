import /src/chess { Both, Outcome }
import /src/clocks { Account }
import /src/saved { Finish, Saved }
import ./helpers { interrupted_game }

test "a save holds the game as of its latest call" {
  saved = Saved.from_bytes(interrupted_game().save()) else panic("a save can be read")
  expect saved.current.accounts.white == Account { time: 59_000, allowance: 2400 }
  expect saved.past.size == 1 and saved.elapsed == 5000 and saved.offers_made == 1
  expect saved.finish is none
}

test "a finished game's save holds its result, and who was away" {
  var game = interrupted_game()
  _ = game.report(9000, :black, :disconnect)
  _ = game.tick(50_000)
  expect Saved.from_bytes(game.save())?.finish == Finish {
    outcome: Outcome { score: :white_wins, ending: :abandonment },
    due_back: Both { white: none, black: 19_000 },
  }
}
