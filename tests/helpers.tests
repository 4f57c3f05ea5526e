import /arbiter { Game }
import /src/chess { Side, Verdict }
import /src/messages { Action, Move, OfferKind, QueuedMove, Turn, Update }
import /src/saved { Saved }
import /src/settings { Settings }

// One minute each and a second a move, with no credit for lag.
pub const bullet = Settings {
  initial_ms: 60_000,
  increment_ms: 1000,
  lag_allowance_ms: 0,
  lag_refill_ms: 0,
  lag_jitter_ms: 0,
  offer_lifetime_ms: 10_000,
  reconnect_ms: 20_000,
}

// The same, with credit.
pub const worldwide = Settings {
  ..bullet,
  lag_allowance_ms: 2000,
  lag_refill_ms: 300,
  lag_jitter_ms: 100,
}

// The terms that the owner's cases use. They have more credit, longer offers and shorter absences.
pub const standard = Settings {
  ..bullet,
  lag_allowance_ms: 3000,
  lag_refill_ms: 400,
  lag_jitter_ms: 300,
  offer_lifetime_ms: 30_000,
  reconnect_ms: 10_000,
}

// Begins a game at time 0.
pub fn start(settings: Settings = bullet) -> Game {
  Game.new(settings, 0) else panic("the settings are valid")
}

// Reports a move by whoever's turn it is.
pub fn play(
  edit game: Game,
  now: Int,
  verdict: Verdict = :legal,
  thinking_ms: Int? = none,
) -> Update {
  status = game.status()
  game.report(now, status.to_move, :move(Move { turn: status.turn, verdict, thinking_ms }))
}

// Names the turn at `ply`, as a player who has seen every takeback would.
pub fn turn(game: Game, ply: Int) -> Turn { Turn { ..game.status().turn, ply } }

// Reports a queued move that's meant for `ply`.
pub fn queue(edit game: Game, now: Int, player: Side, ply: Int, code: Int = 7) -> Update {
  game.report(now, player, :queue_move(QueuedMove { turn: turn(game, ply), code }))
}

// Offers a draw in the turn at `ply`, or asks for the move at `ply` back. Returns the offer's id.
pub fn offer(edit game: Game, now: Int, player: Side, kind: OfferKind, ply: Int) -> Int {
  action: Action = match kind {
    :draw => :offer_draw(turn(game, ply))
    :takeback => :offer_takeback(turn(game, ply))
  }

  update = game.report(now, player, action)
  update.status.players.of(player).offers.of(kind)?.id else panic("the offer was refused")
}

pub fn give(edit game: Game, now: Int, giver: Side, amount: Int = 15_000) -> Update {
  game.report(now, giver, :give_time(amount))
}

// Returns what White's and Black's clocks show.
pub fn clocks(game: Game) -> (Int, Int) {
  players = game.status().players
  (players.white.clock_ms, players.black.clock_ms)
}

pub fn allowances(game: Game) -> (Int, Int) {
  players = game.status().players
  (players.white.allowance_ms, players.black.allowance_ms)
}

pub fn due_back(game: Game, player: Side) -> Int? { game.status().players.of(player).due_back_at }

// Returns a game in which White has moved, and Black has offered a draw and thought for 5 seconds.
pub fn mid_turn_game() -> Game {
  var game = start(standard)
  _ = play(edit game, 3000, thinking_ms: 2000)
  _ = game.report(4000, :black, :offer_draw(turn(game, 1)))
  _ = game.tick(8000)
  game
}

// Returns a game in which each player has given time in each of two turns. Black is to move.
pub fn generous_game() -> Game {
  var game = start(standard)
  _ = give(edit game, 1000, :black)
  _ = give(edit game, 2000, :white, 5000)
  _ = play(edit game, 3000)
  _ = give(edit game, 4000, :white, 200)
  _ = give(edit game, 5000, :black, 30)
  game
}

// Returns what a game's save holds.
pub fn saved_from(game: Game) -> Saved {
  Saved.from_bytes(game.save()) else panic("a save can be read")
}

// Saves a game, and restores it at `now`.
pub fn restarted(game: Game, now: Int, wait_ms: Int = 120_000) -> Game {
  Game.restore(game.save(), now, wait_ms) catch _ { panic("a save can be restored") }
}

// Reports both players back.
pub fn resume(edit game: Game, now: Int) -> Update {
  _ = game.report(now, :white, :reconnect)
  game.report(now, :black, :reconnect)
}
