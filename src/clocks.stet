// Both clocks, and how they stood at the start of each turn.

import ./chess { Both, Side }
import ./messages { Charge, Refusal, Turn }
import ./saved { Saved }
import ./settings { Millis, ValidSettings, max_millis }

// A player's time. It's never 0, since a move that would use up all of it loses.
pub type TimeLeft = Millis where it > 0

// What one player has left, before anything is taken off for the turn. `time` is a TimeLeft, but
// saved/ records it as a Millis, and `stet accept` refuses to change that.
pub data Account { time: Millis, allowance: Millis } where TimeLeft.of(time) is not none

// How things stood at the start of a turn, plus any gifts that have come in it.
pub data Position {
  accounts: Both<Account>,
  cannot_mate: Side? = none,
  // The times that the turn began with. It's none unless a gift has changed them.
  before_gifts: Both<TimeLeft>? = none,
}

pub fn Position.at_start(settings: ValidSettings) -> Position {
  account = Account { time: settings.initial_ms, allowance: settings.lag_allowance_ms }
  Position { accounts: Both { white: account, black: account } }
}

// Returns the position that the turn began with.
pub fn Position.without_gifts(self) -> Position {
  times = @before_gifts else return self
  white = Account { ..@accounts.white, time: times.white }
  black = Account { ..@accounts.black, time: times.black }
  Position { ..self, accounts: Both { white, black }, before_gifts: none }
}

// A restored turn may have begun before the server's clock read 0, by as much as a whole clock and
// a whole allowance.
pub type TurnStart = Int where -2 * max_millis <= it <= max_millis

pub type Clocks {
  pub readonly current: Position,
  // The position before each move that stands.
  pub readonly past: List<Position> = [],
  pub readonly takebacks: Size = 0,
  // When this turn would have begun on the server's clock, had there been no outage or pause.
  pub readonly turn_began: TurnStart,
  pub readonly now: Millis,
  // The game was saved and restored in this turn. Every restore sets it, so a save doesn't hold it.
  pub readonly is_interrupted: Bool = false,
} where turn_began <= now

pub fn Clocks.new(settings: ValidSettings, now: Millis) -> Clocks {
  Clocks { current: Position.at_start(settings), turn_began: now, now }
}

// Returns none if the saved turn is longer than any can be.
pub fn Clocks.after_restart(saved: Saved, now: Millis) -> Clocks? {
  turn_began = try TurnStart.of(now - saved.elapsed)
  Clocks {
    current: saved.current,
    past: saved.past,
    takebacks: saved.takebacks,
    turn_began,
    now,
    is_interrupted: true,
  }
}

pub fn Clocks.turn(self) -> Turn { Turn { ply: @past.size, takebacks: @takebacks } }

pub fn Clocks.to_move(self) -> Side { @turn().player() }

// Returns the turn in which a player will next move, which may be this one.
pub fn Clocks.next_turn_of(self, player: Side) -> Turn {
  Turn { ..@turn(), ply: if player == @to_move() { @past.size } else { @past.size + 1 } }
}

// Returns the turn in which a player last moved. Its ply is negative if they haven't yet.
pub fn Clocks.last_turn_of(self, player: Side) -> Turn {
  Turn { ..@turn(), ply: @next_turn_of(player).ply - 2 }
}

pub fn Clocks.has_moved(self, player: Side) -> Bool { @last_turn_of(player).ply >= 0 }

pub fn Clocks.account(self, player: Side) -> Account { @current.accounts.of(player) }

pub fn Clocks.mover_account(self) -> Account { @account(@to_move()) }

// Returns how long this turn has lasted.
pub fn Clocks.elapsed(self) -> Size { @now - @turn_began }

// Returns what a player's clock shows. A running clock stops at 0.
pub fn Clocks.shown(self, player: Side) -> Millis {
  time = @account(player).time
  if player == @to_move() { max(time - @elapsed(), 0) } else { time }
}

// Returns when the running clock reaches 0.
pub fn Clocks.zero_at(self) -> Int { @turn_began + @mover_account().time }

pub fn Clocks.run_to(edit self, now: Millis) {
  require now >= @now

  @now = now
}

// Lets time pass without making the turn any longer.
pub fn Clocks.hold_until(edit self, now: Millis) {
  require now >= @now

  elapsed = @elapsed()
  @now = now
  @turn_began = now - elapsed
}

// Charges the player to move for all of the turn but `credit`, and starts the opponent's clock.
// Returns none, and changes nothing, if that would use up all of the player's time.
pub fn Clocks.press(
  edit self,
  settings: ValidSettings,
  credit: Millis,
  cannot_mate: Side?,
) -> Charge? {
  require credit <= @elapsed(), credit <= @mover_account().allowance

  player = @to_move()
  account = @mover_account()
  charged = @elapsed() - credit
  if charged >= account.time { return none }

  // A clock stops growing at `max_millis`, which is as long as any game can last.
  time = min(account.time - charged + settings.increment_ms, max_millis)
  allowance = min(account.allowance - credit + settings.lag_refill_ms, settings.lag_allowance_ms)
  @past.push(@current)
  @current.accounts.of(player) = Account { time, allowance }
  @current.cannot_mate = cannot_mate
  @current.before_gifts = none
  @begin_turn()
  Charge { player, charged_ms: charged, credit_ms: credit }
}

// Adds to a player's time. The turn goes on, so any time that they've overrun comes out of it.
pub fn Clocks.add_time(edit self, player: Side, amount: Int) fails Refusal {
  time = @account(player).time
  if not (1 <= amount <= max_millis - time) { fail :out_of_range }

  if @current.before_gifts is none {
    @current.before_gifts = Both { white: @account(:white).time, black: @account(:black).time }
  }

  @current.accounts.of(player).time = time + amount
}

// Starts a player's last turn again, and returns how many moves that undid. The clocks go back
// exactly, so any gifts since that turn began are undone too.
pub fn Clocks.take_back(edit self, player: Side) -> Int fails Refusal {
  require @has_moved(player)

  @takebacks = Size.of(@takebacks + 1) else fail :out_of_range
  ply = @last_turn_of(player).ply
  undone = @past.size - ply
  @current = @past[ply].without_gifts()
  @past.truncate(ply)
  @begin_turn()
  undone
}

fn Clocks.begin_turn(edit self) {
  @turn_began = @now
  @is_interrupted = false
}
