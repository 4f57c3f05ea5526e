// The terms that a game is played under.

// The largest time that the library handles, some 31,000 years. It keeps sums from overflowing.
export const max_millis = 1_000_000_000_000_000

// A length of time or a reading of the server's clock, in milliseconds.
pub type Millis = Int where 0 <= it <= max_millis

// The terms of a game. Each is in milliseconds, from 0 to `max_millis`.
pub data Settings {
  // What each clock starts with. It can't be 0.
  initial_ms: Int,
  // What a player gains after each of their moves.
  increment_ms: Int,
  // Each player's allowance of lag credit at the start, which is also the most that it can hold.
  lag_allowance_ms: Int,
  // What a player's allowance regains after each of their moves.
  lag_refill_ms: Int,
  // How far a move's credit can exceed the slowest of the player's recent pings. In a turn that a
  // restart interrupted, neither this nor the pings limit the credit.
  lag_jitter_ms: Int,
  // How long an offer stays open. It can't be 0.
  offer_lifetime_ms: Int,
  // How long a disconnected player has to come back.
  reconnect_ms: Int,
}

pub type ValidSettings = Settings where is_valid(it)

fn is_valid(settings: Settings) -> Bool {
  1 <= settings.initial_ms <= max_millis
    and 0 <= settings.increment_ms <= max_millis
    and 0 <= settings.lag_allowance_ms <= max_millis
    and 0 <= settings.lag_refill_ms <= max_millis
    and 0 <= settings.lag_jitter_ms <= max_millis
    and 1 <= settings.offer_lifetime_ms <= max_millis
    and 0 <= settings.reconnect_ms <= max_millis
}
