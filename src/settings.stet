// The terms that a game is played under.

// The largest time that the library handles, some 31,000 years. It keeps sums from overflowing.
export const max_millis = 1_000_000_000_000_000

// A length of time or a reading of the server's clock, in milliseconds.
pub type Millis = Int where 0 <= it <= max_millis

// The terms of a game. Each is in milliseconds, from 0 to `max_millis`.
pub data Settings {
  // What each clock starts with. It can't be 0.
  initial_ms: Int,
  // What a player gains after each of their moves.
  increment_ms: Int,
}

pub type ValidSettings = Settings where is_valid(it)

fn is_valid(settings: Settings) -> Bool {
  1 <= settings.initial_ms <= max_millis and 0 <= settings.increment_ms <= max_millis
}
