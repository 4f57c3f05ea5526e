// A player's pings, and how much of a turn seems to have been lag. A client can lie about its
// thinking time, and can delay its pings, so `Game.credit_limit` decides how much of that to
// credit.

import bytes { Bytes }
import ./settings { Millis }

// How many of a player's latest pings count.
export const ping_window = 8

// A player's latest round trips, oldest first.
pub type Pings { pub readonly recent: List<Millis> = [] }
  claim @recent.size <= ping_window

pub Pings is Bytes

pub fn Pings.new() -> Pings { Pings {} }

pub fn Pings.record(edit self, round_trip: Millis) {
  if @recent.size >= ping_window { _ = @recent.remove(0) }
  @recent.push(round_trip)
}

pub fn Pings.slowest(self) -> Millis? { @recent.max() }

// Returns how much of `elapsed` seems to have been lag. A negative thinking time can't be true, so
// it counts as none.
pub fn Pings.apparent_lag(self, elapsed: Size, thinking: Int?) -> Size {
  if thinking is some(claimed) and claimed >= 0 { return max(elapsed - claimed, 0) }
  fastest = @recent.min() else return 0
  min(fastest, elapsed)
}
