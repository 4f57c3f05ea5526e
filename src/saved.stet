// What a save holds, and its bytes. Later versions have to read these, so saved/ records the types
// (`stet doc SCHEMAS`), and tests/samples/ has saves to try.

import bytes { Bytes }
import ./chess { Both, Outcome, Side }
import ./clocks { Position }
import ./envelope
import ./lag { Pings }
import ./messages { QueuedMove }
import ./settings { ValidSettings }

// A game without its open offers, or the readings of the old server's clock that it ran by.
pub data Saved {
  settings: ValidSettings,
  current: Position,
  past: List<Position>,
  takebacks: Size,
  // How long the current turn has lasted.
  elapsed: Size,
  pings: Both<Pings>,
  queued: Both<QueuedMove?>,
  offers_made: Size,
  finish: Finish?,
} where is_own_move(queued.white, :white) and is_own_move(queued.black, :black)

pub Saved is Bytes { is_saved = true }

// How a game ended. Its status goes on showing who was away then.
pub data Finish { outcome: Outcome, due_back: Both<Int?> }

pub fn Saved.to_bytes(self) -> List<u8> { envelope.wrap(bytes.encode(self)) }

// Returns none if the bytes are damaged, or in an unknown format.
pub fn Saved.from_bytes(stored: [u8]) -> Saved? {
  bytes.try_decode<Saved>(try envelope.unwrap(stored))
}

fn is_own_move(queued: QueuedMove?, player: Side) -> Bool {
  move = queued else return true
  move.turn.player() == player
}
