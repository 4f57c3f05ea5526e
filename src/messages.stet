// What the server reports, and what it gets back.

import ./chess { Both, Outcome, Side, Verdict }

// Names one turn of a game, so that a message that was overtaken in transit can be recognized.
pub data Turn {
  // How many moves, by either player, come before this turn. White moves when it's even.
  ply: Int,
  // How many takebacks there have been, which tells apart two turns with the same ply.
  takebacks: Int,
}

pub fn Turn.player(self) -> Side {
  if @ply % 2 == 0 { :white } else { :black }
}

// A move that a player made on their turn.
pub data Move {
  // The turn that the player made it in, according to their client.
  turn: Turn,
  verdict: Verdict,
  // How long the client says that the player thought. Any number is safe to pass on.
  thinking_ms: Int?,
}

// A move that a player chose before seeing the opponent's.
pub data QueuedMove {
  // The turn that it's meant for, which is one ply after the opponent's.
  turn: Turn,
  // The move, in any encoding of the server's. It comes back as `try_move`.
  code: Int,
}

// Something that a player did.
pub type Action =
  // If it's played, it also ends the player's absence.
  | move(Move)
  // This replaces any move that the player has queued.
  | queue_move(QueuedMove)
  | cancel_queued
  // The player answered a ping. This holds the round trip in milliseconds, as the server timed it.
  // If it's noted, it also ends the player's absence.
  | ping(Int)
  // This holds the turn that the player's board shows, counting any move that they've just sent.
  // If that's the current turn and the opponent's own offer is open, the two make a draw.
  | offer_draw(Turn)
  // The player wants their latest move back. This holds that move's ply, and the number of
  // takebacks that the player has seen.
  | offer_takeback(Turn)
  // This holds the id of the opponent's offer.
  | accept(Int)
  // This holds the id of the opponent's offer.
  | decline(Int)
  // The player's last connection has closed, and all of its messages have been reported.
  | disconnect
  | reconnect
  | resign
  // The player claimed a draw, as by repetition, and the server has found that the claim is right.
  | claim_draw
  // The player gives the opponent this many milliseconds, which has to be at least 1.
  | give_time(Int)

pub table Action.counts_in_a_pause(self) -> Bool {
  :ping(_) or :disconnect or :reconnect or :resign or :cancel_queued => true
  :move(_) or :queue_move(_)                                         => false
  :offer_draw(_) or :offer_takeback(_) or :give_time(_)              => false
  :accept(_) or :decline(_) or :claim_draw                           => false
}

// Why a report wasn't acted on.
pub type Refusal =
  | game_over
  // A time or a gift was out of range, or a count would overflow.
  | out_of_range
  // `now` was earlier than in a previous call.
  | time_went_backwards
  // The message is for another turn, or for the other player's.
  | wrong_turn
  | illegal_move
  // There's no queued move to cancel or to judge. It may have been played already.
  | nothing_queued
  // The status has a `try_move`, so `judge_queued` has to come first.
  | awaiting_verdict
  // The player already has an open offer of this kind.
  | already_offered
  // The opponent has no open offer with this id. It may have expired.
  | no_such_offer
  // Only pings, disconnections, reconnections, resignations and canceling a queued move count until
  // play resumes.
  | paused

// Why a save wasn't restored.
pub type RestoreError =
  // The time or the wait was out of range. The bytes weren't looked at.
  | bad_numbers
  // The bytes are damaged, hold a game that breaks the rules, or are in an unknown format.
  | bad_bytes

// What a move cost.
pub data Charge {
  player: Side,
  // What came off the player's clock, before the increment was added.
  charged_ms: Int,
  // The rest of the turn, which was put down to lag and came off the player's allowance.
  credit_ms: Int,
}

// What a call did.
pub type Effect =
  // It was acted on, and the board stays as it is.
  | noted
  | refused(Refusal)
  // The move counts, so play it on the board.
  | moved(Charge)
  // Undo this many moves on the board, which is 1 or 2.
  | took_back(Int)

pub type OfferKind = draw | takeback

pub data Offer {
  id: Int,
  // An acceptance has to reach the server before this time.
  expires_at: Int,
}

// The offers that one player has made, and that the opponent can accept.
pub data OpenOffers { draw: Offer? = none, takeback: Offer? = none }

pub fn OpenOffers.of(self, kind: OfferKind) -> Offer? {
  match kind {
    :draw => @draw
    :takeback => @takeback
  }
}

pub fn OpenOffers.set(edit self, kind: OfferKind, offer: Offer?) {
  match kind {
    :draw => @draw = offer
    :takeback => @takeback = offer
  }
}

// One player's part of a Status.
pub data PlayerStatus {
  // What the clock shows. A running clock can be at 0 while a lagging move could still be in time.
  clock_ms: Int,
  // The lag credit that the player has left.
  allowance_ms: Int,
  offers: OpenOffers,
  // When the player's time to come back is up. It's none while they're connected.
  due_back_at: Int?,
}

// The state of a game as of the latest call, or as it ended.
pub data Status {
  turn: Turn,
  // Whose clock is running, unless the game is paused or over.
  to_move: Side,
  players: Both<PlayerStatus>,
  // The code of a queued move whose turn has come. Try it on the board at once, and call
  // `judge_queued`.
  try_move: Int?,
  // When to call `tick`, if nothing is reported before then. It's none once the game is over, and
  // it's the present while there's a `try_move`.
  wake_at: Int?,
  outcome: Outcome?,
  // A restored game is paused until both players are connected. A finished game never is.
  is_paused: Bool,
}

// The answer to a call.
pub data Update {
  effect: Effect,
  // This is true in exactly one update of a finished game, so record the result then. That may be
  // a refusal, if a report comes after time has run out.
  just_ended: Bool,
  status: Status,
}
