// The offers that are open. An id is never used twice, so an answer that was delayed can't be taken
// for an answer to a later offer.

import ./chess { Both, Side }
import ./messages { Offer, OfferKind, OpenOffers, Refusal }
import ./settings { Millis }

pub type Offers {
  pub readonly open: Both<OpenOffers> = Both { white: OpenOffers {}, black: OpenOffers {} },
  // How many offers have been made, which is also the id of the latest.
  pub readonly made: Size = 0,
}
  claim every maker: Side, kind: OfferKind {
    if @get(maker, kind) is some(offer) { offer.id <= @made }
  }

  claim every maker: Side {
    if @get(maker, :draw) is some(draw) { @get(maker, :takeback)?.id != draw.id }
  }

pub fn Offers.new() -> Offers { Offers {} }

// Open offers lapse in a restart, but their ids stay used.
pub fn Offers.after_restart(made: Size) -> Offers { Offers { made } }

pub fn Offers.get(self, maker: Side, kind: OfferKind) -> Offer? { @open.of(maker).of(kind) }

// Returns the kind of a player's open offer that has this id.
pub fn Offers.find(self, maker: Side, id: Int) -> OfferKind? {
  if @get(maker, :draw)?.id == id { return :draw }
  if @get(maker, :takeback)?.id == id { return :takeback }
  none
}

// Returns when the next open offer expires, or `otherwise` if that's sooner.
pub fn Offers.next_expiry(self, otherwise: Int) -> Int {
  var soonest = otherwise
  for offer in [@open.white.draw, @open.white.takeback, @open.black.draw, @open.black.takeback] {
    if offer is some(open) { soonest = min(soonest, open.expires_at) }
  }

  soonest
}

pub fn Offers.make(edit self, maker: Side, kind: OfferKind, now: Millis, lifetime: Millis)
    fails Refusal {
  if @get(maker, kind) is not none { fail :already_offered }
  @made = Size.of(@made + 1) else fail :out_of_range
  @open.of(maker).set(kind, Offer { id: @made, expires_at: now + lifetime })
}

pub fn Offers.close(edit self, maker: Side, kind: OfferKind) { @open.of(maker).set(kind, none) }

pub fn Offers.close_all(edit self) { @open = Both { white: OpenOffers {}, black: OpenOffers {} } }

pub fn Offers.expire(edit self, now: Millis) {
  @open = Both { white: unexpired(@open.white, now), black: unexpired(@open.black, now) }
}

pub fn Offers.lapse_after_move(edit self, mover: Side) {
  // As over the board, a player who moves has declined the opponent's offer of a draw.
  @close(mover.opponent(), :draw)

  // A takeback is of the asker's latest move, so it would now undo the wrong one.
  @close(mover, :takeback)
}

fn unexpired(open: OpenOffers, now: Millis) -> OpenOffers {
  OpenOffers { draw: unless_expired(open.draw, now), takeback: unless_expired(open.takeback, now) }
}

fn unless_expired(offer: Offer?, now: Millis) -> Offer? {
  if offer is some(open) and now < open.expires_at { offer } else { none }
}
