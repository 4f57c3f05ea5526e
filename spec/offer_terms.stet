// Terms for claims about offers of a draw and requests for a takeback.

import /arbiter { Game }
import /src/chess { Side }
import /src/messages { Action, Effect, Offer, OfferKind }

// **Consent.** An offer is never extended, and its id is never used again.
pub spec fn renews_no_offer(before: Game, after: Game) -> Bool {
  opaque
  after.offers.made >= before.offers.made and every maker: Side, kind: OfferKind {
    if after.offers.get(maker, kind) is some(offer) and before.offers.get(maker, kind) != offer {
      offer.id > before.offers.made
        and offer.expires_at == after.clocks.now + after.settings.offer_lifetime_ms
    }
  }
}

// Returns an offer from before a call, unless time, play or the end of the game has overtaken it.
spec fn unless_lapsed(
  effect: Effect,
  before: Game,
  after: Game,
  maker: Side,
  kind: OfferKind,
) -> Offer? {
  offer = before.offers.get(maker, kind) else return none
  is_overtaken = match effect {
    :moved(charge) => if kind is :draw { charge.player != maker } else { charge.player == maker }
    :took_back(_) => true
    :noted | :refused(_) => false
  }

  if is_overtaken or after.phase is :over(_) or offer.expires_at <= after.clocks.now { return none }

  offer
}

pub spec fn only_lapses_offers(effect: Effect, before: Game, after: Game) -> Bool {
  opaque
  every maker: Side, kind: OfferKind {
    after.offers.get(maker, kind) == unless_lapsed(effect, before, after, maker, kind)
  }
}

// An action offers a draw in this turn, or asks to take back the sender's latest move.
spec fn is_offer(game: Game, player: Side, action: Action, kind: OfferKind) -> Bool {
  if game.phase is :paused(_) { return false }
  plies = game.clocks.past.size
  match kind {
    :draw => action == :offer_draw(game.clocks.turn())
    :takeback => action is :offer_takeback(turn)
      and turn.takebacks == game.clocks.takebacks
      and turn.player() == player
      and max(plies - 2, 0) <= turn.ply < plies
  }
}

// An offer is opened by its maker, and stays open until it lapses or the opponent declines it.
pub spec fn keeps_offers(
  effect: Effect,
  before: Game,
  after: Game,
  player: Side,
  action: Action,
) -> Bool {
  opaque
  every maker: Side, kind: OfferKind {
    left = unless_lapsed(effect, before, after, maker, kind)
    has = after.offers.get(maker, kind)
    if left is some(offer) {
      if player != maker and action == :decline(offer.id) { has is none } else { has == offer }
    } else if player == maker
        and is_offer(before, player, action, kind)
        and after.phase is not :over(_) {
      // The count of offers has no room left after 2^56 of them.
      (has is not none) == (before.offers.made < 1 << 56)
    } else {
      has is none
    }
  }
}
