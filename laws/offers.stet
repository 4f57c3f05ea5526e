// Laws about agreed draws and takebacks.

import /arbiter { Game }
import /spec/clock_terms { time_at_start }
import /src/chess { Side }
import /src/messages { Action, Move, Offer, OfferKind }

// **Consent.** While my opponent has offered nothing, no report of mine agrees a draw, takes a move
// back or makes an offer in their name.
pub fn nobody_agrees_alone(take game: Game, now: Int, player: Side, action: Action) -> Bool {
  claim result

  before = game.status()
  offered = before.players.of(player.opponent()).offers
  if before.outcome is not none { return true }

  update = game.report(now, player, action)
  offers = update.status.players.of(player.opponent()).offers
  if offered.draw is none {
    if update.status.outcome?.ending == :agreement or offers.draw is not none { return false }
  }

  offered.takeback is not none or (update.effect is not :took_back(_) and offers.takeback is none)
}

// **Consent.** Accepting anything but an open offer is refused, and leaves the game just as
// it would have been if the player had said nothing.
pub fn late_acceptance_does_nothing(take game: Game, now: Int, player: Side, id: Int) -> Bool {
  claim result

  offers = game.status().players.of(player.opponent()).offers
  if is_open(offers.draw, id, now) or is_open(offers.takeback, id, now) { return true }

  var silent = copy game
  _ = silent.tick(now)
  game.report(now, player, :accept(id)).effect is :refused(_) and game == silent
}

fn is_open(offer: Offer?, id: Int, now: Int) -> Bool {
  offer is some(open) and open.id == id and now < open.expires_at
}

// Accepting an open offer in time does what was offered. A takeback shows both clocks as they were
// when the asker's last turn began.
pub fn timely_acceptance_counts(
  take game: Game,
  now: Int,
  player: Side,
  kind: OfferKind,
) -> ProofOnly<Bool> {
  claim result

  offer = game.status().players.of(player.opponent()).offers.of(kind) else return proof_only(true)
  var silent = copy game
  waited = silent.tick(now)
  is_in_time = waited.effect is :noted and not waited.just_ended and now < offer.expires_at

  // The count of takebacks has no room left after 2^56 of them.
  if not is_in_time or Size.of(game.clocks.takebacks + 1) is none { return proof_only(true) }

  status = game.report(now, player, :accept(offer.id)).status
  if kind is :draw { return proof_only(status.outcome?.score == :draw) }

  ply = waited.status.turn.ply - if waited.status.to_move == player { 1 } else { 2 }
  position = silent.clocks.past[ply]
  proof_only(
    status.turn.ply == ply and status.outcome is none and every side: Side {
      status.players.of(side).clock_ms == time_at_start(position, side)
    }
  )
}

// **Takeback.** After a move, a request, any report of the opponent's and a takeback, both players
// see the very clocks and allowances that they saw as that move's turn began. That's so even if
// either gave time before the move.
pub fn a_takeback_shows_the_old_clocks(
  take game: Game,
  times: [Int; 5],
  giver: Side,
  gift: Int?,
  move: Move,
  reply: Action,
  id: Int,
) -> Bool {
  claim result

  before = game.status()
  player = before.to_move
  is_start_of_turn =
    game.clocks.now == game.clocks.turn_began and game.clocks.current.before_gifts is none
  if not is_start_of_turn { return true }

  if gift is some(amount) { _ = game.report(times[0], giver, :give_time(amount)) }
  if game.report(times[1], player, :move(move)).effect is not :moved(_) { return true }
  _ = game.report(times[2], player, :offer_takeback(before.turn))
  if game.report(times[3], player.opponent(), reply).effect is :took_back(_) { return true }

  update = game.report(times[4], player.opponent(), :accept(id))
  if update.effect is not :took_back(_) { return true }

  after = update.status
  after.turn.ply == before.turn.ply and Side.all.all(side => {
    after.players.of(side).clock_ms == before.players.of(side).clock_ms
      and after.players.of(side).allowance_ms == before.players.of(side).allowance_ms
  })
}
