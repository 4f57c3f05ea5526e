// The terms that the claims in arbiter.stet are written in. None of this runs.

import /arbiter { Game }
import ./chess { Side }
import ./clocks { Clocks, Position }
import ./messages { Action, Charge, Effect, Offer, OfferKind, QueuedMove }
import ./results { is_up_to_date }
import ./settings { Settings, max_millis }

// What holds of every call that edits a game. Each export claims it, and test/header.sh checks that
// none is left out. A `claim every pub method` would do both, but the C header lists that kind of
// claim as not proved even when it is.
pub spec fn keeps_standing_rules(before: Game, after: Game) -> Bool {
  (before.outcome is none or identical(after, before))
    and after.settings == before.settings
    and renews_no_offer(before, after)
    and (is_up_to_date(after) or not is_up_to_date(before))
}

// An offer is never extended, and its id is never used again.
spec fn renews_no_offer(before: Game, after: Game) -> Bool {
  opaque
  after.offers.made >= before.offers.made and every maker: Side, kind: OfferKind {
    if after.offers.get(maker, kind) is some(offer) and before.offers.get(maker, kind) != offer {
      offer.id > before.offers.made
        and offer.expires_at == after.clocks.now + after.settings.offer_lifetime_ms
    }
  }
}

pub spec fn is_in_range(settings: Settings) -> Bool {
  times = [
    settings.initial_ms,
    settings.increment_ms,
    settings.lag_allowance_ms,
    settings.lag_refill_ms,
    settings.lag_jitter_ms,
    settings.offer_lifetime_ms,
    settings.reconnect_ms,
  ]

  settings.initial_ms != 0
    and settings.offer_lifetime_ms != 0
    and every time in times { 0 <= time <= max_millis }
}

// The player to move has a queued move for this turn.
pub spec fn awaits_verdict(game: Game) -> Bool {
  game.queued.of(game.clocks.to_move())?.turn == game.clocks.turn()
}

// The game was restored, and its players haven't both been connected since. It's paused, unless it
// has ended.
pub spec fn awaits_players(game: Game) -> Bool { game.absences.wait_ends_at is not none }

// An action is one of those that a pause refuses.
pub spec fn is_barred(game: Game, action: Action) -> Bool {
  awaits_players(game)
    and action is not :ping(_) | :disconnect | :reconnect | :resign | :cancel_queued
}

// A call at `now` gets as far as running the clocks.
pub spec fn is_heard(game: Game, now: Int) -> Bool {
  game.outcome is none and not awaits_verdict(game) and game.clocks.now <= now <= max_millis
}

// A call runs the clocks to `now`, unless the game ends on the way.
pub spec fn keeps_time(effect: Effect, before: Game, after: Game, now: Int) -> Bool {
  if not is_heard(before, now) { return effect is :refused(_) and identical(after, before) }
  if after.outcome is none { return after.clocks.now == now }
  before.clocks.now <= after.clocks.now <= now
}

// A move that arrived at `now` took the clocks from `before` to `after`, and `charge` is its bill.
pub spec fn is_fair(
  charge: Charge,
  before: Clocks,
  after: Clocks,
  settings: Settings,
  now: Int,
) -> Bool {
  had = before.current.accounts.of(charge.player)
  has = after.current.accounts.of(charge.player)
  other = charge.player.opponent()

  0 <= charge.credit_ms <= had.allowance
    and has.allowance
      == min(had.allowance - charge.credit_ms + settings.lag_refill_ms, settings.lag_allowance_ms)
    and 0 <= charge.charged_ms < had.time
    and charge.charged_ms + charge.credit_ms == now - before.turn_began
    and has.time == min(had.time - charge.charged_ms + settings.increment_ms, max_millis)
    and after.current.accounts.of(other) == before.current.accounts.of(other)
    and after.turn_began == now
}

// A player who has answered a ping is never credited more than one of them, and the jitter, unless
// a restart interrupted the turn.
pub spec fn is_within_pings(charge: Charge, game: Game) -> Bool {
  opaque
  pings = game.pings.of(charge.player).recent
  game.clocks.is_interrupted
    or pings.is_empty()
    or any ping in pings { charge.credit_ms <= ping + game.settings.lag_jitter_ms }
}

// The most credit that the player to move could get.
pub spec fn most_credit(game: Game) -> Int {
  mover = game.clocks.to_move()
  allowance = game.clocks.current.accounts.of(mover).allowance
  if game.clocks.is_interrupted { return allowance }
  slowest = game.pings.of(mover).recent.max() else return allowance
  min(allowance, slowest + game.settings.lag_jitter_ms)
}

// The credit that README.md gives to a move that arrives at `now`.
pub spec fn credit_due(game: Game, now: Int, thinking: Int?) -> Int {
  opaque
  length = now - game.clocks.turn_began
  lag = if thinking is some(claimed) and claimed >= 0 {
    length - claimed
  } else {
    game.pings.of(game.clocks.to_move()).recent.min() else 0
  }

  max(0, min(lag, min(length, most_credit(game))))
}

// A player's pings are the last 8 that they answered themselves.
pub spec fn keeps_pings(
  effect: Effect,
  before: Game,
  after: Game,
  player: Side,
  action: Action,
) -> Bool {
  opaque
  every side: Side {
    had = before.pings.of(side).recent
    has = after.pings.of(side).recent
    if side == player and action is :ping(round_trip) and effect is :noted {
      has.size == min(had.size + 1, 8)
        and has[has.size - 1] == round_trip
        and has[..has.size - 1] == had[had.size + 1 - has.size..]
    } else {
      has == had
    }
  }
}

// The time that a player had as a position's turn began.
spec fn time_at_start(position: Position, player: Side) -> Int {
  if position.before_gifts is some(times) { return times.of(player) }
  position.accounts.of(player).time
}

// Two positions are of one turn, and differ at most by its gifts.
spec fn began_alike(a: Position, b: Position) -> Bool {
  a.cannot_mate == b.cannot_mate
    and a.accounts.white.allowance == b.accounts.white.allowance
    and a.accounts.black.allowance == b.accounts.black.allowance
    and time_at_start(a, :white) == time_at_start(b, :white)
    and time_at_start(a, :black) == time_at_start(b, :black)
}

// A gift adds its amount to the opponent's time. The giver's time, and the rest of the turn, stay.
pub spec fn is_exact_gift(before: Clocks, after: Clocks, giver: Side, amount: Int) -> Bool {
  had = before.current.accounts
  has = after.current.accounts

  amount >= 1
    and has.of(giver.opponent()).time == had.of(giver.opponent()).time + amount
    and has.of(giver).time == had.of(giver).time
    and began_alike(after.current, before.current)
    and after.past == before.past
    and after.takebacks == before.takebacks
    and after.turn_began == before.turn_began
    and after.is_interrupted == before.is_interrupted
}

// Apart from a gift, only a move or a takeback changes the players' accounts. A move saves its
// turn's position, and a takeback starts a saved one again as it began, with no time gone from
// either clock and none given. A pause adds nothing to the turn. An interrupted turn stays so until
// a move or a takeback, and only a restore interrupts one.
pub spec fn keeps_history(effect: Effect, game: Game, after: Clocks) -> Bool {
  before = game.clocks
  paused_for = if awaits_players(game) { after.now - before.now } else { 0 }
  is_same_turn = effect is :noted | :refused(_)
  if after.is_interrupted != (before.is_interrupted and is_same_turn) { return false }

  match effect {
    :moved(_) => after.past == before.past + [before.current]
      and after.current.before_gifts is none
      and after.takebacks == before.takebacks
    :took_back(undone) => {
      ply = before.past.size - undone
      1 <= undone <= 2
        and ply >= 0
        and began_alike(after.current, before.past[ply])
        and after.current.before_gifts is none
        and after.past == before.past[..ply]
        and after.takebacks == before.takebacks + 1
        and after.turn_began == after.now
    }
    :noted | :refused(_) => {
      after.current == before.current
        and after.past == before.past
        and after.takebacks == before.takebacks
        and after.turn_began == before.turn_began + paused_for
    }
  }
}

// Returns an offer from before a call, unless time, play or the end of the game has overtaken it.
spec fn unless_lapsed(
  effect: Effect,
  before: Game,
  after: Game,
  maker: Side,
  kind: OfferKind,
) -> Offer? {
  offer = before.offers.get(maker, kind) else return none
  is_overtaken = match effect {
    :moved(charge) => if kind is :draw { charge.player != maker } else { charge.player == maker }
    :took_back(_) => true
    :noted | :refused(_) => false
  }

  if is_overtaken or after.outcome is not none or offer.expires_at <= after.clocks.now {
    return none
  }

  offer
}

pub spec fn only_lapses_offers(effect: Effect, before: Game, after: Game) -> Bool {
  opaque
  every maker: Side, kind: OfferKind {
    after.offers.get(maker, kind) == unless_lapsed(effect, before, after, maker, kind)
  }
}

// An action offers a draw in this turn, or asks to take back the sender's latest move.
spec fn is_offer(game: Game, player: Side, action: Action, kind: OfferKind) -> Bool {
  if awaits_players(game) { return false }
  plies = game.clocks.past.size
  match kind {
    :draw => action == :offer_draw(game.clocks.turn())
    :takeback => action is :offer_takeback(turn)
      and turn.takebacks == game.clocks.takebacks
      and turn.player() == player
      and max(plies - 2, 0) <= turn.ply < plies
  }
}

// An offer is opened by its maker, and stays open until it lapses or the opponent declines it.
pub spec fn keeps_offers(
  effect: Effect,
  before: Game,
  after: Game,
  player: Side,
  action: Action,
) -> Bool {
  opaque
  every maker: Side, kind: OfferKind {
    left = unless_lapsed(effect, before, after, maker, kind)
    has = after.offers.get(maker, kind)
    if left is some(offer) {
      if player != maker and action == :decline(offer.id) { has is none } else { has == offer }
    } else if player == maker and is_offer(before, player, action, kind) and after.outcome is none {
      // The count of offers has no room left after 2^56 of them.
      (has is not none) == (before.offers.made < 1 << 56)
    } else {
      has is none
    }
  }
}

// A report shows that its sender is connected.
pub spec fn is_sign_of_life(effect: Effect, action: Action) -> Bool {
  effect is :moved(_) or (effect is :noted and action is :ping(_) | :reconnect)
}

// A player is away from when they're first reported gone until their next sign of life. In a pause
// they have until the wait ends, if that's longer than usual. A pause lasts until both are back.
pub spec fn keeps_absences(
  effect: Effect,
  before: Game,
  after: Game,
  player: Side,
  action: Action,
) -> Bool {
  opaque
  wait_ends_at = before.absences.wait_ends_at
  usual = after.clocks.now + after.settings.reconnect_ms
  are_both_back = after.absences.due_back.white is none and after.absences.due_back.black is none
  if after.absences.wait_ends_at != (if are_both_back { none } else { wait_ends_at }) {
    return false
  }

  every side: Side {
    had = before.absences.due_back.of(side)
    has = after.absences.due_back.of(side)
    if side == player and is_sign_of_life(effect, action) {
      has is none
    } else if side == player and effect is :noted and action is :disconnect and had is none {
      has is some(due) and due == max(usual, wait_ends_at else 0)
    } else {
      has == had
    }
  }
}

// A move is for the sender's next turn, which may be this one.
spec fn is_for_next_turn(game: Game, player: Side, move: QueuedMove) -> Bool {
  plies = game.clocks.past.size
  move.turn.takebacks == game.clocks.takebacks
    and move.turn.player() == player
    and plies <= move.turn.ply <= plies + 1
}

// A queued move stays until its own player replaces it, cancels it or asks for a takeback, or until
// a takeback or the end of the game.
pub spec fn keeps_queued(
  effect: Effect,
  before: Game,
  after: Game,
  player: Side,
  action: Action,
) -> Bool {
  opaque
  every side: Side {
    has = after.queued.of(side)
    if after.outcome is not none or effect is :took_back(_) {
      has is none
    } else if side != player or is_barred(before, action) {
      has == before.queued.of(side)
    } else {
      match action {
        :queue_move(move) if is_for_next_turn(before, player, move) => has == move
        :cancel_queued => has is none
        :offer_takeback(_) if effect is :noted => has is none
        else => has == before.queued.of(side)
      }
    }
  }
}

// A pause refuses just what it bars. Beyond that, the other actions are left out because the claims
// on offers, queued moves and results already say what each must do.
pub spec fn takes_what_is_valid(
  effect: Effect,
  game: Game,
  now: Int,
  player: Side,
  action: Action,
) -> Bool {
  opaque
  if is_barred(game, action) { return effect == :refused(:paused) }
  if effect == :refused(:paused) { return false }

  match action {
    :move(move) => {
      charged = now - game.clocks.turn_began - credit_due(game, now, move.thinking_ms)
      left = game.clocks.current.accounts.of(player).time - charged
      is_valid = move.turn == game.clocks.turn()
        and player == game.clocks.to_move()
        and move.verdict is not :illegal
        and left > 0
      (effect is :moved(_)) == is_valid
    }
    :ping(round_trip) => (effect is :noted) == (0 <= round_trip <= max_millis)
    :disconnect | :reconnect => effect is :noted
    :give_time(amount) => {
      time = game.clocks.current.accounts.of(player.opponent()).time
      if amount >= 1 and time + amount <= max_millis {
        effect is :noted
      } else {
        effect == :refused(:out_of_range)
      }
    }
    else => true
  }
}
