// A slow, plain arbiter, written from the rules in README.md. It works out the clocks from the
// lists of moves and gifts, and has no deadlines, since it looks at every millisecond in turn.

import /src/chess { Ending, Outcome, Score, Side, Verdict }
import /src/messages { Action, Charge, Effect, Move, Offer, OfferKind, QueuedMove, Turn }
import /src/settings { Settings }

data Played { charge: Charge, verdict: Verdict }
data Gift { receiver: Side, ms: Int, ply: Int }
data Proposal { maker: Side, kind: OfferKind, offer: Offer, ply: Int }

pub data Model {
  settings: Settings,
  now: Int = 0,
  elapsed: Int = 0,
  takebacks: Int = 0,
  offers_made: Int = 0,
  moves: List<Played> = [],
  gifts: List<Gift> = [],
  pings: List<(Side, Int)> = [],
  proposals: List<Proposal> = [],
  queued: Map<Side, QueuedMove> = Map(),
  due_back: Map<Side, Int> = Map(),
  is_paused: Bool = false,
  wait_ends_at: Int = 0,
  // The turn in which the game was last saved. A move or a takeback leads to another.
  interrupted: Turn? = none,
  outcome: Outcome? = none,
}

fn side_at(ply: Int) -> Side { Side.all[ply % 2] }
fn other(side: Side) -> Side { Side.all[1 - Int(side)] }

fn win(side: Side) -> Score {
  if side is :white { :white_wins } else { :black_wins }
}

pub fn Model.turn(self) -> Turn { Turn { ply: @moves.size, takebacks: @takebacks } }
pub fn Model.mover(self) -> Side { side_at(@moves.size) }

pub fn Model.try_move(self) -> Int? { @queued.get(@mover())?.code }

pub fn Model.offer(self, maker: Side, kind: OfferKind) -> Offer? {
  @proposals.first_where(open => open.maker == maker and open.kind == kind)?.offer
}

fn Model.charges(self, side: Side) -> List<Charge> {
  @moves.map(move => move.charge).filter(charge => charge.player == side)
}

fn Model.time(self, side: Side) -> Int {
  @settings.initial_ms
    + @charges(side).sum(charge => @settings.increment_ms - charge.charged_ms)
    + @gifts.filter(gift => gift.receiver == side).sum(gift => gift.ms)
}

pub fn Model.clock(self, side: Side) -> Int {
  max(@time(side) - if side == @mover() { @elapsed } else { 0 }, 0)
}

pub fn Model.allowance(self, side: Side) -> Int {
  var left = @settings.lag_allowance_ms
  for charge in @charges(side) {
    left = min(left - charge.credit_ms + @settings.lag_refill_ms, @settings.lag_allowance_ms)
  }

  left
}

fn Model.credit(self, thinking: Int?) -> Int {
  all_pings = @pings.filter(ping => ping.0 == @mover()).map(ping => ping.1)
  pings = all_pings.last_items(8)
  wanted = if thinking is some(ms) and ms >= 0 { @elapsed - ms } else { pings.min() else 0 }
  ignores_pings = pings.is_empty() or @interrupted == @turn()

  var credit = 0
  while credit < wanted
      and credit < @elapsed
      and credit < @allowance(@mover())
      and (ignores_pings or pings.any(ping => credit < ping + @settings.lag_jitter_ms)) {
    credit += 1
  }

  credit
}

fn Model.end(edit self, score: Score, ending: Ending) {
  @outcome = Outcome { score, ending }
  @is_paused = false
  @proposals.clear()
  @queued.clear()
}

fn Model.lose(edit self, side: Side, ending: Ending) {
  harmless: Verdict = if side is :white { :black_cannot_mate } else { :white_cannot_mate }
  @end(if @moves.last()?.verdict == harmless { :draw } else { win(other(side)) }, ending)
}

fn Model.look(edit self) {
  if @outcome is not none { return }
  @proposals.retain(open => @now < open.offer.expires_at)
  if @due_back.is_empty() { @is_paused = false }

  overdue = @due_back.count((_, due) => @now >= due)
  if not @is_paused and @elapsed - @credit(0) >= @time(@mover()) {
    @lose(@mover(), :timeout)
  } else if overdue == 2 {
    @end(:no_contest, :abandonment)
  } else if overdue == 1 and @due_back.size == 1 {
    @lose(@due_back.keys()[0], :abandonment)
  }
}

pub fn Model.wait_until(edit self, now: Int) {
  while @outcome is none and @now < now {
    @now += 1
    if not @is_paused { @elapsed += 1 }
    @look()
  }
}

pub fn Model.restart(edit self, now: Int, wait: Int) {
  @now = now
  @is_paused = true
  @interrupted = @turn()
  @wait_ends_at = now + wait
  for side in Side.all { @due_back[side] = @wait_ends_at }
  @proposals.clear()
}

pub fn Model.judge(edit self, verdict: Verdict) -> Effect {
  _ = @queued.swap_remove(@mover())
  @move(@mover(), Move { turn: @turn(), verdict, thinking_ms: 0 })
}

pub fn Model.report(edit self, now: Int, side: Side, action: Action) -> Effect {
  @wait_until(now)
  if @outcome is not none { return :refused(:game_over) }
  if @is_paused and action is not :ping(_) | :disconnect | :reconnect | :resign | :cancel_queued {
    return :refused(:paused)
  }

  effect = @act(side, action)
  if effect is :moved(_) or action is :ping(_) { _ = @due_back.swap_remove(side) }
  @look()
  effect
}

fn Model.act(edit self, side: Side, action: Action) -> Effect {
  plies = @moves.size
  match action {
    :move(move) => return @move(side, move)
    :queue_move(move) => {
      if not @is_turn(move.turn, side, plies, plies + 1) { return :refused(:wrong_turn) }
      @queued[side] = move
    }
    :cancel_queued => if @queued.swap_remove(side) is none { return :refused(:nothing_queued) }
    :ping(ms) => @pings.push((side, ms))
    :offer_draw(turn) => {
      if turn != @turn() { return :refused(:wrong_turn) }
      if @offer(other(side), :draw) is none { return @propose(side, :draw, turn.ply) }
      @end(:draw, :agreement)
    }
    :offer_takeback(turn) => {
      if not @is_turn(turn, side, max(plies - 2, 0), plies - 1) { return :refused(:wrong_turn) }
      return @propose(side, :takeback, turn.ply)
    }
    :accept(id) | :decline(id) => {
      at = @proposals.find_where(open => open.offer.id == id and open.maker != side)
        else return :refused(:no_such_offer)
      proposal = @proposals.remove(at)
      if action is :accept(_) { return @agree(proposal) }
    }
    :disconnect => {
      usual = @now + @settings.reconnect_ms
      _ = @due_back.get_or_insert(side, if @is_paused { max(usual, @wait_ends_at) } else { usual })
    }
    :reconnect => _ = @due_back.swap_remove(side)
    :resign => @lose(side, :resignation)
    :claim_draw => @end(:draw, :drawn_by_rule)
    :give_time(ms) => {
      if ms < 1 or ms > 1_000_000_000_000_000 - @time(other(side)) {
        return :refused(:out_of_range)
      }

      @gifts.push(Gift { receiver: other(side), ms, ply: plies })
    }
  }

  :noted
}

fn Model.is_turn(self, turn: Turn, side: Side, first: Int, last: Int) -> Bool {
  turn.takebacks == @takebacks and first <= turn.ply <= last and side_at(turn.ply) == side
}

fn Model.move(edit self, player: Side, move: Move) -> Effect {
  if not @is_turn(move.turn, player, @moves.size, @moves.size) { return :refused(:wrong_turn) }
  if move.verdict is :illegal { return :refused(:illegal_move) }

  credit_ms = @credit(move.thinking_ms)
  charge = Charge { player, charged_ms: @elapsed - credit_ms, credit_ms }
  if charge.charged_ms >= @time(player) {
    @lose(player, :timeout)
    return :refused(:game_over)
  }

  @moves.push(Played { charge, verdict: move.verdict })
  @elapsed = 0
  @proposals.retain(open => (open.maker == player) == (open.kind is :draw))
  if move.verdict is :checkmate { @end(win(player), :checkmate) }
  if move.verdict is :drawn { @end(:draw, :drawn_by_rule) }
  :moved(charge)
}

fn Model.propose(edit self, maker: Side, kind: OfferKind, ply: Int) -> Effect {
  if @offer(maker, kind) is not none { return :refused(:already_offered) }
  @offers_made += 1
  offer = Offer { id: @offers_made, expires_at: @now + @settings.offer_lifetime_ms }
  @proposals.push(Proposal { maker, kind, offer, ply })
  if kind is :takeback { _ = @queued.swap_remove(maker) }
  :noted
}

fn Model.agree(edit self, proposal: Proposal) -> Effect {
  if proposal.kind is :draw {
    @end(:draw, :agreement)
    return :noted
  }

  undone = @moves.size - proposal.ply
  @moves.truncate(proposal.ply)
  @gifts.retain(gift => gift.ply < proposal.ply)
  @takebacks += 1
  @elapsed = 0
  @proposals.clear()
  @queued.clear()
  :took_back(undone)
}
