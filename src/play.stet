// The rules of play: what each action does to a game.

part of arbiter

fn Game.act(edit self, player: Side, action: Action) -> Effect fails Refusal {
  // Time may have ended the game just before the report came.
  if @is_over() { fail :game_over }
  if @is_paused() and not action.counts_in_a_pause() { fail :paused }

  effect = match action {
    :move(move) => @play_sent(player, move)
    :queue_move(move) => @queue(player, move)
    :cancel_queued => @cancel_queued(player)
    :ping(round_trip) => @note_ping(player, round_trip)
    :offer_draw(turn) => @offer_draw(player, turn)
    :offer_takeback(turn) => @offer_takeback(player, turn)
    :accept(id) => @accept(player, id)
    :decline(id) => @decline(player, id)
    :disconnect => @disconnect(player)
    :reconnect => @reconnect(player)
    :resign => @resign(player)
    :claim_draw => @claim_draw()
    :give_time(amount) => @give_time(player, amount)
  }

  // A fast ping can make the flag due, and a player who comes back can find the other overdue.
  if not @is_over() { @end_if_due(@deadline()) }
  effect
}

// Unlike a queued move, one that's sent in its own turn shows that its player is there.
fn Game.play_sent(edit self, player: Side, move: Move) -> Effect fails Refusal {
  effect = @play(player, move)
  @mark_present(player)
  effect
}

fn Game.play(edit self, player: Side, move: Move) -> Effect fails Refusal {
  if move.turn != @clocks.turn() or player != @clocks.to_move() { fail :wrong_turn }
  if move.verdict is :illegal { fail :illegal_move }

  lag = @pings.of(player).apparent_lag(@clocks.elapsed(), move.thinking_ms)
  credit = min(lag, @credit_limit())
  charge = @clocks.press(@settings, credit, move.verdict.cannot_mate()) else {
    @finish(@loss_for(player, :timeout))
    fail :game_over
  }

  @offers.lapse_after_move(player)
  if move.verdict is :checkmate { @finish(win_for(player, :checkmate)) }
  if move.verdict is :drawn { @finish(Outcome { score: :draw, ending: :drawn_by_rule }) }
  :moved(charge)
}

// Returns the most credit that the next move can get. The allowance always limits it. So do any
// pings, except in an interrupted turn, which has a second round trip that no ping accounts for.
fn Game.credit_limit(self) -> Millis {
  allowance = @clocks.mover_account().allowance
  if @clocks.is_interrupted { return allowance }
  slowest = @pings.of(@clocks.to_move()).slowest() else return allowance
  min(slowest + @settings.lag_jitter_ms, allowance)
}

// A move that's meant for this very turn crossed the opponent's in transit, and is due at once.
fn Game.queue(edit self, player: Side, move: QueuedMove) -> Effect fails Refusal {
  if move.turn != @clocks.next_turn_of(player) { fail :wrong_turn }
  @queued.of(player) = move
  :noted
}

fn Game.cancel_queued(edit self, player: Side) -> Effect fails Refusal {
  if @queued.of(player).take() is none { fail :nothing_queued }
  :noted
}

// Returns the queued move whose turn has come, if there is one.
fn Game.due_move(self) -> QueuedMove? {
  move = try @queued.of(@clocks.to_move())
  if move.turn == @clocks.turn() { move } else { none }
}

// The move was chosen before its turn began, so it took no thinking. If it arrived late, the wait
// was lag, which has the same limits as any other.
fn Game.play_queued(edit self, verdict: Verdict) -> Effect fails Refusal {
  move = @due_move() else fail :nothing_queued
  player = @clocks.to_move()
  @queued.of(player) = none
  @play(player, Move { turn: move.turn, verdict, thinking_ms: 0 })
}

// An offer that crossed the opponent's move is refused. It would have lapsed had it come first, and
// that move may be a blunder which the player hasn't seen.
fn Game.offer_draw(edit self, player: Side, turn: Turn) -> Effect fails Refusal {
  proved require @phase is :playing

  if turn != @clocks.turn() { fail :wrong_turn }

  if @offers.get(player.opponent(), :draw) is not none {
    @finish(Outcome { score: :draw, ending: :agreement })
  } else {
    @offers.make(player, :draw, @clocks.now, @settings.offer_lifetime_ms)
  }

  :noted
}

// It makes no difference whether the opponent's reply got here first, since the move that's to be
// undone is the same.
fn Game.offer_takeback(edit self, player: Side, turn: Turn) -> Effect fails Refusal {
  proved require @phase is :playing

  if turn != @clocks.last_turn_of(player) or not @clocks.has_moved(player) { fail :wrong_turn }
  @offers.make(player, :takeback, @clocks.now, @settings.offer_lifetime_ms)

  // Otherwise the opponent's reply would set off the queued move, and that would end the offer.
  @queued.of(player) = none
  :noted
}

// Returns the kind of the offer that a player is answering.
fn Game.offer_to(self, player: Side, id: Int) -> OfferKind fails Refusal {
  @offers.find(player.opponent(), id) else fail :no_such_offer
}

fn Game.accept(edit self, player: Side, id: Int) -> Effect fails Refusal {
  match @offer_to(player, id) {
    :draw => {
      @finish(Outcome { score: :draw, ending: :agreement })
      :noted
    }
    :takeback => {
      undone = @clocks.take_back(player.opponent())
      drop_pending(edit @offers, edit @queued)
      :took_back(undone)
    }
  }
}

fn Game.decline(edit self, player: Side, id: Int) -> Effect fails Refusal {
  @offers.close(player.opponent(), @offer_to(player, id))
  :noted
}

fn Game.give_time(edit self, giver: Side, amount: Int) -> Effect fails Refusal {
  @clocks.add_time(giver.opponent(), amount)
  :noted
}

fn Game.resign(edit self, player: Side) -> Effect {
  @finish(@loss_for(player, :resignation))
  :noted
}

fn Game.claim_draw(edit self) -> Effect {
  @finish(Outcome { score: :draw, ending: :drawn_by_rule })
  :noted
}

fn Game.note_ping(edit self, player: Side, round_trip: Int) -> Effect fails Refusal {
  @pings.of(player).record(Millis.of(round_trip) else fail :out_of_range)
  @mark_present(player)
  :noted
}

// Coming back early in a pause never leaves a player with less time than staying away would have.
fn Game.disconnect(edit self, player: Side) -> Effect {
  usual = @clocks.now + @settings.reconnect_ms
  due = if @phase is :paused(wait_ends_at) { max(usual, wait_ends_at) } else { usual }
  @absences.begin(player, due)
  :noted
}

fn Game.reconnect(edit self, player: Side) -> Effect {
  @mark_present(player)
  :noted
}

fn Game.mark_present(edit self, player: Side) {
  if @is_paused() and not @absences.is_away(player.opponent()) { @phase = :playing }
  @absences.end(player)
}
