// Runs both clocks of an online chess game. The server keeps the connections and the board, and
// reports what happens, with the time on its own monotonic clock in milliseconds.

// A panic would abort the server, and every game on it.
must not panic

import ./spec/absence_terms { keeps_absences }
import ./spec/call_terms {
  brings_no_news, is_heard, is_in_range, is_played_fairly, is_sound, keeps_standing_rules,
  keeps_time, takes_what_is_valid,
}
import ./spec/clock_terms { is_exact_gift, keeps_history }
import ./spec/lag_terms { keeps_pings }
import ./spec/offer_terms { keeps_offers }
import ./spec/queue_terms { awaits_verdict, keeps_queued }
import ./spec/result_terms {
  has_right_result, is_up_to_date, outcome_of, ran_out, result_by_time, result_of_move,
}
import ./src/absences { Absences }
import ./src/audit
import ./src/chess { Both, Ending, Outcome, Side, Verdict, forfeit_by, win_for }
import ./src/clocks { Account, Clocks }
import ./src/lag { Pings }
import ./src/messages {
  Action, Effect, Move, OfferKind, PlayerStatus, QueuedMove, Refusal, RestoreError, Status, Turn,
  Update,
}
import ./src/offers { Offers }
import ./src/saved { Finish, Saved }
import ./src/settings { Millis, Settings, ValidSettings, max_millis }

pub type Phase =
  | playing
  // A restored game's clocks stand still until both players are connected at once. This holds the
  // time at which the restore's wait for them ends.
  | paused(Int)
  | over(Outcome)

// One game. Calls on it must not overlap, but separate games share nothing.
pub type Game {
  pub readonly settings: ValidSettings,
  pub readonly clocks: Clocks,
  pub readonly pings: Both<Pings> = Both { white: Pings(), black: Pings() },
  // Both players can have one at once, when the mover's crossed the opponent's move in transit.
  pub readonly queued: Both<QueuedMove?> = Both { white: none, black: none },
  pub readonly offers: Offers = Offers(),
  pub readonly absences: Absences = Absences {},
  pub readonly phase: Phase = :playing,
}
  // A player who's asking for a takeback has a move to take back.
  claim every player: Side {
    if @offers.get(player, :takeback) is not none { @clocks.has_moved(player) }
  }

  // An open offer hasn't expired.
  claim every maker: Side, kind: OfferKind {
    if @offers.get(maker, kind) is some(offer) { @clocks.now < offer.expires_at }
  }

  // No offer is open in a pause, or after the end.
  claim every maker: Side, kind: OfferKind {
    if @offers.get(maker, kind) is not none { @phase is :playing }
  }

  // A paused game is waiting for someone.
  claim if @phase is :paused(_) {
    @absences.due_back.white is not none or @absences.due_back.black is not none
  }

  // A player's queued move is for one of their own turns.
  claim every player: Side {
    if @queued.of(player) is some(move) { move.turn.player() == player }
  }

// Begins a game, and starts White's clock. Returns none if a setting or `now` is out of range.
export fn Game.new(settings: Settings, now: Int) -> Game? {
  claim (result is not none) == (is_in_range(settings) and 0 <= now <= max_millis)
  claim if result is some(game) { game.clocks.turn_began == now and game.clocks.now == now }
  claim if result is some(game) { is_sound(game) }
  claim if result is some(game) {
    game.settings == settings
      and game.phase is :playing
      and game.clocks.past.is_empty()
      and game.clocks.takebacks == 0
      and not game.clocks.is_interrupted
      and game.clocks.current.cannot_mate is none
      and game.clocks.current.before_gifts is none
      and every player: Side { game.pings.of(player).recent.is_empty() }
      and every player: Side { game.queued.of(player) is none }
      and every player: Side { game.absences.due_back.of(player) is none }
      and every maker: Side, kind: OfferKind { game.offers.get(maker, kind) is none }
      and every player: Side {
        game.clocks.current.accounts.of(player)
          == Account { time: settings.initial_ms, allowance: settings.lag_allowance_ms }
      }
  }

  valid = try ValidSettings.of(settings)
  Game { settings: valid, clocks: Clocks(valid, try Millis.of(now)) }
}

// Carries on a saved game, at `now` on the new server's clock. Unless it had finished, it's paused,
// and both players have `wait_ms` to come back, which is from 1 to `max_millis`.
export fn Game.restore(bytes: [u8], now: Int, wait_ms: Int) -> Game fails RestoreError {
  claim (fails :bad_numbers) == (now < 0 or now > max_millis or wait_ms < 1 or wait_ms > max_millis)

  // **Forged saves.** Whatever the bytes, the game is one that the other claims can rely on.
  claim if succeeds { is_sound(result) }

  // No forger can give a player more allowance than the settings do, even by way of a takeback.
  claim if succeeds {
    every position in result.clocks.past + [result.clocks.current] {
      max(position.accounts.white.allowance, position.accounts.black.allowance)
        <= result.settings.lag_allowance_ms
    }
  }

  // A game that's still on waits for both players, and no game has an open offer.
  claim if succeeds {
    result.clocks.now == now
      and result.phase is not :playing
      and every maker: Side, kind: OfferKind { result.offers.get(maker, kind) is none }
  }

  // Both are due back when the wait ends, and the game remembers that time for one who drops again.
  claim if succeeds and result.phase is :paused(end) {
    end == now + wait_ms and every player: Side {
      result.absences.due_back.of(player) is some(due) and due == now + wait_ms
    }
  }

  // **Restart.** The turn in which the game was saved is the interrupted one.
  claim if succeeds { result.clocks.is_interrupted }

  if not (0 <= now <= max_millis and 1 <= wait_ms <= max_millis) { fail :bad_numbers }
  saved = Saved.from_bytes(bytes) else fail :bad_bytes

  wait_ends_at = now + wait_ms
  (phase, due_back) = if saved.finish is some(finish) {
    (Phase.over(finish.outcome), finish.due_back)
  } else {
    (Phase.paused(wait_ends_at), Both<Int?> { white: wait_ends_at, black: wait_ends_at })
  }

  game = Game {
    settings: saved.settings,
    clocks: Clocks.after_restart(saved, now) else fail :bad_bytes,
    pings: saved.pings,
    queued: saved.queued,
    offers: Offers.after_restart(saved.offers_made),
    absences: Absences { due_back },
    phase,
  }

  if not audit.passes(game) { fail :bad_bytes }
  game
}

// Reports something that reached the server at `now`. Whatever was due by then happens first, so
// a late `tick` changes no result.
export fn Game.report(edit self, now: Int, player: Side, action: Action) -> Update {
  claim keeps_standing_rules(old self, self, result)
  claim keeps_time(result.effect, old self, self, now)

  // **Credit** and **Charge.** Whatever a client claims, its move is charged by the rules.
  claim if result.effect is :moved(charge) {
    action is :move(move)
      and is_played_fairly(charge, old self, self, now, move.verdict, move.thinking_ms)
  }

  claim keeps_pings(result.effect, old self, self, player, action)

  // **Gifts** and **Takeback.** Only a gift, a move or a takeback changes anyone's time.
  claim if action is :give_time(amount) and result.effect is not :refused(_) {
    result.effect is :noted and is_exact_gift(old @clocks, @clocks, player, amount)
  } else {
    keeps_history(result.effect, old self, @clocks)
  }

  // **Takeback.** It needs both players' consent, and goes back to the turn of the one who asked.
  claim if result.effect is :took_back(_) {
    old @offers.get(player.opponent(), :takeback) is some(offer)
      and action == :accept(offer.id)
      and @clocks.to_move() == player.opponent()
  }

  // **Consent.** Only a player can open their own offer.
  claim if is_heard(old self, now) { keeps_offers(result.effect, old self, self, player, action) }
  claim action is :offer_draw(_) | :offer_takeback(_) or @offers.made == old @offers.made

  // **Presence.** Only a player can begin or end their own absence.
  claim keeps_absences(result.effect, old self, self, player, action)

  // **Right position.** A move is played or queued only as its own player sent it.
  claim if result.effect is :moved(charge) {
    action is :move(move)
      and move.turn == old @clocks.turn()
      and move.turn.player() == player
      and charge.player == player
  }

  claim every side: Side {
    if @queued.of(side) is some(queued) and old @queued.of(side) != queued {
      action == :queue_move(queued) and side == player
    }
  }

  // **Queued moves.** One that's for the right turn is kept, and the opponent can't displace it.
  claim if is_heard(old self, now) { keeps_queued(result.effect, old self, self, player, action) }

  // **Right result.** A game ends just when the rules say, and the result goes to the right player.
  claim if is_heard(old self, now) {
    has_right_result(result.effect, old self, self, now, player, action)
  }

  // A valid move, ping, gift, disconnection or reconnection that comes in time is never refused,
  // unless a pause bars it.
  claim if is_heard(old self, now) and result_by_time(old self, now) is none {
    takes_what_is_valid(result.effect, old self, now, player, action)
  }

  @answer(game => {
    game.advance(now)
    game.act(player, action)
  })
}

// Gives the server's verdict on the status's `try_move`. An illegal move is dropped. No time passes
// between the call that asked for the verdict and this one.
export fn Game.judge_queued(edit self, verdict: Verdict) -> Update {
  spec mover = old @clocks.to_move()

  claim keeps_standing_rules(old self, self, result)
  claim brings_no_news(result.effect, old self, self)
  claim result.effect is :moved(_) | :refused(_)
  claim @clocks.now == old @clocks.now

  // **Credit** and **Charge.** A queued move counts as one that took no thinking.
  claim if result.effect is :moved(charge) {
    is_played_fairly(charge, old self, self, old @clocks.now, verdict, 0)
  }

  // **Right position.** A queued move is played in its own turn, and at most once.
  claim if result.effect is :moved(charge) {
    old @queued.of(charge.player) is some(queued)
      and queued.turn == old @clocks.turn()
      and charge.player == queued.turn.player()
      and @queued.of(charge.player) is none
  }

  // **Queued moves.** A legal one is played. The opponent's is kept for its own turn.
  claim if old @phase is not :over(_) and awaits_verdict(old self) and is_up_to_date(old self) {
    verdict is :illegal or result.effect is :moved(_)
  }

  claim if @phase is not :over(_) and awaits_verdict(old self) {
    @queued.of(mover) is none and @queued.of(mover.opponent()) == (old @queued).of(mover.opponent())
  }

  // **Right result.** A queued move ends the game just as any other would.
  claim if old @phase is not :over(_) and awaits_verdict(old self) {
    outcome_of(self) == result_of_move(old self, @clocks.now, verdict, 0)
  } else {
    result.effect is :refused(_) and identical(self, old self)
  }

  @answer(game => game.play_queued(verdict))
}

// Lets time pass. Call it when the status's `wake_at` comes, though any time will do.
export fn Game.tick(edit self, now: Int) -> Update {
  claim keeps_standing_rules(old self, self, result)
  claim keeps_time(result.effect, old self, self, now)
  claim brings_no_news(result.effect, old self, self)
  claim result.effect is :noted | :refused(_)
  claim @phase is :over(_) or @queued == old @queued

  // **Right result.** Time ends a game just when a flag or an absence is due.
  claim if is_heard(old self, now) {
    result.effect is :noted
      and if result_by_time(old self, now) is none {
        @phase is not :over(_)
      } else {
        ran_out(old self, self)
      }
  }

  @answer(game => {
    game.advance(now)
    :noted
  })
}

// Returns the status that the latest call gave, or that the game began with.
export fn Game.status(self) -> Status {
  // **Shown clocks.** The mover's clock runs down from the start of the turn, and stops at 0. The
  // other one stands still.
  claim every player: Side {
    result.players.of(player).clock_ms
      == if player == result.to_move {
        max(@clocks.current.accounts.of(player).time - (@clocks.now - @clocks.turn_began), 0)
      } else {
        @clocks.current.accounts.of(player).time
      }
  }

  claim result.outcome == outcome_of(self)
  claim result.is_paused == (@phase is :paused(_))
  claim result.turn == Turn { ply: @clocks.past.size, takebacks: @clocks.takebacks }
  claim (result.to_move is :white) == (result.turn.ply % 2 == 0)
  claim result.players.white.allowance_ms == @clocks.current.accounts.white.allowance
  claim result.players.black.allowance_ms == @clocks.current.accounts.black.allowance
  claim every player: Side {
    result.players.of(player).offers.draw == @offers.get(player, :draw)
      and result.players.of(player).offers.takeback == @offers.get(player, :takeback)
      and result.players.of(player).due_back_at == @absences.due_back.of(player)
  }

  claim (result.try_move is not none) == awaits_verdict(self)
  claim if result.try_move is some(code) {
    @queued.of(result.to_move) == QueuedMove { turn: result.turn, code }
  }

  Status {
    turn: @clocks.turn(),
    to_move: @clocks.to_move(),
    players: Both { white: @player_status(:white), black: @player_status(:black) },
    try_move: @due_move()?.code,
    wake_at: @wake_at(),
    outcome: @outcome(),
    is_paused: @is_paused(),
  }
}

// Returns the game as of its latest call, as bytes that this version and later ones can restore.
export fn Game.save(self) -> List<u8> { @saved().to_bytes() }

fn Game.saved(self) -> Saved {
  Saved {
    settings: @settings,
    current: @clocks.current,
    past: @clocks.past,
    takebacks: @clocks.takebacks,
    elapsed: @clocks.elapsed(),
    pings: @pings,
    queued: @queued,
    offers_made: @offers.made,
    finish: @outcome().map(outcome => Finish { outcome, due_back: @absences.due_back }),
  }
}

fn Game.wake_at(self) -> Int? {
  if @is_over() { return none }

  // What falls due next depends on the verdict, so any later time could be too late.
  if @due_move() is not none { return @clocks.now }
  @offers.next_expiry(@deadline().at)
}

fn Game.player_status(self, player: Side) -> PlayerStatus {
  PlayerStatus {
    clock_ms: @clocks.shown(player),
    allowance_ms: @clocks.account(player).allowance,
    offers: @offers.open.of(player),
    due_back_at: @absences.due_back.of(player),
  }
}

// Does a call's work, and returns its update, whether or not the work is refused.
fn Game.answer(edit self, work: fn(edit Game) -> Effect fails Refusal) -> Update {
  was_over = @is_over()
  effect = work(edit self) catch refusal { Effect.refused(refusal) }
  Update { effect, just_ended: @is_over() and not was_over, status: @status() }
}

fn Game.is_paused(self) -> Bool { @phase is :paused(_) }

fn Game.is_over(self) -> Bool { @phase is :over(_) }

fn Game.outcome(self) -> Outcome? {
  if @phase is :over(outcome) { outcome } else { none }
}

// Returns the queued move whose turn has come, if there is one.
fn Game.due_move(self) -> QueuedMove? {
  move = try @queued.of(@clocks.to_move())
  if move.turn == @clocks.turn() { move } else { none }
}

// Returns the most credit that the next move can get. The allowance always limits it. So do any
// pings, except in an interrupted turn, which has a second round trip that no ping accounts for.
fn Game.credit_limit(self) -> Millis {
  allowance = @clocks.mover_account().allowance
  if @clocks.is_interrupted { return allowance }
  slowest = @pings.of(@clocks.to_move()).slowest() else return allowance
  min(slowest + @settings.lag_jitter_ms, allowance)
}

fn Game.advance(edit self, now: Int) fails Refusal {
  if @is_over() { fail :game_over }
  if @due_move() is not none { fail :awaiting_verdict }
  time = Millis.of(now) else fail :out_of_range
  if time < @clocks.now { fail :time_went_backwards }
  @run_to(time)
}

// Runs the clock to `time`, or to the moment that the game ends if that's sooner.
fn Game.run_to(edit self, time: Millis) {
  require time >= @clocks.now

  deadline = @deadline()
  until = min(time, deadline.at)
  if @is_paused() { @clocks.hold_until(until) } else { @clocks.run_to(until) }
  @offers.expire(@clocks.now)
  if deadline.at <= time { @finish(@outcome_by(deadline.cause)) }
}

// When a game will end by itself, and why.
data Deadline { at: Int, cause: Cause }
type Cause = flag | absence

// Returns when the game ends if nothing more is reported. A report can bring that forward, as a
// fast ping does, but not into the past.
fn Game.deadline(self) -> Deadline {
  // A flag only falls once no move could still be in time, whatever thinking time it claimed.
  flag_at = max(@clocks.zero_at() + @credit_limit(), @clocks.now)

  if @absences.deadline() is some(due) {
    // No flag falls in a pause, and at any other time the flag wins a tie.
    forfeit_at = max(due, @clocks.now)
    if @is_paused() or forfeit_at < flag_at { return Deadline { at: forfeit_at, cause: :absence } }
  }

  Deadline { at: flag_at, cause: :flag }
}

fn Game.outcome_by(self, cause: Cause) -> Outcome {
  if cause is :flag { return @loss_for(@clocks.to_move(), :timeout) }

  if @absences.is_away(:white) and @absences.is_away(:black) {
    return Outcome { score: :no_contest, ending: :abandonment }
  }

  @loss_for(if @absences.is_away(:white) { :white } else { :black }, :abandonment)
}

fn Game.act(edit self, player: Side, action: Action) -> Effect fails Refusal {
  if @is_over() { fail :game_over }
  if @is_paused() and not action.counts_in_a_pause() { fail :paused }

  effect = match action {
    :move(move) => @play_sent(player, move)
    :queue_move(move) => @queue(player, move)
    :cancel_queued => @cancel_queued(player)
    :ping(round_trip) => @note_ping(player, round_trip)
    :offer_draw(turn) => @offer_draw(player, turn)
    :offer_takeback(turn) => @offer_takeback(player, turn)
    :accept(id) => @accept(player, id)
    :decline(id) => @decline(player, id)
    :disconnect => @disconnect(player)
    :reconnect => @reconnect(player)
    :resign => @resign(player)
    :claim_draw => @claim_draw()
    :give_time(amount) => @give_time(player, amount)
  }

  // A fast ping can make the flag due, and a player who comes back can find the other overdue.
  if not @is_over() { @run_to(@clocks.now) }
  effect
}

// Unlike a queued move, one that's sent in its own turn shows that its player is there.
fn Game.play_sent(edit self, player: Side, move: Move) -> Effect fails Refusal {
  effect = @play(player, move)
  @mark_present(player)
  effect
}

fn Game.play(edit self, player: Side, move: Move) -> Effect fails Refusal {
  if move.turn != @clocks.turn() or player != @clocks.to_move() { fail :wrong_turn }
  if move.verdict is :illegal { fail :illegal_move }

  lag = @pings.of(player).apparent_lag(@clocks.elapsed(), move.thinking_ms)
  credit = min(lag, @credit_limit())
  charge = @clocks.press(@settings, credit, move.verdict.cannot_mate()) else {
    @finish(@loss_for(player, :timeout))
    fail :game_over
  }

  @offers.lapse_after_move(player)
  if move.verdict is :checkmate { @finish(win_for(player, :checkmate)) }
  if move.verdict is :drawn { @finish(Outcome { score: :draw, ending: :drawn_by_rule }) }
  :moved(charge)
}

// A move that's meant for this very turn crossed the opponent's in transit, and is due at once.
fn Game.queue(edit self, player: Side, move: QueuedMove) -> Effect fails Refusal {
  if move.turn != @clocks.next_turn_of(player) { fail :wrong_turn }
  @queued.of(player) = move
  :noted
}

fn Game.cancel_queued(edit self, player: Side) -> Effect fails Refusal {
  if @queued.of(player).take() is none { fail :nothing_queued }
  :noted
}

// The move was chosen before its turn began, so it took no thinking. If it arrived late, the wait
// was lag, which has the same limits as any other.
fn Game.play_queued(edit self, verdict: Verdict) -> Effect fails Refusal {
  if @is_over() { fail :game_over }
  move = @due_move() else fail :nothing_queued
  player = @clocks.to_move()
  @queued.of(player) = none
  @play(player, Move { turn: move.turn, verdict, thinking_ms: 0 })
}

// An offer that crossed the opponent's move is refused. It would have lapsed had it come first, and
// that move may be a blunder which the player hasn't seen.
fn Game.offer_draw(edit self, player: Side, turn: Turn) -> Effect fails Refusal {
  proved require @phase is :playing

  if turn != @clocks.turn() { fail :wrong_turn }

  if @offers.get(player.opponent(), :draw) is not none {
    @finish(Outcome { score: :draw, ending: :agreement })
  } else {
    @offers.make(player, :draw, @clocks.now, @settings.offer_lifetime_ms)
  }

  :noted
}

// It makes no difference whether the opponent's reply got here first, since the move that's to be
// undone is the same.
fn Game.offer_takeback(edit self, player: Side, turn: Turn) -> Effect fails Refusal {
  proved require @phase is :playing

  if turn != @clocks.last_turn_of(player) or not @clocks.has_moved(player) { fail :wrong_turn }
  @offers.make(player, :takeback, @clocks.now, @settings.offer_lifetime_ms)

  // Otherwise the opponent's reply would set off the queued move, and that would end the offer.
  @queued.of(player) = none
  :noted
}

// Returns the kind of the offer that a player is answering.
fn Game.offer_to(self, player: Side, id: Int) -> OfferKind fails Refusal {
  @offers.find(player.opponent(), id) else fail :no_such_offer
}

fn Game.accept(edit self, player: Side, id: Int) -> Effect fails Refusal {
  match @offer_to(player, id) {
    :draw => {
      @finish(Outcome { score: :draw, ending: :agreement })
      :noted
    }
    :takeback => {
      undone = @clocks.take_back(player.opponent())
      drop_pending(edit @offers, edit @queued)
      :took_back(undone)
    }
  }
}

fn Game.decline(edit self, player: Side, id: Int) -> Effect fails Refusal {
  @offers.close(player.opponent(), @offer_to(player, id))
  :noted
}

fn Game.give_time(edit self, giver: Side, amount: Int) -> Effect fails Refusal {
  @clocks.add_time(giver.opponent(), amount)
  :noted
}

fn Game.resign(edit self, player: Side) -> Effect {
  @finish(@loss_for(player, :resignation))
  :noted
}

fn Game.claim_draw(edit self) -> Effect {
  @finish(Outcome { score: :draw, ending: :drawn_by_rule })
  :noted
}

fn Game.note_ping(edit self, player: Side, round_trip: Int) -> Effect fails Refusal {
  @pings.of(player).record(Millis.of(round_trip) else fail :out_of_range)
  @mark_present(player)
  :noted
}

// Coming back early in a pause never leaves a player with less time than staying away would have.
fn Game.disconnect(edit self, player: Side) -> Effect {
  usual = @clocks.now + @settings.reconnect_ms
  due = if @phase is :paused(wait_ends_at) { max(usual, wait_ends_at) } else { usual }
  @absences.begin(player, due)
  :noted
}

fn Game.reconnect(edit self, player: Side) -> Effect {
  @mark_present(player)
  :noted
}

fn Game.mark_present(edit self, player: Side) {
  if @is_paused() and not @absences.is_away(player.opponent()) { @phase = :playing }
  @absences.end(player)
}

fn Game.loss_for(self, loser: Side, ending: Ending) -> Outcome {
  forfeit_by(loser, ending, @clocks.current.cannot_mate)
}

fn Game.finish(edit self, outcome: Outcome) {
  @phase = :over(outcome)
  drop_pending(edit @offers, edit @queued)
}

// Drops every offer and queued move. It's given just those fields, because `Game`'s claims don't
// hold until they're gone.
fn drop_pending(edit offers: Offers, edit queued: Both<QueuedMove?>) {
  offers.close_all()
  queued = Both { white: none, black: none }
}
