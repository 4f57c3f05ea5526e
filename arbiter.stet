// Runs both clocks of an online chess game. The server keeps the connections and the board, and
// reports what happens, with the time on its own monotonic clock in milliseconds.
//
// This file has the calls that the server makes, and what each one promises. The rules of play are
// in src/play.stet, and src/endings.stet runs the clocks and ends the game.

// A panic would abort the server, and every game on it.
must not panic

part src/endings, src/play

import ./spec/absence_terms { keeps_absences }
import ./spec/call_terms {
  brings_no_news, is_heard, is_in_range, is_played_fairly, is_sound, keeps_standing_rules,
  keeps_time, takes_what_is_valid,
}
import ./spec/clock_terms { is_exact_gift, keeps_history }
import ./spec/lag_terms { keeps_pings }
import ./spec/offer_terms { keeps_offers }
import ./spec/queue_terms { awaits_verdict, keeps_queued }
import ./spec/result_terms {
  has_right_result, is_up_to_date, outcome_of, ran_out, result_by_time, result_of_move,
}
import ./src/absences { Absences }
import ./src/audit
import ./src/chess { Both, Ending, Outcome, Side, Verdict, forfeit_by, win_for }
import ./src/clocks { Account, Clocks }
import ./src/lag { Pings }
import ./src/messages {
  Action, Effect, Move, OfferKind, PlayerStatus, QueuedMove, Refusal, RestoreError, Status, Turn,
  Update,
}
import ./src/offers { Offers }
import ./src/saved { Finish, Saved }
import ./src/settings { Millis, Settings, ValidSettings, max_millis }

pub type Phase =
  | playing
  // A restored game's clocks stand still until both players are connected at once. This holds the
  // time at which the restore's wait for them ends.
  | paused(Int)
  | over(Outcome)

// One game. Calls on it must not overlap, but separate games share nothing.
pub type Game {
  pub readonly settings: ValidSettings,
  pub readonly clocks: Clocks,
  pub readonly pings: Both<Pings> = Both { white: Pings(), black: Pings() },
  // Both players can have one at once, when the mover's crossed the opponent's move in transit.
  pub readonly queued: Both<QueuedMove?> = Both { white: none, black: none },
  pub readonly offers: Offers = Offers(),
  pub readonly absences: Absences = Absences {},
  pub readonly phase: Phase = :playing,
}
  // A player who's asking for a takeback has a move to take back.
  claim every player: Side {
    if @offers.get(player, :takeback) is not none { @clocks.has_moved(player) }
  }

  // An open offer hasn't expired.
  claim every maker: Side, kind: OfferKind {
    if @offers.get(maker, kind) is some(offer) { @clocks.now < offer.expires_at }
  }

  // No offer is open in a pause, or after the end.
  claim every maker: Side, kind: OfferKind {
    if @offers.get(maker, kind) is not none { @phase is :playing }
  }

  // A paused game is waiting for someone.
  claim if @phase is :paused(_) {
    @absences.due_back.white is not none or @absences.due_back.black is not none
  }

  // A player's queued move is for one of their own turns.
  claim every player: Side {
    if @queued.of(player) is some(move) { move.turn.player() == player }
  }

// Begins a game, and starts White's clock. Returns none if a setting or `now` is out of range.
export fn Game.new(settings: Settings, now: Int) -> Game? {
  claim (result is not none) == (is_in_range(settings) and 0 <= now <= max_millis)
  claim if result is some(game) { game.clocks.turn_began == now and game.clocks.now == now }
  claim if result is some(game) { is_sound(game) }
  claim if result is some(game) {
    game.settings == settings
      and game.phase is :playing
      and game.clocks.past.is_empty()
      and game.clocks.takebacks == 0
      and not game.clocks.is_interrupted
      and game.clocks.current.cannot_mate is none
      and game.clocks.current.before_gifts is none
      and every player: Side { game.pings.of(player).recent.is_empty() }
      and every player: Side { game.queued.of(player) is none }
      and every player: Side { game.absences.due_back.of(player) is none }
      and every maker: Side, kind: OfferKind { game.offers.get(maker, kind) is none }
      and every player: Side {
        game.clocks.current.accounts.of(player)
          == Account { time: settings.initial_ms, allowance: settings.lag_allowance_ms }
      }
  }

  valid = try ValidSettings.of(settings)
  Game { settings: valid, clocks: Clocks(valid, try Millis.of(now)) }
}

// Carries on a saved game, at `now` on the new server's clock. Unless it had finished, it's paused,
// and both players have `wait_ms` to come back, which is from 1 to `max_millis`.
export fn Game.restore(bytes: [u8], now: Int, wait_ms: Int) -> Game fails RestoreError {
  claim (fails :bad_numbers) == (now < 0 or now > max_millis or wait_ms < 1 or wait_ms > max_millis)

  // **Forged saves.** Whatever the bytes, the game is one that the other claims can rely on.
  claim if succeeds { is_sound(result) }

  // No forger can give a player more allowance than the settings do, even by way of a takeback.
  claim if succeeds {
    every position in result.clocks.past + [result.clocks.current] {
      max(position.accounts.white.allowance, position.accounts.black.allowance)
        <= result.settings.lag_allowance_ms
    }
  }

  // A game that's still on waits for both players, and no game has an open offer.
  claim if succeeds {
    result.clocks.now == now
      and result.phase is not :playing
      and every maker: Side, kind: OfferKind { result.offers.get(maker, kind) is none }
  }

  // Both are due back when the wait ends, and the game remembers that time for one who drops again.
  claim if succeeds and result.phase is :paused(end) {
    end == now + wait_ms and every player: Side {
      result.absences.due_back.of(player) is some(due) and due == now + wait_ms
    }
  }

  // **Restart.** The turn in which the game was saved is the interrupted one.
  claim if succeeds { result.clocks.is_interrupted }

  if not (0 <= now <= max_millis and 1 <= wait_ms <= max_millis) { fail :bad_numbers }
  saved = Saved.from_bytes(bytes) else fail :bad_bytes

  wait_ends_at = now + wait_ms
  (phase, due_back) = if saved.finish is some(finish) {
    (Phase.over(finish.outcome), finish.due_back)
  } else {
    (Phase.paused(wait_ends_at), Both<Int?> { white: wait_ends_at, black: wait_ends_at })
  }

  game = Game {
    settings: saved.settings,
    clocks: Clocks.after_restart(saved, now) else fail :bad_bytes,
    pings: saved.pings,
    queued: saved.queued,
    offers: Offers.after_restart(saved.offers_made),
    absences: Absences { due_back },
    phase,
  }

  if not audit.passes(game) { fail :bad_bytes }
  game
}

// Reports something that reached the server at `now`. Whatever was due by then happens first, so
// a late `tick` changes no result.
export fn Game.report(edit self, now: Int, player: Side, action: Action) -> Update {
  claim keeps_standing_rules(old self, self, result)
  claim keeps_time(result.effect, old self, self, now)

  // **Credit** and **Charge.** Whatever a client claims, its move is charged by the rules.
  claim if result.effect is :moved(charge) {
    action is :move(move)
      and is_played_fairly(charge, old self, self, now, move.verdict, move.thinking_ms)
  }

  claim keeps_pings(result.effect, old self, self, player, action)

  // **Gifts** and **Takeback.** Only a gift, a move or a takeback changes anyone's time.
  claim if action is :give_time(amount) and result.effect is not :refused(_) {
    result.effect is :noted and is_exact_gift(old @clocks, @clocks, player, amount)
  } else {
    keeps_history(result.effect, old self, @clocks)
  }

  // **Takeback.** It needs both players' consent, and goes back to the turn of the one who asked.
  claim if result.effect is :took_back(_) {
    old @offers.get(player.opponent(), :takeback) is some(offer)
      and action == :accept(offer.id)
      and @clocks.to_move() == player.opponent()
  }

  // **Consent.** Only a player can open their own offer.
  claim if is_heard(old self, now) { keeps_offers(result.effect, old self, self, player, action) }
  claim action is :offer_draw(_) | :offer_takeback(_) or @offers.made == old @offers.made

  // **Presence.** Only a player can begin or end their own absence.
  claim keeps_absences(result.effect, old self, self, player, action)

  // **Right position.** A move is played or queued only as its own player sent it.
  claim if result.effect is :moved(charge) {
    action is :move(move)
      and move.turn == old @clocks.turn()
      and move.turn.player() == player
      and charge.player == player
  }

  claim every side: Side {
    if @queued.of(side) is some(queued) and old @queued.of(side) != queued {
      action == :queue_move(queued) and side == player
    }
  }

  // **Queued moves.** One that's for the right turn is kept, and the opponent can't displace it.
  claim if is_heard(old self, now) { keeps_queued(result.effect, old self, self, player, action) }

  // **Right result.** A game ends just when the rules say, and the result goes to the right player.
  claim if is_heard(old self, now) {
    has_right_result(result.effect, old self, self, now, player, action)
  }

  // A valid move, ping, gift, disconnection or reconnection that comes in time is never refused,
  // unless a pause bars it.
  claim if is_heard(old self, now) and result_by_time(old self, now) is none {
    takes_what_is_valid(result.effect, old self, now, player, action)
  }

  @answer(game => {
    game.advance(now)
    game.act(player, action)
  })
}

// Gives the server's verdict on the status's `try_move`. An illegal move is dropped. No time passes
// between the call that asked for the verdict and this one.
export fn Game.judge_queued(edit self, verdict: Verdict) -> Update {
  spec mover = old @clocks.to_move()

  claim keeps_standing_rules(old self, self, result)
  claim brings_no_news(result.effect, old self, self)
  claim result.effect is :moved(_) | :refused(_)
  claim @clocks.now == old @clocks.now

  // **Credit** and **Charge.** A queued move counts as one that took no thinking.
  claim if result.effect is :moved(charge) {
    is_played_fairly(charge, old self, self, old @clocks.now, verdict, 0)
  }

  // **Right position.** A queued move is played in its own turn, and at most once.
  claim if result.effect is :moved(charge) {
    old @queued.of(charge.player) is some(queued)
      and queued.turn == old @clocks.turn()
      and charge.player == queued.turn.player()
      and @queued.of(charge.player) is none
  }

  // **Queued moves.** A legal one is played. The opponent's is kept for its own turn.
  claim if old @phase is not :over(_) and awaits_verdict(old self) and is_up_to_date(old self) {
    verdict is :illegal or result.effect is :moved(_)
  }

  claim if @phase is not :over(_) and awaits_verdict(old self) {
    @queued.of(mover) is none and @queued.of(mover.opponent()) == (old @queued).of(mover.opponent())
  }

  // **Right result.** A queued move ends the game just as any other would.
  claim if old @phase is not :over(_) and awaits_verdict(old self) {
    outcome_of(self) == result_of_move(old self, @clocks.now, verdict, 0)
  } else {
    result.effect is :refused(_) and identical(self, old self)
  }

  @answer(game => game.play_queued(verdict))
}

// Lets time pass. Call it when the status's `wake_at` comes, though any time will do.
export fn Game.tick(edit self, now: Int) -> Update {
  claim keeps_standing_rules(old self, self, result)
  claim keeps_time(result.effect, old self, self, now)
  claim brings_no_news(result.effect, old self, self)
  claim result.effect is :noted | :refused(_)
  claim @phase is :over(_) or @queued == old @queued

  // **Right result.** Time ends a game just when a flag or an absence is due.
  claim if is_heard(old self, now) {
    result.effect is :noted
      and if result_by_time(old self, now) is none {
        @phase is not :over(_)
      } else {
        ran_out(old self, self)
      }
  }

  @answer(game => {
    game.advance(now)
    :noted
  })
}

// Returns the status that the latest call gave, or that the game began with.
export fn Game.status(self) -> Status {
  // **Shown clocks.** The mover's clock runs down from the start of the turn, and stops at 0. The
  // other one stands still.
  claim every player: Side {
    result.players.of(player).clock_ms
      == if player == result.to_move {
        max(@clocks.current.accounts.of(player).time - (@clocks.now - @clocks.turn_began), 0)
      } else {
        @clocks.current.accounts.of(player).time
      }
  }

  claim result.outcome == outcome_of(self)
  claim result.is_paused == (@phase is :paused(_))
  claim result.turn == Turn { ply: @clocks.past.size, takebacks: @clocks.takebacks }
  claim (result.to_move is :white) == (result.turn.ply % 2 == 0)
  claim result.players.white.allowance_ms == @clocks.current.accounts.white.allowance
  claim result.players.black.allowance_ms == @clocks.current.accounts.black.allowance
  claim every player: Side {
    result.players.of(player).offers.draw == @offers.get(player, :draw)
      and result.players.of(player).offers.takeback == @offers.get(player, :takeback)
      and result.players.of(player).due_back_at == @absences.due_back.of(player)
  }

  claim (result.try_move is not none) == awaits_verdict(self)
  claim if result.try_move is some(code) {
    @queued.of(result.to_move) == QueuedMove { turn: result.turn, code }
  }

  Status {
    turn: @clocks.turn(),
    to_move: @clocks.to_move(),
    players: Both { white: @player_status(:white), black: @player_status(:black) },
    try_move: @due_move()?.code,
    wake_at: @wake_at(),
    outcome: @outcome(),
    is_paused: @is_paused(),
  }
}

// Returns the game as of its latest call, as bytes that this version and later ones can restore.
export fn Game.save(self) -> List<u8> { @saved().to_bytes() }

// Does a call's work, and returns its update, whether or not the work is refused. A finished game
// refuses every call.
fn Game.answer(edit self, work: fn(edit Game) -> Effect fails Refusal) -> Update {
  if @is_over() {
    return Update { effect: :refused(:game_over), just_ended: false, status: @status() }
  }

  effect = work(edit self) catch refusal { Effect.refused(refusal) }
  Update { effect, just_ended: @is_over(), status: @status() }
}

fn Game.saved(self) -> Saved {
  Saved {
    settings: @settings,
    current: @clocks.current,
    past: @clocks.past,
    takebacks: @clocks.takebacks,
    elapsed: @clocks.elapsed(),
    pings: @pings,
    queued: @queued,
    offers_made: @offers.made,
    finish: @outcome().map(outcome => Finish { outcome, due_back: @absences.due_back }),
  }
}

fn Game.player_status(self, player: Side) -> PlayerStatus {
  PlayerStatus {
    clock_ms: @clocks.shown(player),
    allowance_ms: @clocks.account(player).allowance,
    offers: @offers.open.of(player),
    due_back_at: @absences.due_back.of(player),
  }
}

fn Game.is_paused(self) -> Bool { @phase is :paused(_) }

fn Game.is_over(self) -> Bool { @phase is :over(_) }

fn Game.outcome(self) -> Outcome? {
  if @phase is :over(outcome) { outcome } else { none }
}
