// Laws about what a player sees over one or more calls. Each function makes the real calls, and is
// proved to return true for every game and every argument.

import ./arbiter { Game }
import ./spec/result_terms { is_up_to_date }
import ./src/audit
import ./src/chess { Side, Verdict }
import ./src/envelope
import ./src/messages { Action, Charge, Effect, Move, Offer, OfferKind, QueuedMove, Status, Turn }
import ./src/saved { Saved }
import ./src/settings { Millis, max_millis }

// **Distance.** A player who moves in time, and whose lag is within their limits, pays only for
// thinking, even if the move arrives after their clock shows 0.
pub fn lag_is_free(take game: Game, thinking: Millis, lag: Millis, verdict: Verdict) -> Bool {
  claim result

  status = game.status()
  player = status.to_move
  if verdict is :illegal or not is_timely(game, thinking, lag) { return true }

  move = Move { turn: status.turn, verdict, thinking_ms: thinking }
  update = game.report(game.clocks.turn_began + thinking + lag, player, :move(move))
  update.effect == :moved(Charge { player, charged_ms: thinking, credit_ms: lag })
}

// **Distance** and **Queued moves.** A legal queued move that crossed the opponent's is played at
// once. It costs no time if its lag is within the player's limits.
pub fn a_late_queued_move_is_free(
  take game: Game,
  lag: Millis,
  code: Int,
  verdict: Verdict,
) -> Bool {
  claim result

  status = game.status()
  player = status.to_move
  if verdict is :illegal or not is_timely(game, 0, lag) { return true }

  move = QueuedMove { turn: status.turn, code }
  game.report(game.clocks.turn_began + lag, player, :queue_move(move)).status.try_move == code
    and game.judge_queued(verdict).effect
      == :moved(Charge { player, charged_ms: 0, credit_ms: lag })
}

// **Queued moves.** A legal move that was queued before the opponent's is played straight after it,
// and costs no time and no allowance.
pub fn an_early_queued_move_is_free(
  take game: Game,
  queued_at: Int,
  code: Int,
  now: Int,
  theirs: Move,
  verdict: Verdict,
) -> Bool {
  claim result

  status = game.status()
  player = status.to_move.opponent()
  if verdict is :illegal { return true }

  move = QueuedMove { turn: Turn { ..status.turn, ply: status.turn.ply + 1 }, code }
  if status.try_move is not none or not game.clocks.now <= queued_at <= max_millis { return true }
  _ = game.report(queued_at, player, :queue_move(move))

  update = game.report(now, player.opponent(), :move(theirs))
  if update.effect is not :moved(_) or update.status.outcome is not none { return true }
  update.status.try_move == code
    and game.judge_queued(verdict).effect == :moved(Charge { player, charged_ms: 0, credit_ms: 0 })
}

// **Queued moves.** Paused or not, a player can withdraw a queued move whose turn hasn't come. It's
// gone afterward, and only the end of the game can get in first.
pub fn a_queued_move_can_be_canceled(take game: Game, now: Millis, player: Side) -> Bool {
  claim result

  status = game.status()
  if status.outcome is not none or status.try_move is not none { return true }
  if game.queued.of(player) is none or now < game.clocks.now { return true }

  update = game.report(now, player, :cancel_queued)
  game.queued.of(player) is none
    and update.effect == if update.just_ended { :refused(:game_over) } else { :noted }
}

// **Shown clocks.** Between two statuses of one turn, the mover's clock loses just the time that
// passed, and the opponent's loses none, whatever either player reports. In a pause, neither loses
// any. Only the other player's gift adds to a clock, and any overrun comes out of that.
pub fn only_the_movers_clock_runs(
  take game: Game,
  earlier: Millis,
  now: Millis,
  player: Side,
  action: Action,
) -> Bool {
  claim result

  first = game.tick(earlier)
  if first.effect is :refused(_) or now < earlier { return true }
  overrun = max(earlier - game.clocks.zero_at(), 0)
  update = game.report(now, player, action)
  second = update.status
  if second.turn != first.status.turn or second.outcome is not none { return true }

  mover = second.to_move
  had = first.status.players
  passed = if first.status.is_paused { 0 } else { now - earlier }
  gift = if action is :give_time(amount) and update.effect is :noted { amount } else { 0 }
  (to_mover, to_opponent) = if player == mover { (0, gift) } else { (gift, 0) }

  second.players.of(mover).clock_ms == max(had.of(mover).clock_ms + to_mover - overrun - passed, 0)
    and second.players.of(mover.opponent()).clock_ms
      == had.of(mover.opponent()).clock_ms + to_opponent
}

// **Shown clocks.** A move leaves its player's clock as the turn began, less the charge and plus
// the increment and any gifts. The opponent's starts from what it showed.
pub fn a_move_shows_its_charge(take game: Game, now: Int, player: Side, move: Move) -> Bool {
  claim result

  had = game.clocks.current.accounts.of(player).time
  opponent_had = game.status().players.of(player.opponent()).clock_ms
  update = game.report(now, player, :move(move))
  :moved(charge) = update.effect else return true

  shown = update.status.players
  shown.of(player).clock_ms == min(had - charge.charged_ms + game.settings.increment_ms, max_millis)
    and shown.of(player.opponent()).clock_ms == opponent_had
}

// **Gifts.** Whatever its amount, a gift leaves the status as silence would, except that the
// opponent's clock may show more and the timer may be later.
pub fn a_gift_only_helps_the_opponent(take game: Game, now: Int, giver: Side, amount: Int) -> Bool {
  claim result

  var silent = copy game
  var expected = silent.tick(now).status
  status = game.report(now, giver, :give_time(amount)).status

  // A gift leaves alone all else that a deadline depends on. Saying so keeps the proof short.
  prove identical(game.pings, silent.pings) and game.absences == silent.absences
  prove game.clocks.now == silent.clocks.now
  prove game.outcome == silent.outcome
  prove game.offers == silent.offers
  prove game.queued == silent.queued

  clock_ms = status.players.of(giver.opponent()).clock_ms
  if clock_ms < expected.players.of(giver.opponent()).clock_ms { return false }
  if expected.wake_at is some(due) and not (status.wake_at is some(at) and at >= due) {
    return false
  }

  expected.players.of(giver.opponent()).clock_ms = clock_ms
  expected.wake_at = status.wake_at
  status == expected
}

// **Gifts.** A move that would have been played without a gift is played after one, with the same
// charge and credit.
pub fn a_gift_changes_no_charge(
  take game: Game,
  given_at: Int,
  giver: Side,
  amount: Int,
  now: Int,
  player: Side,
  move: Move,
) -> Bool {
  claim result

  var silent = copy game
  _ = silent.tick(given_at)
  _ = game.report(given_at, giver, :give_time(amount))

  :moved(charge) = silent.report(now, player, :move(move)).effect else return true
  game.report(now, player, :move(move)).effect == :moved(charge)
}

// Outside a pause, nobody can stall for longer than their clock and their allowance, whatever
// they've claimed.
pub fn stalling_ends_the_game(take game: Game, now: Millis) -> Bool {
  claim result

  status = game.status()
  account = game.clocks.current.accounts.of(status.to_move)
  if now < game.clocks.now or status.try_move is not none or status.is_paused { return true }
  if now < game.clocks.turn_began + account.time + account.allowance { return true }
  game.tick(now).status.outcome is not none
}

// **Consent.** Accepting anything but an open offer is refused, and leaves the game just as
// it would have been if the player had said nothing.
pub fn late_acceptance_does_nothing(take game: Game, now: Int, player: Side, id: Int) -> Bool {
  claim result

  offers = game.status().players.of(player.opponent()).offers
  if is_open(offers.draw, id, now) or is_open(offers.takeback, id, now) { return true }

  var silent = copy game
  _ = silent.tick(now)
  game.report(now, player, :accept(id)).effect is :refused(_) and game == silent
}

// Any other refusal changes nothing either, unless it's of a move that lost on time.
pub fn a_refusal_does_nothing(take game: Game, now: Int, player: Side, action: Action) -> Bool {
  claim result

  var silent = copy game
  _ = silent.tick(now)
  update = game.report(now, player, action)
  if update.effect is not :refused(_) { return true }
  game == silent or (action is :move(_) and update.status.outcome?.ending == :timeout)
}

// A report that changes nothing is refused, so nobody is told that a late cancellation, queued move
// or offer worked. The exceptions only repeat what the game already holds.
pub fn an_ignored_report_is_refused(
  take game: Game,
  now: Int,
  player: Side,
  action: Action,
) -> Bool {
  claim result

  var silent = copy game
  _ = silent.tick(now)
  if game.report(now, player, action).effect is :refused(_) or game != silent { return true }

  match action {
    :queue_move(move) => game.queued.of(player) == move
    // The claims on `report` say exactly when these are taken, and what they change.
    :ping(_) | :disconnect | :reconnect => true
    else => false
  }
}

// Accepting an open offer in time does what was offered. A takeback shows both clocks as they were
// when the asker's last turn began.
pub fn timely_acceptance_counts(take game: Game, now: Int, player: Side, kind: OfferKind) -> Bool {
  claim result

  offer = game.status().players.of(player.opponent()).offers.of(kind) else return true
  var silent = copy game
  waited = silent.tick(now)
  if waited.effect is :refused(_) or waited.just_ended or now >= offer.expires_at { return true }

  // The count of takebacks has no room left after 2^56 of them.
  if Size.of(game.clocks.takebacks + 1) is none { return true }

  status = game.report(now, player, :accept(offer.id)).status
  if kind is :draw { return status.outcome?.score == :draw }

  ply = waited.status.turn.ply - if waited.status.to_move == player { 1 } else { 2 }
  saved = silent.clocks.past[ply]
  status.turn.ply == ply
    and status.outcome is none
    and status.players.white.clock_ms == (saved.before_gifts?.white else saved.accounts.white.time)
    and status.players.black.clock_ms == (saved.before_gifts?.black else saved.accounts.black.time)
}

// **Takeback.** After a move, a request, any report of the opponent's and a takeback, both players
// see the very clocks and allowances that they saw as that move's turn began. That's so even if
// either gave time before the move.
pub fn a_takeback_shows_the_old_clocks(
  take game: Game,
  times: [Int; 5],
  giver: Side,
  gift: Int?,
  move: Move,
  reply: Action,
  id: Int,
) -> Bool {
  claim result

  before = game.status()
  player = before.to_move
  is_start_of_turn =
    game.clocks.now == game.clocks.turn_began and game.clocks.current.before_gifts is none
  if not is_start_of_turn { return true }

  if gift is some(amount) { _ = game.report(times[0], giver, :give_time(amount)) }
  if game.report(times[1], player, :move(move)).effect is not :moved(_) { return true }
  _ = game.report(times[2], player, :offer_takeback(before.turn))
  if game.report(times[3], player.opponent(), reply).effect is :took_back(_) { return true }

  update = game.report(times[4], player.opponent(), :accept(id))
  if update.effect is not :took_back(_) { return true }

  after = update.status
  after.turn.ply == before.turn.ply and Side.all.all(side => {
    after.players.of(side).clock_ms == before.players.of(side).clock_ms
      and after.players.of(side).allowance_ms == before.players.of(side).allowance_ms
  })
}

// **Right result.** Whoever loses was checkmated, resigned, has a clock that shows 0, or stayed
// away while the winner was there.
pub fn a_loss_is_earned(take game: Game, now: Int, player: Side, action: Action) -> Bool {
  claim result

  update = game.report(now, player, action)
  status = update.status
  outcome = status.outcome else return true
  if not update.just_ended or outcome.score is :draw | :no_contest { return true }

  loser: Side = if outcome.score is :white_wins { :black } else { :white }
  match outcome.ending {
    :checkmate => player != loser
      and update.effect is :moved(_)
      and action is :move(move)
      and move.verdict is :checkmate
    :resignation => player == loser and action is :resign
    :timeout => status.to_move == loser and status.players.of(loser).clock_ms == 0
    :abandonment => status.players.of(loser).due_back_at is some(due)
      and due <= now
      and status.players.of(loser.opponent()).due_back_at is none
    :drawn_by_rule | :agreement => false
  }
}

// **Presence.** A player whose move is played, or whose ping is noted, is there. With the next law,
// they can't forfeit until a new absence begins.
pub fn a_player_who_plays_is_there(
  take game: Game,
  now: Int,
  player: Side,
  action: Action,
) -> Bool {
  claim result

  update = game.report(now, player, action)
  has_played = update.effect is :moved(_) or (action is :ping(_) and update.effect is :noted)
  not has_played or is_there(update.status, player)
}

// **Presence.** They stay so through any verdict, tick or report but their own disconnection.
pub fn only_a_disconnection_begins_an_absence(
  take game: Game,
  player: Side,
  verdict: Verdict,
  now: Int,
  sender: Side,
  action: Action,
) -> Bool {
  claim result

  if not is_there(game.status(), player) { return true }

  var judged = copy game, ticked = copy game
  is_there(judged.judge_queued(verdict).status, player)
    and is_there(ticked.tick(now).status, player)
    and ((sender == player and action is :disconnect)
      or is_there(game.report(now, sender, action).status, player))
}

// **Consent.** While my opponent has offered nothing, no report of mine agrees a draw, takes a move
// back or makes an offer in their name.
pub fn nobody_agrees_alone(take game: Game, now: Int, player: Side, action: Action) -> Bool {
  claim result

  before = game.status()
  offered = before.players.of(player.opponent()).offers
  if before.outcome is not none { return true }

  update = game.report(now, player, action)
  offers = update.status.players.of(player.opponent()).offers
  if offered.draw is none {
    if update.status.outcome?.ending == :agreement or offers.draw is not none { return false }
  }

  offered.takeback is not none or (update.effect is not :took_back(_) and offers.takeback is none)
}

// **Timer.** Nothing falls due before `wake_at`, and at that moment the game ends or an offer
// expires.
pub fn the_timer_wakes_on_time(take game: Game, now: Millis) -> Bool {
  claim result

  before = game.status()
  if (before.wake_at is none) != (before.outcome is not none) { return false }
  wake_at = before.wake_at else return true
  if wake_at < game.clocks.now { return false }
  if before.try_move is not none or not game.clocks.now <= now <= wake_at { return true }

  after = game.tick(now).status
  has_changed = after.outcome is not none
    or after.players.white.offers != before.players.white.offers
    or after.players.black.offers != before.players.black.offers
  has_changed == (now == wake_at)
}

// **Timer.** A timer that's set from the status before a verdict is never late for what the queued
// move brings about.
pub fn a_verdict_never_makes_the_timer_late(take game: Game, verdict: Verdict) -> Bool {
  claim result

  timer = game.status().wake_at
  due = game.judge_queued(verdict).status.wake_at else return true
  timer is some(at) and at <= due
}

// No result or clock depends on whether the server's timer fired before a report.
pub fn ticks_are_optional(
  take game: Game,
  earlier: Millis,
  now: Millis,
  player: Side,
  action: Action,
) -> Bool {
  claim result

  if not game.clocks.now <= earlier <= now { return true }

  var ticked = copy game
  _ = ticked.tick(earlier)

  // A tick leaves alone all that a deadline depends on. Saying so keeps the proof short.
  prove identical(ticked.pings, game.pings) and ticked.absences == game.absences

  // So two ticks come to the same as one, and the report then finds the same game either way.
  var twice = copy ticked, once = copy game
  _ = twice.tick(now)
  _ = once.tick(now)
  prove twice.clocks.now == once.clocks.now
  prove twice.clocks.turn_began == once.clocks.turn_began
  prove twice.outcome == once.outcome
  prove twice.offers == once.offers
  prove twice.queued == once.queued

  ticked.report(now, player, action).effect == game.report(now, player, action).effect
    and ticked == game
}

// **Forged saves.** A new or restored game is sound, and these three laws say that each call keeps
// it so. The audit therefore never refuses a real game.
pub fn a_report_keeps_a_game_sound(
  take game: Game,
  now: Int,
  player: Side,
  action: Action,
) -> ProofOnly<Bool> {
  claim result

  spec was_sound = is_sound(game)
  _ = game.report(now, player, action)
  proof_only(is_sound(game) or not was_sound)
}

pub fn a_verdict_keeps_a_game_sound(take game: Game, verdict: Verdict) -> ProofOnly<Bool> {
  claim result

  spec was_sound = is_sound(game)
  _ = game.judge_queued(verdict)
  proof_only(is_sound(game) or not was_sound)
}

pub fn a_tick_keeps_a_game_sound(take game: Game, now: Int) -> ProofOnly<Bool> {
  claim result

  spec was_sound = is_sound(game)
  _ = game.tick(now)
  proof_only(is_sound(game) or not was_sound)
}

// **Restart.** Every sound game's save can be restored.
pub fn a_save_is_restored(game: Game, now: Millis, wait: Millis) -> ProofOnly<Bool> {
  claim result

  save = game.save()
  prove Saved.from_bytes(save) is some(saved) and saved.elapsed == game.clocks.elapsed()
  prove if is_sound(game) { game.clocks.elapsed() <= 2 * max_millis }
  _ = Game.restore(save, now, wait) catch _ { return proof_only(wait == 0 or not is_sound(game)) }

  proof_only(true)
}

// **Restart.** It keeps all that play depends on, and a finished game keeps its whole status.
pub fn a_restart_loses_nothing(game: Game, now: Int, wait: Int) -> Bool {
  claim result

  restored = Game.restore(game.save(), now, wait) catch _ { return true }
  is_same_play(restored, game) and (game.outcome is none or restored.status() == game.status())
}

// **Restart.** However long the players take within the wait, play resumes where it stopped, even
// if that was in an earlier pause.
pub fn play_resumes_where_it_stopped(
  game: Game,
  now: Millis,
  wait: Millis,
  first: Side,
  first_at: Millis,
  second_at: Millis,
) -> ProofOnly<Bool> {
  claim result

  status = game.status()
  can_resume = status.outcome is none and status.try_move is none
  if not (can_resume and now <= first_at <= second_at < now + wait) { return proof_only(true) }

  var restored = Game.restore(game.save(), now, wait) catch _ {
    return proof_only(not is_sound(game))
  }

  prove is_same_play(restored, game)
  _ = restored.report(first_at, first, :reconnect)

  // The wait leaves each part of the game alone. Saying so keeps the proof short.
  prove restored.outcome is none
  prove identical(restored.pings, game.pings)
  prove restored.queued == game.queued
  prove restored.offers.made == game.offers.made
  prove is_same_play(restored, game)
  resumed = restored.report(second_at, first.opponent(), :reconnect).status
  prove has_both_players(restored)
  prove identical(restored.pings, game.pings)
  prove if is_up_to_date(game) { restored.outcome is none }
  has_resumed = not resumed.is_paused and restored.clocks.is_interrupted
  proof_only(not is_sound(game) or (is_same_play(restored, game) and has_resumed))
}

// **Restart.** A queued move that awaited its verdict is charged as it would have been, or less.
pub fn a_restored_queued_move_is_charged_no_more(
  take restored: Game,
  take unstopped: Game,
  verdict: Verdict,
) -> Bool {
  claim result

  // By `a_restart_loses_nothing` and the claims on `restore`, this covers every restored game.
  if not is_restart_of(restored, unstopped) { return true }

  is_exact = has_same_limit(restored, unstopped)
  effect = restored.judge_queued(verdict).effect
  usual = unstopped.judge_queued(verdict).effect
  if effect == usual { return is_same_play(restored, unstopped) }
  not is_exact and is_kinder(effect, usual)
}

// **Restart.** Play doesn't depend on what the server's clock reads. So a resumed game, and one
// that never stopped, give the same charge or flag for a move that comes after the same delay. They
// only differ where pings would have limited the interrupted turn, and then in the mover's favor.
pub fn a_resumed_turn_is_charged_no_more(
  take resumed: Game,
  take unstopped: Game,
  delay: Millis,
  player: Side,
  move: Move,
) -> Bool {
  claim result

  if not is_restart_of(resumed, unstopped) { return true }
  if not has_both_players(resumed) or not has_both_players(unstopped) { return true }
  if max(resumed.clocks.now, unstopped.clocks.now) + delay > max_millis { return true }

  is_exact = has_same_limit(resumed, unstopped)
  effect = resumed.report(resumed.clocks.now + delay, player, :move(move)).effect
  usual = unstopped.report(unstopped.clocks.now + delay, player, :move(move)).effect
  if is_exact { return effect == usual and is_same_play(resumed, unstopped) }
  if usual is :moved(_) and effect == usual { return is_same_play(resumed, unstopped) }
  effect == usual or is_kinder(effect, usual)
}

// **Restart.** With no move, the flag never falls sooner than in a game that never stopped.
pub fn a_restart_never_brings_a_flag_forward(
  take resumed: Game,
  take unstopped: Game,
  delay: Millis,
) -> Bool {
  claim result

  if not is_restart_of(resumed, unstopped) { return true }
  if not has_both_players(resumed) or not has_both_players(unstopped) { return true }
  if max(resumed.clocks.now, unstopped.clocks.now) + delay > max_millis { return true }

  outcome = resumed.tick(resumed.clocks.now + delay).status.outcome
  outcome is none or outcome == unstopped.tick(unstopped.clocks.now + delay).status.outcome
}

// **Restart.** Whatever pings were saved, and whichever end the pause, a player who then moves in
// time pays only for thinking, so long as the rest of the turn fits in their allowance.
pub fn an_interrupted_turn_has_the_whole_allowance(
  save: [u8],
  times: [Int; 3],
  wait: Int,
  pings: [Int; 2],
  thinking: Millis,
  lag: Millis,
) -> Bool {
  claim result

  var game = Game.restore(save, times[0], wait) catch _ { return true }
  _ = game.report(times[1], :white, :ping(pings[0]))
  status = game.report(times[2], :black, :ping(pings[1])).status
  if status.outcome is not none or status.is_paused { return true }

  player = status.to_move
  account = game.clocks.current.accounts.of(player)
  arrival = game.clocks.turn_began + thinking + lag
  if not game.clocks.now <= arrival <= max_millis { return true }
  if thinking >= account.time or lag > account.allowance { return true }

  move = Move { turn: status.turn, verdict: :legal, thinking_ms: thinking }
  game.report(arrival, player, :move(move)).effect
    == :moved(Charge { player, charged_ms: thinking, credit_ms: lag })
}

// A player who comes back in a pause and drops again has until the wait ends, or their usual time
// if that's longer. So coming back early never costs them any.
pub fn a_second_drop_keeps_the_wait(
  save: [u8],
  now: Millis,
  wait: Millis,
  player: Side,
  back_at: Int,
  greeting: Action,
  dropped_at: Millis,
) -> Bool {
  claim result

  var game = Game.restore(save, now, wait) catch _ { return true }
  back = game.report(back_at, player, greeting).status
  if back.players.of(player).due_back_at is not none { return true }

  update = game.report(dropped_at, player, :disconnect)
  update.effect is :refused(_)
    or update.status.players.of(player).due_back_at
      == max(now + wait, dropped_at + game.settings.reconnect_ms)
}

// **Pause.** No tick or report in a pause changes a clock or an allowance, and no flag falls until
// both players are back.
pub fn a_pause_costs_nothing(take game: Game, now: Int, player: Side, report: Action?) -> Bool {
  claim result

  before = game.status()
  if not before.is_paused { return true }

  update = if report is some(action) { game.report(now, player, action) } else { game.tick(now) }
  after = update.status
  (after.outcome?.ending != :timeout or has_both_players(game))
    and after.is_paused == (after.outcome is none and not has_both_players(game))
    and Side.all.all(side => {
      after.players.of(side).clock_ms == before.players.of(side).clock_ms
        and after.players.of(side).allowance_ms == before.players.of(side).allowance_ms
    })
}

// **Pause.** Nor is a sound game lost on time in the update that resumes play.
pub fn resuming_never_loses_on_time(
  take game: Game,
  now: Int,
  player: Side,
  action: Action,
) -> ProofOnly<Bool> {
  claim result

  spec was_sound = is_sound(game)
  was_paused = game.status().is_paused
  status = game.report(now, player, action).status
  proof_only(not (was_sound and was_paused and status.outcome?.ending == :timeout))
}

// **Pause.** Nor does a verdict lose a sound game on time.
pub fn a_verdict_never_loses_on_time(take game: Game, verdict: Verdict) -> ProofOnly<Bool> {
  claim result

  spec was_sound = is_sound(game)
  update = game.judge_queued(verdict)
  proof_only(not (was_sound and update.just_ended and update.status.outcome?.ending == :timeout))
}

// A save that's cut short or added to is always refused. Of two runs of bytes where one begins the
// other, at most one can be restored.
pub fn a_save_has_one_size(bytes: [u8], size: Size, now: Int, wait: Int) -> Bool {
  claim result

  size >= bytes.size
    or not can_restore(bytes, now, wait)
    or not can_restore(bytes[..size], now, wait)
}

// So is one that has any one byte changed.
pub fn a_changed_save_is_refused(save: [u8], at: Size, byte: u8, now: Int, wait: Int) -> Bool {
  claim result

  if at >= save.size or save[at] == byte { return true }

  var changed = copy save
  changed[at] = byte
  proof envelope.shows_change(save, at, byte)
  not can_restore(save, now, wait) or not can_restore(changed, now, wait)
}

fn can_restore(bytes: [u8], now: Int, wait: Int) -> Bool {
  claim if result { envelope.is_intact(bytes) }

  _ = Game.restore(bytes, now, wait) catch _ { return false }
  true
}

// Returns true if two games differ only in the server's clock, their open offers, who's away and
// whether the turn was interrupted.
fn is_same_play(a: Game, b: Game) -> Bool {
  a.settings == b.settings
    and a.clocks.current == b.clocks.current
    and a.clocks.past == b.clocks.past
    and a.clocks.takebacks == b.clocks.takebacks
    and a.clocks.now - a.clocks.turn_began == b.clocks.now - b.clocks.turn_began
    and a.pings == b.pings
    and a.queued == b.queued
    and a.offers.made == b.offers.made
    and a.outcome == b.outcome
}

// Returns true if `a` has come to the same play as `b`, perhaps with a restart in this turn.
fn is_restart_of(a: Game, b: Game) -> Bool {
  is_same_play(a, b) and (a.clocks.is_interrupted or not b.clocks.is_interrupted)
}

// Returns true if a turn is interrupted in both games or neither, or its player has no pings.
fn has_same_limit(a: Game, b: Game) -> Bool {
  a.clocks.is_interrupted == b.clocks.is_interrupted
    or a.pings.of(a.clocks.to_move()).recent.is_empty()
}

// Returns true if a move was charged less than usual, or the game would usually have been over.
fn is_kinder(effect: Effect, usual: Effect) -> Bool {
  :moved(usual_charge) = usual else return usual == :refused(:game_over)
  effect is :moved(charge) and charge.charged_ms < usual_charge.charged_ms
}

fn has_both_players(game: Game) -> Bool {
  players = game.status().players
  players.white.due_back_at is none and players.black.due_back_at is none
}

// Returns true if a player isn't away, and any abandonment was the opponent's alone.
fn is_there(status: Status, player: Side) -> Bool {
  if status.players.of(player).due_back_at is not none { return false }
  outcome = status.outcome else return true
  if outcome.ending is not :abandonment { return true }

  status.players.of(player.opponent()).due_back_at is not none
    and (outcome.score is :draw
      or outcome.score == if player is :white { :white_wins } else { :black_wins })
}

// What holds of every game that the library makes.
spec fn is_sound(game: Game) -> Bool { is_up_to_date(game) and audit.passes(game) }

// Returns true if the player to move thought for less than their time, and their lag is within
// their limits, in a game that nothing else has ended by the time that the move arrives.
fn is_timely(game: Game, thinking: Millis, lag: Millis) -> Bool {
  status = game.status()
  account = game.clocks.current.accounts.of(status.to_move)
  pings = game.pings.of(status.to_move).recent
  arrival = game.clocks.turn_began + thinking + lag

  is_playable = status.outcome is none and status.try_move is none and not status.is_paused
  is_in_range = game.clocks.now <= arrival <= max_millis
  is_abandoned =
    Side.all.any(side => status.players.of(side).due_back_at is some(due) and due <= arrival)
  is_within_limits = lag <= account.allowance
    and (game.clocks.is_interrupted
      or pings.is_empty()
      or pings.any(ping => lag <= ping + game.settings.lag_jitter_ms))

  is_playable and is_in_range and not is_abandoned and thinking < account.time and is_within_limits
}

fn is_open(offer: Offer?, id: Int, now: Int) -> Bool {
  offer is some(open) and open.id == id and now < open.expires_at
}
