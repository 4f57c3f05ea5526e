// How time passes in a game, and how it ends.

part of arbiter

fn Game.advance(edit self, now: Int) fails Refusal {
  if @due_move() is not none { fail :awaiting_verdict }
  time = Millis.of(now) else fail :out_of_range
  if time < @clocks.now { fail :time_went_backwards }
  @run_to(time)
}

// Runs the clock to `time`, or to the moment that the game ends if that's sooner.
fn Game.run_to(edit self, time: Millis) {
  require time >= @clocks.now

  deadline = @deadline()
  until = min(time, deadline.at)
  if @is_paused() { @clocks.hold_until(until) } else { @clocks.run_to(until) }
  @offers.expire(@clocks.now)
  @end_if_due(deadline)
}

fn Game.end_if_due(edit self, deadline: Deadline) {
  if deadline.at <= @clocks.now { @finish(@outcome_by(deadline.cause)) }
}

fn Game.wake_at(self) -> Int? {
  if @is_over() { return none }

  // What falls due next depends on the verdict, so any later time could be too late.
  if @due_move() is not none { return @clocks.now }
  @offers.next_expiry(@deadline().at)
}

// When a game will end by itself, and why.
data Deadline { at: Int, cause: Cause }
type Cause = flag | absence

// Returns when the game ends if nothing more is reported. A report can bring that forward, as a
// fast ping does, but not into the past.
fn Game.deadline(self) -> Deadline {
  // A flag only falls once no move could still be in time, whatever thinking time it claimed.
  flag_at = max(@clocks.zero_at() + @credit_limit(), @clocks.now)

  if @absences.deadline() is some(due) {
    // No flag falls in a pause, and at any other time the flag wins a tie.
    forfeit_at = max(due, @clocks.now)
    if @is_paused() or forfeit_at < flag_at { return Deadline { at: forfeit_at, cause: :absence } }
  }

  Deadline { at: flag_at, cause: :flag }
}

fn Game.outcome_by(self, cause: Cause) -> Outcome {
  if cause is :flag { return @loss_for(@clocks.to_move(), :timeout) }

  if @absences.is_away(:white) and @absences.is_away(:black) {
    return Outcome { score: :no_contest, ending: :abandonment }
  }

  @loss_for(if @absences.is_away(:white) { :white } else { :black }, :abandonment)
}

fn Game.loss_for(self, loser: Side, ending: Ending) -> Outcome {
  forfeit_by(loser, ending, @clocks.current.cannot_mate)
}

fn Game.finish(edit self, outcome: Outcome) {
  @phase = :over(outcome)
  drop_pending(edit @offers, edit @queued)
}

// Drops every offer and queued move. It's given just those fields, because `Game`'s claims don't
// hold until they're gone.
fn drop_pending(edit offers: Offers, edit queued: Both<QueuedMove?>) {
  offers.close_all()
  queued = Both { white: none, black: none }
}
