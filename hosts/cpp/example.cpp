#include <cstdio>

#include "arbiter.hpp"

void show(const char *event, const arbiter::Status &status) {
  std::printf("%s: White %.3f, Black %.3f\n", event, status.players.white.clock_ms / 1e3,
              status.players.black.clock_ms / 1e3);
}

int main() {
  // Each player has three minutes, and gains two seconds a move. The game begins at time 0.
  const arbiter::Settings settings{
      .initial_ms = 180'000, .increment_ms = 2000,
      .lag_allowance_ms = 3000, .lag_refill_ms = 400, .lag_jitter_ms = 300,
      .offer_lifetime_ms = 30'000, .reconnect_ms = 60'000};
  arbiter::Game game(settings, 0);

  // White's move arrives after 1,300 ms. The client says that White thought for 1,000 of them.
  const arbiter::Turn turn{.ply = 0, .takebacks = 0};
  arbiter::Update update = game.move(1300, arbiter::white, turn, arbiter_Verdict_legal, 1000);
  show("White moves", update.status);

  // Black never replies, so the server's timer fires at the time that the library asked for.
  update = game.tick(update.status.wake_at.value);
  show("The timer fires", update.status);
  if (update.just_ended && update.status.outcome.value.score == arbiter_Score_white_wins) {
    std::puts("White wins.");
  }
}
